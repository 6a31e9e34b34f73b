test "junctions whose numbers differ only above 32 bits aren't confused" {
  var streets = Streets { ..Streets.new(), junction_count: 1 << 33 }
  (near, far) = (JunctionId(5), JunctionId((1 << 32) + 5))
  [around, out, back] = [
    streets.add_lane(near, near, 1),
    streets.add_lane(near, far, 1),
    streets.add_lane(far, near, 1),
  ]
  expect streets.check_turn(out, around) fails :lanes_dont_meet(..)
  streets.check_turn(out, back)
  streets.check_turn(back, around)
}

test "a removed lane's cells stop counting toward the size limit" {
  var streets = Streets.new()
  here = streets.add_junction()
  _ = streets.add_lane(here, here, max_positions - 1)
  streets.remove_lane(0)
  expect streets.add_lane(here, here, max_positions - 1) fails :too_large
  expect streets.add_lane(here, here, max_positions - 2) == LaneId(1)
}

test "a split needs room for one more stop line" {
  var streets = Streets.new()
  here = streets.add_junction()
  lane = streets.add_lane(here, here, max_positions - 2)
  rest = streets.split_lane(lane, here, 5)
  expect streets.split_lane(rest, here, 5) fails :too_large
  expect streets.lengths == [5, u32(max_positions - 7)]
}

test "a split keeps the junctions whose numbers are above 32 bits" {
  var streets = Streets { ..Streets.new(), junction_count: 1 << 33 }
  (end, middle) = (each(5, (1 << 32) + 5), each(7, (1 << 32) + 7))
  lane = streets.add_lane(JunctionId(0), JunctionId(end), 2)
  _ = streets.split_lane(lane, JunctionId(middle), 1)
  expect (streets.end_of(0), streets.start_of(1), streets.end_of(1)) == (middle, middle, end)
}
