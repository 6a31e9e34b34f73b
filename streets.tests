test "junctions whose numbers differ only above 32 bits aren't confused" {
  var streets = Streets { ..Streets.new(), junction_count: 1 << 33 }
  (near, far) = (JunctionId(5), JunctionId((1 << 32) + 5))
  [around, out, back] = [
    streets.add_lane(near, near, 1),
    streets.add_lane(near, far, 1),
    streets.add_lane(far, near, 1),
  ]
  expect streets.check_turn(out, around) fails :lanes_dont_meet(..)
  streets.check_turn(out, back)
  streets.check_turn(back, around)
}

test "a removed lane's cells stop counting toward the size limit" {
  var streets = Streets.new()
  here = streets.add_junction()
  _ = streets.add_lane(here, here, max_positions - 1)
  streets.remove_lane(0)
  expect streets.add_lane(here, here, max_positions - 1) fails :too_large
  expect streets.add_lane(here, here, max_positions - 2) == LaneId(1)
}
