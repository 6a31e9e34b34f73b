test "a lane needs two known junctions and a cell" {
  var plan = Plan.new()
  here = plan.add_junction()
  expect plan.add_lane(here, JunctionId(1), 5) fails :unknown_junction(JunctionId(1))
  expect plan.add_lane(JunctionId(-1), here, 5) fails :unknown_junction(JunctionId(-1))
  expect plan.add_lane(here, here, each(0, -1, Int.min_value())) fails :no_cells
  expect plan.add_lane(here, here, 1) == LaneId(0)
}

test "a plan may use every position, and no more" {
  var plan = Plan.new()
  here = plan.add_junction()
  expect plan.add_lane(here, here, Int.max_value()) fails :too_large
  _ = plan.add_lane(here, here, max_positions - 3)
  expect plan.add_lane(here, here, 2) fails :too_large
  _ = plan.add_lane(here, here, 1)
  expect plan.add_lane(here, here, 1) fails :too_large
  expect "{Problem.too_large}".contains(max_positions.with_commas())
}

test "a turn joins two known lanes that meet" {
  var plan = Plan.new()
  west = plan.add_junction()
  east = plan.add_junction()
  eastward = plan.add_lane(west, east, 5)
  westward = plan.add_lane(east, west, 5)
  expect plan.add_turn(eastward, eastward) fails :lanes_dont_meet(LaneId(0), LaneId(0))
  expect plan.add_turn(eastward, LaneId(2)) fails :unknown_lane(LaneId(2))
  expect plan.add_exit(LaneId(-1)) fails :unknown_lane(LaneId(-1))
  plan.add_turn(eastward, westward, 3)
  expect plan.lanes[0].turns == [Turn { way: :into(westward), share: 3 }]
}
