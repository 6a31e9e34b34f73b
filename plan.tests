import ./engine/road { max_positions }

test "a lane needs two known junctions and a cell" {
  var plan = Plan.new()
  here = plan.add_junction()
  expect plan.add_lane(here, JunctionId(1), 5) fails :unknown_junction(JunctionId(1))
  expect plan.add_lane(JunctionId(-1), here, 5) fails :unknown_junction(JunctionId(-1))
  expect plan.add_lane(here, here, each(0, -1, Int.min_value())) fails :no_cells
  expect plan.add_lane(here, here, 1) == LaneId(0)
}

test "a plan may use every position, and no more" {
  var plan = Plan.new()
  here = plan.add_junction()
  expect plan.add_lane(here, here, Int.max_value()) fails :too_large
  _ = plan.add_lane(here, here, max_positions - 3)
  expect plan.add_lane(here, here, 2) fails :too_large
  _ = plan.add_lane(here, here, 1)
  expect plan.add_lane(here, here, 1) fails :too_large
  expect "{Problem.too_large}".contains(max_positions.with_commas())
}

test "a turn joins two known lanes that meet" {
  var plan = Plan.new()
  west = plan.add_junction()
  east = plan.add_junction()
  eastward = plan.add_lane(west, east, 5)
  westward = plan.add_lane(east, west, 5)
  expect plan.add_turn(eastward, eastward) fails :lanes_dont_meet(LaneId(0), LaneId(0))
  expect plan.add_turn(eastward, LaneId(2)) fails :unknown_lane(LaneId(2))
  expect plan.add_exit(LaneId(-1)) fails :unknown_lane(LaneId(-1))
  plan.add_turn(eastward, westward, 3)
  expect plan.turn_list() == [(0, 1, 3)]
}

fn Plan.turn_list(self) -> List<(Int, u32, u32)> {
  var turns = List<(Int, u32, u32)>()
  @each_turn((lane, to, share) => turns.push((lane, to, share)))
  turns
}

test "turns come back as they were added, in any order of lanes" (turns: List<(u8, u8?, u32)>) {
  var plan = Plan.new(), expected = List<(Int, u32, u32)>()
  hub = plan.add_junction()
  lanes = List.filled_by(256, _ => plan.add_lane(hub, hub, 1))
  for (from, to, share) in turns {
    if to is some(next) {
      plan.add_turn(lanes[from], lanes[next], share)
    } else {
      plan.add_exit(lanes[from], share)
    }

    if share > 0 {
      expected.push((from, if to is some(next) { u32(next) } else { out_of_town }, share))
    }
  }

  expect plan.turn_list() == expected
}
