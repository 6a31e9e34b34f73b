// Builds a town of two-way streets on a grid, with a signal at each crossing.
import traffic { JunctionId, LaneId, Phase, Plan, Town }

pub table Direction | dx: Int | dy: Int {
  east              | 1       | 0
  south             | 0       | 1
  west              | -1      | 0
  north             | 0       | -1
}

// A lane, with the column and the row of the junction that it starts from.
pub data Street { lane: LaneId, x: Int, y: Int, direction: Direction }

pub data Grid {
  town: Town,
  across: List<Int>,
  down: List<Int>,
  streets: List<Street>,
  gates: List<LaneId>,  // The lanes that lead in from the edge of the map.
}

// The blocks are the lengths in cells between one junction and the next, across and down. Lanes
// that reach the outermost junctions lead out of town.
pub fn Grid.new(across: [Int], down: [Int], green_ticks: u32) -> Grid {
  map = Layout { across, down }
  var plan = Plan.new(), streets = List<Street>()
  for _ in 0..map.junction_count() { _ = plan.add_junction() }

  var leaving = List.filled(map.junction_count(), List<Street>())
  var arriving = List.filled(map.junction_count(), List<Street>())
  for y in 0..=down.size {
    for x in 0..=across.size {
      for direction in Direction.all {
        (to_x, to_y) = (x + direction.dx, y + direction.dy)
        if not map.is_crossing(x, y) and not map.is_crossing(to_x, to_y) { continue }
        (from, to) = (map.junction(x, y), map.junction(to_x, to_y))
        cells = if direction.dx != 0 { across[min(x, to_x)] } else { down[min(y, to_y)] }
        street = Street { lane: plan.add_lane(from, to, cells), x, y, direction }
        streets.push(street)
        leaving[Int(from)].push(street)
        arriving[Int(to)].push(street)
      }
    }
  }

  for street in streets {
    (x, y) = (street.x + street.direction.dx, street.y + street.direction.dy)
    if not map.is_crossing(x, y) {
      plan.add_exit(street.lane)
      continue
    }

    for next in leaving[Int(map.junction(x, y))] {
      plan.add_turn(street.lane, next.lane, share_of(street.direction, next.direction))
    }
  }

  var town = Town.new(plan)
  for y in 1..down.size {
    for x in 1..across.size {
      junction = map.junction(x, y)
      town.set_signal(
        junction,
        phases_of(arriving[Int(junction)], green_ticks),
        offset: 7 * (x + y),
      )
    }
  }

  gates = streets.filter(street => not map.is_crossing(street.x, street.y))
  Grid { town, across, down, streets, gates: gates.map(street => street.lane) }
}

// Most cars go straight on, some turn right, a few turn left, and none turns back.
fn share_of(from: Direction, to: Direction) -> u32 {
  right_turns = (Int(to) - Int(from)).floor_mod(4)
  match right_turns {
    0 => 4
    1 => 2
    2 => 0
    else => 1
  }
}

// Each street has its turn, with a pause between them.
fn phases_of(approaches: [Street], green_ticks: u32) -> List<Phase> {
  across = approaches.filter(street => street.direction.dx != 0).map(street => street.lane)
  down = approaches.filter(street => street.direction.dy != 0).map(street => street.lane)
  pause = Phase { ticks: 2, green: [] }
  [
    Phase { ticks: green_ticks, green: across },
    pause,
    Phase { ticks: green_ticks, green: down },
    pause,
  ]
}

type Layout { across: [Int], down: [Int] }

fn Layout.junction_count(self) -> Int { (@across.size + 1) * (@down.size + 1) }

fn Layout.junction(self, x: Int, y: Int) -> JunctionId { JunctionId(y * (@across.size + 1) + x) }

fn Layout.is_crossing(self, x: Int, y: Int) -> Bool { 0 < x < @across.size and 0 < y < @down.size }
