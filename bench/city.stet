// Makes the benchmarks' city of a million cars.
//
// The city is a grid that wraps around at its edges. Its lanes have uneven shares, its signals have
// timings of their own, and gridlocks form as it runs.
import random { Rng }
import traffic { JunctionId, LaneId, Phase, Plan, Town }

pub const side = 210

// The steps to the next junction, going east, south, west and north.
const steps: [(Int, Int); 4] = [(1, 0), (0, 1), (-1, 0), (0, -1)]

pub fn new() -> Town {
  var rng = random.new(1)
  var town = Town.new(plan_of_city(edit rng))
  add_signals(edit town, edit rng)
  add_traffic(edit town, edit rng)
  town
}

// Lane 4 * j + d leaves junction j in the direction d.
pub fn lane_from(junction: Int, direction: Int) -> LaneId { LaneId(4 * junction + direction % 4) }

fn lane_into(junction: Int, direction: Int) -> LaneId {
  lane_from(neighbor(junction, direction + 2), direction)
}

pub fn neighbor(junction: Int, direction: Int) -> Int {
  (dx, dy) = steps[direction % 4]
  (junction / side + dy).floor_mod(side) * side + (junction % side + dx).floor_mod(side)
}

fn plan_of_city(edit rng: Rng) -> Plan {
  var plan = Plan.new()
  for _ in 0..side * side { _ = plan.add_junction() }
  for from in 0..side * side {
    for direction in 0..4 {
      _ = plan.add_lane(
        JunctionId(from),
        JunctionId(neighbor(from, direction)),
        rng.between(12, 36),
      )
    }
  }

  for from in 0..side * side {
    for direction in 0..4 {
      (lane, to) = (lane_from(from, direction), neighbor(from, direction))
      plan.add_turn(lane, lane_from(to, direction), u32(rng.between(50, 70)))
      plan.add_turn(lane, lane_from(to, direction + 1), u32(rng.between(15, 30)))
      plan.add_turn(lane, lane_from(to, direction + 3), u32(rng.between(10, 25)))
      if rng.chance(0.1) { plan.add_exit(lane, u32(rng.between(5, 20))) }
    }
  }

  plan
}

// At four junctions in five, each street has its turn, with a pause between them.
fn add_signals(edit town: Town, edit rng: Rng) {
  for junction in 0..side * side {
    if rng.chance(0.2) { continue }
    (east, south) = (lane_into(junction, 0), lane_into(junction, 1))
    (west, north) = (lane_into(junction, 2), lane_into(junction, 3))
    phases = [
      Phase { ticks: u32(rng.between(10, 30)), green: [east, west] },
      Phase { ticks: u32(rng.between(1, 3)), green: [] },
      Phase { ticks: u32(rng.between(10, 30)), green: [south, north] },
      Phase { ticks: u32(rng.between(1, 3)), green: [] },
    ]

    town.set_signal(JunctionId(junction), phases, offset: rng.below(60))
  }
}

fn add_traffic(edit town: Town, edit rng: Rng) {
  for index in 0..town.lane_count() {
    lane = LaneId(index)
    if rng.chance(0.057) {
      town.set_entrance(lane, cars: 1, ticks: u32(rng.between(8, 24)))
    }

    for cell in 0..town.length(lane) {
      if rng.chance(0.25) { town.place_car(lane, cell) }
    }
  }
}
