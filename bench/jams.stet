// Times the steps of towns that jam, which have a million lanes of one cell. An argument gives
// the random ones another number.
import random { Rng }
import traffic { JunctionId, LaneId, Phase, Plan, Town }
import ./checks { check_steps, ensure }

const million = 1_000_000
const always_red: List<Phase> = [Phase { ticks: 1, green: [] }]

fn main() {
  jam_lanes = if Env.args() is [given] {
    given.to_int() else panic("give a number of lanes")
  } else {
    million
  }

  var rng = random.new(5)
  for merges in [0.0, 0.001, 0.3] {
    for gaps in [0.00001, 0.002, 0.03] {
      var jam = random_jam(edit rng, jam_lanes, merges, gaps)
      check_steps("a jam with merges of {merges} and gaps of {gaps}", edit jam, 40)
    }
  }

  var town = long_queue(edit rng, is_loop: false)
  check_steps("a long queue", edit town, 1069)
  ensure(town.car_count() == 1_000_535, "the queue has {town.car_count()} cars")

  town = long_queue(edit rng, is_loop: true)
  check_steps("a long loop", edit town, 1997)
  town.step()
  ensure(town.gridlocks().map(ring => ring.size) == [1_001_000], "the loop didn't lock")

  town = jamming_grid(edit rng)
  check_steps("a grid", edit town, 2000)
}

// Adds a lane of one cell between each pair of junctions, numbered at random, and returns them in
// the order of the pairs.
fn add_lanes(edit plan: Plan, edit rng: Rng, ends: [(Int, Int)]) -> List<LaneId> {
  var order = List.filled_by(ends.size, index => index), lanes = List.filled(ends.size, LaneId(0))
  rng.shuffle(edit order)
  for index in order {
    lanes[index] = plan.add_lane(JunctionId(ends[index].0), JunctionId(ends[index].1), cells: 1)
  }

  lanes
}

// A million cars wait at a red light after the first step, and more are on their way.
fn long_queue(edit rng: Rng, is_loop: Bool) -> Town {
  count = million + 1000
  var plan = Plan.new()
  for _ in 0..=count { _ = plan.add_junction() }
  end = if is_loop { 0 } else { count }
  ends = List.filled_by(count, at => (at, if at + 1 < count { at + 1 } else { end }))
  lanes = add_lanes(edit plan, edit rng, ends)
  for at in 1..count { plan.add_turn(lanes[at - 1], lanes[at]) }
  if is_loop { plan.add_turn(lanes[count - 1], lanes[0]) } else { plan.add_exit(lanes[count - 1]) }

  var town = Town.new(plan)
  town.set_signal(JunctionId(end), always_red)
  for lane in lanes[count - million..] { town.place_car(lane, 0) }
  town.set_entrance(lanes[0], cars: 1, ticks: 1)
  town.step()
  town
}

// Lanes go east and south from each junction, and the exits at the edges have just turned red.
fn jamming_grid(edit rng: Rng) -> Town {
  side = 720
  outside = side * side
  var plan = Plan.new(), ends = List<(Int, Int)>()
  for _ in 0..=outside { _ = plan.add_junction() }
  for from in 0..outside {
    ends.push((from, if from % side + 1 < side { from + 1 } else { outside }))
    ends.push((from, min(from + side, outside)))
  }

  lanes = add_lanes(edit plan, edit rng, ends)
  for index, (_, to) in ends {
    if to == outside {
      plan.add_exit(lanes[index])
    } else {
      for next in lanes[2 * to..2 * to + 2] { plan.add_turn(lanes[index], next) }
    }
  }

  var town = Town.new(plan)
  for lane in lanes {
    if rng.chance(0.8) { town.place_car(lane, 0) }
    if rng.chance(0.05) { town.set_entrance(lane, cars: 1, ticks: 20) }
  }

  for _ in 0..10 { town.step() }
  town.set_signal(JunctionId(outside), always_red)
  town
}

// One long road, from which some lanes turn into a lane further on in place of the next. Gaps open
// at its end and pass back through it, while cars from entrances and rival lanes close them.
// `merges` and `gaps` are the chances that a lane does that, and that it's empty.
fn random_jam(edit rng: Rng, count: Size, merges: F64, gaps: F64) -> Town {
  var plan = Plan.new()
  (hub, end) = (plan.add_junction(), plan.add_junction())
  ends = List.filled_by(count, at => (Int(hub), Int(if at + 1 < count { hub } else { end })))
  lanes = add_lanes(edit plan, edit rng, ends)
  reach = [3, 1000, count][rng.below(3)]
  for at, lane in lanes[..count - 1] {
    skipped = if rng.chance(merges) { rng.below(min(reach, count - at - 1)) } else { 0 }
    plan.add_turn(lane, lanes[at + 1 + skipped])
  }

  plan.add_exit(lanes[count - 1])
  var town = Town.new(plan)
  green = Phase { ticks: 1, green: [lanes[count - 1]] }
  town.set_signal(end, [green, Phase { ticks: u32(rng.between(1, 9)), green: [] }])
  for lane in lanes {
    if not rng.chance(gaps) { town.place_car(lane, 0) }
    if rng.chance(0.02) {
      town.set_entrance(lane, cars: 1, ticks: u32(rng.between(1, 20)))
    }
  }

  town.step()
  town
}
