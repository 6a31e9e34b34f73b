// Makes a random town and its model, and disturbs both in the same way, as a player would.
import random { Rng }
import traffic { JunctionId, LaneId, Phase, Plan, Town }
import ./model { Model }

// The model's lane i is the town's lane ids[i].
pub data Twins { town: Town, model: Model, ids: List<LaneId> }

// Most lanes are short, so that they fill up, and some are about as long as one or two words.
const lengths: List<Int> = [1, 1, 2, 2, 3, 3, 4, 5, 7, 12, 30, 62, 63, 64, 130]

// Up to `max_spares` unused lanes come before each lane of the model.
pub fn Twins.new(edit rng: Rng, max_spares: Size = 0) -> Twins {
  junction_count = 1 + rng.below(4)
  var plan = Plan.new()
  for _ in 0..junction_count { _ = plan.add_junction() }

  elsewhere = plan.add_junction()
  choices = if rng.chance(0.5) { 9 } else { lengths.size }
  var starts = List<Int>(), lanes = List<model.Lane>(), ids = List<LaneId>()
  for _ in 0..1 + rng.below(14) {
    (from, to) = (rng.below(junction_count), rng.below(junction_count))
    cells = lengths[rng.below(choices)]
    for _ in 0..if rng.chance(0.5) { rng.below(max_spares + 1) } else { 0 } {
      plan.add_exit(plan.add_lane(elsewhere, elsewhere, 1 + rng.below(10)))
    }

    ids.push(plan.add_lane(JunctionId(from), JunctionId(to), cells))
    starts.push(from)
    lanes.push(model.Lane { junction: to, speeds: List<Int?>.filled(cells, none), turns: [] })
  }

  exit_chance = rng.float() / 2.0
  for from, edit lane in lanes {
    for to, start in starts {
      if start != lane.junction or rng.chance(0.4) { continue }
      share = 1 + rng.below(4)
      plan.add_turn(ids[from], ids[to], u32(share))
      lane.turns.push(model.Turn { to, share })
    }

    if lane.turns.is_empty() or rng.chance(exit_chance) {
      plan.add_exit(ids[from])
      lane.turns.push(model.Turn { to: none, share: 1 })
    }
  }

  var twins = Twins { town: Town.new(plan), model: Model { lanes }, ids }
  density = rng.float() * 1.1
  for index, lane in lanes {
    for cell in 0..lane.speeds.size {
      if rng.chance(density) { twins.toggle_car(index, cell, rng.below(4)) }
    }
  }

  for _ in 0..rng.below(8) { twins.disturb(edit rng) }
  twins
}

pub fn Twins.step(edit self) {
  @town.step()
  @model.step()
}

pub fn Twins.disturb(edit self, edit rng: Rng) {
  lane = rng.below(@model.lanes.size)
  match rng.below(4) {
    0 => @toggle_car(lane, rng.below(@model.lanes[lane].speeds.size), rng.below(4))
    1 => @set_entrance(lane, rng.below(4), 1 + rng.below(9))
    else => @change_signal(edit rng)
  }
}

fn Twins.toggle_car(edit self, lane: Int, cell: Int, speed: Int) {
  if @model.lanes[lane].speeds[cell] is none {
    @town.place_car(@ids[lane], cell, speed)
    @model.lanes[lane].speeds[cell] = speed
    @model.admitted += 1
  } else {
    @town.remove_car(@ids[lane], cell)
    @model.lanes[lane].speeds[cell] = none
    @model.left += 1
  }
}

fn Twins.set_entrance(edit self, lane: Int, cars: Int, ticks: Int) {
  @town.set_entrance(@ids[lane], u32(cars), u32(ticks))
  @model.lanes[lane].entrance.cars = cars
  @model.lanes[lane].entrance.ticks = ticks
}

pub fn Twins.change_signal(edit self, edit rng: Rng) {
  junction = @model.lanes[rng.below(@model.lanes.size)].junction
  if rng.chance(0.3) {
    @town.remove_signal(JunctionId(junction))
    _ = @model.signals.swap_remove(junction)
    return
  }

  var phases = List<Phase>(), cycle = List<List<Int>>()
  for _ in 0..1 + rng.below(5) {
    var green = List<Int>()
    for index, lane in @model.lanes {
      if lane.junction == junction and rng.chance(0.6) { green.push(index) }
    }

    ticks = 1 + rng.below(6)
    phases.push(Phase { ticks: u32(ticks), green: green.map(lane => @ids[lane]) })
    for _ in 0..ticks { cycle.push(green) }
  }

  offset = rng.below(41) - 20
  @town.set_signal(JunctionId(junction), phases, offset)
  @model.signals[junction] = model.Signal { cycle, offset }
}
