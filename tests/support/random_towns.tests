// Makes a random town and its model, and disturbs both in the same way, as a player would.
import random { Rng }
import traffic { JunctionId, LaneId, Phase, Plan, Town }
import ../../traffic as inside { heading_of }
import ./model { Model }
import ./random_changes

// The model's lane i is the town's lane ids[i].
pub data Twins { town: Town, model: Model, ids: List<LaneId>, shape: Shape }

pub data Shape {
  min_lanes: Int = 1,
  max_lanes: Int = 14,
  max_spares: Size = 0,  // Up to this many unused lanes come before each lane of the model.
  // The chance that a length, a share, a phase, an offset or a rate is one of the extremes below.
  extreme_chance: F64 = 0.0,
  change_chance: F64 = 0.0,  // The chance that a disturbance is a change to the roads.
  // The chance that a lane starts with a car park, and that a disturbance opens or closes one.
  park_chance: F64 = 0.0,
  steering_chance: F64 = 0.0,  // The chance that a disturbance gives lanes other shares.
}

// Most lanes are short, so that they fill up, and some are about as long as one or two words.
const lengths: List<Int> = [1, 1, 2, 2, 3, 3, 4, 5, 7, 12, 30, 62, 63, 64, 130]

// These are on both sides of what fits in a byte, in a row of the planes, and in 16, 32 or 64 bits.
const extreme_lengths: List<Int> = [253, 254, 255, 256, 257, 300, 511, 512, 513]

const extreme_numbers: List<Int> = [
  127,
  128,
  254,
  255,
  256,
  257,
  65_535,
  65_536,
  1_000_000,
  3_000_000,
  1 << 31,
  (1 << 32) - 1,
]

const extreme_offsets: List<Int> = [Int.min_value(), -(1 << 32), 250, 65_536, Int.max_value()]

fn Shape.draw(self, edit rng: Rng, usual: Int, extremes: [Int]) -> Int {
  if @extreme_chance > 0.0 and rng.chance(@extreme_chance) {
    extremes[rng.below(extremes.size)]
  } else {
    usual
  }
}

pub fn Shape.length(self, edit rng: Rng, choices: Size = lengths.size) -> Int {
  usual = lengths[rng.below(choices)]
  @draw(edit rng, usual, extreme_lengths)
}

pub fn Shape.between(self, edit rng: Rng, low: Int, high: Int) -> Int {
  usual = low + rng.below(high + 1 - low)
  @draw(edit rng, usual, extreme_numbers)
}

fn Shape.picks_car_park(self, edit rng: Rng) -> Bool {
  @park_chance > 0.0 and rng.chance(@park_chance)
}

pub fn Twins.new(edit rng: Rng, shape: Shape = Shape {}) -> Twins {
  junction_count = shape.min_lanes / 3 + 1 + rng.below(4)
  var plan = Plan.new()
  for _ in 0..junction_count { _ = plan.add_junction() }

  elsewhere = plan.add_junction()
  choices = if rng.chance(0.5) { 9 } else { lengths.size }
  var lanes_from = List.filled(junction_count, List<Int>())
  var lanes = List<model.Lane>(), ids = List<LaneId>()
  for _ in 0..shape.min_lanes + rng.below(shape.max_lanes + 1 - shape.min_lanes) {
    (from, to) = (rng.below(junction_count), rng.below(junction_count))
    cells = shape.length(edit rng, choices)
    for _ in 0..if rng.chance(0.5) { rng.below(shape.max_spares + 1) } else { 0 } {
      plan.add_exit(plan.add_lane(elsewhere, elsewhere, 1 + rng.below(10)))
    }

    ids.push(plan.add_lane(JunctionId(from), JunctionId(to), cells))
    lanes_from[from].push(lanes.size)
    lanes.push(model.Lane {
      start: from,
      junction: to,
      speeds: List<Int?>.filled(cells, none),
      turns: [],
    })
  }

  exit_chance = rng.float() / 2.0
  for from, edit lane in lanes {
    for to in lanes_from[lane.junction] {
      if rng.chance(0.4) { continue }
      share = shape.between(edit rng, 1, 4)
      plan.add_turn(ids[from], ids[to], u32(share))
      lane.turns.push(model.Turn { to, share })
    }

    if lane.turns.is_empty() or rng.chance(exit_chance) {
      share = shape.draw(edit rng, 1, extreme_numbers)
      plan.add_exit(ids[from], u32(share))
      lane.turns.push(model.Turn { to: none, share })
    }
  }

  var twins = Twins {
    town: Town.new(plan),
    model: Model { junction_count: junction_count + 1, lanes },
    ids,
    shape,
  }

  density = rng.float() * 1.1
  for index, lane in lanes {
    for cell in 0..lane.speeds.size {
      if rng.chance(density) { twins.toggle_car(index, cell, rng.below(4)) }
    }
  }

  for index in 0..lanes.size {
    if shape.picks_car_park(edit rng) { twins.set_car_park(index, is_open: true) }
  }

  for _ in 0..shape.min_lanes / 2 + rng.below(8) { twins.disturb(edit rng) }
  twins
}

pub fn Twins.step(edit self) {
  @town.step()
  @model.step()
  @deal_as_town()
}

// This has to follow each step and each change.
pub fn Twins.deal_as_town(edit self) {
  @model.deal_as_told(lane => {
    to = try heading_of(@town, @ids[lane])
    @ids.find(to) else panic("a car is heading for a spare lane")
  })
}

pub fn Twins.disturb(edit self, edit rng: Rng) {
  if @shape.steering_chance > 0.0 and rng.chance(@shape.steering_chance) {
    return random_changes.steer(edit self, edit rng)
  }

  if @shape.change_chance > 0.0 and rng.chance(@shape.change_chance) {
    _ = random_changes.change_roads(edit self, edit rng)
    return
  }

  lane = rng.below(@model.lanes.size)
  if @model.lanes[lane].is_removed() { return @change_signal(edit rng) }
  if @shape.picks_car_park(edit rng) { return @set_car_park(lane, is_open: rng.chance(0.5)) }
  match rng.below(4) {
    0 => @toggle_car(lane, rng.below(@model.lanes[lane].speeds.size), rng.below(4))
    1 => @change_entrance(edit rng, lane)
    else => @change_signal(edit rng)
  }
}

// Three districts, in which about a third of the turns lead to a lane of the same one.
pub const city = Shape { min_lanes: 9000, max_lanes: 12_288, extreme_chance: 0.01 }

// Takes a car out of each gridlock, so that a long run doesn't just stand still.
pub fn Twins.tow_rings(edit self) {
  for ring in @model.gridlocks() { @toggle_car(ring[0], 0, 0) }
}

fn Twins.toggle_car(edit self, lane: Int, cell: Int, speed: Int) {
  if @model.lanes[lane].speeds[cell] is none {
    @town.place_car(@ids[lane], cell, speed)
    @model.lanes[lane].speeds[cell] = speed
    @model.admitted += 1
  } else {
    @town.remove_car(@ids[lane], cell)
    @model.lanes[lane].speeds[cell] = none
    @model.left += 1
  }
}

fn Twins.set_car_park(edit self, lane: Int, is_open: Bool) {
  if is_open { @town.open_car_park(@ids[lane]) } else { @town.close_car_park(@ids[lane]) }
  @model.lanes[lane].has_car_park = is_open
}

fn Twins.change_entrance(edit self, edit rng: Rng, lane: Int) {
  cars = @shape.between(edit rng, 0, 3)
  ticks = @shape.between(edit rng, 1, 9)
  @town.set_entrance(@ids[lane], u32(cars), u32(ticks))
  @model.lanes[lane].entrance.cars = cars
  @model.lanes[lane].entrance.ticks = ticks
}

pub fn Twins.change_signal(edit self, edit rng: Rng) {
  junction = @model.lanes[rng.below(@model.lanes.size)].junction
  if rng.chance(0.3) {
    @town.remove_signal(JunctionId(junction))
    _ = @model.signals.swap_remove(junction)
    return
  }

  var phases = List<Phase>(), plain_phases = List<model.Phase>()
  for _ in 0..1 + rng.below(5) {
    var green = List<Int>()
    for index, lane in @model.lanes {
      if lane.junction == junction and not lane.is_removed() and rng.chance(0.6) {
        green.push(index)
      }
    }

    ticks = @shape.between(edit rng, 1, 6)
    phases.push(Phase { ticks: u32(ticks), green: green.map(lane => @ids[lane]) })
    plain_phases.push(model.Phase { ticks, green })
  }

  usual_offset = rng.below(41) - 20
  offset = @shape.draw(edit rng, usual_offset, extreme_offsets)
  @town.set_signal(JunctionId(junction), phases, offset)
  @model.signals[junction] = model.Signal { phases: plain_phases, offset }
}
