// The rules of driving for one lane, and what follows from them. This is all for proofs.
//
// A lane is a list with an item for each cell, from cell 0 to the stop line. An item is the speed
// of the car there, or `empty`.

pub const empty = -1

pub spec fn car_at(lane: [Int], cell: Int) -> Int { lane.get(cell) else empty }

pub spec fn is_free(lane: [Int], cell: Int) -> Bool {
  0 <= cell < lane.size and lane[cell] == empty
}

// A lane that's been removed has no cells, and isn't full.
pub spec fn is_full(lane: [Int]) -> Bool {
  lane.size > 0 and every car in lane { car != empty }
}

pub spec fn cars(lane: [Int]) -> Int { lane.count(car => car != empty) }

pub spec fn stopped_cars(lane: [Int]) -> Int { lane.count(car => car == 0) }

// The two have the same cars in the same cells, though one may have more cells.
pub spec fn have_same_cars(lane: [Int], other: [Int]) -> Bool {
  every cell in 0..max(lane.size, other.size) { car_at(lane, cell) == car_at(other, cell) }
}

// The free cells at the start of the lane, counted up to 3.
pub spec fn room(lane: [Int]) -> Int {
  if not is_free(lane, 0) { return 0 }
  if not is_free(lane, 1) { return 1 }
  if not is_free(lane, 2) { 2 } else { 3 }
}

// The cells between the front car and the stop line, counted up to 3.
pub spec fn gap(lane: [Int]) -> Int {
  if car_at(lane, lane.size - 1) != empty { return 0 }
  if car_at(lane, lane.size - 2) != empty { return 1 }
  if car_at(lane, lane.size - 3) != empty { 2 } else { 3 }
}

pub spec fn wanted_speed(speed: Int) -> Int {
  if speed == 0 { 1 } else if speed == 1 { 2 } else { 3 }
}

// How many cells past the stop line the front car wants to go.
pub spec fn overshoot(lane: [Int]) -> Int {
  max(0, wanted_speed(car_at(lane, lane.size - 1 - gap(lane))) - gap(lane))
}

// How far the car in a cell drives within its lane.
pub spec fn next_speed(lane: [Int], cell: Int) -> Int {
  if car_at(lane, cell) == empty { return empty }
  if not is_free(lane, cell + 1) { return 0 }
  if not is_free(lane, cell + 2) { return 1 }
  min(wanted_speed(lane[cell]), if is_free(lane, cell + 3) { 3 } else { 2 })
}

// The speed of the car that drives to a cell from within its lane.
pub spec fn moved_car(lane: [Int], cell: Int) -> Int {
  if next_speed(lane, cell) == 0 { return 0 }
  if next_speed(lane, cell - 1) == 1 { return 1 }
  if next_speed(lane, cell - 2) == 2 { return 2 }
  if next_speed(lane, cell - 3) == 3 { 3 } else { empty }
}

// What happens at a lane's two ends in a tick. If no car comes in, `new_cell` is -1.
pub spec data Exchange { departs: Bool, new_cell: Int, new_speed: Int }

// Only a car that has reached the line departs, and a new car only drives through free cells.
pub spec fn Exchange.suits(self, lane: [Int]) -> Bool {
  (if @departs { overshoot(lane) > 0 })
    and (@new_cell == -1 or 0 <= @new_cell < room(lane) and @new_cell < @new_speed <= 3)
}

pub spec fn driven_car(lane: [Int], exchange: Exchange, cell: Int) -> Int {
  opaque
  if cell == exchange.new_cell { return exchange.new_speed }
  if exchange.departs and cell == lane.size - 1 { empty } else { moved_car(lane, cell) }
}

// The whole rule for a tick.
pub spec fn is_driven(before: [Int], exchange: Exchange, after: [Int]) -> Bool {
  opaque
  exchange.suits(before)
    and after.size == before.size
    and every cell in 0..after.size { after[cell] == driven_car(before, exchange, cell) }
}

// These two say what must never happen, without the rule. A car that ends a tick in a cell with
// some speed has come from that many cells back, so no cell can stand for two cars.

// Each car has come from where one was, or from before the lane, and only through empty cells.
pub spec fn has_no_jump(before: [Int], after: [Int]) -> Bool {
  after.size == before.size and every cell, speed in after {
    speed == empty
      or 0 <= speed <= 3
        and (cell - speed < 0 or before[cell - speed] != empty)
        and every passed in max(0, cell - speed + 1)..=cell { before[passed] == empty }
  }
}

// Each car is still in the lane, in a cell of its own, unless it was in front and has crossed.
pub spec fn has_no_loss(before: [Int], has_crossed: Bool, after: [Int]) -> Bool {
  every cell, car in before {
    stays = any speed in 0..=3 { car_at(after, cell + speed) == speed }
    is_in_front = every ahead in cell + 1..before.size { before[ahead] == empty }
    car == empty or stays == not (has_crossed and is_in_front)
  }
}

// A car in the lane has come from before it.
pub spec fn has_newcomer(lane: [Int]) -> Bool {
  any cell in 0..3 { car_at(lane, cell) > cell }
}

pub proof fn driving_is_harmless(before: [Int], exchange: Exchange, after: [Int]) {
  require is_driven(before, exchange, after)
  claim has_no_jump(before, after) and has_no_loss(before, exchange.departs, after)
  claim has_newcomer(after) == (exchange.new_cell >= 0)
  claim exchange.new_cell < 0 or car_at(after, exchange.new_cell) == exchange.new_speed
}

// A departing car has just driven up to the line, and a new one's cell has stayed free.
pub proof fn exchange_is_safe(lane: [Int], exchange: Exchange) {
  require exchange.suits(lane)
  claim if exchange.departs {
    lane.size > 0 and moved_car(lane, lane.size - 1) == gap(lane)
  }

  claim if exchange.new_cell >= 0 { moved_car(lane, exchange.new_cell) == empty }
}

// The number of cars that drive from before a cell to it or past it.
spec fn passing(lane: [Int], cell: Int) -> Int {
  Int(next_speed(lane, cell - 1) >= 1)
    + Int(next_speed(lane, cell - 2) >= 2)
    + Int(next_speed(lane, cell - 3) >= 3)
}

proof fn start_keeps_cars(before: [Int], exchange: Exchange, after: [Int], end: Int) {
  require is_driven(before, exchange, after), 0 <= end <= before.size, after.size == before.size
  decreases end
  claim cars(after[..end]) + passing(before, end)
    == cars(before[..end])
      + Int(0 <= exchange.new_cell < end)
      - Int(exchange.departs and end == before.size)

  if end > 0 {
    start_keeps_cars(before, exchange, after, end - 1)
    unfold driven_car(before, exchange, end - 1)
  }
}

// A lane loses only the car that departs, and gains only the one that comes in.
pub proof fn cars_are_kept(before: [Int], exchange: Exchange, after: [Int]) {
  require is_driven(before, exchange, after)
  claim cars(after) == cars(before) + Int(exchange.new_cell >= 0) - Int(exchange.departs)

  start_keeps_cars(before, exchange, after, before.size)
}

// A car that has moved leaves its cell empty, so in a full lane all have stopped but a new one.
pub proof fn full_lane_has_stopped(before: [Int], exchange: Exchange, after: [Int]) {
  require is_driven(before, exchange, after), is_full(after)
  claim stopped_cars(after) == after.size - Int(exchange.new_cell >= 0)
  claim if exchange.new_cell < 0 { is_full(before) and not exchange.departs }

  prove every cell in 0..after.size {
    (after[cell] == 0) == (cell != exchange.new_cell)
      and (cell == exchange.new_cell or before[cell] != empty)
  }
}

// A full lane stays full unless its front car departs.
pub proof fn full_lane_stays(before: [Int], exchange: Exchange, after: [Int]) {
  require is_driven(before, exchange, after), is_full(before), not exchange.departs
  claim every car in after { car == 0 }
}

pub proof fn fullness_shows(lane: [Int]) {
  claim 0 <= stopped_cars(lane) <= cars(lane) <= lane.size
  claim is_full(lane) == (cars(lane) == lane.size > 0)
  claim if is_full(lane) { room(lane) == 0 }
}

pub proof fn same_cars_show(lane: [Int], other: [Int]) {
  require have_same_cars(lane, other)

  claim cars(lane) == cars(other)
  claim if lane.size == other.size { lane == other }
}
