// Small towns for the tests, written as drawings. A lane is drawn from its start to its stop line,
// with a speed for each car and a period for each empty cell.
import traffic { Change, JunctionId, LaneId, Plan, Town, Turn }

pub const a = LaneId(0)
pub const b = LaneId(1)
pub const c = LaneId(2)
pub const d = LaneId(3)

// A town has either the hub alone, or the other three.
pub const hub = JunctionId(0)
pub const west = JunctionId(0)
pub const middle = JunctionId(1)
pub const east = JunctionId(2)

// Every lane starts and ends at the hub, so that `connect` can join any two.
pub fn town_of(drawings: [Str], connect: fn(edit Plan) fails traffic.Problem) -> Town {
  var plan = Plan.new()
  _ = plan.add_junction()
  for drawing in drawings { _ = plan.add_lane(hub, hub, drawing.size) }
  connect(edit plan)

  var town = Town.new(plan)
  for lane, drawing in drawings {
    for cell, symbol in drawing.bytes {
      if symbol.to_digit(4) is some(speed) { town.place_car(LaneId(lane), cell, speed) }
    }
  }

  town
}

// Each lane leads to the next, and the last leads out of town.
pub fn street_of(drawings: [Str]) -> Town {
  town_of(drawings, (edit plan) => {
    for lane in 1..drawings.size { plan.add_turn(LaneId(lane - 1), LaneId(lane)) }
    plan.add_exit(LaneId(drawings.size - 1))
  })
}

// An empty town with lanes of these lengths. The first ones go from the west to the middle, and
// `connect` gives them their turns. The others go on to the east, where each has an exit.
pub fn crossing_of(
  from_west: [Int],
  to_east: [Int],
  connect: fn(edit Plan) fails traffic.Problem,
) -> Town {
  var plan = Plan.new()
  for _ in [west, middle, east] { _ = plan.add_junction() }
  for cells in from_west { _ = plan.add_lane(west, middle, cells) }
  for cells in to_east { plan.add_exit(plan.add_lane(middle, east, cells)) }
  connect(edit plan)
  Town.new(plan)
}

// Draws all of the lanes, with a space between one and the next.
pub fn drawing(town: Town) -> Text {
  lanes = List.filled_by(town.lane_count(), lane => {
    var cells = List.filled(town.length(LaneId(lane)), u8('.'))
    town.each_car_in(LaneId(lane), (cell, speed) => { cells[cell] = u8('0') + u8(speed) })
    cells.utf8_lossy()
  })

  lanes.join(" ")
}

// Takes some steps, and returns a drawing from after each.
pub fn film(edit town: Town, ticks: Size) -> List<Text> {
  var frames = List<Text>()
  for _ in 0..ticks {
    town.step()
    frames.push(drawing(town))
  }

  frames
}

pub fn fill(edit town: Town, lane: LaneId) {
  for cell in 0..town.length(lane) { town.place_car(lane, cell) }
}

// Makes one change of these edits, and returns what they do.
pub fn rebuild<T: Owned>(edit town: Town, edits: fn(edit Change) -> T) -> T {
  var change = town.new_change()
  added = edits(edit change)
  town.apply(change)
  added
}

pub fn give_turns(edit town: Town, lane: LaneId, turns: [Turn]) {
  rebuild(edit town, (edit change) => change.set_turns(lane, turns))
}

pub fn bulldoze(edit town: Town, lane: LaneId) {
  rebuild(edit town, (edit change) => change.remove_lane(lane))
}

pub fn split(edit town: Town, lane: LaneId, at: JunctionId, cells: Int) -> LaneId {
  rebuild(edit town, (edit change) => change.split_lane(lane, at, cells))
}

// Adds a lane from the hub to a junction, with an exit.
pub fn build(edit town: Town, to: JunctionId, cells: Int) -> LaneId {
  rebuild(edit town, (edit change) => {
    lane = change.add_lane(hub, to, cells)
    change.set_turns(lane, [:exit(1)])
    lane
  })
}

// Lane a goes from the west to the middle, and lane b back. Both are full, and turn only into each
// other.
pub fn locked_pair() -> Town {
  var plan = Plan.new()
  for _ in [west, middle] { _ = plan.add_junction() }
  plan.add_turn(plan.add_lane(west, middle, 2), plan.add_lane(middle, west, 2))
  plan.add_turn(b, a)
  var town = Town.new(plan)
  for lane in [a, b] { fill(edit town, lane) }
  town
}

pub data Car { cell: Int, speed: Int }

// A lane's cars, starting with the front one.
pub fn cars_of(town: Town, lane: LaneId) -> List<Car> {
  var cars = List<Car>()
  town.each_car_in(lane, (cell, speed) => cars.push(Car { cell, speed }))
  cars
}

// All that a game can read of a lane.
pub fn readings(town: Town, lane: LaneId) -> List<Int> {
  var all = [town.length(lane), town.flow(lane), town.queue(lane), town.cars_in(lane)].map(n => n)
  all.extend([town.waiting(lane), Int(town.is_green(lane)), Int(town.has_car_park(lane))])
  town.each_car_in(lane, (cell, speed) => all.extend([cell, speed]))
  all
}
