// Runs a city of more than a million cars, checks its books, and times each part of a frame.
import random
import traffic { LaneId, Town }
import ../demo/grid { Grid }

const ticks = 600
const frame = 16ms

data Failed { reason: Text }

fn main() {
  var rng = random.new(1)
  blocks = List.filled_by(210, _ => rng.between(12, 36))
  start = Clock.monotonic()
  var city = Grid.new(blocks, blocks, green_ticks: 15)
  edit town = city.town
  var cells = 0
  for street in city.streets {
    cells += town.length(street.lane)
    for cell in 0..town.length(street.lane) {
      if rng.chance(0.25) { town.place_car(street.lane, cell) }
    }
  }

  for gate in city.gates { town.set_entrance(gate, cars: 1, ticks: 5) }
  Console.print("{town.lane_count()} lanes, {cells} cells, made in {Clock.monotonic() - start}")

  var times = Map<Text, List<Duration>>(), rings = 0, queued = 0, flow = 0, checksum = 0
  for _ in 0..ticks {
    time(edit times, "step", () => town.step())
    time(edit times, "gridlocks", () => { rings = town.gridlocks().size })
    time(edit times, "every queue and flow", () => { (queued, flow) = queued_and_flow(town) })
    time(edit times, "visiting every car", () => { checksum += checksum_of_cars(town) })
    if town.car_count() != town.admitted - town.left { fail Failed { reason: "a car was lost" } }
    if town.car_count() < 1_000_000 { fail Failed { reason: "there are under a million cars" } }
  }

  Console.print("{town.car_count()} cars, {queued} queued, {rings} gridlocks")
  Console.print("{flow} crossings in {ticks} ticks, with a checksum of {checksum}")
  for name, each in times {
    Console.print("{name}: median {median(each)}, slowest {each.max() else 0s}")
  }

  // A median is little moved by whatever else the machine is doing.
  if median(times["step"]) + median(times["gridlocks"]) > frame {
    fail Failed { reason: "a step and its gridlocks took longer than a frame" }
  }
}

fn time(edit times: Map<Text, List<Duration>>, name: Str, work: fn()) {
  start = Clock.monotonic()
  work()
  times.get_or_insert(name, []).push(Clock.monotonic() - start)
}

fn median(times: [Duration]) -> Duration { times.sorted()[times.size / 2] }

fn queued_and_flow(town: Town) -> (Int, Int) {
  var queued = 0, flow = 0
  for lane in 0..town.lane_count() {
    queued += town.queue(LaneId(lane))
    flow += town.flow(LaneId(lane))
  }

  (queued, flow)
}

// Uses all that it's told of each car, as drawing would, so that none of the work is optimized
// away.
fn checksum_of_cars(town: Town) -> Int {
  var total = 0
  town.each_car((lane, cell, speed) => { total += Int(lane) + cell + speed })
  total
}
