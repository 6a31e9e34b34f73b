// Plays a game's frames in two cities of a million cars, and times each part of a frame.
import random
import traffic { LaneId, Town }
import ../demo/grid { Grid }
import ./checks { check_cars_are_kept, ensure, frame }
import ./city
import ./timing { median, summary, time }

// A digest of all that the city's frames report, as the first version of the package gave it.
const expected_digest: u64 = 13358875270540063728

fn main() {
  digest = play("the city", city.new(), frames: 1000)
  ensure(digest == expected_digest, "the city's digest is {digest}")
  _ = play("the demo's grid", large_grid(), frames: 600)
}

// Unlike the city, this has edges where cars come and go, and a signal at every crossing.
fn large_grid() -> Town {
  var rng = random.new(1)
  blocks = List.filled_by(210, _ => rng.between(12, 36))
  var made = Grid.new(blocks, blocks, green_ticks: 15)
  for street in made.streets {
    for cell in 0..made.town.length(street.lane) {
      if rng.chance(0.25) { made.town.place_car(street.lane, cell) }
    }
  }

  for gate in made.gates { made.town.set_entrance(gate, cars: 1, ticks: 5) }
  made.town
}

// Returns a digest of all that the frames report.
fn play(name: Str, take town: Town, frames: Size) -> u64 {
  Console.print("{name}: {town.lane_count()} lanes and {town.car_count()} cars")
  var steps = List<Duration>(), rings = List<Duration>()
  var lanes = List<Duration>(), cars = List<Duration>(), digest: u64 = 0
  for _ in 0..frames {
    steps.push(time(() => town.step()))
    rings.push(time(() => { digest = mix(digest, sum_of_rings(town)) }))
    lanes.push(time(() => { digest = mix(digest, sum_of_lanes(town)) }))
    cars.push(time(() => { digest = mix(digest, sum_of_cars(town)) }))
    check_cars_are_kept(town)
    ensure(town.car_count() >= 1_000_000, "there are under a million cars")
  }

  Console.print("at the end: {town.car_count()} cars and {town.gridlocks().size} gridlocks")
  Console.print("step: {summary(steps)}")
  Console.print("gridlocks: {summary(rings)}")
  Console.print("every queue and flow: {summary(lanes)}")
  Console.print("each car: {summary(cars)}")

  // A median is little moved by whatever else the machine is doing.
  ensure(median(steps) + median(rings) <= frame, "a step and its gridlocks took over a frame")
  digest
}

fn mix(digest: u64, n: Int) -> u64 { (digest ^ u64.wrap(n)) *% 0x0100_0000_01b3 }

fn sum_of_rings(town: Town) -> Int {
  town.gridlocks().sum(ring => Int(ring[0]) + ring.sum(lane => Int(lane)))
}

fn sum_of_lanes(town: Town) -> Int {
  var queued = 0, flow = 0
  for lane in 0..town.lane_count() {
    queued += town.queue(LaneId(lane))
    flow += town.flow(LaneId(lane))
  }

  (flow << 24) + queued
}

// Uses all that it's told of each car, as drawing would.
fn sum_of_cars(town: Town) -> Int {
  var total = 0
  town.each_car((lane, cell, speed) => { total += Int(lane) + 4 * cell + speed })
  total
}
