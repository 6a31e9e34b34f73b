// Times a step in a city of a million cars with a thousand car parks, and in a twin with none.
import random
import traffic { LaneId }
import ./city
import ./timing { median, time }

const car_parks = 1000

data Failed { reason: Text }

fn main() {
  var town = city.new(), twin = copy town, rng = random.new(3)
  var lanes = List.filled_by(town.lane_count(), lane => LaneId(lane))
  rng.shuffle(edit lanes)
  for lane in lanes[..car_parks] { town.open_car_park(lane) }

  // The two take turns, so that whatever else the machine is doing slows both.
  var with_parks = List<Duration>(), without = List<Duration>()
  for _ in 0..50 {
    for _ in 0..20 { with_parks.push(time(() => town.step())) }
    for _ in 0..20 { without.push(time(() => twin.step())) }
  }

  Console.print("{town.car_count()} cars, and {town.parked} parked")
  Console.print("a step: median {median(with_parks)}, and {median(without)} with no car parks")
  if town.car_count() != town.admitted - town.left { fail Failed { reason: "a car was lost" } }
  if town.parked == 0 { fail Failed { reason: "no car parked" } }
  if median(with_parks) > median(without) * 3 / 2 {
    fail Failed { reason: "the car parks slowed a step" }
  }
}
