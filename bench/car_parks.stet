// Times a step in a city of a million cars with a thousand car parks, and in a twin with none.
import random
import traffic { LaneId }
import ./checks { check_against_twin, check_cars_are_kept, ensure }
import ./city

const car_parks = 1000

fn main() {
  var town = city.new(), twin = copy town, rng = random.new(3)
  var lanes = List.filled_by(town.lane_count(), lane => LaneId(lane))
  rng.shuffle(edit lanes)
  for lane in lanes[..car_parks] { town.open_car_park(lane) }

  check_against_twin("the car parks", edit town, edit twin, rounds: 50)
  Console.print("{town.car_count()} cars, and {town.parked} parked")
  check_cars_are_kept(town)
  ensure(town.parked > 0, "no car parked")
}
