// Plays a game's frames in a city of a million cars, and times each part of a frame.
import traffic { LaneId, Town }
import ./city

const frames = 1000

// A digest of everything that the frames report, as the first version of the package gave it.
const expected_digest: u64 = 13358875270540063728

data WrongDigest { digest: u64 }

fn main() {
  start = Clock.monotonic()
  var town = city.new()
  Console.print("{town.lane_count()} lanes and {town.car_count()} cars")
  Log.line("making the town: {Clock.monotonic() - start}")

  var times = Map<Text, Duration>(), digest: u64 = 0
  for _ in 0..frames {
    time(edit times, "step", () => town.step())
    time(edit times, "gridlocks", () => { digest = mix(digest, sum_of_rings(town)) })
    time(edit times, "queues and flows", () => { digest = mix(digest, sum_of_lanes(town)) })
    time(edit times, "each car", () => { digest = mix(digest, sum_of_cars(town)) })
  }

  Console.print("{town.admitted} admitted, {town.left} left, {town.gridlocks().size} gridlocks")
  for name, total in times { Log.line("{name}: {total / frames} a frame") }
  if digest != expected_digest { fail WrongDigest { digest } }
}

fn time(edit times: Map<Text, Duration>, name: Str, work: fn()) {
  start = Clock.monotonic()
  work()
  times.get_or_insert(name, 0s) += Clock.monotonic() - start
}

fn mix(digest: u64, n: Int) -> u64 { (digest ^ u64.wrap(n)) *% 0x0100_0000_01b3 }

fn sum_of_rings(town: Town) -> Int {
  town.gridlocks().sum(ring => Int(ring[0]) + ring.sum(lane => Int(lane)))
}

fn sum_of_lanes(town: Town) -> Int {
  var queued = 0, flow = 0
  for lane in 0..town.lane_count() {
    queued += town.queue(LaneId(lane))
    flow += town.flow(LaneId(lane))
  }

  (flow << 24) + queued
}

// Uses all that it's told of each car, as drawing would.
fn sum_of_cars(town: Town) -> Int {
  var total = 0
  town.each_car((lane, cell, speed) => { total += Int(lane) + 4 * cell + speed })
  total
}
