// Makes a thousand changes all over a running city of a million cars, and times them. Then compares
// its steps with those of a twin that was never changed.
import random
import traffic { Change, JunctionId, Town }
import ./city { lane_from, neighbor }
import ./timing { median, time }

const changes = 1000
const frame = 16ms

data Failed { reason: Text }

fn main() {
  var town = city.new(), twin = copy town, rng = random.new(2)
  var sites = List.filled_by(city.side * city.side, junction => junction)
  rng.shuffle(edit sites)

  var times = List<Duration>()
  for pair in sites[..2 * changes].chunks(2) {
    times.push(time(() => {
      var change = town.new_change()
      build_side_street(edit change, pair[0])
      change.remove_lane(lane_from(pair[1], 1))
      town.apply(change)
      _ = town.gridlocks()
    }))

    town.step()
    twin.step()
    if town.car_count() != town.admitted - town.left { fail Failed { reason: "a car was lost" } }
  }

  // The two take turns, so that whatever else the machine is doing slows both.
  var changed = List<Duration>(), unchanged = List<Duration>()
  for _ in 0..20 {
    for _ in 0..20 { changed.push(time(() => town.step())) }
    for _ in 0..20 { unchanged.push(time(() => twin.step())) }
  }

  Console.print("{town.lane_count()} lanes and {town.car_count()} cars")
  Console.print("a change and its gridlocks: median {median(times)}, slowest {times.max() else 0s}")
  Console.print("a step: median {median(changed)}, and {median(unchanged)} without the changes")
  if median(times) > frame { fail Failed { reason: "a change took longer than a frame" } }
  if median(changed) > median(unchanged) * 3 / 2 {
    fail Failed { reason: "the changes slowed a step" }
  }
}

// Splits the lane that goes east from a junction, and joins it to the junction to the south by a
// lane each way.
fn build_side_street(edit change: Change, junction: Int) {
  (street, south) = (lane_from(junction, 0), neighbor(junction, 1))
  corner = change.add_junction()
  rest = change.split_lane(street, corner, cells: 6)
  out = change.add_lane(corner, JunctionId(south), cells: 20)
  back = change.add_lane(JunctionId(south), corner, cells: 20)
  change.set_turns(street, [:into(rest, 4), :into(out, 1)])
  change.set_turns(out, [:into(lane_from(south, 2), 3), :into(back, 1), :exit(1)])
  change.set_turns(back, [:into(rest, 1)])
}
