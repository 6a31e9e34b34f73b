// Makes a thousand changes all over a running city of a million cars, and times them. Then compares
// its steps with those of a twin that was never changed.
import random
import traffic { Change, JunctionId, Town }
import ./checks { check_against_twin, check_cars_are_kept, ensure, frame }
import ./city { lane_from, neighbor }
import ./timing { median, summary, time }

const changes = 1000

fn main() {
  var town = city.new(), twin = copy town, rng = random.new(2)
  var sites = List.filled_by(city.side * city.side, junction => junction)
  rng.shuffle(edit sites)

  var times = List<Duration>()
  for pair in sites[..2 * changes].chunks(2) {
    times.push(time(() => {
      var change = town.new_change()
      build_side_street(edit change, pair[0])
      change.remove_lane(lane_from(pair[1], 1))
      town.apply(change)
      _ = town.gridlocks()
    }))

    town.step()
    twin.step()
    check_cars_are_kept(town)
  }

  Console.print("{town.lane_count()} lanes and {town.car_count()} cars")
  Console.print("a change and its gridlocks: {summary(times)}")
  ensure(median(times) <= frame, "a change took longer than a frame")
  check_against_twin("the changes", edit town, edit twin, rounds: 20)
}

// Splits the lane that goes east from a junction, and joins it to the junction to the south by a
// lane each way.
fn build_side_street(edit change: Change, junction: Int) {
  (street, south) = (lane_from(junction, 0), neighbor(junction, 1))
  corner = change.add_junction()
  rest = change.split_lane(street, corner, cells: 6)
  out = change.add_lane(corner, JunctionId(south), cells: 20)
  back = change.add_lane(JunctionId(south), corner, cells: 20)
  change.set_turns(street, [:into(rest, 4), :into(out, 1)])
  change.set_turns(out, [:into(lane_from(south, 2), 3), :into(back, 1), :exit(1)])
  change.set_turns(back, [:into(rest, 1)])
}
