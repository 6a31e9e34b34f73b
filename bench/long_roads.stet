// Times the steps of towns in which many lanes wait for a road of a million cells.
import random
import traffic { LaneId, Phase, Plan, Town }
import ./checks { check_steps, ensure }

const million = 1_000_000

fn main() {
  for has_car_parks in [true, false] {
    var town = fed_road(feeders: 1000, gap: million - 1)
    for lane in 1..town.lane_count() {
      if has_car_parks { town.open_car_park(LaneId(lane)) }
    }

    check_steps("a long road, where car parks are {has_car_parks}", edit town, 100)
    ensure(town.car_count() == 1_000_999 and town.parked == 0, "a car has left the long road")
  }

  // A count that stopped at the first gap, or was shared by a district, would only pass some of
  // these.
  var rng = random.new(7)
  for feeders in [5000, 200_000] {
    for gap in [none, 200, rng.between(200, million - 1), million - 1] {
      var town = fed_road(feeders, gap)
      for lane in 1..town.lane_count() {
        if rng.chance(0.5) { town.open_car_park(LaneId(lane)) }
        if rng.chance(0.1) { town.set_entrance(LaneId(lane), cars: 1, ticks: 1) }
      }

      name = "{feeders} lanes and " + if gap is some(cell) { "a gap at {cell}" } else { "no gap" }
      check_steps(name, edit town, 100)
      ensure((town.parked > 0) == (gap is none), "{name}: {town.parked} cars parked")
    }
  }
}

// Lane 0 is at a red light, and has a car in every cell but `gap`. Each other lane has one cell,
// and a car that's heading for it.
fn fed_road(feeders: Size, gap: Size?) -> Town {
  var plan = Plan.new()
  [west, middle, east] = [plan.add_junction(), plan.add_junction(), plan.add_junction()]
  road = plan.add_lane(middle, east, million)
  plan.add_exit(road)
  for _ in 0..feeders { plan.add_turn(plan.add_lane(west, middle, 1), road) }

  var town = Town.new(plan)
  town.set_signal(east, [Phase { ticks: 1, green: [] }])
  for cell in 0..million {
    if cell != gap { town.place_car(road, cell) }
  }

  for lane in 1..=feeders { town.place_car(LaneId(lane), 0) }
  town
}
