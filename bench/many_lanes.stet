// Times small changes to the roads in a town of a million lanes.
import traffic { JunctionId, LaneId, Plan, Town }
import ./frames { ensure }
import ./timing { time }

const million = 1_000_000

fn main() {
  var town = long_loop()
  frames.check("splitting a lane", edit town, 60, (edit played) => {
    played.step()
    time(() => {
      var change = played.new_change()
      _ = change.split_lane(LaneId(played.tick * 16_001), change.add_junction(), cells: 5)
      played.apply(change)
    })
  })

  ensure(town.lane_count() == million + 60 and town.car_count() == million, "the loop is wrong")
}

// Lanes of 10 cells, with a car in each.
fn long_loop() -> Town {
  var plan = Plan.new()
  for _ in 0..million { _ = plan.add_junction() }
  for from in 0..million {
    _ = plan.add_lane(JunctionId(from), JunctionId((from + 1) % million), cells: 10)
  }

  for lane in 0..million { plan.add_turn(LaneId(lane), LaneId((lane + 1) % million)) }

  var town = Town.new(plan)
  for lane in 0..million { town.place_car(LaneId(lane), 0) }
  town
}
