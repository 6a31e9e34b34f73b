import random
import traffic { LaneId }
import ./random_towns { Twins }

test "a town agrees with the plain version in all that it reports" (seed: u64) {
  var rng = random.new(seed)
  var twins = Twins.new(edit rng)
  for _ in 0..70 {
    if rng.chance(0.15) { twins.disturb(edit rng) }
    if rng.chance(0.9) { twins.step() }

    Twins { town, model } = twins
    expect (town.tick, town.admitted, town.left) == (model.tick, model.admitted, model.left)
    expect town.gridlocks().map(ring => ring.map(lane => Int(lane))) == model.gridlocks()

    var all_speeds = model.lanes.map(lane => List<Int?>.filled(lane.speeds.size, none))
    town.each_car((lane, cell, speed) => { all_speeds[Int(lane)][cell] = speed })
    expect all_speeds == model.lanes.map(lane => lane.speeds)

    for index, lane in model.lanes {
      id = LaneId(index)
      var speeds = List<Int?>.filled(town.length(id), none)
      town.each_car_in(id, (cell, speed) => { speeds[cell] = speed })
      expect speeds == lane.speeds
      expect town.cars_in(id) == lane.speeds.count(speed => speed is not none)
      expect town.queue(id) == lane.speeds.count(speed => speed == 0)
      expect town.flow(id) == lane.flow()
      expect town.waiting(id) == lane.entrance.waiting
      expect town.is_green(id) == model.is_green(index)
    }
  }
}
