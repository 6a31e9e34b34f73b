// Makes changes of many edits, which would take minutes if each edit cost as much as a change.
import traffic { LaneId, Phase, Plan, Town }

const lanes = 100_000

data WrongTown { after: Text }

fn main() {
  var town = Town.new(Plan.new())

  // All of the lanes meet at one junction, and make one ring.
  var change = town.new_change()
  hub = change.add_junction()
  ring = List.filled_by(lanes, _ => change.add_lane(hub, hub, 4))
  for index, lane in ring {
    change.set_turns(lane, [:into(ring[(index + 1) % lanes], 1)])
  }

  apply(edit town, change, "building", cars: 0, rings: [])
  town.set_signal(hub, [Phase { ticks: 1000, green: ring }, Phase { ticks: 1, green: [] }])
  for lane in ring {
    town.set_entrance(lane, cars: 1, ticks: 1)
    for cell in 0..4 { town.place_car(lane, cell) }
  }

  change = town.new_change()
  for lane in ring { _ = change.split_lane(lane, hub, 1) }
  apply(edit town, change, "splitting", cars: 4 * lanes, rings: [2 * lanes])

  change = town.new_change()
  for lane in 0..town.lane_count() { change.remove_lane(LaneId(lane)) }
  apply(edit town, change, "removing", cars: 0, rings: [])
}

fn apply(edit town: Town, change: traffic.Change, name: Str, cars: Int, rings: [Int]) {
  start = Clock.monotonic()
  town.apply(change)
  Console.print("{name}: {Clock.monotonic() - start}")
  town.step()
  if town.car_count() != cars or town.gridlocks().map(ring => ring.size) != rings {
    fail WrongTown { after: name }
  }
}
