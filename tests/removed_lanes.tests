// Removing a lane, and all that goes with it.
import traffic { LaneId, Phase, Town }
import ./support/helpers {
  a, b, bulldoze, c, crossing_of, d, drawing, east, film, give_turns, hub, readings, town_of,
}

fn exits_of(drawings: [Str]) -> Town {
  town_of(drawings, (edit plan) => {
    for lane in 0..drawings.size { plan.add_exit(LaneId(lane)) }
  })
}

test "a lane is removed with its cars and its entrance, and can't be used again" {
  var town = crossing_of([3], [2], (edit plan) => plan.add_turn(a, b))
  town.set_signal(east, [Phase { ticks: 1, green: [] }])
  town.set_entrance(b, cars: 1, ticks: 1)
  _ = film(edit town, 10)
  expect (town.cars_in(b), town.waiting(b)) == (2, 8)
  town.place_car(a, 2)
  expect bulldoze(edit town, b) fails :dead_end(LaneId(0))

  var change = town.new_change()
  change.remove_lane(b)
  change.set_turns(a, [:exit(1)])
  town.apply(change)
  expect (town.tick, town.admitted, town.left, town.length(b), town.waiting(b)) == (10, 3, 2, 0, 0)
  town.step()
  expect (town.admitted, town.left) == (3, 3) and town.is_removed(b) and not town.is_removed(a)

  expect town.place_car(b, 0) fails :removed_lane(LaneId(1))
  expect town.remove_car(b, 0) fails :removed_lane(LaneId(1))
  expect town.set_entrance(b, cars: each(u32(0), 1), ticks: 1) fails :removed_lane(LaneId(1))
  expect town.set_signal(east, [Phase { ticks: 1, green: [b] }]) fails :removed_lane(LaneId(1))
  expect bulldoze(edit town, b) fails :removed_lane(LaneId(1))
  expect give_turns(edit town, b, [:exit(1)]) fails :removed_lane(LaneId(1))
  expect give_turns(edit town, a, [:exit(1), :into(b, 0)]) fails :removed_lane(LaneId(1))
}

test "a removed lane keeps its flow, and stays red whatever its junction's signal does" {
  var town = exits_of(["..3", "."])
  town.step()
  bulldoze(edit town, a)
  expect readings(town, a) == [0, 1, 0, 0, 0, 0, 0]
  town.set_signal(hub, [Phase { ticks: 1, green: [b] }])
  town.remove_signal(hub)
  town.step()
  expect readings(town, a) == [0, 1, 0, 0, 0, 0, 0] and town.has_lane(a)
}

test "a signal keeps its timing when one of its lanes is removed" {
  var town = exits_of([".", "."])
  phases = [Phase { ticks: 2, green: [a] }, Phase { ticks: 3, green: [b] }]
  town.set_signal(hub, (phases[..] + phases + phases[..1])[..each(2, 5)])
  _ = film(edit town, each(0..5))
  var twin = copy town
  bulldoze(edit town, a)
  for _ in 0..25 {
    expect town.is_green(b) == twin.is_green(b) and not town.is_green(a)
    town.step()
    twin.step()
  }
}

test "the other entrances go on when one is removed" {
  var town = exits_of(["0", "0", "0"])
  town.set_signal(hub, [Phase { ticks: 1, green: [] }])
  for index, lane in [a, b, c] { town.set_entrance(lane, cars: u32(index + 1), ticks: 1) }
  town.step()
  removed = each(a, b, c)
  bulldoze(edit town, removed)
  town.step()
  for index, lane in [a, b, c] {
    expect town.waiting(lane) == if lane == removed { 0 } else { 2 * (index + 1) }
  }
}

test "a turn into a removed lane is dropped, even one that the same change gave" {
  var town = town_of(["00", "0", "0"], (edit plan) => {
    plan.add_turn(a, b, 9)
    plan.add_exit(a)
    for lane in [b, c] { plan.add_turn(lane, lane) }
  })

  var change = town.new_change()
  expect change.add_lane(hub, hub, 3) == d
  change.set_turns(c, [:into(d, 5), :into(b, 5), :exit(1)])
  for lane in [b, d] { change.remove_lane(lane) }
  town.apply(change)
  expect drawing(town) == "00  0 " and town.gridlocks().is_empty()
  _ = film(edit town, 3)
  expect (town.car_count(), town.left) == (0, 4)
}
