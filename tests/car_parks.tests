// Opening and closing car parks, which cars park, and what a change to the roads does to one.
// gridlocks.tests has what a car park does to a ring.
import traffic { LaneId, Phase, Town }
import ./support/helpers {
  a, b, bulldoze, c, crossing_of, d, east, fill, film, give_turns, hub, middle, street_of, town_of,
}

// Lane a turns only into lane b, which has 2 cells and an exit, and is always red.
fn empty_street(cells: Int) -> Town {
  var town = crossing_of([cells], [2], (edit plan) => plan.add_turn(a, b))
  town.set_signal(east, [Phase { ticks: 1, green: [] }])
  town
}

fn full_street() -> Town {
  var town = empty_street(3)
  for lane in [a, b] { fill(edit town, lane) }
  town
}

fn counts(town: Town) -> (Int, Int, Int) { (town.parked, town.left, town.flow(a)) }

fn car_parks(town: Town) -> List<LaneId> {
  List.filled_by(town.lane_count(), lane => LaneId(lane)).filter(lane => town.has_car_park(lane))
}

test "opening a car park twice, or closing one that isn't there, changes nothing" {
  var town = street_of(["...", ".."])
  expect car_parks(town).is_empty()
  for _ in 0..2 {
    town.open_car_park(b)
    town.close_car_park(a)
    expect car_parks(town) == [b]
  }

  town.close_car_park(b)
  expect car_parks(town).is_empty()
}

test "opening and closing are refused for an unknown or removed lane" {
  var town = street_of(["...", ".."])
  town.open_car_park(a)
  bulldoze(edit town, a)
  expect town.open_car_park(a) fails :removed_lane(LaneId(0))
  expect town.close_car_park(a) fails :removed_lane(LaneId(0))

  unknown = LaneId(each(Int.min_value(), -1, 2, 64, Int.max_value()))
  expect town.open_car_park(unknown) fails :unknown_lane(_)
  expect town.close_car_park(unknown) fails :unknown_lane(_)
  expect car_parks(town).is_empty()
}

test "cars park while a car park is open" {
  var town = full_street()
  expect film(edit town, 10).all(frame => frame == "000 00")

  town.open_car_park(a)
  town.step()
  expect counts(town) == (1, 1, 1)

  town.close_car_park(a)
  expect film(edit town, 10).last() == ".00 00" and counts(town) == (1, 1, 1)

  town.open_car_park(a)
  expect film(edit town, 10).last() == "... 00" and counts(town) == (3, 3, 3)
}

test "no car parks on red" {
  var town = full_street()
  town.open_car_park(a)
  town.set_signal(middle, [Phase { ticks: 5, green: [] }, Phase { ticks: 5, green: [a] }])
  _ = film(edit town, 5)
  expect town.parked == 0
  town.step()
  expect town.parked == 1
}

test "a moving car parks in the step in which it would have crossed" {
  var near = empty_street(10)
  fill(edit near, b)
  near.open_car_park(a)
  var far = copy near

  near.place_car(a, 7, 2)
  expect film(edit near, 1) == [".......... 00"] and near.parked == 1

  far.place_car(a, 6, 2)
  expect film(edit far, 2) == [".........3 00", ".......... 00"] and far.parked == 1
}

test "a car waits for a lane that only has its start taken" {
  var town = empty_street(1)
  town.open_car_park(a)
  for lane in [a, b] { town.place_car(lane, 0) }
  expect film(edit town, 2) == ["0 .1", ". 10"] and town.parked == 0
}

test "a car parks if the lane ahead was full, even as that lane's front car exits" {
  var town = empty_street(1)
  town.open_car_park(a)
  town.remove_signal(east)
  for lane in [a, b] { fill(edit town, lane) }
  expect film(edit town, 1) == [". 0."] and (town.left, town.parked) == (2, 1)
}

test "a car that loses to a rival waits, and parks once the lane is full" {
  var town = crossing_of([1, 1], [1], (edit plan) => {
    for lane in [a, b] { plan.add_turn(lane, c) }
  })

  town.set_signal(east, [Phase { ticks: 1, green: [] }])
  for lane in [a, b] { fill(edit town, lane) }
  town.open_car_park(b)
  expect film(edit town, 1) == [". 0 1"] and town.parked == 0
  expect film(edit town, 1) == [". . 0"] and town.parked == 1
}

test "a car park keeps a main road moving past a full side street" {
  var town = crossing_of([20], [20, 5], (edit plan) => {
    plan.add_turn(a, b, 9)
    plan.add_turn(a, c, 1)
  })

  town.set_entrance(a, cars: 1, ticks: 3)
  town.set_signal(east, [Phase { ticks: 2, green: [b, c] }, Phase { ticks: 198, green: [b] }])

  var twin = copy town
  twin.open_car_park(a)
  for _ in 0..6000 {
    town.step()
    twin.step()
  }

  expect [a, b, c].map(lane => town.flow(lane)) == [345, 311, 29] and town.parked == 0
  expect [a, b, c].map(lane => twin.flow(lane)) == [1997, 1796, 29]
  expect (twin.parked, twin.left) == (166, 1991)
}

test "an exit or a tow at a car park doesn't count as parking" {
  var town = full_street()
  town.open_car_park(a)
  give_turns(edit town, a, [:exit(1)])
  town.remove_car(a, 2)
  _ = film(edit town, 10)
  expect counts(town) == (0, 3, 2)
}

test "a lane that has just parked a car goes after its rival" {
  var town = town_of(["0", ".", "0"], (edit plan) => {
    for lane in [a, b] { plan.add_turn(lane, c) }
    plan.add_exit(c)
  })

  town.open_car_park(a)
  expect film(edit town, 1) == [". . ."] and town.parked == 1
  for lane in [a, b] { fill(edit town, lane) }
  expect film(edit town, 1) == ["0 . 1"]
}

test "a lane of any length is full only with a car in every cell, whatever their speeds" {
  cells = each(2, 3, 64, 254, 255, 256, 257, 600)
  (gap, car) = (each(none, 1, cells - 1), each("0", "2"))
  var town = town_of(["0", "0", car.repeat(cells)], (edit plan) => {
    for lane in [a, b] { plan.add_turn(lane, c) }
    plan.add_exit(c)
  })

  for lane in [a, b] { town.open_car_park(lane) }
  if gap is some(cell) { town.remove_car(c, cell) }
  town.step()
  expect town.parked == if gap is none { 2 } else { 0 }
}

test "a split leaves the car park at the old line, and the total outlasts it" {
  var town = full_street()
  town.open_car_park(a)
  var change = town.new_change()
  expect change.split_lane(a, change.add_junction(), 1) == c
  town.apply(change)
  expect town.has_car_park(c) and not town.has_car_park(a)

  _ = film(edit town, 10)
  expect (town.parked, town.flow(a), town.flow(c)) == (3, 1, 3)

  change = town.new_change()
  change.remove_lane(c)
  change.set_turns(a, [:exit(1)])
  town.apply(change)
  expect not [a, b, c].any(lane => town.has_car_park(lane)) and town.parked == 3
  expect town.open_car_park(c) fails :removed_lane(LaneId(2))
  expect town.open_car_park(d) fails :unknown_lane(LaneId(3))
}

test "a car park stays at its stop line, however one change cuts up its lane" {
  var town = street_of(["........."])
  town.open_car_park(a)
  var change = town.new_change()
  expect change.split_lane(a, hub, 3) == b
  expect change.split_lane(b, hub, 3) == c
  expect change.split_lane(a, hub, 1) == d
  for lane in [a, b, c, d] { change.set_turns(lane, [:exit(1)]) }
  removed = each(a, b, c, d)
  change.remove_lane(removed)
  town.apply(change)
  expect car_parks(town) == [c].filter(lane => lane != removed)
}

test "other changes keep a car park, and new lanes have none" {
  var town = street_of(["...", ".."])
  town.open_car_park(a)
  give_turns(edit town, a, [:into(b, 1), :exit(2)])
  var change = town.new_change()
  change.remove_lane(b)
  for _ in 0..70 { change.set_turns(change.add_lane(hub, hub, 1), [:exit(1)]) }
  town.apply(change)
  expect car_parks(town) == [a]

  town.open_car_park(LaneId(71))
  expect car_parks(town) == [a, LaneId(71)]
}

test "a split that's refused leaves the car park where it was" {
  var town = street_of(["..."])
  town.open_car_park(a)
  var change = town.new_change()
  change.set_turns(change.split_lane(a, hub, 1), [])
  expect town.apply(change) fails :dead_end(LaneId(1))
  expect car_parks(town) == [a]
}
