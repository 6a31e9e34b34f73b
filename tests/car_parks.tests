import traffic { LaneId, Town }
import ./helpers { a, b, bulldoze, c, d, give_turns, hub, street_of }

fn car_parks(town: Town) -> List<LaneId> {
  List.filled_by(town.lane_count(), lane => LaneId(lane)).filter(lane => town.has_car_park(lane))
}

test "opening a car park twice, or closing one that isn't there, changes nothing" {
  var town = street_of(["...", ".."])
  expect car_parks(town).is_empty()
  for _ in 0..2 {
    town.open_car_park(b)
    town.close_car_park(a)
    expect car_parks(town) == [b]
  }

  town.close_car_park(b)
  expect car_parks(town).is_empty()
}

test "opening and closing are refused for an unknown or removed lane" {
  var town = street_of(["...", ".."])
  town.open_car_park(a)
  bulldoze(edit town, a)
  expect town.open_car_park(a) fails :removed_lane(LaneId(0))
  expect town.close_car_park(a) fails :removed_lane(LaneId(0))

  unknown = LaneId(each(Int.min_value(), -1, 2, 64, Int.max_value()))
  expect town.open_car_park(unknown) fails :unknown_lane(_)
  expect town.close_car_park(unknown) fails :unknown_lane(_)
  expect car_parks(town).is_empty()
}

test "a car park stays at its stop line, however one change cuts up its lane" {
  var town = street_of(["........."])
  town.open_car_park(a)
  var change = town.new_change()
  expect change.split_lane(a, hub, 3) == b
  expect change.split_lane(b, hub, 3) == c
  expect change.split_lane(a, hub, 1) == d
  for lane in [a, b, c, d] { change.set_turns(lane, [:exit(1)]) }
  removed = each(a, b, c, d)
  change.remove_lane(removed)
  town.apply(change)
  expect car_parks(town) == [c].filter(lane => lane != removed)
}

test "other changes keep a car park, and new lanes have none" {
  var town = street_of(["...", ".."])
  town.open_car_park(a)
  give_turns(edit town, a, [:into(b, 1), :exit(2)])
  var change = town.new_change()
  change.remove_lane(b)
  for _ in 0..70 { change.set_turns(change.add_lane(hub, hub, 1), [:exit(1)]) }
  town.apply(change)
  expect car_parks(town) == [a]

  town.open_car_park(LaneId(71))
  expect car_parks(town) == [a, LaneId(71)]
}

test "a split that's refused leaves the car park where it was" {
  var town = street_of(["..."])
  town.open_car_park(a)
  var change = town.new_change()
  change.set_turns(change.split_lane(a, hub, 1), [])
  expect town.apply(change) fails :dead_end(LaneId(1))
  expect car_parks(town) == [a]
}
