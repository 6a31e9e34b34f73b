// What holds of a change to the roads, whatever its edits: it's made whole or refused whole, gives
// out numbers in order, and disturbs nothing else. Each kind of edit has a file of its own.
import traffic { JunctionId, LaneId, Phase, Plan, Town }
import ./support/helpers {
  a, b, c, crossing_of, d, film, hub, locked_pair, middle, readings, street_of, west,
}

test "a town can be built from nothing, and each edit can name what earlier ones added" {
  var town = Town.new(Plan.new())
  var change = town.new_change()
  (near, far) = (change.add_junction(), change.add_junction())
  (out, back) = (change.add_lane(near, far, 2), change.add_lane(far, near, 3))
  change.set_turns(out, [:into(back, 1)])
  change.set_turns(back, [:exit(1)])
  town.apply(change)
  expect (near, far, out, back) == (JunctionId(0), JunctionId(1), a, b)

  town.set_signal(far, [Phase { ticks: 2, green: [] }, Phase { ticks: 9, green: [a] }])
  town.set_entrance(a, cars: 1, ticks: 1)
  expect film(edit town, 3) == ["1. ...", ".1 ...", "1. .2."]
}

test "an edit can't name what a later one adds" {
  var town = street_of(["."])
  var change = town.new_change()
  change.set_turns(a, [:into(b, 1)])
  change.set_turns(change.add_lane(hub, hub, 1), [:exit(1)])
  expect town.apply(change) fails :unknown_lane(LaneId(1))
}

test "a change is refused once one of its new numbers has been taken" {
  var town = street_of(["."])
  var junction = town.new_change(), lane = town.new_change()
  _ = junction.add_junction()
  lane.set_turns(lane.add_lane(hub, hub, 1), [:exit(1)])
  for change in [junction, lane] {
    town.step()
    town.apply(change)
    expect town.apply(change) fails :out_of_date
  }

  expect town.lane_count() == 2
}

test "a change that's refused leaves everything, and uses no numbers" {
  var town = locked_pair()
  var change = town.new_change()
  junction = change.add_junction()
  lane = change.add_lane(middle, junction, 5)
  change.remove_lane(b)
  change.set_turns(a, [:into(lane, 1)])
  expect town.apply(change) fails :dead_end(LaneId(2))
  expect (town.lane_count(), town.car_count(), town.left) == (2, 4, 0)
  expect town.gridlocks() == [[a, b]]

  change.set_turns(lane, [:exit(1)])
  town.apply(change)
  expect (junction, lane, town.left) == (JunctionId(2), c, 2) and town.gridlocks().is_empty()
}

test "the size limit holds after each edit" {
  var town = crossing_of([20], [20], (edit plan) => plan.add_exit(a))
  var too_late = town.new_change(), in_time = town.new_change()
  expect too_late.add_lane(west, middle, 4_294_966_000) == c
  expect too_late.add_lane(west, middle, 2000) == d
  too_late.remove_lane(c)
  too_late.set_turns(d, [:exit(1)])
  expect town.apply(too_late) fails :too_large

  in_time.remove_lane(in_time.add_lane(west, middle, 4_294_966_000))
  in_time.set_turns(in_time.add_lane(west, middle, 2000), [:exit(1)])
  town.apply(in_time)
  expect [a, b, c, d].map(lane => town.length(lane)) == [20, 20, 0, 2000]
}

// Three cars in four go on at a signal, and the fourth leaves town.
fn high_street() -> Town {
  var town = crossing_of([20], [30], (edit plan) => {
    plan.add_turn(a, b, share: 3)
    plan.add_exit(a)
  })

  town.set_signal(middle, [Phase { ticks: 10, green: [a] }, Phase { ticks: 15, green: [] }])
  town.set_entrance(a, cars: 1, ticks: 4)
  town
}

test "work elsewhere leaves a street exactly as it was" {
  set_time_limit(120s)
  var town = high_street()
  for _ in 0..70_000 { town.step() }

  var twin = copy town, change = town.new_change()
  depot = change.add_junction()
  loops = List.filled_by(5000, _ => change.add_lane(depot, depot, 5))
  for lane in loops { change.set_turns(lane, [:exit(1)]) }
  town.apply(change)

  for round in 0..100 {
    change = town.new_change()
    change.remove_lane(loops[50 * round])
    change.set_turns(a, [:exit(2), :into(b, 6)])
    town.apply(change)
    town.step()
    twin.step()
    for lane in [a, b] { expect readings(town, lane) == readings(twin, lane) }
  }

  expect (town.lane_count(), town.admitted, town.left, town.flow(b))
    == (5002, 17_525, 17_519, 13_139)
}
