import traffic { JunctionId, LaneId, Phase, Plan, Town }
import ./helpers { a, b, build, c, crossing_of, drawing, film, hub, middle, street_of, west }

test "case 6: a new lane is red until its signal is set again, and has never sent a car" {
  var town = crossing_of([1], [10], (edit plan) => plan.add_turn(a, b))
  town.set_signal(middle, [Phase { ticks: 1, green: [a] }])
  town.place_car(a, 0)
  _ = film(edit town, 10)

  var change = town.new_change()
  expect change.add_lane(west, middle, 1) == c
  change.set_turns(c, [:into(b, 1)])
  town.apply(change)
  town.place_car(c, 0)
  expect film(edit town, 10).last() == ". .......... 0" and not town.is_green(c)

  town.place_car(a, 0)
  town.set_signal(middle, [Phase { ticks: 1, green: [a, c] }])
  expect film(edit town, 1) == ["0 1......... ."]
}

test "a new lane is green where there's no signal, or once it's been removed" {
  var town = street_of(["."])
  town.set_signal(hub, [
    Phase { ticks: each(u32(1), 1000), green: [a] },
    Phase { ticks: 1, green: [] },
  ])
  expect not town.is_green(build(edit town, hub, 1))
  town.remove_signal(hub)
  expect town.is_green(b) and town.is_green(build(edit town, hub, 1))
}

test "a town can be built from nothing, and each edit can name what earlier ones added" {
  var town = Town.new(Plan.new())
  var change = town.new_change()
  (near, far) = (change.add_junction(), change.add_junction())
  (out, back) = (change.add_lane(near, far, 2), change.add_lane(far, near, 3))
  change.set_turns(out, [:into(back, 1)])
  change.set_turns(back, [:exit(1)])
  town.apply(change)
  expect (near, far, out, back) == (JunctionId(0), JunctionId(1), a, b)

  town.set_signal(far, [Phase { ticks: 2, green: [] }, Phase { ticks: 9, green: [a] }])
  town.set_entrance(a, cars: 1, ticks: 1)
  expect film(edit town, 3) == ["1. ...", ".1 ...", "1. .2."]
}

test "a lane is refused as a plan's would be, and then uses no number" {
  var town = street_of(["0."])
  expect build(edit town, JunctionId(1), 5) fails :unknown_junction(JunctionId(1))
  expect build(edit town, hub, each(0, -1, Int.min_value())) fails :no_cells
  expect build(edit town, hub, each(4_294_967_037, Int.max_value())) fails :too_large

  var change = town.new_change()
  _ = change.add_lane(hub, change.add_junction(), 1)
  expect town.apply(change) fails :dead_end(LaneId(1))
  expect town.remove_signal(JunctionId(1)) fails :unknown_junction(JunctionId(1))
  expect build(edit town, hub, 3) == b and drawing(town) == "0. ..."
}

test "an edit can't name what a later one adds" {
  var town = street_of(["."])
  var change = town.new_change()
  change.set_turns(a, [:into(b, 1)])
  change.set_turns(change.add_lane(hub, hub, 1), [:exit(1)])
  expect town.apply(change) fails :unknown_lane(LaneId(1))
}

test "a change is refused once one of its new numbers has been taken" {
  var town = street_of(["."])
  var junction = town.new_change(), lane = town.new_change()
  _ = junction.add_junction()
  lane.set_turns(lane.add_lane(hub, hub, 1), [:exit(1)])
  for change in [junction, lane] {
    town.step()
    town.apply(change)
    expect town.apply(change) fails :out_of_date
  }

  expect town.lane_count() == 2
}
