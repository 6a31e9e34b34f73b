// Adding a lane to a running town.
import traffic { JunctionId, LaneId, Phase }
import ./support/helpers {
  a, b, build, c, crossing_of, drawing, film, hub, middle, street_of, west,
}

test "a new lane is red until its signal is set again, and has never sent a car" {
  var town = crossing_of([1], [10], (edit plan) => plan.add_turn(a, b))
  town.set_signal(middle, [Phase { ticks: 1, green: [a] }])
  town.place_car(a, 0)
  _ = film(edit town, 10)

  var change = town.new_change()
  expect change.add_lane(west, middle, 1) == c
  change.set_turns(c, [:into(b, 1)])
  town.apply(change)
  town.place_car(c, 0)
  expect film(edit town, 10).last() == ". .......... 0" and not town.is_green(c)

  town.place_car(a, 0)
  town.set_signal(middle, [Phase { ticks: 1, green: [a, c] }])
  expect film(edit town, 1) == ["0 1......... ."]
}

test "a new lane is green where there's no signal, or once it's been removed" {
  var town = street_of(["."])
  town.set_signal(hub, [
    Phase { ticks: each(u32(1), 1000), green: [a] },
    Phase { ticks: 1, green: [] },
  ])
  expect not town.is_green(build(edit town, hub, 1))
  town.remove_signal(hub)
  expect town.is_green(b) and town.is_green(build(edit town, hub, 1))
}

test "a lane is refused as a plan's would be, and then uses no number" {
  var town = street_of(["0."])
  expect build(edit town, JunctionId(1), 5) fails :unknown_junction(JunctionId(1))
  expect build(edit town, hub, each(0, -1, Int.min_value())) fails :no_cells
  expect build(edit town, hub, each(4_294_967_037, Int.max_value())) fails :too_large

  var change = town.new_change()
  _ = change.add_lane(hub, change.add_junction(), 1)
  expect town.apply(change) fails :dead_end(LaneId(1))
  expect town.remove_signal(JunctionId(1)) fails :unknown_junction(JunctionId(1))
  expect build(edit town, hub, 3) == b and drawing(town) == "0. ..."
}
