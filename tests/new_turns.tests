// Giving a lane other turns, and where its next cars go. changing_shares.tests has what they owe.
import traffic { LaneId, Phase, Town }
import ./support/helpers { a, b, c, crossing_of, east, fill, film, give_turns, town_of }

// Lane a turns only into lane b, which is always red, as is lane c beside it.
fn two_red_streets() -> Town {
  var town = crossing_of([9], [9, 9], (edit plan) => plan.add_turn(a, b))
  town.set_signal(east, [Phase { ticks: 1, green: [] }])
  town
}

// Takes 50 steps, and returns the lane that the first car went into, and where all of them are.
fn outcome(edit town: Town) -> (LaneId?, Int, Int, Int) {
  town.step()
  first = [b, c].first_where(lane => town.cars_in(lane) > 0)
  for _ in 1..50 { town.step() }
  (first, town.cars_in(b), town.cars_in(c), town.left)
}

test "a front car keeps its turn, and the new shares start behind it" {
  var town = two_red_streets()
  fill(edit town, a)
  give_turns(edit town, a, [:into(b, 1), :into(c, 3)])
  expect outcome(edit town) == (b, 3, 6, 0)
}

test "in an empty lane, the new shares start with the first car" {
  var town = two_red_streets()
  give_turns(edit town, a, [:into(b, 1), :into(c, 3)])
  fill(edit town, a)
  expect outcome(edit town) == (c, 2, 7, 0)
}

test "the new shares start with the front car if its turn is gone" {
  var town = two_red_streets()
  fill(edit town, a)
  give_turns(
    edit town,
    a,
    if each(false, true) { [:into(c, 3), :exit(1)] } else { [:into(b, 0), :into(c, 3), :exit(1)] },
  )
  expect outcome(edit town) == (c, 0, 7, 2)
}

test "turns are compared before and after the whole change" {
  var town = town_of(["000000000", ".", "."], (edit plan) => {
    plan.add_turn(a, b, 2)
    plan.add_turn(a, c, 2)
    plan.add_exit(a, 6)
    for lane in [b, c] { plan.add_exit(lane) }
  })

  _ = film(edit town, each(0..6))
  var twin = copy town, change = town.new_change()
  change.set_turns(a, [:exit(1)])
  change.set_turns(a, [])
  change.set_turns(a, [:exit(1000), :into(c, 1000), :into(b, 1000), :exit(2000)])
  town.apply(change)
  expect film(edit town, 25) == film(edit twin, 25)
}

test "turns are refused as a plan's would be" {
  var town = two_red_streets()
  expect give_turns(edit town, LaneId(3), [:exit(1)]) fails :unknown_lane(LaneId(3))
  expect give_turns(edit town, a, [:into(LaneId(-1), 0)]) fails :unknown_lane(LaneId(-1))
  expect give_turns(edit town, b, [:exit(1), :into(c, 1)]) fails :lanes_dont_meet(
    LaneId(1),
    LaneId(2),
  )
  expect give_turns(edit town, b, []) fails :dead_end(LaneId(1))
  expect give_turns(edit town, a, [:into(b, 0), :exit(0)]) fails :dead_end(LaneId(0))
}
