// Which rings are reported, as cars drive and are towed, car parks open and the roads change.
import traffic { LaneId, Phase, Town }
import ./support/helpers {
  a, b, c, d, drawing, film, give_turns, hub, locked_pair, middle, rebuild, split, street_of,
  town_of,
}

// Lane i leads into the lane next[i].
fn network_of(drawings: [Str], next: [LaneId]) -> Town {
  town_of(drawings, (edit plan) => {
    for from, to in next { plan.add_turn(LaneId(from), to) }
  })
}

test "a ring of full lanes is a gridlock until a car is towed" {
  var town = network_of(["000", "00", "0"], [b, c, a])
  expect town.gridlocks() == [[a, b, c]]
  expect film(edit town, 2) == ["000 00 0", "000 00 0"]

  town.remove_car(b, 0)
  expect town.gridlocks().is_empty()
  expect film(edit town, 2) == ["00. 10 0", "0.1 00 0"]
}

test "a ring that's towed and filled again is reported once, with or without a step between" {
  var town = network_of(["000", "00", "0"], [b, a, c])
  if each(false, true) { town.step() }
  town.remove_car(b, 0)
  expect town.gridlocks() == [[c]]
  town.place_car(b, 0)
  expect town.gridlocks() == [[a, b], [c]]
  town.step()
  expect town.gridlocks() == [[a, b], [c]]
}

test "a lane that fills behind a ring doesn't report it again" {
  var town = network_of(["0", "0", ".."], [b, a, a])
  town.set_entrance(c, cars: 1, ticks: 1)
  expect film(edit town, 5).last() == "0 0 00"
  expect town.gridlocks() == [[a, b]]
}

test "a ring forms when its last empty cell is driven into, in a lane of any length" {
  var town = network_of(["1", "." + "0".repeat(each(0, 1, 253, 254, 255, 256, 600))], [b, b])
  expect town.gridlocks().is_empty()
  town.step()
  expect town.gridlocks() == [[b]]
}

// A lane is searched anyway in the step after a car is placed in it.
test "it does so too when no car has just been placed" {
  var town = network_of(["1", "." + "0".repeat(each(1, 253, 254, 255, 256, 600))], [b, b])
  town.set_signal(hub, [Phase { ticks: 1, green: [] }, Phase { ticks: 1, green: [a] }])
  town.step()
  expect town.gridlocks().is_empty()
  town.step()
  expect town.gridlocks() == [[b]]
}

test "a lane that leads into itself isn't a gridlock while any cell is empty, however long it is" {
  cells = each(2, 254, 255, 256, 257, 300, 512)
  drawn = each("0" + ".".repeat(cells - 1), "0".repeat(cells - 1) + ".")
  expect network_of([drawn], [a]).gridlocks().is_empty()
}

test "a ring with one empty cell keeps turning" {
  var town = network_of(["000", "0."], [b, a])
  for _ in 0..20 {
    town.step()
    expect town.gridlocks().is_empty()
  }

  expect town.flow(a) == 4 and town.flow(b) == 4
}

test "a jam behind a red light isn't a gridlock" {
  var town = street_of(["000", "000"])
  town.set_signal(hub, [Phase { ticks: 1, green: [] }])
  town.step()
  expect town.gridlocks().is_empty()
}

test "a full ring isn't a gridlock while a front car is heading out of it" {
  var town = town_of(["00", "00"], (edit plan) => {
    plan.add_turn(a, b)
    plan.add_exit(b)
    plan.add_turn(b, a)
  })

  expect town.gridlocks().is_empty()

  // That car leaves, another takes its room, and the new front car wants to go round.
  town.step()
  town.place_car(b, 1)
  expect town.gridlocks() == [[a, b]]
  _ = film(edit town, 5)
  expect drawing(town) == "00 00"
}

test "a ring leaves out the lanes that are stuck behind it, and starts with its lowest" {
  town = network_of(["0", "0", "0", "0"], [d, c, d, b])
  expect town.gridlocks() == [[b, c, d]]
}

test "rings are sorted, and one lane can be a ring" {
  town = network_of(["0", "0", "0", "0"], [d, c, b, d])
  expect town.gridlocks() == [[b, c], [d]]
}

test "a ring with a car park isn't a gridlock, even on red, as a green light releases it" {
  var town = network_of(["000", "00", "0"], [b, c, a])
  town.set_signal(hub, [Phase { ticks: 1, green: [] }])
  if each(false, true) { town.step() }
  town.open_car_park(each(a, b, c))
  expect town.gridlocks().is_empty()
  expect film(edit town, 3).last() == "000 00 0" and town.gridlocks().is_empty()

  town.remove_signal(hub)
  _ = film(edit town, 20)
  expect town.parked > 0 and [a, b, c].all(lane => town.flow(lane) > 0)
}

test "closing a ring's last car park makes it a gridlock at once" {
  var town = network_of(["00", "00"], [b, a])
  town.set_signal(hub, [Phase { ticks: 1, green: [] }])
  for lane in [a, b] { town.open_car_park(lane) }
  if each(false, true) { town.step() }
  town.close_car_park(a)
  expect town.gridlocks().is_empty()
  town.close_car_park(b)
  expect town.gridlocks() == [[a, b]]

  town.remove_signal(hub)
  expect film(edit town, 3).last() == "00 00" and town.gridlocks() == [[a, b]]
}

test "a car park behind a ring empties its own lane, and leaves the gridlock" {
  var town = network_of(["0", "0", "00", "0"], [b, a, a, c])
  town.step()
  town.open_car_park(c)
  for _ in 0..10 {
    expect town.gridlocks() == [[a, b]]
    town.step()
  }

  expect drawing(town) == "0 0 .. ." and town.parked == 3
}

test "every lane of a ring can park a car in one step, as can one that leads into itself" {
  var town = network_of(["0", "0", "00"], [b, a, c])
  for lane in [a, b, c] { town.open_car_park(lane) }
  expect film(edit town, 1) == [". . 0."] and town.parked == 3
}

test "a split ring is no gridlock until it loses the part that has its car park" {
  var town = network_of(["00", "00"], [b, a])
  town.open_car_park(a)
  var change = town.new_change()
  rest = change.split_lane(a, hub, 1)
  town.apply(change)
  expect town.gridlocks().is_empty()

  change = town.new_change()
  change.remove_lane(rest)
  change.set_turns(a, [:into(b, 1)])
  town.apply(change)
  expect town.gridlocks() == [[a, b]]
}

test "a gridlock is right after each change, with no step" {
  var town = locked_pair()
  var change = town.new_change()
  corner = change.add_junction()
  change.set_turns(change.add_lane(middle, corner, 5), [:exit(1)])
  change.set_turns(a, [:into(b, 1), :into(c, 100)])
  town.apply(change)
  expect film(edit town, 10).all(frame => frame == "00 00 .....") and town.gridlocks() == [[a, b]]

  give_turns(edit town, a, [:into(c, 1)])
  expect town.gridlocks().is_empty()

  change = town.new_change()
  change.remove_lane(c)
  change.set_turns(a, [:into(b, 1)])
  town.apply(change)
  expect town.gridlocks() == [[a, b]]

  expect split(edit town, a, corner, 1) == d and town.gridlocks() == [[a, d, b]]

  change = town.new_change()
  change.remove_lane(d)
  change.set_turns(a, [:exit(1)])
  town.apply(change)
  expect town.gridlocks().is_empty() and town.left == 1
  _ = film(edit town, 20)
  expect town.left == 4
}

test "new turns make a gridlock or release it at once, but new shares don't" {
  var town = town_of(["00", "0"], (edit plan) => {
    plan.add_turn(a, b)
    plan.add_exit(b)
  })

  give_turns(edit town, b, [:into(a, 1)])
  if each(false, true) { town.step() }
  expect town.gridlocks() == [[a, b]]
  give_turns(edit town, b, [:into(a, 1), :exit(each(u32(100), 1000))])
  expect town.gridlocks() == [[a, b]]
  give_turns(edit town, b, [:exit(1)])
  expect town.gridlocks().is_empty()
}

test "a side street doesn't release a gridlock, even if it's built in the change that splits it" {
  var town = locked_pair()
  var change = town.new_change()
  corner = change.add_junction()
  rest = change.split_lane(a, corner, 1)
  side = change.add_lane(corner, change.add_junction(), 5)
  change.set_turns(side, [:exit(1)])
  change.set_turns(a, [:into(side, 100), :into(rest, 1)])
  town.apply(change)
  expect town.gridlocks() == [[a, rest, b]]
}

test "a long lane that's cut short can lock" {
  var town = network_of(["000" + ".".repeat(296) + "0"], [a])
  rebuild(edit town, (edit change) => {
    change.remove_lane(change.split_lane(a, hub, cells: 3))
    change.set_turns(a, [:into(a, 1)])
  })

  expect (town.left, town.cars_in(a), town.queue(a)) == (1, 3, 3) and town.gridlocks() == [[a]]
  town.remove_car(a, 0)
  expect town.gridlocks().is_empty()
}
