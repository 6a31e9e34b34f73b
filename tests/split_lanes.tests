// Splitting a lane, and what each part takes over.
import traffic { JunctionId, LaneId, Phase }
import ./support/helpers {
  Car, a, b, c, cars_of, d, drawing, film, give_turns, hub, split, street_of, town_of,
}

test "a split lane's cars keep their places, and its second part has its light" {
  var town = street_of([".".repeat(300)])
  town.set_signal(hub, [Phase { ticks: 2, green: [] }, Phase { ticks: 2, green: [a] }])
  for (cell, speed) in [(69, 2), (75, 0), (299, 0)] { town.place_car(a, cell, speed) }
  expect split(edit town, a, hub, each(0, 300)) fails :no_cells

  var change = town.new_change()
  expect change.split_lane(a, change.add_junction(), 70) == b
  town.apply(change)
  expect town.is_green(a) and town.length(a) == 70
  expect cars_of(town, a) == [Car { cell: 69, speed: 2 }]
  expect not town.is_green(b) and town.length(b) == 230
  expect cars_of(town, b) == [Car { cell: 229, speed: 0 }, Car { cell: 5, speed: 0 }]

  town.step()
  expect cars_of(town, b).map(car => (car.cell, car.speed)) == [(229, 0), (6, 1), (2, 3)]
  expect town.flow(a) == 1
  town.step()
  expect town.left == 0
  town.step()
  expect (town.left, town.flow(b), town.admitted) == (1, 1, 3)
}

test "a split needs a lane and a junction that the town has, and a cell for each part" {
  var town = street_of(["1.2", "."])
  expect split(edit town, c, hub, 1) fails :unknown_lane(LaneId(2))
  expect split(edit town, a, JunctionId(1), 1) fails :unknown_junction(JunctionId(1))
  expect split(edit town, a, hub, each(Int.min_value(), -1, 4, Int.max_value())) fails :no_cells
  expect split(edit town, b, hub, 1) fails :no_cells

  var change = town.new_change()
  change.remove_lane(a)
  _ = change.split_lane(a, hub, 1)
  expect town.apply(change) fails :removed_lane(LaneId(0))
  expect drawing(town) == "1.2 ."
}

test "the first part keeps its entrance and its flow, and is red at a signal" {
  var town = street_of(["...3"])
  town.set_signal(hub, [Phase { ticks: 1, green: [a] }])
  town.set_entrance(a, cars: 3, ticks: 1)
  town.step()
  _ = split(edit town, a, hub, 2)
  expect [a, b].map(lane => (town.flow(lane), town.waiting(lane), town.is_green(lane)))
    == [(1, 2, false), (0, 0, true)]
}

test "the first part remembers when it last sent a car, and the second has never sent one" {
  var town = town_of(["..0", "0", "..."], (edit plan) => {
    for lane in [a, b] { plan.add_turn(lane, c) }
    plan.add_exit(c)
  })

  // Lane b sends a car, and then lane a does, so b would go first next time.
  town.remove_car(a, 2)
  _ = film(edit town, 5)
  town.place_car(a, 2)
  _ = film(edit town, 5)
  expect split(edit town, a, hub, 1) == d
  give_turns(edit town, a, [:into(c, 1)])

  part = each(a, d)
  town.place_car(part, town.length(part) - 1)
  town.place_car(b, 0)
  town.step()
  expect (town.cars_in(part), town.cars_in(b)) == if part == a { (1, 0) } else { (0, 1) }
}

test "the second part takes the old place in a signal that timers can't run" {
  var town = street_of(["....."])
  town.set_signal(hub, [1, 2, 3, 4].map(n => Phase { ticks: u32(n), green: [a][..n % 2] }))
  _ = film(edit town, each(0..10))
  var twin = copy town, change = town.new_change()
  last = change.split_lane(change.split_lane(a, hub, 1), hub, 2)
  town.apply(change)
  for _ in 0..25 {
    expect [a, b, last].map(lane => town.is_green(lane)) == [false, false, twin.is_green(a)]
    town.step()
    twin.step()
  }
}

test "one change can cut a lane in several places, and tows only the part that it removes" {
  var town = street_of(["0.1.23.10"])
  var change = town.new_change()
  expect change.split_lane(a, hub, 6) == b
  expect change.split_lane(a, hub, 2) == c
  expect change.split_lane(c, hub, 3) == d
  change.remove_lane(c)
  change.set_turns(a, [:into(d, 1)])
  town.apply(change)
  expect drawing(town) == "0. .10  3" and (town.admitted, town.left) == (6, 2)
}

test "the second part takes over the turns where they had got to" {
  var town = town_of(["..........", "."], (edit plan) => {
    plan.add_exit(a, each(u32(2), 512))
    plan.add_turn(a, b, each(u32(3), 768))
    plan.add_exit(b)
  })

  town.set_entrance(a, cars: 1, ticks: 3)
  _ = film(edit town, each(0..20))
  var twin = copy town, change = town.new_change()
  _ = change.split_lane(a, change.add_junction(), 5)
  town.apply(change)
  for _ in 0..40 {
    town.step()
    twin.step()
    expect (town.flow(b), town.left) == (twin.flow(b), twin.left)
  }
}

test "a lane that's only shortened, and given its turns back, carries on dealing" {
  var town = town_of(["0...", "."], (edit plan) => {
    plan.add_exit(a, 2)
    plan.add_turn(a, b, 3)
    plan.add_exit(b)
  })

  town.set_entrance(a, cars: 1, ticks: 1)
  while town.flow(a) < 1 { town.step() }
  var change = town.new_change()
  change.remove_lane(change.split_lane(a, hub, 3))
  change.set_turns(a, [:into(b, 3), :exit(2)])
  town.apply(change)

  // The first car went into the other lane, so the second leaves town.
  while town.flow(a) < 2 { town.step() }
  expect town.flow(b) + town.cars_in(b) == 1
}
