// What each turn is owed, and gets, as a lane's shares change.
import random { Rng }
import traffic { LaneId, Town, Turn }
import ./support/helpers { a, b, crossing_of, give_turns, town_of }

// The shares of the fork's exit, and of its side street.
type Shares = (u32, u32)

// Lane a has an exit, and then a turn into lane b, which is the side street.
fn fork(shares: Shares) -> Town {
  crossing_of([20], [20], (edit plan) => {
    plan.add_exit(a, shares.0)
    plan.add_turn(a, b, shares.1)
  })
}

fn set_shares(edit town: Town, shares: Shares) {
  give_turns(edit town, a, [:exit(shares.0), :into(b, shares.1)])
}

fn side_street_cars(town: Town) -> Int { town.flow(b) + town.cars_in(b) }

// Sends 1,997 cars through the fork while its shares go back and forth, and counts those that turn.
fn cars_that_turn(first: Shares, second: Shares, period: Int) -> Int {
  var town = fork(first)
  town.set_entrance(a, cars: 1, ticks: 3)
  for switches in 0..6000 / period {
    for _ in 0..period { town.step() }
    set_shares(edit town, if switches % 2 == 0 { second } else { first })
  }

  expect town.flow(a) == 1997
  side_street_cars(town)
}

test "a side street gets its cars while the shares keep changing" {
  expect 197 <= cars_that_turn((90, 10), (91, 10), period: each(1, 10, 20)) <= 200
}

test "a side street gets its cars with small shares too, and with huge ones" {
  expect 581 <= cars_that_turn((2, 1), (3, 1), period: 3) <= 584
  expect 531 <= cars_that_turn((2, 1), (4_000_000_000, 1_000_000_000), period: 3) <= 534
}

test "a rare turn gets its cars while the shares keep changing" {
  expect 18 <= cars_that_turn((990, 10), (991, 10), period: 60) <= 21
}

test "a car counts by the shares that it was dealt by" {
  var town = fork((9, 1))
  for _ in 0..400 {
    set_shares(edit town, (1, 3))
    town.place_car(a, 0)
    set_shares(edit town, (9, 1))
    for _ in 0..20 { town.step() }
  }

  expect town.flow(a) == 400
  expect 299 <= side_street_cars(town) <= 301
}

// Lane 0 has an exit and a turn into each other lane, and all of those lead out of town. Its cars
// come one at a time, so it's plain which shares each was dealt by.
test "however the shares change, each turn gets the cars that it's owed" (seed: u64) {
  var rng = random.new(seed)
  (count, largest) = (2 + rng.below(6), [3, 255, 1000, (1 << 32) - 1][rng.below(4)])
  choices =
    List.filled_by(2 + rng.below(3), _ => List.filled_by(count, _ => 1 + rng.below(largest)))
  var town = town_of(List.filled(count, "."), (edit plan) => {
    for lane in 0..count { plan.add_exit(LaneId(lane)) }
  })

  var owed = List.filled(count, 0.0), shares = List<Int>()
  for car in 0..150 {
    if car == 0 or rng.chance(0.7) { shares = pick_shares(edit town, edit rng, choices) }
    town.place_car(a, 0)
    for turn, share in shares { owed[turn] += F64(share) / F64(shares.sum()) }
    while rng.chance(0.4) { shares = pick_shares(edit town, edit rng, choices) }
    for _ in 0..2 { town.step() }

    var taken = List.filled_by(count, lane => town.flow(LaneId(lane)))
    taken[0] -= taken[1..].sum()
    expect every turn in 0..count { (owed[turn] - F64(taken[turn])).abs() < F64(count) }
  }
}

// Gives lane 0 one of these lists of shares, and returns it.
fn pick_shares(edit town: Town, edit rng: Rng, choices: [List<Int>]) -> List<Int> {
  shares = choices[rng.below(choices.size)]
  turns: List<Turn> = List.filled_by(shares.size, lane => {
    if lane == 0 { :exit(u32(shares[0])) } else { :into(LaneId(lane), u32(shares[lane])) }
  })

  give_turns(edit town, a, turns)
  shares
}

test "a towed car's turn is dealt again if other shares come before the next car does" {
  var town = fork((1, 1))
  for _ in 0..400 {
    set_shares(edit town, (1, 3))
    town.place_car(a, 0)
    set_shares(edit town, (1, 99))
    town.remove_car(a, 0)
    set_shares(edit town, (9, 1))
    town.place_car(a, 0)
    for _ in 0..20 { town.step() }
  }

  expect 39 <= side_street_cars(town) <= 41
}

test "a split hands what's owed to the part with the old stop line" {
  var town = fork((9, 1)), last_part = a
  for _ in 0..19 {
    town.place_car(last_part, 0)
    for _ in 0..20 { town.step() }
    var change = town.new_change()
    last_part = change.split_lane(last_part, change.add_junction(), cells: 1)
    change.set_turns(last_part, [:exit(u32(4 + Int(last_part) % 2)), :into(b, 1)])
    town.apply(change)
  }

  // It's owed a tenth of the first car, and then nine fifths and nine sixths.
  expect 2 <= side_street_cars(town) <= 5
}

test "a change that drops a destination starts afresh, even by a share of 0" {
  var town = fork((9, 1))
  for _ in 0..50 {
    set_shares(edit town, (9, 0))
    set_shares(edit town, (9, 1))
    town.place_car(a, 0)
    for _ in 0..20 { town.step() }
  }

  expect side_street_cars(town) == 0
}

// Such a lane is dealt as if it had as many turns as it lists, so it can owe more than two cars.
test "a lane that listed its turns many times pays what it owes under other shares" {
  (repeats, scale) = (each(4, 30), each(u32(1), u32.max_value()))
  var town = fork((1, 0))
  exits: List<Turn> = List.filled(repeats, :exit(scale))
  give_turns(edit town, a, exits + List<Turn>.filled(repeats, :into(b, scale)))
  for car in 0..repeats + 101 {
    if car == repeats { set_shares(edit town, (51, 50)) }
    town.place_car(a, 0)
    for _ in 0..20 { town.step() }
  }

  expect (side_street_cars(town) - (repeats / 2 + 50)).abs() < 2
}
