// What each turn is owed, and gets, as a lane's shares change.
import random { Rng }
import traffic { LaneId, Phase, Town, Turn }
import ./support/helpers { a, b, crossing_of, east, fill, give_turns, middle, rebuild, town_of }

// The shares of the fork's exit, and of its side street.
type Shares = (u32, u32)

// Lane a has these turns, in order, and lane b is the side street.
fn fork_of(turns: [Turn]) -> Town {
  crossing_of([20], [20], (edit plan) => {
    for turn in turns {
      match turn {
        :into(to, share) => plan.add_turn(a, to, share)
        :exit(share) => plan.add_exit(a, share)
      }
    }
  })
}

fn fork(shares: Shares) -> Town { fork_of([:exit(shares.0), :into(b, shares.1)]) }

fn set_shares(edit town: Town, shares: Shares) {
  give_turns(edit town, a, [:exit(shares.0), :into(b, shares.1)])
}

fn side_street_cars(town: Town) -> Int { town.flow(b) + town.cars_in(b) }

// Sends 1,997 cars through the fork while its shares go back and forth.
fn run_switching(edit town: Town, first: Shares, second: Shares, period: Int) {
  town.set_entrance(a, cars: 1, ticks: 3)
  for switches in 0..6000 / period {
    for _ in 0..period { town.step() }
    set_shares(edit town, if switches % 2 == 0 { second } else { first })
  }

  expect town.flow(a) == 1997
}

fn cars_that_turn(first: Shares, second: Shares, period: Int) -> Int {
  var town = fork(first)
  run_switching(edit town, first, second, period)
  side_street_cars(town)
}

test "a side street gets its cars while the shares keep changing" {
  expect 197 <= cars_that_turn((90, 10), (91, 10), period: each(1, 10, 20)) <= 200
}

test "a side street gets its cars with small shares too, and with huge ones" {
  expect 581 <= cars_that_turn((2, 1), (3, 1), period: 3) <= 584
  expect 531 <= cars_that_turn((2, 1), (4_000_000_000, 1_000_000_000), period: 3) <= 534
}

test "a rare turn gets its cars while the shares keep changing" {
  expect 18 <= cars_that_turn((990, 10), (991, 10), period: 60) <= 21
}

test "a car counts by the shares that it was dealt by" {
  var town = fork((9, 1))
  for _ in 0..400 {
    set_shares(edit town, (1, 3))
    town.place_car(a, 0)
    set_shares(edit town, (9, 1))
    for _ in 0..20 { town.step() }
  }

  expect town.flow(a) == 400
  expect 299 <= side_street_cars(town) <= 301
}

// Lane 0 has an exit and a turn into each other lane, and all of those lead out of town. Its cars
// come one at a time, so it's plain which shares each was dealt by.
test "however the shares change, each turn gets the cars that it's owed" (seed: u64) {
  var rng = random.new(seed)
  (count, largest) = (2 + rng.below(6), [3, 255, 1000, (1 << 32) - 1][rng.below(4)])
  choices =
    List.filled_by(2 + rng.below(3), _ => List.filled_by(count, _ => 1 + rng.below(largest)))
  var town = town_of(List.filled(count, "."), (edit plan) => {
    for lane in 0..count { plan.add_exit(LaneId(lane)) }
  })

  var owed = List.filled(count, 0.0), shares = List<Int>()
  for car in 0..150 {
    if car == 0 or rng.chance(0.7) { shares = pick_shares(edit town, edit rng, choices) }
    town.place_car(a, 0)
    for turn, share in shares { owed[turn] += F64(share) / F64(shares.sum()) }
    while rng.chance(0.4) { shares = pick_shares(edit town, edit rng, choices) }
    for _ in 0..2 { town.step() }

    var taken = List.filled_by(count, lane => town.flow(LaneId(lane)))
    taken[0] -= taken[1..].sum()
    expect every turn in 0..count { (owed[turn] - F64(taken[turn])).abs() < F64(count) }
  }
}

// Gives lane 0 one of these lists of shares, and returns it.
fn pick_shares(edit town: Town, edit rng: Rng, choices: [List<Int>]) -> List<Int> {
  shares = choices[rng.below(choices.size)]
  turns: List<Turn> = List.filled_by(shares.size, lane => {
    if lane == 0 { :exit(u32(shares[0])) } else { :into(LaneId(lane), u32(shares[lane])) }
  })

  give_turns(edit town, a, turns)
  shares
}

test "a towed car's turn is dealt again if other shares come before the next car does" {
  var town = fork((1, 1))
  for _ in 0..400 {
    set_shares(edit town, (1, 3))
    town.place_car(a, 0)
    set_shares(edit town, (1, 99))
    town.remove_car(a, 0)
    set_shares(edit town, (9, 1))
    town.place_car(a, 0)
    for _ in 0..20 { town.step() }
  }

  expect 39 <= side_street_cars(town) <= 41
}

test "a split hands what's owed to the part with the old stop line" {
  var town = fork((9, 1)), last_part = a
  for _ in 0..19 {
    town.place_car(last_part, 0)
    for _ in 0..20 { town.step() }
    var change = town.new_change()
    last_part = change.split_lane(last_part, change.add_junction(), cells: 1)
    change.set_turns(last_part, [:exit(u32(4 + Int(last_part) % 2)), :into(b, 1)])
    town.apply(change)
  }

  // It's owed a tenth of the first car, and then nine fifths and nine sixths.
  expect 2 <= side_street_cars(town) <= 5
}

test "a change that drops a destination starts afresh, even by a share of 0" {
  var town = fork((9, 1))
  for _ in 0..50 {
    set_shares(edit town, (9, 0))
    set_shares(edit town, (9, 1))
    town.place_car(a, 0)
    for _ in 0..20 { town.step() }
  }

  expect side_street_cars(town) == 0
}

// Such a lane is dealt as if it had as many turns as it lists, so it can owe more than two cars.
test "a lane that listed its turns many times pays what it owes under other shares" {
  (repeats, scale) = (each(4, 30), each(u32(1), u32.max_value()))
  var town = fork((1, 0))
  exits: List<Turn> = List.filled(repeats, :exit(scale))
  give_turns(edit town, a, exits + List<Turn>.filled(repeats, :into(b, scale)))
  for car in 0..repeats + 101 {
    if car == repeats { set_shares(edit town, (51, 50)) }
    town.place_car(a, 0)
    for _ in 0..20 { town.step() }
  }

  expect (side_street_cars(town) - (repeats / 2 + 50)).abs() < 2
}

// Sends cars through the fork one at a time, with an E for each that exits and a T for each that
// turns.
fn send(edit town: Town, cars: Size) -> Text {
  var ways = ""
  for _ in 0..cars {
    (crossed, turned) = (town.flow(a), side_street_cars(town))
    town.place_car(a, 0)
    for _ in 0..20 { town.step() }
    expect town.flow(a) == crossed + 1
    ways.add(if side_street_cars(town) > turned { "T" } else { "E" })
  }

  ways
}

test "new shares keep the old order" {
  turns: List<Turn> = [:into(b, 1), :exit(1)]
  var changed = fork((2, 1)), new = fork_of(turns)
  give_turns(edit changed, a, turns)
  expect send(edit changed, 4) == "ETET"
  expect send(edit new, 4) == "TETE"
}

test "after new shares, a turn that's listed several times is dealt as one" {
  turns: List<Turn> = [:exit(1), :exit(1), :exit(1), :into(b, 1)]
  var changed = fork((1, 1)), new = fork_of(turns)
  give_turns(edit changed, a, turns)
  expect send(edit changed, 4) == "EETE"
  expect send(edit new, 4) == "EEET"
}

test "a long list's debt is kept under a short list, and paid with the next cars" {
  var town = fork_of(List<Turn>.filled(30, :exit(1)) + List<Turn>.filled(30, :into(b, 1)))
  expect send(edit town, 30) == "E".repeat(30)
  set_shares(edit town, (2, 1))
  expect send(edit town, 28) == "T".repeat(23) + "EETEE"
}

test "a lane that loses its stop line forgets what was owed there" {
  var town = fork((1, 1))
  expect send(edit town, 1) == "E"
  var shortened = copy town
  set_shares(edit town, (3, 2))
  expect send(edit town, 5) == "TETET"

  rebuild(edit shortened, (edit change) => {
    change.remove_lane(change.split_lane(a, middle, cells: 10))
    change.set_turns(a, [:exit(3), :into(b, 2)])
  })

  expect send(edit shortened, 5) == "ETETE"
}

test "parked cars pay what a turn is owed" {
  var town = fork((90, 10))
  fill(edit town, b)
  town.set_signal(east, [Phase { ticks: 1, green: [] }])
  town.open_car_park(a)
  run_switching(edit town, (90, 10), (91, 10), period: 10)
  expect (town.left, town.parked) == (1997, 199)
}
