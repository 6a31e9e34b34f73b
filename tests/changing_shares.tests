import traffic { Plan, Town }
import ./helpers { a, b, give_turns }

// The shares of the fork's exit, and of its side street.
type Shares = (u32, u32)

// Lane 0 has an exit, and then a turn into lane 1, which is the side street.
fn fork(shares: Shares) -> Town {
  var plan = Plan.new()
  [west, middle, east] = [plan.add_junction(), plan.add_junction(), plan.add_junction()]
  plan.add_exit(plan.add_lane(west, middle, 20), shares.0)
  plan.add_exit(plan.add_lane(middle, east, 20))
  plan.add_turn(a, b, shares.1)
  Town.new(plan)
}

fn set_shares(edit town: Town, shares: Shares) {
  give_turns(edit town, a, [:exit(shares.0), :into(b, shares.1)])
}

fn side_street_cars(town: Town) -> Int { town.flow(b) + town.cars_in(b) }

// Sends 1,997 cars through the fork while its shares go back and forth, and counts those that turn.
fn cars_that_turn(first: Shares, second: Shares, period: Int) -> Int {
  var town = fork(first)
  town.set_entrance(a, cars: 1, ticks: 3)
  for switches in 0..6000 / period {
    for _ in 0..period { town.step() }
    set_shares(edit town, if switches % 2 == 0 { second } else { first })
  }

  expect town.flow(a) == 1997
  side_street_cars(town)
}

test "case 1: a side street gets its cars while the shares keep changing" {
  expect 197 <= cars_that_turn((90, 10), (91, 10), period: each(1, 10, 20)) <= 200
}

test "case 2: so it does with small shares, and with huge ones" {
  expect 581 <= cars_that_turn((2, 1), (3, 1), period: 3) <= 584
  expect 531 <= cars_that_turn((2, 1), (4_000_000_000, 1_000_000_000), period: 3) <= 534
}

test "case 3: so does a rare turn" {
  expect 18 <= cars_that_turn((990, 10), (991, 10), period: 60) <= 21
}

test "case 4: a car counts by the shares that it was dealt by" {
  var town = fork((9, 1))
  for _ in 0..400 {
    set_shares(edit town, (1, 3))
    town.place_car(a, 0)
    set_shares(edit town, (9, 1))
    for _ in 0..20 { town.step() }
  }

  expect town.flow(a) == 400
  expect 299 <= side_street_cars(town) <= 301
}
