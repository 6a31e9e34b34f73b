// When cars come to an entrance and are admitted, at a steady rate and as it changes.
import traffic { LaneId, Phase, Town }
import ./support/fractions { Fraction }
import ./support/helpers { a, b, drawing, film, hub, street_of }

test "an entrance admits evenly spaced cars" {
  var town = street_of(["........"])
  town.set_entrance(a, cars: 1, ticks: 2)
  expect film(edit town, 4) == ["........", "1.......", "..2.....", "1....3.."]
  expect town.admitted == 2 and town.waiting(a) == 0
}

test "cars wait outside a full lane, and come in after the entrance is closed" {
  var town = street_of(["..."])
  town.set_signal(hub, [Phase { ticks: 1, green: [] }])
  town.set_entrance(a, cars: 3, ticks: 2)
  _ = film(edit town, 10)
  expect drawing(town) == "000" and (town.admitted, town.waiting(a)) == (3, 12)

  town.set_entrance(a, cars: 0, ticks: 1)
  town.remove_signal(hub)
  _ = film(edit town, 50)
  expect (town.admitted, town.left, town.waiting(a)) == (15, 15, 0)
}

test "an entrance and a lane that feed the same lane take turns" {
  var town = street_of(["0".repeat(10), "....."])
  town.set_entrance(b, cars: 1, ticks: 1)
  for _ in 0..30 {
    town.step()
    entered = town.admitted - 10
    expect 0 <= town.flow(a) - entered <= 1
  }

  expect town.flow(a) >= 7
}

test "setting the same rate on every tick doesn't hold its cars back" {
  var town = street_of(["....."])
  for _ in 0..100 {
    town.set_entrance(a, cars: 3, ticks: 20)
    town.step()
  }

  expect town.admitted == 15
}

test "the highest rate is counted exactly" {
  var town = street_of(["."])
  town.set_entrance(a, cars: u32.max_value(), ticks: 1)
  _ = film(edit town, 3)
  expect town.admitted + town.waiting(a) == 3 * Int(u32.max_value())
}

test "a large rate that's set late counts from then" {
  var town = street_of(["..."])
  for _ in 0..5000 { town.step() }
  town.set_entrance(a, cars: 1_000_000, ticks: 3_000_000)
  expect film(edit town, 4) == ["...", "...", "1..", "..2"]
}

test "an entrance needs a known lane and at least one tick" {
  var town = street_of(["."])
  expect town.set_entrance(b, cars: 1, ticks: 1) fails :unknown_lane(LaneId(1))
  expect town.set_entrance(a, cars: 1, ticks: 0) fails :no_ticks
  expect film(edit town, 1) == ["."] and town.waiting(a) == 0
}

fn cars_come(town: Town) -> Int { town.admitted + town.waiting(a) }

// Takes some steps at a rate, and returns the tick after each step in which a car came.
fn run_at(edit town: Town, cars: u32, ticks: u32, steps: Size) -> List<Int> {
  town.set_entrance(a, cars, ticks)
  var arrivals = List<Int>()
  for _ in 0..steps {
    before = cars_come(town)
    town.step()
    if cars_come(town) > before { arrivals.push(town.tick) }
  }

  arrivals
}

test "an entrance that's open half of the time sends half of its cars" {
  (halves, first_arrival) = each(([(1, 60), (0, 1)], 90), ([(0, 1), (1, 60)], 120))
  var town = street_of([".........."]), arrivals = List<Int>()
  for _ in 0..1000 {
    for (cars, ticks) in halves {
      arrivals += run_at(edit town, u32(cars), u32(ticks), steps: 30)
    }
  }

  expect arrivals.first() == first_arrival and cars_come(town) == 500
}

test "a fading rate sends all of its cars" {
  var town = street_of([".........."])
  for ticks in 10..=4009 { _ = run_at(edit town, 1, u32(ticks), steps: 5) }
  expect (town.tick, cars_come(town)) == (20_000, 30)
}

test "a closed entrance keeps its part of a car" {
  var town = street_of([".........."])
  _ = run_at(edit town, 1, 3, steps: 1)
  _ = run_at(edit town, 0, 1, steps: 100)
  expect run_at(edit town, 1, 6, steps: 4) == [105] and cars_come(town) == 1
}

test "a new entrance starts with nothing, however late it's set" {
  var town = street_of([".........."])
  for _ in 0..59 { town.step() }
  expect run_at(edit town, 1, 60, steps: 60) == [119] and cars_come(town) == 1
}

test "rates that change before every step add up" {
  var town = street_of([".........."])
  for _ in 0..21_000 {
    _ = run_at(edit town, 1, 3, steps: 1)
    _ = run_at(edit town, 1, 7, steps: 1)
  }

  expect cars_come(town) == 10_000
}

test "1 in 7 and 2 in 14 are the same rate" {
  var town = street_of([".........."]), arrivals = List<Int>()
  for _ in 0..350 {
    arrivals += run_at(edit town, 1, 7, steps: 1)
    arrivals += run_at(edit town, 2, 14, steps: 1)
  }

  expect arrivals == List.filled_by(100, car => 7 * (car + 1)) and cars_come(town) == 100
}

fn one_cell_at_a_red_light() -> Town {
  var town = street_of(["."])
  town.set_signal(hub, [Phase { ticks: 1, green: [] }])
  town
}

test "the waiting cars and the part of one outlast a refusal and a change" {
  var town = one_cell_at_a_red_light()
  _ = run_at(edit town, 3, 2, steps: 3)
  expect (town.admitted, town.waiting(a)) == (1, 3)
  expect town.set_entrance(a, cars: 1, ticks: 0) fails :no_ticks
  expect run_at(edit town, 1, 4, steps: 2) == [5] and town.waiting(a) == 4
}

test "the part of a car is carried between the largest rates and the smallest" {
  var town = one_cell_at_a_red_light()
  _ = run_at(edit town, u32.max_value(), 2, steps: 1)
  expect (town.admitted, town.waiting(a)) == (1, 2_147_483_646)
  town.set_entrance(a, cars: 1, ticks: u32.max_value())
  expect run_at(edit town, 1, 4, steps: 2) == [3] and town.waiting(a) == 2_147_483_647
}

test "rounding up a part that's very nearly a car doesn't bring one" {
  // These leave it short by about a trillionth of a car, which is less than a change may round by.
  var town = one_cell_at_a_red_light()
  _ = run_at(edit town, 999_999, 1_000_000, steps: 1)
  _ = run_at(edit town, 1, 1_000_001, steps: 1)
  for _ in 0..10 {
    town.set_entrance(a, cars: 1, ticks: 1)
    _ = run_at(edit town, 0, 1, steps: 5)
  }

  expect cars_come(town) == 0
  expect run_at(edit town, 1, u32.max_value(), steps: 1) == [53]
}

// Small rates often add up to exactly a whole car, and large ones need rounding.
type Few = u32 where it <= 12
type Rate = small(Few, Few) | slow(Few, u32) | large(u32, u32)
data Spell { rate: Rate, steps: Few }

fn Rate.cars_and_ticks(self) -> (u32, u32) {
  match self {
    :small(cars, ticks) => (cars, ticks)
    :slow(cars, ticks) => (cars, ticks)
    :large(cars, ticks) => (cars, ticks)
  }
}

test "the cars that have come are the sum of the rates so far" (start: Few, spells: List<Spell>) {
  var town = each(street_of([".........."]), one_cell_at_a_red_light())
  for _ in 0..start { town.step() }

  // `most` has a billionth of a car for each change, which is more than it may round up by.
  var least = Fraction.zero(), most = Fraction.zero(), rate = (u32(0), u32(1))
  for spell in spells {
    (cars, ticks) = spell.rate.cars_and_ticks()
    before = (town.admitted, town.waiting(a))
    if ticks == 0 {
      expect town.set_entrance(a, cars, ticks) fails :no_ticks
    } else {
      town.set_entrance(a, cars, ticks)
      if (cars, ticks) != rate { most = most.plus(1, 1_000_000_000) }
      rate = (cars, ticks)
    }

    expect (town.admitted, town.waiting(a)) == before
    for _ in 0..spell.steps {
      town.step()
      least = least.plus(rate.0, rate.1)
      most = most.plus(rate.0, rate.1)
      expect least.floor() <= cars_come(town) <= most.floor()
      expect town.car_count() == town.admitted - town.left
    }
  }
}
