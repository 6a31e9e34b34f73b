import traffic { LaneId, Phase }
import ./helpers { a, b, drawing, film, hub, street_of }

test "an entrance admits evenly spaced cars" {
  var town = street_of(["........"])
  town.set_entrance(a, cars: 1, ticks: 2)
  expect film(edit town, 4) == ["........", "1.......", "..2.....", "1....3.."]
  expect town.admitted == 2 and town.waiting(a) == 0
}

test "cars wait outside a full lane, and come in after the entrance is closed" {
  var town = street_of(["..."])
  town.set_signal(hub, [Phase { ticks: 1, green: [] }])
  town.set_entrance(a, cars: 3, ticks: 2)
  _ = film(edit town, 10)
  expect drawing(town) == "000" and (town.admitted, town.waiting(a)) == (3, 12)

  town.set_entrance(a, cars: 0, ticks: 1)
  town.remove_signal(hub)
  _ = film(edit town, 50)
  expect (town.admitted, town.left, town.waiting(a)) == (15, 15, 0)
}

test "an entrance and a lane that feed the same lane take turns" {
  var town = street_of(["0".repeat(10), "....."])
  town.set_entrance(b, cars: 1, ticks: 1)
  for _ in 0..30 {
    town.step()
    entered = town.admitted - 10
    expect 0 <= town.flow(a) - entered <= 1
  }

  expect town.flow(a) >= 7
}

test "setting the same rate on every tick doesn't hold its cars back" {
  var town = street_of(["....."])
  for _ in 0..100 {
    town.set_entrance(a, cars: 3, ticks: 20)
    town.step()
  }

  expect town.admitted == 15
}

test "the highest rate is counted exactly" {
  var town = street_of(["."])
  town.set_entrance(a, cars: u32.max_value(), ticks: 1)
  _ = film(edit town, 3)
  expect town.admitted + town.waiting(a) == 3 * Int(u32.max_value())
}

test "a large rate that's set late counts from tick 0" {
  var town = street_of(["..."])
  for _ in 0..5000 { town.step() }
  town.set_entrance(a, cars: 1_000_000, ticks: 3_000_000)
  expect film(edit town, 4) == ["1..", "..2", "...", "1.."]
}

test "an entrance needs a known lane and at least one tick" {
  var town = street_of(["."])
  expect town.set_entrance(b, cars: 1, ticks: 1) fails :unknown_lane(LaneId(1))
  expect town.set_entrance(a, cars: 1, ticks: 0) fails :no_ticks
  expect film(edit town, 1) == ["."] and town.waiting(a) == 0
}
