// Compares random towns with the plain version in support/model.tests, after every tick.
import random { Rng }
import ./support/random_towns { Shape, Twins, city }

test "a town agrees with the plain version in all that it reports" (seed: u64) {
  compare(seed, Shape {}, rounds: 70)
}

test "it agrees when its lanes are in different blocks" (seed: u64) {
  compare(seed, Shape { max_spares: 80 }, rounds: 40)
}

test "it agrees when its lanes are in different districts" {
  compare(u64(each(0..8)), Shape { max_spares: 4000 }, rounds: 25)
}

test "it agrees when several districts are busy at once" {
  set_time_limit(120s)
  var rng = random.new(each(0..4))
  var twins = Twins.new(edit rng, city)
  for _ in 0..30 {
    for _ in 0..20 { twins.disturb(edit rng) }
    twins.step()
    expect_agreement(twins)
  }

  expect twins.town.left > 1000
}

test "it agrees on long lanes, and with large shares, phases and rates" (seed: u64) {
  compare(seed, Shape { max_lanes: 8, extreme_chance: 0.3 }, rounds: 40)
}

test "it agrees for long enough that slow lights switch and long lanes fill" {
  var rng = random.new(each(0..24))
  var twins = Twins.new(edit rng, Shape { max_lanes: 6, extreme_chance: 0.3 })
  play(edit twins, edit rng, rounds: 700, disturbance: 0.02)
}

// Crossings are counted in 16 bits, and an entrance's cars are worked out from the tick.
test "it agrees before and after tick 65,535" {
  set_time_limit(120s)
  var late_departures = 0
  for seed in 0..6 {
    var rng = random.new(seed)
    var twins = Twins.new(edit rng, Shape { max_lanes: 5, extreme_chance: 0.15 })
    while twins.town.tick < 65_250 {
      twins.tow_rings()
      play(edit twins, edit rng, rounds: 5, disturbance: 0.5)
      for _ in 0..200 { twins.step() }
    }

    left_before = twins.town.left
    for _ in 0..12 {
      twins.tow_rings()
      play(edit twins, edit rng, rounds: 50)
    }

    expect twins.town.tick > 65_700
    late_departures += twins.town.left - left_before
  }

  expect late_departures > 500
}

test "it agrees through changes to the roads" (seed: u64) {
  shape = each(Shape {}, Shape { max_lanes: 8, extreme_chance: 0.3 }, Shape { max_spares: 80 })
  var rng = random.new(seed)
  var twins = Twins.new(edit rng, Shape { ..shape, change_chance: 0.5 })
  play(edit twins, edit rng, rounds: 40, disturbance: 0.5)
}

test "it agrees through changes that are far enough apart for their new deals to show" {
  var rng = random.new(each(0..40))
  var twins = Twins.new(edit rng, Shape { max_lanes: 6, extreme_chance: 0.1, change_chance: 0.5 })
  for _ in 0..10 {
    twins.tow_rings()
    play(edit twins, edit rng, rounds: 30, disturbance: 0.1)
  }
}

test "it agrees through changes in several districts, and ones that start a new district" {
  set_time_limit(120s)
  shape = each(city, Shape { min_lanes: 4090, max_lanes: 4096 }, Shape { max_spares: 4000 })
  var rng = random.new(each(0..2))
  var twins = Twins.new(edit rng, shape)
  twins.shape.change_chance = 0.5
  for _ in 0..12 {
    for _ in 0..4 { twins.disturb(edit rng) }
    expect_agreement(twins)
    twins.step()
  }

  expect_agreement(twins)
}

test "it agrees through changes before and after tick 65,535" {
  set_time_limit(120s)
  var rng = random.new(each(0..3))
  var twins = Twins.new(edit rng, Shape { max_lanes: 5 })
  for _ in 0..65_450 { twins.step() }
  twins.shape.change_chance = 0.4
  for _ in 0..5 {
    twins.tow_rings()
    play(edit twins, edit rng, rounds: 40, disturbance: 0.4)
  }
}

test "it agrees as car parks open and close" (seed: u64) {
  shape = each(
    Shape {},
    Shape { max_lanes: 8, extreme_chance: 0.3 },
    Shape { max_spares: 80 },
    Shape { change_chance: 0.4 },
  )

  var rng = random.new(seed)
  var twins = Twins.new(edit rng, Shape { ..shape, park_chance: 0.4 })
  play(edit twins, edit rng, rounds: 40, disturbance: 0.5)
}

test "it agrees when cars park in several districts at once" {
  set_time_limit(120s)
  var rng = random.new(each(0..3))
  var twins = Twins.new(edit rng, Shape { ..city, park_chance: 0.3 })
  twins.shape.change_chance = 0.2
  for _ in 0..15 {
    for _ in 0..4 { twins.disturb(edit rng) }
    twins.step()
    expect_agreement(twins)
  }

  expect twins.town.parked > 100
}

test "it agrees while shares keep changing, and each turn gets the cars that it's owed" {
  set_time_limit(120s)
  shape = each(
    Shape {},
    Shape { extreme_chance: 0.2 },
    Shape { max_spares: 80, change_chance: 0.1, park_chance: 0.4 },
  )

  var rng = random.new(each(0..12))
  var twins = Twins.new(edit rng, Shape { ..shape, max_lanes: 8, steering_chance: 0.7 })
  for _ in 0..30 {
    twins.tow_rings()
    play(edit twins, edit rng, rounds: 12, disturbance: 0.8)
  }
}

fn compare(seed: u64, shape: Shape, rounds: Size) {
  var rng = random.new(seed)
  var twins = Twins.new(edit rng, shape)
  play(edit twins, edit rng, rounds)
}

fn play(edit twins: Twins, edit rng: Rng, rounds: Size, disturbance: F64 = 0.15) {
  for _ in 0..rounds {
    if rng.chance(disturbance) { twins.disturb(edit rng) }
    if rng.chance(0.9) { twins.step() }
    expect_agreement(twins)
  }
}

fn expect_agreement(twins: Twins) {
  Twins { town, model, ids, .. } = twins
  expect (town.tick, town.admitted, town.left) == (model.tick, model.admitted, model.left)
  expect town.parked == model.parked
  expect town.gridlocks() == model.gridlocks().map(ring => ring.map(lane => ids[lane]))

  var all_speeds = model.lanes.map(lane => List<Int?>.filled(lane.speeds.size, none))
  indexes = Map.of_pairs(List.filled_by(ids.size, index => (ids[index], index)))
  town.each_car((lane, cell, speed) => {
    all_speeds[indexes.get(lane) else panic("a spare lane has a car")][cell] = speed
  })

  expect all_speeds == model.lanes.map(lane => lane.speeds)

  for index, lane in model.lanes {
    id = ids[index]
    var speeds = List<Int?>.filled(town.length(id), none)
    town.each_car_in(id, (cell, speed) => { speeds[cell] = speed })
    expect speeds == lane.speeds
    expect town.cars_in(id) == lane.speeds.count(speed => speed is not none)
    expect town.queue(id) == lane.speeds.count(speed => speed == 0)
    expect town.flow(id) == lane.flow
    expect town.waiting(id) == lane.entrance.waiting
    expect town.is_removed(id) == lane.is_removed()
    expect town.has_car_park(id) == lane.has_car_park
    expect town.is_green(id) == model.is_green(index)
  }
}
