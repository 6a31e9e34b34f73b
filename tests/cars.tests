// Placing, towing, counting and listing cars.
import traffic { LaneId, Phase, Plan, Town }
import ./support/helpers { a, b, c, drawing, film, hub, street_of, town_of }

test "a step moves the cars of every lane" {
  var town = street_of(["0......", "3..0..."])
  expect film(edit town, 2) == [".1..... ..2.1..", "...2... ...1..2"]
  expect town.tick == 2
}

test "placed cars count as admitted, and towed ones as having left" {
  var town = street_of(["..."])
  town.place_car(a, 0)
  town.place_car(a, 2, speed: 3)
  town.remove_car(a, 0)
  expect drawing(town) == "..3"
  expect (town.admitted, town.left, town.car_count()) == (2, 1, 1)
}

test "a car that can't be placed or towed changes nothing" {
  var town = street_of([".2.", "."])
  expect town.place_car(a, 1) fails :cell_is_taken(LaneId(0), 1)
  expect town.place_car(a, 3) fails :unknown_cell(LaneId(0), 3)
  expect town.place_car(b, -1) fails :unknown_cell(LaneId(1), -1)
  expect town.place_car(c, 0) fails :unknown_lane(LaneId(2))
  expect town.remove_car(a, 0) fails :cell_is_empty(LaneId(0), 0)
  expect drawing(town) == ".2. ." and (town.admitted, town.left) == (1, 0)
}

test "a lane that no car could leave is refused" {
  expect town_of([".", "."], (edit plan) => plan.add_turn(a, b)) fails :dead_end(LaneId(1))
  expect town_of(["."], (edit plan) => plan.add_exit(a, share: 0)) fails :dead_end(LaneId(0))
}

test "a town may have no lanes" {
  var town = Town.new(Plan.new())
  town.step()
  expect town.car_count() == 0
}

test "a queue is the cars that are standing still, and it drains from the front" {
  var town = street_of(["3......0000", "0"])
  expect (town.cars_in(a), town.queue(a), town.queue(b)) == (5, 4, 1)
  _ = film(edit town, 3)
  expect drawing(town) == "......000.1 ."
  expect (town.cars_in(a), town.queue(a), town.queue(b)) == (4, 3, 0)
}

test "a lane's counts leave out its neighbors, wherever it falls among the words" {
  cells = each(1, 62, 63, 64, 65, 200)
  town = street_of(["0".repeat(each(1, 61, 62, 63, 64)), "0".repeat(cells) + "1", "00"])
  expect (town.cars_in(b), town.queue(b)) == (cells + 1, cells)
}

test "a queue is counted in a lane of any length, before and after a step" {
  cells = each(250..=260) + each(0, 256)
  var town = street_of(["0".repeat(7), "0".repeat(cells), "0".repeat(300)])
  town.set_signal(hub, [Phase { ticks: 1, green: [] }])
  expect [a, b, c].map(lane => town.queue(lane)) == [7, cells, 300]
  town.remove_car(b, 1)
  expect town.queue(b) == cells - 1
  town.step()
  expect [a, b, c].map(lane => town.queue(lane)) == [7, cells - 2, 300]
}

test "every car is visited, a lane at a time and front first" {
  town = street_of(["1.2", "..", "3"])
  var cars = List<(LaneId, Int, Int)>()
  town.each_car((lane, cell, speed) => cars.push((lane, cell, speed)))
  expect cars == [(a, 2, 2), (a, 0, 1), (c, 0, 3)]
}

test "cars are carried over to a new town, and one that no longer fits is reported" {
  town = street_of(["1.2", "..3"])
  var longer = street_of(["....", "...."]), shorter = street_of(["...", ".."])
  town.each_car((lane, cell, speed) => longer.place_car(lane, cell, speed))
  expect drawing(longer) == "1.2. ..3."
  expect town.each_car(
    (lane, cell, speed) => shorter.place_car(lane, cell, speed)
  ) fails :unknown_cell(LaneId(1), 2)
}
