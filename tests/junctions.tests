// How cars cross from one lane into the next, and which of two rivals goes first.
import traffic { Town }
import ./support/helpers { a, b, c, film, street_of, town_of }

// Lanes a and b both lead into c, which leads out of town.
fn merge_of(drawings: [Str]) -> Town {
  town_of(drawings, (edit plan) => {
    plan.add_turn(a, c)
    plan.add_turn(b, c)
    plan.add_exit(c)
  })
}

test "a car keeps its speed through a junction, and out of town" {
  var town = street_of(["3....", "....."])
  expect film(edit town, 4) == ["...3. .....", "..... .3...", "..... ....3", "..... ....."]
  expect (town.flow(a), town.flow(b), town.left, town.car_count()) == (1, 1, 1, 0)
}

test "a car brakes for one that's beyond the junction" {
  var town = street_of(["..3", ".0..."])
  expect film(edit town, 1) == ["... 1.1.."]
}

test "a car waits at the line until there's room beyond it" {
  var town = street_of(["3..", "00..."])
  expect film(edit town, 3) == ["..2 0.1..", "..0 .1..2", "... 1..2."]
}

test "a car crosses at most one junction in a tick" {
  var town = street_of(["3", ".", ".", "..."])
  expect film(edit town, 3) == [". 1 . ...", ". . 1 ...", ". . . .2."]
}

test "only one car comes into a lane in a tick, and the other stops at its line" {
  var town = merge_of([".3.", "..3", "......"])
  expect film(edit town, 1) == ["... ..0 .3...."]
}

test "two queues merge by turns" {
  var town = merge_of(["00000000", "00000000", "......"])
  for _ in 0..60 {
    town.step()
    expect 0 <= town.flow(a) - town.flow(b) <= 1
  }

  expect town.left == 16
}

test "a lane's cars take its turns and its exit in their shares" {
  var town = town_of(["0".repeat(12), ".", "."], (edit plan) => {
    plan.add_turn(a, b, share: 3)
    plan.add_turn(a, c, share: 1)
    plan.add_exit(a, share: 2)
    plan.add_turn(a, a, share: 0)
    plan.add_exit(b)
    plan.add_exit(c)
  })

  _ = film(edit town, 60)
  expect (town.flow(a), town.flow(b), town.flow(c), town.left) == (12, 6, 2, 12)
}

test "a car on a lane that leads into itself doesn't pass its own tail" {
  var town = town_of(["..3"], (edit plan) => plan.add_turn(a, a))
  expect film(edit town, 2) == [".2.", "2.."]
}
