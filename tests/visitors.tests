// A caller's visitor may fail, as it does if it changes another town or writes to a file.
import random { Rng }
import traffic { LaneId, Town }
import ./support/random_towns { Shape, Twins, city }

data Visit { lane: LaneId, cell: Int, speed: Int }

data NoRoom { car: Visit }

// Takes cars until it has no room for more, and records those that it refuses too.
type Notebook { room: Int, offered: List<Visit> = [] }

fn Notebook.add(edit self, car: Visit) {
  @offered.push(car)
  if @offered.size > @room { fail NoRoom { car } }
}

fn all_visits(town: Town) -> List<Visit> {
  var cars = List<Visit>()
  town.each_car((lane, cell, speed) => cars.push(Visit { lane, cell, speed }))
  cars
}

// The visit has to end at the first car that's refused, with the visitor's own failure.
fn expect_stop(edit rng: Rng, cars: [Visit], visit: fn(edit Notebook) fails NoRoom) {
  var notebook = Notebook { room: rng.below(cars.size + 1) }, refused: Visit? = none
  visit(edit notebook) catch failure { refused = failure.car }
  expect refused == cars.get(notebook.room)
  expect notebook.offered == cars.first_items(notebook.room + 1)
}

fn stop_visits(edit rng: Rng, shape: Shape) {
  town = Twins.new(edit rng, shape).town
  cars = all_visits(town)
  for _ in 0..8 {
    expect_stop(edit rng, cars, (edit notebook) => {
      town.each_car((lane, cell, speed) => notebook.add(Visit { lane, cell, speed }))
    })

    lane = LaneId(rng.below(town.lane_count()))
    expect_stop(edit rng, cars.filter(car => car.lane == lane), (edit notebook) => {
      town.each_car_in(lane, (cell, speed) => notebook.add(Visit { lane, cell, speed }))
    })
  }
}

test "a visitor's failure ends the visit and reaches the caller, at any car" (seed: u64) {
  var rng = random.new(seed)
  stop_visits(edit rng, each(Shape {}, Shape { extreme_chance: 0.3 }))
}

test "it does so in any batch and district" {
  var rng = random.new(each(0..2))
  stop_visits(edit rng, city)
}
