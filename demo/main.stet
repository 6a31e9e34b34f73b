// A small town has a quiet morning, and then a rush hour that ends in gridlock.
import traffic { LaneId, Town }
import ./grid { Grid }
import ./picture

fn main() {
  var city = Grid.new(across: [9, 12, 6, 12, 9], down: [3, 4, 5, 3], green_ticks: 8)
  for gate in city.gates { city.town.set_entrance(gate, cars: 1, ticks: 12) }
  for _ in 0..200 { city.town.step() }
  show("A quiet morning. An arrow is a moving car, and o is a stopped one.", city)

  for gate in city.gates { city.town.set_entrance(gate, cars: 1, ticks: 2) }
  while city.town.gridlocks().is_empty() and city.town.tick < 10_000 { city.town.step() }
  show("Rush hour. The cars marked # are waiting for one another, and no signal can help.", city)

  for gate in city.gates { city.town.set_entrance(gate, cars: 0, ticks: 1) }
  var towed = 0
  while city.town.car_count() > 0 and city.town.tick < 20_000 {
    // One free cell is enough to start a ring turning.
    for ring in city.town.gridlocks() {
      city.town.remove_car(ring[0], cell: 0)
      towed += 1
    }

    city.town.step()
  }

  Console.print("Evening. It took {towed.with_noun("tow", "tows")} to clear the town.")
  Console.print(summary(city.town))
}

fn show(caption: Str, city: Grid) {
  Console.print("{caption}\n\n{picture.draw(city)}\n\n{summary(city.town)}")
  for ring in city.town.gridlocks() { Console.print("gridlock in lanes {ring}") }
  Console.print("")
}

fn summary(town: Town) -> Text {
  lanes = List.filled_by(town.lane_count(), lane => LaneId(lane))
  queued = lanes.sum(lane => town.queue(lane))
  waiting = lanes.sum(lane => town.waiting(lane))
  "tick {town.tick}: {town.admitted} admitted - {town.left} left = {town.car_count()} cars, "
    + "with {queued} queued and {waiting} waiting outside"
}
