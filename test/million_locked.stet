// Locks a million cars into rings of several shapes, which is the most work that finding them
// takes.
import traffic { Plan, Town }

const cars = 1_000_000

data WrongRings { found: Int, expected: Int }

fn main() {
  for (lanes_per_ring, cells) in [(cars, 1), (4, 25), (1, 1), (1, cars)] {
    var town = locked_town(lanes_per_ring, cells)
    start = Clock.monotonic()
    town.step()
    stepped = Clock.monotonic()
    rings = town.gridlocks()
    Console.print(
      "{rings.size} rings of {lanes_per_ring} lanes of {cells} cells: "
        + "step {stepped - start}, gridlocks {Clock.monotonic() - stepped}"
    )

    expected = cars / cells / lanes_per_ring
    found = rings.count(ring => ring.size == lanes_per_ring)
    if found != expected or rings.size != expected { fail WrongRings { found, expected } }
  }
}

fn locked_town(lanes_per_ring: Int, cells: Int) -> Town {
  var plan = Plan.new()
  hub = plan.add_junction()
  lanes = List.filled_by(cars / cells, _ => plan.add_lane(hub, hub, cells))
  for ring in lanes.chunks(lanes_per_ring) {
    for index, lane in ring { plan.add_turn(lane, ring[(index + 1) % ring.size]) }
  }

  var town = Town.new(plan)
  for lane in lanes {
    for cell in 0..cells { town.place_car(lane, cell) }
  }

  town
}
