// Checks the gridlocks of towns whose jams are too large to follow one lane at a time.
import random { Rng }
import traffic { LaneId, Plan, Town }

// Each lane has one turn, or else an exit, so a test knows where its cars are heading.
data Jam { town: Town, next: List<Int?> }

// Most lanes turn into the next one along a road, and are full. The others leave town, or join the
// road further on, or further back to make a ring.
fn Jam.new(edit rng: Rng, lane_count: Size) -> Jam {
  var road = List.filled_by(lane_count, lane => lane), next = List<Int?>.filled(lane_count, none)
  if rng.chance(0.7) { rng.shuffle(edit road) }
  (branches, reach) = ([0.0005, 0.02, 0.3][rng.below(3)], [3, 200, lane_count][rng.below(3)])
  for at, lane in road {
    distance = if rng.chance(branches) { rng.between(-reach, reach) } else { 1 }
    if not rng.chance(branches / 20.0) { next[lane] = road[(at + distance).floor_mod(lane_count)] }
  }

  var plan = Plan.new()
  hub = plan.add_junction()
  for _ in 0..lane_count {
    _ = plan.add_lane(hub, hub, if rng.chance(0.001) { 300 } else { [1, 1, 2, 9][rng.below(4)] })
  }

  for lane, to in next {
    if to is some(other) {
      plan.add_turn(LaneId(lane), LaneId(other))
    } else {
      plan.add_exit(LaneId(lane))
    }
  }

  var town = Town.new(plan)
  gaps = [0.0, 0.0002, 0.01][rng.below(3)]
  for index in 0..lane_count {
    lane = LaneId(index)
    for cell in 0..town.length(lane) {
      if not rng.chance(gaps) { town.place_car(lane, cell, rng.below(4)) }
    }

    if rng.chance(0.2) { town.set_entrance(lane, cars: 1, ticks: 2) }
    if rng.chance(gaps) { town.open_car_park(lane) }
  }

  Jam { town, next }
}

// Takes away each lane that no other waits for, until only rings are left.
fn Jam.plain_gridlocks(self) -> List<List<LaneId>> {
  var waits = List.filled_by(@next.size, index => {
    lane = LaneId(index)
    is_waiting = @town.cars_in(lane) == @town.length(lane) and not @town.has_car_park(lane)
    if is_waiting { @next[index] } else { none }
  })

  var waiters = List.filled(waits.size, 0)
  for to in waits.filter_map(to => to) { waiters[to] += 1 }
  for first in 0..waits.size {
    var lane = first
    while waiters[lane] == 0 and waits[lane].take() is some(to) {
      waiters[to] -= 1
      lane = to
    }
  }

  var rings = List<List<LaneId>>()
  for first in 0..waits.size {
    var lane = first, ring = List<LaneId>()
    while waits[lane].take() is some(to) {
      ring.push(LaneId(lane))
      lane = to
    }

    if not ring.is_empty() { rings.push(ring) }
  }

  rings
}

test "a large jam reports just its true gridlocks, as soon as they form" {
  set_time_limit(120s)
  (lane_count, seeds) = each((3000, 30), (4096, 10), (33_000, 3))
  var rings_formed = 0
  for seed in 0..seeds {
    var rng = random.new(seed)
    var jam = Jam.new(edit rng, lane_count), rings = jam.town.gridlocks()
    expect rings == jam.plain_gridlocks()
    for _ in 0..8 {
      jam.town.step()
      rings_formed += jam.town.gridlocks().count(ring => not rings.has(ring))
      expect jam.town.gridlocks() == jam.plain_gridlocks()
      for ring in jam.town.gridlocks() {
        if rng.chance(0.3) { jam.town.remove_car(ring[rng.below(ring.size)], 0) }
      }

      rings = jam.town.gridlocks()
      expect rings == jam.plain_gridlocks()
    }
  }

  expect rings_formed > 0
}
