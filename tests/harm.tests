// Looks for the harms that the spec rules out, from what a game could see. Nothing here knows how
// speeds, turns or claims are chosen, so a mistake that the plain version shares would still show.
import random { Rng }
import traffic { JunctionId, LaneId, Town }
import ./support/helpers { cars_of, readings }
import ./support/random_changes { Asked, change_roads }
import ./support/random_towns { Shape, Twins, city }

const shapes: List<Shape> = [
  Shape {},
  Shape { extreme_chance: 0.2 },
  Shape { change_chance: 0.6 },
  Shape { change_chance: 0.3, park_chance: 0.2 },
]

// Follows each of a lane's cars through a step, and returns the number of cars that came into it.
fn follow_lane(before: Town, after: Town, lane: LaneId) -> Int {
  earlier = cars_of(before, lane)
  later = cars_of(after, lane)
  gone = after.flow(lane) - before.flow(lane)
  expect gone == 0
    or gone == 1 and before.is_green(lane) and before.length(lane) - earlier[0].cell <= 3

  stayed = earlier.size - gone
  newcomers = later.size - stayed
  expect newcomers == 0 or newcomers == 1
  for index, car in later {
    came_from = car.cell - car.speed
    expect if index < stayed { came_from == earlier[gone + index].cell } else { came_from < 0 }

    // It hasn't reached the cell that the car in front of it started from.
    if earlier.get(gone + index - 1) is some(leader) { expect car.cell < leader.cell }
  }

  newcomers
}

fn follow_town(edit twins: Twins, edit rng: Rng, ticks: Size) {
  for _ in 0..ticks {
    if rng.chance(0.1) { twins.disturb(edit rng) }
    before = copy twins.town
    twins.step()
    after = twins.town

    var newcomers = 0, departures = 0
    for index in 0..after.lane_count() {
      newcomers += follow_lane(before, after, LaneId(index))
      departures += after.flow(LaneId(index)) - before.flow(LaneId(index))
    }

    expect after.car_count() == after.admitted - after.left
    expect newcomers - (after.admitted - before.admitted) == departures - (after.left - before.left)

    // Only a car that has crossed the line at a car park can have parked.
    at_car_parks = List
      .filled_by(after.lane_count(), index => LaneId(index))
      .count(lane => before.has_car_park(lane) and after.flow(lane) > before.flow(lane))
    expect 0 <= after.parked - before.parked <= min(at_car_parks, after.left - before.left)
  }
}

test "no car is lost, overlaps or jumps another, or crosses on red" (seed: u64) {
  var rng = random.new(seed)
  var twins = Twins.new(edit rng, each(shapes))
  follow_town(edit twins, edit rng, ticks: 100)
}

test "none of that happens around tick 65,535 either" {
  set_time_limit(120s)
  var rng = random.new(each(0..3))
  var twins = Twins.new(edit rng, Shape { max_lanes: 5 })
  for _ in 0..65_450 { twins.step() }
  twins.tow_rings()
  follow_town(edit twins, edit rng, ticks: 200)
}

test "nor when several districts are busy at once" {
  set_time_limit(120s)
  var rng = random.new(each(0..2))
  var twins = Twins.new(edit rng, city)
  follow_town(edit twins, edit rng, ticks: 20)
}

test "no change of signals releases a reported gridlock" {
  shape = each(shapes)
  var rings_tried = 0
  for seed in 0..300 {
    var rng = random.new(seed)
    var twins = Twins.new(edit rng, shape)
    for _ in 0..rng.below(60) { twins.town.step() }
    rings = twins.town.gridlocks()
    before = copy twins.town
    rings_tried += rings.size

    for _ in 0..50 {
      twins.change_signal(edit rng)
      twins.town.step()
      expect rings.all(ring => twins.town.gridlocks().has(ring))
    }

    for lane in rings.flatten() {
      expect twins.town.flow(lane) == before.flow(lane)
      expect twins.town.queue(lane) == before.length(lane)
    }
  }

  expect rings_tried > 100
}

test "a town that stands still with every light green reports a gridlock" {
  shape = each(shapes)
  var standstills = 0
  for seed in 0..300 {
    var rng = random.new(seed)
    twins = Twins.new(edit rng, shape)
    var town = copy twins.town
    for lane in twins.model.lanes { town.remove_signal(JunctionId(lane.junction)) }
    for _ in 0..200 {
      left_before = town.left
      town.step()
      stopped = List.filled_by(town.lane_count(), lane => town.queue(LaneId(lane))).sum()
      if stopped > 0 and stopped == town.car_count() and town.left == left_before {
        expect not town.gridlocks().is_empty()
        standstills += 1
        break
      }
    }
  }

  expect standstills > 30
}

fn all_readings(town: Town) -> List<List<Int>> {
  List.filled_by(town.lane_count(), lane => readings(town, LaneId(lane)))
}

// The lane that this one was part of before a change.
fn Asked.whole_of(self, lane: LaneId) -> LaneId {
  var whole = lane
  while @split.get(whole) is some(earlier) { whole = earlier }
  whole
}

fn Asked.cuts(self, lane: LaneId) -> Bool {
  (@split.keys() + @removed).any(part => @whole_of(part) == lane)
}

// Whether the change may have taken away a lane, or its way into the next.
fn Asked.may_block(self, lane: LaneId, next: LaneId) -> Bool {
  @removed.any(part => @whole_of(part) == lane) or @given_turns.any((part, turns) => {
    is_offered = turns.any(turn => turn is :into(to, share) and to == next and share > 0)
    @whole_of(part) == lane and (@cuts(lane) or not is_offered)
  })
}

test "a change disturbs no lane that it doesn't cut, and one that's refused disturbs nothing" {
  shape = each(shapes)
  var refusals = 0
  for seed in 0..300 {
    var rng = random.new(seed)
    var twins = Twins.new(edit rng, shape)
    for _ in 0..rng.below(20) { twins.step() }
    var before = copy twins.town
    asked = change_roads(edit twins, edit rng)
    edit town = twins.town
    expect (town.tick, town.admitted, town.parked) == (before.tick, before.admitted, before.parked)
    expect town.car_count() == town.admitted - town.left
    expect town.left == before.left or not asked.removed.is_empty()
    for index, read_before in all_readings(before) {
      expect asked.cuts(LaneId(index)) or readings(town, LaneId(index)) == read_before
    }

    if asked.is_made { continue }
    refusals += 1
    for _ in 0..10 {
      expect all_readings(town) == all_readings(before) and town.left == before.left
      town.step()
      before.step()
    }
  }

  expect 30 < refusals < 150
}

test "a change releases a gridlock only by removing one of its lanes or turns" {
  shape = each(shapes)
  var rings_kept = 0
  for seed in 0..400 {
    var rng = random.new(seed)
    var twins = Twins.new(edit rng, shape)
    for _ in 0..rng.below(40) { twins.step() }
    rings = twins.town.gridlocks()
    asked = change_roads(edit twins, edit rng)
    after = twins.town.gridlocks().map(ring => ring.map(lane => asked.whole_of(lane)))
    for ring in rings {
      if any i in 0..ring.size { asked.may_block(ring[i], ring[(i + 1) % ring.size]) } { continue }
      expect after.any(found => Set.of(found) == Set.of(ring))
      rings_kept += 1
    }
  }

  expect rings_kept > 100
}
