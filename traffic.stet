// Moves a city game's cars along lanes and through junctions.
//
// Describe the streets in a Plan, make a Town from it, and call `step` once for each tick.

pub module

part proofs/step, proofs/gridlocks

import ./change as changes
import ./engine/approaches { Approaches }
import ./engine/car_parks { CarParks }
import ./engine/cells { empty }
import ./engine/draft { Draft }
import ./engine/entrances { Entrances }
import ./engine/junctions { Junctions, Scene, parks }
import ./engine/lane_ends
import ./engine/lane_sets { LaneSet }
import ./engine/rings { Rings }
import ./engine/road { Road }
import ./engine/signals { Signals }
import ./engine/turns { Turns }
import ./engine/words
import ./plan as plans
import ./problem
import ./streets { Streets }

pub type Change = changes.Change
pub type JunctionId = problem.JunctionId
pub type LaneId = problem.LaneId
pub type Phase = signals.Phase
pub type Plan = plans.Plan
pub type Problem = problem.Problem
pub type Turn = changes.Turn

// The number of cells that a car moved in the last tick, from 0 to 3.
pub type Speed = words.Speed

// A call that's refused changes nothing. The calls that only read a lane don't fail, and require a
// lane of this town instead.
pub type Town {
  pub readonly tick: Int = 0,  // The number of steps so far.
  pub readonly admitted: Int = 0,
  pub readonly left: Int = 0,
  pub readonly parked: Int = 0,  // These cars count in `left` too.
  streets: Streets,
  approaches: Approaches,
  road: Road,
  junctions: Junctions,
  signals: Signals,
  entrances: Entrances,
  car_parks: CarParks,
  rings: Rings,
} where road.lane_count == junctions.crossings.lane_count
  claim @has_valid_parts()
  // No car appears or vanishes.
  claim @road.cars() == @admitted - @left
  claim @rings.is_right(@waits())
  // Cars only cross in a step, and no other call moves one that it doesn't name.
  claim every pub method except [step, apply] { identical(@junctions, old @junctions) }
  claim every pub method except [step, place_car, remove_car, apply] { identical(@road, old @road) }
  // The total of parked cars never falls, and only a step adds to it.
  claim every pub method { @parked >= old @parked }
  claim every pub method except [step] { @parked == old @parked }
  claim every pub method except [open_car_park, close_car_park, apply] {
    identical(@car_parks, old @car_parks)
  }
  // Only a tow, a new car park or a change to the roads releases a gridlock. No step does, whatever
  // the signals show.
  claim every pub method except [remove_car, open_car_park, apply] {
    every ring: List<LaneId> {
      if (old self).is_gridlock(ring) {
        @is_gridlock(ring) and every lane in ring { not @has_crossed(old self, Int(lane)) }
      }
    }
  }

// Makes a town with no cars, signals, entrances or car parks.
pub fn Town.new(plan: Plan) -> Town fails Problem {
  claim if succeeds {
    (result.admitted, result.left, result.lane_count()) == (0, 0, plan.lane_count())
  }

  claim if succeeds {
    every lane, length in plan.streets.lengths { result.cells(lane).size == length }
  }

  claim if succeeds {
    result.parked == 0 and every lane in 0..result.lane_count() { not result.offers_parking(lane) }
  }

  if plan.dead_end() is some(lane) { fail Problem.dead_end(lane) }

  town = Town {
    streets: plan.streets,
    approaches: Approaches.new(plan.streets),
    junctions: Junctions.new(plan),
    road: Road.new(plan.streets.lengths),
    signals: Signals.new(plan.streets),
    entrances: Entrances.new(plan.lane_count()),
    car_parks: CarParks.new(plan.lane_count()),
    rings: Rings.new(plan.lane_count()),
  }

  proof new_town_has_no_rings(town.road, town.junctions.turns, town.car_parks.lanes, town.rings)
  town
}

// Moves every car once.
pub fn Town.step(edit self) {
  spec before = old self

  claim @lane_count() == before.lane_count() and @tick == before.tick + 1

  // No car jumps over another, lands on one or is lost.
  claim every lane in 0..@lane_count() {
    cells.has_no_jump(before.cells(lane), @cells(lane))
      and cells.has_no_loss(before.cells(lane), @has_crossed(before, lane), @cells(lane))
  }

  // No car crosses on red, and a lane's flow counts the one that does cross.
  claim every lane in 0..@lane_count() {
    @crossed(lane) == before.crossed(lane)
      or @crossed(lane) == before.crossed(lane) + 1 and before.shows_green(lane)
  }

  // A car parks only at a car park, on green, and if the lane that it's heading for is full. Then
  // it always does.
  claim every lane in 0..@lane_count() { @has_parked(before, lane) == before.could_park(lane) }
  claim @parked == before.parked + @parked_since(before, @lane_count())

  // A car counts as having left exactly if it parks, or crosses a line while heading out of town.
  claim @left == before.left + @exits_since(before, @lane_count()) + @parked - before.parked

  // A car that crosses into a lane is in it, and no other car has crossed into that lane.
  claim every lane in 0..@lane_count() {
    if @has_crossed(before, lane) and before.heading(lane) < @lane_count() {
      @has_parked(before, lane) or @has_taken_turn(before, lane)
    }
  }

  // Only a car that has reached the line crosses, and only if there's room or it parks.
  claim every lane in 0..@lane_count() {
    if @has_crossed(before, lane) { before.could_cross(lane) or before.could_park(lane) }
  }

  // A car that could cross does, unless another one gets the lane that it's heading for.
  claim every lane in 0..@lane_count() {
    if before.could_cross(lane) and not @has_crossed(before, lane) {
      before.heading(lane) < @lane_count() and cells.has_newcomer(@cells(before.heading(lane)))
    }
  }

  // Cars drive exactly by the rule.
  claim every lane in 0..@lane_count() {
    exchange = before.road.exchange(lane, @junctions.departing, @junctions.landings)
    cells.is_driven(before.cells(lane), exchange, @cells(lane))
  }

  scene: ProofOnly<Scene> = proof_only(
    Scene {
      road: @road,
      turns: @junctions.turns,
      green: @signals.green,
      car_parks: @car_parks.lanes,
    }
  )
  (exits, parked) = @junctions.make_bids(@road, @signals.green, @car_parks.lanes)
  @left += exits + parked
  @parked += parked
  @admitted += @entrances.make_bids(edit @junctions, @road, @tick, scene)
  spec decided = @junctions
  proof bids_suit_road(decided, scene)
  @junctions.send_off(@tick)
  edit lanes = @road
  (departing, landings) = (@junctions.departing, @junctions.landings)
  @rings.note_filled_by((edit filled) => lanes.drive(departing, landings, edit filled))
  proof {
    cars_are_kept(decided, scene, @road)
    lanes_are_unharmed(decided, scene, @road)
    only_parkers_face_full_lanes(decided, scene)
    step_is_noted(decided, scene, @road, @junctions.turns, before.rings, @rings)
  }

  @rings.update(@road, @junctions.turns, @car_parks.lanes)
  @tick += 1
  @signals.advance(@tick)
  proof exits_are_counted(decided, scene, before, self, @lane_count())
  proof parked_cars_are_counted(scene, before, self, @lane_count())
}

// Gives a junction a signal that repeats these phases, in place of any that it had. The first phase
// starts at the tick `offset` and at whole cycles before and after it, whenever this is called, so
// signals with the same cycle stay in step.
pub fn Town.set_signal(edit self, junction: JunctionId, phases: [Phase], offset: Int = 0)
    fails Problem {
  @streets.check_junction(junction)
  @signals.set(junction, @approaches.of(Int(junction)), phases, offset, @tick, @streets)
}

// Takes away a junction's signal, if it has one, so that all of its lanes are always green.
pub fn Town.remove_signal(edit self, junction: JunctionId) fails Problem {
  @streets.check_junction(junction)
  @signals.remove(junction, @approaches.of(Int(junction)))
}

// Has this many cars come to the start of a lane in every so many ticks, evenly spaced, in place of
// any rate that it had. The part of a car that has built up is kept, and a new entrance has none.
// A car waits outside until there's room, even if the rate is then set to 0.
pub fn Town.set_entrance(edit self, lane: LaneId, cars: u32, ticks: u32) fails Problem {
  index = @streets.index(lane)
  if ticks == 0 { fail Problem.no_ticks }
  @entrances.set(index, cars, ticks, @tick)
}

// Gives a lane a car park at its stop line, if it has none. A car that reaches the line on green
// parks there, and counts as having left, if the lane that it's heading for is full.
pub fn Town.open_car_park(edit self, lane: LaneId) fails Problem {
  claim succeeds == (@has_lane(lane) and not @cells(Int(lane)).is_empty())
  claim if fails or (old self).offers_parking(Int(lane)) { identical(self, old self) }
  claim if succeeds { @has_car_parks_of(old self, Int(lane), is_open: true) }

  // It releases no gridlock but the lane's own.
  claim every ring: List<LaneId> {
    if (old self).is_gridlock(ring) and not ring.has(lane) { @is_gridlock(ring) }
  }

  @set_car_park(lane, is_open: true)
}

// Takes away a lane's car park, if it has one.
pub fn Town.close_car_park(edit self, lane: LaneId) fails Problem {
  claim succeeds == (@has_lane(lane) and not @cells(Int(lane)).is_empty())
  claim if fails or not (old self).offers_parking(Int(lane)) { identical(self, old self) }
  claim if succeeds { @has_car_parks_of(old self, Int(lane), is_open: false) }

  @set_car_park(lane, is_open: false)
}

fn Town.set_car_park(edit self, lane: LaneId, is_open: Bool) fails Problem {
  index = @streets.index(lane)
  if @car_parks.lanes.has(index) == is_open { return }
  @car_parks.set(index, is_open)
  @rings.note_change(index)
  proof car_park_is_noted(
    @road,
    @junctions.turns,
    old @car_parks.lanes,
    @car_parks.lanes,
    index,
    old @rings,
    @rings,
  )
}

// Puts a car straight onto the road, and counts it as admitted. Cell 0 is the start of the lane.
pub fn Town.place_car(edit self, lane: LaneId, cell: Int, speed: Speed = 0) fails Problem {
  claim succeeds == (old self).has_cell(lane, cell, holds_car: false)
  claim if fails { identical(self, old self) }
  claim if succeeds {
    @road.is_changed_from(old @road, Int(lane), cell, speed) and @left == old @left
  }

  @check_cell(lane, cell)
  if @road.has_car(Int(lane), cell) { fail Problem.cell_is_taken(lane, cell) }
  @road.put_car(Int(lane), cell, speed)
  @rings.note_new_car(Int(lane))
  proof change_is_noted(
    old @road,
    @road,
    @junctions.turns,
    @car_parks.lanes,
    Int(lane),
    cell,
    speed,
    old @rings,
    @rings,
  )
  @admitted += 1
}

// Tows a car away, and counts it as having left.
pub fn Town.remove_car(edit self, lane: LaneId, cell: Int) fails Problem {
  claim succeeds == (old self).has_cell(lane, cell, holds_car: true)
  claim if fails { identical(self, old self) }
  claim if succeeds {
    @road.is_changed_from(old @road, Int(lane), cell, empty) and @admitted == old @admitted
  }

  @check_cell(lane, cell)
  if not @road.has_car(Int(lane), cell) { fail Problem.cell_is_empty(lane, cell) }
  @road.take_car(Int(lane), cell)
  @rings.note_change(Int(lane))
  proof change_is_noted(
    old @road,
    @road,
    @junctions.turns,
    @car_parks.lanes,
    Int(lane),
    cell,
    empty,
    old @rings,
    @rings,
  )
  @left += 1
}

// Starts a list of edits to the roads, for `apply`.
pub fn Town.new_change(self) -> Change { Change.new(@streets.junction_count, @lane_count()) }

// Makes all of a change's edits, or none of them if any is refused or they leave a dead end.
pub fn Town.apply(edit self, change: Change) fails Problem {
  spec before = old self

  claim if fails { identical(self, before) }
  claim (@tick, @admitted) == (before.tick, before.admitted)
    and @lane_count() >= before.lane_count()
  claim every lane in 0..before.lane_count() { @crossed(lane) == before.crossed(lane) }

  // No car is towed unless a lane is removed.
  claim @left == before.left
    or @left > before.left and any lane in 0..@lane_count() { change.removes(lane) }

  // No lane gains cells, and one that isn't split or removed has exactly the cars that it had.
  claim every lane in 0..before.lane_count() {
    if change.cuts(lane) {
      @cells(lane).size <= before.cells(lane).size
    } else {
      @cells(lane) == before.cells(lane)
    }
  }

  // Such a lane keeps its car park too, and none of the town's lanes gains one.
  claim every lane in 0..before.lane_count() {
    if @offers_parking(lane) != before.offers_parking(lane) {
      change.cuts(lane) and not @offers_parking(lane)
    }
  }

  // A front car that's heading for a lane still is, unless that lane goes or its own is altered.
  claim every lane in 0..before.lane_count() {
    to = before.heading(lane)
    is_on_its_way =
      cells.cars(before.cells(lane)) > 0 and to < @lane_count() and not @cells(to).is_empty()
    if is_on_its_way and not change.alters(lane) { @heading(lane) == to }
  }

  // A gridlock lasts unless the change splits or removes one of its lanes, or gives one turns.
  claim every ring: List<LaneId> {
    if before.is_gridlock(ring) and every lane in ring { not change.alters(Int(lane)) } {
      @is_gridlock(ring)
    }
  }

  draft = Draft.new(change, @streets, @junctions.turns, @approaches)
  lane_count = draft.streets.lane_count()
  waits: ProofOnly<List<Int>> = proof_only(@waits())
  @left += draft.rebuild(edit @road, @streets)
  deals = draft.deals(@road)
  @junctions.change(deals, lane_count)
  heirs = draft.heirs(@streets)
  @approaches.change(@streets, draft.streets, cut: heirs.keys())
  @signals.change(@streets, draft.streets, heirs)
  @car_parks.change(heirs, lane_count)
  @entrances.change(draft.removed_lanes(), lane_count)
  @rings.note_changes(
    deals.keys(),
    lane_count,
    waits,
    proof_only(rings.waits_of(@road, @junctions.turns, @car_parks.lanes)),
  )
  @streets = draft.streets
}

fn Town.check_cell(self, lane: LaneId, cell: Int) {
  if @has_lane(lane) and 0 <= cell < @length(lane) { return }
  fail @streets.refusal(lane) else Problem.unknown_cell(lane, cell)
}

// Counts every lane that the town has ever had, so that a loop up to this meets them all.
pub fn Town.lane_count(self) -> Int { @road.lane_count }

pub fn Town.has_lane(self, lane: LaneId) -> Bool { 0 <= Int(lane) < @lane_count() }

// A removed lane can still be read. It has its last flow, a red light, and no cells, cars or car
// park.
pub fn Town.is_removed(self, lane: LaneId) -> Bool {
  require @has_lane(lane)
  claim result == @cells(Int(lane)).is_empty()

  @length(lane) == 0
}

// The number of cells in a lane.
pub fn Town.length(self, lane: LaneId) -> Int {
  require @has_lane(lane)
  claim result == @cells(Int(lane)).size

  @road.length(Int(lane))
}

// Whether the next step lets a car cross a lane's stop line.
pub fn Town.is_green(self, lane: LaneId) -> Bool {
  require @has_lane(lane)
  claim result == @shows_green(Int(lane))

  @signals.green.has(Int(lane))
}

pub fn Town.has_car_park(self, lane: LaneId) -> Bool {
  require @has_lane(lane)
  claim result == @offers_parking(Int(lane))

  @car_parks.lanes.has(Int(lane))
}

// Counts the cars that are on the roads. It's always `admitted - left`.
pub fn Town.car_count(self) -> Int {
  claim result == @admitted - @left

  @road.car_count()
}

// The number of cars that have ever crossed a lane's stop line. For a rate, read it at two ticks.
pub fn Town.flow(self, lane: LaneId) -> Int {
  require @has_lane(lane)
  claim result == @crossed(Int(lane))

  @junctions.crossings.flow(Int(lane))
}

// The number of cars in a lane.
pub fn Town.cars_in(self, lane: LaneId) -> Int {
  require @has_lane(lane)
  claim result == cells.cars(@cells(Int(lane)))

  @road.cars_in(Int(lane))
}

// The number of cars that are standing still in a lane. They needn't reach the stop line, since a
// queue drains from its front.
pub fn Town.queue(self, lane: LaneId) -> Int {
  require @has_lane(lane)
  claim result == cells.stopped_cars(@cells(Int(lane)))

  @road.queue(Int(lane))
}

// The number of cars that are waiting outside a lane's entrance, and haven't been admitted yet.
pub fn Town.waiting(self, lane: LaneId) -> Int {
  require @has_lane(lane)

  @entrances.waiting(Int(lane), @tick)
}

// Finds every ring of full lanes in which each front car is waiting for room in the next lane, and
// has no car park to turn into. No signal can release one, so it lasts until one of its cars, lanes
// or turns is removed, or a car park is opened on it.
//
// A ring lists its lanes in driving order, starting with the lowest, and the rings are sorted. So a
// ring looks the same for as long as it lasts.
pub fn Town.gridlocks(self) -> List<List<LaneId>> {
  claim every ring in result { @is_gridlock(ring) }

  // None is missed.
  claim every ring: List<LaneId> {
    if @is_gridlock(ring) {
      any found in result { rings.name_same_lanes(found, ring) }
    }
  }

  @rings.list(@road, @junctions.turns, @car_parks.lanes)
}

// Calls visit with the lane, the cell and the speed of every car, a lane at a time and front first.
// A car has just come from `cell - speed`, or from before its lane if that's negative.
// If visit fails, the call stops there, and fails in the same way.
pub inline fn Town.each_car<E>(self, visit: fn(LaneId, Size, Speed) fails E) fails E {
  @road.each_car((lane, cell, speed) => visit(LaneId(lane), cell, speed))
}

// Calls visit with the cell and the speed of each car in a lane, starting with the front one.
// It stops if visit fails, as each_car does.
pub inline fn Town.each_car_in<E>(self, lane: LaneId, visit: fn(Size, Speed) fails E) fails E {
  require @has_lane(lane)

  @road.each_car_in(Int(lane), visit)
}

// The claims are written in these terms, which take a lane's number.

// The speed of the car in each of a lane's cells, or `empty`.
spec fn Town.cells(self, lane: Int) -> List<Int> { @road.lane(lane) }

spec fn Town.has_cell(self, lane: LaneId, cell: Int, holds_car: Bool) -> Bool {
  @has_lane(lane) and @cells(Int(lane)).get(cell) is some(car) and (car != empty) == holds_car
}

spec fn Town.shows_green(self, lane: Int) -> Bool { @signals.green.holds(lane) }

spec fn Town.offers_parking(self, lane: Int) -> Bool { @car_parks.lanes.holds(lane) }

// This lane has a car park or not, as given, and the others are as they were.
spec fn Town.has_car_parks_of(self, before: Town, lane: Int, is_open: Bool) -> Bool {
  every each in 0..@lane_count() {
    @offers_parking(each) == if each == lane { is_open } else { before.offers_parking(each) }
  }
}

spec fn Town.crossed(self, lane: Int) -> Int { @junctions.crossings.total(lane) }

spec fn Town.has_crossed(self, before: Town, lane: Int) -> Bool {
  @crossed(lane) != before.crossed(lane)
}

// Where a lane's front car is heading. Anything but a lane's number is out of town.
spec fn Town.heading(self, lane: Int) -> Int { @junctions.turns.target(lane) }

// The number of cars that have crossed out of town from the lanes before `end`, in one step.
spec fn Town.exits_since(self, before: Town, end: Int) -> Int {
  decreases end

  if end <= 0 { return 0 }
  has_left = @has_crossed(before, end - 1) and before.heading(end - 1) >= @lane_count()
  @exits_since(before, end - 1) + Int(has_left)
}

spec fn Town.is_heading_for_full_lane(self, lane: Int) -> Bool {
  @heading(lane) < @lane_count() and cells.is_full(@cells(@heading(lane)))
}

// The lane's front car has crossed its line, though there was no room where it was heading.
spec fn Town.has_parked(self, before: Town, lane: Int) -> Bool {
  @has_crossed(before, lane) and before.is_heading_for_full_lane(lane)
}

// The number of cars that have parked from the lanes before `end`, in one step.
spec fn Town.parked_since(self, before: Town, end: Int) -> Int {
  decreases end

  if end <= 0 {
    0
  } else {
    @parked_since(before, end - 1) + Int(@has_parked(before, end - 1))
  }
}

spec fn Town.could_park(self, lane: Int) -> Bool {
  @offers_parking(lane)
    and @shows_green(lane)
    and cells.overshoot(@cells(lane)) > 0
    and @is_heading_for_full_lane(lane)
}

spec fn Town.could_cross(self, lane: Int) -> Bool {
  @shows_green(lane)
    and cells.overshoot(@cells(lane)) > 0
    and (@heading(lane) >= @lane_count() or cells.room(@cells(@heading(lane))) > 0)
}

// The lane's front car has driven on as far as it wanted and had room for, and is the only one to
// have made for that lane.
spec fn Town.has_taken_turn(self, before: Town, lane: Int) -> Bool {
  to = before.heading(lane)
  reach = min(cells.overshoot(before.cells(lane)), cells.room(before.cells(to)))
  reach > 0
    and cells.car_at(@cells(to), reach - 1) == cells.gap(before.cells(lane)) + reach
    and every other in 0..@lane_count() {
      other == lane or before.heading(other) != to or not @has_crossed(before, other)
    }
}

// Each of these lanes has a car in every cell and no car park, and its front car is heading for the
// next of them.
spec fn Town.is_gridlock(self, ring: [LaneId]) -> Bool {
  ring.size > 0 and every i, lane in ring {
    @has_lane(lane)
      and cells.is_full(@cells(Int(lane)))
      and not @offers_parking(Int(lane))
      and @heading(Int(lane)) == Int(ring[if i + 1 == ring.size { 0 } else { i + 1 }])
  }
}

spec fn Town.waits(self) -> List<Int> { rings.waits_of(@road, @junctions.turns, @car_parks.lanes) }

spec fn Town.has_valid_parts(self) -> Bool {
  lanes = @road.lane_count
  @road.is_valid()
    and @road.has_lengths(@streets.lengths)
    and @junctions.is_valid(lanes)
    and @entrances.is_valid(lanes)
    and @rings.changed.fits(lanes)
}
