// Keeps track of the rings among the full lanes. A lane with a car park is in none, since a green
// light would let its front car park.
//
// Each lane's front car is heading for one place, so there's just one path to follow from a lane,
// and no lane is in two rings. Nothing in a ring moves, so a ring can only form at a lane that has
// just filled or been changed, and only break at one that's been changed. A tow changes a lane, and
// so does opening or closing its car park, or a change to the roads that touches it. The town notes
// each such lane here, and the next update searches from those alone.
part suspects, proofs/rings, proofs/suspects

import masks
import parallel
import ../problem { LaneId }
import ./cells
import ./cycles {
  awaited, have_same_lanes, is_closed, is_inside, is_on, is_ring, leads_to, reports, touches,
}
import ./lane_sets { BitNumber, LaneSet, district_blocks, district_count, each_bit, has_lane }
import ./road { Road }
import ./turns { Turns }

pub type Rings {
  known: List<List<u32>> = [],  // As of the last update. Each starts at its lowest lane, in order.
  pub readonly changed: LaneSet,  // The lanes that have been noted since.
  // The lanes of the known rings, and some of the full lanes that are stuck behind them. None of
  // these moves until one of them is changed, so a search can stop at one.
  stuck: LaneSet,
  // One of them has been changed, so `known` and `stuck` may hold too much.
  is_stale: Bool = false,
}

pub fn Rings.new(lane_count: Size) -> Rings {
  claim result.changed.fits(lane_count) and result.is_new()

  Rings { changed: LaneSet.new(lane_count), stuck: LaneSet.new(lane_count) }
}

// Notes a lane that has gained a car, which can make a ring but can't break one.
pub inline fn Rings.note_new_car(edit self, lane: Size) { @changed.add(lane) }

// The same for the lanes that fill in a step, which `drive` has to add to the set that it's given.
// A set of its own would cost every step two more passes over the town.
pub inline fn Rings.note_filled_by(edit self, drive: fn(edit LaneSet)) { drive(edit @changed) }

// Notes that a lane may have started or stopped waiting, or be waiting for another.
pub fn Rings.note_change(edit self, lane: Size) {
  claim @has_noted(old self) and @may_release(lane) and @changed.holds(lane)

  @changed.add(lane)
  @is_stale = @is_stale or @stuck.has(lane)
}

// The same for a change to the roads. Each lane that makes up the new count has to be among these.
pub fn Rings.note_changes(
  edit self,
  lanes: [Size],
  lane_count: Size,
  before: ProofOnly<List<Int>>,
  after: ProofOnly<List<Int>>,
) {
  proved require @is_right(before),
    @changed.fits(before.size),
    before.size <= after.size == lane_count
  proved require every lane, to in after { before.get(lane) == to or lanes.has(lane) }
  claim @is_right(after) and @changed.fits(lane_count)

  @changed.grow_to(lane_count)
  @stuck.grow_to(lane_count)
  spec grown = self
  for index, lane in lanes {
    invariant every done in lanes[..index] { @may_release(done) and @changed.holds(done) }

    @note_change(lane)
  }

  proof changes_are_noted(grown, self, before, after)
}

// Finds the rings that the changed lanes have made.
//
// Following each one's queue is quickest until a queue is very long, and only following it tells.
// So this searches up to three times, and after each search that gives up, it spends more on ruling
// lanes out before the next. suspects.stet does that.
pub fn Rings.update(edit self, road: Road, turns: Turns, car_parks: LaneSet) {
  spec waits = waits_of(road, turns, car_parks)

  proved require road.is_valid(), @is_right(waits)
  claim @is_right(waits) and are_all_rings(waits, @known)
  claim @changed.words.size == old @changed.words.size

  if @is_stale { @forget_changed_rings(proof_only(waits)) }

  count = @changed.count()
  if count == 0 { return }

  // Nearly every update ends here. If each visit waits for memory, this many take about as long as
  // the pass over the town that comes next, so giving up at most doubles the time.
  first_limit = 1024 + road.lane_count / 256
  if count <= first_limit and @search(@changed.list(), road, turns, car_parks, first_limit) {
    return
  }

  // A lane that nothing waits for is in no ring. That rules out the tail of a growing queue, so
  // this needs few visits unless lanes merge into the jam. If they do, its visits are wasted in
  // what are already the slowest steps, so it gives up sooner.
  second_limit = first_limit / 2
  candidates = find_candidates(road, turns, car_parks, @stuck)
  var starts = copy @changed
  starts.keep_only(candidates)
  proof new_rings_are_candidates(self, waits, candidates, starts)
  if starts.count() <= second_limit
      and @search(starts.list(), road, turns, car_parks, second_limit) {
    return
  }

  // The suspects are lanes of new rings, so there's no long queue left to follow.
  suspects = find_suspects(starts, candidates, turns, road.lane_count, proof_only(waits))
  _ = @search(suspects.list(), road, turns, car_parks, limit: none)
}

// Finishes an update from these starts, which need a lane of each new ring, and returns true. If
// that would visit more lanes than the limit, it changes nothing, and returns false.
fn Rings.search(
  edit self,
  starts: [u32],
  road: Road,
  turns: Turns,
  car_parks: LaneSet,
  limit: Size?,
) -> Bool {
  spec waits = waits_of(road, turns, car_parks)

  proved require road.is_valid(), @is_right(waits), not @is_stale, @is_sought_from(starts, waits)
  claim @is_right(waits) and not @is_stale
  claim if result {
    are_all_rings(waits, @known)
  } else {
    limit is not none and identical(self, old self)
  }

  spec before = self

  // A short loop lets these cache misses overlap.
  for lane in starts {
    road.prefetch(lane)
    turns.prefetch_heading(lane)
  }

  var stuck = copy @stuck
  found = find_rings(starts, road, turns, car_parks, edit stuck, limit) else return false
  @stuck = stuck
  @changed.clear()
  proof search_is_complete(before, waits, starts, found, @stuck)
  if not found.is_empty() {
    add_in_order(edit @known, found, proof_only(waits), proof_only(@stuck))
  }

  true
}

fn Rings.forget_changed_rings(edit self, waits: ProofOnly<List<Int>>) {
  proved require @is_right(waits), @is_stale
  claim @is_right(waits) and not @is_stale

  spec before = self
  @known.retain(ring => not ring.any(lane => @changed.has(lane)))
  @stuck.clear()
  for ring in @known { add_all(edit @stuck, ring) }

  @is_stale = false
  proof changed_rings_are_forgotten(before, self, waits)
}

fn add_in_order(
  edit known: List<List<u32>>,
  take found: List<List<u32>>,
  waits: ProofOnly<List<Int>>,
  stuck: ProofOnly<LaneSet>,
) {
  proved require are_stuck_rings(waits, known, stuck), are_stuck_rings(waits, found, stuck)
  claim are_stuck_rings(waits, known, stuck)
  claim every ring: List<u32> {
    if reports(old known, ring) or reports(old found, ring) { reports(known, ring) }
  }

  for ring in take found {
    invariant are_stuck_rings(waits, known, stuck)

    known.push(starting_at_lowest(ring, waits))
  }

  spec unsorted = known
  known.sort_by(ring => ring[0])
  prove every ring: List<u32> {
    if reports(old known, ring) or reports(old found, ring) { reports(known, ring) }
  } by {
    added_ring_is_reported(old known, old found, unsorted, known, ring)
  }
}

// Returns the rings as things stand, even if an update is due.
pub fn Rings.list(self, road: Road, turns: Turns, car_parks: LaneSet) -> List<List<LaneId>> {
  spec waits = waits_of(road, turns, car_parks)

  proved require road.is_valid(), @is_right(waits)
  claim are_all_named(waits, result)

  if @changed.is_empty() { return name_lanes(@known, proof_only(waits)) }

  var updated = copy self
  updated.update(road, turns, car_parks)
  name_lanes(updated.known, proof_only(waits))
}

fn name_lanes(rings: [List<u32>], waits: ProofOnly<List<Int>>) -> List<List<LaneId>> {
  proved require are_all_rings(waits, rings), every to in waits { to < 1 << 32 }
  claim are_all_named(waits, result)

  named = rings.map(ring => ring.map(lane => LaneId(Int(lane))))
  proof names_keep_rings(waits, rings, named)
  named
}

fn starting_at_lowest(take ring: List<u32>, waits: ProofOnly<List<Int>>) -> List<u32> {
  proved require is_ring(waits, ring)
  claim is_ring(waits, result) and have_same_lanes(result, old ring)

  lowest = ring.find_min_by(lane => lane) else panic("a ring has at least one lane")
  ring.rotate_left(lowest)
  ring
}

// Returns once each ring that one of these lanes is in or leads to, unless it's in `stuck`, with
// its lanes in the order that cars would drive them. Adds to `stuck` the lanes that it finds to be
// so. A heading that isn't a lane's number leads out of town. It gives up after `limit` visits.
fn find_rings(
  starts: [u32],
  road: Road,
  turns: Turns,
  car_parks: LaneSet,
  edit stuck: LaneSet,
  limit: Size?,
) -> List<List<u32>>? {
  spec waits = waits_of(road, turns, car_parks)

  proved require road.is_valid(), is_closed(waits, stuck)
  claim if result is some(found) { are_stuck_rings(waits, found, stuck) } else { limit is not none }
  claim is_closed(waits, stuck) and stuck.includes(old stuck)
  claim every ring: List<u32> {
    is_sought = (any start in starts { ring.has(start) }) and not touches(ring, old stuck)
    if is_ring(waits, ring) and is_sought and result is some(found) { reports(found, ring) }
  }

  claim terminates

  var visited = copy stuck, rings = List<List<u32>>(), path = List<u32>(), visits = 0
  for start in starts {
    // A walk that comes to a ring goes all the way round it, so no later walk has to.
    invariant has_found_all(waits, rings, old stuck, visited)
    invariant are_stuck_rings(waits, rings, stuck) and is_closed(waits, stuck)

    spec earlier = visited
    path.clear()
    var lane = start
    while lane < road.lane_count
        and not visited.has(lane)
        and road.is_full(lane)
        and not car_parks.has(lane) {
      // The path leads from the start to this lane, and it's all that this walk has visited.
      invariant leads_to(waits, path, lane) and (path.first() else lane) == start
      invariant is_extended(earlier, path, visited)
      decreases unvisited(visited, road.lane_count)

      if visits == limit { return none }
      visits += 1
      spec before = visited
      visited.add(lane)
      proof visiting_counts(before, visited, lane, road.lane_count)
      path.push(lane)
      lane = turns.heading(lane)
    }

    // The lanes before that place are stuck behind the ring, but aren't part of it.
    spec rings_before = rings
    place = path.find(lane)
    if place is some(first) { rings.push(copy path[first..]) }
    if place is not none or lane < road.lane_count and stuck.has(lane) { add_all(edit stuck, path) }
    proof path_is_followed(waits, path, lane, old stuck, earlier, visited, rings_before, rings)
  }

  rings
}

fn add_all(edit set: LaneSet, lanes: [u32]) {
  claim is_extended(old set, lanes, set)

  for lane in lanes { set.add(lane) }
}

// The claims are written in these terms, and in those of cycles.stet.

spec fn is_waiting(road: Road, car_parks: LaneSet, lane: Int) -> Bool {
  cells.is_full(road.lane(lane)) and not car_parks.holds(lane)
}

pub spec fn waits_of(road: Road, turns: Turns, car_parks: LaneSet) -> List<Int> {
  opaque

  claim result.size == road.lane_count
  claim every lane, to in result {
    to == if is_waiting(road, car_parks, lane) { Int(turns.target(lane)) } else { -1 }
  }

  range_list(0, road.lane_count)
    .map(lane => if is_waiting(road, car_parks, lane) { Int(turns.target(lane)) } else { -1 })
}

// All of these are rings, and there's no other.
pub spec fn are_all_rings(waits: [Int], rings: [List<u32>]) -> Bool {
  (every ring in rings { is_ring(waits, ring) }) and every ring: List<u32> {
    if is_ring(waits, ring) { reports(rings, ring) }
  }
}

pub spec fn is_named_ring(waits: [Int], ring: [LaneId]) -> Bool {
  ring.size > 0 and every i, lane in ring {
    Int(lane) >= 0
      and awaited(waits, Int(lane)) == Int(ring[if i + 1 == ring.size { 0 } else { i + 1 }])
  }
}

pub spec fn name_same_lanes(ring: [LaneId], other: [LaneId]) -> Bool {
  (every lane in ring { other.has(lane) }) and every lane in other { ring.has(lane) }
}

pub spec fn are_all_named(waits: [Int], rings: [List<LaneId>]) -> Bool {
  (every ring in rings { is_named_ring(waits, ring) }) and every ring: List<LaneId> {
    if is_named_ring(waits, ring) {
      any found in rings { name_same_lanes(found, ring) }
    }
  }
}

// An update would leave just the true rings.
pub spec fn Rings.is_right(self, waits: [Int]) -> Bool {
  opaque
  (@is_stale or is_closed(waits, @stuck))
    and (every ring in @known {
      is_inside(ring, @stuck) and (is_ring(waits, ring) or @is_stale and touches(ring, @changed))
    })
    and every ring: List<u32> {
      if is_ring(waits, ring) { @will_report(ring) }
    }
}

spec fn Rings.will_report(self, ring: [u32]) -> Bool {
  reports(@known, ring) or touches(ring, @changed) and (@is_stale or not touches(ring, @stuck))
}
