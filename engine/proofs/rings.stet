// Why the known rings stay right as lanes fill and are changed, and why the search misses none.
part of rings

spec fn are_stuck_rings(waits: [Int], rings: [List<u32>], stuck: LaneSet) -> Bool {
  every ring in rings { is_ring(waits, ring) and is_inside(ring, stuck) }
}

// The set has gained just these lanes.
spec fn is_extended(before: LaneSet, lanes: [u32], after: LaneSet) -> Bool {
  after.words.size == before.words.size
    and is_inside(lanes, after)
    and every lane in 0..64 * after.words.size {
      if before.holds(lane) {
        after.holds(lane)
      } else if after.holds(lane) {
        any added in lanes { added == lane }
      }
    }
}

// The search has reported each ring that it has come to, unless that was stuck from the start.
spec fn has_found_all(waits: [Int], rings: [List<u32>], stuck: LaneSet, visited: LaneSet) -> Bool {
  every ring: List<u32> {
    if is_ring(waits, ring) and touches(ring, visited) and not touches(ring, stuck) {
      reports(rings, ring)
    }
  }
}

proof fn path_is_followed(
  waits: [Int],
  path: [u32],
  end: u32,
  stuck: LaneSet,
  earlier: LaneSet,
  visited: LaneSet,
  before: [List<u32>],
  after: [List<u32>],
) {
  require leads_to(waits, path, end), is_extended(earlier, path, visited)
  require visited.holds(end) or awaited(waits, end) < 0
  require has_found_all(waits, before, stuck, earlier), before.is_prefix_of(after)
  require if path.has(end) {
    after.last() is some(found) and is_ring(waits, found) and found.has(end)
  }

  claim has_found_all(waits, after, stuck, visited)

  prove every ring: List<u32> {
    if is_ring(waits, ring) and touches(ring, visited) and not touches(ring, stuck) {
      reports(after, ring)
    }
  } by {
    if touches(ring, earlier) {} else {
      cycles.path_stays_on_ring(waits, path, end, ring)
      cycles.rings_that_meet(waits, after[after.size - 1], ring, end)
    }
  }
}

// Each ring that isn't known has one of these starts.
spec fn Rings.is_sought_from(self, starts: [u32], waits: [Int]) -> Bool {
  every ring: List<u32> {
    if is_ring(waits, ring) and not reports(@known, ring) {
      any start in starts { ring.has(start) }
    }
  }
}

proof fn new_rings_are_candidates(
  rings: Rings,
  waits: [Int],
  candidates: LaneSet,
  starts: LaneSet,
) {
  require rings.is_right(waits), not rings.is_stale, are_candidates(waits, rings.stuck, candidates)
  require every lane: Int {
    starts.holds(lane) == (rings.changed.holds(lane) and candidates.holds(lane))
  }

  claim every ring: List<u32> {
    if is_ring(waits, ring) and not reports(rings.known, ring) {
      is_inside(ring, candidates) and touches(ring, starts)
    }
  }
}

proof fn search_is_complete(
  rings: Rings,
  waits: [Int],
  starts: [u32],
  found: [List<u32>],
  stuck: LaneSet,
) {
  require rings.is_right(waits), not rings.is_stale, stuck.includes(rings.stuck)
  require rings.is_sought_from(starts, waits)
  require every ring: List<u32> {
    is_sought = (any start in starts { ring.has(start) }) and not touches(ring, rings.stuck)
    if is_ring(waits, ring) and is_sought { reports(found, ring) }
  }

  claim are_stuck_rings(waits, rings.known, stuck)
  claim every ring: List<u32> {
    if is_ring(waits, ring) { reports(rings.known, ring) or reports(found, ring) }
  }
}

proof fn added_ring_is_reported(
  known: [List<u32>],
  found: [List<u32>],
  unsorted: [List<u32>],
  sorted: [List<u32>],
  ring: [u32],
) {
  require unsorted.size == known.size + found.size, unsorted[..known.size] == known
  require every i, other in found { have_same_lanes(unsorted[known.size + i], other) }
  require is_permutation(sorted, unsorted), reports(known, ring) or reports(found, ring)
  claim reports(sorted, ring)

  prove every i, other in found {
    if have_same_lanes(other, ring) { have_same_lanes(unsorted[known.size + i], ring) }
  }
}

proof fn changed_rings_are_forgotten(before: Rings, after: Rings, waits: [Int]) {
  require before.is_right(waits),
    before.is_stale,
    not after.is_stale,
    after.changed == before.changed
  require every ring in after.known { before.known.has(ring) and not touches(ring, before.changed) }
  require every ring in before.known { touches(ring, before.changed) or after.known.has(ring) }
  require every ring in after.known { is_inside(ring, after.stuck) }
  require every lane: u32 {
    if after.stuck.holds(lane) {
      any other in after.known { other.has(lane) }
    }
  }

  require after.stuck.is_within(1 << 32)
  claim after.is_right(waits)

  prove every ring: List<u32> {
    if is_ring(waits, ring) { after.will_report(ring) }
  } by {
    prove every other in after.known {
      every lane in ring {
        if other.has(lane) { have_same_lanes(other, ring) }
      }
    } by {
      cycles.rings_that_meet(waits, other, ring, lane)
    }
  }
}

spec fn are_names(names: [LaneId], lanes: [u32]) -> Bool {
  names.size == lanes.size and every i in 0..names.size { Int(names[i]) == lanes[i] }
}

proof fn names_keep_lanes(
  names: [LaneId],
  lanes: [u32],
  other_names: [LaneId],
  other_lanes: [u32],
) {
  require are_names(names, lanes),
    are_names(other_names, other_lanes),
    have_same_lanes(lanes, other_lanes)
  claim name_same_lanes(names, other_names)
}

proof fn names_keep_rings(waits: [Int], rings: [List<u32>], named: [List<LaneId>]) {
  require are_all_rings(waits, rings), every to in waits { to < 1 << 32 }
  require named.size == rings.size, every i in 0..rings.size { are_names(named[i], rings[i]) }
  claim are_all_named(waits, named)

  prove every ring: List<LaneId> {
    if is_named_ring(waits, ring) {
      any found in named { name_same_lanes(found, ring) }
    }
  } by {
    lanes = ring.map(lane => u32.wrap(Int(lane)))
    prove every i in 0..ring.size { 0 <= Int(ring[i]) < 1 << 32 } by {
      prove awaited(waits, Int(ring[if i == 0 { ring.size - 1 } else { i - 1 }])) == Int(ring[i])
    }

    prove every i in 0..rings.size {
      if have_same_lanes(rings[i], lanes) { name_same_lanes(named[i], ring) }
    } by {
      names_keep_lanes(named[i], rings[i], ring, lanes)
    }
  }
}

pub spec fn Rings.is_new(self) -> Bool {
  @known.is_empty() and every lane in 0..64 * @stuck.words.size { not @stuck.holds(lane) }
}

// Nothing has happened to the rings but notes of lanes.
pub spec fn Rings.has_noted(self, before: Rings) -> Bool {
  @known == before.known
    and @stuck == before.stuck
    and (@is_stale or not before.is_stale)
    and @changed.words.size == before.changed.words.size
    and every lane: u32 {
      if before.changed.holds(lane) { @changed.holds(lane) }
    }
}

// The notes allow for this lane's no longer waiting.
pub spec fn Rings.may_release(self, lane: Int) -> Bool {
  not @stuck.holds(lane) or @is_stale and @changed.holds(lane)
}

// The rings stay right if each lane that starts to wait is noted, and one that waited for a full
// lane still does, unless the notes allow for its release.
pub proof fn changes_are_noted(before: Rings, after: Rings, waits: [Int], now: [Int]) {
  require before.is_right(waits), after.has_noted(before), now.size >= waits.size
  require every lane, to in now {
    to < 0 or to == awaited(waits, lane) or after.changed.holds(lane)
  }

  require every lane, to in waits {
    awaited(waits, to) < 0 or now[lane] == to or after.may_release(lane)
  }

  claim after.is_right(now)

  if not after.is_stale {
    prove every lane in 0..64 * after.stuck.words.size {
      if after.stuck.holds(lane) { awaited(now, lane) == awaited(waits, lane) }
    }
  }

  prove every ring: List<u32> {
    if is_ring(now, ring) { after.will_report(ring) }
  } by {
    if not after.is_stale and touches(ring, after.stuck) {
      cycles.ring_is_inside(now, ring, after.stuck)
    }
  }
}

// The number of lanes below `end` that aren't in the set.
spec fn unvisited(visited: LaneSet, end: Size) -> Int {
  claim result >= 0

  if end == 0 {
    0
  } else {
    unvisited(visited, end - 1) + Int(not visited.holds(end - 1))
  }
}

proof fn visiting_counts(before: LaneSet, after: LaneSet, lane: Size, end: Size) {
  require not before.holds(lane)
  require every other in 0..end { after.holds(other) == (other == lane or before.holds(other)) }
  claim unvisited(after, end) == unvisited(before, end) - Int(lane < end)

  if end > 0 { visiting_counts(before, after, lane, end - 1) }
}
