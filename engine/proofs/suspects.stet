// Why narrowing down a large jam leaves a lane of each new ring.
part of rings

// The word has each of its block's lanes that's waiting and isn't stuck.
spec fn has_waiting(word: u64, block: Int, road: Road, car_parks: LaneSet, stuck: LaneSet) -> Bool {
  every k in 0..64 {
    lane = 64 * block + k
    if lane < road.lane_count and is_waiting(road, car_parks, lane) and not stuck.holds(lane) {
      has_bit(word, k)
    }
  }
}

// The set has each lane that a waiting one in this range is heading for.
spec fn has_awaited(set: LaneSet, waiting: LaneSet, turns: Turns, start: Int, end: Int) -> Bool {
  every lane in start..end {
    if waiting.holds(lane) and turns.target(lane) < 64 * waiting.words.size {
      set.holds(turns.target(lane))
    }
  }
}

spec fn are_candidates(waits: [Int], stuck: LaneSet, candidates: LaneSet) -> Bool {
  every ring: List<u32> {
    if is_ring(waits, ring) and not touches(ring, stuck) { is_inside(ring, candidates) }
  }
}

proof fn rings_are_candidates(
  road: Road,
  turns: Turns,
  car_parks: LaneSet,
  stuck: LaneSet,
  waiting: LaneSet,
  marked: LaneSet,
  both: LaneSet,
) {
  spec waits = waits_of(road, turns, car_parks)

  require waiting.fits(road.lane_count),
    has_awaited(marked, waiting, turns, 0, 64 * waiting.words.size)
  require every block, word in waiting.words { has_waiting(word, block, road, car_parks, stuck) }
  require every lane: Int {
    both.holds(lane) == (waiting.holds(lane) and marked.holds(lane))
  }

  claim are_candidates(waits, stuck, both)

  prove every lane, to in waits { to < 0 or stuck.holds(lane) or waiting.holds(lane) }

  prove every ring: List<u32> {
    if is_ring(waits, ring) and not touches(ring, stuck) { is_inside(ring, both) }
  } by {
    prove every i in 0..ring.size { both.holds(ring[i]) } by {
      behind = ring[if i == 0 { ring.size - 1 } else { i - 1 }]
      prove awaited(waits, behind) == ring[i] and waiting.holds(behind) and waiting.holds(ring[i])
    }
  }
}

// Each ring of candidates that has a lane of the first set has one of the second.
spec fn keeps_rings(waits: [Int], candidates: LaneSet, before: LaneSet, after: LaneSet) -> Bool {
  every ring: List<u32> {
    if is_ring(waits, ring) and is_inside(ring, candidates) and touches(ring, before) {
      touches(ring, after)
    }
  }
}

spec fn are_headings(waits: [Int], turns: Turns) -> Bool {
  every lane, to in waits { to < 0 or to == turns.target(lane) }
}

// If the first lane is on a ring, the second is on it too.
spec fn stays_on_rings(waits: [Int], lane: Int, to: Int) -> Bool {
  opaque
  every ring: List<u32> {
    if is_ring(waits, ring) and is_on(ring, lane) { is_on(ring, to) }
  }
}

spec fn are_leads(waits: [Int], leads: [Leads]) -> Bool {
  every lane in 0..64 * leads.size { stays_on_rings(waits, lane, leads[lane / 64][lane % 64]) }
}

spec fn are_hops(waits: [Int], hops: [Hop]) -> Bool {
  every hop in hops { stays_on_rings(waits, hop.from, hop.to) }
}

proof fn hop_is_taken(waits: [Int], path: [u32], lane: u32, to: u32) {
  require stays_on_rings(waits, lane, to),
    every passed in path { stays_on_rings(waits, passed, lane) }
  claim every passed in path { stays_on_rings(waits, passed, to) }
}

proof fn hops_are_followed(
  waits: [Int],
  candidates: LaneSet,
  path: [u32],
  end: u32,
  earlier: LaneSet,
  visited: LaneSet,
  before: LaneSet,
  after: LaneSet,
) {
  require keeps_rings(waits, candidates, earlier, before), is_extended(earlier, path, visited)
  require every lane in path { stays_on_rings(waits, lane, end) }
  require end >= waits.size or not candidates.holds(end) or visited.holds(end)
  require after.includes(before), if path.has(end) { after.holds(end) }
  claim keeps_rings(waits, candidates, visited, after)

  prove every ring: List<u32> {
    if is_ring(waits, ring) and is_inside(ring, candidates) and touches(ring, visited) {
      touches(ring, after)
    }
  } by {
    if not touches(ring, earlier) {
      prove any lane in path { is_on(ring, lane) }
      prove is_on(ring, end)
    }
  }
}
