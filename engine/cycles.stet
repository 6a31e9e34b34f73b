// Cycles among lanes that wait for one another. This is all for proofs.
//
// `waits` has an item for each lane. If the lane is full and has no car park, that's where its
// front car is heading, and otherwise it's -1.
import ./lane_sets { LaneSet }

pub spec fn awaited(waits: [Int], lane: Int) -> Int { waits.get(lane) else -1 }

// Every lane of the path is full and has its front car heading for the next, and the last for
// `end`.
pub spec fn leads_to(waits: [Int], path: [u32], end: u32) -> Bool {
  every i, lane in path {
    awaited(waits, lane) == if i + 1 == path.size { end } else { path[i + 1] }
  }
}

pub spec fn is_ring(waits: [Int], ring: [u32]) -> Bool {
  ring.size > 0 and leads_to(waits, ring, ring[0])
}

pub spec fn have_same_lanes(ring: [u32], other: [u32]) -> Bool {
  (every lane in ring { other.has(lane) }) and every lane in other { ring.has(lane) }
}

pub spec fn reports(rings: [List<u32>], ring: [u32]) -> Bool {
  any other in rings { have_same_lanes(other, ring) }
}

pub spec fn touches(lanes: [u32], set: LaneSet) -> Bool {
  any lane in lanes { set.holds(lane) }
}

pub spec fn is_inside(lanes: [u32], set: LaneSet) -> Bool {
  every lane in lanes { set.holds(lane) }
}

// Each lane of the set waits for one that's in it too.
pub spec fn is_closed(waits: [Int], set: LaneSet) -> Bool {
  every lane in 0..64 * set.words.size {
    if set.holds(lane) { set.holds(awaited(waits, lane)) }
  }
}

// What passes from each lane of a path to the next gets from one of them to any later one.
proof fn spreads_along(
  waits: [Int],
  path: [u32],
  end: u32,
  has: fn(Int) -> Bool,
  first: Int,
  last: Int,
) {
  require leads_to(waits, path, end),
    0 <= first <= last <= path.size,
    first < path.size,
    has(path[first])
  require every lane in path {
    if has(lane) { has(awaited(waits, lane)) }
  }

  decreases last
  claim has(if last == path.size { end } else { path[last] })

  if first < last { spreads_along(waits, path, end, has, first, last - 1) }
}

proof fn spreads_around(waits: [Int], ring: [u32], has: fn(Int) -> Bool) {
  require is_ring(waits, ring), any lane in ring { has(lane) }
  require every lane in ring {
    if has(lane) { has(awaited(waits, lane)) }
  }

  claim every i in 0..ring.size { has(ring[i]) }

  prove every i in 0..ring.size {
    if has(ring[i]) { has(ring[0]) }
  }
}

pub spec fn is_on(ring: [u32], lane: Int) -> Bool {
  any own in ring { own == lane }
}

// A path that has joined a ring stays on it.
pub proof fn path_stays_on_ring(waits: [Int], path: [u32], end: u32, ring: [u32]) {
  require leads_to(waits, path, end), is_ring(waits, ring), any lane in path { ring.has(lane) }
  claim ring.has(end) and awaited(waits, end) >= 0

  prove every i in 0..path.size {
    if ring.has(path[i]) { is_on(ring, end) }
  } by {
    spreads_along(waits, path, end, lane => is_on(ring, lane), i, path.size)
  }
}

proof fn ring_is_within(waits: [Int], ring: [u32], other: [u32], lane: u32) {
  require is_ring(waits, ring), is_ring(waits, other), ring.has(lane), other.has(lane)
  claim every own in ring { other.has(own) }

  spreads_around(waits, ring, own => is_on(other, own))
}

// No lane is in two rings.
pub proof fn rings_that_meet(waits: [Int], ring: [u32], other: [u32], lane: u32) {
  require is_ring(waits, ring), is_ring(waits, other), ring.has(lane), other.has(lane)
  claim have_same_lanes(ring, other)

  ring_is_within(waits, ring, other, lane)
  ring_is_within(waits, other, ring, lane)
}

pub proof fn ring_is_inside(waits: [Int], ring: [u32], set: LaneSet) {
  require is_ring(waits, ring), is_closed(waits, set), touches(ring, set)
  claim is_inside(ring, set)

  spreads_around(waits, ring, lane => set.holds(lane))
}
