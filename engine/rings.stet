// Keeps track of the rings among the full lanes.
//
// Each lane's front car is heading for one place, so there's just one path to follow from a lane,
// and no lane is in two rings. Nothing in a ring moves, so a ring can only form at a lane that has
// just filled, and only break where a car is towed. The search starts from those lanes alone.
import ./lane_sets { LaneSet }
import ./road { Road }
import ./turns { Turns }

pub type Rings {
  known: List<List<u32>> = [],  // As of the last update. Each starts at its lowest lane, in order.
  pub changed: LaneSet,         // Each lane that fills has to be added to this, and others may be.
  has_towed: Bool = false,
  // The lanes of the known rings, and some of the full lanes that are stuck behind them. None of
  // these moves before a tow, so a search can stop at one.
  stuck: LaneSet,
}

pub fn Rings.new(lane_count: Size) -> Rings {
  claim result.changed.fits(lane_count)

  Rings { changed: LaneSet.new(lane_count), stuck: LaneSet.new(lane_count) }
}

pub fn Rings.note_towing(edit self, lane: Size) {
  @changed.add(lane)
  @has_towed = @has_towed or @stuck.has(lane)
}

pub fn Rings.update(edit self, road: Road, turns: Turns) {
  if @has_towed {
    @known.retain(ring => not ring.any(lane => @changed.has(lane)))
    @stuck.clear()
    for ring in @known { add_all(edit @stuck, ring) }
    @has_towed = false
  }

  starts = @changed.list()
  if starts.is_empty() { return }
  @changed.clear()
  found = find_rings(starts, road, turns, edit @stuck)
  if found.is_empty() { return }
  for ring in take found { @known.push(starting_at_lowest(ring)) }
  @known.sort_by(ring => ring[0])
}

// Returns what `convert` makes of each ring as things stand, even if an update is due.
pub inline fn Rings.map<T: Owned>(
  self,
  road: Road,
  turns: Turns,
  convert: fn([u32]) -> T,
) -> List<T> {
  if @changed.is_empty() { return @known.map(ring => convert(ring)) }
  var updated = copy self
  updated.update(road, turns)
  updated.known.map(ring => convert(ring))
}

fn starting_at_lowest(take ring: List<u32>) -> List<u32> {
  ring.rotate_left(ring.find_min_by(lane => lane) else panic("a ring has at least one lane"))
  ring
}

// Returns once each ring that one of these lanes is in or leads to, unless it's in `stuck`, with
// its lanes in the order that cars would drive them. Adds to `stuck` the lanes that it finds to be
// so. A heading that isn't a lane's number leads out of town.
fn find_rings(starts: [u32], road: Road, turns: Turns, edit stuck: LaneSet) -> List<List<u32>> {
  claim every ring in result { is_ring(ring, road, turns) }
  claim terminates

  var visited = copy stuck, rings = List<List<u32>>(), path = List<u32>()
  for start in starts {
    invariant every ring in rings { is_ring(ring, road, turns) }

    path.clear()
    var lane = start
    while lane < road.lane_count and not visited.has(lane) and road.is_full(lane) {
      invariant leads_to(path, lane, road, turns)
      decreases unvisited(visited, road.lane_count)

      spec before = visited
      visited.add(lane)
      proof visiting_counts(before, visited, lane, road.lane_count)
      path.push(lane)
      lane = turns.heading(lane)
    }

    // The lanes before that place are stuck behind the ring, but aren't part of it.
    place = path.find(lane)
    if place is some(first) { rings.push(copy path[first..]) }
    if place is not none or lane < road.lane_count and stuck.has(lane) { add_all(edit stuck, path) }
  }

  rings
}

fn add_all(edit set: LaneSet, lanes: [u32]) {
  for lane in lanes { set.add(lane) }
}

spec fn is_ring(ring: [u32], road: Road, turns: Turns) -> Bool {
  ring.size > 0 and leads_to(ring, ring[0], road, turns)
}

// Every lane of the path is full and has its front car heading for the next, and the last for
// `end`.
spec fn leads_to(path: [u32], end: u32, road: Road, turns: Turns) -> Bool {
  every i, lane in path {
    lane < road.lane_count
      and road.is_full(lane)
      and turns.heading(lane) == if i + 1 == path.size { end } else { path[i + 1] }
  }
}

// The number of lanes below `end` that aren't in the set.
spec fn unvisited(visited: LaneSet, end: Size) -> Int {
  claim result >= 0

  if end == 0 {
    0
  } else {
    unvisited(visited, end - 1) + Int(not visited.holds(end - 1))
  }
}

proof fn visiting_counts(before: LaneSet, after: LaneSet, lane: Size, end: Size) {
  require not before.holds(lane)
  require every other in 0..end { after.holds(other) == (other == lane or before.holds(other)) }
  claim unvisited(after, end) == unvisited(before, end) - Int(lane < end)

  if end > 0 { visiting_counts(before, after, lane, end - 1) }
}
