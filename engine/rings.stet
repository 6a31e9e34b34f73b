// Finds the rings among the full lanes.
//
// Each lane's front car is heading for one place, so there's just one path to follow from a lane,
// and no lane is in two rings.

// Returns each ring once, with its lanes in the order that cars would drive them. A heading that
// isn't a lane's number leads out of town.
pub fn find_rings(full_lanes: [u32], headings: [u32]) -> List<List<u32>> {
  claim every ring in result { is_ring(ring, full_lanes, headings) }
  claim terminates

  var is_unvisited = List.filled(headings.size, false)
  for lane in full_lanes { is_unvisited[lane] = true }

  var rings = List<List<u32>>(), path = List<u32>()
  for start in full_lanes {
    invariant marks_only(is_unvisited, full_lanes)

    path.clear()
    var lane = start
    while lane < headings.size and is_unvisited[lane] {
      invariant leads_to(path, lane, full_lanes, headings)
      decreases is_unvisited.count(is_marked => is_marked)

      is_unvisited[lane] = false
      path.push(lane)
      lane = headings[lane]
    }

    // The lanes before that place are stuck behind the ring, but aren't part of it.
    if path.find(lane) is some(place) { rings.push(copy path[place..]) }
  }

  rings
}

spec fn is_ring(ring: [u32], full_lanes: [u32], headings: [u32]) -> Bool {
  ring.size > 0 and leads_to(ring, ring[0], full_lanes, headings)
}

// Every lane of the path is full and has its front car heading for the next, and the last for
// `end`.
spec fn leads_to(path: [u32], end: u32, full_lanes: [u32], headings: [u32]) -> Bool {
  every i, lane in path {
    full_lanes.has(lane)
      and lane < headings.size
      and headings[lane] == if i + 1 == path.size { end } else { path[i + 1] }
  }
}

spec fn marks_only(is_marked: [Bool], lanes: [u32]) -> Bool {
  every lane: u32 {
    if lane < is_marked.size and is_marked[lane] { lanes.has(lane) }
  }
}
