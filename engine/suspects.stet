// Narrows down where new rings may be, in a jam that's too large to follow one lane at a time.
//
// Following a queue means waiting for memory at each lane, since only that says which lane is next.
// These passes read many lanes at once, on several cores, so they take about as long as a step
// does, whatever the jam's shape and however its lanes are numbered. They needn't be exact, as the
// search in rings.stet has the last word. They only have to leave it a lane of each new ring.
part of rings

// Each part of the town marks the lanes that it waits for in a set of its own.
const parts = 8

// Returns at least the lanes of each ring that isn't stuck. Those are full, have no car park, and
// have a lane like that waiting for them.
fn find_candidates(road: Road, turns: Turns, car_parks: LaneSet, stuck: LaneSet) -> LaneSet {
  proved require road.is_valid()
  claim are_candidates(waits_of(road, turns, car_parks), stuck, result)

  var waiting = LaneSet.new(road.lane_count)
  edit words = waiting.words[..]
  parallel.each_index(district_count(road.lane_count), district => {
    find_waiting(
      road,
      car_parks,
      stuck,
      district * district_blocks,
      edit words.chunk_up_to(district, district_blocks),
    )
  })

  blocks = waiting.words.size
  sets = parallel.filled_by(parts, part => {
    awaited_by(waiting, turns, part * blocks / parts, (part + 1) * blocks / parts)
  })

  var marked = LaneSet.new(road.lane_count)
  for part, set in sets {
    invariant marked.words.size == blocks
      and has_awaited(marked, waiting, turns, 0, 64 * (part * blocks / parts))

    marked.add_all(set)
  }

  spec all_waiting = waiting
  waiting.keep_only(marked)
  proof rings_are_candidates(road, turns, car_parks, stuck, all_waiting, marked, waiting)
  waiting
}

// `waiting` has a word for each block from the `first`.
simd fn find_waiting(
  road: Road,
  car_parks: LaneSet,
  stuck: LaneSet,
  first: Size,
  edit waiting: [u64],
) {
  proved require road.is_valid()
  claim every index, word in waiting { has_waiting(word, first + index, road, car_parks, stuck) }
  claim terminates

  for index, edit word in waiting {
    block = first + index
    word = road.full_lanes_of(block) & ~car_parks.words[block] & ~stuck.words[block]
  }
}

// The lanes that the waiting lanes of these blocks are heading for.
fn awaited_by(waiting: LaneSet, turns: Turns, first: Size, end: Size) -> LaneSet {
  claim result.words.size == waiting.words.size
  claim has_awaited(result, waiting, turns, 64 * first, 64 * end)
  claim terminates

  var marked = LaneSet.new(64 * waiting.words.size)
  for block in first..end {
    headings = turns.headings(block)
    var remaining = waiting.words[block]
    spec var next = 0
    while remaining != 0 {
      invariant every k in 0..64 {
        has_bit(remaining, k) == (k >= next and has_bit(waiting.words[block], k))
      }

      invariant 0 <= next <= 64
        and has_awaited(marked, waiting, turns, 64 * first, 64 * block + next)
      decreases 64 - next

      k = masks.first_set_bit(remaining)
      to = headings.of(k)
      if to / 64 < marked.words.size { marked.add(to) }
      remaining = masks.clear_first_set_bit(remaining)
      spec next = k + 1
    }
  }

  marked
}

const region_blocks = 512
const region_lanes = 64 * region_blocks

// A hop is 64 lanes long on average, so this is hardly ever reached.
const max_hop = 1024

// Returns a lane of each ring of candidates that has one of these starts.
//
// The starts are posts, and so is one lane of each block. A hop leads from each post to the next
// one down its queue, and then a search only has to follow the hops.
fn find_suspects(
  starts: LaneSet,
  candidates: LaneSet,
  turns: Turns,
  lane_count: Size,
  waits: ProofOnly<List<Int>>,
) -> LaneSet {
  proved require waits.size == lane_count, are_headings(waits, turns)
  claim result.words.size == starts.words.size and keeps_rings(waits, candidates, starts, result)

  var passed = copy candidates
  for block, edit word in passed.words {
    word &= ~starts.words[block] & ~(u64(1) << post_of(block))
  }

  hops = parallel.filled_by(lane_count.ceil_div(region_lanes), region => {
    hops_in(region, candidates, passed, turns, lane_count, waits)
  })

  follow_hops(starts, hops, candidates, lane_count, waits)
}

// Returns a lane of each loop that the hops lead to from these starts.
fn follow_hops(
  starts: LaneSet,
  hops: [List<u32>],
  candidates: LaneSet,
  lane_count: Size,
  waits: ProofOnly<List<Int>>,
) -> LaneSet {
  proved require waits.size == lane_count
  proved require every region, own in hops {
    every k, to in own { stays_on_rings(waits, region * region_lanes + k, to) }
  }

  claim result.words.size == starts.words.size and keeps_rings(waits, candidates, starts, result)
  claim terminates

  var found = LaneSet.new(64 * starts.words.size)
  var visited = LaneSet.new(lane_count)
  var path = List<u32>()
  lanes = starts.list()
  for index, start in lanes {
    // A walk that comes to a ring stays on it, until it comes back to a lane that it has visited.
    invariant keeps_rings(waits, candidates, visited, found)
    invariant every done in lanes[..index] {
      done >= lane_count or visited.holds(done) or not candidates.holds(done)
    }

    spec (earlier, found_earlier) = (visited, found)
    path.clear()
    var lane = start
    while lane < lane_count and candidates.has(lane) and not visited.has(lane) {
      invariant is_extended(earlier, path, visited) and (path.first() else lane) == start
      decreases unvisited(visited, lane_count)

      spec before = visited
      visited.add(lane)
      proof visiting_counts(before, visited, lane, lane_count)
      to = hops[lane / region_lanes][lane % region_lanes]
      proof hop_is_taken(waits, path, lane, to)
      path.push(lane)
      lane = to
    }

    if path.has(lane) { found.add(lane) }
    proof hops_are_followed(waits, candidates, path, lane, earlier, visited, found_earlier, found)
  }

  found
}

// This is scattered, so that a street doesn't miss the posts by having regular numbers.
fn post_of(block: Size) -> BitNumber { Int((u64(block) *% 0x9e37_79b9_7f4a_7c15) >> 58) }

// For each lane of a region, one that's further down its queue. A post's is the first that isn't
// `passed`, and any other lane's is just the next.
simd fn hops_in(
  region: Size,
  candidates: LaneSet,
  passed: LaneSet,
  turns: Turns,
  lane_count: Size,
  waits: ProofOnly<List<Int>>,
) -> List<u32> {
  proved require are_headings(waits, turns)
  claim every k, to in result { stays_on_rings(waits, region * region_lanes + k, to) }
  claim terminates

  first = region * region_blocks
  blocks = min(region_blocks, candidates.words.size - first)
  var hops = List.filled(64 * blocks, u32(0)), going = List<u32>()
  for block in 0..blocks {
    invariant every k in 0..64 * block { hops[k] == turns.target(region * region_lanes + k) }

    headings = turns.headings(first + block)
    for k in 0..64 { hops[64 * block + k] = headings.of(k) }
    posts = candidates.words[first + block] & ~passed.words[first + block]
    each_bit(posts, k => going.push(u32(64 * block + k)))
  }

  // The hops all grow together, so that their waits for memory overlap.
  for _ in 0..max_hop {
    // A hop from a lane of a ring ends on that ring, however far it has got.
    invariant every k, to in hops { stays_on_rings(waits, region * region_lanes + k, to) }

    going.retain(post => hops[post] < lane_count and passed.has(hops[post]))
    for post in going { hops[post] = turns.heading(hops[post]) }
  }

  hops
}
