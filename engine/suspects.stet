// Narrows down where new rings may be, in a jam that's too large to follow one lane at a time.
//
// Following a queue means waiting for memory at each lane, since only that says which lane is next.
// These passes read many lanes at once, on several cores, so they take about as long as a step
// does, whatever the jam's shape and however its lanes are numbered. They needn't be exact, as the
// search in rings.stet has the last word. They only have to leave it a lane of each new ring.
part of rings

// The cores share a town in this many parts. More would each have fewer reads to overlap.
const parts = 8

// Returns at least the lanes of each ring that isn't stuck. Those are full, have no car park, and
// have a lane like that waiting for them.
fn find_candidates(road: Road, turns: Turns, car_parks: LaneSet, stuck: LaneSet) -> LaneSet {
  proved require road.is_valid()
  claim are_candidates(waits_of(road, turns, car_parks), stuck, result)

  var waiting = LaneSet.new(road.lane_count)
  edit words = waiting.words[..]
  parallel.each_index(district_count(road.lane_count), district => {
    find_waiting(
      road,
      car_parks,
      stuck,
      district * district_blocks,
      edit words.chunk_up_to(district, district_blocks),
    )
  })

  blocks = waiting.words.size
  sets = parallel.filled_by(parts, part => {
    awaited_by(waiting, turns, part * blocks / parts, (part + 1) * blocks / parts)
  })

  var marked = LaneSet.new(road.lane_count)
  for part, set in sets {
    invariant marked.words.size == blocks
      and has_awaited(marked, waiting, turns, 0, 64 * (part * blocks / parts))

    marked.add_all(set)
  }

  spec all_waiting = waiting
  waiting.keep_only(marked)
  proof rings_are_candidates(road, turns, car_parks, stuck, all_waiting, marked, waiting)
  waiting
}

// `waiting` has a word for each block from the `first`.
simd fn find_waiting(
  road: Road,
  car_parks: LaneSet,
  stuck: LaneSet,
  first: Size,
  edit waiting: [u64],
) {
  proved require road.is_valid()
  claim every index, word in waiting { has_waiting(word, first + index, road, car_parks, stuck) }
  claim terminates

  for index, edit word in waiting {
    block = first + index
    word = road.full_lanes_of(block) & ~car_parks.words[block] & ~stuck.words[block]
  }
}

// The lanes that the waiting lanes of these blocks are heading for.
fn awaited_by(waiting: LaneSet, turns: Turns, first: Size, end: Size) -> LaneSet {
  claim result.words.size == waiting.words.size
  claim has_awaited(result, waiting, turns, 64 * first, 64 * end)
  claim terminates

  var marked = LaneSet.new(64 * waiting.words.size)
  for block in first..end {
    headings = turns.headings(block)

    // The proof has to say which bits are left, which `each_bit` would hide.
    var remaining = waiting.words[block]
    spec var next = 0
    while remaining != 0 {
      invariant every k in 0..64 {
        has_bit(remaining, k) == (k >= next and has_bit(waiting.words[block], k))
      }

      invariant 0 <= next <= 64
        and has_awaited(marked, waiting, turns, 64 * first, 64 * block + next)
      decreases 64 - next

      k = masks.first_set_bit(remaining)
      to = headings.of(k)
      if to / 64 < marked.words.size { marked.add(to) }
      remaining = masks.clear_first_set_bit(remaining)
      spec next = k + 1
    }
  }

  marked
}

// For each lane of a block, one that's further down its queue.
type Leads = [u32; 64]

// From a post to a lane that's further down its queue.
type Hop { from: u32, to: u32 }

// A hop is 64 lanes long on average, so this is hardly ever reached.
const max_hop = 1024

// Returns a lane of each ring of candidates that has one of these starts.
//
// The starts are posts, and so is one lane of each block. A hop leads from each post to the next
// one down its queue, and then a search only has to follow the hops.
fn find_suspects(
  starts: LaneSet,
  candidates: LaneSet,
  turns: Turns,
  lane_count: Size,
  waits: ProofOnly<List<Int>>,
) -> LaneSet {
  proved require waits.size == lane_count, are_headings(waits, turns)
  claim result.words.size == starts.words.size and keeps_rings(waits, candidates, starts, result)

  var passed = copy candidates
  for block, edit word in passed.words {
    word &= ~starts.words[block] & ~(u64(1) << post_of(block))
  }

  // A heading takes several reads to find, and a lead only one.
  blocks = candidates.words.size
  var leads = parallel.filled_by(blocks, block => leads_of(turns, block))
  all_hops = parallel.filled_by(parts, part => {
    hops_from(part * blocks / parts, (part + 1) * blocks / parts, candidates, passed, leads, waits)
  })

  for hops in all_hops {
    invariant are_leads(waits, leads)

    for hop in hops {
      invariant are_leads(waits, leads)

      leads[hop.from / 64][hop.from % 64] = hop.to
    }
  }

  follow_leads(starts, leads, candidates, lane_count, waits)
}

inline fn leads_of(turns: Turns, block: Size) -> Leads {
  claim every k in 0..64 { result[k] == turns.target(64 * block + k) }

  headings = turns.headings(block)
  var leads = [u32(0); 64]
  for k in 0..64 { leads[k] = headings.of(k) }
  leads
}

// Returns a lane of each loop that the leads come to from these starts.
fn follow_leads(
  starts: LaneSet,
  leads: [Leads],
  candidates: LaneSet,
  lane_count: Size,
  waits: ProofOnly<List<Int>>,
) -> LaneSet {
  proved require waits.size == lane_count, are_leads(waits, leads)
  claim result.words.size == starts.words.size and keeps_rings(waits, candidates, starts, result)
  claim terminates

  var found = LaneSet.new(64 * starts.words.size)
  var visited = LaneSet.new(lane_count)
  var path = List<u32>()
  lanes = starts.list()
  for index, start in lanes {
    // A walk that comes to a ring stays on it, until it comes back to a lane that it has visited.
    invariant keeps_rings(waits, candidates, visited, found)
    invariant every done in lanes[..index] {
      done >= lane_count or visited.holds(done) or not candidates.holds(done)
    }

    spec (earlier, found_earlier) = (visited, found)
    path.clear()
    var lane = start
    while lane < lane_count and candidates.has(lane) and not visited.has(lane) {
      invariant is_extended(earlier, path, visited) and (path.first() else lane) == start
      decreases unvisited(visited, lane_count)

      spec before = visited
      visited.add(lane)
      proof visiting_counts(before, visited, lane, lane_count)
      to = leads[lane / 64][lane % 64]
      proof hop_is_taken(waits, path, lane, to)
      path.push(lane)
      lane = to
    }

    if path.has(lane) { found.add(lane) }
    proof hops_are_followed(waits, candidates, path, lane, earlier, visited, found_earlier, found)
  }

  found
}

// This is scattered, so that a street doesn't miss the posts by having regular numbers.
fn post_of(block: Size) -> BitNumber { Int((u64(block) *% 0x9e37_79b9_7f4a_7c15) >> 58) }

// The hop from each post of these blocks to the first lane after it that isn't `passed`.
fn hops_from(
  first: Size,
  end: Size,
  candidates: LaneSet,
  passed: LaneSet,
  leads: [Leads],
  waits: ProofOnly<List<Int>>,
) -> List<Hop> {
  proved require are_leads(waits, leads)
  claim are_hops(waits, result)
  claim terminates

  var hops = List<Hop>()
  for block in first..end {
    posts = candidates.words[block] & ~passed.words[block]
    each_bit(posts, k => hops.push(Hop { from: u32(64 * block + k), to: leads[block][k] }))
  }

  // The hops all grow together, so that their waits for memory overlap.
  var going = List.filled_by(hops.size, index => index)
  for _ in 0..max_hop {
    // A hop from a lane of a ring ends on that ring, however far it has got.
    invariant are_hops(waits, hops)

    going.retain(index => hops[index].to / 64 < leads.size and passed.has(hops[index].to))
    for index in going {
      edit hop = hops[index]
      hop.to = leads[hop.to / 64][hop.to % 64]
    }
  }

  hops
}
