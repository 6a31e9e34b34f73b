// Narrows down where new rings may be, in a jam that's too large to follow one lane at a time.
//
// Following a queue means waiting for memory at each lane, since only that says which lane is next.
// These passes read many lanes at once, on several cores, so they take about as long as a step
// does, whatever the jam's shape and however its lanes are numbered. They needn't be exact, as the
// search in rings.stet has the last word. They only have to leave it a lane of each new ring.
import parallel
import ./lane_sets { LaneSet, district_blocks, each_bit }
import ./road { Road }
import ./turns { Turns }

// Each part of the town marks lanes in a set of its own.
const parts = 8

// Returns at least the lanes of each ring that isn't stuck. Those are full, have no car park, and
// have a lane like that waiting for them.
pub fn candidates(road: Road, turns: Turns, car_parks: LaneSet, stuck: LaneSet) -> LaneSet {
  var waiting = LaneSet.new(road.lane_count)
  waiting.words.parallel_chunks(district_blocks, (first, edit words) => {
    find_waiting(road, car_parks, stuck, first, edit words)
  })

  blocks = waiting.words.size
  awaited = parallel.fold(
    parts,
    parts,
    LaneSet.new(road.lane_count),
    (edit set, part) => add_awaited(
      edit set,
      waiting,
      turns,
      part * blocks / parts,
      (part + 1) * blocks / parts,
    ),
    (edit set, take other) => set.add_all(other),
  )

  waiting.keep_only(awaited)
  waiting
}

simd fn find_waiting(
  road: Road,
  car_parks: LaneSet,
  stuck: LaneSet,
  first: Size,
  edit waiting: [u64],
) {
  for index, edit word in waiting {
    block = first + index
    word = road.full_lanes_of(block) & ~car_parks.words[block] & ~stuck.words[block]
  }
}

fn add_awaited(edit awaited: LaneSet, waiting: LaneSet, turns: Turns, first: Size, end: Size) {
  for block in first..end {
    headings = turns.headings(block)
    each_bit(waiting.words[block], k => {
      to = headings.of(k)
      if to / 64 < awaited.words.size { awaited.add(to) }
    })
  }
}

const region_blocks = 512
const region_lanes = 64 * region_blocks

// A hop is 64 lanes long on average, so this is hardly ever reached.
const max_hop = 1024

// Returns a lane of each ring of candidates that has one of these starts.
//
// The starts are posts, and so is one lane of each block. A hop leads from each post to the next
// one down its queue, and then a search only has to follow the hops.
pub fn on_rings(starts: LaneSet, candidates: LaneSet, turns: Turns, lane_count: Size) -> LaneSet {
  var passed = copy candidates
  for block, edit word in passed.words {
    word &= ~starts.words[block] & ~(u64(1) << post_of(block))
  }

  hops = parallel.filled_by(lane_count.ceil_div(region_lanes), region => {
    hops_in(region, candidates, passed, turns, lane_count)
  })

  var found = LaneSet.new(lane_count), unvisited = copy candidates, path = List<u32>()
  for start in starts.list() {
    path.clear()
    var lane = start
    while lane < lane_count and unvisited.has(lane) {
      unvisited.set(lane, false)
      path.push(lane)
      lane = hops[lane / region_lanes][lane % region_lanes]
    }

    if path.has(lane) { found.add(lane) }
  }

  found
}

// This is scattered, so that a street doesn't miss the posts by having regular numbers.
fn post_of(block: Size) -> lane_sets.BitNumber { Int((u64(block) *% 0x9e37_79b9_7f4a_7c15) >> 58) }

// For each lane of a region, one that's further down its queue. A post's is the first that isn't
// `passed`, and any other lane's is just the next.
simd fn hops_in(
  region: Size,
  candidates: LaneSet,
  passed: LaneSet,
  turns: Turns,
  lane_count: Size,
) -> List<u32> {
  first = region * region_blocks
  blocks = min(region_blocks, candidates.words.size - first)
  var hops = List.filled(64 * blocks, u32(0)), going = List<u32>()
  for block in 0..blocks {
    headings = turns.headings(first + block)
    edit own = hops.chunk(block, 64)
    for k in 0..64 { own[k] = headings.of(k) }
    posts = candidates.words[first + block] & ~passed.words[first + block]
    each_bit(posts, k => going.push(u32(64 * block + k)))
  }

  // The hops all grow together, so that their waits for memory overlap.
  for _ in 0..max_hop {
    going.retain(post => hops[post] < lane_count and passed.has(hops[post]))
    for post in going { hops[post] = turns.heading(hops[post]) }
  }

  hops
}
