// Decides which cars cross a junction in a tick.
//
// Claims are made from where the cars were before the tick, and carried out after the road has
// moved. Cars only move forward, so the room that a claim counted on is still free by then, and as
// each lane is granted to one claim, nothing else lands in it.
import masks
import cpu/simd512
import ../plan { Plan, out_of_town }
import ./crossings { Crossings }
import ./lane_ends { Landing }
import ./lane_sets { LaneSet, block_count, district_blocks, each_bit }
import ./road { Road }
import ./rows { load }
import ./turns { Turns }

pub type Junctions {
  pub readonly turns: Turns,
  pub readonly crossings: Crossings,
  pub readonly departing: LaneSet,       // The lanes whose claims stand.
  pub readonly landings: List<Landing>,  // For each lane, that of the claim that holds it.
  // For each lane that expects a car in this tick, the lane that it comes from.
  holders: List<u32>,
}

pub fn Junctions.new(plan: Plan) -> Junctions {
  Junctions {
    turns: Turns.new(plan),
    crossings: Crossings.new(plan.lane_count()),
    departing: LaneSet.new(plan.lane_count()),
    landings: List.filled(64 * block_count(plan.lane_count()), u8(0)),
    holders: List.filled(plan.lane_count(), u32(0)),
  }
}

// Lets each car that arrives at a green light claim the lane that it's heading for. Returns the
// number of cars that leave town instead.
pub simd fn Junctions.make_claims(edit self, road: Road, green: LaneSet) -> Int {
  simd512.enable()
  @departing.clear()
  @landings.fill(0)
  var left = 0
  for block, green_lanes in green.words {
    fronts = load(road.fronts(block / district_blocks), 64 * (block % district_blocks))
    arrivals = green_lanes & masks.bitmask_x64(k => lane_ends.is_arrival(fronts[k]))
    var departing: u64 = 0
    each_bit(arrivals, i => {
      lane = 64 * block + i
      to = @turns.heading(lane)
      if to == out_of_town {
        departing |= u64(1) << i
        left += 1
        return
      }

      if @landings[to] != 0 {
        @departing.words[block] |= replace(edit departing, 0)
        if not @displace(to, @crossings.last_tick(lane)) { return }
      }

      // With no room, nobody has claimed the lane, and this changes nothing that's read.
      landing = lane_ends.landing(fronts[i], road.rooms[to])
      @landings[to] = landing
      @holders[to] = u32(lane)
      departing |= u64(landing != 0) << i
    })

    @departing.words[block] |= departing
  }

  left
}

// Claims a lane's first cell for a car from outside, and returns whether it was granted. This must
// come after make_claims, and only once for each lane, so that no later claim can take its place.
pub fn Junctions.claim_from_outside(edit self, road: Road, lane: Size, last_tick: Int) -> Bool {
  room = road.rooms[lane]
  if room == 0 or @landings[lane] != 0 and not @displace(lane, last_tick) { return false }
  @landings[lane] = lane_ends.landing(lane_ends.entering, room)
  true
}

// Withdraws the claim that holds a lane if a later one beats it, and returns whether it did. The
// winner is the one whose source has gone longer without sending a car, and on a tie, the first.
inline fn Junctions.displace(edit self, lane: Size, last_tick: Int) -> Bool {
  holder = @holders[lane]
  if last_tick >= @crossings.last_tick(holder) { return false }
  @departing.set(holder, false)
  true
}

// Counts the cars whose claims stand, and chooses where the cars behind them will go.
pub simd fn Junctions.send_off(edit self, tick: Int) {
  simd512.enable()
  @crossings.begin_tick(tick)
  for block, lanes in @departing.words {
    if lanes == 0 { continue }
    @turns.deal(block, lanes)
    @crossings.add(block, lanes, tick)
  }
}
