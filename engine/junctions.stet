// Decides which cars cross a junction in a tick.
//
// Claims are made from where the cars were before the tick, and carried out after the road has
// moved. Cars only move forward, so the room that a claim counted on is still free by then, and as
// each lane is granted to one claim, nothing else lands in it.
//
// Of two claims on a lane, the same one wins whichever is made first. So each district settles the
// claims between its own lanes on a core of its own, and the rest are settled afterward.
import masks
import parallel
import ../plan { Plan, out_of_town }
import ./crossings { Crossings }
import ./lane_ends { Landing }
import ./lane_sets {
  LaneSet, block_count, district_blocks, district_count, district_lanes, each_bit,
}
import ./road { Road }
import ./rows { load }
import ./turns { Turns }

type Claim { from: u32, to: u32, landing: Landing }

// What a district's cars do in a tick, other than cross into one of its own lanes.
type Outgoing { claims: List<Claim> = [], cars_leaving_town: Int = 0 }

pub type Junctions {
  pub readonly turns: Turns,
  pub readonly crossings: Crossings,
  // The rest are about the latest tick.
  pub departing: LaneSet,           // The lanes whose front cars cross.
  pub landings: List<Landing>,      // For each lane, that of the claim that holds it.
  pub readonly holders: List<u32>,  // For each lane that another lane has claimed, that lane.
  outgoing: List<Outgoing>,
}

pub fn Junctions.new(plan: Plan) -> Junctions {
  Junctions {
    turns: Turns.new(plan),
    crossings: Crossings.new(plan.lane_count()),
    departing: LaneSet.new(plan.lane_count()),
    landings: List.filled(64 * block_count(plan.lane_count()), u8(0)),
    holders: List.filled(plan.lane_count(), u32(0)),
    outgoing: List.filled(district_count(plan.lane_count()), Outgoing {}),
  }
}

// Lets each car that arrives at a green light claim the lane that it's heading for. Returns the
// number of cars that leave town instead.
pub fn Junctions.make_claims(edit self, road: Road, green: LaneSet) -> Int {
  (turns, crossings) = (@turns, @crossings)
  edit departing = @departing.words[..]
  edit landings = @landings[..]
  edit holders = @holders[..]
  edit outgoing = @outgoing[..]
  parallel.each_index(outgoing.size, district => {
    claim_in_district(
      district,
      road,
      turns,
      crossings,
      green.words.chunk_up_to(district, district_blocks),
      edit departing.chunk_up_to(district, district_blocks),
      edit landings.chunk_up_to(district, district_lanes),
      edit holders.chunk_up_to(district, district_lanes),
      edit outgoing[district],
    )
  })

  for each in outgoing {
    for bid in each.claims {
      settle(bid, crossings, 0, edit departing, edit landings, edit holders)
    }
  }

  outgoing.sum(each => each.cars_leaving_town)
}

// A car that has room in the lane that it's heading for. `from` counts from its district's first
// lane.
type Mover { from: u32 = 0, to: u32 = 0 }

const batch_blocks = 8
const prefetch_blocks = 3

// The lists are the district's parts of the town's.
simd fn claim_in_district(
  district: Size,
  road: Road,
  turns: Turns,
  crossings: Crossings,
  green: [u64],
  edit departing: [u64],
  edit landings: [Landing],
  edit holders: [u32],
  edit outgoing: Outgoing,
) {
  (first_lane, fronts, rooms) = (district * district_lanes, road.fronts(district), road.rooms)
  landings.fill(0)
  outgoing.claims.clear()

  var movers = [Mover {}; 64 * batch_blocks], cars_leaving_town = 0
  for first_block in 0..green.size by batch_blocks {
    // Whether there's room is hard to predict, so no branch depends on it.
    var count: Size = 0
    for block in first_block..min(first_block + batch_blocks, green.size) {
      row = load(fronts, 64 * block)
      headings = turns.headings(district * district_blocks + block)
      turns.prefetch(district * district_blocks + block + prefetch_blocks)
      var moving: u64 = 0
      each_bit(green[block] & masks.bitmask_x64(k => lane_ends.is_arrival(row[k])), k => {
        to = headings.of(k)
        if to < rooms.size {  // Otherwise it's out_of_town.
          movers[count] = Mover { from: u32(64 * block + k), to }
          count += Int(rooms[to] != 0)
          moving |= u64(rooms[to] != 0) << k
        } else {
          cars_leaving_town += 1
          moving |= u64(1) << k
        }
      })

      departing[block] = moving
    }

    for mover in movers[..count] {
      landing = lane_ends.landing(fronts[mover.from], rooms[mover.to])
      bid = Claim { from: u32(first_lane + mover.from), to: mover.to, landing }
      if mover.to / district_lanes == district {
        settle(bid, crossings, first_lane, edit departing, edit landings, edit holders)
      } else {
        outgoing.claims.push(bid)
      }
    }
  }

  outgoing.cars_leaving_town = cars_leaving_town
}

// Gives a claim its lane, unless a better one has it, and takes the loser out of `departing`. The
// winner is the one whose lane has gone longer without sending a car, and on a tie, the lower lane.
// The lists start at `first_lane`.
inline fn settle(
  bid: Claim,
  crossings: Crossings,
  first_lane: Size,
  edit departing: [u64],
  edit landings: [Landing],
  edit holders: [u32],
) {
  to = bid.to - first_lane
  if landings[to] != 0 {
    holder = holders[to]
    wins = (crossings.last_tick(bid.from), bid.from) < (crossings.last_tick(holder), holder)
    loser = (if wins { holder } else { bid.from }) - first_lane
    departing[loser / 64] &= ~(u64(1) << (loser % 64))
    if not wins { return }
  }

  landings[to] = bid.landing
  holders[to] = bid.from
}

// Counts the cars whose claims stand, and chooses where the cars behind them will go.
pub fn Junctions.send_off(edit self, tick: Int) {
  @crossings.add(@departing, tick)
  @turns.deal(@departing, proof_only(@holders.size))
}
