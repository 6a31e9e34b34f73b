// Decides which cars cross a junction in a tick, and carries them over.
//
// Claims are made from where the cars were before the tick, and carried out after the road has
// moved. Cars only move forward, so the room that a claim counted on is still free by then, and as
// each lane is granted to one claim, nothing else lands in it.
import ../plan { Lane }
import ./rings { Rings }
import ./road { Arrival, Road }
import ./turns { Turns, out_of_town }

// A car's move from a lane or from out of town. It ends in `cell` of the lane `to`.
// `last_tick` is when its lane or its entrance last sent a car.
type Claim { from: u32, to: u32, cell: u8, speed: u8, last_tick: Int }

// The best claim so far on each lane that has one.
type Claims {
  granted: List<Claim> = [],
  numbers: List<u32>,  // For each lane, 1 + the index of the claim on it, or 0 for none.
}

// What has crossed a lane's stop line.
type Record { flow: Int = 0, last_tick: Int = -1 }

pub type Junctions {
  pub readonly turns: Turns,
  records: List<Record>,
  // The rest are empty between ticks, and are kept only so that a tick needn't allocate.
  arrivals: List<Arrival> = [],
  claims: Claims,
  departing: List<u32> = [],  // The lanes that lose a car. Before `cross`, it has only the exits.
}

pub fn Junctions.new(lanes: [Lane]) -> Junctions {
  Junctions {
    turns: Turns.new(lanes),
    records: List.filled(lanes.size, Record {}),
    claims: Claims { numbers: List.filled(lanes.size, u32(0)) },
  }
}

// The number of cars that have crossed a lane's stop line.
pub fn Junctions.flow(self, lane: Size) -> Int { @records[lane].flow }

// Lets each arriving car claim the lane that it's heading for.
pub fn Junctions.make_claims(edit self, edit road: Road) {
  road.find_arrivals(edit @arrivals)
  for arrival in @arrivals {
    to = @turns.headings[arrival.lane]
    if to == out_of_town {
      @departing.push(arrival.lane)
      continue
    }

    cells_beyond = u8(min(Int(arrival.wanted_speed - arrival.gap), road.room(to)))
    if cells_beyond == 0 { continue }
    _ = @claims.offer(Claim {
      from: arrival.lane,
      to,
      cell: cells_beyond - 1,
      speed: arrival.gap + cells_beyond,
      last_tick: @records[arrival.lane].last_tick,
    })
  }

  @arrivals.clear()
}

// Claims a lane's first cell for a car from outside, and returns whether it was granted. This must
// come after make_claims, and only once for each lane, so that no later claim can take its place.
pub fn Junctions.claim_from_outside(edit self, road: Road, lane: Size, last_tick: Int) -> Bool {
  road.room(lane) > 0
    and @claims.offer(Claim { from: out_of_town, to: u32(lane), cell: 0, speed: 1, last_tick })
}

// Returns whether a claim now holds its lane. Of two claims on one lane, the winner is the one
// whose source has gone longer without sending a car, and on a tie, the one that was made first.
inline fn Claims.offer(edit self, bid: Claim) -> Bool {
  if @numbers[bid.to] == 0 {
    @granted.push(bid)
    @numbers[bid.to] = u32(@granted.size)
    return true
  }

  edit rival = @granted[@numbers[bid.to] - 1]
  if bid.last_tick >= rival.last_tick { return false }
  rival = bid
  true
}

// Carries out the claims, once the road has brought their cars to their lines. Returns the number
// of cars that left town.
pub fn Junctions.cross(edit self, edit road: Road, edit rings: Rings, tick: Int) -> Int {
  left = @departing.size
  for granted in @claims.granted {
    road.put_car(road.position(granted.to, granted.cell), granted.speed)
    if granted.cell == 0 { rings.note_filling(granted.to) }
    @claims.numbers[granted.to] = 0
    if granted.from != out_of_town { @departing.push(granted.from) }
  }

  for lane in @departing {
    road.take_car(road.front(lane))
    @records[lane] = Record { flow: @records[lane].flow + 1, last_tick: tick }
  }

  @turns.deal_each(@departing)
  @claims.granted.clear()
  @departing.clear()
  left
}
