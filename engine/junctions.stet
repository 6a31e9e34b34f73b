// Decides which cars cross a junction in a tick, and carries them over.
//
// Claims are made from where the cars were before the tick, and carried out after the road has
// moved. Cars only move forward, so the room that a claim counted on is still free by then, and as
// each lane is granted to one claim, nothing else lands in it.
import ../plan { Lane }
import ./road { Arrival, Road }
import ./turns { Turns, out_of_town }

// A car's move over a stop line. It ends in `cell` of the lane `to`.
type Claim { from: u32, to: u32, cell: u8, speed: u8 }

// What has crossed a lane's stop line.
type Record { flow: Int = 0, last_tick: Int = -1 }

pub type Junctions {
  turns: Turns,
  records: List<Record>,
  // The rest are empty between ticks, and are kept only so that a tick needn't allocate.
  arrivals: List<Arrival> = [],
  claims: List<Claim> = [],
  leaving: List<u32> = [],
  claim_numbers: List<u32>,  // For each lane, 1 + the index of the claim on it, or 0 for none.
}

pub fn Junctions.new(lanes: [Lane]) -> Junctions {
  Junctions {
    turns: Turns.new(lanes),
    records: List.filled(lanes.size, Record {}),
    claim_numbers: List.filled(lanes.size, u32(0)),
  }
}

// The number of cars that have crossed a lane's stop line.
pub fn Junctions.flow(self, lane: Size) -> Int { @records[lane].flow }

// Lets each arriving car claim the lane that it's heading for. Where several want the same one,
// the lane that has gone longest without sending a car wins, and the first of them on a tie.
pub fn Junctions.make_claims(edit self, edit road: Road) {
  road.find_arrivals(edit @arrivals)
  for arrival in @arrivals {
    to = @turns.headings[arrival.lane]
    if to == out_of_town {
      @leaving.push(arrival.lane)
      continue
    }

    cells_beyond = u8(min(Int(arrival.wanted_speed - arrival.gap), road.room(to)))
    if cells_beyond == 0 { continue }
    bid = Claim {
      from: arrival.lane,
      to,
      cell: cells_beyond - 1,
      speed: arrival.gap + cells_beyond,
    }

    if @claim_numbers[to] == 0 {
      @claims.push(bid)
      @claim_numbers[to] = u32(@claims.size)
    } else {
      edit rival = @claims[@claim_numbers[to] - 1]
      if @records[bid.from].last_tick < @records[rival.from].last_tick { rival = bid }
    }
  }

  @arrivals.clear()
}

// Carries out the claims, once the road has brought their cars to their lines. Returns the number
// of cars that left town.
pub fn Junctions.cross(edit self, edit road: Road, tick: Int) -> Int {
  for index in 0..@claims.size {
    granted = @claims[index]
    @depart(edit road, granted.from, tick)
    road.put_car(road.position(granted.to, granted.cell), granted.speed)
    @claim_numbers[granted.to] = 0
  }

  left = @leaving.size
  for index in 0..left { @depart(edit road, @leaving[index], tick) }
  @claims.clear()
  @leaving.clear()
  left
}

inline fn Junctions.depart(edit self, edit road: Road, lane: Size, tick: Int) {
  road.take_car(road.front(lane))
  @records[lane] = Record { flow: @records[lane].flow + 1, last_tick: tick }
  @turns.deal(lane)
}
