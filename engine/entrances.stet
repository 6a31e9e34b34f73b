// The places where cars come into town, and wait outside while there's no room.
import ./junctions { Junctions }
import ./road { Road }

// Each tick adds `cars` to the credit, and each `ticks` of credit makes a car.
type Entrance {
  cars: u32 = 0,
  ticks: u32 = 1,
  credit: Int = 0,
  waiting: Int = 0,
  last_tick: Int = -1,
}

pub type Entrances { by_lane: Map<Int, Entrance> }

pub fn Entrances.new() -> Entrances { Entrances { by_lane: Map() } }

pub fn Entrances.set(edit self, lane: Size, cars: u32, ticks: u32, now: Int) {
  require ticks > 0

  edit entrance = @by_lane.get_or_insert(lane, Entrance {})
  entrance.cars = cars
  entrance.ticks = ticks

  // The credit is what this rate would have left since tick 0. If it started from nothing, a game
  // that set a low rate on every frame would never get a car.
  entrance.credit = Int(i128(now) * cars % ticks)
}

pub fn Entrances.waiting(self, lane: Size) -> Int { @by_lane.get(lane)?.waiting else 0 }

// Brings this tick's cars to each entrance, and claims its lane for the first car there. Returns
// the number of claims that were granted.
pub fn Entrances.make_claims(
  edit self,
  edit junctions: Junctions,
  edit road: Road,
  now: Int,
) -> Int {
  var granted = 0
  for lane, edit entrance in @by_lane {
    entrance.credit += entrance.cars
    if entrance.credit >= entrance.ticks {
      entrance.waiting += entrance.credit / entrance.ticks
      entrance.credit %= entrance.ticks
    }

    if entrance.waiting > 0 and junctions.claim_from_outside(edit road, lane, entrance.last_tick) {
      entrance.waiting -= 1
      entrance.last_tick = now
      granted += 1
    }
  }

  granted
}
