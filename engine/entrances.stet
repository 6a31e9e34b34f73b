// The places where cars come into town, and wait outside while there's no room.
import ./junctions { Junctions }
import ./road { Road }

// Each tick adds `cars` to the credit, and each `ticks` of credit makes a car. That's only worked
// out when it's needed, so `credit` and `waiting` are as they were at the tick `since`.
type Entrance {
  cars: u32 = 0,
  ticks: u32 = 1,
  credit: u32 = 0,
  waiting: Int = 0,
  since: Int = 0,
  last_tick: Int = -1,
}

const no_car = Int.max_value()

// Each tick reads all of `lanes` and `due_ticks`, and few of the entrances.
pub type Entrances {
  entrances: List<Entrance> = [],
  lanes: List<u32> = [],
  due_ticks: List<Int> = [],  // The first step in which each has a car waiting.
  indexes: Map<u32, u32> = Map(),
}

pub fn Entrances.new() -> Entrances { Entrances {} }

pub fn Entrances.set(edit self, lane: Size, cars: u32, ticks: u32, now: Int) {
  require ticks > 0

  index = copy @indexes.get_or_insert(u32(lane), u32(@lanes.size))
  if index == @lanes.size {
    @entrances.push(Entrance {})
    @lanes.push(u32(lane))
    @due_ticks.push(no_car)
  }

  // The credit is what this rate would have left since tick 0. If it started from nothing, a game
  // that set a low rate on every frame would never get a car.
  edit entrance = @entrances[index]
  entrance = Entrance { ..entrance.at(now), cars, ticks, credit: u32(i128(now) * cars % ticks) }
  @due_ticks[index] = entrance.due_tick()
}

pub fn Entrances.waiting(self, lane: Size, now: Int) -> Int {
  index = @indexes.get(u32(lane)) else return 0
  @entrances[index].at(now).waiting
}

// Claims each entrance's lane for the first car there. Returns the number of claims that were
// granted.
pub fn Entrances.make_claims(edit self, edit junctions: Junctions, road: Road, now: Int) -> Int {
  var granted = 0
  for index, lane in @lanes {
    if not ((@due_ticks[index] <= now) & (road.rooms[lane] != 0)) { continue }
    edit entrance = @entrances[index]
    if not junctions.claim_from_outside(road, lane, entrance.last_tick) { continue }
    entrance = entrance.at(now + 1)
    entrance.waiting -= 1
    entrance.last_tick = now
    @due_ticks[index] = entrance.due_tick()
    granted += 1
  }

  granted
}

// The entrance as it would be at a later tick, if no car came in from it.
inline fn Entrance.at(self, now: Int) -> Entrance {
  // Whole periods are taken out first, so that the product fits however long it has been.
  (periods, rest) = ((now - @since) / @ticks, (now - @since) % @ticks)
  credit = u64(@credit) + u64(rest) * u64(@cars)
  waiting = @waiting + periods * @cars + Int(credit / @ticks)
  Entrance { ..self, credit: u32(credit % @ticks), waiting, since: now }
}

fn Entrance.due_tick(self) -> Int {
  if @waiting > 0 { return @since }
  if @cars == 0 { no_car } else { @since + (@ticks - @credit - 1) / @cars }
}
