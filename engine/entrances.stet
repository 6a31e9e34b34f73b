// The places where cars come into town, and wait outside while there's no room.
import parallel
import ./crossings { Crossings }
import ./junctions { Junctions }
import ./lane_ends { Landing, Room }
import ./lane_sets { district_count, district_lanes }
import ./road { Road }

// Each tick adds `cars` to the credit, and each `ticks` of credit makes a car. That's only worked
// out when it's needed, so `credit` and `waiting` are as they were at the tick `since`.
type Entrance {
  cars: u32 = 0,
  ticks: u32 = 1,
  credit: u32 = 0,
  waiting: Int = 0,
  since: Int = 0,
  last_tick: Int = -1,
}

const no_car = Int.max_value()

// Each tick reads all of `lanes` and `due_ticks`, and few of the entrances.
type District {
  entrances: List<Entrance> = [],
  lanes: List<u32> = [],
  due_ticks: List<Int> = [],  // The first step in which each has a car waiting.
  // These are about the latest tick.
  admitted: Int = 0,
  beaten_lanes: List<u32> = [],
}

// `indexes` has each lane's place in its district's lists.
pub type Entrances { districts: List<District>, indexes: Map<u32, u32> = Map() }

pub fn Entrances.new(lane_count: Size) -> Entrances {
  Entrances { districts: List.filled(district_count(lane_count), District {}) }
}

pub fn Entrances.set(edit self, lane: Size, cars: u32, ticks: u32, now: Int) {
  require ticks > 0

  edit district = @districts[lane / district_lanes]
  index = copy @indexes.get_or_insert(u32(lane), u32(district.lanes.size))
  if index == district.lanes.size {
    district.entrances.push(Entrance {})
    district.lanes.push(u32(lane))
    district.due_ticks.push(no_car)
  }

  // The credit is what this rate would have left since tick 0. If it started from nothing, a game
  // that set a low rate on every frame would never get a car.
  edit entrance = district.entrances[index]
  entrance = Entrance { ..entrance.at(now), cars, ticks, credit: u32(i128(now) * cars % ticks) }
  district.due_ticks[index] = entrance.due_tick()
}

pub fn Entrances.waiting(self, lane: Size, now: Int) -> Int {
  index = @indexes.get(u32(lane)) else return 0
  @districts[lane / district_lanes].entrances[index].at(now).waiting
}

// Claims each entrance's lane for the first car there, and returns the number of claims that were
// granted. This must come after the lanes' own claims, so that none can take the place of one of
// these.
pub fn Entrances.make_claims(edit self, edit junctions: Junctions, road: Road, now: Int) -> Int {
  if @indexes.is_empty() { return 0 }
  (holders, crossings) = (junctions.holders, junctions.crossings)
  edit districts = @districts[..]
  edit landings = junctions.landings[..]
  parallel.each_index(districts.size, index => {
    districts[index].make_claims(
      road.rooms,
      holders,
      crossings,
      edit landings.chunk_up_to(index, district_lanes),
      now,
    )
  })

  for district in districts {
    for lane in district.beaten_lanes { junctions.departing.set(lane, false) }
  }

  districts.sum(district => district.admitted)
}

// `landings` is the district's part of the town's.
fn District.make_claims(
  edit self,
  rooms: [Room],
  holders: [u32],
  crossings: Crossings,
  edit landings: [Landing],
  now: Int,
) {
  @admitted = 0
  @beaten_lanes.clear()
  for index, lane in @lanes {
    if not ((@due_ticks[index] <= now) & (rooms[lane] != 0)) { continue }
    edit entrance = @entrances[index]
    edit landing = landings[lane % district_lanes]
    if landing != 0 {
      // An entrance beats a lane only by having gone longer without sending a car.
      if entrance.last_tick >= crossings.last_tick(holders[lane]) { continue }
      @beaten_lanes.push(holders[lane])
    }

    landing = lane_ends.landing(lane_ends.entering, rooms[lane])
    entrance = entrance.at(now + 1)
    entrance.waiting -= 1
    entrance.last_tick = now
    @due_ticks[index] = entrance.due_tick()
    @admitted += 1
  }
}

// The entrance as it would be at a later tick, if no car came in from it.
inline fn Entrance.at(self, now: Int) -> Entrance {
  // Whole periods are taken out first, so that the product fits however long it has been.
  (periods, rest) = ((now - @since) / @ticks, (now - @since) % @ticks)
  credit = u64(@credit) + u64(rest) * u64(@cars)
  waiting = @waiting + periods * @cars + Int(credit / @ticks)
  Entrance { ..self, credit: u32(credit % @ticks), waiting, since: now }
}

fn Entrance.due_tick(self) -> Int {
  if @waiting > 0 { return @since }
  if @cars == 0 { no_car } else { @since + (@ticks - @credit - 1) / @cars }
}
