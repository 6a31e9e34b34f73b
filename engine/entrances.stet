// The places where cars come into town, and wait outside while there's no room.
part proofs/entrances, proofs/rates

import parallel
import ./crossings { Crossings }
import ./junctions { Junctions, Scene }
import ./lane_ends { Landing, Room }
import ./lane_sets { district_count, district_lanes }
import ./road { Road }

// Each tick adds `cars` to the credit, and each `ticks` of credit makes a car. That's only worked
// out when it's needed, so `credit` and `waiting` are as they were at the tick `since`.
//
// A change of rate seldom leaves a whole number of credits, so `grains` has what's over. A step
// needn't look at them, as it only adds whole credits.
type Entrance {
  cars: u32,
  ticks: u32,
  credit: u32 = 0,
  grains: u32 = 0,
  waiting: Int = 0,
  since: Int,
  last_tick: Int = -1,
  history: ProofOnly<History> = proof_only(History {}),
}
  claim @credit < @ticks and @history.is_near(@total(), @ticks)
  // The cars that have come are the sum of the rates, rounded down. Each change of rate may have
  // added less than a billionth of a car to it.
  claim @history.is_rounded_to(@history.admitted + @waiting)

// A credit is at most a car, so a grain is less than a billionth of one.
const grains_per_credit = 1 << 32

const no_car = Int.max_value()

// Each tick reads all of `lanes` and `due_ticks`, and few of the entrances.
type District {
  entrances: List<Entrance> = [],
  lanes: List<u32> = [],
  due_ticks: List<Int> = [],  // The first step in which each has a car waiting.
  // These are about the latest tick.
  admitted: Int = 0,
  beaten_lanes: List<u32> = [],
  entered: ProofOnly<List<Bool>> = proof_only([]),  // For each of its lanes, whether a car came in.
}

// `indexes` has each lane's place in its district's lists.
pub type Entrances { districts: List<District>, indexes: Map<u32, u32> = Map() }

pub fn Entrances.new(lane_count: Size) -> Entrances {
  claim result.is_valid(lane_count)

  Entrances { districts: List.filled(district_count(lane_count), District {}) }
}

// Follows a change to the streets, which has removed these lanes and leaves that many.
pub fn Entrances.change(edit self, removed: [Size], lane_count: Size) {
  claim every count in 0..=lane_count {
    if (old self).is_valid(count) { @is_valid(lane_count) }
  }

  @districts.grow_to(district_count(lane_count), District {})
  for lane in removed { @remove(lane) }
}

pub fn Entrances.set(edit self, lane: Size, cars: u32, ticks: u32, now: Int) {
  require ticks > 0, now >= 0
  claim every lane_count: Size {
    if (old self).is_valid(lane_count) and lane < lane_count { @is_valid(lane_count) }
  }

  edit district = @districts[lane / district_lanes]
  index = copy @indexes.get_or_insert(u32(lane), u32(district.lanes.size))
  if index == district.lanes.size {
    district.entrances.push(Entrance { cars, ticks, since: now })
    district.lanes.push(u32(lane))
    district.due_ticks.push(no_car)
  }

  edit entrance = district.entrances[index]
  entrance = entrance.at(now).with_rate(cars, ticks)
  district.due_ticks[index] = entrance.due_tick()
}

// Takes away a lane's entrance, if it has one, with the cars that are waiting there.
fn Entrances.remove(edit self, lane: Size) {
  claim every lane_count: Size {
    if (old self).is_valid(lane_count) { @is_valid(lane_count) }
  }

  index = @indexes.swap_remove(u32(lane)) else return
  edit district = @districts[lane / district_lanes]
  district.entrances.swap_remove(index)
  district.lanes.swap_remove(index)
  district.due_ticks.swap_remove(index)
  if district.lanes.get(index) is some(moved) { @indexes[moved] = index }
}

pub fn Entrances.waiting(self, lane: Size, now: Int) -> Int {
  index = @indexes.get(u32(lane)) else return 0
  @districts[lane / district_lanes].entrances[index].at(now).waiting
}

// Bids for each entrance's lane on behalf of the first car there, and returns the number of bids
// that were granted. This must come after the lanes' own bids, so that none can take the place of
// one of these.
pub fn Entrances.make_bids(
  edit self,
  edit junctions: Junctions,
  road: Road,
  now: Int,
  scene: ProofOnly<Scene>,
) -> Int {
  spec lanes = road.lane_count

  proved require @is_valid(lanes), junctions.is_valid(lanes), identical(scene.road, road)
  proved require junctions.follows(scene), junctions.is_fed_by_lanes(scene)
  claim @is_valid(lanes) and junctions.is_valid(lanes) and junctions.follows(scene)
  claim result == junctions.entered_before(scene, junctions.landings.size)

  if @indexes.is_empty() { return 0 }
  spec before = junctions
  granted = landings_of(junctions)
  (holders, crossings) = (junctions.holders, junctions.crossings)
  edit districts = @districts[..]
  edit landings = junctions.landings[..]
  parallel.each_index(districts.size, index => {
    invariant every lane in index * district_lanes..landings.size {
      landings[lane] == before.landings[lane]
    }

    invariant every done in 0..index {
      districts[done].has_admitted(done * district_lanes, road.rooms, holders, before.landings)
    }

    invariant every lane in 0..min(index * district_lanes, landings.size) {
      landings[lane]
        == if has_entered(districts, lane) {
          entry(road.rooms, lane)
        } else {
          before.landings[lane]
        }
    }

    districts[index].make_bids(
      index * district_lanes,
      road.rooms,
      holders,
      crossings,
      edit landings.chunk_up_to(index, district_lanes),
      now,
      granted,
    )
  })

  for index, district in districts {
    // The cars that lost to the earlier districts' entrances stay at their lines.
    invariant every lane in 0..before.landings.size {
      junctions.departing.holds(lane)
        == (before.departing.holds(lane) and not is_beaten(districts, index, lane))
    }

    for done, beaten in district.beaten_lanes {
      invariant every lane in 0..before.landings.size {
        junctions.departing.holds(lane)
          == (before.departing.holds(lane)
            and not is_beaten(districts, index, lane)
            and not is_listed(district.beaten_lanes, done, lane))
      }

      junctions.departing.set(beaten, false)
    }
  }

  proof {
    entrances_follow(before, junctions, scene, districts)
    districts_are_counted(junctions, scene, districts, districts.size)
  }

  districts.sum(district => district.admitted)
}

inline fn landings_of(junctions: Junctions) -> ProofOnly<List<Landing>> {
  proof_only(junctions.landings)
}

// `landings` is the district's part of the town's.
fn District.make_bids(
  edit self,
  first_lane: Size,
  rooms: [Room],
  holders: [u32],
  crossings: Crossings,
  edit landings: [Landing],
  now: Int,
  granted: ProofOnly<List<Landing>>,  // The town's landings, as the lanes' bids left them.
) {
  proved require @has_lanes(first_lane, holders.size)
  proved require landings.size == min(district_lanes, granted.size - first_lane)
  proved require every k in 0..landings.size { landings[k] == granted[first_lane + k] }
  claim @has_admitted(first_lane, rooms, holders, granted)
  claim every k in 0..landings.size {
    landings[k] == if @entered[k] { entry(rooms, first_lane + k) } else { granted[first_lane + k] }
  }

  @admitted = 0
  @beaten_lanes.clear()
  @entered = proof_only(List.filled(landings.size, false))
  for index, lane in @lanes {
    invariant @has_admitted(first_lane, rooms, holders, granted)
    invariant every k in 0..landings.size {
      landings[k]
        == if @entered[k] { entry(rooms, first_lane + k) } else { granted[first_lane + k] }
    }

    invariant every later in index..@lanes.size { @entered.get(@lanes[later] - first_lane) != true }

    if not ((@due_ticks[index] <= now) & (rooms[lane] != 0)) { continue }
    edit entrance = @entrances[index]
    edit landing = landings[lane - first_lane]
    if landing != 0 {
      // An entrance beats a lane only by having gone longer without sending a car.
      if entrance.last_tick >= crossings.last_tick(holders[lane]) { continue }
      @beaten_lanes.push(holders[lane])
    }

    landing = lane_ends.landing(lane_ends.entering, rooms[lane])
    entrance = entrance.at(now + 1).after_admitting(now)
    @due_ticks[index] = entrance.due_tick()
    @admitted += 1
    @entered = proof_only(@entered.with_item_at(lane - first_lane, true))
  }
}

// The entrance as it would be at a later tick, if no car came in from it.
inline fn Entrance.at(self, now: Int) -> Entrance {
  claim result.waiting == @waiting_at(now) and result.since == now
  claim (result.cars, result.ticks, result.last_tick) == (@cars, @ticks, @last_tick)

  // Whole periods are taken out first, so that the product fits however long it has been.
  (periods, rest) = ((now - @since) / @ticks, (now - @since) % @ticks)
  credit = u64(@credit) + u64(rest) * u64(@cars)
  waiting = @waiting + periods * @cars + Int(credit / @ticks)
  spec history = @history.after_steps(now - @since, @cars, @ticks)
  proof steps_stay_near(self, now - @since, waiting, credit % @ticks)
  Entrance {
    ..self,
    credit: u32(credit % @ticks),
    waiting,
    since: now,
    history: proof_only(history),
  }
}

inline fn Entrance.after_admitting(self, now: Int) -> Entrance {
  spec history = History { ..@history, admitted: @history.admitted + 1 }
  Entrance { ..self, waiting: @waiting - 1, last_tick: now, history: proof_only(history) }
}

// The entrance with another rate, and its part of a car in that rate's credits.
fn Entrance.with_rate(self, cars: u32, ticks: u32) -> Entrance {
  require ticks > 0
  claim (result.waiting, result.since, result.last_tick) == (@waiting, @since, @last_tick)
  claim result.cars * ticks == cars * result.ticks

  // The same rate changes nothing, even if it's written as 2 in 14 for 1 in 7.
  claim if cars * @ticks == @cars * ticks { identical(result, self) }

  if u64(cars) * @ticks == u64(@cars) * ticks { return self }

  // The part counts as being just short of its next grain. So it's never rounded down, and never up
  // to a whole car, which only a step may bring.
  next_grain = i128(@credit) * grains_per_credit + @grains + 1
  all_grains = (next_grain * ticks - 1) / @ticks
  (credit, grains) = (all_grains / grains_per_credit, all_grains % grains_per_credit)
  spec history = History { ..@history, changes: @history.changes + 1 }
  proof change_stays_near(self, ticks, credit, grains)
  Entrance {
    ..self,
    cars,
    ticks,
    credit: u32(credit),
    grains: u32(grains),
    history: proof_only(history),
  }
}

fn Entrance.due_tick(self) -> Int {
  // It's the first step by the end of which a car is waiting.
  claim if @waiting > 0 { result == @since }
  claim if @waiting == 0 and @cars > 0 { @waiting_at(result) == 0 and @waiting_at(result + 1) > 0 }

  if @waiting > 0 { return @since }
  if @cars == 0 { no_car } else { @since + (@ticks - @credit - 1) / @cars }
}

spec fn Entrance.waiting_at(self, now: Int) -> Int {
  @waiting + (@credit + (now - @since) * @cars).floor_div(@ticks)
}

// The exact sum of an entrance's rates over the steps so far, and what else has happened to it.
spec data History { numerator: Int = 0, denominator: Int = 1, changes: Int = 0, admitted: Int = 0 }

spec fn History.after_steps(self, steps: Int, cars: Int, ticks: Int) -> History {
  numerator = @numerator * ticks + steps * cars * @denominator
  History { ..self, numerator, denominator: @denominator * ticks }
}

// This says that sum - 1 < cars <= sum + changes / 1,000,000,001, without dividing.
spec fn History.is_rounded_to(self, cars: Int) -> Bool {
  excess = cars * @denominator - @numerator
  -@denominator < excess and excess * 1_000_000_001 <= @changes * @denominator
}

// Each entrance is listed once, in the district of its lane.
pub spec fn Entrances.is_valid(self, lane_count: Int) -> Bool {
  @districts.size == (lane_count + district_lanes - 1) / district_lanes
    and (every number, district in @districts {
      every index, lane in district.lanes {
        lane < lane_count
          and lane / district_lanes == number
          and @indexes.get(lane) is some(place)
          and place == index
      }
    })
    and every lane, index in @indexes {
      @districts.get(lane / district_lanes) is some(district) and district.lanes.get(index) == lane
    }
}
