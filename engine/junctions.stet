// Decides which cars cross a junction in a tick.
//
// A car that reaches a green light bids for the lane that it's heading for. Bids are made from
// where the cars were before the tick, and carried out after the road has moved. Cars only move
// forward, so the room that a bid counted on is still free by then, and as each lane is granted to
// one bid, nothing else lands in it.
//
// Of two bids for a lane, the same one wins whichever is made first. So each district settles the
// bids between its own lanes on a core of its own, and the rest are settled afterward.
part proofs/junctions

import masks
import parallel
import ../plan { Plan }
import ./cells
import ./crossings { Crossings }
import ./lane_ends { Landing, Room }
import ./lane_sets {
  LaneSet, block_count, district_blocks, district_count, district_lanes, has_lane,
}
import ./road { Road }
import ./rows { Row, load }
import ./turns { Deal, Headings, Turns }

type Bid { from: u32, to: u32, landing: Landing }

// What a district's cars do in a tick, other than cross into one of its own lanes.
type Outgoing { bids: List<Bid> = [], cars_leaving_town: Int = 0, cars_parking: Int = 0 }

pub type Junctions {
  pub readonly turns: Turns,
  pub readonly crossings: Crossings,
  // The rest are about the latest tick.
  pub departing: LaneSet,           // The lanes whose front cars cross.
  pub landings: List<Landing>,      // For each lane, that of the bid that holds it.
  pub readonly holders: List<u32>,  // For each lane that another lane has bid for, that lane.
  outgoing: List<Outgoing>,
}

pub fn Junctions.new(plan: Plan) -> Junctions {
  claim result.is_valid(plan.lane_count())

  Junctions {
    turns: Turns.new(plan),
    crossings: Crossings.new(plan.lane_count()),
    departing: LaneSet.new(plan.lane_count()),
    landings: List.filled(64 * block_count(plan.lane_count()), u8(0)),
    holders: List.filled(plan.lane_count(), u32(0)),
    outgoing: List.filled(district_count(plan.lane_count()), Outgoing {}),
  }
}

// Gives some lanes other deals. Each lane that makes up the new count has to be among them.
pub fn Junctions.change(edit self, deals: Map<Size, Deal>, lane_count: Size) {
  spec old_count = old @holders.size

  proved require @is_valid(old_count), old_count <= lane_count, @crossings.lane_count == old_count
  proved require every lane in old_count..lane_count { deals.has(lane) }

  claim @is_valid(lane_count) and @crossings.lane_count == lane_count
  claim every lane in 0..old_count { @crossings.total(lane) == (old @crossings).total(lane) }
  claim every lane in 0..lane_count { @turns.target(lane) == (old @turns).target_with(deals, lane) }

  @turns.change(deals, lane_count, proof_only(@holders.size))
  @crossings.grow_to(lane_count)
  @departing.grow_to(lane_count)
  @landings.grow_to(64 * block_count(lane_count), 0)
  @holders.grow_to(lane_count, 0)
  @outgoing.grow_to(district_count(lane_count), Outgoing {})
}

// Lets each car that arrives at a green light bid for the lane that it's heading for. Returns the
// numbers of cars that leave town and that park instead.
pub fn Junctions.make_bids(
  edit self,
  road: Road,
  green: LaneSet,
  car_parks: LaneSet,
) -> (Int, Int) {
  spec scene = Scene { road, turns: old @turns, green, car_parks }

  proved require @is_valid(road.lane_count), road.is_valid()
  claim @is_valid(road.lane_count) and @follows(scene)
  claim @is_fed_by_lanes(scene)
  claim result.0 == scene.leavers(road.lane_count) and result.1 == scene.parkers(road.lane_count)

  // No car crosses on red.
  claim every lane in 0..road.lane_count { green.holds(lane) or not @departing.holds(lane) }

  (turns, crossings) = (@turns, @crossings)
  edit departing = @departing.words[..]
  edit landings = @landings[..]
  edit holders = @holders[..]
  edit outgoing = @outgoing[..]
  parallel.each_index(outgoing.size, district => {
    spec end = min(district * district_lanes, landings.size)

    invariant scene.is_kept_below(book_of(0, departing, landings, holders), end)
    invariant every done in 0..district { scene.is_outgoing(outgoing[done], done, landings.size) }

    spec before = book_of(0, departing, landings, holders)
    bid_in_district(
      district,
      road,
      turns,
      crossings,
      green.words.chunk_up_to(district, district_blocks),
      car_parks.words.chunk_up_to(district, district_blocks),
      edit departing.chunk_up_to(district, district_blocks),
      edit landings.chunk_up_to(district, district_lanes),
      edit holders.chunk_up_to(district, district_lanes),
      edit outgoing[district],
      scene_of(road, turns, green, car_parks),
    )
    proof district_is_kept(scene, before, book_of(0, departing, landings, holders), district)
  })

  totals = settle_far_bids(
    outgoing,
    crossings,
    edit departing,
    edit landings,
    edit holders,
    scene_of(road, turns, green, car_parks),
  )
  proof bids_are_settled(scene, self)
  totals
}

// Settles the bids between districts, and returns the numbers of cars that leave town and park.
inline fn settle_far_bids(
  outgoing: [Outgoing],
  crossings: Crossings,
  edit departing: [u64],
  edit landings: [Landing],
  edit holders: [u32],
  scene: ProofOnly<Scene>,
) -> (Int, Int) {
  spec all = old landings.size

  proved require scene.road.lane_count <= all <= outgoing.size * district_lanes
  proved require every district, each in outgoing { scene.is_outgoing(each, district, all) }
  proved require scene.is_kept_far(book_of(0, departing, landings, holders), 0)
  claim scene.is_kept_far(book_of(0, departing, landings, holders), all)
  claim result.0 == scene.leavers(scene.road.lane_count)
  claim result.1 == scene.parkers(scene.road.lane_count)

  var cars_leaving_town = 0, cars_parking = 0
  for district, each in outgoing {
    spec start = min(district * district_lanes, all)

    invariant cars_leaving_town == scene.leavers(start) and cars_parking == scene.parkers(start)

    spec stop = min(start + district_lanes, all)
    spec var next = start
    for index, bid in each.bids {
      // Each lane is held by one of the bids so far, and the others for it have been withdrawn.
      invariant scene.is_kept_far(book_of(0, departing, landings, holders), next)
      invariant next == after_bids(each.bids, index, start)

      spec before = book_of(0, departing, landings, holders)
      settle(bid, crossings, 0, edit departing, edit landings, edit holders)
      proof far_bid_is_settled(scene, bid, before, book_of(0, departing, landings, holders), next)
      spec next = bid.from + 1
    }

    proof far_lanes_are_skipped(scene, book_of(0, departing, landings, holders), next, stop)
    cars_leaving_town += each.cars_leaving_town
    cars_parking += each.cars_parking
  }

  (cars_leaving_town, cars_parking)
}

// A car that has room in the lane that it's heading for. `from` counts from its district's first
// lane.
type Mover { from: u32 = 0, to: u32 = 0 }

const batch_blocks = 8
const prefetch_blocks = 3

// The lists are the district's parts of the town's.
simd fn bid_in_district(
  district: Size,
  road: Road,
  turns: Turns,
  crossings: Crossings,
  green: [u64],
  car_parks: [u64],
  edit departing: [u64],
  edit landings: [Landing],
  edit holders: [u32],
  edit outgoing: Outgoing,
  scene: ProofOnly<Scene>,
) {
  spec first = district * district_lanes
  spec end = first + 64 * departing.size

  proved require identical(scene.road, road), identical(scene.turns, turns), road.is_valid()
  proved require departing.size <= district_blocks, landings.size == 64 * departing.size
  proved require every k in 0..64 * green.size {
    has_lane(green, k) == scene.green.holds(first + k)
  }

  proved require every k in 0..64 * car_parks.size {
    has_lane(car_parks, k) == scene.car_parks.holds(first + k)
  }

  claim scene.is_kept_near(book_of(first, departing, landings, holders), end, end)
  claim scene.lists_bids(outgoing.bids, first, end)
  claim outgoing.cars_leaving_town == scene.leavers(end) - scene.leavers(first)
  claim outgoing.cars_parking == scene.parkers(end) - scene.parkers(first)

  (first_lane, fronts) = (district * district_lanes, road.fronts(district))
  rooms = road.rooms[..road.lane_count]
  landings.fill(0)
  outgoing.bids.clear()
  (parking, cars_parking) = parkers_in_district(
    district,
    road,
    turns,
    green[..departing.size],
    car_parks[..departing.size],
    scene,
  )

  var movers = [Mover {}; 64 * batch_blocks], cars_leaving_town = 0
  for batch in 0..departing.size.ceil_div(batch_blocks) {
    spec start = min(first + 64 * batch_blocks * batch, end)

    invariant cars_leaving_town == scene.leavers(start) - scene.leavers(first)

    (first_block, end_block) =
      (batch_blocks * batch, min(batch_blocks * (batch + 1), departing.size))
    spec stop = first + 64 * end_block
    var count: Size = 0
    for block in first_block..end_block {
      spec at = first + 64 * block

      // The batch's earlier blocks are noted, but none of its bids is settled yet.
      invariant scene.is_kept_near(book_of(first, departing, landings, holders), at, start)
      invariant cars_leaving_town == scene.leavers(at) - scene.leavers(first)

      town_block = district * district_blocks + block
      headings = turns.headings(town_block)
      turns.prefetch(town_block + prefetch_blocks)
      arrivals = green[block] & arrivals_in(load(fronts, 64 * block), town_block, rooms.size)
      prove every k in 0..64 { has_bit(arrivals, k) == scene.arrives(at + k) } by {
        prove has_lane(green, 64 * block + k) == scene.green.holds(at + k)
      }

      spec before = book_of(first, departing, landings, holders)
      departing[block] = parking[block] | find_movers(
        block,
        arrivals,
        headings,
        rooms,
        edit movers,
        edit count,
        edit cars_leaving_town,
        scene,
        proof_only((first, start)),
      )
      proof block_is_noted(scene, before, departing, block, start)
    }

    spec var next = start
    for index, mover in movers[..count] {
      // Each earlier mover's bid is settled, or listed if it's for another district's lane.
      invariant next == after_movers(movers[..count], index, first, start)
      invariant scene.is_kept_near(book_of(first, departing, landings, holders), stop, next)
      invariant scene.lists_bids(outgoing.bids, first, next)

      landing = lane_ends.landing(fronts[mover.from], rooms[mover.to])
      bid = Bid { from: u32(first_lane + mover.from), to: mover.to, landing }
      spec before = book_of(first, departing, landings, holders)
      proof mover_is_next(scene, movers[..count], first, start, stop, index)
      proof bids_go_on(scene, outgoing.bids, first, next, bid)
      if mover.to / district_lanes == district {
        settle(bid, crossings, first_lane, edit departing, edit landings, edit holders)
        spec after = book_of(first, departing, landings, holders)
        proof near_bid_is_settled(scene, bid, before, after, stop, next)
      } else {
        outgoing.bids.push(bid)
        proof near_lanes_are_skipped(scene, before, stop, next, bid.from + 1)
      }

      spec next = bid.from + 1
    }

    spec settled = book_of(first, departing, landings, holders)
    proof near_lanes_are_skipped(scene, settled, stop, next, stop)
  }

  outgoing.cars_leaving_town = cars_leaving_town
  outgoing.cars_parking = cars_parking
}

// The lanes of a block whose front cars would pass the line.
inline fn arrivals_in(fronts: Row, block: Size, lane_count: Size) -> u64 {
  lane_sets.lanes_of(block, lane_count) & masks.bitmask_x64(k => lane_ends.is_arrival(fronts[k]))
}

// Of a block's cars that arrive at a green light, returns those that leave town or have room, and
// counts or lists them.
inline fn find_movers(
  block: Size,
  arrivals: u64,
  headings: Headings,
  rooms: [Room],
  edit movers: [Mover; 64 * batch_blocks],
  edit count: Size,
  edit cars_leaving_town: Int,
  scene: ProofOnly<Scene>,
  firsts: ProofOnly<(Size, Size)>,  // The district's first lane, and the batch's.
) -> u64 {
  spec at = firsts.0 + 64 * block

  proved require rooms.size == scene.road.lane_count
  proved require every to in 0..rooms.size { rooms[to] == scene.road.room(to) }
  proved require every k in 0..64 {
    has_bit(arrivals, k) == scene.arrives(at + k)
      and headings.target(k) == scene.turns.target(at + k)
  }

  proved require count <= movers.size
  proved require scene.lists_movers(movers[..count], firsts.0, firsts.1, at)
  claim count <= movers.size and scene.lists_movers(movers[..count], firsts.0, firsts.1, at + 64)
  claim cars_leaving_town == old cars_leaving_town + scene.leavers(at + 64) - scene.leavers(at)
  claim every k in 0..64 { has_bit(result, k) == scene.drives_on(at + k) }

  // The proof has to say which bits are left, which `each_bit` would hide.
  var remaining = arrivals, moving: u64 = 0
  spec var next = 0
  while remaining != 0 {
    invariant every k in 0..64 {
      has_bit(remaining, k) == (k >= next and has_bit(arrivals, k))
    }

    invariant every k in 0..64 { has_bit(moving, k) == (k < next and scene.drives_on(at + k)) }

    invariant cars_leaving_town
      == old cars_leaving_town + scene.leavers(at + next) - scene.leavers(at)

    k = masks.first_set_bit(remaining)
    to = headings.of(k)
    proof bits_are_skipped(scene, at, next, k)
    spec listed = movers[..count]
    if to < rooms.size {  // Otherwise it's out_of_town.
      // Whether there's room is hard to predict, so no branch depends on it.
      movers[count] = Mover { from: u32(64 * block + k), to }
      count += Int(rooms[to] != 0)
      moving |= u64(rooms[to] != 0) << k
    } else {
      cars_leaving_town += 1
      moving |= u64(1) << k
    }

    proof movers_go_on(scene, listed, movers[..count], firsts.0, firsts.1, at + next, at + k)
    remaining = masks.clear_first_set_bit(remaining)
    spec next = k + 1
  }

  proof bits_are_skipped(scene, at, next, 64)

  moving
}

// Returns the district's lanes whose front cars park, and their number. Few blocks have a car park,
// so this is kept out of the loop that makes the bids, which it would slow.
simd fn parkers_in_district(
  district: Size,
  road: Road,
  turns: Turns,
  green: [u64],
  car_parks: [u64],
  scene: ProofOnly<Scene>,
) -> ([u64; district_blocks], Int) {
  spec first = district * district_lanes
  spec end = first + 64 * car_parks.size

  proved require identical(scene.road, road), identical(scene.turns, turns), road.is_valid()
  proved require green.size == car_parks.size <= district_blocks
  proved require every k in 0..64 * car_parks.size {
    has_lane(green, k) == scene.green.holds(first + k)
      and has_lane(car_parks, k) == scene.car_parks.holds(first + k)
  }

  claim every block in 0..car_parks.size { scene.are_parkers(result.0[block], first + 64 * block) }
  claim result.1 == scene.parkers(end) - scene.parkers(first)

  var parking = [u64(0); district_blocks], cars_parking = 0
  for block, word in car_parks {
    spec at = first + 64 * block

    // The earlier blocks' cars are found and counted.
    invariant every done in 0..block { scene.are_parkers(parking[done], first + 64 * done) }
    invariant cars_parking == scene.parkers(at) - scene.parkers(first)

    prove every k in 0..64 {
      has_bit(word & green[block], k)
        == (scene.green.holds(at + k) and scene.car_parks.holds(at + k))
    }

    if word & green[block] == 0 {
      proof no_car_parks_between(scene, at, 0, 64)
      continue
    }

    town_block = district * district_blocks + block
    row = load(road.fronts(district), 64 * block)
    arrivals = word & green[block] & arrivals_in(row, town_block, road.lane_count)
    parking[block] = find_parkers(
      arrivals,
      turns.headings(town_block),
      road,
      edit cars_parking,
      scene,
      proof_only(at),
    )
  }

  (parking, cars_parking)
}

// Of a block's cars that arrive at a car park on green, returns those that are heading for a full
// lane, and counts them. They bid for no lane, so no rival can stop them.
inline fn find_parkers(
  arrivals: u64,
  headings: Headings,
  road: Road,
  edit cars_parking: Int,
  scene: ProofOnly<Scene>,
  at: ProofOnly<Size>,  // The block's first lane.
) -> u64 {
  proved require identical(scene.road, road), road.is_valid()
  proved require every k in 0..64 {
    has_bit(arrivals, k) == scene.arrives_at_car_park(at + k)
      and headings.target(k) == scene.turns.target(at + k)
  }

  claim cars_parking == old cars_parking + scene.parkers(at + 64) - scene.parkers(at)
  claim scene.are_parkers(result, at)

  // The proof has to say which bits are left, which `each_bit` would hide.
  var remaining = arrivals, parking: u64 = 0
  spec var next = 0
  while remaining != 0 {
    invariant every k in 0..64 {
      has_bit(remaining, k) == (k >= next and has_bit(arrivals, k))
    }

    invariant every k in 0..64 {
      has_bit(parking, k) == (k < next and scene.goal(at + k) == parks)
    }

    invariant cars_parking == old cars_parking + scene.parkers(at + next) - scene.parkers(at)

    k = masks.first_set_bit(remaining)
    to = headings.of(k)
    proof no_car_parks_between(scene, at, next, k)
    proof parking_shows(scene, at + k)
    if to < road.lane_count and road.is_full(to) {
      cars_parking += 1
      parking |= u64(1) << k
    }

    remaining = masks.clear_first_set_bit(remaining)
    spec next = k + 1
  }

  proof no_car_parks_between(scene, at, next, 64)

  parking
}

// Gives a bid its lane, unless a better one has it, and takes the loser out of `departing`. The
// winner is the one whose lane has gone longer without sending a car, and on a tie, the lower lane.
// The lists start at `first_lane`.
inline fn settle(
  bid: Bid,
  crossings: Crossings,
  first_lane: Size,
  edit departing: [u64],
  edit landings: [Landing],
  edit holders: [u32],
) {
  claim is_settling(
    bid,
    Book {
      first: first_lane,
      departing: old departing,
      landings: old landings,
      holders: old holders,
    },
    Book { first: first_lane, departing, landings, holders },
  )

  to = bid.to - first_lane
  if landings[to] != 0 {
    holder = holders[to]
    wins = (crossings.last_tick(bid.from), bid.from) < (crossings.last_tick(holder), holder)
    loser = (if wins { holder } else { bid.from }) - first_lane
    departing[loser / 64] &= ~(u64(1) << (loser % 64))
    if not wins { return }
  }

  landings[to] = bid.landing
  holders[to] = bid.from
}

// Counts the cars whose bids stand, and chooses where the cars behind them will go.
pub fn Junctions.send_off(edit self, tick: Int) {
  spec lanes = old @holders.size

  proved require @is_valid(lanes), @departing.is_within(lanes)
  claim @is_valid(lanes)
  claim every lane in 0..lanes {
    @departing.holds(lane) or @turns.target(lane) == (old @turns).target(lane)
  }

  claim every lane in 0..@crossings.lane_count {
    @crossings.total(lane) == (old @crossings).total(lane) + Int(@departing.holds(lane))
  }

  @crossings.add(@departing, tick)
  @turns.deal(@departing, proof_only(@holders.size))
}

// The claims are written in these terms.

// All that decides which cars may cross in a tick.
pub spec data Scene { road: Road, turns: Turns, green: LaneSet, car_parks: LaneSet }

inline fn scene_of(
  road: Road,
  turns: Turns,
  green: LaneSet,
  car_parks: LaneSet,
) -> ProofOnly<Scene> {
  proof_only(Scene { road, turns, green, car_parks })
}

// The lane's front car would pass the line, and its light is green.
pub spec fn Scene.arrives(self, lane: Int) -> Bool {
  0 <= lane < @road.lane_count and @green.holds(lane) and @road.front(lane) % 4 != 0
}

spec fn Scene.arrives_at_car_park(self, lane: Int) -> Bool {
  @arrives(lane) and @car_parks.holds(lane)
}

// The lane has a car park, and its front car is heading for a full lane.
pub spec fn Scene.would_park(self, lane: Int) -> Bool {
  opaque

  claim if result { @car_parks.holds(lane) }

  @car_parks.holds(lane) and cells.is_full(@road.lane(@turns.target(lane)))
}

pub const stays = -1
pub const leaves_town = -2
pub const parks = -3

// The lane that a lane's front car bids for, or else one of those three.
pub spec fn Scene.goal(self, lane: Int) -> Int {
  opaque

  claim parks <= result < @road.lane_count
  claim result == stays or @arrives(lane)
  claim result < 0 or result == @turns.target(lane) and @road.room(result) != 0

  if not @arrives(lane) { return stays }
  to = Int(@turns.target(lane))
  if to >= @road.lane_count { return leaves_town }
  if @road.room(to) != 0 { to } else if @would_park(lane) { parks } else { stays }
}

spec fn Scene.drives_on(self, lane: Int) -> Bool { @goal(lane) >= 0 or @goal(lane) == leaves_town }

pub spec fn Scene.offer(self, lane: Int) -> Int {
  lane_ends.landing_for(@road.front(lane), @road.room(@goal(lane)))
}

// The number of cars that leave town from the lanes before `end`.
pub spec fn Scene.leavers(self, end: Int) -> Int {
  decreases end

  if end <= 0 { 0 } else { @leavers(end - 1) + Int(@goal(end - 1) == leaves_town) }
}

// The number of cars that park from the lanes before `end`.
pub spec fn Scene.parkers(self, end: Int) -> Int {
  decreases end
  claim result >= 0

  if end <= 0 { 0 } else { @parkers(end - 1) + Int(@goal(end - 1) == parks) }
}

pub spec fn Junctions.is_valid(self, lane_count: Int) -> Bool {
  @turns.is_valid(lane_count)
    and @departing.fits(lane_count)
    and @landings.size == 64 * @departing.words.size
    and @holders.size == lane_count
    and @outgoing.size == (lane_count + district_lanes - 1) / district_lanes
}

pub spec fn Junctions.landing(self, lane: Int) -> Landing { @landings.get(lane) else 0 }

pub spec fn Junctions.holder(self, lane: Int) -> Int { Int(@holders.get(lane) else 0) }

pub spec fn Junctions.is_fed_by_lane(self, scene: Scene, lane: Int) -> Bool {
  @departing.holds(@holder(lane)) and scene.goal(@holder(lane)) == lane
}

pub spec fn Junctions.is_fed_by_entrance(self, scene: Scene, lane: Int) -> Bool {
  @landing(lane) != 0 and not @is_fed_by_lane(scene, lane)
}

pub spec fn Junctions.is_fed_by_lanes(self, scene: Scene) -> Bool {
  every lane in 0..@landings.size { not @is_fed_by_entrance(scene, lane) }
}

// The number of cars that come in from entrances to the lanes before `end`.
pub spec fn Junctions.entered_before(self, scene: Scene, end: Int) -> Int {
  decreases end

  if end <= 0 {
    0
  } else {
    @entered_before(scene, end - 1) + Int(@is_fed_by_entrance(scene, end - 1))
  }
}

// A car that's leaving town or parking departs, and one that stays doesn't. Some car comes into a
// lane that's bid for, and a car that departs for it is that one.
pub spec fn Junctions.is_departure_right(self, scene: Scene, lane: Int) -> Bool {
  goal = scene.goal(lane)
  if goal < 0 { return @departing.holds(lane) == (goal != stays) }
  @landing(goal) != 0
    and if @departing.holds(lane) {
      @holder(goal) == lane and @landing(goal) == scene.offer(lane)
    }
}

// A car that lands has either departed from a lane, or come in as from an entrance.
pub spec fn Junctions.is_landing_right(self, scene: Scene, lane: Int) -> Bool {
  @landing(lane) == 0
    or @is_fed_by_lane(scene, lane)
    or lane < scene.road.lane_count
      and @landing(lane) == lane_ends.landing_for(lane_ends.entering, scene.road.room(lane))
}

pub spec fn Junctions.follows(self, scene: Scene) -> Bool {
  every lane in 0..@landings.size {
    @is_departure_right(scene, lane) and @is_landing_right(scene, lane)
  }
}
