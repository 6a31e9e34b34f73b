// Why each lane is granted to one bid, and every other bid for it is withdrawn.
//
// Bids are settled in the order of their lanes: first the near ones, which stay in a district,
// and then the far ones. So two cursors tell which have been.
part of junctions

spec data Cursors { near: Int, far: Int = 0 }

// The lists in which bids are settled, for the lanes from `first` on.
spec data Book { first: Int, departing: List<u64>, landings: List<u8>, holders: List<u32> }

spec fn book_of(first: Int, departing: [u64], landings: [u8], holders: [u32]) -> Book {
  Book { first, departing, landings, holders }
}

spec fn Book.end(self) -> Int { @first + @landings.size }

spec fn Book.departs(self, lane: Int) -> Bool { has_lane(@departing, lane - @first) }

spec fn Book.landing(self, lane: Int) -> u8 { @landings.get(lane - @first) else 0 }

spec fn Book.holder(self, lane: Int) -> Int {
  if @holders.get(lane - @first) is some(holder) { holder } else { -1 }
}

spec fn Scene.is_near(self, lane: Int) -> Bool {
  @goal(lane) >= 0 and @goal(lane) / district_lanes == lane / district_lanes
}

spec fn Scene.is_far(self, lane: Int) -> Bool { @goal(lane) >= 0 and not @is_near(lane) }

spec fn Scene.is_settled(self, lane: Int, done: Cursors) -> Bool {
  @goal(lane) >= 0 and lane < if @is_near(lane) { done.near } else { done.far }
}

spec fn Scene.is_source_kept(self, book: Book, done: Cursors, lane: Int) -> Bool {
  goal = @goal(lane)
  if @is_settled(lane, done) {
    book.landing(goal) != 0 and book.departs(lane) == (book.holder(goal) == lane)
  } else {
    book.departs(lane) == (goal != stays)
  }
}

spec fn Scene.is_target_kept(self, book: Book, done: Cursors, lane: Int) -> Bool {
  holder = book.holder(lane)
  book.landing(lane) == 0
    or @is_settled(holder, done) and @goal(holder) == lane and book.landing(lane) == @offer(holder)
}

// The book is right about the bids that are settled, and about the lanes before `noted`.
spec fn Scene.is_kept(self, book: Book, noted: Int, done: Cursors) -> Bool {
  (every lane in book.first..noted { @is_source_kept(book, done, lane) })
    and every lane in book.first..book.end() { @is_target_kept(book, done, lane) }
}

// That's so of a district's book, whose near bids are settled for the lanes before `next`.
spec fn Scene.is_kept_near(self, book: Book, noted: Int, next: Int) -> Bool {
  @is_kept(book, noted, Cursors { near: next })
}

// That's so of the town's book, in which only the far bids from `next` on are left to settle.
spec fn Scene.is_kept_far(self, book: Book, next: Int) -> Bool {
  @is_kept(book, book.end(), Cursors { near: book.end(), far: next })
}

// The districts before `end` have settled their near bids.
spec fn Scene.is_kept_below(self, book: Book, end: Int) -> Bool {
  done = Cursors { near: end }
  every lane in 0..end {
    @is_source_kept(book, done, lane) and @is_target_kept(book, done, lane)
  }
}

spec fn Scene.is_bid(self, bid: Bid) -> Bool {
  bid.to == @goal(bid.from) and bid.landing == @offer(bid.from)
}

// The word has a bit for each car that parks, from the block whose first lane is `at`.
spec fn Scene.are_parkers(self, word: u64, at: Int) -> Bool {
  every k in 0..64 { has_bit(word, k) == (@goal(at + k) == parks) }
}

spec fn after_movers(movers: [Mover], count: Int, first: Int, start: Int) -> Int {
  if 0 < count <= movers.size { first + movers[count - 1].from + 1 } else { start }
}

// These are all of the cars that bid for a lane, from the lanes in `start..end`, in order.
spec fn Scene.lists_movers(self, movers: [Mover], first: Int, start: Int, end: Int) -> Bool {
  (every i, mover in movers {
    lane = first + mover.from
    start <= after_movers(movers, i, first, start) <= lane < end
      and mover.to == @goal(lane)
      and every skipped in after_movers(movers, i, first, start)..lane { @goal(skipped) < 0 }
  })
    and start <= end
    and every skipped in after_movers(movers, movers.size, first, start)..end { @goal(skipped) < 0 }
}

spec fn after_bids(bids: [Bid], count: Int, start: Int) -> Int {
  if 0 < count <= bids.size { bids[count - 1].from + 1 } else { start }
}

// These are all of the far bids from the lanes in `start..end`, in order.
spec fn Scene.lists_bids(self, bids: [Bid], start: Int, end: Int) -> Bool {
  (every i, bid in bids {
    after_bids(bids, i, start) <= bid.from < end
      and @is_bid(bid)
      and @is_far(bid.from)
      and every skipped in after_bids(bids, i, start)..bid.from { not @is_far(skipped) }
  }) and every skipped in after_bids(bids, bids.size, start)..end { not @is_far(skipped) }
}

spec fn Scene.is_outgoing(self, outgoing: Outgoing, district: Int, lanes: Int) -> Bool {
  start = district * district_lanes
  end = min(start + district_lanes, lanes)
  @lists_bids(outgoing.bids, start, end)
    and outgoing.cars_leaving_town == @leavers(end) - @leavers(start)
    and outgoing.cars_parking == @parkers(end) - @parkers(start)
}

// What `settle` does, whichever bid wins.
spec fn is_settling(bid: Bid, before: Book, after: Book) -> Bool {
  is_contested = before.landing(bid.to) != 0
  holder = before.holder(bid.to)
  wins = after.holder(bid.to) == bid.from
  loser = if not is_contested { -1 } else if wins { holder } else { bid.from }
  landing = if wins { bid.landing } else { before.landing(bid.to) }
  after.first == before.first
    and after.end() == before.end()
    and before.first <= bid.to < before.end()
    and (wins or is_contested and after.holder(bid.to) == holder)
    and (is_contested and holder == bid.from or after.landing(bid.to) == landing)
    and every lane in before.first..before.end() {
      after.departs(lane) == (before.departs(lane) and lane != loser)
        and if lane != bid.to {
          after.landing(lane) == before.landing(lane) and after.holder(lane) == before.holder(lane)
        }
    }
}

proof fn bits_are_skipped(scene: Scene, at: Int, from: Int, to: Int) {
  require at >= 0, 0 <= from <= to, every k in from..to { not scene.arrives(at + k) }
  claim every lane in at + from..at + to { not scene.arrives(lane) }

  claim scene.leavers(at + to) == scene.leavers(at + from)
}

proof fn no_car_parks_between(scene: Scene, at: Int, from: Int, to: Int) {
  require at >= 0, 0 <= from <= to, every k in from..to { not scene.arrives_at_car_park(at + k) }
  claim every lane in at + from..at + to { scene.goal(lane) != parks }

  claim scene.parkers(at + to) == scene.parkers(at + from)
}

// A full lane has no room, so a car that would park has no other way to go.
pub proof fn parking_shows(scene: Scene, lane: Int) {
  spec to = Int(scene.turns.target(lane))

  require scene.road.is_valid()

  claim (scene.goal(lane) == parks)
    == (scene.arrives(lane)
      and scene.car_parks.holds(lane)
      and to < scene.road.lane_count
      and cells.is_full(scene.road.lane(to)))

  if to < scene.road.lane_count {
    road.ends_show(scene.road, to)
    cells.fullness_shows(scene.road.lane(to))
  }
}

proof fn movers_go_on(
  scene: Scene,
  before: [Mover],
  after: [Mover],
  first: Int,
  start: Int,
  next: Int,
  lane: Int,
) {
  require scene.lists_movers(before, first, start, next), next <= lane
  require every skipped in next..lane { not scene.arrives(skipped) }
  require after.size == before.size + Int(scene.goal(lane) >= 0)
  require every i in 0..before.size { after[i] == before[i] }
  require scene.goal(lane) < 0
    or first + after[before.size].from == lane and after[before.size].to == scene.goal(lane)
  claim scene.lists_movers(after, first, start, lane + 1)
}

proof fn mover_is_next(
  scene: Scene,
  movers: [Mover],
  first: Int,
  start: Int,
  end: Int,
  index: Int,
) {
  spec next = after_movers(movers, index, first, start)
  spec lane = first + movers[index].from

  require scene.lists_movers(movers, first, start, end), 0 <= index < movers.size

  claim start <= next <= lane < end and movers[index].to == scene.goal(lane)
  claim every skipped in next..lane { scene.goal(skipped) < 0 }
}

proof fn bids_go_on(scene: Scene, bids: [Bid], start: Int, next: Int, bid: Bid) {
  require scene.lists_bids(bids, start, next), start <= next <= bid.from, scene.is_bid(bid)
  require every skipped in next..bid.from { scene.goal(skipped) < 0 }
  claim scene.lists_bids(
    if scene.is_far(bid.from) { bids + [bid] } else { bids },
    start,
    bid.from + 1,
  )
}

proof fn block_is_noted(scene: Scene, before: Book, departing: [u64], block: Int, next: Int) {
  spec at = before.first + 64 * block

  require scene.is_kept_near(before, at, next), next <= at
  require 0 <= block < departing.size,
    departing == before.departing.with_item_at(block, departing[block])
  require every k in 0..64 {
    has_bit(departing[block], k) == (scene.goal(at + k) != stays)
  }

  claim scene.is_kept_near(Book { ..before, departing }, at + 64, next)
}

proof fn near_lanes_are_skipped(scene: Scene, book: Book, noted: Int, from: Int, to: Int) {
  require scene.is_kept_near(book, noted, from), from <= to
  require every lane in from..to { not scene.is_near(lane) }
  claim scene.is_kept_near(book, noted, to)
}

proof fn far_lanes_are_skipped(scene: Scene, book: Book, from: Int, to: Int) {
  require scene.is_kept_far(book, from), from <= to
  require every lane in from..to { not scene.is_far(lane) }
  claim scene.is_kept_far(book, to)
}

proof fn bid_is_settled(
  scene: Scene,
  bid: Bid,
  before: Book,
  after: Book,
  noted: Int,
  done: Cursors,
  next: Cursors,
) {
  require scene.is_kept(before, noted, done), is_settling(bid, before, after), scene.is_bid(bid)
  require before.first <= bid.from < noted <= before.end(),
    before.first >= 0,
    not scene.is_settled(bid.from, done)
  require every lane in 0..scene.road.lane_count {
    scene.is_settled(lane, next) == (lane == bid.from or scene.is_settled(lane, done))
  }

  claim scene.is_kept(after, noted, next)

  prove bid.landing != 0
}

proof fn near_bid_is_settled(
  scene: Scene,
  bid: Bid,
  before: Book,
  after: Book,
  noted: Int,
  next: Int,
) {
  require scene.is_kept_near(before, noted, next), is_settling(bid, before, after)
  require scene.is_bid(bid), scene.is_near(bid.from)
  require 0 <= before.first <= next <= bid.from < noted <= before.end()
  require every lane in next..bid.from { not scene.is_near(lane) }
  claim scene.is_kept_near(after, noted, bid.from + 1)

  done = Cursors { near: bid.from }
  bid_is_settled(scene, bid, before, after, noted, done, Cursors { near: bid.from + 1 })
}

proof fn far_bid_is_settled(scene: Scene, bid: Bid, before: Book, after: Book, next: Int) {
  require scene.is_kept_far(before, next), is_settling(bid, before, after)
  require scene.is_bid(bid), scene.is_far(bid.from)
  require before.first == 0, next <= bid.from < before.end()
  require every lane in next..bid.from { not scene.is_far(lane) }
  claim scene.is_kept_far(after, bid.from + 1)

  done = Cursors { near: before.end(), far: bid.from }
  bid_is_settled(scene, bid, before, after, before.end(), done, Cursors {
    ..done,
    far: bid.from + 1,
  })
}

spec fn Book.district(self, district: Int) -> Book {
  require 0
    <= district * district_lanes
    <= min(@holders.size, min(@landings.size, 64 * @departing.size))

  first = district * district_lanes
  Book {
    first,
    departing: @departing[first / 64..min(first / 64 + district_blocks, @departing.size)],
    landings: @landings[first..min(first + district_lanes, @landings.size)],
    holders: @holders[first..min(first + district_lanes, @holders.size)],
  }
}

proof fn district_is_kept(scene: Scene, before: Book, after: Book, district: Int) {
  spec start = district * district_lanes
  spec end = min(start + district_lanes, after.landings.size)

  require before.first == 0, after.first == 0, after.landings.size == 64 * after.departing.size
  require 0 <= start <= min(after.holders.size, after.landings.size),
    scene.is_kept_below(before, start)
  require every lane in 0..start {
    after.departs(lane) == before.departs(lane)
      and after.landing(lane) == before.landing(lane)
      and after.holder(lane) == before.holder(lane)
  }

  require scene.is_kept(after.district(district), end, Cursors { near: end })

  claim scene.is_kept_below(after, end)

  own = after.district(district)
  prove every lane in start..end {
    own.departs(lane) == after.departs(lane)
      and own.landing(lane) == after.landing(lane)
      and own.holder(lane) == after.holder(lane)
  }
}

proof fn bids_are_settled(scene: Scene, junctions: Junctions) {
  spec all = junctions.landings.size
  spec done = Cursors { near: all, far: all }
  spec book = Book {
    first: 0,
    departing: junctions.departing.words,
    landings: junctions.landings,
    holders: junctions.holders,
  }

  require scene.is_kept(book, all, done), scene.road.lane_count <= all

  claim junctions.follows(scene)
  claim junctions.is_fed_by_lanes(scene)
}
