// Works out how a change would leave the roads, without touching the town.
//
// All that can refuse a change happens here. What's left is an end result, which each part of the
// town then takes up in one go, however many edits led to it.
part proofs/draft

import ../change { Change, Edit }
import ../plan { out_of_town }
import ../problem { JunctionId, LaneId, Problem }
import ../streets { Streets }
import ./approaches { Approaches }
import ./cells as rules
import ./road { Road }
import ./turns { Deal, Turn, Turns }

// Some of the cells of a lane, as it was before the change.
type Stretch { lane: Size, start: Size, end: Size }

// A lane that the change touches.
type Lane {
  turns: List<Turn> = [],
  // These two are of the town's lane that it is, or is part of. New road has neither.
  stretch: Stretch? = none,
  deal: Deal = Deal.new([]),
  next_part: u32? = none,  // The lane that a split has put after it.
}

pub type Draft { pub readonly streets: Streets, lanes: Map<Size, Lane> = Map() }

// The rest are the town's, from before the change.
pub fn Draft.new(change: Change, streets: Streets, turns: Turns, approaches: Approaches) -> Draft
    fails Problem {
  claim if succeeds {
    result.is_of(streets)
      and result.cuts_only(change.edits, streets)
      and every lane in 0..streets.lane_count() {
        change.alters(lane) or result.keeps_heading(lane, turns)
      }
  }

  var draft = Draft { streets: streets.with_room_for(change.edits.size) }
  for each in change.edits {
    invariant draft.is_of(streets) and draft.cuts_only(change.edits, streets)
    invariant every lane in 0..streets.lane_count() {
      change.alters(lane) or not draft.lanes.has(lane)
    }

    draft.add(each, turns, proof_only(streets))
  }

  draft.drop_lost_turns(streets, turns, approaches)
  if draft.dead_end() is some(lane) { fail Problem.dead_end(LaneId(lane)) }
  draft
}

fn Draft.add(edit self, each: Edit, turns: Turns, before: ProofOnly<Streets>) fails Problem {
  proved require @is_of(before)
  claim if succeeds { @is_of(before) }
  claim if succeeds {
    every lane in 0..@streets.lane_count() {
      (each.cuts(lane)
          or lane >= (old @streets).lane_count()
          or @length(lane) == (old self).length(lane))
        and (each.removes(lane) or not @has_removed(lane) or (old self).has_removed(lane))
        and (each.alters(lane)
          or lane >= before.lane_count()
          or @lanes.has(lane) == (old @lanes).has(lane))
    }
  }

  match each {
    :add_junction(junction) => @add_junction(junction)
    :add_lane(lane, from, to, length) => @add_lane(lane, from, to, length)
    :set_turns(lane, given) => @set_turns(lane, given, turns)
    :split_lane(rest, lane, at, length) => @split_lane(rest, lane, at, length, turns)
    :remove_lane(lane) => @remove_lane(lane, turns)
  }
}

fn Draft.add_junction(edit self, id: JunctionId) fails Problem {
  if @streets.add_junction() != id { fail Problem.out_of_date }
}

fn Draft.add_lane(edit self, id: LaneId, from: JunctionId, to: JunctionId, cells: Int)
    fails Problem {
  if @streets.add_lane(from, to, cells) != id { fail Problem.out_of_date }
  @lanes[Int(id)] = Lane {}
}

// This has to come before any edit to a lane's length.
fn Draft.touch(edit self, lane: Size, before: Turns) -> edit Lane {
  length = @streets.lengths[lane]
  @lanes.get_or_insert_by(lane, () => {
    deal = before.deal_of(lane)
    Lane { stretch: Stretch { lane, start: 0, end: length }, turns: deal.list(), deal }
  })
}

fn Draft.set_turns(edit self, id: LaneId, given: [change.Turn], before: Turns) fails Problem {
  lane = @streets.index(id)
  var turns = List<Turn>()
  for turn in given {
    match turn {
      :into(to, share) => {
        @streets.check_turn(id, to)
        turns.push(Turn { to: u32(Int(to)), share })
      }
      :exit(share) => turns.push(Turn { to: out_of_town, share })
    }
  }

  turns.retain(turn => turn.share > 0)
  @touch(lane, before).turns = turns
}

fn Draft.split_lane(edit self, rest: LaneId, id: LaneId, at: JunctionId, cells: Int, before: Turns)
    fails Problem {
  lane = @streets.index(id)
  whole = copy @touch(lane, before)
  if @streets.split_lane(id, at, cells) != rest { fail Problem.out_of_date }

  next_part = u32(Int(rest))
  @lanes[lane] = Lane {
    turns: [Turn { to: next_part, share: 1 }],
    stretch: whole.stretch.map(stretch => Stretch { ..stretch, end: stretch.start + cells }),
    deal: whole.deal,
    next_part,
  }

  @lanes[Int(rest)] = Lane {
    ..whole,
    stretch: whole.stretch.map(stretch => Stretch { ..stretch, start: stretch.start + cells }),
  }
}

fn Draft.remove_lane(edit self, id: LaneId, before: Turns) fails Problem {
  lane = @streets.index(id)
  @touch(lane, before).turns.clear()
  @streets.remove_lane(lane)
}

// Drops every turn into a lane that's been removed. If the edits haven't touched the lane that has
// such a turn, it's among the approaches of the junction that the removed one started at.
fn Draft.drop_lost_turns(edit self, streets: Streets, turns: Turns, approaches: Approaches) {
  proved require @is_of(streets)
  claim @is_of(streets) and identical(@streets, old @streets)
  claim every lane in 0..@streets.lane_count() {
    if @has_removed(lane) { (old self).has_removed(lane) }
  }

  claim every lane in 0..streets.lane_count() {
    (old @lanes).has(lane) or @keeps_heading(lane, turns)
  }

  spec before = self
  removed = @removed_lanes().filter(lane => lane < streets.lane_count())
  for junction in Set.of(removed.map(lane => streets.start_of(lane))) {
    invariant @has_only_touched(before, streets, turns)

    for lane in approaches.of(junction) {
      invariant @has_only_touched(before, streets, turns)

      has_lost_turn = turns.deal_of(lane).list().any(turn => is_lost(turn, @streets))
      if has_lost_turn and not @streets.is_removed(lane) { _ = @touch(lane, turns) }
    }
  }

  for _, edit lane in @lanes { lane.turns.retain(turn => not is_lost(turn, @streets)) }
}

fn is_lost(turn: Turn, streets: Streets) -> Bool {
  turn.to != out_of_town and streets.is_removed(turn.to)
}

// The lanes that this change removes.
pub fn Draft.removed_lanes(self) -> List<Size> {
  @lanes.keys().filter(lane => @streets.is_removed(lane))
}

// The first lane that's left with no turn and no exit.
fn Draft.dead_end(self) -> Size? {
  without_turns =
    @lanes.filter_map((number, lane) => if lane.turns.is_empty() { number } else { none })
  without_turns.filter(lane => not @streets.is_removed(lane)).min()
}

// Gives the town's road the lanes that the change leaves, and returns the number of cars towed.
pub fn Draft.rebuild(self, edit road: Road, before: Streets) -> Int {
  spec was = old road

  proved require @is_of(before), road.is_valid(), road.has_lengths(before.lengths)

  claim road.is_valid()
    and road.has_lengths(@streets.lengths)
    and road.cars() == was.cars() - result
  claim result == 0 or result > 0 and any lane in 0..@streets.lane_count() { @has_removed(lane) }
  claim every lane, length in before.lengths {
    if @length(lane) == length { road.lane(lane) == was.lane(lane) }
  }

  // The old lanes keep their cells until the cars have been moved out of them.
  road.resize(@lengths_from(before.lane_count()), @streets.lane_count())
  spec grown = road
  var towed = 0
  for number, lane in @lanes {
    invariant road.is_valid() and road.has_lanes_of(grown) and road.cars() == grown.cars() - towed
    invariant towed == 0
      or towed > 0 and any other in 0..@streets.lane_count() { @has_removed(other) }
    invariant every other, length in before.lengths {
      if @length(other) == length { road.lane(other) == grown.lane(other) }
    }

    stretch = lane.stretch else continue
    if @streets.is_removed(number) {
      towed += tow(edit road, stretch)
    } else if number != stretch.lane {
      move(edit road, stretch, number)
    }
  }

  spec emptied = road
  road.resize(@lengths_from(0), @streets.lane_count())
  prove every lane, length in before.lengths {
    if @length(lane) == length { road.lane(lane) == was.lane(lane) }
  } by {
    rules.same_cars_show(grown.lane(lane), was.lane(lane))
    rules.same_cars_show(road.lane(lane), emptied.lane(lane))
  }

  towed
}

// The lengths of the touched lanes that have this number or a higher one.
fn Draft.lengths_from(self, first: Size) -> Map<Size, u32> {
  claim every lane: Size { result.has(lane) == (@touches(lane) and lane >= first) }
  claim every lane, length in result { length == @length(lane) }

  var lengths = Map<Size, u32>()
  for lane, _ in @lanes {
    if lane >= first { lengths[lane] = @streets.lengths[lane] }
  }

  lengths
}

fn tow(edit road: Road, stretch: Stretch) -> Int {
  require stretch.lane < road.lane_count, stretch.end <= road.length(stretch.lane)
  proved require road.is_valid()
  claim road.is_valid() and road.has_lanes_of(old road)
  claim result >= 0 and road.cars() == (old road).cars() - result
  claim every lane in 0..road.lane_count {
    lane == stretch.lane or road.lane(lane) == (old road).lane(lane)
  }

  var towed = 0
  for cell in stretch.start..stretch.end {
    invariant road.is_valid() and road.has_lanes_of(old road)

    if not road.has_car(stretch.lane, cell) { continue }
    road.take_car(stretch.lane, cell)
    towed += 1
  }

  towed
}

fn move(edit road: Road, stretch: Stretch, to: Size) {
  require stretch.lane < road.lane_count, stretch.end <= road.length(stretch.lane)
  require to < road.lane_count, stretch.end - stretch.start == road.length(to)
  proved require road.is_valid()
  claim road.is_valid() and road.has_lanes_of(old road) and road.cars() == (old road).cars()
  claim every lane in 0..road.lane_count {
    lane == stretch.lane or lane == to or road.lane(lane) == (old road).lane(lane)
  }

  for cell in stretch.start..stretch.end {
    invariant road.is_valid() and road.has_lanes_of(old road) and road.cars() == (old road).cars()

    speed = road.car_at(stretch.lane, cell) else continue
    road.take_car(stretch.lane, cell)
    road.put_car(to, cell - stretch.start, speed)
  }
}

// For each of the town's lanes that loses its stop line, the new lane that has it, if any does.
pub fn Draft.heirs(self, before: Streets) -> Map<Size, Size?> {
  proved require @is_of(before)
  claim @are_heirs(result, before)

  var heirs = Map<Size, Size?>()
  for number, lane in @lanes {
    stretch = lane.stretch else continue
    if stretch.end < before.lengths[stretch.lane] { continue }
    if @streets.is_removed(number) {
      heirs[stretch.lane] = none
    } else if number != stretch.lane {
      heirs[stretch.lane] = number
    }
  }

  heirs
}

// The deal of each lane that the change touches, once its cars are on this road.
pub fn Draft.deals(self, road: Road) -> Map<Size, Deal> {
  proved require road.is_valid()
  claim every number: Size { result.has(number) == @touches(number) }
  claim every number in 0..road.lane_count {
    if result.get(number) is some(deal) and rules.cars(road.lane(number)) > 0 {
      @offered_heading(number) is none or @offered_heading(number) == deal.heading
    }
  }

  var deals = Map<Size, Deal>()
  for number, lane in @lanes {
    invariant every done: Size { deals.has(done) == (@touches(done) and not _rest.has(done)) }
    invariant every done in 0..road.lane_count {
      if deals.get(done) is some(deal) and rules.cars(road.lane(done)) > 0 {
        @offered_heading(done) is none or @offered_heading(done) == deal.heading
      }
    }

    deals[number] = lane.final_deal(has_car: road.cars_in(number) > 0)
  }

  deals
}

// A car that was only driving along a lane carries on through a split, even if the same change adds
// a side street there. Dealing it afresh could release a gridlock.
fn Lane.final_deal(self, has_car: Bool) -> Deal {
  to = @next_part else return @deal.with_turns(@turns, has_car)
  if @turns.any(turn => turn.to == to) {
    Deal.new([Turn { to, share: 1 }]).with_turns(@turns, has_car)
  } else {
    @deal.with_turns_at_new_line(@turns, has_car)
  }
}
