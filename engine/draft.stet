// Works out how a change would leave the roads, without touching the town.
//
// All that can refuse a change happens here. What's left is an end result, which each part of the
// town then takes up in one go, however many edits led to it.
import ../change { Change }
import ../plan { out_of_town }
import ../problem { JunctionId, LaneId, Problem }
import ../streets { Streets }
import ./road { Road }
import ./signals { Signals }
import ./turns { Deal, Turn, Turns }

// Some of the cells of a lane, as it was before the change.
type Stretch { lane: Size, start: Size, end: Size }

// A lane that the change touches.
type Lane {
  turns: List<Turn> = [],
  // These two are of the town's lane that it is, or is part of. New road has neither.
  stretch: Stretch? = none,
  deal: Deal = Deal.new([]),
  next_part: u32? = none,  // The lane that a split has put after it.
}

pub type Draft { pub readonly streets: Streets, lanes: Map<Size, Lane> = Map() }

// The rest are the town's, from before the change.
pub fn Draft.new(change: Change, streets: Streets, turns: Turns, signals: Signals) -> Draft
    fails Problem {
  var draft = Draft { streets }
  for each in change.edits {
    match each {
      :add_junction(junction) => draft.add_junction(junction)
      :add_lane(lane, from, to, cells) => draft.add_lane(lane, from, to, cells)
      :set_turns(lane, given) => draft.set_turns(lane, given, turns)
      :split_lane(rest, lane, at, cells) => draft.split_lane(rest, lane, at, cells, turns)
      :remove_lane(lane) => draft.remove_lane(lane, turns)
    }
  }

  draft.drop_lost_turns(streets, turns, signals)
  if draft.dead_end() is some(lane) { fail Problem.dead_end(LaneId(lane)) }
  draft
}

fn Draft.add_junction(edit self, id: JunctionId) fails Problem {
  if @streets.add_junction() != id { fail Problem.out_of_date }
}

fn Draft.add_lane(edit self, id: LaneId, from: JunctionId, to: JunctionId, cells: Int)
    fails Problem {
  if @streets.add_lane(from, to, cells) != id { fail Problem.out_of_date }
  @lanes[Int(id)] = Lane {}
}

// This has to come before any edit to a lane's length.
fn Draft.touch(edit self, lane: Size, before: Turns) -> edit Lane {
  length = @streets.lengths[lane]
  @lanes.get_or_insert_by(lane, () => {
    deal = before.deal_of(lane)
    Lane { stretch: Stretch { lane, start: 0, end: length }, turns: deal.list(), deal }
  })
}

fn Draft.set_turns(edit self, id: LaneId, given: [change.Turn], before: Turns) fails Problem {
  lane = @streets.index(id)
  var turns = List<Turn>()
  for turn in given {
    match turn {
      :into(to, share) => {
        @streets.check_turn(id, to)
        turns.push(Turn { to: u32(Int(to)), share })
      }
      :exit(share) => turns.push(Turn { to: out_of_town, share })
    }
  }

  turns.retain(turn => turn.share > 0)
  @touch(lane, before).turns = turns
}

fn Draft.split_lane(edit self, rest: LaneId, id: LaneId, at: JunctionId, cells: Int, before: Turns)
    fails Problem {
  lane = @streets.index(id)
  whole = copy @touch(lane, before)
  if @streets.split_lane(id, at, cells) != rest { fail Problem.out_of_date }

  next_part = u32(Int(rest))
  @lanes[lane] = Lane {
    turns: [Turn { to: next_part, share: 1 }],
    stretch: whole.stretch.map(stretch => Stretch { ..stretch, end: stretch.start + cells }),
    deal: whole.deal,
    next_part,
  }

  @lanes[Int(rest)] = Lane {
    ..whole,
    stretch: whole.stretch.map(stretch => Stretch { ..stretch, start: stretch.start + cells }),
  }
}

fn Draft.remove_lane(edit self, id: LaneId, before: Turns) fails Problem {
  lane = @streets.index(id)
  @touch(lane, before).turns.clear()
  @streets.remove_lane(lane)
}

// Drops every turn into a lane that's been removed. If the edits haven't touched the lane that has
// such a turn, it's among the approaches of the junction that the removed one started at.
fn Draft.drop_lost_turns(edit self, streets: Streets, turns: Turns, signals: Signals) {
  removed = @removed_lanes().filter(lane => lane < streets.lane_count())
  for junction in Set.of(removed.map(lane => streets.start_of(lane))) {
    for lane in signals.approaches_of(junction) {
      if turns.deal_of(lane).list().any(turn => is_lost(turn, @streets)) { _ = @touch(lane, turns) }
    }
  }

  for _, edit lane in @lanes { lane.turns.retain(turn => not is_lost(turn, @streets)) }
}

fn is_lost(turn: Turn, streets: Streets) -> Bool {
  turn.to != out_of_town and streets.is_removed(turn.to)
}

// The lanes that this change removes.
pub fn Draft.removed_lanes(self) -> List<Size> {
  @lanes.keys().filter(lane => @streets.is_removed(lane))
}

// The first lane that's left with no turn and no exit.
fn Draft.dead_end(self) -> Size? {
  without_turns =
    @lanes.filter_map((number, lane) => if lane.turns.is_empty() { number } else { none })
  without_turns.filter(lane => not @streets.is_removed(lane)).min()
}

// Gives the town's road the lanes that the change leaves, and returns the number of cars towed.
pub fn Draft.rebuild(self, edit road: Road, before: Streets) -> Int {
  // The old lanes keep their cells until the cars have been moved out of them.
  road.resize(before.lengths + @streets.lengths[before.lane_count()..])
  var towed = 0
  for number, lane in @lanes {
    stretch = lane.stretch else continue
    if @streets.is_removed(number) {
      towed += tow(edit road, stretch)
    } else if number != stretch.lane {
      move(edit road, stretch, number)
    }
  }

  road.resize(@streets.lengths)
  towed
}

fn tow(edit road: Road, stretch: Stretch) -> Int {
  var towed = 0
  for cell in stretch.start..stretch.end {
    if not road.has_car(stretch.lane, cell) { continue }
    road.take_car(stretch.lane, cell)
    towed += 1
  }

  towed
}

fn move(edit road: Road, stretch: Stretch, to: Size) {
  for cell in stretch.start..stretch.end {
    speed = road.car_at(stretch.lane, cell) else continue
    road.take_car(stretch.lane, cell)
    road.put_car(to, cell - stretch.start, speed)
  }
}

// For each of the town's lanes that loses its stop line, the new lane that has it, if any does.
pub fn Draft.heirs(self, before: Streets) -> Map<Size, Size?> {
  var heirs = Map<Size, Size?>()
  for number, lane in @lanes {
    stretch = lane.stretch else continue
    if stretch.end < before.lengths[stretch.lane] { continue }
    if @streets.is_removed(number) {
      heirs[stretch.lane] = none
    } else if number != stretch.lane {
      heirs[stretch.lane] = number
    }
  }

  heirs
}

// The deal of each lane that the change touches, once its cars are on this road.
pub fn Draft.deals(self, road: Road) -> Map<Size, Deal> {
  var deals = Map<Size, Deal>()
  for number, lane in @lanes {
    deals[number] = lane.final_deal(has_car: road.cars_in(number) > 0)
  }

  deals
}

// A car that was only driving along a lane carries on through a split, even if the same change adds
// a side street there. Dealing it afresh could release a gridlock.
fn Lane.final_deal(self, has_car: Bool) -> Deal {
  if @next_part is some(to) and @turns.any(turn => turn.to == to) {
    Deal.new([Turn { to, share: 1 }]).with_turns(@turns, has_car)
  } else {
    @deal.with_turns(@turns, has_car)
  }
}
