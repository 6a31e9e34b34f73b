// Works out how a change would leave the roads, without touching the town.
//
// All that can refuse a change happens here. What's left is an end result, which each part of the
// town then takes up in one go, however many edits led to it.
import ../change { Change }
import ../plan { out_of_town }
import ../problem { JunctionId, LaneId, Problem }
import ../streets { Streets }
import ./road { Road }
import ./signals { Signals }
import ./turns { Deal, Turn, Turns }

// A lane that the change touches.
type Lane {
  deal: Deal,  // The one that its turns are compared with at the end.
  turns: List<Turn>,
}

pub type Draft { pub readonly streets: Streets, lanes: Map<Size, Lane> = Map() }

// The rest are the town's, from before the change.
pub fn Draft.new(change: Change, streets: Streets, turns: Turns, signals: Signals) -> Draft
    fails Problem {
  var draft = Draft { streets }
  for each in change.edits {
    match each {
      :add_junction(junction) => draft.add_junction(junction)
      :add_lane(lane, from, to, cells) => draft.add_lane(lane, from, to, cells)
      :set_turns(lane, given) => draft.set_turns(lane, given, turns)
      :remove_lane(lane) => draft.remove_lane(lane, turns)
    }
  }

  draft.drop_lost_turns(streets, turns, signals)
  if draft.dead_end() is some(lane) { fail Problem.dead_end(LaneId(lane)) }
  draft
}

fn Draft.add_junction(edit self, id: JunctionId) fails Problem {
  if @streets.add_junction() != id { fail Problem.out_of_date }
}

fn Draft.add_lane(edit self, id: LaneId, from: JunctionId, to: JunctionId, cells: Int)
    fails Problem {
  if @streets.add_lane(from, to, cells) != id { fail Problem.out_of_date }
  @lanes[Int(id)] = Lane { deal: Deal.new([]), turns: [] }
}

fn Draft.touch(edit self, lane: Size, before: Turns) -> edit Lane {
  @lanes.get_or_insert_by(lane, () => {
    deal = before.deal_of(lane)
    Lane { turns: deal.list(), deal }
  })
}

fn Draft.set_turns(edit self, id: LaneId, given: [change.Turn], before: Turns) fails Problem {
  lane = @streets.index(id)
  var turns = List<Turn>()
  for turn in given {
    match turn {
      :into(to, share) => {
        @streets.check_turn(id, to)
        turns.push(Turn { to: u32(Int(to)), share })
      }
      :exit(share) => turns.push(Turn { to: out_of_town, share })
    }
  }

  turns.retain(turn => turn.share > 0)
  @touch(lane, before).turns = turns
}

fn Draft.remove_lane(edit self, id: LaneId, before: Turns) fails Problem {
  lane = @streets.index(id)
  @touch(lane, before).turns.clear()
  @streets.remove_lane(lane)
}

// Drops every turn into a lane that's been removed. If the edits haven't touched the lane that has
// such a turn, it's among the approaches of the junction that the removed one started at.
fn Draft.drop_lost_turns(edit self, streets: Streets, turns: Turns, signals: Signals) {
  removed = @removed_lanes().filter(lane => lane < streets.lane_count())
  for junction in Set.of(removed.map(lane => streets.start_of(lane))) {
    for lane in signals.approaches_of(junction) {
      if turns.deal_of(lane).list().any(turn => is_lost(turn, @streets)) { _ = @touch(lane, turns) }
    }
  }

  for _, edit lane in @lanes { lane.turns.retain(turn => not is_lost(turn, @streets)) }
}

fn is_lost(turn: Turn, streets: Streets) -> Bool {
  turn.to != out_of_town and streets.is_removed(turn.to)
}

// The lanes that this change removes.
pub fn Draft.removed_lanes(self) -> List<Size> {
  @lanes.keys().filter(lane => @streets.is_removed(lane))
}

// The first lane that's left with no turn and no exit.
fn Draft.dead_end(self) -> Size? {
  without_turns =
    @lanes.filter_map((number, lane) => if lane.turns.is_empty() { number } else { none })
  without_turns.filter(lane => not @streets.is_removed(lane)).min()
}

// Gives the town's road the lanes that the change leaves, and returns the number of cars towed.
pub fn Draft.rebuild(self, edit road: Road) -> Int {
  var towed = 0
  for lane in @removed_lanes() {
    if lane >= road.lane_count { continue }
    for cell in 0..road.length(lane) {
      if not road.has_car(lane, cell) { continue }
      road.take_car(lane, cell)
      towed += 1
    }
  }

  road.resize(@streets.lengths)
  towed
}

// The deal of each lane that the change touches, once its cars are on this road.
pub fn Draft.deals(self, road: Road) -> Map<Size, Deal> {
  var deals = Map<Size, Deal>()
  for number, lane in @lanes {
    deals[number] = lane.deal.with_turns(lane.turns, has_car: road.cars_in(number) > 0)
  }

  deals
}
