// Works out how a change would leave the roads, without touching the town.
//
// All that can refuse a change happens here. What's left is an end result, which each part of the
// town then takes up in one go, however many edits led to it.
import ../change { Change }
import ../plan { out_of_town }
import ../problem { JunctionId, LaneId, Problem }
import ../streets { Streets }
import ./road { Road }
import ./turns { Deal, Turn, Turns }

// A lane that the change touches.
type Lane {
  deal: Deal,  // The one that its turns are compared with at the end.
  turns: List<Turn>,
}

pub type Draft { pub readonly streets: Streets, lanes: Map<Size, Lane> = Map() }

// The rest are the town's, from before the change.
pub fn Draft.new(change: Change, streets: Streets, turns: Turns) -> Draft fails Problem {
  var draft = Draft { streets }
  for each in change.edits {
    match each {
      :add_junction(junction) => draft.add_junction(junction)
      :add_lane(lane, from, to, cells) => draft.add_lane(lane, from, to, cells)
      :set_turns(lane, given) => draft.set_turns(lane, given, turns)
    }
  }

  if draft.dead_end() is some(lane) { fail Problem.dead_end(LaneId(lane)) }
  draft
}

fn Draft.add_junction(edit self, id: JunctionId) fails Problem {
  if @streets.add_junction() != id { fail Problem.out_of_date }
}

fn Draft.add_lane(edit self, id: LaneId, from: JunctionId, to: JunctionId, cells: Int)
    fails Problem {
  if @streets.add_lane(from, to, cells) != id { fail Problem.out_of_date }
  @lanes[Int(id)] = Lane { deal: Deal.new([]), turns: [] }
}

fn Draft.touch(edit self, lane: Size, before: Turns) -> edit Lane {
  @lanes.get_or_insert_by(lane, () => {
    deal = before.deal_of(lane)
    Lane { turns: deal.list(), deal }
  })
}

fn Draft.set_turns(edit self, id: LaneId, given: [change.Turn], before: Turns) fails Problem {
  lane = @streets.index(id)
  var turns = List<Turn>()
  for turn in given {
    match turn {
      :into(to, share) => {
        @streets.check_turn(id, to)
        turns.push(Turn { to: u32(Int(to)), share })
      }
      :exit(share) => turns.push(Turn { to: out_of_town, share })
    }
  }

  turns.retain(turn => turn.share > 0)
  @touch(lane, before).turns = turns
}

// The first lane that has no turn and no exit.
fn Draft.dead_end(self) -> Size? {
  @lanes.filter_map((number, lane) => if lane.turns.is_empty() { number } else { none }).min()
}

// The deal of each lane that the change touches, once its cars are on this road.
pub fn Draft.deals(self, road: Road) -> Map<Size, Deal> {
  var deals = Map<Size, Deal>()
  for number, lane in @lanes {
    deals[number] = lane.deal.with_turns(lane.turns, has_car: road.cars_in(number) > 0)
  }

  deals
}
