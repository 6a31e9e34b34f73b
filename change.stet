// A list of edits to a running town's roads, which Town.apply makes all at once or not at all.
//
// Nothing is checked until then, so a game can go on reading its town while it lists the edits.
import ./problem { JunctionId, LaneId }

// Where some of a lane's cars go, and their share. Shares are relative, as in a plan.
pub type Turn = into(LaneId, u32) | exit(u32)

// An edit that adds something starts with the number that the game was told it would have.
internal type Edit =
  | add_junction(JunctionId)
  | add_lane(LaneId, JunctionId, JunctionId, Int)
  | set_turns(LaneId, List<Turn>)
  | split_lane(LaneId, LaneId, JunctionId, Int)
  | remove_lane(LaneId)

pub type Change { internal readonly edits: List<Edit> = [], junction_count: Size, lane_count: Size }

internal fn Change.new(junction_count: Size, lane_count: Size) -> Change {
  Change { junction_count, lane_count }
}

pub fn Change.add_junction(edit self) -> JunctionId {
  junction = JunctionId(@junction_count)
  @junction_count += 1
  @edits.push(:add_junction(junction))
  junction
}

// Adds an empty one-way lane, which needs turns by the end of the change. If it ends at a signal,
// it's red until that's set again.
pub fn Change.add_lane(edit self, from: JunctionId, to: JunctionId, cells: Int) -> LaneId {
  lane = @next_lane()
  @edits.push(:add_lane(lane, from, to, cells))
  lane
}

fn Change.next_lane(edit self) -> LaneId {
  @lane_count += 1
  LaneId(@lane_count - 1)
}

// Gives a lane these turns and exits in place of its own. Its front car keeps its turn if that's
// among them, and if they're the same ones in the same proportions, nothing changes. In other
// proportions, each is still owed the cars that it was.
pub fn Change.set_turns(edit self, lane: LaneId, turns: [Turn]) {
  @edits.push(:set_turns(lane, turns))
}

// Ends a lane at a junction after this many cells, and returns a new lane with the rest, which is
// its one turn. The new lane takes over the old turns, light and car park, and no car moves.
pub fn Change.split_lane(edit self, lane: LaneId, at: JunctionId, cells: Int) -> LaneId {
  rest = @next_lane()
  @edits.push(:split_lane(rest, lane, at, cells))
  rest
}

// Takes away a lane, its entrance, its car park and every turn into it. Its cars are towed, and
// count as having left. Its number stays taken.
pub fn Change.remove_lane(edit self, lane: LaneId) { @edits.push(:remove_lane(lane)) }

// The claims are written in these terms, which take a lane's number.

internal spec fn Edit.removes(self, lane: Int) -> Bool {
  self is :remove_lane(id) and Int(id) == lane
}

// It splits the lane or removes it.
internal spec fn Edit.cuts(self, lane: Int) -> Bool {
  @removes(lane) or self is :split_lane(_, id, _, _) and Int(id) == lane
}

// It splits the lane, removes it or sets its turns.
internal spec fn Edit.alters(self, lane: Int) -> Bool {
  @cuts(lane) or self is :set_turns(id, _) and Int(id) == lane
}

internal spec fn Change.cuts(self, lane: Int) -> Bool {
  any each in @edits { each.cuts(lane) }
}

internal spec fn Change.alters(self, lane: Int) -> Bool {
  any each in @edits { each.alters(lane) }
}

internal spec fn Change.removes(self, lane: Int) -> Bool {
  any each in @edits { each.removes(lane) }
}
