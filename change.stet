// A list of edits to a running town's roads, which Town.apply makes all at once or not at all.
//
// Nothing is checked until then, so a game can go on reading its town while it lists the edits.
import ./problem { LaneId }

// Where some of a lane's cars go, and their share. Shares are relative, as in a plan.
pub type Turn = into(LaneId, u32) | exit(u32)

internal type Edit = set_turns(LaneId, List<Turn>)

pub type Change { internal readonly edits: List<Edit> = [] }

internal fn Change.new() -> Change { Change {} }

// Gives a lane these turns and exits in place of its own. Its front car keeps its turn if that's
// among them, and if they're the same ones in the same proportions, nothing changes.
pub fn Change.set_turns(edit self, lane: LaneId, turns: [Turn]) {
  @edits.push(:set_turns(lane, turns))
}
