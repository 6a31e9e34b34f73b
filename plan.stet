// The street map from which a town is made: junctions, lanes and turning shares.
import ./engine/road { max_positions }
import ./problem { JunctionId, LaneId, Problem }

// Stands in for the number of a lane. No lane has it, since each takes two positions or more.
internal const out_of_town: u32 = 0xffff_ffff

// Where a car goes from the end of its lane.
pub type Way = into(LaneId) | out_of_town

pub data Turn { way: Way, share: u32 }
pub data Lane { from: JunctionId, to: JunctionId, cells: Int, turns: List<Turn> }

pub type Plan {
  internal readonly junction_count: Int,
  internal readonly lanes: List<Lane>,
  positions: Int,  // Each lane takes its cells, and one more for its stop line.
}

pub fn Plan.new() -> Plan { Plan { junction_count: 0, lanes: [], positions: 0 } }

pub fn Plan.add_junction(edit self) -> JunctionId {
  @junction_count += 1
  JunctionId(@junction_count - 1)
}

// Adds a one-way lane. A cell is the room that one car takes in a queue.
pub fn Plan.add_lane(edit self, from: JunctionId, to: JunctionId, cells: Int) -> LaneId
    fails Problem {
  for junction in [from, to] {
    if not 0 <= Int(junction) < @junction_count { fail Problem.unknown_junction(junction) }
  }

  if cells < 1 { fail Problem.no_cells }
  if cells >= max_positions - @positions { fail Problem.too_large }
  @positions += cells + 1
  @lanes.push(Lane { from, to, cells, turns: [] })
  LaneId(@lanes.size - 1)
}

// Sends some of a lane's cars into a lane that starts where it ends. Shares are relative, so turns
// with shares of 3 and 1 get three cars and one car of every four.
pub fn Plan.add_turn(edit self, from: LaneId, to: LaneId, share: u32 = 1) fails Problem {
  if @lane(from).to != @lane(to).from { fail Problem.lanes_dont_meet(from, to) }
  @add_way(from, :into(to), share)
}

// Lets some of a lane's cars leave town at its end. The share is weighed with those of its turns.
pub fn Plan.add_exit(edit self, from: LaneId, share: u32 = 1) fails Problem {
  @add_way(from, :out_of_town, share)
}

internal fn Plan.lane_count(self) -> Size { @lanes.size }

// The number of the junction that a lane ends at.
internal fn Plan.end_of(self, lane: Size) -> Size { Int(@lanes[lane].to) }

// Calls visit with each turn's lane, the lane that it leads to and its share. A lane's turns come
// in the order they were added.
internal inline fn Plan.each_turn(self, visit: fn(Size, u32, u32)) {
  for index, lane in @lanes {
    for turn in lane.turns {
      visit(index, if turn.way is :into(next) { u32(Int(next)) } else { out_of_town }, turn.share)
    }
  }
}

fn Plan.add_way(edit self, from: LaneId, way: Way, share: u32) {
  edit lane = @lane(from)
  if share > 0 { lane.turns.push(Turn { way, share }) }
}

fn Plan.lane(self, id: LaneId) -> edit Lane fails Problem {
  @lanes.get(Int(id)) else fail Problem.unknown_lane(id)
}
