// The street map from which a town is made: junctions, lanes and turning shares.
//
// A game may keep its plan for as long as its town, so a plan is stored compactly too.
import leb128
import ./problem { JunctionId, LaneId, Problem }
import ./streets { Streets }

// Stands in for the number of a lane. No lane has it, since each takes a position or more.
internal const out_of_town: u32 = 0xffff_ffff

pub type Plan {
  internal readonly streets: Streets,
  has_turn: List<Bool>,  // For each lane.
  // Each turn is three LEB128 numbers: its lane less the previous turn's, the lane that it leads to
  // less its own, and its share.
  turns: List<u8>,
  last_turn_lane: Int,
}
  claim every length in @streets.lengths { length > 0 }

pub fn Plan.new() -> Plan {
  Plan { streets: Streets.new(), has_turn: [], turns: [], last_turn_lane: 0 }
}

pub fn Plan.add_junction(edit self) -> JunctionId { @streets.add_junction() }

// Adds a one-way lane. A cell is the room that one car takes in a queue.
pub fn Plan.add_lane(edit self, from: JunctionId, to: JunctionId, cells: Int) -> LaneId
    fails Problem {
  lane = @streets.add_lane(from, to, cells)
  @has_turn.push(false)
  lane
}

// Sends some of a lane's cars into a lane that starts where it ends. Shares are relative, so turns
// with shares of 3 and 1 get three cars and one car of every four.
pub fn Plan.add_turn(edit self, from: LaneId, to: LaneId, share: u32 = 1) fails Problem {
  @streets.check_turn(from, to)
  @add_way(Int(from), u32(Int(to)), share)
}

// Lets some of a lane's cars leave town at its end. The share is weighed with those of its turns.
pub fn Plan.add_exit(edit self, from: LaneId, share: u32 = 1) fails Problem {
  @add_way(@streets.index(from), out_of_town, share)
}

fn Plan.add_way(edit self, lane: Size, to: u32, share: u32) {
  if share == 0 { return }
  leb128.put_zigzag(edit @turns, lane - @last_turn_lane)
  leb128.put_zigzag(edit @turns, to - lane)
  leb128.put(edit @turns, share)
  @last_turn_lane = lane
  @has_turn[lane] = true
}

internal fn Plan.lane_count(self) -> Size { @streets.lane_count() }

// The first lane that has no turn and no exit.
internal fn Plan.dead_end(self) -> LaneId? { LaneId(try @has_turn.find(false)) }

// Calls visit with each turn's lane, the lane that it leads to and its share, in the order that
// they were added.
internal inline fn Plan.each_turn(self, visit: fn(Size, u32, u32)) {
  var at = 0, lane = 0
  while at < @turns.size {
    lane += leb128.from_zigzag(next_number(@turns, edit at))
    to = lane + leb128.from_zigzag(next_number(@turns, edit at))
    visit(lane, u32(to), u32(next_number(@turns, edit at)))
  }
}

inline fn next_number(bytes: [u8], edit at: Int) -> u64 {
  leb128.read(bytes, edit at) else panic("a plan's turns are whole")
}
