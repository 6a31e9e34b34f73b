// The junctions of a plan or a town, and where its lanes run between them.
import ./engine/road { max_positions }
import ./problem { JunctionId, LaneId, Problem }

internal type Streets {
  internal readonly junction_count: Size,
  // These have an item for each lane. One that's been removed has no cells.
  internal readonly lengths: List<u32>,
  starts: JunctionList,
  ends: JunctionList,
  positions: Int,  // Each lane takes its cells, and one more for its stop line.
}
  claim @positions == @lengths.size + @lengths.sum()
    and @lengths.size <= @positions <= max_positions

internal fn Streets.new() -> Streets {
  Streets {
    junction_count: 0,
    lengths: [],
    starts: JunctionList {},
    ends: JunctionList {},
    positions: 0,
  }
}

// A copy that can take this many more lanes without being copied again.
internal fn Streets.with_room_for(self, lanes: Size) -> Streets {
  claim identical(result, self)

  Streets {
    junction_count: @junction_count,
    lengths: with_room(@lengths, lanes),
    starts: JunctionList { low: with_room(@starts.low, lanes), high: @starts.high },
    ends: JunctionList { low: with_room(@ends.low, lanes), high: @ends.high },
    positions: @positions,
  }
}

fn with_room(items: [u32], room: Size) -> List<u32> {
  claim result == items

  var list = List<u32>()
  list.reserve(items.size + room)
  list.extend(items)
  list
}

internal fn Streets.add_junction(edit self) -> JunctionId {
  @junction_count += 1
  JunctionId(@junction_count - 1)
}

internal fn Streets.add_lane(edit self, from: JunctionId, to: JunctionId, cells: Int) -> LaneId
    fails Problem {
  for junction in [from, to] { @check_junction(junction) }
  if cells < 1 { fail Problem.no_cells }
  if cells >= max_positions - @positions { fail Problem.too_large }
  @positions += cells + 1
  @lengths.push(u32(cells))
  @starts.push(Int(from))
  @ends.push(Int(to))
  LaneId(@lengths.size - 1)
}

// Ends a lane at a junction after this many cells, and returns a new lane with the rest.
internal fn Streets.split_lane(edit self, id: LaneId, at: JunctionId, cells: Int) -> LaneId
    fails Problem {
  lane = @index(id)
  @check_junction(at)
  if not 0 < cells < @lengths[lane] { fail Problem.no_cells }
  if @positions == max_positions { fail Problem.too_large }
  @positions += 1
  @lengths.push(@lengths[lane] - u32(cells))
  @starts.push(Int(at))
  @ends.push(@ends.at(lane))
  @lengths[lane] = u32(cells)
  @ends.set(lane, Int(at))
  LaneId(@lengths.size - 1)
}

internal fn Streets.remove_lane(edit self, lane: Size) {
  @positions -= @lengths[lane]
  @lengths[lane] = 0
}

internal fn Streets.check_junction(self, junction: JunctionId) fails Problem {
  if not 0 <= Int(junction) < @junction_count { fail Problem.unknown_junction(junction) }
}

internal fn Streets.check_turn(self, from: LaneId, to: LaneId) fails Problem {
  if @ends.at(@index(from)) != @starts.at(@index(to)) { fail Problem.lanes_dont_meet(from, to) }
}

// The number of a lane that a caller has named, to change it or send cars into it.
internal fn Streets.index(self, lane: LaneId) -> Size fails Problem {
  if @refusal(lane) is some(problem) { fail problem }
  Int(lane)
}

// Why a caller can't name a lane for that, if it's unknown or has been removed.
internal fn Streets.refusal(self, lane: LaneId) -> Problem? {
  if not 0 <= Int(lane) < @lane_count() { return :unknown_lane(lane) }
  if @is_removed(Int(lane)) { :removed_lane(lane) } else { none }
}

internal fn Streets.lane_count(self) -> Size { @lengths.size }

internal fn Streets.is_removed(self, lane: Size) -> Bool { @lengths[lane] == 0 }

// The numbers of the junctions that a lane starts and ends at.
internal fn Streets.start_of(self, lane: Size) -> Size { @starts.at(lane) }

internal fn Streets.end_of(self, lane: Size) -> Size { @ends.at(lane) }

// The numbers of junctions, in two halves. `high` is only as long as it has needed to be.
type JunctionList { low: List<u32> = [], high: List<u32> = [] }

fn JunctionList.push(edit self, junction: Size) {
  @low.push(0)
  @set(@low.size - 1, junction)
}

fn JunctionList.set(edit self, index: Size, junction: Size) {
  if junction >> 32 > 0 { @high.grow_to(index + 1, 0) }
  if index < @high.size { @high[index] = u32(junction >> 32) }
  @low[index] = u32.wrap(junction)
}

fn JunctionList.at(self, index: Size) -> Size {
  if index < @high.size { (Int(@high[index]) << 32) + @low[index] } else { @low[index] }
}
