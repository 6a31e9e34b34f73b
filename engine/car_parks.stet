// The lanes that have a car park at their stop line.
import ./lane_sets { LaneSet }

pub type CarParks { pub readonly lanes: LaneSet }

pub fn CarParks.new(lane_count: Size) -> CarParks { CarParks { lanes: LaneSet.new(lane_count) } }

pub inline fn CarParks.set(edit self, lane: Size, is_open: Bool) { @lanes.set(lane, is_open) }

// Follows a change to the streets. Each lane in `heirs` gives up its stop line, and any car park
// goes with that to the lane that's listed for it, if there is one.
pub fn CarParks.change(edit self, heirs: Map<Size, Size?>, lane_count: Size) {
  claim @lanes.words.size == max(old @lanes.words.size, (lane_count + 63) / 64)
  claim every lane: Size {
    @lanes.holds(lane) == (old @lanes).holds(lane)
      or heirs.has(lane) and not @lanes.holds(lane)
      or any _, heir in heirs { heir == lane }
  }

  @lanes.grow_to(lane_count)
  for lane, heir in heirs {
    if heir is some(rest) { @lanes.set(rest, @lanes.has(lane)) }
    @lanes.set(lane, false)
  }
}
