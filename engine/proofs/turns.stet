// Why dealing some lanes leaves the headings of the others alone.
part of turns

spec fn District.has_blocks(self, lane_count: Int) -> Bool {
  @blocks.size == (lane_count + 63) / 64
    and @narrow.size == @blocks.size
    and @choices.size == @blocks.size
}

// A slot is a place in `targets`.
spec fn District.first_slot(self, lane: Int) -> Int {
  if not 0 <= lane < 64 * min(@blocks.size, @narrow.size) { return 0 }
  @blocks[lane / 64].first_target + @narrow[lane / 64].offsets[lane % 64]
}

spec fn District.slot(self, lane: Int) -> Int {
  if not 0 <= lane < 64 * min(@blocks.size, @choices.size) { return 0 }
  @blocks[lane / 64].first_target + @choices[lane / 64][lane % 64]
}

// A lane's turns, up to the last that has a share or any credit, and at least one.
spec fn turns_in_use(shares: [Row; 4], k: Int, first: Int, second: Int, third: Int) -> Int {
  require 0 <= k < 64

  if shares[3][k] != 0 or first + second + third != 3 * no_credit { return 4 }
  if shares[2][k] != 0 or third != no_credit { return 3 }
  if shares[1][k] != 0 or second != no_credit { 2 } else { 1 }
}

spec fn NarrowLanes.turn_count(self, k: Int) -> Int {
  require 0 <= k < 64

  turns_in_use(@shares, k, @credits[0][k], @credits[1][k], @credits[2][k])
}

spec fn District.turn_count(self, lane: Int) -> Int {
  if 0 <= lane < 64 * @narrow.size { @narrow[lane / 64].turn_count(lane % 64) } else { 1 }
}

// Where the slots that a lane may use end.
spec fn District.end_slot(self, lane: Int) -> Int {
  max(@slot(lane) + 1, @first_slot(lane) + @turn_count(lane))
}

// A lane that's dealt gets one of the turns that are in use, and any other keeps its choice.
spec fn is_lane_dealt(
  before: NarrowLanes,
  chosen: Row,
  lanes: u64,
  after: NarrowLanes,
  choices: Row,
  k: Int,
) -> Bool {
  require 0 <= k < 64

  after.offsets[k] == before.offsets[k]
    and after.turn_count(k) <= before.turn_count(k)
    and if has_bit(lanes, k) {
      0 <= choices[k] - before.offsets[k] < before.turn_count(k)
    } else {
      choices[k] == chosen[k]
    }
}

spec fn is_dealt(
  before: NarrowLanes,
  chosen: Row,
  lanes: u64,
  after: NarrowLanes,
  choices: Row,
) -> Bool {
  every k in 0..64 { is_lane_dealt(before, chosen, lanes, after, choices, k) }
}

proof fn narrow_lanes_are_dealt(before: District, lanes: [u64], after: District, lane_count: Int) {
  require before.is_valid(lane_count), after.has_blocks(lane_count), after.blocks == before.blocks
  require after.targets.size == before.targets.size
  require every block in 0..after.narrow.size {
    is_dealt(
      before.narrow[block],
      before.choices[block],
      lanes.get(block) else 0,
      after.narrow[block],
      after.choices[block],
    )
  }

  claim after.is_valid(lane_count)
  claim every lane in 0..lane_count {
    has_lane(lanes, lane) or after.slot(lane) == before.slot(lane)
  }
}

spec fn is_within(lanes: [u64], lane_count: Int) -> Bool {
  every lane in lane_count..64 * lanes.size { not has_lane(lanes, lane) }
}

// These targets are as they were for all lanes but the ones that are dealt.
spec fn District.keeps_targets(self, targets: [u32], lanes: [u64], lane_count: Int) -> Bool {
  if is_within(lanes, lane_count) {
    every lane in 0..lane_count {
      has_lane(lanes, lane) or targets.get(@slot(lane)) == @targets.get(@slot(lane))
    }
  }
}

proof fn slots_rise(turns: District, lane_count: Int, first: Int, last: Int) {
  require turns.is_valid(lane_count), 0 <= first < last < lane_count
  decreases last
  claim turns.slot(first) < turns.slot(last)

  if first + 1 < last { slots_rise(turns, lane_count, first, last - 1) }
}

proof fn slot_is_own(turns: District, lane_count: Int, lane: Int) {
  require turns.is_valid(lane_count), lane >= 0
  claim every other in 0..lane_count {
    if other != lane and lane < lane_count { turns.slot(other) != turns.slot(lane) }
  } by {
    slots_rise(turns, lane_count, min(lane, other), max(lane, other))
  }
}

// The lanes before `end` use only slots before that lane's, or if there's none, before the last.
proof fn slots_end(turns: District, lane_count: Int, end: Int) {
  require turns.is_valid(lane_count), 0 <= end <= lane_count
  decreases end
  claim every lane in 0..end {
    turns.end_slot(lane)
      <= if end < lane_count { turns.first_slot(end) } else { turns.targets.size }
  }

  if end > 0 { slots_end(turns, lane_count, end - 1) }
}

// The first `count` lanes have the slots and the headings that they had.
spec fn District.extends(self, before: District, count: Int) -> Bool {
  before.targets.is_prefix_of(@targets) and every lane in 0..count {
    @first_slot(lane) == before.first_slot(lane)
      and @slot(lane) == before.slot(lane)
      and @turn_count(lane) == before.turn_count(lane)
  }
}

proof fn headings_are_kept(before: District, after: District, count: Int) {
  require before.is_valid(count), count >= 0, after.extends(before, count)
  claim every lane in 0..count { after.target(lane) == before.target(lane) }

  slots_end(before, count, count)
}

spec fn District.target_with(self, deals: Map<Size, Deal>, first: Size, lane: Size) -> u32 {
  if deals.get(first + lane) is some(deal) { deal.heading } else { @target(lane) }
}

spec fn District.can_change(
  self,
  deals: Map<Size, Deal>,
  first: Size,
  changed: [u64],
  lane_count: Size,
  old_count: Size,
) -> Bool {
  @is_valid(old_count)
    and old_count <= lane_count
    and changed.size == (lane_count + 63) / 64
    and (every lane in old_count..lane_count { deals.has(first + lane) })
    and every lane in 0..lane_count {
      if deals.has(first + lane) { has_lane(changed, lane) }
    }
}

spec fn is_changed(
  before: District,
  deals: Map<Size, Deal>,
  first: Size,
  lane_count: Size,
  after: District,
) -> Bool {
  after.is_valid(lane_count)
    and every lane in 0..lane_count { after.target(lane) == before.target_with(deals, first, lane) }
}
