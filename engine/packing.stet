// Packs lanes' deals into a district's lists, and takes them out again.
//
// A district is always packed from its first lane to its last, by `push_lane`. A change copies the
// blocks that it doesn't touch.
part of turns

pub fn Turns.new(plan: Plan) -> Turns {
  claim result.is_valid(plan.lane_count())

  lane_count = plan.lane_count()
  planned = Planned.of(plan)
  var made = Turns {
    districts: parallel.filled_by(district_count(lane_count), district => {
      District.new(planned, district * district_lanes, lanes_in(district, lane_count))
    }),
  }

  made.deal(LaneSet.of_all(lane_count), proof_only(lane_count))
  made
}

// A plan's turns, sorted by lane. Each is the lane that it leads to, and its share.
type Planned {
  turns: List<(u32, u32)>,
  starts: List<Size>,  // Where each lane's start, and then where the last one's end.
}

fn Planned.of(plan: Plan) -> Planned {
  // Each lane's start is first put one place late, and moves on to be the next one's as it fills.
  var starts = List<Size>.filled(plan.lane_count() + 1, 0), count = 0
  plan.each_turn((lane, _, _) => { starts[lane + 1] += 1 })
  for edit start in starts { count += replace(edit start, count) }

  var turns = List.filled(count, (u32(0), u32(0)))
  plan.each_turn((lane, to, share) => {
    turns[starts[lane + 1]] = (to, share)
    starts[lane + 1] += 1
  })

  Planned { turns, starts }
}

// `first` is the town's number for the district's first lane. No lane has been dealt a car yet, so
// each is heading for its first turn.
fn District.new(planned: Planned, first: Size, lane_count: Size) -> District {
  claim result.is_valid(lane_count)

  starts = planned.starts[first..=first + lane_count]
  var made = District.empty(), turns = List<WideTurn>()
  made.reserve(
    block_count(lane_count),
    min(starts[lane_count] - starts[0], max_narrow_turns * lane_count),
  )
  for lane in 0..lane_count {
    turns.clear()
    for (to, share) in planned.turns[starts[lane]..starts[lane + 1]] {
      turns.push(WideTurn { to, share })
    }

    made.push_lane(lane, turns, heading: turns[0].to)
  }

  made
}

fn District.empty() -> District {
  District { choices: [], blocks: [], narrow: [], carries: Carries {} }
}

pub fn Turns.deal_of(self, lane: Size) -> Deal {
  claim result.heading == @target(lane)

  @districts[lane / district_lanes].deal_of(lane % district_lanes)
}

fn District.deal_of(self, lane: Size) -> Deal {
  claim result.heading == @target(lane)

  (block, lanes, k) = (@blocks[lane / 64], @narrow[lane / 64], lane % 64)
  carry = @carries.get(lane)
  if has_bit(block.wide_lanes, k) {
    return Deal { turns: copy @wide_lane(block.wide_number(k)), heading: @heading(lane), carry }
  }

  var credits = lanes.credits.map(row => Int(row[k]) - no_credit)
  credits.push(-credits.sum())
  turns = List.filled_by(lanes.shares.count(shares => shares[k] > 0), turn => WideTurn {
    to: @targets[@first_target(lane) + turn],
    share: lanes.shares[turn][k],
    credit: credits[turn],
  })

  Deal { turns, heading: @heading(lane), carry }
}

inline fn District.wide_lane(self, number: Size) -> [WideTurn] {
  @wide_turns[@wide_starts[number]..@wide_starts[number + 1]]
}

// Gives some lanes other deals. Each lane that makes up the new count has to be among them.
pub fn Turns.change(
  edit self,
  deals: Map<Size, Deal>,
  lane_count: Size,
  old_count: ProofOnly<Size>,
) {
  proved require @is_valid(old_count), old_count <= lane_count
  proved require every lane in old_count..lane_count { deals.has(lane) }
  claim @is_valid(lane_count)
  claim every lane in 0..lane_count { @target(lane) == (old self).target_with(deals, lane) }

  var changed = LaneSet.new(lane_count)
  for lane, _ in deals { changed.add(lane) }

  prove every lane in 0..lane_count {
    if deals.has(lane) { changed.holds(lane) }
  }

  @districts.grow_to(district_count(lane_count), District.empty())
  spec grown = @districts
  for number, edit district in @districts {
    invariant every each, own in @districts {
      if each < number {
        is_changed(grown[each], deals, each * district_lanes, lanes_in(each, lane_count), own)
      } else {
        identical(own, grown[each])
      }
    }

    lanes = changed.words.chunk_up_to(number, district_blocks)
    prove every lane in 0..lanes_in(number, lane_count) {
      has_lane(lanes, lane) == changed.holds(number * district_lanes + lane)
    }

    district.change(
      deals,
      number * district_lanes,
      lanes,
      lanes_in(number, lane_count),
      known_lanes_in(number, old_count),
    )
  }
}

// `first` is the town's number for the district's first lane, and `changed` has those with a deal.
fn District.change(
  edit self,
  deals: Map<Size, Deal>,
  first: Size,
  changed: [u64],
  lane_count: Size,
  old_count: ProofOnly<Size>,
) {
  proved require @can_change(deals, first, changed, lane_count, old_count)
  claim is_changed(old self, deals, first, lane_count, self)

  if changed.all(word => word == 0) { return }

  var made = @with_deals(deals, first, changed, lane_count, old_count)
  swap(edit made.carries, edit @carries)
  for block, word in changed {
    each_bit(word, k => made.carries.set(64 * block + k, deals[first + 64 * block + k].carry))
  }

  self = made
}

pub spec fn Turns.target_with(self, deals: Map<Size, Deal>, lane: Size) -> u32 {
  if deals.get(lane) is some(deal) { deal.heading } else { @target(lane) }
}

// The district with these deals, but with no carries.
fn District.with_deals(
  self,
  deals: Map<Size, Deal>,
  first: Size,
  changed: [u64],
  lane_count: Size,
  old_count: ProofOnly<Size>,
) -> District {
  proved require @can_change(deals, first, changed, lane_count, old_count)
  claim is_changed(self, deals, first, lane_count, result)

  var made = District.empty()
  made.reserve(
    changed.size,
    @targets.size + max_narrow_turns * changed.sum(word => word.count_ones()),
  )
  for block, lanes in changed {
    spec done = min(64 * block, lane_count)

    invariant made.is_valid(done)
    invariant every lane in 0..done { made.target(lane) == @target_with(deals, first, lane) }

    if lanes == 0 {
      prove every lane in 64 * block..min(64 * (block + 1), lane_count) {
        not has_lane(changed, lane)
      }

      prove not deals.has(first + min(64 * (block + 1), lane_count) - 1)
      made.push_block(self, block, old_count)
      continue
    }

    for lane in 64 * block..min(64 * (block + 1), lane_count) {
      invariant every other in 0..lane { made.target(other) == @target_with(deals, first, other) }

      deal = deals.get(first + lane) else @deal_of(lane)
      made.push_lane(lane, deal.turns, deal.heading)
    }
  }

  made
}

fn District.reserve(edit self, blocks: Size, targets: Size) {
  @targets.reserve(targets)
  @choices.reserve(blocks)
  @blocks.reserve(blocks)
  @narrow.reserve(blocks)
}

// Adds the next block, as it is in `source`.
fn District.push_block(edit self, source: District, index: Size, lane_count: ProofOnly<Size>) {
  spec first = 64 * index
  spec stop = min(first + 64, lane_count)

  proved require @is_valid(first), source.is_valid(lane_count), first < lane_count

  claim @is_valid(stop)
  claim every lane in 0..stop {
    @target(lane) == if lane < first { (old self).target(lane) } else { source.target(lane) }
  }

  spec before = self
  proof slots_end(source, lane_count, stop)
  block = source.blocks[index]
  is_last = index + 1 == source.blocks.size
  end = if is_last { source.targets.size } else { source.first_target(64 * (index + 1)) }
  @blocks.push(Block { ..@next_block(), wide_lanes: block.wide_lanes })
  @narrow.push(source.narrow[index])
  @choices.push(source.choices[index])
  @targets.extend(source.targets[block.first_target..end])
  each_bit(block.wide_lanes, k => @push_wide_lane(source.wide_lane(block.wide_number(k))))

  proof headings_are_kept(before, self, first)
}

fn District.next_block(self) -> Block {
  Block { first_target: @targets.size, wide_before: u32(@wide_starts.size - 1) }
}

fn District.push_wide_lane(edit self, turns: [WideTurn]) {
  @wide_turns.extend(turns)
  @wide_starts.push(@wide_turns.size)
}

// Adds the next lane.
inline fn District.push_lane(edit self, lane: Size, turns: [WideTurn], heading: u32) {
  proved require @is_valid(lane)
  claim @is_valid(lane + 1) and @target(lane) == heading
  claim every other in 0..lane { @target(other) == (old self).target(other) }

  spec before = self
  if lane % 64 == 0 {
    @blocks.push(@next_block())
    @narrow.push(NarrowLanes {})
    @choices.push([0; 64])
  }

  (block, k) = (lane / 64, lane % 64)
  offset = u8(@targets.size - @blocks[block].first_target)
  @narrow[block].offsets[k] = offset
  @choices[block][k] = offset
  narrow_turns = if is_wide(turns) { turns[..0] } else { turns }
  if narrow_turns.size < turns.size {
    @blocks[block].wide_lanes |= u64(1) << k
    @push_wide_lane(turns)
  }

  @narrow[block].set_turns(k, narrow_turns)
  if narrow_turns.is_empty() {
    @targets.push(heading)
  } else {
    choice = narrow_turns.find_where(turn => turn.to == heading) else panic("a heading is a turn")
    @choices[block][k] += u8(choice)
    for turn in narrow_turns { @targets.push(turn.to) }
  }

  proof headings_are_kept(before, self, lane)
}

inline fn NarrowLanes.set_turns(edit self, k: BitNumber, turns: [WideTurn]) {
  require turns.size <= max_narrow_turns, turns.sum(turn => turn.credit) == 0
  claim @offsets == old @offsets and @turn_count(k) <= max(1, turns.size)
  claim every other in 0..64 {
    other == k or @turn_count(other) == (old self).turn_count(other)
  }

  for index in 0..4 {
    @shares[index][k] = if index < turns.size { u8(turns[index].share) } else { 0 }
  }

  for index in 0..3 {
    @credits[index][k] = u16(no_credit + if index < turns.size { turns[index].credit } else { 0 })
  }
}
