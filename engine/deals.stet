// Takes a lane's deal out of the packed lists and puts another in, for a change to the roads.
part of turns

// `to` is out_of_town for an exit.
pub data Turn { to: u32, share: u32 }

// One lane's turns, and where its deal has got to. A new or removed lane has no turns.
pub type Deal { turns: List<WideTurn> = [], pub readonly heading: u32 = out_of_town }

// Deals the first car, as a new town does.
pub fn Deal.new(turns: [Turn]) -> Deal {
  if turns.is_empty() { return Deal {} }
  var dealt = without_credit(turns)
  heading = deal_wide(edit dealt)
  Deal { turns: dealt, heading }
}

fn without_credit(turns: [Turn]) -> List<WideTurn> {
  turns.map(turn => WideTurn { to: turn.to, share: turn.share })
}

pub fn Deal.list(self) -> List<Turn> { @turns.map(turn => Turn { to: turn.to, share: turn.share }) }

// The deal of a lane that's been given these turns in place of its own.
pub fn Deal.with_turns(self, turns: [Turn], has_car: Bool) -> Deal {
  if proportions(turns) == proportions(@list()) { return self }
  keeps_heading = has_car and turns.any(turn => turn.to == @heading)
  if keeps_heading {
    Deal { turns: without_credit(turns), heading: @heading }
  } else {
    Deal.new(turns)
  }
}

// The share of each place that the turns lead to, in lowest terms.
fn proportions(turns: [Turn]) -> Map<u32, Int> {
  var shares = Map<u32, Int>(), divisor = 0
  for turn in turns { shares.get_or_insert(turn.to, 0) += turn.share }
  for _, share in shares { divisor = divisor.gcd(share) }
  for _, edit share in shares { share /= divisor }
  shares
}

pub fn Turns.deal_of(self, lane: Size) -> Deal {
  (block, lanes, k) = (@blocks[lane / 64], @narrow[lane / 64], lane % 64)
  if has_bit(block.wide_lanes, k) {
    return Deal { turns: copy @wide_lane(block.wide_number(k)), heading: @heading(lane) }
  }

  [first, second, third] = arrays.map(lanes.credits, credits => Int(credits[k]) - no_credit)
  credits = [first, second, third, -(first + second + third)]
  turns = List.filled_by(lanes.shares.count(shares => shares[k] > 0), turn => WideTurn {
    to: @targets[@first_target(lane) + turn],
    share: lanes.shares[turn][k],
    credit: credits[turn],
  })

  Deal { turns, heading: @heading(lane) }
}

inline fn Turns.wide_lane(self, number: Size) -> [WideTurn] {
  @wide_turns[@wide_starts[number]..@wide_starts[number + 1]]
}

// Gives some lanes other deals. Each lane that makes up the new count has to be among them.
pub fn Turns.with_deals(self, deals: Map<Size, Deal>, lane_count: Size) -> Turns {
  var changed = LaneSet.new(lane_count)
  for lane, _ in deals { changed.add(lane) }

  var made = Turns { choices: [], blocks: [], narrow: [] }
  made.reserve(changed.words.size, @targets.size + max_narrow_turns * deals.size)
  for block, lanes in changed.words {
    if lanes == 0 {
      made.push_block(self, block)
      continue
    }

    for lane in 64 * block..min(64 * (block + 1), lane_count) {
      made.push_lane(lane, deals.get(lane) else @deal_of(lane))
    }
  }

  made
}

fn Turns.reserve(edit self, blocks: Size, targets: Size) {
  @targets.reserve(targets)
  @choices.reserve(blocks)
  @blocks.reserve(blocks)
  @narrow.reserve(blocks)
}

// Adds the next block, as it is in `source`.
fn Turns.push_block(edit self, source: Turns, index: Size) {
  block = source.blocks[index]
  is_last = index + 1 == source.blocks.size
  end = if is_last { source.targets.size } else { source.first_target(64 * (index + 1)) }
  @blocks.push(Block { ..@next_block(), wide_lanes: block.wide_lanes })
  @narrow.push(source.narrow[index])
  @choices.push(source.choices[index])
  @targets.extend(source.targets[block.first_target..end])
  each_bit(block.wide_lanes, k => @push_wide_lane(source.wide_lane(block.wide_number(k))))
}

fn Turns.next_block(self) -> Block {
  Block { first_target: @targets.size, wide_before: u32(@wide_starts.size - 1) }
}

fn Turns.push_wide_lane(edit self, turns: [WideTurn]) {
  @wide_turns.extend(turns)
  @wide_starts.push(@wide_turns.size)
}

// Adds the next lane.
fn Turns.push_lane(edit self, lane: Size, deal: Deal) {
  if lane % 64 == 0 {
    @blocks.push(@next_block())
    @narrow.push(NarrowLanes {})
    @choices.push([0; 64])
  }

  (block, k) = (lane / 64, lane % 64)
  offset = u8(@targets.size - @blocks[block].first_target)
  @narrow[block].offsets[k] = offset
  @choices[block][k] = offset
  if deal.turns.size > max_narrow_turns or deal.turns.any(turn => turn.share > 255) {
    @blocks[block].wide_lanes |= u64(1) << k
    @push_wide_lane(deal.turns)
    @targets.push(deal.heading)
  } else if deal.turns.is_empty() {
    @targets.push(deal.heading)
  } else {
    choice =
      deal.turns.find_where(turn => turn.to == deal.heading) else panic("a heading is a turn")
    @choices[block][k] += u8(choice)
    @narrow[block].set_turns(k, deal.turns)
    for turn in deal.turns { @targets.push(turn.to) }
  }
}

fn NarrowLanes.set_turns(edit self, k: BitNumber, turns: [WideTurn]) {
  require 1 <= turns.size <= max_narrow_turns, turns.sum(turn => turn.credit) == 0

  for index in 0..4 {
    @shares[index][k] = if index < turns.size { u8(turns[index].share) } else { 0 }
  }

  for index in 0..3 {
    @credits[index][k] = u16(no_credit + if index < turns.size { turns[index].credit } else { 0 })
  }
}
