// Deals each lane's cars among its turns, in their shares.
//
// Before each deal every turn earns its share in credit. The turn with the most credit gets the
// car, the earliest on a tie, and pays the total of the shares. This is smooth weighted
// round-robin: it spreads each turn's cars evenly, and gives exact shares over every `total` cars.
//
// A narrow lane has at most four turns, whose shares each fit in a byte, and a block of those is
// dealt at once. Any other lane is wide, and is dealt by itself.
import parallel
import ../plan { Plan, out_of_town }
import ./lane_sets { BitNumber, LaneSet, block_count, district_blocks, district_count, each_bit }
import ./rows { Row, has_bit }

const max_narrow_turns = 4

// A lane's credits add up to 0, and none falls as low as minus the total of its shares. A narrow
// lane's are stored with this added, so that none is negative.
const no_credit = 255 * max_narrow_turns

type Credit = u16 where it <= 4 * no_credit

// The place of a lane's first target among its block's, where each lane has four at most.
type Offset = u8 where it <= 63 * max_narrow_turns

// Column k is for lane k of the block. A missing turn has a share of 0, and so never wins.
type NarrowLanes {
  shares: [Row; 4] = [[0; 64]; 4],
  credits: [[Credit; 64]; 3] = [[no_credit; 64]; 3],  // The fourth follows from these.
  offsets: [Offset; 64] = [0; 64],
}

type Block {
  first_target: Size = 0,
  wide_lanes: u64 = 0,
  wide_before: u32 = 0,  // The number of wide lanes in earlier blocks.
}

type WideTurn { to: u32 = 0, share: u32 = 0, credit: Int = 0 }

pub type Turns {
  // Where each turn of a narrow lane leads. A wide lane has one, which each deal overwrites.
  targets: List<u32> = [],
  choices: List<Row>,  // For each lane, the place of its heading among its block's targets.
  blocks: List<Block>,
  narrow: List<NarrowLanes>,
  wide_turns: List<WideTurn> = [],
  // Where each wide lane's turns start, and where the last one's end.
  wide_starts: List<Size> = [0],
}

pub fn Turns.new(plan: Plan) -> Turns {
  count = block_count(plan.lane_count())
  var made = Turns {
    choices: List.filled(count, [u8(0); 64]),
    blocks: List.filled(count, Block {}),
    narrow: List.filled(count, NarrowLanes {}),
  }

  made.make_room(plan)
  made.add_turns(plan)
  made.deal(LaneSet.of_all(plan.lane_count()))
  made
}

fn Turns.make_room(edit self, plan: Plan) {
  var turn_counts = List.filled(plan.lane_count(), 0)
  plan.each_turn((lane, _, share) => {
    turn_counts[lane] += 1
    is_wide = turn_counts[lane] > max_narrow_turns or share > 255
    @blocks[lane / 64].wide_lanes |= u64(is_wide) << (lane % 64)
  })

  var target_count = 0, wide_count = 0
  for lane, turn_count in turn_counts {
    edit block = @blocks[lane / 64]
    if lane % 64 == 0 {
      block.first_target = target_count
      block.wide_before = u32(@wide_starts.size - 1)
    }

    @narrow[lane / 64].offsets[lane % 64] = u8(target_count - block.first_target)
    if has_bit(block.wide_lanes, lane % 64) {
      target_count += 1
      wide_count += turn_count
      @wide_starts.push(wide_count)
    } else {
      target_count += turn_count
    }
  }

  @targets = List.filled(target_count, out_of_town)
  @wide_turns = List.filled(wide_count, WideTurn {})
}

fn Turns.add_turns(edit self, plan: Plan) {
  var wide_ends = copy @wide_starts
  plan.each_turn((lane, to, share) => {
    (block, k) = (@blocks[lane / 64], lane % 64)
    if has_bit(block.wide_lanes, k) {
      edit end = wide_ends[block.wide_number(k)]
      @wide_turns[end] = WideTurn { to, share }
      end += 1
    } else {
      edit lanes = @narrow[lane / 64]
      turn = lanes.shares.count(shares => shares[k] > 0)
      lanes.shares[turn][k] = u8(share)
      @targets[block.first_target + lanes.offsets[k] + turn] = to
    }
  })
}

inline fn Block.wide_number(self, k: BitNumber) -> Size {
  Int(@wide_before) + (@wide_lanes & ((u64(1) << k) - 1)).count_ones()
}

// Where a lane's front car will go, or the next car to come if it's empty.
pub inline fn Turns.heading(self, lane: Size) -> u32 { @headings(lane / 64).of(lane % 64) }

pub type Headings { targets: [u32], choices: read Row }

pub inline fn Turns.headings(self, block: Size) -> Headings {
  Headings { targets: @targets[@blocks[block].first_target..], choices: @choices[block] }
}

// Starts loading a block's targets, unless it's the last block or beyond it.
pub inline fn Turns.prefetch(self, block: Size) {
  if block + 1 >= @blocks.size { return }
  for at in @blocks[block].first_target..@blocks[block + 1].first_target by 16 {
    @targets.prefetch(at)
  }
}

pub inline fn Headings.of(self, k: BitNumber) -> u32 { @targets[@choices[k]] }

// Chooses the heading of the next car in each of these lanes.
pub fn Turns.deal(edit self, lanes: LaneSet) {
  edit narrow = @narrow[..]
  edit choices = @choices[..]
  parallel.each_index(district_count(64 * narrow.size), district => {
    deal_narrow(
      lanes.words.chunk_up_to(district, district_blocks),
      edit narrow.chunk_up_to(district, district_blocks),
      edit choices.chunk_up_to(district, district_blocks),
    )
  })

  if @wide_turns.is_empty() { return }
  for index, block in @blocks {
    each_bit(lanes.words[index] & block.wide_lanes, k => {
      number = block.wide_number(k)
      to = deal_wide(edit @wide_turns[@wide_starts[number]..@wide_starts[number + 1]])
      @targets[block.first_target + @choices[index][k]] = to
    })
  }
}

simd fn deal_narrow(lanes: [u64], edit narrow: [NarrowLanes], edit choices: [Row]) {
  for block, word in lanes {
    if word != 0 { narrow[block].deal(word, edit choices[block]) }
  }
}

// A wide lane has no shares here, so it always gets its first and only target.
inline fn NarrowLanes.deal(edit self, lanes: u64, edit choices: Row) {
  for half in 0..2 {
    var credits = [[i16(0); 32]; 3], turns = [u8(0); 32]
    dealt = lanes >> (32 * half)

    // A lane that isn't dealt earns nothing, and so pays nothing.
    var earned = [[i16(0); 32]; 4]
    for turn in 0..4 {
      for k in 0..32 {
        earned[turn][k] = if has_bit(dealt, k) { i16(@shares[turn][32 * half + k]) } else { 0 }
      }
    }

    for k in 0..32 {
      total = earned[0][k] + earned[1][k] + earned[2][k] + earned[3][k]
      first = i16(@credits[0][32 * half + k]) + earned[0][k]
      second = i16(@credits[1][32 * half + k]) + earned[1][k]
      third = i16(@credits[2][32 * half + k]) + earned[2][k]
      fourth = total + 4 * no_credit - first - second - third
      most = max(max(first, second), max(third, fourth))
      is_first = first == most
      is_second = (second == most) & (not is_first)
      is_third = (third == most) & (not is_first) & (not is_second)
      credits[0][k] = if is_first { first - total } else { first }
      credits[1][k] = if is_second { second - total } else { second }
      credits[2][k] = if is_third { third - total } else { third }
      turns[k] = if is_first { 0 } else if is_second { 1 } else if is_third { 2 } else { 3 }
    }

    for turn in 0..3 {
      for k in 0..32 { @credits[turn][32 * half + k] = u16(credits[turn][k]) }
    }

    for k in 0..32 {
      lane = 32 * half + k
      choices[lane] = if has_bit(dealt, k) { @offsets[lane] + turns[k] } else { choices[lane] }
    }
  }
}

inline fn deal_wide(edit turns: [WideTurn]) -> u32 {
  var total = 0, richest = 0, most = Int.min_value()
  for index, edit turn in turns {
    turn.credit += turn.share
    total += turn.share
    richest = if turn.credit > most { index } else { richest }
    most = max(most, turn.credit)
  }

  turns[richest].credit -= total
  turns[richest].to
}
