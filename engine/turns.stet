// Deals each lane's cars among its turns, in their shares.
//
// Before each deal every turn earns its share in credit. The turn with the most credit gets the
// car, the earliest on a tie, and pays the total of the shares. This is smooth weighted
// round-robin: it spreads each turn's cars evenly, and gives exact shares over every `total` cars.
//
// A turn's credit is what it's owed, in parts of a car. Only a turn that's owed something gets a
// car, so none is ever a whole car ahead, and as the debts add up to 0, none is as many cars behind
// as there are turns. That holds whatever the shares are at each deal. A lane keeps what it owes
// through new shares, so the bound counts the longest list of turns and exits that it has had since
// it last started afresh. deals.stet says how the debts are kept.
//
// A narrow lane has at most four turns, whose shares each fit in a byte, and a block of those is
// dealt at once. Any other lane is wide, and is dealt by itself.
part deals, packing, proofs/turns

import parallel
import ../plan { Plan, out_of_town }
import ./debts { Rests }
import ./lane_sets {
  BitNumber, LaneSet, block_count, district_blocks, district_count, district_lanes, each_bit,
  has_lane,
}
import ./rows { Row, has_bit }

const max_narrow_turns = 4
const max_narrow_share = 255

// A lane's credits add up to 0, and no deal takes one as low as minus the total of its shares. A
// narrow lane's are stored with this added, so that none is negative. A turn that was listed
// several times can bring a lower one to new shares, and that makes the lane wide.
const no_credit = max_narrow_share * max_narrow_turns

type Credit = u16 where it <= 4 * no_credit

// The place of a lane's first target among its block's, where each lane has four at most.
type Offset = u8 where it <= 63 * max_narrow_turns

// Column k is for lane k of the block. A missing turn has a share of 0, and so never wins.
type NarrowLanes {
  shares: [Row; 4] = [[0; 64]; 4],
  credits: [[Credit; 64]; 3] = [[no_credit; 64]; 3],  // The fourth follows from these.
  offsets: [Offset; 64] = [0; 64],
}

type Block {
  first_target: Size = 0,
  wide_lanes: u64 = 0,
  wide_before: u32 = 0,  // The number of wide lanes in earlier blocks.
}

type WideTurn { to: u32 = 0, share: Size = 0, credit: Int = 0 }

inline fn is_wide(turns: [WideTurn]) -> Bool {
  turns.size > max_narrow_turns
    or turns.any(turn => turn.share > max_narrow_share or turn.credit < -no_credit)
}

// A change to the roads packs again only the districts that it touches.
pub type Turns { districts: List<District> }

// A district numbers its lanes and blocks from 0, but its turns lead to the town's numbers.
type District {
  // Where each turn of a narrow lane leads. A wide lane has one, which each deal overwrites.
  targets: List<u32> = [],
  choices: List<Row>,  // For each lane, the place of its heading among its block's targets.
  blocks: List<Block>,
  narrow: List<NarrowLanes>,
  wide_turns: List<WideTurn> = [],
  // Where each wide lane's turns start, and where the last one's end.
  wide_starts: List<Size> = [0],
  carries: Carries,
}

// The number of lanes in a district of a town that has this many.
fn lanes_in(district: Size, lane_count: Size) -> Size {
  (lane_count - district * district_lanes).clamp(0, district_lanes)
}

inline fn known_lanes_in(district: Size, lane_count: ProofOnly<Size>) -> ProofOnly<Size> {
  proof_only(lanes_in(district, lane_count))
}

inline fn District.first_target(self, lane: Size) -> Size {
  @blocks[lane / 64].first_target + @narrow[lane / 64].offsets[lane % 64]
}

inline fn Block.wide_number(self, k: BitNumber) -> Size {
  Int(@wide_before) + (@wide_lanes & ((u64(1) << k) - 1)).count_ones()
}

// Where a lane's front car will go, or the next car to come if it's empty.
pub inline fn Turns.heading(self, lane: Size) -> u32 {
  claim result == @target(lane)

  @districts[lane / district_lanes].heading(lane % district_lanes)
}

inline fn District.heading(self, lane: Size) -> u32 {
  claim result == @target(lane)

  @headings(lane / 64).of(lane % 64)
}

pub inline fn Turns.prefetch_heading(self, lane: Size) {
  headings = @headings(lane / 64)
  headings.targets.prefetch(headings.choices[lane % 64])
}

pub type Headings { targets: [u32], choices: read Row }

pub inline fn Turns.headings(self, block: Size) -> Headings {
  claim every k in 0..64 { result.target(k) == @target(64 * block + k) }

  @districts[block / district_blocks].headings(block % district_blocks)
}

inline fn District.headings(self, block: Size) -> Headings {
  claim every k in 0..64 { result.target(k) == @target(64 * block + k) }

  Headings { targets: @targets[@blocks[block].first_target..], choices: @choices[block] }
}

// Starts loading a block's targets, if there is such a block.
pub inline fn Turns.prefetch(self, block: Size) {
  district = @districts.get(block / district_blocks) else return
  own = district.blocks.get(block % district_blocks) else return
  end = district.blocks.get(block % district_blocks + 1)?.first_target else district.targets.size
  for at in own.first_target..end by 16 { district.targets.prefetch(at) }
}

pub inline fn Headings.of(self, k: BitNumber) -> u32 { @targets[@choices[k]] }

pub spec fn Headings.target(self, k: BitNumber) -> u32 {
  @targets.get(@choices[k]) else out_of_town
}

// Chooses the heading of the next car in each of these lanes.
pub fn Turns.deal(edit self, lanes: LaneSet, lane_count: ProofOnly<Size>) {
  proved require @is_valid(lane_count)
  claim @is_valid(lane_count)

  // The other lanes' front cars don't change their minds.
  claim if lanes.is_within(lane_count) {
    every lane in 0..lane_count {
      lanes.holds(lane) or @target(lane) == (old self).target(lane)
    }
  }

  edit districts = @districts[..]
  parallel.each_index(districts.size, district => {
    districts[district].deal(
      lanes.words.chunk_up_to(district, district_blocks),
      known_lanes_in(district, lane_count),
    )
  })
}

fn District.deal(edit self, lanes: [u64], lane_count: ProofOnly<Size>) {
  proved require @is_valid(lane_count)
  claim @is_valid(lane_count)
  claim if is_within(lanes, lane_count) {
    every lane in 0..lane_count {
      has_lane(lanes, lane) or @target(lane) == (old self).target(lane)
    }
  }

  @carries.note_dealt(lanes)
  spec before = self
  deal_narrow(lanes, edit @narrow, edit @choices)
  proof narrow_lanes_are_dealt(before, lanes, self, lane_count)
  if @wide_turns.is_empty() { return }
  spec dealt = self
  for index, block in @blocks {
    each_bit(lanes[index] & block.wide_lanes, k => {
      invariant dealt.keeps_targets(@targets, lanes, lane_count)

      prove has_lane(lanes, 64 * index + k)
      proof slot_is_own(dealt, lane_count, 64 * index + k)
      number = block.wide_number(k)
      to = deal_wide(edit @wide_turns[@wide_starts[number]..@wide_starts[number + 1]])
      @targets[block.first_target + @choices[index][k]] = to
    })
  }
}

simd fn deal_narrow(lanes: [u64], edit narrow: [NarrowLanes], edit choices: [Row]) {
  proved require choices.size == narrow.size
  claim every block in 0..narrow.size {
    is_dealt(
      (old narrow)[block],
      (old choices)[block],
      lanes.get(block) else 0,
      narrow[block],
      choices[block],
    )
  }

  for block, word in lanes {
    if word != 0 { narrow[block].deal(word, edit choices[block]) }
  }
}

// A wide lane has no shares here, so it always gets its first and only target.
inline fn NarrowLanes.deal(edit self, lanes: u64, edit choices: Row) {
  claim is_dealt(old self, old choices, lanes, self, choices)

  for half in 0..2 {
    invariant every k in 0..32 * half {
      is_lane_dealt(old self, old choices, lanes, self, choices, k)
    }

    invariant every k in 32 * half..64 {
      choices[k] == (old choices)[k]
        and every turn in 0..3 { @credits[turn][k] == (old @credits)[turn][k] }
    }

    var credits = [[i16(0); 32]; 3], turns = [u8(0); 32]
    dealt = lanes >> (32 * half)

    // A lane that isn't dealt earns nothing, and so pays nothing.
    var earned = [[i16(0); 32]; 4]
    for turn in 0..4 {
      for k in 0..32 {
        earned[turn][k] = if has_bit(dealt, k) { i16(@shares[turn][32 * half + k]) } else { 0 }
      }
    }

    for k in 0..32 {
      invariant every done in 0..k {
        turns[done] < @turn_count(32 * half + done)
          and turns_in_use(
            @shares,
            32 * half + done,
            credits[0][done],
            credits[1][done],
            credits[2][done],
          ) <= @turn_count(32 * half + done)
      }

      total = earned[0][k] + earned[1][k] + earned[2][k] + earned[3][k]
      first = i16(@credits[0][32 * half + k]) + earned[0][k]
      second = i16(@credits[1][32 * half + k]) + earned[1][k]
      third = i16(@credits[2][32 * half + k]) + earned[2][k]
      fourth = total + 4 * no_credit - first - second - third
      most = max(max(first, second), max(third, fourth))
      is_first = first == most
      is_second = (second == most) & (not is_first)
      is_third = (third == most) & (not is_first) & (not is_second)
      credits[0][k] = if is_first { first - total } else { first }
      credits[1][k] = if is_second { second - total } else { second }
      credits[2][k] = if is_third { third - total } else { third }
      turns[k] = if is_first { 0 } else if is_second { 1 } else if is_third { 2 } else { 3 }
    }

    for turn in 0..3 {
      for k in 0..32 { @credits[turn][32 * half + k] = u16(credits[turn][k]) }
    }

    for k in 0..32 {
      lane = 32 * half + k
      choices[lane] = if has_bit(dealt, k) { @offsets[lane] + turns[k] } else { choices[lane] }
    }
  }
}

inline fn deal_wide(edit turns: [WideTurn]) -> u32 {
  var total = 0, richest = 0, most = Int.min_value()
  for index, edit turn in turns {
    turn.credit += turn.share
    total += turn.share
    richest = if turn.credit > most { index } else { richest }
    most = max(most, turn.credit)
  }

  turns[richest].credit -= total
  turns[richest].to
}

// What `heading` returns, for claims.
pub spec fn Turns.target(self, lane: Int) -> u32 {
  opaque
  if not 0 <= lane < district_lanes * @districts.size { return out_of_town }
  @districts[lane / district_lanes].target(lane % district_lanes)
}

pub spec fn Turns.is_valid(self, lane_count: Int) -> Bool {
  opaque
  @districts.size == (lane_count + district_lanes - 1) / district_lanes
    and every number, district in @districts {
      district.is_valid(min(district_lanes, lane_count - number * district_lanes))
    }
}

spec fn District.target(self, lane: Int) -> u32 { @targets.get(@slot(lane)) else out_of_town }

// Each lane only ever chooses among targets of its own.
spec fn District.is_valid(self, lane_count: Int) -> Bool {
  @has_blocks(lane_count) and every lane in 0..lane_count {
    @first_slot(lane) <= @slot(lane)
      and @end_slot(lane)
        <= if lane + 1 < lane_count { @first_slot(lane + 1) } else { @targets.size }
  }
}
