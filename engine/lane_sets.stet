// Groups and sets of lanes.
//
// Lanes are grouped by their numbers. A block of 64 is what vector code takes at once, and a
// district of 64 blocks is what one core takes at once.
import masks

pub const district_blocks = 64
pub const district_lanes = 64 * district_blocks

pub fn block_count(lane_count: Size) -> Size { lane_count.ceil_div(64) }

pub fn district_count(lane_count: Size) -> Size { lane_count.ceil_div(district_lanes) }

// A bit for each lane, and so a word for each block.
pub data LaneSet { words: List<u64> }

pub fn LaneSet.new(lane_count: Size) -> LaneSet {
  LaneSet { words: List.filled(block_count(lane_count), u64(0)) }
}

pub fn LaneSet.of_all(lane_count: Size) -> LaneSet {
  LaneSet { words: List.filled_by(block_count(lane_count), block => lanes_of(block, lane_count)) }
}

// Makes room for more lanes, which aren't in the set.
pub fn LaneSet.grow_to(edit self, lane_count: Size) {
  claim @words.size == max(old @words.size, (lane_count + 63) / 64)
  claim every lane: Int { @holds(lane) == (old self).holds(lane) }

  @words.grow_to(block_count(lane_count), 0)
}

// A bit for each lane of a block, but none for the spare ones that fill the last block.
pub inline fn lanes_of(block: Size, lane_count: Size) -> u64 {
  claim every k in 0..64 { has_bit(result, k) == (64 * block + k < lane_count) }

  u64.max_value() >> max(0, 64 * (block + 1) - lane_count)
}

// What `has` returns, for claims, which can't call code that might panic.
pub spec fn LaneSet.holds(self, lane: Int) -> Bool { has_lane(@words, lane) }

// The set has a word for each block of a town with this many lanes.
pub spec fn LaneSet.fits(self, lane_count: Int) -> Bool { @words.size == (lane_count + 63) / 64 }

pub spec fn LaneSet.is_within(self, lane_count: Int) -> Bool {
  every lane in lane_count..64 * @words.size { not @holds(lane) }
}

pub spec fn LaneSet.includes(self, other: LaneSet) -> Bool {
  every lane in 0..64 * other.words.size {
    if other.holds(lane) { @holds(lane) }
  }
}

pub spec fn has_lane(words: [u64], lane: Int) -> Bool {
  0 <= lane < 64 * words.size and has_bit(words[lane / 64], lane % 64)
}

pub inline fn LaneSet.has(self, lane: Size) -> Bool {
  claim result == @holds(lane)

  (@words[lane / 64] >> (lane % 64)) & 1 == 1
}

pub inline fn LaneSet.add(edit self, lane: Size) {
  claim every other: Size { @holds(other) == (other == lane or (old self).holds(other)) }

  @words[lane / 64] |= u64(1) << (lane % 64)
}

pub inline fn LaneSet.set(edit self, lane: Size, is_in: Bool) {
  claim every other: Size {
    @holds(other) == if other == lane { is_in } else { (old self).holds(other) }
  }

  edit word = @words[lane / 64]
  word = (word & ~(u64(1) << (lane % 64))) | (u64(is_in) << (lane % 64))
}

pub fn LaneSet.add_all(edit self, other: LaneSet) {
  require other.words.size == @words.size
  claim every lane: Int {
    @holds(lane) == ((old self).holds(lane) or other.holds(lane))
  }

  for block, edit word in @words { word |= other.words[block] }
}

pub fn LaneSet.keep_only(edit self, other: LaneSet) {
  require other.words.size == @words.size
  claim every lane: Int {
    @holds(lane) == ((old self).holds(lane) and other.holds(lane))
  }

  for block, edit word in @words { word &= other.words[block] }
}

pub simd fn LaneSet.count(self) -> Int {
  claim if result == 0 {
    every lane: Size { not @holds(lane) }
  }

  @words.sum(word => word.count_ones())
}

pub fn LaneSet.is_empty(self) -> Bool {
  claim if result {
    every lane: Size { not @holds(lane) }
  }

  @words.all(word => word == 0)
}

pub fn LaneSet.clear(edit self) {
  claim every lane: Int { not @holds(lane) }

  @words.fill(0)
}

pub fn LaneSet.list(self) -> List<u32> {
  claim every lane: u32 {
    if @holds(lane) { result.has(lane) }
  }

  var lanes = List<u32>()
  for block, word in @words {
    // The proof has to say which bits are left, which `each_bit` would hide.
    var remaining = word
    while remaining != 0 {
      invariant every lane: u32 {
        if @holds(lane) and lane < 64 * (block + 1) {
          lanes.has(lane) or has_bit(remaining, lane - 64 * block)
        }
      }

      lanes.push(u32(64 * block + masks.first_set_bit(remaining)))
      remaining = masks.clear_first_set_bit(remaining)
    }
  }

  lanes
}

pub type BitNumber = Int where 0 <= it < 64

// Visits the bits that are set, starting with the lowest.
//
// An invariant in `visit` can't see `remaining`, so it can say that only set bits are visited, but
// not that all of them are. A loop whose proof needs that walks the bits itself.
pub inline fn each_bit<E>(word: u64, visit: fn(BitNumber) fails E) {
  var remaining = word
  while remaining != 0 {
    invariant remaining & ~word == 0

    visit(remaining.trailing_zeros())
    remaining &= remaining - 1
  }
}
