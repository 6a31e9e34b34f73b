// Switches lights that are green for one short stretch of their cycle, and red for another.
//
// Most lights are like that, and a block of them can count down at once.
import masks
import parallel
import ./lane_sets { LaneSet, block_count, district_blocks, district_count }
import ./rows { Row, has_bit, row_by }

pub const max_ticks = 255

// `remaining` is the ticks until the next switch, or 0 if the light never switches.
pub data Timer { remaining: u8 = 0, green_ticks: u8 = 0, red_ticks: u8 = 0 }

// A list of zeros gets its memory only when it's used, which is very slow if several cores ask at
// once. So the stretches, which don't matter yet, start at 1.
type Block { remaining: Row = [0; 64], green_ticks: Row = [1; 64], red_ticks: Row = [1; 64] }

pub type Timers { blocks: List<Block> }

pub fn Timers.new(lane_count: Size) -> Timers {
  Timers { blocks: List.filled(block_count(lane_count), Block {}) }
}

pub fn Timers.grow_to(edit self, lane_count: Size) {
  @blocks.grow_to(block_count(lane_count), Block {})
}

pub fn Timers.get(self, lane: Size) -> Timer {
  (block, k) = (@blocks[lane / 64], lane % 64)
  Timer {
    remaining: block.remaining[k],
    green_ticks: block.green_ticks[k],
    red_ticks: block.red_ticks[k],
  }
}

pub fn Timers.set(edit self, lane: Size, timer: Timer) {
  edit block = @blocks[lane / 64]
  block.remaining[lane % 64] = timer.remaining
  block.green_ticks[lane % 64] = timer.green_ticks
  block.red_ticks[lane % 64] = timer.red_ticks
}

// This has to be called for every tick.
pub fn Timers.advance(edit self, edit green: LaneSet) {
  edit blocks = @blocks[..]
  edit green_words = green.words[..]
  parallel.each_index(district_count(64 * blocks.size), district => {
    count_down(
      edit blocks.chunk_up_to(district, district_blocks),
      edit green_words.chunk_up_to(district, district_blocks),
    )
  })
}

simd fn count_down(edit blocks: [Block], edit green: [u64]) {
  for index, edit block in blocks {
    switching = masks.bitmask_x64(k => block.remaining[k] == 1)
    green_lanes = green[index] ^ switching
    green[index] = green_lanes
    stretches =
      row_by(k => if has_bit(green_lanes, k) { block.green_ticks[k] } else { block.red_ticks[k] })
    block.remaining = row_by(k => if has_bit(switching, k) {
      stretches[k]
    } else {
      block.remaining[k].saturating_sub(1)
    })
  }
}
