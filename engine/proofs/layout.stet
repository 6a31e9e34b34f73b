// Why a layout is valid, and what follows from that.
part of layout

pub spec fn walls_in_front(cells: Int) -> Int {
  if cells < 8 { 1 } else { max(1, 3 - cells % 8) }
}

// The walls below a bit, and above one.
pub spec fn walls_below(bit: Int) -> u8 {
  if 0 <= bit < 8 { ~(u8(0xff) <<% bit) } else { 0 }
}

pub spec fn walls_above(bit: Int) -> u8 {
  if 0 <= bit < 8 { ~(u8(0xff) >> (7 - bit)) } else { 0 }
}

// The walls in one of the bytes of a lane of this many cells.
pub spec fn walls_of(cells: Int, byte: Int) -> u8 {
  (if byte == 0 { walls_below(walls_in_front(cells)) } else { 0 })
    | if byte == cells / 8 { walls_above((walls_in_front(cells) + cells - 1) % 8) } else { 0 }
}

spec fn are_end_to_end(starts: [u32], given: [u32]) -> Bool {
  starts.size == given.size + 1
    and starts[0] == 0
    and every lane in 0..given.size { starts[lane + 1] == starts[lane] + given[lane] / 8 + 1 }
}

spec fn owner(starts: [u32], byte: Int) -> Int {
  decreases byte
  claim result >= 0

  if byte <= 0 { return 0 }
  lane = owner(starts, byte - 1)
  if lane + 1 < starts.size and starts[lane + 1] == byte { lane + 1 } else { lane }
}

spec fn Layout.has_sizes(self) -> Bool {
  are_end_to_end(@starts, @given)
    and @row_lanes.size == (@start(@lane_count()) + 63) / 64
    and @walls.size == 64 * (@row_lanes.size + 1)
    and @lengths.size >= @lane_count() + 64
    and @ends.size == @lengths.size + 1
    and @ends[0] == 63
}

spec fn Layout.is_byte_laid_out(self, byte: Int, done: Int) -> Bool {
  lane = @lane_of(byte)
  if lane < done {
    @walls.get(byte) == walls_of(@cells(lane), byte - @start(lane))
      and @ends_lane(byte) == (byte + 1 == @start(lane + 1))
  } else {
    @walls.get(byte) == 0 and not @ends_lane(byte)
  }
}

// The first `done` lanes have been laid out.
spec fn Layout.is_laid_out(self, done: Int) -> Bool {
  @has_sizes()
    and 0 <= done <= @lane_count()
    and (every byte in 0..@walls.size { @is_byte_laid_out(byte, done) })
    and every lane in 0..done {
      @lengths[lane] == min(@cells(lane), long) and @ends[lane + 1] == (@start(lane + 1) - 1) % 64
    }
}

// The number of lanes that end before a row's byte k.
pub spec fn ends_before(last_bytes: u64, k: Int) -> Int {
  if 0 <= k < 64 {
    (last_bytes & ((u64(1) << k) - 1)).count_ones()
  } else {
    last_bytes.count_ones()
  }
}

pub spec fn RowLanes.is_counted(self) -> Bool {
  every word in 0..8 { @ended_before[word] == ends_before(@last_bytes, 8 * word) }
}

proof fn ends_in_word(last_bytes: u64, word: Int, k: Int) {
  require 0 <= word < 8, 0 <= k < 8
  claim ends_before(last_bytes, 8 * word + k)
    == ends_before(last_bytes, 8 * word)
      + (u8.wrap(last_bytes >> (8 * word)) & ((u8(1) << k) - 1)).count_ones()
}

proof fn one_more_byte(last_bytes: u64, k: Int) {
  require 0 <= k < 64
  claim ends_before(last_bytes, k + 1) == ends_before(last_bytes, k) + Int(has_bit(last_bytes, k))
}

proof fn owner_has_byte(starts: [u32], given: [u32], byte: Int) {
  require are_end_to_end(starts, given), byte >= 0
  decreases byte
  claim owner(starts, byte) <= given.size and starts[owner(starts, byte)] <= byte
  claim owner(starts, byte) == given.size or byte < starts[owner(starts, byte) + 1]

  if byte > 0 { owner_has_byte(starts, given, byte - 1) }
}

proof fn compare_owner(starts: [u32], given: [u32], lane: Int, byte: Int) {
  require are_end_to_end(starts, given), 0 <= lane <= given.size, byte >= 0
  claim (owner(starts, byte) < lane) == (byte < starts[lane])

  owner_has_byte(starts, given, byte)
}

proof fn bytes_of_lane(starts: [u32], given: [u32], lane: Int) {
  require are_end_to_end(starts, given), 0 <= lane < given.size
  claim starts[lane + 1] <= starts[given.size]
  claim every byte: Size {
    (owner(starts, byte) == lane) == (starts[lane] <= byte < starts[lane + 1])
  } by {
    compare_owner(starts, given, lane, byte)
    compare_owner(starts, given, lane + 1, byte)
  }
}

proof fn no_lane_is_laid_out(layout: Layout) {
  require layout.has_sizes()
  require every byte in layout.walls { byte == 0 }
  require every row in layout.row_lanes { row.last_bytes == 0 }
  claim layout.is_laid_out(0)
}

pub proof fn sizes_fit(layout: Layout) {
  require layout.is_valid()
  claim layout.starts.size == layout.lane_count() + 1 and layout.start(0) == 0
  claim layout.row_lanes.size == (layout.start(layout.lane_count()) + 63) / 64
  claim layout.walls.size == 64 * (layout.row_lanes.size + 1)
  claim layout.lengths.size >= layout.lane_count() + 64
  claim layout.ends.size == layout.lengths.size + 1 and layout.ends[0] == 63
  claim layout.lane_of(0) == 0
}

// A byte is before a lane's start exactly when it's in an earlier lane.
pub proof fn byte_is_before(layout: Layout, byte: Int, lane: Int) {
  require layout.is_valid(), 0 <= lane <= layout.lane_count(), byte >= 0
  claim (layout.lane_of(byte) < lane) == (byte < layout.start(lane))

  compare_owner(layout.starts, layout.given, lane, byte)
}

pub proof fn byte_is_placed(layout: Layout, byte: Int) {
  spec lane = layout.lane_of(byte)

  require layout.is_valid(), 0 <= byte < layout.walls.size

  claim 0 <= lane <= layout.lane_count() and layout.start(lane) <= byte
  claim if lane < layout.lane_count() {
    byte < layout.start(lane + 1)
      and layout.walls[byte] == walls_of(layout.cells(lane), byte - layout.start(lane))
  }

  claim layout.ends_lane(byte)
    == (lane < layout.lane_count() and byte + 1 == layout.start(lane + 1))
  claim layout.lane_of(byte + 1) == lane + Int(layout.ends_lane(byte))
}

pub proof fn byte_of_lane(layout: Layout, lane: Int, byte: Int) {
  require layout.has_lane(lane), layout.start(lane) <= byte < layout.start(lane + 1)
  claim layout.lane_of(byte) == lane and byte < 64 * layout.row_lanes.size
  claim layout.walls.get(byte) == walls_of(layout.cells(lane), byte - layout.start(lane))
  claim layout.ends_lane(byte) == (byte + 1 == layout.start(lane + 1))

  bytes_of_lane(layout.starts, layout.given, lane)
}

pub proof fn lane_is_placed(layout: Layout, lane: Int) {
  spec cells = layout.cells(lane)
  spec first = layout.start(lane)
  spec last = layout.start(lane + 1) - 1

  require layout.has_lane(lane)

  claim last == first + cells / 8 and last < 64 * layout.row_lanes.size
  claim layout.front(lane) / 8 == first and layout.back(lane) / 8 == last
  claim layout.lengths.get(lane) == u8(min(cells, long))
  claim layout.ends.get(lane + 1) == u8(last % 64)
  claim layout.walls.get(first) is some(walls)
    and (cells == 0 or (~walls).trailing_zeros() == walls_in_front(cells))
  claim layout.walls.get(last) is some(walls)
    and (~walls | 1).bit_width() - 1 == layout.back(lane) % 8

  byte_of_lane(layout, lane, first)
  byte_of_lane(layout, lane, last)
  walls_at_ends(cells)
}

proof fn walls_at_ends(cells: Int) {
  require cells >= 0
  claim cells == 0 or (~walls_of(cells, 0)).trailing_zeros() == walls_in_front(cells)
  claim (~walls_of(cells, cells / 8) | 1).bit_width() - 1 == (walls_in_front(cells) + cells - 1) % 8
}

// A lane's bytes hold walls, apart from its cells.
pub proof fn wall_is_placed(layout: Layout, lane: Int, position: Int) {
  require layout.has_lane(lane), 8 * layout.start(lane) <= position < 8 * layout.start(lane + 1)
  claim layout.walls.get(position / 8) is some(walls)
    and has_bit(walls, position % 8) == not layout.front(lane) <= position <= layout.back(lane)

  lane_is_placed(layout, lane)
  byte_of_lane(layout, lane, position / 8)
}

// Counting the ends in a row tells which lane one of its bytes is in.
pub proof fn lanes_in_row(layout: Layout, row: Int, k: Int) {
  require layout.is_valid(), 0 <= row < layout.row_lanes.size, 0 <= k <= 64
  decreases k
  claim layout.row_lanes[row].is_counted() by { unfold layout.is_valid() }
  claim layout.lane_of(64 * row + k)
    == layout.lane_of(64 * row) + ends_before(layout.row_lanes[row].last_bytes, k)
  claim 0 <= ends_before(layout.row_lanes[row].last_bytes, k) <= k

  if k > 0 {
    lanes_in_row(layout, row, k - 1)
    one_more_byte(layout.row_lanes[row].last_bytes, k - 1)
  }
}
