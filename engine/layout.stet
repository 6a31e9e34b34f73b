// Where the lanes of one district lie in its bit planes, which is fixed once it's made.
//
// A position is a bit's number in a plane. Each lane takes whole bytes. They start with its stop
// line, and then have a bit for each cell, from the front of the lane to its back. The line and any
// spare bits are walls, which never hold a car:
//
//     position   0 1 2 3 4 5 6 7   8 9 10 11 12 13 14 15   16 17 18 19 20 21 22 23
//     holds      # 2 1 0 # # # #   # #  8  7  6  5  4  3    2  1  0  #  #  #  #  #
//                '-- lane 0 ---'   '------------------ lane 1 -------------------'
//
// Cars drive toward lower positions, and brake for a wall as they do for a car, so driving needn't
// know where lanes begin and end. Spare bits go in front where that leaves three cells in the last
// byte, so that all that happens at a junction is in a lane's first byte or its last.
//
// A layout numbers its lanes from 0. One that's been removed has no cells, and so is a byte of
// walls.
part proofs/layout

import ./lane_sets { block_count }
import ./rows { Row, pick, row_by }

// Stands in for the length and the queue of a lane of this many cells or more.
pub const long: u8 = 255

type LaneOffset = u8 where it <= 56

// Says which lane each byte of a row is in.
pub type RowLanes {
  pub readonly last_bytes: u64 = 0,  // A bit for each byte that ends a lane.
  // For each word, the lanes that end before it in the row.
  ended_before: [LaneOffset; 8] = [0; 8],
}

// For each byte of the row, how many lanes come between the row's first lane and its own.
pub inline fn RowLanes.offsets(self) -> Row {
  claim if @is_counted() {
    every k in 0..64 { result[k] == ends_before(@last_bytes, k) }
  }

  prove every k in 0..64 {
    ends_before(@last_bytes, k)
      == ends_before(@last_bytes, 8 * (k / 8))
        + (u8.wrap(@last_bytes >> (8 * (k / 8))) & ((u8(1) << (k % 8)) - 1)).count_ones()
  } by {
    ends_in_word(@last_bytes, k / 8, k % 8)
  }

  earlier_in_word = row_by(k => u8.wrap(@last_bytes >> (8 * (k / 8))) & ((u8(1) << (k % 8)) - 1))
  counts = row_by(k => u8(earlier_in_word[k].count_ones()))
  row_by(k => @ended_before[k / 8] + counts[k])
}

// Gives each byte of the row its lane's item, from items that start with the row's first lane.
pub inline fn RowLanes.spread(self, items: Row) -> Row {
  claim if @is_counted() {
    every k in 0..64 { result[k] == items[ends_before(@last_bytes, k) % 64] }
  }

  pick(items, @offsets())
}

pub type Layout {
  // The planes end with a row that has no lanes, so that every other row has one behind it.
  pub readonly walls: List<u8>,
  pub readonly row_lanes: List<RowLanes>,
  pub readonly has_long_lane: List<Bool>,  // For each row, whether it has any of a long lane.
  pub readonly starts: List<u32>,  // Each lane's first byte, and then where the last lane ends.
  // These have a byte for each lane, and spare ones, so that a row can start at any lane.
  pub readonly lengths: List<u8>,
  pub readonly backs: List<u8>,  // The position of cell 0, modulo 256.
  // The place of each lane's last byte in its row, after one for before the first lane.
  pub readonly ends: List<u8>,
  given: ProofOnly<List<u32>>,  // The lengths that it was made from.
}

// Lays out lanes with these numbers of cells.
pub fn Layout.new(lengths: [u32]) -> Layout {
  claim result.is_valid() and result.lane_count() == lengths.size
  claim every lane in 0..lengths.size { result.cells(lane) == lengths[lane] }

  var starts = List.filled(lengths.size + 1, u32(0))
  for lane, length in lengths {
    invariant every i in 0..lane { starts[i + 1] == starts[i] + lengths[i] / 8 + 1 }

    starts[lane + 1] = starts[lane] + length / 8 + 1
  }

  row_count = Int(starts[lengths.size]).ceil_div(64)
  padded_lanes = 64 * (block_count(lengths.size) + 1)
  var layout = Layout {
    walls: List.filled(64 * (row_count + 1), u8(0)),
    row_lanes: List.filled(row_count, RowLanes {}),
    has_long_lane: List.filled(row_count, false),
    starts,
    lengths: List.filled(padded_lanes, u8(0)),
    ends: List.filled(padded_lanes + 1, u8(63)),
    backs: List.filled(padded_lanes, u8(0)),
    given: proof_only(lengths),
  }

  proof no_lane_is_laid_out(layout)
  for lane, length in lengths {
    invariant layout.is_laid_out(lane) and layout.given == lengths

    layout.lay_out(lane, length)
  }

  for index, edit row in layout.row_lanes {
    invariant every i in 0..index { layout.row_lanes[i].is_counted() }

    row.count_ends()
  }

  layout
}

fn RowLanes.count_ends(edit self) {
  claim @is_counted() and @last_bytes == old @last_bytes

  for word in 0..8 {
    @ended_before[word] = u8((@last_bytes & ((u64(1) << (8 * word)) - 1)).count_ones())
  }
}

fn Layout.lay_out(edit self, lane: Size, length: Int) {
  proved require @is_laid_out(lane), lane < @lane_count(), length == @cells(lane)
  claim @is_laid_out(lane + 1)

  spec before = self
  proof bytes_of_lane(@starts, @given, lane)
  (first, last) = (@first_byte(lane), @last_byte(lane))
  front_walls = if first == last { 1 } else { max(1, 3 - length % 8) }
  @walls[first] |= ~(u8(0xff) <<% front_walls)
  @walls[last] |= ~(u8(0xff) >> (8 * (last + 1 - first) - front_walls - length))
  @row_lanes[last / 64].last_bytes |= u64(1) << (last % 64)
  @lengths[lane] = u8(min(length, long))
  @backs[lane] = u8(@position(lane, 0) % 256)
  @ends[lane + 1] = u8(last % 64)
  if length >= long { @has_long_lane[first / 64..last / 64 + 1].fill(true) }

  prove every byte in 0..@walls.size {
    @ends_lane(byte) == (byte == last or before.ends_lane(byte))
  }
}

pub inline fn Layout.length(self, lane: Size) -> Int {
  claim if @has_lane(lane) { result == @cells(lane) }

  if @lengths[lane] < long {
    @lengths[lane]
  } else {
    @position(lane, 0) + 1 - @front_position(lane)
  }
}

// Whether these are the lengths of all of its lanes.
pub fn Layout.has_lengths(self, lengths: [u32]) -> Bool {
  claim if result and @is_valid() {
    lengths.size == @lane_count() and every lane, length in lengths { @cells(lane) == length }
  }

  if lengths.size != @size() { return false }
  for lane, length in lengths {
    if @length(lane) != length { return false }
  }

  true
}

// The number of lanes.
pub inline fn Layout.size(self) -> Size {
  claim if @is_valid() { result == @lane_count() }

  @starts.size - 1
}

pub inline fn Layout.first_byte(self, lane: Size) -> Size { @starts[lane] }

pub inline fn Layout.last_byte(self, lane: Size) -> Size { @starts[lane + 1] - 1 }

// Cell 0 is where cars come into the lane. If there are no cells, it's taken to be the stop line.
pub inline fn Layout.position(self, lane: Size, cell: Size) -> Size {
  claim if @has_lane(lane) { result == @back(lane) - cell }

  proof if @has_lane(lane) { lane_is_placed(self, lane) }
  last = @last_byte(lane)
  8 * last + (~@walls[last] | 1).bit_width() - 1 - cell
}

// The position of the cell at a lane's stop line.
inline fn Layout.front_position(self, lane: Size) -> Size {
  claim if @has_lane(lane) and @cells(lane) > 0 { result == @front(lane) }

  proof if @has_lane(lane) { lane_is_placed(self, lane) }
  first = @first_byte(lane)
  8 * first + (~@walls[first]).trailing_zeros()
}

// The claims are written in these terms.

pub spec fn Layout.lane_count(self) -> Int { @given.size }

pub spec fn Layout.has_lane(self, lane: Int) -> Bool { @is_valid() and 0 <= lane < @lane_count() }

pub spec fn Layout.cells(self, lane: Int) -> Int { Int(@given.get(lane) else 0) }

pub spec fn Layout.start(self, lane: Int) -> Int { Int(@starts.get(lane) else 0) }

// The positions of a lane's last cell, and of its cell 0.
pub spec fn Layout.front(self, lane: Int) -> Int { 8 * @start(lane) + walls_in_front(@cells(lane)) }

pub spec fn Layout.back(self, lane: Int) -> Int { @front(lane) + @cells(lane) - 1 }

// The lane that a byte is in. Past the last lane, it's the number of lanes.
pub spec fn Layout.lane_of(self, byte: Int) -> Int { owner(@starts, byte) }

pub spec fn Layout.ends_lane(self, byte: Int) -> Bool {
  0 <= byte < 64 * @row_lanes.size and has_bit(@row_lanes[byte / 64].last_bytes, byte % 64)
}

// Each list holds what its comment says, apart from `backs` and `has_long_lane`, which are only for
// listing the cars.
pub spec fn Layout.is_valid(self) -> Bool {
  opaque
  @is_laid_out(@lane_count()) and every row in @row_lanes { row.is_counted() }
}
