// Where the lanes of one district lie in its bit planes, which is fixed once it's made.
//
// A position is a bit's number in a plane. Each lane takes whole bytes. They start with its stop
// line, and then have a bit for each cell, from the front of the lane to its back. The line and any
// spare bits are walls, which never hold a car:
//
//     position   0 1 2 3 4 5 6 7   8 9 10 11 12 13 14 15   16 17 18 19 20 21 22 23
//     holds      # 2 1 0 # # # #   # #  8  7  6  5  4  3    2  1  0  #  #  #  #  #
//                '-- lane 0 ---'   '------------------ lane 1 -------------------'
//
// Cars drive toward lower positions, and brake for a wall as they do for a car, so driving needn't
// know where lanes begin and end. Spare bits go in front where that leaves three cells in the last
// byte, so that all that happens at a junction is in a lane's first byte or its last.
//
// A layout numbers its lanes from 0.
import ./lane_sets { block_count }
import ./rows { Row, pick, row_by }

// Stands in for the length and the queue of a lane of this many cells or more.
pub const long: u8 = 255

type LaneOffset = u8 where it <= 56

// Says which lane each byte of a row is in.
pub type RowLanes {
  pub readonly last_bytes: u64 = 0,  // A bit for each byte that ends a lane.
  // For each word, the lanes that end before it in the row.
  ended_before: [LaneOffset; 8] = [0; 8],
}

// For each byte of the row, how many lanes come between the row's first lane and its own.
pub inline fn RowLanes.offsets(self) -> Row {
  earlier_in_word = row_by(k => u8.wrap(@last_bytes >> (8 * (k / 8))) & ((u8(1) << (k % 8)) - 1))
  counts = row_by(k => u8(earlier_in_word[k].count_ones()))
  row_by(k => @ended_before[k / 8] + counts[k])
}

// Gives each byte of the row its lane's item, from items that start with the row's first lane.
pub inline fn RowLanes.spread(self, items: Row) -> Row { pick(items, @offsets()) }

pub type Layout {
  // The planes end with a row that has no lanes, so that every other row has one behind it.
  pub readonly walls: List<u8>,
  pub readonly row_lanes: List<RowLanes>,
  pub readonly has_long_lane: List<Bool>,  // For each row, whether it has any of a long lane.
  pub readonly starts: List<u32>,  // Each lane's first byte, and then where the last lane ends.
  // These have a byte for each lane, and spare ones, so that a row can start at any lane.
  pub readonly lengths: List<u8>,
  pub readonly backs: List<u8>,  // The position of cell 0, modulo 256.
  // The place of each lane's last byte in its row, after one for before the first lane.
  pub readonly ends: List<u8>,
}

// Lays out lanes with these numbers of cells.
pub fn Layout.new(lengths: [u32]) -> Layout {
  var starts = List.filled(lengths.size + 1, u32(0))
  for lane, length in lengths { starts[lane + 1] = starts[lane] + length / 8 + 1 }

  row_count = Int(starts[lengths.size]).ceil_div(64)
  padded_lanes = 64 * (block_count(lengths.size) + 1)
  var layout = Layout {
    walls: List.filled(64 * (row_count + 1), u8(0)),
    row_lanes: List.filled(row_count, RowLanes {}),
    has_long_lane: List.filled(row_count, false),
    starts,
    lengths: List.filled(padded_lanes, u8(0)),
    ends: List.filled(padded_lanes + 1, u8(63)),
    backs: List.filled(padded_lanes, u8(0)),
  }

  for lane, length in lengths { layout.lay_out(lane, length) }
  for edit row in layout.row_lanes {
    for word in 0..8 {
      row.ended_before[word] = u8((row.last_bytes & ((u64(1) << (8 * word)) - 1)).count_ones())
    }
  }

  layout
}

fn Layout.lay_out(edit self, lane: Size, length: Int) {
  (first, last) = (@first_byte(lane), @last_byte(lane))
  front_walls = if first == last { 1 } else { max(1, 3 - length % 8) }
  @walls[first] |= ~(u8(0xff) <<% front_walls)
  @walls[last] |= ~(u8(0xff) >> (8 * (last + 1 - first) - front_walls - length))
  @row_lanes[last / 64].last_bytes |= u64(1) << (last % 64)
  @lengths[lane] = u8(min(length, long))
  @backs[lane] = u8(@position(lane, 0) % 256)
  @ends[lane + 1] = u8(last % 64)
  if length >= long { @has_long_lane[first / 64..last / 64 + 1].fill(true) }
}

pub inline fn Layout.length(self, lane: Size) -> Int {
  if @lengths[lane] < long { @lengths[lane] } else { @position(lane, 0) + 1 - @front(lane) }
}

pub inline fn Layout.first_byte(self, lane: Size) -> Size { @starts[lane] }

pub inline fn Layout.last_byte(self, lane: Size) -> Size { @starts[lane + 1] - 1 }

// Cell 0 is where cars come into the lane.
pub inline fn Layout.position(self, lane: Size, cell: Size) -> Size {
  last = @last_byte(lane)
  8 * last + (~@walls[last]).bit_width() - 1 - cell
}

// The position of the cell at a lane's stop line.
inline fn Layout.front(self, lane: Size) -> Size {
  first = @first_byte(lane)
  8 * first + (~@walls[first]).trailing_zeros()
}
