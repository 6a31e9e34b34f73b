// The lanes of one district, laid end to end in bit planes.
//
// A position is a bit's number in a plane. Each lane takes whole bytes. They start with its stop
// line, and then have a bit for each cell, from the front of the lane to its back. The line and any
// spare bits are walls, which never hold a car:
//
//     position   0 1 2 3 4 5 6 7   8 9 10 11 12 13 14 15   16 17 18 19 20 21 22 23
//     holds      # 2 1 0 # # # #   # #  8  7  6  5  4  3    2  1  0  #  #  #  #  #
//                '-- lane 0 ---'   '------------------ lane 1 -------------------'
//
// Cars drive toward lower positions, and brake for a wall as they do for a car, so driving needn't
// know where lanes begin and end. Spare bits go in front where that leaves three cells in the last
// byte, so that all that happens at a junction is in a lane's first byte or its last.
//
// A section numbers its lanes from 0.
part section_cars, section_driving

import masks
import ./lane_ends { Front, Landing, Room }
import ./lane_sets { BitNumber, block_count, district_lanes, each_bit }
import ./rows { Row, WordRow, bytes_of, has_bit, load, pick, row_by, store, words_by, words_of }
import ./words { Cars, Obstacles, Speed }

// Stands in for the length and the queue of a lane of this many cells or more.
pub const long: u8 = 255

type LaneOffset = u8 where it <= 56

// Says which lane each byte of a row is in.
type RowLanes {
  last_bytes: u64 = 0,  // A bit for each byte that ends a lane.
  // For each word, the lanes that end before it in the row.
  ended_before: [LaneOffset; 8] = [0; 8],
}

// For each byte of the row, how many lanes come between the row's first lane and its own.
inline fn RowLanes.offsets(self) -> Row {
  earlier_in_word = row_by(k => u8.wrap(@last_bytes >> (8 * (k / 8))) & ((u8(1) << (k % 8)) - 1))
  counts = row_by(k => u8(earlier_in_word[k].count_ones()))
  row_by(k => @ended_before[k / 8] + counts[k])
}

// Gives each byte of the row its lane's item, from items that start with the row's first lane.
inline fn RowLanes.spread(self, items: Row) -> Row { pick(items, @offsets()) }

pub type Section {
  // The planes end with a row that has no lanes, so that every other row has one behind it.
  occupied: List<u8>,
  low: List<u8>,
  high: List<u8>,
  walls: List<u8>,
  row_lanes: List<RowLanes>,
  has_long_lane: List<Bool>,  // For each row, whether it has any of a long lane.
  starts: List<u32>,          // Each lane's first byte, and then where the last lane ends.
  // These have a byte for each lane, and spare ones, so that a row can start at any lane.
  pub readonly fronts: List<Front>,
  lengths: List<u8>,
  backs: List<u8>,  // The position of cell 0, modulo 256.
  // The place of each lane's last byte in its row, after one for before the first lane.
  ends: List<u8>,
}

// Makes empty lanes with these numbers of cells.
pub fn Section.new(lengths: [u32]) -> Section {
  var starts = List.filled(lengths.size + 1, u32(0))
  for lane, length in lengths { starts[lane + 1] = starts[lane] + length / 8 + 1 }

  row_count = Int(starts[lengths.size]).ceil_div(64)
  plane_size = 64 * (row_count + 1)
  padded_lanes = 64 * (block_count(lengths.size) + 1)
  var section = Section {
    occupied: List.filled(plane_size, u8(0)),
    low: List.filled(plane_size, u8(0)),
    high: List.filled(plane_size, u8(0)),
    walls: List.filled(plane_size, u8(0)),
    row_lanes: List.filled(row_count, RowLanes {}),
    has_long_lane: List.filled(row_count, false),
    starts,
    lengths: List.filled(padded_lanes, u8(0)),
    ends: List.filled(padded_lanes + 1, u8(63)),
    backs: List.filled(padded_lanes, u8(0)),
    fronts: List.filled(padded_lanes + 1, u8(0)),
  }

  for lane, length in lengths { section.lay_out(lane, length) }
  for edit row in section.row_lanes {
    for word in 0..8 {
      row.ended_before[word] = u8((row.last_bytes & ((u64(1) << (8 * word)) - 1)).count_ones())
    }
  }

  section
}

fn Section.lay_out(edit self, lane: Size, length: Int) {
  (first, last) = (@first_byte(lane), @last_byte(lane))
  front_walls = if first == last { 1 } else { max(1, 3 - length % 8) }
  @walls[first] |= ~(u8(0xff) <<% front_walls)
  @walls[last] |= ~(u8(0xff) >> (8 * (last + 1 - first) - front_walls - length))
  @row_lanes[last / 64].last_bytes |= u64(1) << (last % 64)
  @lengths[lane] = u8(min(length, long))
  @backs[lane] = u8(@position(lane, 0) % 256)
  @ends[lane + 1] = u8(last % 64)
  if length >= long { @has_long_lane[first / 64..last / 64 + 1].fill(true) }
  @survey_front(lane)
}

pub inline fn Section.length(self, lane: Size) -> Int {
  if @lengths[lane] < long { @lengths[lane] } else { @position(lane, 0) + 1 - @front(lane) }
}

inline fn Section.first_byte(self, lane: Size) -> Size { @starts[lane] }

inline fn Section.last_byte(self, lane: Size) -> Size { @starts[lane + 1] - 1 }

// Cell 0 is where cars come into the lane.
inline fn Section.position(self, lane: Size, cell: Size) -> Size {
  last = @last_byte(lane)
  8 * last + (~@walls[last]).bit_width() - 1 - cell
}

// The position of the cell at a lane's stop line.
inline fn Section.front(self, lane: Size) -> Size {
  first = @first_byte(lane)
  8 * first + (~@walls[first]).trailing_zeros()
}

// The speed of the car in a cell, if there is one.
pub inline fn Section.car_at(self, lane: Size, cell: Size) -> Speed? {
  position = @position(lane, cell)
  if bit(@occupied, position) == 0 { none } else { 2 * bit(@high, position) + bit(@low, position) }
}

pub inline fn Section.set_cell(edit self, lane: Size, cell: Size, has_car: Bool, speed: Speed) {
  position = @position(lane, cell)
  set_bit(edit @occupied, position, has_car)
  set_bit(edit @low, position, speed % 2 == 1)
  set_bit(edit @high, position, speed >= 2)
  @survey_front(lane)
}

inline fn bit(plane: [u8], position: Size) -> Int { (plane[position / 8] >> (position % 8)) & 1 }

inline fn set_bit(edit plane: [u8], position: Size, is_set: Bool) {
  edit byte = plane[position / 8]
  byte = (byte & ~(u8(1) << (position % 8))) | (u8(is_set) << (position % 8))
}

inline fn Section.survey_front(edit self, lane: Size) {
  first = @first_byte(lane)
  @fronts[lane] = lane_ends.front_of(@occupied[first], @low[first], @high[first], @walls[first])
}

pub inline fn Section.room(self, lane: Size) -> Room {
  last = @last_byte(lane)
  lane_ends.room_of(@occupied[last], @walls[last])
}

pub simd fn Section.car_count(self) -> Int {
  var count = 0
  for word in 0..@occupied.size / 8 { count += @occupied.load_le64(8 * word).count_ones() }
  count
}

pub fn Section.cars_in(self, lane: Size) -> Int {
  var count = 0
  @each_word(lane, (_, cars) => { count += cars.occupied.count_ones() })
  count
}

pub fn Section.stopped_cars_in(self, lane: Size) -> Int {
  var count = 0
  @each_word(lane, (_, cars) => {
    count += (cars.occupied & ~(cars.low | cars.high)).count_ones()
  })

  count
}

// Calls visit with the cell and the speed of each car in a lane, starting with the front one.
pub inline fn Section.each_car_in(self, lane: Size, visit: fn(Size, Speed)) {
  back = @position(lane, 0)
  @each_word(lane, (position, cars) => {
    each_car_of(cars, (i, speed) => visit(back - position - i, speed))
  })
}

inline fn each_car_of(cars: Cars, visit: fn(BitNumber, Speed)) {
  each_bit(cars.occupied, i => visit(i, Int(2 * ((cars.high >> i) & 1) + ((cars.low >> i) & 1))))
}

// Calls visit with a lane's cars, 64 positions at a time, and with the first of those positions.
inline fn Section.each_word(self, lane: Size, visit: fn(Size, Cars)) {
  end = Int(@starts[lane + 1])
  for at in @first_byte(lane)..end by 8 {
    visit(8 * at, @cars_at(at, u64.max_value() >> (8 * max(0, at + 8 - end))))
  }
}

// The cars in these of the 64 positions that start at a byte.
inline fn Section.cars_at(self, at: Size, positions: u64) -> Cars {
  Cars {
    occupied: @occupied.load_le64(at) & positions,
    low: @low.load_le64(at) & positions,
    high: @high.load_le64(at) & positions,
  }
}
