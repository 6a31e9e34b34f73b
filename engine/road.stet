// All of a town's lanes, laid end to end in bit planes.
//
// A position is a bit's number in a plane. Each lane takes whole bytes. They start with its stop
// line, and then have a bit for each cell, from the front of the lane to its back. The line and any
// spare bits are walls, which never hold a car:
//
//     position   0 1 2 3 4 5 6 7   8 9 10 11 12 13 14 15   16 17 18 19 20 21 22 23
//     holds      # 2 1 0 # # # #   # #  8  7  6  5  4  3    2  1  0  #  #  #  #  #
//                '-- lane 0 ---'   '------------------ lane 1 -------------------'
//
// Cars drive toward lower positions, and brake for a wall as they do for a car, so driving needn't
// know where lanes begin and end. Spare bits go in front where that leaves three cells in the last
// byte, so that all that happens at a junction is in a lane's first byte or its last.
import hint
import masks

part road_cars

import cpu/filters
import cpu/simd512
import ./lane_ends { Front, Landing, Room }
import ./lane_sets { BitNumber, block_count, each_bit }
import ./rows { Row, WordRow, bytes_of, has_bit, load, row_by, store, words_by, words_of }
import ./words { Cars, Obstacles, Speed }

// The most that a town's cells and lanes may add up to. A byte's number then fits in a u32.
pub const max_positions = (1 << 32) - 256

// A lane's move has this bit if its front car leaves, and below it the Landing of a car that comes.
const departs: u8 = 32

// A long lane's queue may not fit in a byte, so it's counted when it's asked for.
const long: u8 = 255

type LaneOffset = u8 where it <= 56

// Says which lane each byte of a row is in.
type RowLanes {
  last_bytes: u64 = 0,  // A bit for each byte that ends a lane.
  // For each word, the lanes that end before it in the row.
  ended_before: [LaneOffset; 8] = [0; 8],
}

pub type Road {
  // The planes end with a row that has no lanes, so that every other row has one behind it.
  occupied: List<u8>,
  low: List<u8>,
  high: List<u8>,
  walls: List<u8>,
  row_lanes: List<RowLanes>,
  has_long_lane: List<Bool>,  // For each row, whether it has a lane that `unpack` can't take.
  starts: List<u32>,          // Each lane's first byte, and then where the last lane ends.
  // These have a byte for each lane, and spare ones, so that a row can start at any lane.
  pub readonly fronts: List<Front>,
  pub readonly rooms: List<Room>,
  lengths: List<u8>,  // These two are `long` for a lane of that many cells or more.
  queues: List<u8>,
  backs: List<u8>,  // 4 * the position of cell 0 in its word.
  moves: List<u8>,  // What the next drive does at each lane's ends.
}

// Makes empty lanes with these numbers of cells.
pub fn Road.new(lengths: [Int]) -> Road {
  var starts = List.filled(lengths.size + 1, u32(0))
  for lane, length in lengths { starts[lane + 1] = starts[lane] + u32(length / 8 + 1) }

  row_count = Int(starts[lengths.size]).ceil_div(64)
  plane_size = 64 * (row_count + 1)
  padded_lanes = 64 * (block_count(lengths.size) + 1)
  var road = Road {
    occupied: List.filled(plane_size, u8(0)),
    low: List.filled(plane_size, u8(0)),
    high: List.filled(plane_size, u8(0)),
    walls: List.filled(plane_size, u8(0)),
    row_lanes: List.filled(row_count, RowLanes {}),
    has_long_lane: List.filled(row_count, false),
    starts,
    lengths: List.filled(padded_lanes, u8(0)),
    queues: List.filled(padded_lanes, u8(0)),
    backs: List.filled(padded_lanes, u8(0)),
    fronts: List.filled(padded_lanes, u8(0)),
    rooms: List.filled(padded_lanes, u8(0)),
    moves: List.filled(padded_lanes, u8(0)),
  }

  for lane, length in lengths { road.lay_out(lane, length) }
  for edit row in road.row_lanes {
    for word in 0..8 {
      row.ended_before[word] = u8((row.last_bytes & ((u64(1) << (8 * word)) - 1)).count_ones())
    }
  }

  road
}

fn Road.lay_out(edit self, lane: Size, length: Int) {
  (first, last) = (@first_byte(lane), @last_byte(lane))
  front_walls = if first == last { 1 } else { max(1, 3 - length % 8) }
  @walls[first] |= ~(u8(0xff) <<% front_walls)
  @walls[last] |= ~(u8(0xff) >> (8 * (last + 1 - first) - front_walls - length))
  @row_lanes[last / 64].last_bytes |= u64(1) << (last % 64)
  @lengths[lane] = u8(min(length, long))
  if length >= long { @queues[lane] = long }
  @backs[lane] = u8(4 * (@position(lane, 0) % 64))
  if length > max_packed_cells { @has_long_lane[first / 64..last / 64 + 1].fill(true) }
  @survey_ends(lane)
}

pub fn Road.lane_count(self) -> Int { @starts.size - 1 }

pub inline fn Road.length(self, lane: Size) -> Int {
  if @lengths[lane] < long { @lengths[lane] } else { @position(lane, 0) + 1 - @front(lane) }
}

inline fn Road.first_byte(self, lane: Size) -> Size { @starts[lane] }

inline fn Road.last_byte(self, lane: Size) -> Size { @starts[lane + 1] - 1 }

// Cell 0 is where cars come into the lane.
inline fn Road.position(self, lane: Size, cell: Size) -> Size {
  last = @last_byte(lane)
  8 * last + (~@walls[last]).bit_width() - 1 - cell
}

// The position of the cell at a lane's stop line.
inline fn Road.front(self, lane: Size) -> Size {
  first = @first_byte(lane)
  8 * first + (~@walls[first]).trailing_zeros()
}

pub fn Road.has_car(self, lane: Size, cell: Size) -> Bool {
  position = @position(lane, cell)
  (@occupied[position / 8] >> (position % 8)) & 1 == 1
}

pub fn Road.put_car(edit self, lane: Size, cell: Size, speed: Speed) {
  require not @has_car(lane, cell)

  @set_cell(lane, cell, true, speed)
}

pub fn Road.take_car(edit self, lane: Size, cell: Size) {
  require @has_car(lane, cell)

  @set_cell(lane, cell, false, 0)
}

inline fn Road.set_cell(edit self, lane: Size, cell: Size, has_car: Bool, speed: Speed) {
  position = @position(lane, cell)
  if @lengths[lane] < long {
    at = position / 8
    was_stopped = (stopped(@occupied[at], @low[at], @high[at]) >> (position % 8)) & 1
    @queues[lane] = @queues[lane] + u8(has_car and speed == 0) - was_stopped
  }

  set_bit(edit @occupied, position, has_car)
  set_bit(edit @low, position, speed % 2 == 1)
  set_bit(edit @high, position, speed >= 2)
  @survey_ends(lane)
}

inline fn stopped(occupied: u8, low: u8, high: u8) -> u8 { occupied & ~(low | high) }

inline fn set_bit(edit plane: [u8], position: Size, is_set: Bool) {
  edit byte = plane[position / 8]
  byte = (byte & ~(u8(1) << (position % 8))) | (u8(is_set) << (position % 8))
}

inline fn Road.survey_ends(edit self, lane: Size) {
  (first, last) = (@first_byte(lane), @last_byte(lane))
  @fronts[lane] = lane_ends.front_of(@occupied[first], @low[first], @high[first], @walls[first])
  @rooms[lane] = lane_ends.room_of(@occupied[last], @walls[last])
}

pub simd fn Road.car_count(self) -> Int {
  var count = 0
  for word in 0..@occupied.size / 8 { count += @occupied.load_le64(8 * word).count_ones() }
  count
}

pub fn Road.cars_in(self, lane: Size) -> Int {
  var count = 0
  @each_word(lane, (_, cars) => { count += cars.occupied.count_ones() })
  count
}

pub inline fn Road.queue(self, lane: Size) -> Int {
  if @queues[lane] < long { @queues[lane] } else { @count_queue(lane) }
}

fn Road.count_queue(self, lane: Size) -> Int {
  hint.no_inline()
  var count = 0
  @each_word(lane, (_, cars) => {
    count += (cars.occupied & ~(cars.low | cars.high)).count_ones()
  })

  count
}

// Whether a lane has a car in every cell.
pub fn Road.is_full(self, lane: Size) -> Bool {
  @rooms[lane] == 0 and @cars_in(lane) == @length(lane)
}

// Calls visit with the cell and the speed of each car in a lane, starting with the front one.
pub inline fn Road.each_car_in(self, lane: Size, visit: fn(Size, Speed)) {
  back = @position(lane, 0)
  @each_word(lane, (position, cars) => {
    each_car_of(cars, (i, speed) => visit(back - position - i, speed))
  })
}

inline fn each_car_of(cars: Cars, visit: fn(BitNumber, Speed)) {
  each_bit(cars.occupied, i => visit(i, Int(2 * ((cars.high >> i) & 1) + ((cars.low >> i) & 1))))
}

// Calls visit with a lane's cars, 64 positions at a time, and with the first of those positions.
inline fn Road.each_word(self, lane: Size, visit: fn(Size, Cars)) {
  end = Int(@starts[lane + 1])
  for at in @first_byte(lane)..end by 8 {
    visit(8 * at, @cars_at(at, u64.max_value() >> (8 * max(0, at + 8 - end))))
  }
}

// The cars in these of the 64 positions that start at a byte.
inline fn Road.cars_at(self, at: Size, positions: u64) -> Cars {
  Cars {
    occupied: @occupied.load_le64(at) & positions,
    low: @low.load_le64(at) & positions,
    high: @high.load_le64(at) & positions,
  }
}

// Whether a car is to come into this lane in the next drive.
pub inline fn Road.expects_car(self, lane: Size) -> Bool { @moves[lane] != 0 }

// Has a car land in the next drive, in place of any that was to. This comes before `send_off`.
pub inline fn Road.expect_car(edit self, lane: Size, landing: Landing) { @moves[lane] = landing }

// Has the front cars of these lanes of a block leave in the next drive. Each must be an arrival.
pub inline fn Road.send_off(edit self, block: Size, lanes: u64) {
  moves = load(@moves, 64 * block)
  store(
    edit @moves,
    64 * block,
    row_by(k => moves[k] | if has_bit(lanes, k) { departs } else { 0 }),
  )
}

// Moves every car within its lane, which brings each arrival to its line, and then takes away the
// cars that were sent off and puts down those that were expected. Calls `note_filling` with each
// block, and at least those of its lanes that have become full.
pub inline fn Road.drive(edit self, note_filling: fn(Size, u64)) {
  drive_rows(
    @walls,
    @row_lanes,
    @moves,
    edit @occupied,
    edit @low,
    edit @high,
    edit @fronts,
    edit @rooms,
    edit @queues,
  )
  var total_before: u8 = 0
  for block in 0..block_count(@lane_count()) {
    at = 64 * block
    (totals, lengths, moves) = (load(@queues, at), load(@lengths, at), load(@moves, at))
    queues = row_by(k => {
      if lengths[k] == long {
        long
      } else {
        totals[k] -% if k == 0 { total_before } else { totals[k - 1] }
      }
    })

    // A car that has moved leaves its cell empty, so in a lane that has just filled, all have
    // stopped but the new one.
    note_filling(block, masks.bitmask_x64(k => {
      (moves[k] & ~departs != 0)
        & ((lengths[k] == long) | (lengths[k].saturating_sub(queues[k]) == 1))
    }))

    store(edit @queues, at, queues)
    store(edit @moves, at, [0; 64])
    total_before = totals[63]
  }
}

data RowOfCars { occupied: WordRow, low: WordRow, high: WordRow }

// This works in place, as a row's new cars depend only on its own and those of the row behind it,
// whose speeds are chosen one pass early. Each lane's `stopped_totals` is set to the stopped cars
// in it and all earlier lanes, modulo 256.
simd fn drive_rows(
  walls: [u8],
  row_lanes: [RowLanes],
  moves: [u8],
  edit occupied: [u8],
  edit low: [u8],
  edit high: [u8],
  edit fronts: [Front],
  edit rooms: [Room],
  edit stopped_totals: [u8],
) {
  require walls.size == 64 * (row_lanes.size + 1)
  require occupied.size == walls.size, low.size == walls.size, high.size == walls.size

  simd512.enable()
  var lane: Size = 0, starts_lane: u64 = 1, faults = [u8(0); 64], totals = [u8(0); 64]
  var (here, obstacles) = choose_row_speeds(walls, occupied, low, high, 0, [0; 8])
  for index, lanes in row_lanes {
    at = 64 * index
    (behind, obstacles_behind) = choose_row_speeds(walls, occupied, low, high, at + 64, obstacles)
    moved = advance_row(here, behind)
    (here, obstacles) = (behind, obstacles_behind)

    last_bytes = lanes.last_bytes
    first_bytes = (last_bytes <<% 1) | starts_lane
    row_walls = load(walls, at)
    row_moves = lanes.spread(load(moves, lane))
    landings = row_by(k => if has_bit(last_bytes, k) { row_moves[k] } else { 0 })
    leaving = row_by(k => {
      is_leaving = has_bit(first_bytes, k) & (row_moves[k] & departs != 0)
      if is_leaving { lane_ends.front_cell(row_walls[k]) } else { 0 }
    })

    cars = bytes_of(moved.occupied)
    coming = row_by(k => lane_ends.landed_occupied[landings[k] % 32])
    faults = row_by(k => faults[k] | (coming[k] & cars[k]) | (leaving[k] & ~cars[k]))
    new_occupied = row_by(k => (cars[k] & ~leaving[k]) | coming[k])
    new_low = exchange(bytes_of(moved.low), leaving, landings, lane_ends.landed_low)
    new_high = exchange(bytes_of(moved.high), leaving, landings, lane_ends.landed_high)
    store(edit occupied, at, new_occupied)
    store(edit low, at, new_low)
    store(edit high, at, new_high)

    row_fronts =
      row_by(k => lane_ends.front_of(new_occupied[k], new_low[k], new_high[k], row_walls[k]))
    row_rooms = row_by(k => lane_ends.room_of(new_occupied[k], row_walls[k]))
    _ = filters.append_selected_u8(
      row_fronts,
      first_bytes,
      edit fronts,
      lane + 1 - Int(starts_lane),
    )
    totals = rows.running_totals(
      totals[63],
      row_by(k => u8(stopped(new_occupied[k], new_low[k], new_high[k]).count_ones())),
    )
    _ = filters.append_selected_u8(totals, last_bytes, edit stopped_totals, lane)
    lane = filters.append_selected_u8(row_rooms, last_bytes, edit rooms, lane)
    starts_lane = last_bytes >> 63
  }

  if faults.any(byte => byte != 0) { panic("a car landed on another, or left from an empty cell") }
}

// Returns the cars of the row that starts at the byte `at`, with their next speeds, and its
// obstacles.
inline fn choose_row_speeds(
  walls: [u8],
  occupied: [u8],
  low: [u8],
  high: [u8],
  at: Size,
  obstacles_ahead: WordRow,
) -> (RowOfCars, WordRow) {
  var cars = RowOfCars {
    occupied: words_of(load(occupied, at)),
    low: words_of(load(low, at)),
    high: words_of(load(high, at)),
  }

  var obstacles = words_of(load(walls, at))
  for k in 0..8 { obstacles[k] |= cars.occupied[k] }
  ahead = words_by(k => if k == 0 { obstacles_ahead[7] } else { obstacles[k - 1] })
  for k in 0..8 {
    chosen = words.choose_speeds(cars.word(k), Obstacles { here: obstacles[k], ahead: ahead[k] })
    (cars.low[k], cars.high[k]) = (chosen.low, chosen.high)
  }

  (cars, obstacles)
}

inline fn advance_row(here: RowOfCars, behind: RowOfCars) -> RowOfCars {
  next = RowOfCars {
    occupied: words_behind(here.occupied, behind.occupied),
    low: words_behind(here.low, behind.low),
    high: words_behind(here.high, behind.high),
  }

  var moved = here
  for k in 0..8 {
    cars = words.advance(here.word(k), next.word(k))
    (moved.occupied[k], moved.low[k], moved.high[k]) = (cars.occupied, cars.low, cars.high)
  }

  moved
}

inline fn words_behind(here: WordRow, behind: WordRow) -> WordRow {
  words_by(k => if k == 7 { behind[0] } else { here[k + 1] })
}

inline fn RowOfCars.word(self, k: Size) -> Cars {
  Cars { occupied: @occupied[k], low: @low[k], high: @high[k] }
}

inline fn exchange(plane: Row, leaving: Row, landings: Row, landed: [u8; 32]) -> Row {
  row_by(k => (plane[k] & ~leaving[k]) | landed[landings[k] % 32])
}

// For each byte of the row, how many lanes come between the row's first lane and its own.
inline fn RowLanes.offsets(self) -> Row {
  earlier_in_word = row_by(k => u8.wrap(@last_bytes >> (8 * (k / 8))) & ((u8(1) << (k % 8)) - 1))
  counts = row_by(k => u8(earlier_in_word[k].count_ones()))
  row_by(k => @ended_before[k / 8] + counts[k])
}

// Gives each byte of the row its lane's item, from items that start with the row's first lane.
inline fn RowLanes.spread(self, items: Row) -> Row {
  offsets = @offsets()
  row_by(k => items[offsets[k] % 64])
}
