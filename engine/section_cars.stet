// Lists a section's cars for drawing.
//
// A loop over each word's bits would mispredict its end for every word, and work out a lane and a
// cell for each car by itself. So vector code unpacks a batch of rows into plain lists first.
part of section

// A batch ends once it has this many cars, and one more row can add 512.
const batch_cars = 1024
const batch_room = batch_cars + 512 + 64

type SpeedByte = u8 where it <= words.max_speed

type Batch {
  lanes: [u32; batch_room] = [0; batch_room],
  cells: [u8; batch_room] = [0; batch_room],
  speeds: [SpeedByte; batch_room] = [0; batch_room],
}

type LaneCount = Int where 0 <= it <= district_lanes

// The first lane of a district or a row. Each lane of a town takes a position, even once it's
// removed, and the limit on those leaves room in a u32 for the rest of a row.
pub type FirstLane = Int where 0 <= it <= road.max_positions

// How far the unpacking has got: a row, and the lane of its first byte.
type Cursor { row: Size = 0, lane: LaneCount = 0 }

// Calls visit with the lane, the cell and the speed of every car, in the order of their positions.
// The lanes are numbered from `first_lane`.
pub inline fn Section.each_car<E>(
  self,
  first_lane: FirstLane,
  visit: fn(Size, Size, Speed) fails E,
) {
  var batch = Batch {}, cursor = Cursor {}
  while cursor.row < @layout.row_lanes.size {
    if @layout.has_long_lane[cursor.row] {
      @each_car_of_row(edit cursor, (lane, cell, speed) => visit(first_lane + lane, cell, speed))
      continue
    }

    count = @unpack(first_lane, edit cursor, edit batch)
    for i in 0..count { visit(batch.lanes[i], batch.cells[i], batch.speeds[i]) }
  }
}

inline fn Section.each_car_of_row<E>(
  self,
  edit cursor: Cursor,
  visit: fn(Size, Size, Speed) fails E,
) {
  last_bytes = @layout.row_lanes[cursor.row].last_bytes
  for word in 0..8 {
    at = 64 * cursor.row + 8 * word
    var cars = @cars_at(at, u64.max_value())
    while cars.occupied != 0 {
      byte = 8 * word + cars.occupied.trailing_zeros() / 8
      lane = cursor.lane + (last_bytes & ((u64(1) << byte) - 1)).count_ones()
      back = @layout.position(lane, 0) - 8 * at
      in_lane = u64.max_value() >> max(0, 63 - back)
      each_car_of(
        Cars { ..cars, occupied: cars.occupied & in_lane },
        (i, speed) => visit(lane, back - i, speed),
      )
      cars.occupied &= ~in_lane
    }
  }

  cursor = Cursor { row: cursor.row + 1, lane: cursor.lane + last_bytes.count_ones() }
}

// The planes are read in bursts, which the processor doesn't see coming.
const prefetch_rows = 12

// Fills the batch from one row or more, up to one that has a long lane. Returns its number of cars.
simd fn Section.unpack(
  self,
  first_lane: FirstLane,
  edit cursor: Cursor,
  edit batch: Batch,
) -> Size {
  claim result <= batch_room

  var row = cursor.row, lane: LaneCount = cursor.lane, count: Size = 0
  while row < @layout.row_lanes.size and not @layout.has_long_lane[row] and count < batch_cars {
    at = 64 * row
    for plane in [@occupied[..], @low[..], @high[..]] { plane.prefetch(at + 64 * prefetch_rows) }
    (occupied, low, high) = (load(@occupied, at), load(@low, at), load(@high, at))
    offsets = @layout.row_lanes[row].offsets()
    row_lane: FirstLane = first_lane + lane

    // A cell is its distance from the back of its lane, which is worked out modulo 256.
    backs = pick(load(@layout.backs, lane), offsets)
    lowest_cells = row_by(k => backs[k] -% u8(8 * k % 256))

    census = Census.of(occupied, @cars_in_half(at))
    cars = census.first_half_cars + @cars_in_half(at + 32)
    for first in 0..cars by 64 {
      (bytes, bits) = census.find(first)
      (cells, lows, highs) = (pick(lowest_cells, bytes), pick(low, bytes), pick(high, bytes))
      car_bits = pick(bit_masks, bits)
      lanes = pick(offsets, bytes)
      start = count + first
      store(edit batch.cells, start, row_by(k => cells[k] -% bits[k]))
      for k in 0..64 {
        batch.speeds[start + k] = u8(lows[k] & car_bits[k] != 0)
          + if highs[k] & car_bits[k] != 0 { 2 } else { 0 }
      }

      for k in 0..64 { batch.lanes[start + k] = u32(row_lane) + lanes[k] }
    }

    count += cars
    lane += @layout.row_lanes[row].last_bytes.count_ones()
    row += 1
  }

  cursor = Cursor { row, lane }
  count
}

inline fn Section.cars_in_half(self, at: Size) -> Size {
  half = @occupied[at..at + 32]
  half.load_le64(0).count_ones()
    + half.load_le64(8).count_ones()
    + half.load_le64(16).count_ones()
    + half.load_le64(24).count_ones()
}

// Where a row's cars are. Each half of the row is counted by itself, so that the counts fit in
// bytes, and a car's number is how many cars come before it in its half.
type Census {
  cars_before: Row,        // For each byte, the number that its first car would have.
  cars_before_upper: Row,  // The same for its upper four bits.
  // Adding a car's number to these gives its place in bits_of_nibbles, modulo 256.
  lower_keys: Row,
  upper_keys: Row,
  first_half_cars: Size,
}

inline fn Census.of(occupied: Row, first_half_cars: Size) -> Census {
  counts = row_by(k => u8(occupied[k].count_ones()))
  lower = row_by(k => occupied[k] & 15)
  lower_counts = row_by(k => u8(lower[k].count_ones()))
  totals = rows.totals_in_halves(counts)
  before = row_by(k => totals[k] -% counts[k])
  before_upper = row_by(k => before[k] +% lower_counts[k])
  Census {
    cars_before: before,
    cars_before_upper: before_upper,
    lower_keys: row_by(k => (lower[k] <<% 2) -% before[k]),
    upper_keys: row_by(k => ((occupied[k] >> 2) & 60) -% before_upper[k]),
    first_half_cars,
  }
}

// Returns the byte and the bit of 64 cars in a row, after the row's first `skipped`. Past the last
// car, they're nonsense. All 64 are found at once, by a binary search.
inline fn Census.find(self, skipped: Size) -> (Row, Row) {
  in_first_half = u8((@first_half_cars - skipped).clamp(0, 64))
  (first_number, second_number) = (u8.wrap(skipped), u8.wrap(skipped - @first_half_cars))
  numbers = row_by(k => u8(k) +% if u8(k) < in_first_half { first_number } else { second_number })
  halves = row_by(k => if u8(k) < in_first_half { 0 } else { 32 })
  fours = @narrow(@narrow(@narrow(halves, numbers, 16), numbers, 8), numbers, 4)
  bytes = @narrow(@narrow(fours, numbers, 2), numbers, 1)

  before_upper = pick(@cars_before_upper, bytes)
  (lower_keys, upper_keys) = (pick(@lower_keys, bytes), pick(@upper_keys, bytes))
  keys = row_by(
    k => numbers[k] +% if numbers[k] < before_upper[k] { lower_keys[k] } else { upper_keys[k] }
  )
  bits = pick(bits_of_nibbles, keys)
  (bytes, row_by(k => if numbers[k] < before_upper[k] { bits[k] } else { bits[k] | 4 }))
}

// Moves each search on by `step` bytes, unless that would pass its car.
inline fn Census.narrow(self, bytes: Row, numbers: Row, step: u8) -> Row {
  further = row_by(k => bytes[k] | step)
  before = pick(@cars_before, further)
  row_by(k => if before[k] <= numbers[k] { further[k] } else { bytes[k] })
}

// At 4 * nibble + rank, the nibble's set bit that has `rank` set bits below it, if there is one.
const bits_of_nibbles = row_by(key => {
  var remaining = u8(key / 4)
  for _ in 0..key % 4 { remaining &= remaining -% 1 }
  u8(remaining.trailing_zeros() % 4)
})

const bit_masks = row_by(k => u8(1) << (k % 8))
