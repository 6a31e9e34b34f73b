// Lists a section's cars for drawing.
//
// A loop over each word's bits would mispredict its end for every word, and work out a lane and a
// cell for each car by itself. So vector code unpacks a batch of rows into plain lists first.
part of section

// A car's cell and speed fit in one byte if its lane is no longer than this.
const max_packed_cells = 64

// A batch ends once it has this many cars, and one more row can add 512.
const batch_cars = 1024
const batch_room = batch_cars + 512 + 64

type SpeedByte = u8 where it <= words.max_speed

type Batch {
  lanes: [u32; batch_room] = [0; batch_room],
  cells: [u8; batch_room] = [0; batch_room],
  speeds: [SpeedByte; batch_room] = [0; batch_room],
  lane_offsets: [u8; batch_room] = [0; batch_room],
}

type LaneCount = Int where 0 <= it <= district_lanes

// Each lane of a town takes two positions or more.
pub type FirstLane = Int where 0 <= it < 1 << 31

// How far the unpacking has got: a row, and the lane of its first byte.
type Cursor { row: Size = 0, lane: LaneCount = 0 }

// Calls visit with the lane, the cell and the speed of every car, in the order of their positions.
// The lanes are numbered from `first_lane`.
pub inline fn Section.each_car(self, first_lane: FirstLane, visit: fn(Size, Size, Speed)) {
  var batch = Batch {}, cursor = Cursor {}
  while cursor.row < @row_lanes.size {
    if @has_long_lane[cursor.row] {
      @each_car_of_row(edit cursor, (lane, cell, speed) => visit(first_lane + lane, cell, speed))
      continue
    }

    count = @unpack(first_lane, edit cursor, edit batch)
    for i in 0..count { visit(batch.lanes[i], batch.cells[i], batch.speeds[i]) }
  }
}

inline fn Section.each_car_of_row(self, edit cursor: Cursor, visit: fn(Size, Size, Speed)) {
  last_bytes = @row_lanes[cursor.row].last_bytes
  for word in 0..8 {
    at = 64 * cursor.row + 8 * word
    var cars = @cars_at(at, u64.max_value())
    while cars.occupied != 0 {
      byte = 8 * word + cars.occupied.trailing_zeros() / 8
      lane = cursor.lane + (last_bytes & ((u64(1) << byte) - 1)).count_ones()
      back = @position(lane, 0) - 8 * at
      in_lane = u64.max_value() >> max(0, 63 - back)
      each_car_of(
        Cars { ..cars, occupied: cars.occupied & in_lane },
        (i, speed) => visit(lane, back - i, speed),
      )
      cars.occupied &= ~in_lane
    }
  }

  cursor = Cursor { row: cursor.row + 1, lane: cursor.lane + last_bytes.count_ones() }
}

// The planes are read in bursts, which the processor doesn't see coming.
const prefetch_rows = 12

// Fills the batch from one row or more, up to one that has a long lane. Returns its number of cars.
simd fn Section.unpack(
  self,
  first_lane: FirstLane,
  edit cursor: Cursor,
  edit batch: Batch,
) -> Size {
  claim result <= batch_room

  simd512.enable()
  batch_lane = cursor.lane
  var row = cursor.row, lane = batch_lane, count: Size = 0
  while row < @row_lanes.size
      and not @has_long_lane[row]
      and count < batch_cars
      and lane - batch_lane <= 256 - 64 {
    for plane in [@occupied[..], @low[..], @high[..]] { plane.prefetch(64 * (row + prefetch_rows)) }
    lanes = @row_lanes[row]
    offsets = lanes.offsets()
    lane_offsets = row_by(k => offsets[k] + u8(lane - batch_lane))
    backs = lanes.spread(load(@backs, lane))
    (occupied, low, high) = (@occupied.chunk(row, 64), @low.chunk(row, 64), @high.chunk(row, 64))
    for word in 0..8 {
      at = 8 * word
      cars = Cars {
        occupied: occupied.load_le64(at),
        low: low.load_le64(at),
        high: high.load_le64(at),
      }

      places = places_of(cars)
      bytes = row_by(k => u8(at) + places[k] / 32)

      // A cell is its distance from the back of its lane, which is worked out modulo 64.
      store(edit batch.cells, count, row_by(k => backs[bytes[k]] -% places[k]))
      store(edit batch.lane_offsets, count, row_by(k => lane_offsets[bytes[k]]))
      count += cars.occupied.count_ones()
    }

    row += 1
    lane += lanes.last_bytes.count_ones()
  }

  // So far, each of the cells is 4 * cell + speed.
  for at in 0..count by 64 {
    packed = load(batch.cells, at)
    store(edit batch.cells, at, row_by(k => packed[k] / 4))
    for k in 0..64 { batch.speeds[at + k] = packed[k] % 4 }
    for k in 0..64 {
      batch.lanes[at + k] = u32(first_lane + batch_lane) + batch.lane_offsets[at + k]
    }
  }

  cursor = Cursor { row, lane }
  count
}

// Lists a word's cars, each as 4 * position + 3 - speed.
inline fn places_of(cars: Cars) -> Row {
  places = row_by(k => {
    place = u8(4 * k + 3)
    less_low = if has_bit(cars.low, k) { place - 1 } else { place }
    if has_bit(cars.high, k) { less_low - 2 } else { less_low }
  })

  simd512.compress_u8x64(places, cars.occupied)
}
