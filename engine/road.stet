// All of a town's lanes, laid end to end in bit planes.
//
// A position is a bit's number in a plane. Each lane takes one position for its stop line, which
// never holds a car, and then one for each cell, from the front of the lane to its back:
//
//     position   64   65 66 67   68   69 70   71
//     holds     line   2  1  0  line   1  0  line
//               '-- lane 0 ---' '- lane 1 -'
//
// Cars drive toward lower positions, and brake for a line as they do for a car, so the loops over
// words needn't know where lanes begin and end. One more line closes the last lane, and each plane
// has an empty word at each end, so that every other word has two neighbors.
import ./words { Cars, Obstacles, Speed, max_speed }

const first_position = 64

// Positions are stored as u32s. This many lines and cells fit, with the last line and the padding.
pub const max_positions = (1 << 32) - 256

// A lane's front car, which would pass a green stop line if it had room beyond. `gap` is the number
// of cells between it and the line, and is less than the speed that it wants.
pub data Arrival { lane: u32, gap: u8, wanted_speed: u8 }

pub type Road {
  occupied: List<u64>,
  low: List<u64>,
  high: List<u64>,
  lines: List<u64>,
  green: List<u64>,           // The lines that cars may pass.
  arriving: List<u64>,        // Scratch space for find_arrivals.
  lines_before: List<u32>,    // For each word, the number of lines in the words before it.
  line_positions: List<u32>,  // One for each lane, and then the closing line.
}

// Makes empty lanes with these numbers of cells, and green lights.
pub fn Road.new(lengths: [Int]) -> Road {
  var line_positions = List<u32>(), position = first_position
  for length in lengths {
    line_positions.push(u32(position))
    position += 1 + length
  }

  line_positions.push(u32(position))
  empty = List.filled(position / 64 + 2, u64(0))
  var lines = copy empty
  for line in line_positions { set_bit(edit lines, line, true) }

  var lines_before = List<u32>(), line_count = 0
  for word in lines {
    lines_before.push(u32(line_count))
    line_count += word.count_ones()
  }

  Road {
    occupied: empty,
    low: empty,
    high: empty,
    lines,
    green: lines,
    arriving: empty,
    lines_before,
    line_positions,
  }
}

pub fn Road.lane_count(self) -> Int { @line_positions.size - 1 }

pub fn Road.length(self, lane: Size) -> Int { @position(lane, 0) - @line(lane) }

// Cell 0 is where cars come into the lane.
pub fn Road.position(self, lane: Size, cell: Size) -> Size { @line(lane + 1) - 1 - cell }

// The position of the cell at a lane's stop line.
pub fn Road.front(self, lane: Size) -> Size { @line(lane) + 1 }

fn Road.line(self, lane: Size) -> Size { @line_positions[lane] }

// The lane that a cell is in, or that a line comes right behind.
inline fn Road.lane_at(self, position: Size) -> Size {
  lines_ahead = @lines[position / 64] & ~(u64.max_value() <<% (position % 64))
  Int(@lines_before[position / 64]) + lines_ahead.count_ones() - 1
}

pub fn Road.is_green(self, lane: Size) -> Bool { bit(@green, @line(lane)) == 1 }

pub inline fn Road.set_light(edit self, lane: Size, is_green: Bool) {
  set_bit(edit @green, @line(lane), is_green)
}

pub fn Road.has_car(self, position: Size) -> Bool { bit(@occupied, position) == 1 }

pub inline fn Road.put_car(edit self, position: Size, speed: Speed) {
  require not @has_car(position)

  set_bit(edit @occupied, position, true)
  set_bit(edit @low, position, speed % 2 == 1)
  set_bit(edit @high, position, speed >= 2)
}

pub inline fn Road.take_car(edit self, position: Size) {
  require @has_car(position)

  set_bit(edit @occupied, position, false)
  set_bit(edit @low, position, false)
  set_bit(edit @high, position, false)
}

pub simd fn Road.car_count(self) -> Int { @occupied.sum(word => word.count_ones()) }

pub inline fn Road.cars_in(self, lane: Size) -> Int {
  var count = 0
  @each_word(lane, (index, cells) => { count += (@occupied[index] & cells).count_ones() })
  count
}

pub inline fn Road.stopped_cars_in(self, lane: Size) -> Int {
  var count = 0
  @each_word(lane, (index, cells) => {
    count += (@occupied[index] & ~(@low[index] | @high[index]) & cells).count_ones()
  })

  count
}

// Calls visit with the lane, the cell and the speed of every car, in the order of their positions.
pub inline fn Road.each_car(self, visit: fn(Size, Size, Speed)) {
  for index, occupied in @occupied {
    @each_car_of(index, occupied, (position, speed) => {
      lane = @lane_at(position)
      visit(lane, @position(lane, 0) - position, speed)
    })
  }
}

// Calls visit with the cell and the speed of each car in a lane, starting with the front one.
pub inline fn Road.each_car_in(self, lane: Size, visit: fn(Size, Speed)) {
  back = @position(lane, 0)
  @each_word(lane, (index, cells) => {
    @each_car_of(
      index,
      @occupied[index] & cells,
      (position, speed) => visit(back - position, speed),
    )
  })
}

// Calls visit with the position and the speed of each of these cars of a word.
inline fn Road.each_car_of(self, index: Size, cars: u64, visit: fn(Size, Speed)) {
  (low, high) = (@low[index], @high[index])
  var remaining = cars
  while remaining != 0 {
    i = remaining.trailing_zeros()
    visit(64 * index + i, Int(2 * ((high >> i) & 1) + ((low >> i) & 1)))
    remaining &= remaining - 1
  }
}

// Calls visit with the index of each word that a lane is in, and a mask of the lane's cells there.
inline fn Road.each_word(self, lane: Size, visit: fn(Size, u64)) {
  front = @front(lane)
  back = @position(lane, 0)
  var cells = u64.max_value() <<% (front % 64)
  for index in front / 64..back / 64 {
    visit(index, cells)
    cells = u64.max_value()
  }

  visit(back / 64, cells & (u64.max_value() >> (63 - back % 64)))
}

// Whether a lane has a car in every cell.
pub fn Road.is_full(self, lane: Size) -> Bool {
  @room(lane) == 0 and @cars_in(lane) == @length(lane)
}

// The number of free cells at the start of a lane, counted up to max_speed.
pub inline fn Road.room(self, lane: Size) -> Int {
  back = @position(lane, 0)
  here = @occupied[back / 64] <<% (63 - back % 64)
  ahead = @occupied[back / 64 - 1] >> 1 >> (back % 64)
  min((here | ahead).leading_zeros(), min(@length(lane), max_speed))
}

// Replaces the list's contents with this tick's arrivals, in the order of their lanes.
pub simd fn Road.find_arrivals(edit self, edit arrivals: List<Arrival>) {
  mark_arriving(@occupied, @low, @high, @lines, @green, edit @arriving)
  arrivals.clear()
  for index, arriving in @arriving {
    @each_car_of(index, arriving, (position, speed) => {
      lane = @lane_at(position)
      arrivals.push(Arrival {
        lane: u32(lane),
        gap: u8(position - @front(lane)),
        wanted_speed: u8(min(speed + 1, max_speed)),
      })
    })
  }
}

simd fn mark_arriving(
  occupied: [u64],
  low: [u64],
  high: [u64],
  lines: [u64],
  green: [u64],
  edit arriving: [u64],
) {
  require low.size == occupied.size, high.size == occupied.size, lines.size == occupied.size
  require green.size == occupied.size, arriving.size == occupied.size

  for i in 1..occupied.size {
    arriving[i] = words.arriving(
      Cars { occupied: occupied[i], low: low[i], high: high[i] },
      Obstacles { here: occupied[i] | lines[i], ahead: occupied[i - 1] | lines[i - 1] },
      green[i],
      green[i - 1],
    )
  }
}

// Moves every car within its lane. None passes a stop line, so each arrival ends up at its line.
pub fn Road.drive(edit self) {
  choose_all_speeds(@occupied, @lines, edit @low, edit @high)
  advance_all(edit @occupied, edit @low, edit @high)
}

simd fn choose_all_speeds(occupied: [u64], lines: [u64], edit low: [u64], edit high: [u64]) {
  require lines.size == occupied.size, low.size == occupied.size, high.size == occupied.size

  for i in 1..occupied.size {
    cars = words.choose_speeds(
      Cars { occupied: occupied[i], low: low[i], high: high[i] },
      Obstacles { here: occupied[i] | lines[i], ahead: occupied[i - 1] | lines[i - 1] },
    )

    low[i] = cars.low
    high[i] = cars.high
  }
}

// This works in place, since a word depends only on itself and the next, which isn't yet written.
simd fn advance_all(edit occupied: [u64], edit low: [u64], edit high: [u64]) {
  require low.size == occupied.size, high.size == occupied.size

  for i in 0..occupied.size - 1 {
    cars = words.advance(
      Cars { occupied: occupied[i], low: low[i], high: high[i] },
      Cars { occupied: occupied[i + 1], low: low[i + 1], high: high[i + 1] },
    )

    occupied[i] = cars.occupied
    low[i] = cars.low
    high[i] = cars.high
  }
}

inline fn bit(plane: [u64], position: Size) -> Int {
  Int((plane[position / 64] >> (position % 64)) & 1)
}

inline fn set_bit(edit plane: [u64], position: Size, is_set: Bool) {
  edit word = plane[position / 64]
  word = (word & ~(u64(1) << (position % 64))) | (u64(is_set) << (position % 64))
}
