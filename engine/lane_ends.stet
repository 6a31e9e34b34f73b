// What a junction needs to know about the two ends of a lane, worked out from one byte of each
// plane.
//
// A lane's first byte has its three front cells, and its last byte has its three back cells, or as
// many as there are. `walls` has the bits of that byte that aren't cells.
import ./cells { Exchange }
import ./words { Speed }

// 4 * gap + beyond, where `gap` is the number of cells between the front car and its stop line, and
// `beyond` is how far past the line the car wants to go. It's an arrival if `beyond` isn't 0.
pub type Front = u8

pub inline fn front_of(occupied: u8, low: u8, high: u8, walls: u8) -> Front {
  // A car arrives exactly when it would pass the line with nothing in its way.
  claim if occupied & walls == 0 {
    (if occupied == 0 { not is_arrival(result) }) and every i in 0..8 {
      if is_front_car(occupied, i) {
        Int(result / 4) == cells_before(walls, i)
          and Int(result % 4) == max(0, wanted_speed(low, high, i) - cells_before(walls, i))
      }
    }
  } by bits

  ahead = ~occupied & (occupied -% 1)
  car = occupied & ~(occupied -% 1)
  gap = u8((ahead & ~walls).count_ones())
  wanted: u8 = if car & high != 0 { 3 } else if car & low != 0 { 2 } else { u8(car != 0) }
  4 * gap + wanted.saturating_sub(gap)
}

pub inline fn is_arrival(front: Front) -> Bool { front & 3 != 0 }

// A car that comes from an entrance does as one that's stopped at a line.
pub const entering: Front = 1

// The bits of the free cells that a car could come into: cell 0, then 1, then 2, up to an obstacle.
pub type Room = u8

pub inline fn room_of(occupied: u8, walls: u8) -> Room {
  claim every back in 0..8 {
    if is_last_byte(walls, back) {
      every i in 0..8 {
        has(result, i)
          == (back - 3 < i <= back and every j in 0..8 {
            if i <= j <= back { not has(occupied | walls, j) }
          })
      }
    }
  } by bits

  free = ~(occupied | walls)
  first = ~walls & ~(~walls >> 1) & free
  second = (first >> 1) & free
  first | second | ((second >> 1) & free)
}

// 8 * speed + the bit of a lane's last byte that a car lands on, or 0 for no car.
pub type Landing = u8

fn work_out_landing(front: Front, room: Room) -> Landing {
  cells = min(Int(front % 4), room.count_ones())
  if cells == 0 { 0 } else { u8(8 * (Int(front / 4) + cells) + room.bit_width() - cells) }
}

// An arrival's gap is at most 2, so its Front is under 12.
const landings: List<Landing> =
  List.filled_by(12 * 256, i => work_out_landing(u8(i / 256), u8(i % 256)))

// Where an arrival would land in a lane with this room.
pub inline fn landing(front: Front, room: Room) -> Landing {
  claim result == landing_for(front, room)

  landings[256 * Int(front) + room]
}

pub spec fn landing_for(front: Front, room: Room) -> Int {
  reach = min(Int(front % 4), room.count_ones())
  if reach == 0 { 0 } else { 8 * (front / 4 + reach) + room.bit_width() - reach }
}

// What a landing means in a lane with this room, whose highest bit is that of cell 0.
pub spec fn exchange_of(departs: Bool, landing: Landing, room: Room) -> Exchange {
  new_cell = if landing == 0 { -1 } else { (room.bit_width() + 7 - landing % 8) % 8 }
  Exchange { departs, new_cell, new_speed: landing / 8 }
}

// For each Landing, its car's bit in a plane that has the speeds that `is_in_plane` accepts.
fn landing_bits(is_in_plane: fn(Speed) -> Bool) -> [u8; 32] {
  var bits = [u8(0); 32]
  for code in 8..32 { bits[code] = u8(is_in_plane(code / 8)) << (code % 8) }
  bits
}

pub const landed_occupied = landing_bits(_ => true)
pub const landed_low = landing_bits(speed => speed % 2 == 1)
pub const landed_high = landing_bits(speed => speed >= 2)

// The bit of the cell that's at the stop line.
pub inline fn front_cell(walls: u8) -> u8 { ~walls & (walls +% 1) }

// The claims above are written in these terms, which look at one cell at a time.

spec fn has(byte: u8, i: Int) -> Bool { 0 <= i < 8 and (byte >> i) & 1 == 1 }

spec fn is_front_car(occupied: u8, i: Int) -> Bool {
  has(occupied, i) and every j in 0..8 {
    if j < i { not has(occupied, j) }
  }
}

spec fn cells_before(walls: u8, i: Int) -> Int {
  cell_before(walls, 0, i)
    + cell_before(walls, 1, i)
    + cell_before(walls, 2, i)
    + cell_before(walls, 3, i)
    + cell_before(walls, 4, i)
    + cell_before(walls, 5, i)
    + cell_before(walls, 6, i)
}

spec fn cell_before(walls: u8, j: Int, i: Int) -> Int { Int(j < i and not has(walls, j)) }

spec fn wanted_speed(low: u8, high: u8, i: Int) -> Int {
  min(2 * Int(has(high, i)) + Int(has(low, i)) + 1, 3)
}

// The byte's cells are side by side, and the last of them is the bit `back`.
spec fn is_last_byte(walls: u8, back: Int) -> Bool {
  not has(walls, back) and every j in 0..8 {
    if not has(walls, j) { j == back or j < back and not has(walls, j + 1) }
  }
}
