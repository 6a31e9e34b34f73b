// What a junction needs to know about the two ends of a lane, worked out from one byte of each
// plane.
//
// A lane's first byte has its three front cells, and its last byte has its three back cells, or as
// many as there are. `walls` has the bits of that byte that aren't cells.
import ./words { Speed }

// 4 * gap + beyond, where `gap` is the number of cells between the front car and its stop line, and
// `beyond` is how far past the line the car wants to go. It's an arrival if `beyond` isn't 0.
pub type Front = u8

pub inline fn front_of(occupied: u8, low: u8, high: u8, walls: u8) -> Front {
  ahead = ~occupied & (occupied -% 1)
  car = occupied & ~(occupied -% 1)
  gap = u8((ahead & ~walls).count_ones())
  wanted: u8 = if car & high != 0 { 3 } else if car & low != 0 { 2 } else { u8(car != 0) }
  4 * gap + wanted.saturating_sub(gap)
}

pub inline fn is_arrival(front: Front) -> Bool { front & 3 != 0 }

// A car that comes from an entrance does as one that's stopped at a line.
pub const entering: Front = 1

// The bits of the free cells that a car could come into: cell 0, then 1, then 2, up to an obstacle.
pub type Room = u8

pub inline fn room_of(occupied: u8, walls: u8) -> Room {
  free = ~(occupied | walls)
  first = ~walls & ~(~walls >> 1) & free
  second = (first >> 1) & free
  first | second | ((second >> 1) & free)
}

// 8 * speed + the bit of a lane's last byte that a car lands on, or 0 for no car.
pub type Landing = u8

pub fn plain_landing(front: Front, room: Room) -> Landing {
  cells = min(Int(front % 4), room.count_ones())
  if cells == 0 { 0 } else { u8(8 * (Int(front / 4) + cells) + room.bit_width() - cells) }
}

// An arrival's gap is at most 2, so its Front is under 12.
const landings: List<Landing> =
  List.filled_by(12 * 256, i => plain_landing(u8(i / 256), u8(i % 256)))

// Where an arrival would land in a lane with this room.
pub inline fn landing(front: Front, room: Room) -> Landing { landings[256 * Int(front) + room] }

// For each Landing, its car's bit in a plane that has the speeds that `is_in_plane` accepts.
fn landing_bits(is_in_plane: fn(Speed) -> Bool) -> [u8; 32] {
  var bits = [u8(0); 32]
  for code in 8..32 { bits[code] = u8(is_in_plane(code / 8)) << (code % 8) }
  bits
}

pub const landed_occupied = landing_bits(_ => true)
pub const landed_low = landing_bits(speed => speed % 2 == 1)
pub const landed_high = landing_bits(speed => speed >= 2)

// The bit of the cell that's at the stop line.
pub inline fn front_cell(walls: u8) -> u8 { ~walls & (walls +% 1) }
