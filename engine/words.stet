// The rules of driving, for 64 cells at a time.
//
// Bit i of a word stands for cell i, and cars drive toward bit 0. So the word "ahead" of a word is
// the one before it in a plane, and the word "behind" it is the one after.

pub const max_speed = 3

// The number of cells that a car moved in its last tick.
pub type Speed = Int where 0 <= it <= max_speed

// The cars in 64 cells. A car's speed is 2 * high + low, and an empty cell has neither bit.
pub data Cars { occupied: u64, low: u64, high: u64 }

// The cells that a car can't drive into, in a word and in the word ahead of it.
pub data Obstacles { here: u64, ahead: u64 }

// Gives each car its next speed: one more than it had, but no more than the free cells before it.
pub inline fn choose_speeds(cars: Cars, obstacles: Obstacles) -> Cars {
  claim result.occupied == cars.occupied
  claim every i in 0..64 {
    speed_of(result, i)
      == if has(cars.occupied, i) { min(wanted_speed(cars, i), gap(obstacles, i)) } else { 0 }
  } by bits

  // No car drives into or over an obstacle.
  claim every i in 0..64 {
    every distance in 1..=3 {
      if distance <= speed_of(result, i) { not is_blocked(obstacles, i - distance) }
    }
  } by bits

  one_or_more = cars.occupied & ~look_ahead(obstacles.here, obstacles.ahead, 1)
  two_or_more =
    one_or_more & (cars.low | cars.high) & ~look_ahead(obstacles.here, obstacles.ahead, 2)
  three = two_or_more & cars.high & ~look_ahead(obstacles.here, obstacles.ahead, 3)
  Cars { occupied: cars.occupied, low: (one_or_more & ~two_or_more) | three, high: two_or_more }
}

// Moves each car forward by its speed, and returns the cars that end up in the word `here`.
pub inline fn advance(here: Cars, behind: Cars) -> Cars {
  stopped = here.occupied & ~(here.low | here.high)
  by_one = look_behind(here.low & ~here.high, behind.low & ~behind.high, 1)
  by_two = look_behind(here.high & ~here.low, behind.high & ~behind.low, 2)
  by_three = look_behind(here.high & here.low, behind.high & behind.low, 3)
  Cars {
    occupied: stopped | by_one | by_two | by_three,
    low: by_one | by_three,
    high: by_two | by_three,
  }
}

// Gives each cell the bit of the cell that's this far ahead of it.
inline fn look_ahead(here: u64, ahead: u64, distance: Int) -> u64 {
  require 1 <= distance <= max_speed

  (here <<% distance) | (ahead >> (64 - distance))
}

// Gives each cell the bit of the cell that's this far behind it.
inline fn look_behind(here: u64, behind: u64, distance: Int) -> u64 {
  require 1 <= distance <= max_speed

  (here >> distance) | (behind <<% (64 - distance))
}

// The claims above are written in these terms, which look at one cell at a time.

pub spec fn has(word: u64, i: Int) -> Bool { 0 <= i < 64 and (word >> i) & 1 == 1 }

pub spec fn speed_of(cars: Cars, i: Int) -> Int {
  2 * Int(has(cars.high, i)) + Int(has(cars.low, i))
}

spec fn wanted_speed(cars: Cars, i: Int) -> Int { min(speed_of(cars, i) + 1, 3) }

// A negative cell is in the word ahead.
spec fn has_either(here: u64, ahead: u64, i: Int) -> Bool { has(here, i) or has(ahead, i + 64) }

spec fn is_blocked(obstacles: Obstacles, i: Int) -> Bool {
  has_either(obstacles.here, obstacles.ahead, i)
}

// The free cells in front of cell i, counted up to 3.
spec fn gap(obstacles: Obstacles, i: Int) -> Int {
  if is_blocked(obstacles, i - 1) { return 0 }
  if is_blocked(obstacles, i - 2) { return 1 }
  if is_blocked(obstacles, i - 3) { 2 } else { 3 }
}
