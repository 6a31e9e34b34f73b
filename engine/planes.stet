// What a section's bit planes mean, and what driving does to them. This is all for proofs.
import ./cells { empty }
import ./words { Cars, Obstacles, has, speed_of }

pub spec data Planes { occupied: List<u8>, low: List<u8>, high: List<u8>, walls: List<u8> }

// A plane has zeros on both sides.
pub spec fn byte_at(plane: [u8], byte: Int) -> u8 { plane.get(byte) else 0 }

pub spec fn byte_has(byte: u8, bit: Int) -> Bool { has_bit(byte, bit) }

pub spec fn bit_at(plane: [u8], position: Int) -> Bool {
  position >= 0 and has_bit(byte_at(plane, position / 8), position % 8)
}

// The cars at eight positions.
pub spec data CarByte { occupied: u8, low: u8, high: u8 }

pub spec fn CarByte.car(self, bit: Int) -> Int {
  if has_bit(@occupied, bit) {
    2 * Int(has_bit(@high, bit)) + Int(has_bit(@low, bit))
  } else {
    empty
  }
}

pub spec fn CarByte.stopped(self) -> u8 { @occupied & ~(@low | @high) }

pub spec fn Planes.byte(self, byte: Int) -> CarByte {
  CarByte {
    occupied: byte_at(@occupied, byte),
    low: byte_at(@low, byte),
    high: byte_at(@high, byte),
  }
}

// The speed of the car at a position.
pub spec fn Planes.car(self, position: Int) -> Int {
  opaque

  claim empty <= result <= 3

  if position < 0 { empty } else { @byte(position / 8).car(position % 8) }
}

pub spec fn Planes.is_blocked(self, position: Int) -> Bool {
  @car(position) != empty or bit_at(@walls, position)
}

pub spec fn Planes.next_speed(self, position: Int) -> Int {
  opaque
  if @car(position) == empty { return empty }
  if @is_blocked(position - 1) { return 0 }
  if @is_blocked(position - 2) or @car(position) == 0 { return 1 }
  if @is_blocked(position - 3) or @car(position) == 1 { 2 } else { 3 }
}

// The speed of the car that drives to a position.
pub spec fn Planes.moved_car(self, position: Int) -> Int {
  if @next_speed(position) == 0 { return 0 }
  if @next_speed(position + 1) == 1 { return 1 }
  if @next_speed(position + 2) == 2 { return 2 }
  if @next_speed(position + 3) == 3 { 3 } else { empty }
}

// These say the same for a word at a time, as the code works it out.

pub spec fn word_at(plane: [u8], word: Int) -> u64 {
  opaque
  at = 8 * word
  word_of([
    byte_at(plane, at),
    byte_at(plane, at + 1),
    byte_at(plane, at + 2),
    byte_at(plane, at + 3),
    byte_at(plane, at + 4),
    byte_at(plane, at + 5),
    byte_at(plane, at + 6),
    byte_at(plane, at + 7),
  ])
}

spec fn word_of(bytes: [u8; 8]) -> u64 { bytes.load_le64(0) }

pub spec fn Planes.cars(self, word: Int) -> Cars {
  Cars { occupied: word_at(@occupied, word), low: word_at(@low, word), high: word_at(@high, word) }
}

pub spec fn Planes.obstacles(self, word: Int) -> u64 {
  word_at(@walls, word) | word_at(@occupied, word)
}

pub spec fn Planes.chosen(self, word: Int) -> Cars {
  opaque
  words.choose_speeds(@cars(word), Obstacles {
    here: @obstacles(word),
    ahead: @obstacles(word - 1),
  })
}

pub spec fn Planes.moved(self, word: Int) -> Cars {
  opaque
  words.advance(@chosen(word), @chosen(word + 1))
}

pub spec fn byte_of(cars: Cars, k: Int) -> CarByte {
  require 0 <= k < 8

  CarByte {
    occupied: u8.wrap(cars.occupied >> (8 * k)),
    low: u8.wrap(cars.low >> (8 * k)),
    high: u8.wrap(cars.high >> (8 * k)),
  }
}

pub spec fn Planes.moved_byte(self, byte: Int) -> CarByte {
  opaque
  byte_of(@moved(byte.floor_div(8)), byte.floor_mod(8))
}

pub proof fn no_word_is_ahead(plane: [u8]) { claim word_at(plane, -1) == 0 }

proof fn bit_of_bytes(bytes: [u8; 8], k: Int, bit: Int) {
  require 0 <= k < 8, 0 <= bit < 8
  claim has(word_of(bytes), 8 * k + bit) == has_bit(bytes[k], bit)
}

proof fn bit_of_word(plane: [u8], word: Int, i: Int) {
  require 0 <= i < 64
  claim has(word_at(plane, word), i) == bit_at(plane, 64 * word + i)

  at = 8 * word
  bit_of_bytes(
    [
      byte_at(plane, at),
      byte_at(plane, at + 1),
      byte_at(plane, at + 2),
      byte_at(plane, at + 3),
      byte_at(plane, at + 4),
      byte_at(plane, at + 5),
      byte_at(plane, at + 6),
      byte_at(plane, at + 7),
    ],
    i / 8,
    i % 8,
  )
}

spec fn car_of(cars: Cars, i: Int) -> Int {
  if has(cars.occupied, i) { speed_of(cars, i) } else { empty }
}

proof fn car_of_word(planes: Planes, word: Int, i: Int) {
  require 0 <= i < 64
  claim car_of(planes.cars(word), i) == planes.car(64 * word + i)
  claim has(planes.obstacles(word), i) == planes.is_blocked(64 * word + i)

  bit_of_word(planes.occupied, word, i)
  bit_of_word(planes.low, word, i)
  bit_of_word(planes.high, word, i)
  bit_of_word(planes.walls, word, i)
}

proof fn obstacle_of_words(planes: Planes, word: Int, i: Int) {
  require -64 <= i < 64
  claim (has(planes.obstacles(word), i) or has(planes.obstacles(word - 1), i + 64))
    == planes.is_blocked(64 * word + i)

  if i < 0 { car_of_word(planes, word - 1, i + 64) } else { car_of_word(planes, word, i) }
}

proof fn speed_is_chosen(planes: Planes, word: Int, i: Int) {
  require 0 <= i < 64
  claim car_of(planes.chosen(word), i) == planes.next_speed(64 * word + i)

  car_of_word(planes, word, i)
  obstacle_of_words(planes, word, i - 1)
  obstacle_of_words(planes, word, i - 2)
  obstacle_of_words(planes, word, i - 3)
  unfold planes.chosen(word)
}

spec fn car_of_either(here: Cars, behind: Cars, i: Int) -> Int {
  if i < 64 { car_of(here, i) } else { car_of(behind, i - 64) }
}

proof fn speed_of_words(planes: Planes, word: Int, i: Int) {
  require 0 <= i < 128
  claim car_of_either(planes.chosen(word), planes.chosen(word + 1), i)
    == planes.next_speed(64 * word + i)

  if i < 64 { speed_is_chosen(planes, word, i) } else { speed_is_chosen(planes, word + 1, i - 64) }
}

// Only cars have speeds.
spec fn is_tidy(cars: Cars) -> Bool { (cars.low | cars.high) & ~cars.occupied == 0 }

proof fn chosen_is_tidy(planes: Planes, word: Int) {
  claim is_tidy(planes.chosen(word))

  unfold planes.chosen(word)
}

proof fn car_advances(here: Cars, behind: Cars, i: Int) {
  spec stays = car_of_either(here, behind, i) == 0
  spec by_one = car_of_either(here, behind, i + 1) == 1
  spec by_two = car_of_either(here, behind, i + 2) == 2
  spec by_three = car_of_either(here, behind, i + 3) == 3
  spec after = words.advance(here, behind)

  require 0 <= i < 64, is_tidy(here), is_tidy(behind)

  claim has(after.occupied, i) == (stays or by_one or by_two or by_three) by bits
  claim has(after.low, i) == (by_one or by_three) by bits
  claim has(after.high, i) == (by_two or by_three) by bits
}

proof fn car_moves(planes: Planes, word: Int, i: Int) {
  spec position = 64 * word + i

  require 0 <= i < 64

  claim car_of(planes.moved(word), i) == planes.moved_car(position)
  claim has(planes.moved(word).occupied, i) or speed_of(planes.moved(word), i) == 0

  chosen_is_tidy(planes, word)
  car_advances(planes.chosen(word), planes.chosen(word + 1), i)
  speed_of_words(planes, word, i)
  speed_of_words(planes, word, i + 1)
  speed_of_words(planes, word, i + 2)
  speed_of_words(planes, word, i + 3)
}

proof fn bit_of_byte(word: u64, k: Int, bit: Int) {
  require 0 <= k < 8, 0 <= bit < 8
  claim has_bit(u8.wrap(word >> (8 * k)), bit) == has(word, 8 * k + bit)
}

// Working a word at a time moves each car as the rule for one position does.
pub proof fn byte_moves(planes: Planes, byte: Int, bit: Int) {
  spec moved = planes.moved_byte(byte)

  require byte >= 0, 0 <= bit < 8

  claim moved.car(bit) == planes.moved_car(8 * byte + bit)
  claim has_bit(moved.occupied, bit) or not (has_bit(moved.low, bit) or has_bit(moved.high, bit))

  cars = planes.moved(byte / 8)
  car_moves(planes, byte / 8, 8 * (byte % 8) + bit)
  bit_of_byte(cars.occupied, byte % 8, bit)
  bit_of_byte(cars.low, byte % 8, bit)
  bit_of_byte(cars.high, byte % 8, bit)
}
