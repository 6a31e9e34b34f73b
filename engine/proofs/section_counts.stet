// Why counting the bits of the planes counts the cars in lanes.
part of section

spec fn is_of_kind(car: Int, kind: Kind) -> Bool {
  if kind is :all { car != empty } else { car == 0 }
}

spec fn count_of(lane: [Int], kind: Kind) -> Int {
  if kind is :all { cells.cars(lane) } else { cells.stopped_cars(lane) }
}

spec fn count_in(cars: CarByte, kind: Kind) -> Int {
  if kind is :all { cars.occupied.count_ones() } else { cars.stopped().count_ones() }
}

// The number of cars before a position.
spec fn tally(planes: Planes, end: Int, kind: Kind) -> Int {
  opaque

  decreases end

  if end <= 0 {
    0
  } else {
    tally(planes, end - 1, kind) + Int(is_of_kind(planes.car(end - 1), kind))
  }
}

spec fn count_below(cars: CarByte, bits: Int, kind: Kind) -> Int {
  require 0 <= bits <= 8

  mask = u8((1 << bits) - 1)
  count_in(CarByte { ..cars, occupied: cars.occupied & mask }, kind)
}

proof fn one_more_bit(cars: CarByte, bit: Int, kind: Kind) {
  require 0 <= bit < 8
  claim count_below(cars, bit + 1, kind)
    == count_below(cars, bit, kind) + Int(is_of_kind(cars.car(bit), kind))
}

proof fn bits_are_counted(all: Planes, byte: Int, bits: Int, kind: Kind) {
  require byte >= 0, 0 <= bits <= 8
  decreases bits
  claim tally(all, 8 * byte + bits, kind)
    == tally(all, 8 * byte, kind) + count_below(all.byte(byte), bits, kind)

  if bits > 0 {
    bits_are_counted(all, byte, bits - 1, kind)
    one_more_bit(all.byte(byte), bits - 1, kind)
  }
}

proof fn byte_is_counted(all: Planes, byte: Int, kind: Kind) {
  require byte >= 0
  claim tally(all, 8 * byte + 8, kind)
    == tally(all, 8 * byte, kind) + count_in(all.byte(byte), kind)

  bits_are_counted(all, byte, 8, kind)
}

spec fn first_bytes(bytes: Int) -> u64 {
  if 0 < bytes <= 8 { u64.max_value() >> (64 - 8 * bytes) } else { 0 }
}

proof fn one_more_byte(word: u64, k: Int) {
  require 0 <= k < 8
  claim (word & first_bytes(k + 1)).count_ones()
    == (word & first_bytes(k)).count_ones() + u8.wrap(word >> (8 * k)).count_ones()
}

proof fn bytes_are_counted(all: Planes, at: Int, cars: Cars, bytes: Int, kind: Kind) {
  require at >= 0, 0 <= bytes <= 8, every k in 0..8 { planes.byte_of(cars, k) == all.byte(at + k) }
  decreases bytes
  claim tally(all, 8 * (at + bytes), kind)
    == tally(all, 8 * at, kind) + (bits_of(cars, kind) & first_bytes(bytes)).count_ones()

  if bytes > 0 {
    k = bytes - 1
    bytes_are_counted(all, at, cars, k, kind)
    byte_is_counted(all, at + k, kind)
    one_more_byte(bits_of(cars, kind), k)
    prove count_in(planes.byte_of(cars, k), kind)
      == u8.wrap(bits_of(cars, kind) >> (8 * k)).count_ones()
  }
}

proof fn word_is_counted(section: Section, at: Int, bytes: Int, kind: Kind) {
  require section.has_planes(), 0 <= at, at + 8 <= section.occupied.size, 0 < bytes <= 8
  claim tally(section.planes(), 8 * (at + bytes), kind)
    == tally(section.planes(), 8 * at, kind)
      + bits_of(section.cars_at(at, first_bytes(bytes)), kind).count_ones()

  cars = section.cars_at(at, u64.max_value())

  bytes_are_counted(section.planes(), at, cars, bytes, kind)
  prove bits_of(section.cars_at(at, first_bytes(bytes)), kind)
    == bits_of(cars, kind) & first_bytes(bytes)
}

proof fn positions_are_counted(section: Section, lane: Int, end: Int, kind: Kind) {
  spec start = 8 * section.layout.start(lane)
  spec cars = section.lane(lane)

  require section.has_lane(lane), start <= end <= 8 * section.layout.start(lane + 1)
  decreases end

  claim tally(section.planes(), end, kind) - tally(section.planes(), start, kind)
    == count_of(cars[(section.layout.back(lane) + 1 - end).clamp(0, cars.size)..], kind)

  if end > start {
    positions_are_counted(section, lane, end - 1, kind)
    position_shows(section, lane, end - 1)
  }
}

proof fn lane_is_counted(section: Section, lane: Int, kind: Kind) {
  require section.has_lane(lane)
  claim tally(section.planes(), 8 * section.layout.start(lane + 1), kind)
    == tally(section.planes(), 8 * section.layout.start(lane), kind)
      + count_of(section.lane(lane), kind)

  lane_is_laid_out(section, lane)
  positions_are_counted(section, lane, 8 * section.layout.start(lane + 1), kind)
}

proof fn lanes_are_counted(section: Section, lanes: Int) {
  require section.is_valid(), 0 <= lanes <= section.lane_count()
  decreases lanes
  claim tally(section.planes(), 8 * section.layout.start(lanes), :all) == section.cars_before(lanes)

  if lanes > 0 {
    lanes_are_counted(section, lanes - 1)
    lane_is_counted(section, lanes - 1, :all)
  }
}

proof fn all_lanes_are_counted(section: Section, end: Int) {
  require section.is_valid(), end >= 8 * section.layout.start(section.lane_count())
  decreases end
  claim tally(section.planes(), end, :all) == section.cars_before(section.lane_count())

  if end > 8 * section.layout.start(section.lane_count()) {
    all_lanes_are_counted(section, end - 1)
  } else {
    lanes_are_counted(section, section.lane_count())
  }
}
