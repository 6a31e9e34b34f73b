// Why a pass over the planes drives each lane by the rule in cells.stet.
part of section

spec fn move_of(departing: [u64], landings: [Landing], lane: Int) -> u8 {
  byte_at(landings, lane) | if has_lane(departing, lane) { departs } else { 0 }
}

spec fn tick_of(section: Section, moves: [u8]) -> Tick {
  Tick { layout: section.layout, before: section.planes(), moves }
}

spec fn Section.is_ready(self, departing: [u64], landings: [Landing], moves: [u8]) -> Bool {
  @is_valid() and @allows(departing, landings) and every lane in 0..=@lane_count() {
    byte_at(moves, lane) == move_of(departing, landings, lane)
  }
}

proof fn move_has_parts(departing: [u64], landings: [Landing], lane: Int) {
  spec move = move_of(departing, landings, lane)

  require byte_at(landings, lane) < 32

  claim move % 32 == byte_at(landings, lane) and move & ~departs == byte_at(landings, lane)
  claim (move & departs != 0) == has_lane(departing, lane)
}

proof fn speed_shows(section: Section, lane: Int, position: Int) {
  spec back = section.layout.back(lane)

  require section.has_lane(lane)
  require 8 * section.layout.start(lane) <= position < 8 * section.layout.start(lane + 1)

  claim section.planes().next_speed(position)
    == cells.next_speed(section.lane(lane), back - position)

  start = 8 * section.layout.start(lane)
  position_shows(section, lane, position)
  if position - 1 >= start { position_shows(section, lane, position - 1) }
  if position - 2 >= start { position_shows(section, lane, position - 2) }
  if position - 3 >= start { position_shows(section, lane, position - 3) }
}

// No car drives past the start of a lane, or comes from beyond the last one.
proof fn no_car_passes(section: Section, lane: Int, position: Int) {
  spec line = 8 * section.layout.start(lane)

  require section.is_valid(), 0 <= lane <= section.lane_count(), position >= line

  claim position - section.planes().next_speed(position) >= line
  claim lane < section.lane_count() or section.planes().next_speed(position) == empty

  if lane < section.lane_count() { position_shows(section, lane, line) }
}

proof fn move_shows(section: Section, lane: Int, position: Int) {
  spec back = section.layout.back(lane)

  require section.has_lane(lane)
  require 8 * section.layout.start(lane) <= position < 8 * section.layout.start(lane + 1)

  claim section.planes().moved_car(position) == cells.moved_car(section.lane(lane), back - position)

  end = 8 * section.layout.start(lane + 1)
  layout.lane_is_placed(section.layout, lane)
  prove every ahead in 0..=3 {
    (section.planes().next_speed(position + ahead) == ahead)
      == (cells.next_speed(section.lane(lane), back - position - ahead) == ahead)
  } by {
    if position + ahead < end {
      speed_shows(section, lane, position + ahead)
    } else {
      no_car_passes(section, lane + 1, position + ahead)
    }
  }
}

// The bit that a move's car lands on, if it has one.
spec fn lands_on(move: u8, bit: Int) -> Bool { move % 32 >= 8 and move % 8 == bit }

proof fn landing_has_bits(move: u8, bit: Int) {
  spec code = move % 32

  require 0 <= bit < 8

  claim byte_has(lane_ends.landed_occupied[code], bit) == lands_on(move, bit)
  claim byte_has(lane_ends.landed_low[code], bit) == (lands_on(move, bit) and code / 8 % 2 == 1)
  claim byte_has(lane_ends.landed_high[code], bit) == (lands_on(move, bit) and code / 8 >= 2)
}

proof fn bit_is_exchanged(moved: CarByte, leaving: u8, move: u8, bit: Int) {
  require 0 <= bit < 8
  require if lands_on(move, bit) { not byte_has(moved.occupied | moved.low | moved.high, bit) }
  claim exchanged(moved, leaving, move).car(bit)
    == if lands_on(move, bit) {
      move % 32 / 8
    } else if byte_has(leaving, bit) {
      empty
    } else {
      moved.car(bit)
    }

  landing_has_bits(move, bit)
}

proof fn front_cell_is_at_line(length: Int, bit: Int) {
  require length >= 0, 0 <= bit < 8
  claim byte_has(lane_ends.front_cell(layout.walls_of(length, 0)), bit)
    == (length > 0 and bit == layout.walls_in_front(length))
}

// Where the moves of a lane act on its bytes.
proof fn exchange_shows(
  section: Section,
  departing: [u64],
  landings: [Landing],
  moves: [u8],
  lane: Int,
  byte: Int,
  bit: Int,
) {
  spec tick = tick_of(section, moves)
  spec exchange = section.exchange(lane, departing, landings)
  spec cell = section.layout.back(lane) - 8 * byte - bit

  require section.is_ready(departing, landings, moves), 0 <= lane < section.lane_count()
  require section.layout.start(lane) <= byte < section.layout.start(lane + 1), 0 <= bit < 8

  claim exchange.suits(section.lane(lane))
  claim lands_on(tick.landing(byte), bit) == (cell >= 0 and cell == exchange.new_cell)
  claim if lands_on(tick.landing(byte), bit) { tick.landing(byte) % 32 / 8 == exchange.new_speed }
  claim byte_has(tick.leaving(byte), bit)
    == (exchange.departs and cell == section.lane(lane).size - 1)

  layout.lane_is_placed(section.layout, lane)
  layout.byte_of_lane(section.layout, lane, byte)
  room_shows(section, lane)
  prove landings[lane] < 32 and (landings[lane] == 0 or landings[lane] >= 8)
  move_has_parts(departing, landings, lane)
  prove tick.starts_lane(byte) == (byte == section.layout.start(lane)) by {
    if byte > 0 { layout.byte_is_placed(section.layout, byte - 1) }
  }

  front_cell_is_at_line(section.layout.cells(lane), bit)
}

spec fn Tick.is_safe_at(self, byte: Int, bit: Int) -> Bool {
  has_car = byte_has(@before.moved_byte(byte).occupied, bit)
  if has_car { not lands_on(@landing(byte), bit) } else { not byte_has(@leaving(byte), bit) }
}

proof fn bit_is_driven(
  section: Section,
  departing: [u64],
  landings: [Landing],
  moves: [u8],
  byte: Int,
  bit: Int,
) {
  spec tick = tick_of(section, moves)
  spec lane = section.layout.lane_of(byte)
  spec cell = section.layout.back(lane) - 8 * byte - bit

  require section.is_ready(departing, landings, moves),
    0 <= byte < section.layout.walls.size,
    0 <= bit < 8

  claim tick.is_safe_at(byte, bit)
  claim tick.after(byte).car(bit)
    == if lane < section.lane_count() and 0 <= cell < section.lane(lane).size {
      cells.driven_car(section.lane(lane), section.exchange(lane, departing, landings), cell)
    } else {
      empty
    }

  position = 8 * byte + bit
  exchange = section.exchange(lane, departing, landings)
  layout.byte_is_placed(section.layout, byte)
  planes.byte_moves(section.planes(), byte, bit)
  if lane < section.lane_count() {
    exchange_shows(section, departing, landings, moves, lane, byte, bit)
    move_shows(section, lane, position)
    cells.exchange_is_safe(section.lane(lane), exchange)
  } else {
    no_car_passes(section, lane, position)
    no_car_passes(section, lane, position + 1)
    no_car_passes(section, lane, position + 2)
    no_car_passes(section, lane, position + 3)
    prove tick.move(byte) == 0
  }

  bit_is_exchanged(tick.before.moved_byte(byte), tick.leaving(byte), tick.landing(byte), bit)
}

proof fn bytes_are_safe(cars: u8, coming: u8, leaving: u8) {
  require every bit in 0..8 {
    if byte_has(cars, bit) { not byte_has(coming, bit) } else { not byte_has(leaving, bit) }
  }

  claim coming & cars == 0 and leaving & ~cars == 0 by bits
}

proof fn tick_is_valid(section: Section, departing: [u64], landings: [Landing], moves: [u8]) {
  spec tick = tick_of(section, moves)

  require section.is_ready(departing, landings, moves)

  claim tick.is_valid() and tick.has_driven(section.occupied, section.low, section.high, 0)

  prove every byte in 0..64 * section.layout.row_lanes.size { tick.is_safe(byte) } by {
    coming = lane_ends.landed_occupied[tick.landing(byte) % 32]
    prove every bit in 0..8 {
      tick.is_safe_at(byte, bit) and byte_has(coming, bit) == lands_on(tick.landing(byte), bit)
    } by {
      bit_is_driven(section, departing, landings, moves, byte, bit)
      landing_has_bits(tick.landing(byte), bit)
    }

    bytes_are_safe(tick.before.moved_byte(byte).occupied, coming, tick.leaving(byte))
  }
}

// `after` is what drive_rows leaves of `before`.
spec fn is_passed(before: Section, moves: [u8], after: Section) -> Bool {
  tick = tick_of(before, moves)
  identical(after.layout, before.layout)
    and after.has_planes()
    and tick.has_driven(after.occupied, after.low, after.high, 64 * after.layout.row_lanes.size)
    and tick.has_fronts(after.fronts, after.lane_count())
}

proof fn position_is_driven(
  before: Section,
  departing: [u64],
  landings: [Landing],
  moves: [u8],
  after: Section,
  position: Int,
) {
  spec lane = before.layout.lane_of(position / 8)
  spec cell = before.layout.back(lane) - position

  require before.is_ready(departing, landings, moves), is_passed(before, moves, after)
  require 0 <= position < 8 * before.layout.walls.size

  claim after.planes().car(position) == empty or after.is_cell(position)
  claim if lane < before.lane_count() and 0 <= cell < before.lane(lane).size {
    after.planes().car(position)
      == cells.driven_car(before.lane(lane), before.exchange(lane, departing, landings), cell)
  }

  layout.sizes_fit(before.layout)
  layout.byte_is_placed(before.layout, position / 8)
  layout.byte_is_before(before.layout, position / 8, before.lane_count())
  bit_is_driven(before, departing, landings, moves, position / 8, position % 8)
  cars_are_in_cells(before, position)
  if lane < before.lane_count() { position_shows(before, lane, position) }
}

proof fn section_is_driven(
  before: Section,
  departing: [u64],
  landings: [Landing],
  moves: [u8],
  after: Section,
) {
  require before.is_ready(departing, landings, moves), is_passed(before, moves, after)
  claim after.is_valid()
  claim every lane in 0..before.lane_count() {
    cells.is_driven(before.lane(lane), before.exchange(lane, departing, landings), after.lane(lane))
  } by {
    exchange = before.exchange(lane, departing, landings)
    layout.lane_is_placed(before.layout, lane)
    prove every cell in 0..before.lane(lane).size {
      after.lane(lane)[cell] == cells.driven_car(before.lane(lane), exchange, cell)
    } by {
      position = before.layout.back(lane) - cell
      layout.byte_of_lane(before.layout, lane, position / 8)
      position_is_driven(before, departing, landings, moves, after, position)
    }
  }

  layout.sizes_fit(before.layout)
  prove every position in 0..8 * after.occupied.size {
    after.planes().car(position) == empty or after.is_cell(position)
  } by {
    position_is_driven(before, departing, landings, moves, after, position)
  }

  prove every lane in 0..after.lane_count() {
    after.fronts.get(lane) == after.front_bits(lane)
  } by {
    layout.lane_is_placed(before.layout, lane)
  }
}

proof fn stopped_cars_are_counted(before: Section, moves: [u8], after: Section, byte: Int) {
  require is_passed(before, moves, after), 0 <= byte <= 64 * after.layout.row_lanes.size
  decreases byte
  claim tick_of(before, moves).stopped_before(byte) == tally(after.planes(), 8 * byte, :stopped)

  if byte > 0 {
    stopped_cars_are_counted(before, moves, after, byte - 1)
    byte_is_counted(after.planes(), byte - 1, :stopped)
  }
}

// What the last loop of Section.drive needs to know of each lane.
proof fn ends_are_surveyed(
  before: Section,
  departing: [u64],
  landings: [Landing],
  moves: [u8],
  after: Section,
  rooms: [Room],
  totals: [u8],
) {
  require before.is_ready(departing, landings, moves), is_passed(before, moves, after)
  require tick_of(before, moves).has_ends(rooms, totals, after.lane_count())
  claim every lane in 0..after.lane_count() {
    rooms.get(lane) == after.room_bits(lane)
      and byte_at(after.layout.lengths, lane) == min(after.lane(lane).size, long)
      and (after.lane(lane).size >= long
        or byte_at(totals, lane) -% byte_at(totals, lane - 1) == after.queue_byte(lane))
      and if landings[lane] != 0 and cells.is_full(after.lane(lane)) {
        byte_at(moves, lane) & ~departs != 0
          and cells.stopped_cars(after.lane(lane)) == after.lane(lane).size - 1
      }
  } by {
    exchange = before.exchange(lane, departing, landings)
    layout.lane_is_placed(after.layout, lane)
    stopped_cars_are_counted(before, moves, after, after.layout.start(lane))
    stopped_cars_are_counted(before, moves, after, after.layout.start(lane + 1))
    lane_is_counted(after, lane, :stopped)
    cells.fullness_shows(after.lane(lane))
    prove byte_at(totals, lane - 1)
      == tick_of(before, moves).stopped_before(after.layout.start(lane)) % 256
    prove exchange.suits(before.lane(lane))
    move_has_parts(departing, landings, lane)
    if cells.is_full(after.lane(lane)) {
      cells.full_lane_has_stopped(before.lane(lane), exchange, after.lane(lane))
    }
  }

  layout.sizes_fit(after.layout)
  section_is_driven(before, departing, landings, moves, after)
}
