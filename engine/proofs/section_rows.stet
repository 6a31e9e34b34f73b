// What drive_rows leaves in each byte of the planes, and in each lane's lists.
part of section

// What a pass over the planes starts from.
spec data Tick { layout: Layout, before: Planes, moves: List<u8> }

spec fn Tick.starts_lane(self, byte: Int) -> Bool { byte == 0 or @layout.ends_lane(byte - 1) }

spec fn Tick.move(self, byte: Int) -> u8 { byte_at(@moves, @layout.lane_of(byte)) }

spec fn Tick.landing(self, byte: Int) -> u8 {
  opaque
  if @layout.ends_lane(byte) { @move(byte) } else { 0 }
}

spec fn Tick.leaving(self, byte: Int) -> u8 {
  opaque
  is_leaving = @starts_lane(byte) and @move(byte) & departs != 0
  if is_leaving { lane_ends.front_cell(byte_at(@before.walls, byte)) } else { 0 }
}

spec fn exchanged(moved: CarByte, leaving: u8, landing: u8) -> CarByte {
  CarByte {
    occupied: (moved.occupied & ~leaving) | lane_ends.landed_occupied[landing % 32],
    low: (moved.low & ~leaving) | lane_ends.landed_low[landing % 32],
    high: (moved.high & ~leaving) | lane_ends.landed_high[landing % 32],
  }
}

spec fn Tick.after(self, byte: Int) -> CarByte {
  opaque
  exchanged(@before.moved_byte(byte), @leaving(byte), @landing(byte))
}

// No car lands on another, or leaves from an empty cell.
spec fn Tick.is_safe(self, byte: Int) -> Bool {
  cars = @before.moved_byte(byte).occupied
  lane_ends.landed_occupied[@landing(byte) % 32] & cars == 0 and @leaving(byte) & ~cars == 0
}

spec fn Tick.is_valid(self) -> Bool {
  @layout.is_valid() and @layout.walls == @before.walls and @are_moves_safe()
}

spec fn Tick.are_moves_safe(self) -> Bool {
  opaque
  every byte in 0..64 * @layout.row_lanes.size { @is_safe(byte) }
}

spec fn Tick.stopped_before(self, byte: Int) -> Int {
  decreases byte

  if byte <= 0 {
    0
  } else {
    @stopped_before(byte - 1) + @after(byte - 1).stopped().count_ones()
  }
}

spec fn Tick.has_chosen(self, cars: RowOfCars, obstacles: WordRow, row: Int) -> Bool {
  obstacles[7] == @before.obstacles(8 * row + 7)
    and every k in 0..8 { cars.word(k) == @before.chosen(8 * row + k) }
}

// The bytes before `end` have been driven, and the rest are as they were.
spec fn Tick.has_driven(self, occupied: [u8], low: [u8], high: [u8], end: Int) -> Bool {
  every byte in 0..@before.walls.size {
    CarByte {
      occupied: byte_at(occupied, byte),
      low: byte_at(low, byte),
      high: byte_at(high, byte),
    } == if byte < end { @after(byte) } else { @before.byte(byte) }
  }
}

spec fn Tick.front_at(self, byte: Int) -> Front {
  cars = @after(byte)
  lane_ends.front_of(cars.occupied, cars.low, cars.high, byte_at(@before.walls, byte))
}

spec fn Tick.room_at(self, byte: Int) -> Room {
  lane_ends.room_of(@after(byte).occupied, byte_at(@before.walls, byte))
}

spec fn Tick.has_fronts(self, fronts: [Front], lanes: Int) -> Bool {
  every lane in 0..min(lanes, @layout.lane_count()) {
    fronts.get(lane) == @front_at(@layout.start(lane))
  }
}

spec fn Tick.has_ends(self, rooms: [Room], stopped_totals: [u8], lanes: Int) -> Bool {
  every lane in 0..min(lanes, @layout.lane_count()) {
    rooms.get(lane) == @room_at(@layout.start(lane + 1) - 1)
      and byte_at(stopped_totals, lane) == @stopped_before(@layout.start(lane + 1)) % 256
  }
}

proof fn row_moves_on(
  tick: Tick,
  row: Int,
  here: RowOfCars,
  obstacles: WordRow,
  behind: RowOfCars,
  obstacles_behind: WordRow,
  moved: RowOfCars,
) {
  require row >= 0, tick.has_chosen(here, obstacles, row)
  require tick.has_chosen(behind, obstacles_behind, row + 1)
  require every k in 0..8 {
    moved.word(k)
      == words.advance(here.word(k), if k == 7 { behind.word(0) } else { here.word(k + 1) })
  }

  claim every k in 0..64 {
    tick.before.moved_byte(64 * row + k) == planes.byte_of(moved.word(k / 8), k % 8)
  }
}

proof fn moves_are_spread(tick: Tick, row: Int, k: Int, starts_lane: u64) {
  spec last_bytes = tick.layout.row_lanes[row].last_bytes
  spec move = byte_at(tick.moves, tick.layout.lane_of(64 * row) + ends_before(last_bytes, k) % 64)

  require tick.is_valid(), 0 <= row < tick.layout.row_lanes.size, 0 <= k < 64
  require starts_lane == u64(tick.starts_lane(64 * row))

  claim tick.layout.row_lanes[row].is_counted()
  claim tick.landing(64 * row + k) == if has_bit(last_bytes, k) { move } else { 0 }
  claim tick.leaving(64 * row + k)
    == if has_bit((last_bytes <<% 1) | starts_lane, k) and move & departs != 0 {
      lane_ends.front_cell(byte_at(tick.before.walls, 64 * row + k))
    } else {
      0
    }

  layout.lanes_in_row(tick.layout, row, k)
  prove has_bit((last_bytes <<% 1) | starts_lane, k)
    == if k == 0 { starts_lane == 1 } else { has_bit(last_bytes, k - 1) }
}

proof fn totals_run_on(tick: Tick, at: Int, start: u8, totals: Row, last: Int) {
  require at >= 0, 0 <= last < 64, start == tick.stopped_before(at) % 256
  require every k in 0..64 {
    totals[k]
      == (if k == 0 { start } else { totals[k - 1] })
        +% u8(tick.after(at + k).stopped().count_ones())
  }

  decreases last
  claim every k in 0..=last { totals[k] == tick.stopped_before(at + k + 1) % 256 }

  if last > 0 { totals_run_on(tick, at, start, totals, last - 1) }
}

proof fn row_ends(tick: Tick, row: Int) {
  spec last_bytes = tick.layout.row_lanes[row].last_bytes

  require tick.is_valid(), 0 <= row < tick.layout.row_lanes.size

  claim tick.layout.lane_of(64 * row + 64)
    == tick.layout.lane_of(64 * row) + last_bytes.count_ones()
  claim last_bytes >> 63 == u64(tick.starts_lane(64 * row + 64))

  layout.lanes_in_row(tick.layout, row, 64)
}

// The number of lanes that start before a byte.
spec fn Tick.started(self, byte: Int) -> Int { @layout.lane_of(byte) + 1 - Int(@starts_lane(byte)) }

proof fn lane_has_started(tick: Tick, lane: Int, byte: Int) {
  require tick.layout.has_lane(lane), 0 <= byte <= 64 * tick.layout.row_lanes.size
  claim (lane < tick.started(byte)) == (tick.layout.start(lane) < byte)

  if byte > 0 { layout.byte_is_before(tick.layout, byte - 1, lane) }
}

proof fn fronts_are_stored(
  tick: Tick,
  row: Int,
  first: Int,
  row_fronts: Row,
  before: [Front],
  after: [Front],
) {
  require tick.is_valid(), 0 <= row < tick.layout.row_lanes.size, first == tick.started(64 * row)
  require tick.has_fronts(before, first),
    0 <= first,
    first + 64 <= after.size,
    before.size == after.size
  require every k in 0..64 { row_fronts[k] == tick.front_at(64 * row + k) }
  require every lane in 0..first + 64 {
    after[lane]
      == if lane < first {
        before[lane]
      } else {
        row_fronts[(byte_at(tick.layout.ends, lane) +% 1) % 64]
      }
  }

  claim tick.has_fronts(after, tick.started(64 * row + 64))

  layout.sizes_fit(tick.layout)
  layout.lanes_in_row(tick.layout, row, 63)
  prove every lane in first..min(tick.started(64 * row + 64), tick.layout.lane_count()) {
    after.get(lane) == tick.front_at(tick.layout.start(lane))
  } by {
    lane_has_started(tick, lane, 64 * row)
    if lane > 0 { layout.lane_is_placed(tick.layout, lane - 1) }
  }
}

proof fn ends_are_stored(
  tick: Tick,
  row: Int,
  row_rooms: Row,
  totals: Row,
  rooms_before: [Room],
  totals_before: [u8],
  rooms: [Room],
  stopped_totals: [u8],
) {
  spec first = tick.layout.lane_of(64 * row)

  require tick.is_valid(), 0 <= row < tick.layout.row_lanes.size
  require tick.has_ends(rooms_before, totals_before, first), 0 <= first, first + 64 <= rooms.size
  require rooms_before.size == rooms.size,
    totals_before.size == rooms.size,
    stopped_totals.size == rooms.size
  require every k in 0..64 { row_rooms[k] == tick.room_at(64 * row + k) }
  require every k in 0..64 { totals[k] == tick.stopped_before(64 * row + k + 1) % 256 }
  require every lane in 0..first + 64 {
    rooms[lane]
      == if lane < first {
        rooms_before[lane]
      } else {
        row_rooms[byte_at(tick.layout.ends, lane + 1) % 64]
      }
  }

  require every lane in 0..first + 64 {
    stopped_totals[lane]
      == if lane < first {
        totals_before[lane]
      } else {
        totals[byte_at(tick.layout.ends, lane + 1) % 64]
      }
  }

  claim tick.has_ends(rooms, stopped_totals, tick.layout.lane_of(64 * row + 64))

  layout.lanes_in_row(tick.layout, row, 64)
  prove every lane in first..min(tick.layout.lane_of(64 * row + 64), tick.layout.lane_count()) {
    64 * row + byte_at(tick.layout.ends, lane + 1) % 64 + 1 == tick.layout.start(lane + 1)
  } by {
    layout.byte_is_before(tick.layout, 64 * row, lane + 1)
    layout.byte_is_before(tick.layout, 64 * row + 64, lane + 1)
    layout.lane_is_placed(tick.layout, lane)
  }
}
