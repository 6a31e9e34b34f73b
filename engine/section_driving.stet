// Moves a section's cars, and surveys what that leaves, in one pass over the planes.
part of section

// A lane's move has this bit if its front car leaves, and below it the Landing of a car that comes.
const departs: u8 = 32

// A byte for each lane, and spare ones, so that a row can start at any lane.
type LaneBytes = [u8; district_lanes + 64]

inline fn no_bytes() -> LaneBytes { [0; district_lanes + 64] }

// Moves every car within its lane, which brings each arrival to its line, and then takes away the
// front cars of the departing lanes and puts down the landings. Sets each lane's room and queue,
// and adds to `filled` at least the lanes that have become full. The sets have a word for each
// block.
pub simd fn Section.drive(
  edit self,
  departing: [u64],
  landings: [Landing],
  edit rooms: [Room],
  edit queues: [u8],
  edit filled: [u64],
) {
  require filled.size == departing.size
  proved require @is_valid(), @allows(departing, landings)
  claim @is_valid() and @lane_count() == (old self).lane_count()
  claim every lane in 0..@lane_count() {
    cells.is_driven(
      (old self).lane(lane),
      (old self).exchange(lane, departing, landings),
      @lane(lane),
    )
  }

  claim every lane in 0..@lane_count() {
    rooms.get(lane) == @room_bits(lane) and byte_at(queues, lane) == @queue_byte(lane)
  }

  claim every lane in 0..@lane_count() {
    if landings[lane] != 0 and cells.is_full(@lane(lane)) { has_lane(filled, lane) }
  }

  claim every lane in 0..landings.size {
    if has_lane(old filled, lane) { has_lane(filled, lane) }
  }

  var moves = no_bytes(), new_rooms = no_bytes(), stopped_totals = no_bytes()
  for block, lanes in departing {
    invariant every lane in 0..district_lanes + 64 {
      moves[lane] == if lane < 64 * block { move_of(departing, landings, lane) } else { 0 }
    }

    row = load(landings, 64 * block)
    store(edit moves, 64 * block, row_by(k => row[k] | if has_bit(lanes, k) { departs } else { 0 }))
  }

  spec before = self
  spec tick = tick_of(before, moves)
  proof tick_is_valid(before, departing, landings, moves)
  drive_rows(
    @layout.walls,
    @layout.row_lanes,
    @layout.ends,
    moves,
    edit @occupied,
    edit @low,
    edit @high,
    edit @fronts,
    edit new_rooms,
    edit stopped_totals,
    proof_only(tick),
  )

  proof {
    section_is_driven(before, departing, landings, moves, self)
    ends_are_surveyed(before, departing, landings, moves, self, new_rooms, stopped_totals)
  }

  var earlier_totals = [u8(0); 64]
  for block, edit lanes in filled {
    invariant earlier_totals[63] == byte_at(stopped_totals, 64 * block - 1)
    invariant every lane in 0..min(64 * block, @lane_count()) {
      rooms.get(lane) == @room_bits(lane) and byte_at(queues, lane) == @queue_byte(lane)
    }

    at = 64 * block
    (totals, lengths, row_moves) =
      (load(stopped_totals, at), load(@layout.lengths, at), load(moves, at))
    counts = row_by(k => totals[k] -% if k == 0 { earlier_totals[63] } else { totals[k - 1] })
    store(edit queues, at, row_by(k => if lengths[k] == long { long } else { counts[k] }))
    store(edit rooms, at, load(new_rooms, at))
    earlier_totals = totals

    // A car that has moved leaves its cell empty, so in a lane that has just filled, all have
    // stopped but the new one.
    may_be_full = masks.bitmask_x64(k => {
      (row_moves[k] & ~departs != 0)
        & ((lengths[k] == long) | (lengths[k].saturating_sub(counts[k]) == 1))
    })

    prove every k in 0..min(64, @lane_count() - at) {
      if landings[at + k] != 0 and cells.is_full(@lane(at + k)) { has_bit(may_be_full, k) }
    }

    lanes |= may_be_full
  }
}

data RowOfCars { occupied: WordRow, low: WordRow, high: WordRow }

// This works in place, as a row's new cars depend only on its own and those of the row behind it,
// whose speeds are chosen one pass early. Each lane's `stopped_totals` is set to the stopped cars
// in it and all earlier lanes, modulo 256.
simd fn drive_rows(
  walls: [u8],
  row_lanes: [RowLanes],
  ends: [u8],
  moves: LaneBytes,
  edit occupied: [u8],
  edit low: [u8],
  edit high: [u8],
  edit fronts: [Front],
  edit rooms: LaneBytes,
  edit stopped_totals: LaneBytes,
  tick: ProofOnly<Tick>,
) {
  require walls.size == 64 * (row_lanes.size + 1)
  require occupied.size == walls.size, low.size == walls.size, high.size == walls.size
  proved require tick.is_valid(), tick.moves == moves, tick.before.walls == walls
  proved require tick.layout.row_lanes == row_lanes, tick.layout.ends == ends
  proved require tick.has_driven(occupied, low, high, 0)
  claim tick.has_driven(occupied, low, high, 64 * row_lanes.size)
  claim tick.has_fronts(fronts, tick.layout.lane_count())
  claim tick.has_ends(rooms, stopped_totals, tick.layout.lane_count())

  proof {
    planes.no_word_is_ahead(walls)
    planes.no_word_is_ahead(tick.before.occupied)
  }

  var lane: Size = 0, starts_lane: u64 = 1, faults = [u8(0); 64], totals = [u8(0); 64]
  var (here, obstacles) = choose_row_speeds(walls, occupied, low, high, 0, [0; 8], tick)
  for index, lanes in row_lanes {
    // The earlier rows are done, and so are the fronts and backs of the lanes in them.
    invariant tick.has_driven(occupied, low, high, 64 * index)
    invariant tick.has_fronts(fronts, lane + 1 - Int(starts_lane))
    invariant tick.has_ends(rooms, stopped_totals, lane)
    invariant lane == tick.layout.lane_of(64 * index)
    invariant starts_lane == u64(tick.starts_lane(64 * index))
    invariant totals[63] == tick.stopped_before(64 * index) % 256
    invariant every k in 0..64 { faults[k] == 0 }

    at = 64 * index
    (behind, obstacles_behind) =
      choose_row_speeds(walls, occupied, low, high, at + 64, obstacles, tick)
    moved = advance_row(here, behind)
    proof row_moves_on(tick, index, here, obstacles, behind, obstacles_behind, moved)
    (here, obstacles) = (behind, obstacles_behind)

    last_bytes = lanes.last_bytes
    first_bytes = (last_bytes <<% 1) | starts_lane
    row_walls = load(walls, at)
    row_moves = lanes.spread(load(moves, lane))
    landings = row_by(k => if has_bit(last_bytes, k) { row_moves[k] } else { 0 })
    leaving = row_by(k => {
      is_leaving = has_bit(first_bytes, k) & (row_moves[k] & departs != 0)
      if is_leaving { lane_ends.front_cell(row_walls[k]) } else { 0 }
    })

    prove every k in 0..64 {
      landings[k] == tick.landing(at + k) and leaving[k] == tick.leaving(at + k)
    } by {
      moves_are_spread(tick, index, k, starts_lane)
    }

    cars = bytes_of(moved.occupied)
    coming = row_by(k => lane_ends.landed_occupied[landings[k] % 32])
    faults = row_by(k => faults[k] | (coming[k] & cars[k]) | (leaving[k] & ~cars[k]))
    new_occupied = row_by(k => (cars[k] & ~leaving[k]) | coming[k])
    new_low = exchange(bytes_of(moved.low), leaving, landings, lane_ends.landed_low)
    new_high = exchange(bytes_of(moved.high), leaving, landings, lane_ends.landed_high)
    prove every k in 0..64 { faults[k] == 0 } by {
      unfold tick.are_moves_safe()
      prove tick.is_safe(at + k)
    }

    prove every k in 0..64 {
      tick.after(at + k)
        == CarByte { occupied: new_occupied[k], low: new_low[k], high: new_high[k] }
    } by {
      unfold tick.after(at + k)
    }

    store(edit occupied, at, new_occupied)
    store(edit low, at, new_low)
    store(edit high, at, new_high)

    row_fronts =
      row_by(k => lane_ends.front_of(new_occupied[k], new_low[k], new_high[k], row_walls[k]))
    row_rooms = row_by(k => lane_ends.room_of(new_occupied[k], row_walls[k]))
    spec start = totals[63]
    totals = rows.running_totals(
      totals[63],
      row_by(k => u8((new_occupied[k] & ~(new_low[k] | new_high[k])).count_ones())),
    )

    proof totals_run_on(tick, at, start, totals, 63)
    spec (earlier_fronts, earlier_rooms, earlier_totals) = (fronts, rooms, stopped_totals)

    // Lanes that start or end in a later row get nonsense here, which that row then replaces.
    first_to_start = lane + 1 - Int(starts_lane)
    ends_before = load(ends, first_to_start)
    store(edit fronts, first_to_start, pick(row_fronts, row_by(k => ends_before[k] +% 1)))
    own_ends = load(ends, lane + 1)
    store(edit rooms, lane, pick(row_rooms, own_ends))
    store(edit stopped_totals, lane, pick(totals, own_ends))
    proof {
      fronts_are_stored(tick, index, first_to_start, row_fronts, earlier_fronts, fronts)
      ends_are_stored(
        tick, index, row_rooms, totals, earlier_rooms, earlier_totals, rooms, stopped_totals,
      )
      row_ends(tick, index)
    }

    lane += last_bytes.count_ones()
    starts_lane = last_bytes >> 63
  }

  proof layout.byte_is_before(tick.layout, 64 * row_lanes.size, tick.layout.lane_count())

  // A town never comes to this panic, which is left for a caller that doesn't prove its moves.
  prove not faults.any(byte => byte != 0)
  if faults.any(byte => byte != 0) { panic("a car landed on another, or left from an empty cell") }
}

// Returns the cars of the row that starts at the byte `at`, with their next speeds, and its
// obstacles.
inline fn choose_row_speeds(
  walls: [u8],
  occupied: [u8],
  low: [u8],
  high: [u8],
  at: Size,
  obstacles_ahead: WordRow,
  tick: ProofOnly<Tick>,
) -> (RowOfCars, WordRow) {
  proved require at % 64 == 0, at + 64 <= walls.size, tick.before.walls == walls
  proved require tick.has_driven(occupied, low, high, max(0, at - 64))
  proved require obstacles_ahead[7] == tick.before.obstacles(at / 8 - 1)
  claim tick.has_chosen(result.0, result.1, at / 64)

  var cars = RowOfCars {
    occupied: load_words(occupied, at, proof_only(tick.before.occupied)),
    low: load_words(low, at, proof_only(tick.before.low)),
    high: load_words(high, at, proof_only(tick.before.high)),
  }

  var obstacles = load_words(walls, at, proof_only(walls))
  spec read_cars = cars
  for k in 0..8 { obstacles[k] |= cars.occupied[k] }
  prove every k in 0..8 { obstacles[k] == tick.before.obstacles(at / 8 + k) }
  ahead = words_by(k => if k == 0 { obstacles_ahead[7] } else { obstacles[k - 1] })
  for k in 0..8 {
    invariant cars.occupied == read_cars.occupied

    proof unfold tick.before.chosen(at / 8 + k)
    chosen = words.choose_speeds(cars.word(k), Obstacles { here: obstacles[k], ahead: ahead[k] })
    (cars.low[k], cars.high[k]) = (chosen.low, chosen.high)
  }

  (cars, obstacles)
}

// Loads a row that's still as it was in `before`.
inline fn load_words(plane: [u8], at: Size, before: ProofOnly<List<u8>>) -> WordRow {
  proved require at % 64 == 0
  proved require every byte in at..at + 64 { byte_at(plane, byte) == byte_at(before, byte) }
  claim every k in 0..8 { result[k] == planes.word_at(before, at / 8 + k) }

  row = load(plane, at)
  prove every k in 0..8 { row.load_le64(8 * k) == planes.word_at(before, at / 8 + k) }

  words_of(row)
}

inline fn advance_row(here: RowOfCars, behind: RowOfCars) -> RowOfCars {
  claim every k in 0..8 {
    result.word(k)
      == words.advance(here.word(k), if k == 7 { behind.word(0) } else { here.word(k + 1) })
  }

  next = RowOfCars {
    occupied: words_behind(here.occupied, behind.occupied),
    low: words_behind(here.low, behind.low),
    high: words_behind(here.high, behind.high),
  }

  var moved = here
  for k in 0..8 {
    cars = words.advance(here.word(k), next.word(k))
    (moved.occupied[k], moved.low[k], moved.high[k]) = (cars.occupied, cars.low, cars.high)
  }

  moved
}

inline fn words_behind(here: WordRow, behind: WordRow) -> WordRow {
  words_by(k => if k == 7 { behind[0] } else { here[k + 1] })
}

inline fn RowOfCars.word(self, k: Size) -> Cars {
  Cars { occupied: @occupied[k], low: @low[k], high: @high[k] }
}

inline fn exchange(plane: Row, leaving: Row, landings: Row, landed: [u8; 32]) -> Row {
  row_by(k => (plane[k] & ~leaving[k]) | landed[landings[k] % 32])
}
