// Moves a section's cars, and surveys what that leaves, in one pass over the planes.
part of section

// A lane's move has this bit if its front car leaves, and below it the Landing of a car that comes.
const departs: u8 = 32

// A byte for each lane, and spare ones, so that a row can start at any lane.
type LaneBytes = [u8; district_lanes + 64]

inline fn no_bytes() -> LaneBytes { [0; district_lanes + 64] }

// Moves every car within its lane, which brings each arrival to its line, and then takes away the
// front cars of the departing lanes and puts down the landings. Sets each lane's room and queue,
// and adds to `filled` at least the lanes that have become full. The sets have a word for each
// block.
pub simd fn Section.drive(
  edit self,
  departing: [u64],
  landings: [Landing],
  edit rooms: [Room],
  edit queues: [u8],
  edit filled: [u64],
) {
  var moves = no_bytes(), new_rooms = no_bytes(), stopped_totals = no_bytes()
  for block, lanes in departing {
    row = load(landings, 64 * block)
    store(edit moves, 64 * block, row_by(k => row[k] | if has_bit(lanes, k) { departs } else { 0 }))
  }

  drive_rows(
    @layout.walls,
    @layout.row_lanes,
    @layout.ends,
    moves,
    edit @occupied,
    edit @low,
    edit @high,
    edit @fronts,
    edit new_rooms,
    edit stopped_totals,
  )

  var earlier_totals = [u8(0); 64]
  for block, edit lanes in filled {
    at = 64 * block
    (totals, lengths, row_moves) =
      (load(stopped_totals, at), load(@layout.lengths, at), load(moves, at))
    counts = row_by(k => totals[k] -% if k == 0 { earlier_totals[63] } else { totals[k - 1] })
    store(edit queues, at, row_by(k => if lengths[k] == long { long } else { counts[k] }))
    store(edit rooms, at, load(new_rooms, at))
    earlier_totals = totals

    // A car that has moved leaves its cell empty, so in a lane that has just filled, all have
    // stopped but the new one.
    lanes |= masks.bitmask_x64(k => {
      (row_moves[k] & ~departs != 0)
        & ((lengths[k] == long) | (lengths[k].saturating_sub(counts[k]) == 1))
    })
  }
}

data RowOfCars { occupied: WordRow, low: WordRow, high: WordRow }

// This works in place, as a row's new cars depend only on its own and those of the row behind it,
// whose speeds are chosen one pass early. Each lane's `stopped_totals` is set to the stopped cars
// in it and all earlier lanes, modulo 256.
simd fn drive_rows(
  walls: [u8],
  row_lanes: [RowLanes],
  ends: [u8],
  moves: LaneBytes,
  edit occupied: [u8],
  edit low: [u8],
  edit high: [u8],
  edit fronts: [Front],
  edit rooms: LaneBytes,
  edit stopped_totals: LaneBytes,
) {
  require walls.size == 64 * (row_lanes.size + 1)
  require occupied.size == walls.size, low.size == walls.size, high.size == walls.size

  var lane: Size = 0, starts_lane: u64 = 1, faults = [u8(0); 64], totals = [u8(0); 64]
  var (here, obstacles) = choose_row_speeds(walls, occupied, low, high, 0, [0; 8])
  for index, lanes in row_lanes {
    at = 64 * index
    (behind, obstacles_behind) = choose_row_speeds(walls, occupied, low, high, at + 64, obstacles)
    moved = advance_row(here, behind)
    (here, obstacles) = (behind, obstacles_behind)

    last_bytes = lanes.last_bytes
    first_bytes = (last_bytes <<% 1) | starts_lane
    row_walls = load(walls, at)
    row_moves = lanes.spread(load(moves, lane))
    landings = row_by(k => if has_bit(last_bytes, k) { row_moves[k] } else { 0 })
    leaving = row_by(k => {
      is_leaving = has_bit(first_bytes, k) & (row_moves[k] & departs != 0)
      if is_leaving { lane_ends.front_cell(row_walls[k]) } else { 0 }
    })

    cars = bytes_of(moved.occupied)
    coming = row_by(k => lane_ends.landed_occupied[landings[k] % 32])
    faults = row_by(k => faults[k] | (coming[k] & cars[k]) | (leaving[k] & ~cars[k]))
    new_occupied = row_by(k => (cars[k] & ~leaving[k]) | coming[k])
    new_low = exchange(bytes_of(moved.low), leaving, landings, lane_ends.landed_low)
    new_high = exchange(bytes_of(moved.high), leaving, landings, lane_ends.landed_high)
    store(edit occupied, at, new_occupied)
    store(edit low, at, new_low)
    store(edit high, at, new_high)

    row_fronts =
      row_by(k => lane_ends.front_of(new_occupied[k], new_low[k], new_high[k], row_walls[k]))
    row_rooms = row_by(k => lane_ends.room_of(new_occupied[k], row_walls[k]))
    totals = rows.running_totals(
      totals[63],
      row_by(k => u8((new_occupied[k] & ~(new_low[k] | new_high[k])).count_ones())),
    )

    // Lanes that start or end in a later row get nonsense here, which that row then replaces.
    first_to_start = lane + 1 - Int(starts_lane)
    ends_before = load(ends, first_to_start)
    store(edit fronts, first_to_start, pick(row_fronts, row_by(k => ends_before[k] +% 1)))
    own_ends = load(ends, lane + 1)
    store(edit rooms, lane, pick(row_rooms, own_ends))
    store(edit stopped_totals, lane, pick(totals, own_ends))
    lane += last_bytes.count_ones()
    starts_lane = last_bytes >> 63
  }

  if faults.any(byte => byte != 0) { panic("a car landed on another, or left from an empty cell") }
}

// Returns the cars of the row that starts at the byte `at`, with their next speeds, and its
// obstacles.
inline fn choose_row_speeds(
  walls: [u8],
  occupied: [u8],
  low: [u8],
  high: [u8],
  at: Size,
  obstacles_ahead: WordRow,
) -> (RowOfCars, WordRow) {
  var cars = RowOfCars {
    occupied: words_of(load(occupied, at)),
    low: words_of(load(low, at)),
    high: words_of(load(high, at)),
  }

  var obstacles = words_of(load(walls, at))
  for k in 0..8 { obstacles[k] |= cars.occupied[k] }
  ahead = words_by(k => if k == 0 { obstacles_ahead[7] } else { obstacles[k - 1] })
  for k in 0..8 {
    chosen = words.choose_speeds(cars.word(k), Obstacles { here: obstacles[k], ahead: ahead[k] })
    (cars.low[k], cars.high[k]) = (chosen.low, chosen.high)
  }

  (cars, obstacles)
}

inline fn advance_row(here: RowOfCars, behind: RowOfCars) -> RowOfCars {
  next = RowOfCars {
    occupied: words_behind(here.occupied, behind.occupied),
    low: words_behind(here.low, behind.low),
    high: words_behind(here.high, behind.high),
  }

  var moved = here
  for k in 0..8 {
    cars = words.advance(here.word(k), next.word(k))
    (moved.occupied[k], moved.low[k], moved.high[k]) = (cars.occupied, cars.low, cars.high)
  }

  moved
}

inline fn words_behind(here: WordRow, behind: WordRow) -> WordRow {
  words_by(k => if k == 7 { behind[0] } else { here[k + 1] })
}

inline fn RowOfCars.word(self, k: Size) -> Cars {
  Cars { occupied: @occupied[k], low: @low[k], high: @high[k] }
}

inline fn exchange(plane: Row, leaving: Row, landings: Row, landed: [u8; 32]) -> Row {
  row_by(k => (plane[k] & ~leaving[k]) | landed[landings[k] % 32])
}
