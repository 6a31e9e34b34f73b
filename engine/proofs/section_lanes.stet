// How a lane's cells show in a section's planes.
part of section

pub proof fn lane_is_laid_out(section: Section, lane: Int) {
  require section.has_lane(lane)
  claim section.layout.has_lane(lane)
}

proof fn cell_is_placed(section: Section, lane: Int, cell: Int) {
  spec position = section.layout.back(lane) - cell

  require section.has_cell(lane, cell)

  claim section.has_planes() and 0 <= position < 8 * section.occupied.size
  claim section.lane(lane)[cell] == section.planes().byte(position / 8).car(position % 8)
}

proof fn cars_are_in_cells(section: Section, position: Int) {
  require section.is_valid()
  claim section.has_planes()
  claim section.planes().car(position) == empty or section.is_cell(position)
}

// What's at a position in one of a lane's bytes.
proof fn position_shows(section: Section, lane: Int, position: Int) {
  spec cell = section.layout.back(lane) - position

  require section.has_lane(lane)
  require 8 * section.layout.start(lane) <= position < 8 * section.layout.start(lane + 1)

  claim section.planes().car(position) == cells.car_at(section.lane(lane), cell)
  claim planes.bit_at(section.layout.walls, position) == not 0 <= cell < section.lane(lane).size

  layout.wall_is_placed(section.layout, lane, position)
}

proof fn new_section_is_empty(section: Section) {
  require section.has_planes(), section.has_fronts(section.lane_count())
  require every byte in section.occupied { byte == 0 }
  claim section.is_valid()
  claim every lane in 0..section.lane_count() {
    every car in section.lane(lane) { car == empty }
  }
}

// The planes differ at most in the bit at this position.
spec fn has_one_change(before: [u8], after: [u8], position: Int) -> Bool {
  after.size == before.size
    and (every byte in 0..after.size { byte == position / 8 or after[byte] == before[byte] })
    and every bit in 0..8 {
      bit == position % 8
        or byte_has(byte_at(after, position / 8), bit)
          == byte_has(byte_at(before, position / 8), bit)
    }
}

proof fn lanes_are_apart(section: Section, lane: Int, other: Int) {
  spec start = section.layout.start(lane)
  spec other_start = section.layout.start(other)

  require section.layout.has_lane(lane), section.layout.has_lane(other), lane != other

  claim section.layout.start(lane + 1) <= other_start or section.layout.start(other + 1) <= start

  layout.lane_is_placed(section.layout, lane)
  layout.lane_is_placed(section.layout, other)
  layout.byte_of_lane(section.layout, lane, start)
  layout.byte_of_lane(section.layout, other, other_start)
  layout.byte_is_before(section.layout, start, other + 1)
}

proof fn one_cell_changes(before: Section, after: Section, lane: Int, cell: Int, car: Int) {
  spec position = before.layout.back(lane) - cell

  require before.has_cell(lane, cell), identical(after.layout, before.layout), position >= 0
  require has_one_change(before.occupied, after.occupied, position)
  require has_one_change(before.low, after.low, position)
  require has_one_change(before.high, after.high, position)
  require after.planes().byte(position / 8).car(position % 8) == car
  require lane < before.fronts.size
  require after.fronts == before.fronts.with_item_at(lane, after.front_bits(lane))

  claim after.is_valid()
  claim after.lane(lane) == before.lane(lane).with_item_at(cell, car)
  claim every other in 0..after.lane_count() {
    other == lane
      or after.lane(other) == before.lane(other)
        and after.room_bits(other) == before.room_bits(other)
  }

  cell_is_placed(before, lane, cell)
  layout.lane_is_placed(before.layout, lane)
  position_shows(before, lane, position)
  layout.byte_of_lane(before.layout, lane, position / 8)
  layout.byte_is_before(before.layout, position / 8, before.lane_count())
  prove every p in 0..8 * before.occupied.size {
    after.planes().car(p) == if p == position { car } else { before.planes().car(p) }
  } by {
    unfold after.planes().car(p)
  }

  prove every other in 0..after.lane_count() {
    if other != lane {
      after.lane(other) == before.lane(other)
        and after.room_bits(other) == before.room_bits(other)
        and after.front_bits(other) == before.front_bits(other)
    }
  } by {
    layout.lane_is_placed(before.layout, other)
    lanes_are_apart(before, lane, other)
  }
}

// The lane's bytes have been copied from `source`, and no others have changed.
spec fn Section.has_bytes_of(self, source: Section, before: Section, lane: Int, end: Int) -> Bool {
  start = @layout.start(lane)
  every byte in 0..@layout.walls.size {
    @planes().byte(byte)
      == if start <= byte < end {
        source.planes().byte(byte - start + source.layout.start(lane))
      } else {
        before.planes().byte(byte)
      }
  }
}

proof fn one_lane_changes(before: Section, source: Section, after: Section, lane: Int) {
  spec start = 8 * before.layout.start(lane)
  spec end = 8 * before.layout.start(lane + 1)
  spec shift = 8 * source.layout.start(lane) - start

  require before.has_lane(lane), source.has_lane(lane), identical(after.layout, before.layout)
  require source.layout.cells(lane) == before.layout.cells(lane), after.has_planes()
  require after.has_bytes_of(source, before, lane, end / 8), lane < before.fronts.size
  require after.fronts == before.fronts.with_item_at(lane, after.front_bits(lane))

  claim after.is_valid() and after.lane(lane) == source.lane(lane)
  claim every other in 0..after.lane_count() {
    other == lane or after.lane(other) == before.lane(other)
  }

  layout.sizes_fit(before.layout)
  layout.lane_is_placed(before.layout, lane)
  layout.lane_is_placed(source.layout, lane)
  prove every p in 0..8 * after.occupied.size {
    after.planes().car(p)
      == if start <= p < end { source.planes().car(p + shift) } else { before.planes().car(p) }
  }

  prove every p in 0..8 * after.occupied.size {
    after.planes().car(p) == empty or after.is_cell(p)
  } by {
    if start <= p < end {
      position_shows(before, lane, p)
      position_shows(source, lane, p + shift)
      layout.byte_of_lane(before.layout, lane, p / 8)
      layout.byte_is_before(before.layout, p / 8, before.lane_count())
    }
  }

  prove every other in 0..after.lane_count() {
    if other != lane {
      after.lane(other) == before.lane(other)
        and after.front_bits(other) == before.front_bits(other)
    }
  } by {
    layout.lane_is_placed(before.layout, other)
    lanes_are_apart(before, lane, other)
  }
}

proof fn front_of_byte(cars: CarByte, length: Int) {
  spec walls = layout.walls_of(length, 0)
  spec line = layout.walls_in_front(length)
  spec front = lane_ends.front_of(cars.occupied, cars.low, cars.high, walls)
  spec gap = if cars.car(line) != empty {
    0
  } else if cars.car(line + 1) != empty {
    1
  } else if cars.car(line + 2) != empty {
    2
  } else {
    3
  }

  require length >= 0, every bit in 0..8 { cars.car(bit) == empty or not byte_has(walls, bit) }

  claim front % 4 == max(0, cells.wanted_speed(cars.car(line + gap)) - gap)
  claim front % 4 == 0 or front / 4 == gap
}

// A lane's Front says whether its front car arrives, and from how far.
pub proof fn front_shows(section: Section, lane: Int) {
  require section.has_lane(lane)
  claim lane < section.fronts.size
  claim section.fronts[lane] % 4 == cells.overshoot(section.lane(lane))
  claim section.fronts[lane] % 4 == 0 or section.fronts[lane] / 4 == cells.gap(section.lane(lane))

  first = section.layout.start(lane)
  cars = section.planes().byte(first)
  prove section.fronts.get(lane) == section.front_bits(lane)
  layout.lane_is_placed(section.layout, lane)
  layout.byte_of_lane(section.layout, lane, first)
  byte_shows(section, lane, first)
  front_of_byte(cars, section.layout.cells(lane))
}

proof fn byte_shows(section: Section, lane: Int, byte: Int) {
  spec back = section.layout.back(lane) - 8 * byte

  require section.has_lane(lane),
    section.layout.start(lane) <= byte < section.layout.start(lane + 1)

  claim every bit in 0..8 {
    section.planes().byte(byte).car(bit) == cells.car_at(section.lane(lane), back - bit)
      and byte_has(byte_at(section.layout.walls, byte), bit)
        == not 0 <= back - bit < section.lane(lane).size
  } by {
    position_shows(section, lane, 8 * byte + bit)
  }
}

proof fn room_of_byte(occupied: u8, length: Int) {
  spec walls = layout.walls_of(length, length / 8)
  spec back = (layout.walls_in_front(length) + length - 1) % 8
  spec room = lane_ends.room_of(occupied, walls)

  require length >= 0

  claim room.count_ones()
    == if length == 0 or byte_has(occupied, back) {
      0
    } else if length == 1 or byte_has(occupied, back - 1) {
      1
    } else if length == 2 or byte_has(occupied, back - 2) {
      2
    } else {
      3
    }

  claim room == 0 or room.bit_width() - 1 == back
  claim back >= min(length, 3) - 1
}

// A lane's Room has a bit for each free cell at its start, and the highest is that of cell 0.
pub proof fn room_shows(section: Section, lane: Int) {
  spec room = section.room_bits(lane)

  require section.has_lane(lane)

  claim room.count_ones() == cells.room(section.lane(lane))
  claim room == 0 or room.bit_width() - 1 == section.layout.back(lane) % 8
  claim section.layout.back(lane) % 8 >= cells.room(section.lane(lane)) - 1

  last = section.layout.start(lane + 1) - 1
  back = section.layout.back(lane) % 8
  lane_is_laid_out(section, lane)
  layout.lane_is_placed(section.layout, lane)
  layout.byte_of_lane(section.layout, lane, last)
  byte_shows(section, lane, last)
  room_of_byte(byte_at(section.occupied, last), section.layout.cells(lane))
  prove every cell in 0..min(3, section.lane(lane).size) {
    section.planes().byte(last).car(back - cell) == section.lane(lane)[cell]
  }
}
