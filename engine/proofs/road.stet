// How a road's lanes follow from those of its sections.
part of road

spec fn Road.has_sections(self) -> Bool {
  @sections.size == (@lane_count + district_lanes - 1) / district_lanes
    and @rooms.size == 64 * ((@lane_count + 63) / 64)
    and @queues.size == @rooms.size
    and every district, lanes in @sections {
      lanes.is_valid()
        and lanes.lane_count() == min(district_lanes, @lane_count - district * district_lanes)
    }
}

spec fn Road.is_lane_valid(self, lane: Int) -> Bool {
  lane >= 0
    and @sections.get(lane / district_lanes) is some(lanes)
    and @rooms.get(lane) == lanes.room_bits(lane % district_lanes)
    and @queues.get(lane) is some(queue)
    and queue == lanes.queue_byte(lane % district_lanes)
}

// What a lane's tally should be, or -1 if it shouldn't have one.
spec fn Road.tally(self, lane: Int) -> Int {
  if 0 <= lane < @lane_count and @lane(lane).size >= long { cells.cars(@lane(lane)) } else { -1 }
}

spec fn Road.is_tallied(self) -> Bool {
  opaque
  every lane: Int { @tallies.count(lane) == @tally(lane) }
}

// These lanes have these lengths, and may lack a tally or have one too many. None is wrong.
spec fn Road.is_tallied_but_for(self, given: Map<Size, u32>) -> Bool {
  (every lane, length in given { lane < @lane_count and @lane(lane).size == length })
    and every lane: Int {
      count = @tallies.count(lane)
      if 0 <= lane < @lane_count and given.has(lane) {
        count < 0 or count == cells.cars(@lane(lane))
      } else {
        count == @tally(lane)
      }
    }
}

proof fn tallies_are_left(before: Road, given: Map<Size, u32>, after: Road) {
  require before.is_valid(), identical(after.tallies, before.tallies)
  require before.lane_count <= after.lane_count, every lane, _ in given { lane < after.lane_count }
  require every lane in before.lane_count..after.lane_count { given.has(lane) }
  require every lane in 0..after.lane_count {
    after.lane(lane).size == (given.get(lane) else u32.wrap(before.lane(lane).size))
      and cells.cars(after.lane(lane)) == cells.cars(before.lane(lane))
  }

  claim after.is_tallied_but_for(given)
}

proof fn tallies_follow(before: Road, departing: LaneSet, landings: [Landing], after: Road) {
  require before.is_valid(), after.lane_count == before.lane_count
  require every lane: Int {
    after.tallies.count(lane) == before.tallies.count_after(lane, departing, landings)
  }

  require every lane in 0..after.lane_count {
    cells.is_driven(before.lane(lane), before.exchange(lane, departing, landings), after.lane(lane))
  }

  claim after.is_tallied()

  prove every lane in 0..after.lane_count {
    cells.cars(after.lane(lane))
      == cells.cars(before.lane(lane))
        + Int((landings.get(lane) else 0) != 0)
        - Int(departing.holds(lane))
  } by {
    cells.cars_are_kept(
      before.lane(lane),
      before.exchange(lane, departing, landings),
      after.lane(lane),
    )
  }
}

proof fn lane_is_in_section(road: Road, lane: Int) {
  require road.has_lane(lane)
  claim road.has_sections() and road.is_lane_valid(lane)
  claim road.sections.get(lane / district_lanes) is some(lanes)
    and lanes.has_lane(lane % district_lanes)
    and lanes.layout.is_valid()
    and road.lane(lane) == lanes.lane(lane % district_lanes)
}

// What the junctions read of a lane is true of its cells.
pub proof fn ends_show(road: Road, lane: Int) {
  require road.has_lane(lane)
  claim road.room(lane).count_ones() == cells.room(road.lane(lane))
  claim road.front(lane) % 4 == cells.overshoot(road.lane(lane))
  claim road.front(lane) % 4 == 0 or road.front(lane) / 4 == cells.gap(road.lane(lane))

  lanes = road.sections[lane / district_lanes]
  section.room_shows(lanes, lane % district_lanes)
  section.front_shows(lanes, lane % district_lanes)
}

proof fn one_cell_changes(before: Road, after: Road, lane: Int, cell: Int, car: Int) {
  spec district = lane / district_lanes
  spec k = lane % district_lanes
  spec was = before.sections[district]
  spec now = after.sections[district]
  spec queue = before.queues[lane]

  require before.has_cell(lane, cell), before.has_sections(), after.lane_count == before.lane_count
  require after.sections.size == before.sections.size
  require every other in 0..after.sections.size {
    other == district or identical(after.sections[other], before.sections[other])
  }

  require now.is_valid(), now.lane_count() == was.lane_count(), cell < was.lane(k).size
  require now.lane(k) == was.lane(k).with_item_at(cell, car)
  require every other in 0..now.lane_count() {
    other == k
      or now.lane(other) == was.lane(other) and now.room_bits(other) == was.room_bits(other)
  }

  require after.rooms == before.rooms.with_item_at(lane, now.room_bits(k))
  require after.queues.size == before.queues.size
  require every other in 0..after.queues.size {
    other == lane or after.queues[other] == before.queues[other]
  }

  require after.queues[lane]
    == if queue == long { long } else { queue + Int(car == 0) - Int(was.lane(k)[cell] == 0) }

  require every other: Int {
    count = before.tallies.count(other)
    gain = Int(car != empty) - Int(was.lane(k)[cell] != empty)
    after.tallies.count(other) == if other == lane and count >= 0 { count + gain } else { count }
  }

  claim after.is_valid() and after.is_changed_from(before, lane, cell, car)

  prove every other in 0..after.lane_count {
    after.is_lane_valid(other)
      and after.lane(other)
        == if other == lane {
          before.lane(lane).with_item_at(cell, car)
        } else {
          before.lane(other)
        }
  } by {
    lane_is_in_section(before, other)
  }

  tally_follows_cell(before, after, lane, cell, car)
}

proof fn tally_follows_cell(before: Road, after: Road, lane: Int, cell: Int, car: Int) {
  require before.is_tallied(), 0 <= lane < before.lane_count
  require after.is_changed_from(before, lane, cell, car)
  require every other: Int {
    count = before.tallies.count(other)
    gain = Int(car != empty) - Int(before.lane(lane)[cell] != empty)
    after.tallies.count(other) == if other == lane and count >= 0 { count + gain } else { count }
  }

  claim after.is_tallied()
}

proof fn one_change_is_counted(before: Road, after: Road, lane: Int, cell: Int, car: Int) {
  require 0 <= lane < before.lane_count, after.is_changed_from(before, lane, cell, car)
  claim after.cars() == before.cars() + Int(car != empty) - Int(before.lane(lane)[cell] != empty)

  sum_differs_at(
    range_list(0, before.lane_count),
    lane,
    other => cells.cars(after.lane(other)),
    other => cells.cars(before.lane(other)),
  )
}

// The section is valid, and its lanes' rooms and queues are up to date.
spec fn is_surveyed(lanes: Section, district: Int, rooms: [Room], queues: [u8]) -> Bool {
  lanes.is_valid() and lanes.lane_count() <= district_lanes and every k in 0..lanes.lane_count() {
    rooms.get(district * district_lanes + k) == lanes.room_bits(k)
      and queues.get(district * district_lanes + k) is some(queue)
      and queue == lanes.queue_byte(k)
  }
}

spec fn is_resized(before: Section, lengths: [u32], after: Section) -> Bool {
  after.lane_count() == lengths.size and every k, length in lengths {
    after.lane(k).size == length and cells.have_same_cars(after.lane(k), before.lane(k))
  }
}

// The section is the one that this district had, or an empty one if it's new.
spec fn Road.had_section(self, district: Int, lanes: Section) -> Bool {
  if @sections.get(district) is some(own) {
    identical(lanes, own)
  } else {
    lanes.is_valid() and lanes.lane_count() == 0
  }
}

proof fn district_has_lengths(
  before: Road,
  given: Map<Size, u32>,
  lane_count: Size,
  district: Size,
  lanes: Section,
  own: [u32],
) {
  spec first = district * district_lanes

  require before.is_valid(), before.had_section(district, lanes), before.lane_count <= lane_count
  require every lane in before.lane_count..lane_count { given.has(lane) }
  require own.size == min(district_lanes, lane_count - first)
  require every k, length in own {
    if given.get(first + k) is some(new) { length == new } else { length == lanes.layout.cells(k) }
  }

  claim own == part_of(before.lengths_with(given, lane_count), district, district_lanes)
}

proof fn district_is_untouched(
  before: Road,
  given: Map<Size, u32>,
  lane_count: Size,
  district: Size,
  lanes: Section,
) {
  spec first = district * district_lanes

  require before.is_valid(), before.had_section(district, lanes), before.lane_count <= lane_count
  require every lane in before.lane_count..lane_count { given.has(lane) }
  require first < lane_count, every lane, _ in given { lane / district_lanes != district }

  claim is_resized(
    lanes,
    part_of(before.lengths_with(given, lane_count), district, district_lanes),
    lanes,
  )
}

// `grown` is the sections of `before`, and then empty ones.
proof fn districts_are_resized(before: Road, grown: [Section], lengths: [u32], after: Road) {
  require after.lane_count == lengths.size
  require after.sections.size == (lengths.size + district_lanes - 1) / district_lanes
  require after.rooms.size == 64 * ((lengths.size + 63) / 64), after.queues.size == after.rooms.size
  require grown.size == after.sections.size, before.lane_count <= after.lane_count
  require before.is_valid()
  require every district, lanes in grown {
    if district < before.sections.size {
      identical(lanes, before.sections[district])
    } else {
      lanes.lane_count() == 0
    }
  }

  require every district, lanes in after.sections {
    is_surveyed(lanes, district, after.rooms, after.queues)
      and is_resized(grown[district], part_of(lengths, district, district_lanes), lanes)
  }

  claim after.has_sections() and every lane in 0..after.lane_count { after.is_lane_valid(lane) }
  claim every lane in 0..after.lane_count {
    cells.cars(after.lane(lane)) == cells.cars(before.lane(lane))
  } by {
    cells.same_cars_show(after.lane(lane), before.lane(lane))
  }

  claim every lane, length in lengths {
    after.lane(lane).size == length and cells.have_same_cars(after.lane(lane), before.lane(lane))
  }

  prove every lane, length in lengths {
    after.lane(lane).size == length and cells.have_same_cars(after.lane(lane), before.lane(lane))
  } by {
    (district, k) = (lane / district_lanes, lane % district_lanes)
    prove part_of(lengths, district, district_lanes)[k] == length
  }
}

pub proof fn later_lane_is_empty(road: Road, lane: Int) {
  require road.is_valid(), lane >= road.lane_count
  claim road.lane(lane).is_empty()
}

proof fn same_cars_are_counted(before: Road, after: Road, end: Int) {
  require before.is_valid(), end >= 0
  require every lane in 0..end { cells.have_same_cars(after.lane(lane), before.lane(lane)) }
  decreases end
  claim after.cars_before(end) == before.cars_before(min(end, before.lane_count))

  if end > 0 {
    same_cars_are_counted(before, after, end - 1)
    cells.same_cars_show(after.lane(end - 1), before.lane(end - 1))
    if end > before.lane_count { later_lane_is_empty(before, end - 1) }
  }
}

proof fn district_is_counted(road: Road, district: Int, lanes: Int) {
  spec first = district * district_lanes

  require road.is_valid(),
    0 <= district < road.sections.size,
    0 <= lanes <= road.sections[district].lane_count()
  decreases lanes

  claim road.has_sections()
  claim road.cars_before(first + lanes)
    == road.cars_before(first) + road.sections[district].cars_before(lanes)

  if lanes > 0 { district_is_counted(road, district, lanes - 1) }
}

proof fn districts_allow(road: Road, departing: LaneSet, landings: [Landing]) {
  require road.is_valid(), road.allows(departing, landings)
  claim road.has_sections()
  claim every lane in 0..road.lane_count { road.is_lane_valid(lane) }
  claim every district, lanes in road.sections {
    is_ready(lanes, district, departing, landings)
  } by {
    unfold is_ready(lanes, district, departing, landings)
  }
}

spec fn is_ready(lanes: Section, district: Int, departing: LaneSet, landings: [Landing]) -> Bool {
  opaque
  (block, lane) = (district * district_blocks, district * district_lanes)
  lanes.is_valid()
    and 0 <= block <= departing.words.size
    and lane <= landings.size
    and lanes.allows(
      departing.words[block..min(block + district_blocks, departing.words.size)],
      landings[lane..min(lane + district_lanes, landings.size)],
    )
}

spec fn part_of<T: Exact>(items: [T], number: Int, size: Int) -> [T] {
  start = (number * size).clamp(0, items.size)
  items[start..(start + size).clamp(start, items.size)]
}

spec fn is_district_driven(
  before: Section,
  district: Int,
  departing: LaneSet,
  landings: [Landing],
  filled_before: [u64],
  after: Section,
  rooms: [Room],
  queues: [u8],
  filled: [u64],
) -> Bool {
  opaque
  first = district * district_lanes
  after.is_valid()
    and after.lane_count() == before.lane_count()
    and (every k in 0..64 * filled.size {
      if has_lane(filled_before, k) { has_lane(filled, k) }
    })
    and every k in 0..after.lane_count() {
      landing = landings.get(first + k) else 0
      exchange = lane_ends.exchange_of(departing.holds(first + k), landing, before.room_bits(k))
      cells.is_driven(before.lane(k), exchange, after.lane(k))
        and rooms.get(k) == after.room_bits(k)
        and Int(queues.get(k) else 0) == after.queue_byte(k)
        and if landing != 0 and cells.is_full(after.lane(k)) { has_lane(filled, k) }
    }
}

proof fn districts_are_driven(
  before: Road,
  departing: LaneSet,
  landings: [Landing],
  after: Road,
  filled_before: LaneSet,
  filled: LaneSet,
) {
  require before.is_valid(), before.has_sections(), after.lane_count == before.lane_count
  require after.sections.size == before.sections.size, landings.size == before.rooms.size
  require after.rooms.size == landings.size, after.queues.size == landings.size
  require filled_before.fits(after.lane_count), filled.fits(after.lane_count)
  require every district, lanes in after.sections {
    is_district_driven(
      before.sections[district],
      district,
      departing,
      landings,
      part_of(filled_before.words, district, district_blocks),
      lanes,
      part_of(after.rooms, district, district_lanes),
      part_of(after.queues, district, district_lanes),
      part_of(filled.words, district, district_blocks),
    )
  }

  claim after.has_sections()
  claim every lane in 0..landings.size {
    if filled_before.holds(lane) { filled.holds(lane) }
  } by {
    prove has_lane(
      part_of(filled_before.words, lane / district_lanes, district_blocks),
      lane % district_lanes,
    )
  }

  claim every lane in 0..after.lane_count {
    lanes = after.sections[lane / district_lanes]
    is_lane_driven(before, departing, landings, lane, lanes, after.rooms[lane], after.queues[lane])
      and if landings[lane] != 0 and cells.is_full(lanes.lane(lane % district_lanes)) {
        filled.holds(lane)
      }
  }
}

spec fn is_lane_driven(
  before: Road,
  departing: LaneSet,
  landings: [Landing],
  lane: Int,
  lanes: Section,
  room: Room,
  queue: u8,
) -> Bool {
  k = lane % district_lanes
  before.sections.get(lane / district_lanes) is some(was)
    and cells.is_driven(was.lane(k), before.exchange(lane, departing, landings), lanes.lane(k))
    and room == lanes.room_bits(k)
    and queue == lanes.queue_byte(k)
}
