// All of a town's lanes and cars, in a section for each district.
//
// What's read of many lanes at once, from any district, is kept here in lists that cover the town.
part proofs/road

import masks
import parallel
import ./cells { Exchange, empty }
import ./lane_ends { Front, Landing, Room }
import ./lane_sets {
  LaneSet, block_count, district_blocks, district_count, district_lanes, each_bit, has_lane,
  lanes_of,
}
import ./layout { long }
import ./rows { load }
import ./section { Section }
import ./tallies { Tallies }
import ./words { Speed }

// The most that a town's cells and lanes may add up to. A byte's number then fits in a u32.
pub const max_positions = (1 << 32) - 256

// A lane of `long` cells or more has counts that may not fit in a byte. So its item in `queues` is
// just `long`, and its queue is counted when it's asked for. Its cars are tallied as they come and
// go, since every step may ask whether it's full. No other lane has a tally.
pub type Road {
  pub readonly lane_count: Size,
  sections: List<Section>,
  pub readonly rooms: List<Room>,
  queues: List<u8>,
  tallies: Tallies,
} where lane_count <= queues.size

// Makes empty lanes with these numbers of cells.
pub fn Road.new(lengths: [u32]) -> Road {
  claim result.is_valid() and result.lane_count == lengths.size
  claim every lane in 0..lengths.size {
    result.lane(lane).size == lengths[lane] and cells.cars(result.lane(lane)) == 0
  }

  sections = parallel.filled_by(district_count(lengths.size), district => {
    Section.new(lengths.chunk_up_to(district, district_lanes))
  })

  prove every lane, length in lengths {
    sections[lane / district_lanes].lane(lane % district_lanes).size == length
      and every car in sections[lane / district_lanes].lane(lane % district_lanes) { car == empty }
  }

  var rooms = List.filled(64 * block_count(lengths.size), u8(0))
  var queues = copy rooms
  var tallies = Tallies.new()
  for lane, length in lengths {
    invariant every other: Int {
      tallies.count(other) == if 0 <= other < lane and lengths[other] >= long { 0 } else { -1 }
    }

    rooms[lane] = sections[lane / district_lanes].room(lane % district_lanes)
    if length < long { continue }
    queues[lane] = long
    tallies.start(lane, cars: 0)
  }

  Road { lane_count: lengths.size, sections, rooms, queues, tallies }
}

// Gives some lanes these numbers of cells. Each lane that makes up the new count has to be among
// them, and starts empty. A lane gains or loses cells at its stop line, and mustn't lose one that
// has a car.
pub fn Road.resize(edit self, given: Map<Size, u32>, lane_count: Size) {
  spec before = old self
  spec lengths = before.lengths_with(given, lane_count)

  require @lane_count <= lane_count, given.all((lane, _) => lane < lane_count)
  proved require @is_valid(), every lane in @lane_count..lane_count { given.has(lane) }
  claim @is_valid() and @lane_count == lane_count and @cars() == before.cars()
  claim every lane, length in lengths {
    @lane(lane).size == length and cells.have_same_cars(@lane(lane), before.lane(lane))
  }

  var touched = Set<Size>()
  for lane, _ in given { touched.add(lane / district_lanes) }
  prove every lane, _ in given { touched.has(lane / district_lanes) }
  @rooms.grow_to(64 * block_count(lane_count), 0)
  @queues.grow_to(64 * block_count(lane_count), 0)
  @sections.grow_to(district_count(lane_count), Section.new([]))
  @lane_count = lane_count
  spec grown = @sections
  for district, edit lanes in @sections {
    invariant every each, section in @sections { is_surveyed(section, each, @rooms, @queues) }
    invariant every each, section in @sections {
      if each < district {
        is_resized(grown[each], part_of(lengths, each, district_lanes), section)
      } else {
        identical(section, grown[each])
      }
    }

    first = district * district_lanes
    if not touched.has(district) {
      proof district_is_untouched(before, given, lane_count, district, lanes)
      continue
    }

    own = List.filled_by(min(district_lanes, lane_count - first), k => {
      given.get(first + k) else u32(lanes.layout.length(k))
    })

    proof district_has_lengths(before, given, lane_count, district, lanes, own)
    if lanes.layout.has_lengths(own) { continue }
    lanes = lanes.resized(own)
    survey(lanes, district, edit @rooms, edit @queues)
  }

  proof {
    districts_are_resized(before, grown, lengths, self)
    tallies_are_left(before, given, self)
    same_cars_are_counted(before, self, @lane_count)
  }

  @retally(given)
}

// Starts a tally for each of these lanes that has become long, and stops any that a short one has.
fn Road.retally(edit self, given: Map<Size, u32>) {
  spec before = old self

  proved require @has_sections(), every lane in 0..@lane_count { @is_lane_valid(lane) }
  proved require @is_tallied_but_for(given)
  claim @is_valid() and identical(self, Road { ..before, tallies: @tallies })

  for lane, length in given {
    invariant every other: Int {
      is_done = 0 <= other < @lane_count and given.has(other) and not _rest.has(other)
      @tallies.count(other)
        == if is_done { before.tally(other) } else { before.tallies.count(other) }
    }

    lanes = @section(lane)
    prove lanes.has_lane(local(lane)) and before.lane(lane) == lanes.lane(local(lane))
    if length < long {
      @tallies.stop(lane)
    } else if @tallies.get(lane) is none {
      @tallies.start(lane, lanes.cars_in(local(lane)))
    }
  }

  @tallies.shrink()
  prove every lane: Int { @lane(lane) == before.lane(lane) }
}

// Brings a district's part of the town's rooms and queues up to date.
fn survey(lanes: Section, district: Size, edit rooms: [Room], edit queues: [u8]) {
  proved require lanes.is_valid(), lanes.lane_count() <= district_lanes
  claim is_surveyed(lanes, district, rooms, queues)
  claim every lane: Size {
    lane / district_lanes == district
      or rooms.get(lane) == (old rooms).get(lane) and queues.get(lane) == (old queues).get(lane)
  }

  for k in 0..lanes.layout.size() {
    lane = district * district_lanes + k
    rooms[lane] = lanes.room(k)
    queues[lane] = if lanes.layout.length(k) >= long { long } else { u8(lanes.stopped_cars_in(k)) }
  }
}

// The section that a lane is in, where its number is `local(lane)`.
inline fn Road.section(self, lane: Size) -> read Section { @sections[lane / district_lanes] }

inline fn local(lane: Size) -> Size { lane % district_lanes }

pub inline fn Road.length(self, lane: Size) -> Int {
  claim if @has_lane(lane) { result == @lane(lane).size }

  proof if @has_lane(lane) { lane_is_in_section(self, lane) }
  @section(lane).layout.length(local(lane))
}

// The fronts of a district's lanes, and at least enough spare ones to fill its last block.
pub inline fn Road.fronts(self, district: Size) -> [Front] {
  claim every k in 0..min(district_lanes, result.size) {
    result[k] == @front(district * district_lanes + k)
  }

  @sections[district].fronts
}

pub inline fn Road.has_car(self, lane: Size, cell: Size) -> Bool {
  claim if @has_cell(lane, cell) { result == (@lane(lane)[cell] != empty) }

  @section(lane).car_at(local(lane), cell) is not none
}

// The speed of the car in a cell, if there is one.
pub inline fn Road.car_at(self, lane: Size, cell: Size) -> Speed? {
  claim if @has_cell(lane, cell) { (result else empty) == @lane(lane)[cell] }

  @section(lane).car_at(local(lane), cell)
}

pub inline fn Road.put_car(edit self, lane: Size, cell: Size, speed: Speed) {
  require not @has_car(lane, cell)
  proved require @has_cell(lane, cell)
  claim @is_valid() and @is_changed_from(old self, lane, cell, speed)
  claim @cars() == (old self).cars() + 1

  spec before = self
  if speed == 0 and @queues[lane] < long { @queues[lane] += 1 }
  @tallies.add(lane, 1)
  @set_cell(lane, cell, true, speed)
  proof one_cell_changes(before, self, lane, cell, speed)
  proof one_change_is_counted(before, self, lane, cell, speed)
}

pub fn Road.take_car(edit self, lane: Size, cell: Size) {
  require @has_car(lane, cell)
  proved require @has_cell(lane, cell)
  claim @is_valid() and @is_changed_from(old self, lane, cell, empty)
  claim @cars() == (old self).cars() - 1

  spec before = self
  if @section(lane).car_at(local(lane), cell) == 0 and @queues[lane] < long { @queues[lane] -= 1 }
  @tallies.add(lane, -1)
  @set_cell(lane, cell, false, 0)
  proof one_cell_changes(before, self, lane, cell, empty)
  proof one_change_is_counted(before, self, lane, cell, empty)
}

inline fn Road.set_cell(edit self, lane: Size, cell: Size, has_car: Bool, speed: Speed) {
  edit lanes = @sections[lane / district_lanes]
  lanes.set_cell(local(lane), cell, has_car, speed)
  @rooms[lane] = lanes.room(local(lane))
}

pub fn Road.car_count(self) -> Int {
  claim if @is_valid() { result == @cars() }

  var count = 0
  for district, lanes in @sections {
    invariant if @is_valid() {
      count == @cars_before(min(district * district_lanes, @lane_count))
    }

    proof if @is_valid() { district_is_counted(self, district, lanes.lane_count()) }
    count += lanes.car_count()
  }

  count
}

pub fn Road.cars_in(self, lane: Size) -> Int {
  claim if @has_lane(lane) { result == cells.cars(@lane(lane)) }

  @tallies.get(lane) else @section(lane).cars_in(local(lane))
}

// The first test is the same for every lane, which lets a caller's loop over lanes be vectorized.
pub inline fn Road.queue(self, lane: Size) -> Int {
  claim if @has_lane(lane) { result == cells.stopped_cars(@lane(lane)) }

  if @tallies.is_empty() { @queues[lane] } else { @any_queue(lane) }
}

// Being `simd` keeps this from being inlined, which would stop that.
simd fn Road.any_queue(self, lane: Size) -> Int {
  claim if @has_lane(lane) { result == cells.stopped_cars(@lane(lane)) }

  if @queues[lane] < long { @queues[lane] } else { @section(lane).stopped_cars_in(local(lane)) }
}

// Whether a lane has cells, and a car in each. Its queue often tells, and is quicker to read.
pub fn Road.is_full(self, lane: Size) -> Bool {
  claim if @has_lane(lane) { result == cells.is_full(@lane(lane)) }

  proof if @has_lane(lane) {
    ends_show(self, lane)
    cells.fullness_shows(@lane(lane))
  }

  @rooms[lane] == 0
    and @length(lane) > 0
    and (@queues[lane] < long and @queues[lane] == @length(lane) or @cars_in(lane) == @length(lane))
}

// Starts loading what `is_full` reads of a lane.
pub inline fn Road.prefetch(self, lane: Size) {
  lanes = @section(lane)
  lanes.layout.lengths.prefetch(local(lane))
  lanes.occupied.prefetch(lanes.layout.first_byte(local(lane)))
}

// A bit for each full lane of a block, and for any that's been removed.
pub inline fn Road.full_lanes_of(self, block: Size) -> u64 {
  claim every k in 0..64 {
    if @has_lane(64 * block + k) and cells.is_full(@lane(64 * block + k)) { has_bit(result, k) }
  }

  at = 64 * block
  prove every k in 0..64 {
    if @has_lane(at + k) and cells.is_full(@lane(at + k)) { @room(at + k) == 0 }
  } by {
    ends_show(self, at + k)
    cells.fullness_shows(@lane(at + k))
  }

  (rooms, queues) = (load(@rooms, at), load(@queues, at))
  lengths = load(@section(at).layout.lengths, local(at))
  blocked = lanes_of(block, @lane_count) & masks.bitmask_x64(k => rooms[k] == 0)

  // Most full lanes have one cell, or a queue that fills them. The others are looked at one by one.
  evident =
    masks.bitmask_x64(k => (lengths[k] == 1) | ((lengths[k] < long) & (queues[k] == lengths[k])))
  var full = blocked
  each_bit(blocked & ~evident, k => { full &= ~(u64(not @is_full(at + k)) << k) })
  full
}

// Calls visit with the lane, the cell and the speed of every car, a lane at a time and front first.
pub inline fn Road.each_car<E>(self, visit: fn(Size, Size, Speed) fails E) {
  for district, lanes in @sections { lanes.each_car(district * district_lanes, visit) }
}

// Calls visit with the cell and the speed of each car in a lane, starting with the front one.
pub inline fn Road.each_car_in<E>(self, lane: Size, visit: fn(Size, Speed) fails E) {
  @section(lane).each_car_in(local(lane), visit)
}

// Moves every car within its lane, which brings each arrival to its line, and then takes away the
// front cars of the departing lanes and puts down each lane's landing. Adds to `filled` at least
// the lanes that have become full.
pub fn Road.drive(edit self, departing: LaneSet, landings: [Landing], edit filled: LaneSet) {
  require landings.size == @rooms.size
  proved require @is_valid(), @allows(departing, landings), filled.fits(@lane_count)
  claim @is_valid() and @lane_count == old @lane_count and filled.fits(@lane_count)
  claim every lane in 0..@lane_count {
    cells.is_driven(
      (old self).lane(lane),
      (old self).exchange(lane, departing, landings),
      @lane(lane),
    )
  }

  claim every lane in 0..@lane_count {
    if landings[lane] != 0 and cells.is_full(@lane(lane)) { filled.holds(lane) }
  }

  claim filled.includes(old filled)

  spec before = self
  spec filled_before = filled
  proof districts_allow(self, departing, landings)
  drive_districts(edit @sections, departing, landings, edit @rooms, edit @queues, edit filled.words)
  @tallies.follow(departing, landings)
  proof {
    districts_are_driven(before, departing, landings, self, filled_before, filled)
    tallies_follow(before, departing, landings, self)
  }
}

// A pass has to meet its requirement whichever others have run. With more than these two opaque
// facts in sight, that takes a longer search than an importer gets (see slow/importer.sh).
inline fn drive_districts(
  edit sections: [Section],
  departing: LaneSet,
  landings: [Landing],
  edit rooms: [Room],
  edit queues: [u8],
  edit filled: [u64],
) {
  proved require every district, lanes in sections {
    is_ready(lanes, district, departing, landings)
  }

  claim every district, lanes in sections {
    is_district_driven(
      (old sections)[district],
      district,
      departing,
      landings,
      part_of(old filled, district, district_blocks),
      lanes,
      part_of(rooms, district, district_lanes),
      part_of(queues, district, district_lanes),
      part_of(filled, district, district_blocks),
    )
  }

  parallel.each_index(sections.size, district => {
    drive_district(
      edit sections[district],
      district,
      departing,
      landings,
      edit rooms.chunk_up_to(district, district_lanes),
      edit queues.chunk_up_to(district, district_lanes),
      edit filled.chunk_up_to(district, district_blocks),
    )
  })
}

// The last three lists are the district's parts of the town's.
inline fn drive_district(
  edit lanes: Section,
  district: Size,
  departing: LaneSet,
  landings: [Landing],
  edit rooms: [Room],
  edit queues: [u8],
  edit filled: [u64],
) {
  proved require is_ready(lanes, district, departing, landings)
  claim is_district_driven(
    old lanes,
    district,
    departing,
    landings,
    old filled,
    lanes,
    rooms,
    queues,
    filled,
  )

  lanes.drive(
    departing.words.chunk_up_to(district, district_blocks),
    landings.chunk_up_to(district, district_lanes),
    edit rooms,
    edit queues,
    edit filled,
  )
}

// The claims are written in these terms.

// A lane's cells, as cells.stet describes them.
pub spec fn Road.lane(self, lane: Int) -> List<Int> {
  opaque
  if 0 <= lane < district_lanes * @sections.size {
    @sections[lane / district_lanes].lane(lane % district_lanes)
  } else {
    []
  }
}

pub spec fn Road.has_lane(self, lane: Int) -> Bool { @is_valid() and 0 <= lane < @lane_count }

pub spec fn Road.has_cell(self, lane: Int, cell: Int) -> Bool {
  @has_lane(lane) and 0 <= cell < @lane(lane).size
}

pub spec fn Road.has_lengths(self, lengths: [u32]) -> Bool {
  @lane_count == lengths.size and every lane, length in lengths { @lane(lane).size == length }
}

// The length of each lane, once some have been given others.
pub spec fn Road.lengths_with(self, given: Map<Size, u32>, lane_count: Size) -> List<u32> {
  claim result.size == lane_count

  range_list(0, lane_count).map(lane => given.get(lane) else u32.wrap(@lane(lane).size))
}

pub spec fn Road.has_lanes_of(self, other: Road) -> Bool {
  @lane_count == other.lane_count
    and every lane in 0..@lane_count { @lane(lane).size == other.lane(lane).size }
}

pub spec fn Road.cars(self) -> Int { @cars_before(@lane_count) }

pub spec fn Road.cars_before(self, lanes: Int) -> Int {
  range_list(0, lanes).sum(lane => cells.cars(@lane(lane)))
}

pub spec fn Road.front(self, lane: Int) -> Front {
  if not 0 <= lane < district_lanes * @sections.size { return 0 }
  @sections[lane / district_lanes].fronts.get(lane % district_lanes) else 0
}

pub spec fn Road.room(self, lane: Int) -> Room { @rooms.get(lane) else 0 }

// Only this cell has changed, and it now holds `car`.
pub spec fn Road.is_changed_from(self, before: Road, lane: Int, cell: Int, car: Int) -> Bool {
  @lane_count == before.lane_count
    and 0 <= cell < before.lane(lane).size
    and @lane(lane) == before.lane(lane).with_item_at(cell, car)
    and every other in 0..@lane_count { other == lane or @lane(other) == before.lane(other) }
}

pub spec fn Road.exchange(self, lane: Int, departing: LaneSet, landings: [Landing]) -> Exchange {
  lane_ends.exchange_of(departing.holds(lane), landings.get(lane) else 0, @room(lane))
}

// The departures and landings suit the lanes, and the spare lanes of the last block have none.
pub spec fn Road.allows(self, departing: LaneSet, landings: [Landing]) -> Bool {
  departing.fits(@lane_count)
    and landings.size == 64 * departing.words.size
    and every lane in 0..landings.size {
      if lane < @lane_count {
        @exchange(lane, departing, landings).suits(@lane(lane))
      } else {
        landings[lane] == 0 and not departing.holds(lane)
      }
    }
}

// The sections are valid, and the rooms, queues and tallies are up to date.
pub spec fn Road.is_valid(self) -> Bool {
  opaque
  @has_sections() and @is_tallied() and every lane in 0..@lane_count { @is_lane_valid(lane) }
}
