// The cars of one district, in bit planes. layout.stet says where each lane is in them.
part section_cars
part section_driving
part proofs/section_rows
part proofs/section_lanes
part proofs/section_counts
part proofs/section_tick

import masks
import ./cells { Exchange, empty }
import ./lane_ends { Front, Landing, Room }
import ./lane_sets { BitNumber, district_lanes, each_bit, has_lane }
import ./layout { Layout, RowLanes, ends_before, long }
import ./planes { CarByte, Planes, byte_at, byte_has }
import ./road
import ./rows { Row, WordRow, bytes_of, has_bit, load, pick, row_by, store, words_by, words_of }
import ./words { Cars, Obstacles, Speed }

// Which cars to count.
type Kind = all | stopped

pub type Section {
  pub readonly layout: Layout,
  pub readonly occupied: List<u8>,
  pub readonly low: List<u8>,
  pub readonly high: List<u8>,
  // A byte for each lane, and spare ones, so that a row can start at any lane.
  pub readonly fronts: List<Front>,
}

// Makes empty lanes with these numbers of cells.
pub fn Section.new(lengths: [u32]) -> Section {
  proved require lengths.size <= district_lanes
  claim result.is_valid() and result.lane_count() == lengths.size
  claim every lane in 0..lengths.size {
    result.lane(lane).size == lengths[lane] and every car in result.lane(lane) { car == empty }
  }

  made = Layout.new(lengths)
  var section = Section {
    occupied: List.filled(made.walls.size, u8(0)),
    low: List.filled(made.walls.size, u8(0)),
    high: List.filled(made.walls.size, u8(0)),
    fronts: List.filled(made.ends.size, u8(0)),
    layout: made,
  }

  for lane in 0..lengths.size { section.survey_front(lane) }

  proof new_section_is_empty(section)
  section
}

// The same cars in lanes with these numbers of cells, which may be more lanes. A lane gains or
// loses cells at its stop line, and mustn't lose one that has a car.
pub fn Section.resized(self, lengths: [u32]) -> Section {
  require @layout.size() <= lengths.size
  proved require @is_valid(), lengths.size <= district_lanes
  claim result.is_valid() and result.lane_count() == lengths.size
  claim every lane, length in lengths {
    result.lane(lane).size == length and cells.have_same_cars(result.lane(lane), @lane(lane))
  }

  var made = Section.new(lengths)
  for lane in 0..@layout.size() {
    invariant every other, length in lengths {
      made.lane(other).size == length
        and cells.have_same_cars(made.lane(other), if other < lane { @lane(other) } else { [] })
    }

    if lengths[lane] == @layout.length(lane) {
      made.copy_bytes(self, lane)
    } else {
      made.copy_cars(self, lane)
    }
  }

  made
}

// Lanes of the same length lie in their bytes in the same way.
inline fn Section.copy_bytes(edit self, source: Section, lane: Size) {
  proved require @has_lane(lane), source.has_lane(lane), source.lane(lane).size == @lane(lane).size
  claim @is_valid()
    and @lane_count() == (old self).lane_count()
    and @lane(lane) == source.lane(lane)
  claim every other in 0..@lane_count() { other == lane or @lane(other) == (old self).lane(other) }

  spec before = self
  (from, to) = (source.layout.first_byte(lane), @layout.first_byte(lane))
  for byte in 0..@layout.last_byte(lane) + 1 - to {
    invariant @has_bytes_of(source, before, lane, to + byte)

    @occupied[to + byte] = source.occupied[from + byte]
    @low[to + byte] = source.low[from + byte]
    @high[to + byte] = source.high[from + byte]
  }

  @survey_front(lane)
  proof one_lane_changes(before, source, self, lane)
}

fn Section.copy_cars(edit self, source: Section, lane: Size) {
  proved require @has_lane(lane), source.has_lane(lane), cells.have_same_cars(@lane(lane), [])
  claim @is_valid() and @lane_count() == (old self).lane_count()
  claim @lane(lane).size == (old self).lane(lane).size
  claim cells.have_same_cars(@lane(lane), source.lane(lane))
  claim every other in 0..@lane_count() { other == lane or @lane(other) == (old self).lane(other) }

  if source.cars_in(lane) == 0 { return }
  for cell in 0..source.layout.length(lane) {
    invariant @has_lane(lane) and identical(@layout, old @layout)

    // The cars before this cell have been copied, and there are no others yet.
    invariant cells.have_same_cars(@lane(lane), source.lane(lane)[..cell])

    speed = source.car_at(lane, cell) else continue
    if cell >= @layout.length(lane) { panic("a lane lost a cell that had a car") }
    @set_cell(lane, cell, true, speed)
  }
}

// The speed of the car in a cell, if there is one.
pub inline fn Section.car_at(self, lane: Size, cell: Size) -> Speed? {
  claim if @has_cell(lane, cell) { (result else empty) == @lane(lane)[cell] }

  proof if @has_cell(lane, cell) { cell_is_placed(self, lane, cell) }
  position = @layout.position(lane, cell)
  if bit(@occupied, position) == 0 { none } else { 2 * bit(@high, position) + bit(@low, position) }
}

pub inline fn Section.set_cell(edit self, lane: Size, cell: Size, has_car: Bool, speed: Speed) {
  proved require @has_cell(lane, cell)
  claim @is_valid() and @lane_count() == (old self).lane_count()
  claim @lane(lane) == (old self).lane(lane).with_item_at(cell, if has_car { speed } else { empty })
  claim every other in 0..@lane_count() {
    other == lane
      or @lane(other) == (old self).lane(other) and @room_bits(other) == (old self).room_bits(other)
  }

  spec before = self
  proof cell_is_placed(self, lane, cell)
  position = @layout.position(lane, cell)
  set_bit(edit @occupied, position, has_car)
  set_bit(edit @low, position, speed % 2 == 1)
  set_bit(edit @high, position, speed >= 2)
  @survey_front(lane)
  proof one_cell_changes(before, self, lane, cell, if has_car { speed } else { empty })
}

inline fn bit(plane: [u8], position: Size) -> Int { (plane[position / 8] >> (position % 8)) & 1 }

inline fn set_bit(edit plane: [u8], position: Size, is_set: Bool) {
  claim has_one_change(old plane, plane, position) and planes.bit_at(plane, position) == is_set

  edit byte = plane[position / 8]
  byte = (byte & ~(u8(1) << (position % 8))) | (u8(is_set) << (position % 8))
}

inline fn Section.survey_front(edit self, lane: Size) {
  claim @fronts == (old @fronts).with_item_at(lane, @front_bits(lane))

  first = @layout.first_byte(lane)
  @fronts[lane] =
    lane_ends.front_of(@occupied[first], @low[first], @high[first], @layout.walls[first])
}

pub inline fn Section.room(self, lane: Size) -> Room {
  claim result == @room_bits(lane)

  last = @layout.last_byte(lane)
  lane_ends.room_of(@occupied[last], @layout.walls[last])
}

pub simd fn Section.car_count(self) -> Int {
  claim if @is_valid() { result == @cars_before(@lane_count()) }

  var count = 0
  for word in 0..@occupied.size / 8 {
    invariant if @has_planes() { count == tally(@planes(), 64 * word, :all) }

    proof if @has_planes() { word_is_counted(self, 8 * word, 8, :all) }
    count += @occupied.load_le64(8 * word).count_ones()
  }

  proof if @is_valid() {
    cars_are_in_cells(self, 0)
    all_lanes_are_counted(self, 8 * @occupied.size)
  }

  count
}

pub fn Section.cars_in(self, lane: Size) -> Int {
  claim if @has_lane(lane) { result == cells.cars(@lane(lane)) }

  @count_cars(lane, :all)
}

pub fn Section.stopped_cars_in(self, lane: Size) -> Int {
  claim if @has_lane(lane) { result == cells.stopped_cars(@lane(lane)) }

  @count_cars(lane, :stopped)
}

inline fn Section.count_cars(self, lane: Size, kind: Kind) -> Int {
  spec start = @layout.start(lane)
  spec end = @layout.start(lane + 1)

  claim if @has_lane(lane) { result == count_of(@lane(lane), kind) }

  proof if @has_lane(lane) {
    layout.lane_is_placed(@layout, lane)
    lane_is_counted(self, lane, kind)
  }

  var count = 0
  spec var done = start
  @each_word(lane, (position, cars) => {
    invariant if @has_lane(lane) {
      done == min(position / 8, end)
        and count == tally(@planes(), 8 * done, kind) - tally(@planes(), 8 * start, kind)
    }

    proof if @has_lane(lane) { word_is_counted(self, done, min(8, end - done), kind) }
    count += bits_of(cars, kind).count_ones()
    spec done = min(done + 8, end)
  })

  count
}

inline fn bits_of(cars: Cars, kind: Kind) -> u64 {
  match kind {
    :all => cars.occupied
    :stopped => cars.occupied & ~(cars.low | cars.high)
  }
}

// Calls visit with the cell and the speed of each car in a lane, starting with the front one.
pub inline fn Section.each_car_in<E>(self, lane: Size, visit: fn(Size, Speed) fails E) {
  back = @layout.position(lane, 0)
  @each_word(lane, (position, cars) => {
    each_car_of(cars, (i, speed) => visit(back - position - i, speed))
  })
}

inline fn each_car_of<E>(cars: Cars, visit: fn(BitNumber, Speed) fails E) {
  each_bit(cars.occupied, i => visit(i, Int(2 * ((cars.high >> i) & 1) + ((cars.low >> i) & 1))))
}

// Calls visit with a lane's cars, 64 positions at a time, and with the first of those positions.
inline fn Section.each_word<E>(self, lane: Size, visit: fn(Int, Cars) fails E) {
  end = Int(@layout.starts[lane + 1])
  for at in @layout.first_byte(lane)..end by 8 {
    visit(8 * at, @cars_at(at, u64.max_value() >> (8 * max(0, at + 8 - end))))
  }
}

// The cars in these of the 64 positions that start at a byte.
inline fn Section.cars_at(self, at: Size, positions: u64) -> Cars {
  Cars {
    occupied: @occupied.load_le64(at) & positions,
    low: @low.load_le64(at) & positions,
    high: @high.load_le64(at) & positions,
  }
}

// The claims are written in these terms.

pub spec fn Section.lane_count(self) -> Int { @layout.lane_count() }

// A lane's cells, as cells.stet describes them.
pub spec fn Section.lane(self, lane: Int) -> List<Int> {
  opaque

  claim result.size == @layout.cells(lane)
  claim every cell in 0..result.size { result[cell] == @planes().car(@layout.back(lane) - cell) }

  range_list(0, @layout.cells(lane)).map(cell => @planes().car(@layout.back(lane) - cell))
}

// The number of cars in the first so many lanes.
pub spec fn Section.cars_before(self, lanes: Int) -> Int {
  range_list(0, lanes).sum(lane => cells.cars(@lane(lane)))
}

pub spec fn Section.has_lane(self, lane: Int) -> Bool { @is_valid() and 0 <= lane < @lane_count() }

pub spec fn Section.has_cell(self, lane: Int, cell: Int) -> Bool {
  @has_lane(lane) and 0 <= cell < @layout.cells(lane)
}

pub spec fn Section.room_bits(self, lane: Int) -> Room {
  last = @layout.start(lane + 1) - 1
  lane_ends.room_of(byte_at(@occupied, last), byte_at(@layout.walls, last))
}

pub spec fn Section.queue_byte(self, lane: Int) -> Int {
  if @lane(lane).size >= long { long } else { cells.stopped_cars(@lane(lane)) }
}

pub spec fn Section.exchange(self, lane: Int, departing: [u64], landings: [Landing]) -> Exchange {
  lane_ends.exchange_of(has_lane(departing, lane), byte_at(landings, lane), @room_bits(lane))
}

// The departures and landings suit the section's lanes, and its spare lanes have none.
pub spec fn Section.allows(self, departing: [u64], landings: [Landing]) -> Bool {
  landings.size == 64 * departing.size
    and @lane_count() <= landings.size
    and every lane in 0..landings.size {
      if lane < @lane_count() {
        @exchange(lane, departing, landings).suits(@lane(lane))
      } else {
        landings[lane] == 0 and not has_lane(departing, lane)
      }
    }
}

spec fn Section.front_bits(self, lane: Int) -> Front {
  first = @layout.start(lane)
  cars = @planes().byte(first)
  lane_ends.front_of(cars.occupied, cars.low, cars.high, byte_at(@layout.walls, first))
}

spec fn Section.has_fronts(self, lanes: Int) -> Bool {
  every lane in 0..lanes { @fronts.get(lane) == @front_bits(lane) }
}

// Cars are only in the cells of lanes, and `fronts` is up to date.
pub spec fn Section.is_valid(self) -> Bool {
  opaque
  @has_planes() and @has_fronts(@lane_count()) and every position in 0..8 * @occupied.size {
    @planes().car(position) == empty or @is_cell(position)
  }
}

spec fn Section.has_planes(self) -> Bool {
  size = @layout.walls.size
  @layout.is_valid()
    and @lane_count() <= district_lanes
    and @occupied.size == size
    and @low.size == size
    and @high.size == size
}

spec fn Section.is_cell(self, position: Int) -> Bool {
  position < 8 * @layout.start(@lane_count()) and not planes.bit_at(@layout.walls, position)
}

spec fn Section.planes(self) -> Planes {
  Planes { occupied: @occupied, low: @low, high: @high, walls: @layout.walls }
}
