// All of a town's lanes and cars, in a section for each district.
//
// What's read of many lanes at once, from any district, is kept here in lists that cover the town.
import parallel
import ./lane_ends { Front, Landing, Room }
import ./lane_sets { LaneSet, block_count, district_blocks, district_count, district_lanes }
import ./layout { long }
import ./section { Section }
import ./words { Speed }

// The most that a town's cells and lanes may add up to. A byte's number then fits in a u32.
pub const max_positions = (1 << 32) - 256

pub type Road {
  pub readonly lane_count: Size,
  sections: List<Section>,
  pub readonly rooms: List<Room>,
  queues: List<u8>,  // A long lane's queue may not fit, so it's counted when it's asked for.
  has_long_lanes: Bool,
} where lane_count <= queues.size

// Makes empty lanes with these numbers of cells.
pub fn Road.new(lengths: [u32]) -> Road {
  proved require every length in lengths { length > 0 }

  sections = parallel.filled_by(district_count(lengths.size), district => {
    Section.new(lengths.chunk_up_to(district, district_lanes))
  })

  var rooms = List.filled(64 * block_count(lengths.size), u8(0)), queues = copy rooms
  for lane, length in lengths {
    rooms[lane] = sections[lane / district_lanes].room(lane % district_lanes)
    if length >= long { queues[lane] = long }
  }

  Road { lane_count: lengths.size, sections, rooms, has_long_lanes: queues.has(long), queues }
}

// The section that a lane is in, where its number is `local(lane)`.
inline fn Road.section(self, lane: Size) -> read Section { @sections[lane / district_lanes] }

inline fn local(lane: Size) -> Size { lane % district_lanes }

pub inline fn Road.length(self, lane: Size) -> Int { @section(lane).layout.length(local(lane)) }

// The fronts of a district's lanes, and at least enough spare ones to fill its last block.
pub inline fn Road.fronts(self, district: Size) -> [Front] { @sections[district].fronts }

pub inline fn Road.has_car(self, lane: Size, cell: Size) -> Bool {
  @section(lane).car_at(local(lane), cell) is not none
}

pub inline fn Road.put_car(edit self, lane: Size, cell: Size, speed: Speed) {
  require not @has_car(lane, cell)

  if speed == 0 and @queues[lane] < long { @queues[lane] += 1 }
  @set_cell(lane, cell, true, speed)
}

pub fn Road.take_car(edit self, lane: Size, cell: Size) {
  require @has_car(lane, cell)

  if @section(lane).car_at(local(lane), cell) == 0 and @queues[lane] < long { @queues[lane] -= 1 }
  @set_cell(lane, cell, false, 0)
}

inline fn Road.set_cell(edit self, lane: Size, cell: Size, has_car: Bool, speed: Speed) {
  edit lanes = @sections[lane / district_lanes]
  lanes.set_cell(local(lane), cell, has_car, speed)
  @rooms[lane] = lanes.room(local(lane))
}

pub fn Road.car_count(self) -> Int { @sections.sum(lanes => lanes.car_count()) }

pub fn Road.cars_in(self, lane: Size) -> Int { @section(lane).cars_in(local(lane)) }

// The first test is the same for every lane, which lets a caller's loop over lanes be vectorized.
pub inline fn Road.queue(self, lane: Size) -> Int {
  if @has_long_lanes { @any_queue(lane) } else { @queues[lane] }
}

// Being `simd` keeps this from being inlined, which would stop that.
simd fn Road.any_queue(self, lane: Size) -> Int {
  if @queues[lane] < long { @queues[lane] } else { @section(lane).stopped_cars_in(local(lane)) }
}

// Whether a lane has a car in every cell. Its queue often tells, and is quicker to read.
pub fn Road.is_full(self, lane: Size) -> Bool {
  @rooms[lane] == 0
    and (@queues[lane] < long and @queues[lane] == @length(lane) or @cars_in(lane) == @length(lane))
}

// Calls visit with the lane, the cell and the speed of every car, a lane at a time and front first.
pub inline fn Road.each_car(self, visit: fn(Size, Size, Speed)) {
  for district, lanes in @sections { lanes.each_car(district * district_lanes, visit) }
}

// Calls visit with the cell and the speed of each car in a lane, starting with the front one.
pub inline fn Road.each_car_in(self, lane: Size, visit: fn(Size, Speed)) {
  @section(lane).each_car_in(local(lane), visit)
}

// Moves every car within its lane, which brings each arrival to its line, and then takes away the
// front cars of the departing lanes and puts down each lane's landing. Adds to `filled` at least
// the lanes that have become full.
pub fn Road.drive(edit self, departing: LaneSet, landings: [Landing], edit filled: LaneSet) {
  require landings.size == @rooms.size

  edit sections = @sections[..]
  edit rooms = @rooms[..]
  edit queues = @queues[..]
  edit filled_words = filled.words[..]
  parallel.each_index(sections.size, district => {
    sections[district].drive(
      departing.words.chunk_up_to(district, district_blocks),
      landings.chunk_up_to(district, district_lanes),
      edit rooms.chunk_up_to(district, district_lanes),
      edit queues.chunk_up_to(district, district_lanes),
      edit filled_words.chunk_up_to(district, district_blocks),
    )
  })
}
