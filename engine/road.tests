import random

// Draws a lane from its back to its stop line, with a speed for each car and a period for each gap.
fn Road.drawing(self, lane: Size) -> Text {
  var cells = List.filled(@length(lane), u8('.'))
  @each_car_in(lane, (cell, speed) => { cells[cell] = u8('0') + u8(speed) })
  cells.utf8_lossy()
}

fn road_of(drawings: [Str]) -> Road {
  var road = Road.new(drawings.map(drawing => u32(drawing.size)))
  for lane, drawing in drawings {
    for cell, symbol in drawing.bytes {
      if symbol.to_digit(4) is some(speed) { road.put_car(lane, cell, speed) }
    }
  }

  road
}

fn Road.drive_within_lanes(edit self) {
  var filled = LaneSet.new(@lane_count)
  @drive(LaneSet.new(@lane_count), List.filled(@rooms.size, u8(0)), edit filled)
}

test "a car speeds up, and then brakes for the stop line" {
  var road = road_of(["0..........."])
  for expected in [".1..........", "...2........", "......3.....", ".........3..", "...........2"] {
    road.drive_within_lanes()
    expect road.drawing(0) == expected
  }

  road.drive_within_lanes()
  expect road.drawing(0) == "...........0"
}

test "a queue starts one car at a time" {
  var road = road_of(["000....."])
  for expected in ["00.1....", "0.1..2..", ".1..2..2"] {
    road.drive_within_lanes()
    expect road.drawing(0) == expected
  }
}

test "a lane is the same wherever it falls among the words" {
  before = ".".repeat(each(1..=130) + each(0, 440))
  var road = road_of([before, "3...2.1.0", "3"])
  road.drive_within_lanes()
  expect road.drawing(1) == "...3.1.10" and road.drawing(2) == "0"
  expect road.drawing(0) == before and road.car_count() == 5
}

test "a car drives the length of a lane of many words" {
  var road = road_of(["3" + ".".repeat(600)])
  for tick in 1..=200 {
    road.drive_within_lanes()
    expect road.drawing(0) == ".".repeat(3 * tick) + "3" + ".".repeat(600 - 3 * tick)
  }
}

// All that can change in a road of one district.
fn Road.contents(self) -> List<List<u8>> {
  lanes = @sections[0]
  [lanes.occupied, lanes.low, lanes.high, lanes.fronts, @rooms, @queues]
}

test "a car that's taken away leaves no speed behind" {
  var road = road_of([".3."])
  road.take_car(0, 1)
  expect road.contents() == road_of(["..."]).contents()
}

test "a road may have no lanes" {
  var road = road_of([])
  road.drive_within_lanes()
  expect road.lane_count == 0 and road.car_count() == 0
}

test "a front car arrives when its next move would pass the line" {
  before = ".".repeat(each(1..=70))
  behind = ".".repeat(each(0..=17))
  lanes = ["..0", "0.", "1.", "1..", "2..", "3...", "330", "3"].map(lane => behind + lane)
  road = road_of([before] + lanes)
  arrivals = List
    .filled_by(9, lane => (lane, road.fronts(0)[lane]))
    .filter(((_, front)) => lane_ends.is_arrival(front))
  expect arrivals.map(((lane, front)) => (lane, front / 4, front / 4 + front % 4))
    == [(1, 0, 1), (3, 1, 2), (5, 2, 3), (7, 0, 1), (8, 0, 3)]
}

test "a lane's room ends at its last car, at its line, or at three cells" {
  before = "0".repeat(each(1..=70))
  road = road_of([before, "0...", ".0..", "..0.", "...0", ".....", ".", "..", "0"])
  expect road.rooms[..9].map(room => room.count_ones()) == [0, 0, 1, 2, 3, 3, 1, 2, 0]
}

test "an empty lane has room for three cells, however its cells fall among its bytes" {
  cells = each(3..=40)
  road = road_of([".".repeat(cells)])
  expect road.length(0) == cells and road.rooms[0].count_ones() == 3
}

fn Road.full_lanes(self) -> List<Int> {
  List.filled_by(@lane_count, lane => lane).filter(lane => @is_full(lane))
}

test "a lane is full only if none of its cells is empty" {
  before = "0".repeat(each(1, 61, 62, 63, 64, 127))
  cells = each(1, 2, 62, 63, 64, 130)
  var road = road_of([before, "1".repeat(cells), "0", "."])
  expect road.full_lanes() == [0, 1, 2]
  for cell in 0..cells {
    road.take_car(1, cell)
    expect road.full_lanes() == [0, 2]
    road.put_car(1, cell, 0)
  }
}

test "all the cars of a road are those of its lanes, in order" (seed: u64) {
  var rng = random.new(seed)
  longest = [3, 40, 254, 260, 700][rng.below(5)]
  lengths = List.filled_by(rng.below(6000 / (longest + 8)), _ => u32(rng.between(1, longest)))
  var road = Road.new(lengths), expected = List<(Int, Int, Int)>()
  density = 1.2 * rng.float()
  for lane, length in lengths {
    for cell in reverse 0..Int(length) {
      if not rng.chance(density) { continue }
      speed = rng.below(4)
      road.put_car(lane, cell, speed)
      expected.push((lane, cell, speed))
    }
  }

  var visited = List<(Int, Int, Int)>()
  road.each_car((lane, cell, speed) => visited.push((lane, cell, speed)))
  expect visited == expected
}

test "a lane with no cells has no room, isn't full, and leaves its neighbors alone" {
  before = ".".repeat(each(0, 1, 503, 504, 600))
  var road = road_of([before, "", "3.0", "", "", "1...", ""])
  road.drive_within_lanes()
  expect List.filled_by(6, lane => road.drawing(lane + 1)) == ["", ".10", "", "", "..2.", ""]
  expect road.full_lanes().is_empty() and road.rooms[1] == 0 and road.queue(1) == 0

  var visited = List<(Int, Int)>()
  road.each_car((lane, cell, _) => visited.push((lane, cell)))
  expect visited == [(2, 2), (2, 1), (5, 2)]
}

fn Road.resize_all(edit self, lengths: [u32]) {
  @resize(Map.of_pairs(List.filled_by(lengths.size, lane => (lane, lengths[lane]))), lengths.size)
}

test "a road that's resized is as if it had been made that way" {
  (was, now) = each(("0.1....", "0.1"), ("...", ""), ("", "."), ("20" + ".".repeat(300), "20."))
  added = List.filled(each(0, 1, 70), "....")
  var road = road_of(["3.00", was, "1.2.3.0.1.2"])
  drawings: List<Str> = ["3.00", now, "1.2.3.0.1.2"] + added
  road.resize_all(drawings.map(drawing => u32(drawing.size)))
  expect road.contents() == road_of(drawings).contents()
  expect road.tallies.is_empty()
}

test "a road can grow into a new district" {
  count = each(0, 1, district_lanes - 1, district_lanes)
  var road = road_of(List.filled(count, "1.0"))
  road.resize_all(List.filled(count, u32(3)) + List.filled(district_lanes, u32(300)))
  last = road.lane_count - 1
  road.put_car(last, 299, 0)
  road.drive_within_lanes()
  expect road.car_count() == 2 * count + 1 and road.queue(last) == 1
}
