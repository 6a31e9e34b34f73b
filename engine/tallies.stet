// Keeps count of the cars in some lanes, which are too long to count whenever a driver asks.
import ./lane_ends { Landing }
import ./lane_sets { LaneSet, each_bit }

// These only reach as far as the last lane that's counted, so most towns have nothing in them.
pub type Tallies { lanes: LaneSet, cars: List<u32> }

pub fn Tallies.new() -> Tallies { Tallies { lanes: LaneSet.new(0), cars: [] } }

pub inline fn Tallies.get(self, lane: Size) -> Int? {
  if lane < @cars.size and @lanes.has(lane) { @cars[lane] } else { none }
}

// Starts counting a lane that has this many cars.
pub fn Tallies.start(edit self, lane: Size, cars: Int) {
  @lanes.grow_to(lane + 1)
  @cars.grow_to(lane + 1, 0)
  @lanes.add(lane)
  @cars[lane] = u32(cars)
}

// Notes that a lane has gained or lost cars, if it's one that's counted.
pub inline fn Tallies.add(edit self, lane: Size, cars: Int) {
  if @get(lane) is some(count) { @cars[lane] = u32(count + cars) }
}

// Notes the cars that come into lanes and leave them in a tick.
pub fn Tallies.follow(edit self, departing: LaneSet, landings: [Landing]) {
  for block, word in @lanes.words {
    each_bit(word, k => {
      lane = 64 * block + k
      @cars[lane] = u32(Int(@cars[lane]) + Int(landings[lane] != 0) - Int(departing.has(lane)))
    })
  }
}
