// Keeps count of the cars in some lanes, which are too long to count whenever a driver asks.
import masks
import ./lane_ends { Landing }
import ./lane_sets { LaneSet }

// These only reach as far as they've had to, and are empty if no lane is counted, as in most towns.
pub type Tallies { lanes: LaneSet, cars: List<u32> }
  claim @lanes.is_within(@cars.size)

pub fn Tallies.new() -> Tallies { Tallies { lanes: LaneSet.new(0), cars: [] } }

pub inline fn Tallies.is_empty(self) -> Bool {
  claim if result {
    every lane: Int { @count(lane) < 0 }
  }

  @cars.is_empty()
}

pub inline fn Tallies.get(self, lane: Size) -> Int? {
  claim (result else -1) == @count(lane) and (result is none) == (@count(lane) < 0)

  if lane < @cars.size and @lanes.has(lane) { @cars[lane] } else { none }
}

// Starts counting a lane that has this many cars.
pub fn Tallies.start(edit self, lane: Size, cars: Int) {
  claim every other: Int {
    @count(other) == if other == lane { cars } else { (old self).count(other) }
  }

  @cars.grow_to(lane + 1, 0)
  @lanes.grow_to(lane + 1)
  @lanes.add(lane)
  @cars[lane] = u32(cars)
}

// Stops counting a lane, if it's one that's counted.
pub fn Tallies.stop(edit self, lane: Size) {
  claim every other: Int {
    @count(other) == if other == lane { -1 } else { (old self).count(other) }
  }

  if lane < @cars.size { @lanes.set(lane, false) }
}

// This has to follow any calls of `stop`, for `is_empty` to notice them.
pub fn Tallies.shrink(edit self) {
  claim every lane: Int { @count(lane) == (old self).count(lane) }

  if @lanes.is_empty() { self = Tallies.new() }
}

// Notes that a lane has gained or lost cars, if it's one that's counted.
pub inline fn Tallies.add(edit self, lane: Size, cars: Int) {
  claim every other: Int {
    was = (old self).count(other)
    @count(other) == if other == lane and was >= 0 { was + cars } else { was }
  }

  if @get(lane) is some(count) { @cars[lane] = u32(count + cars) }
}

// Notes the cars that come into lanes and leave them in a tick.
pub fn Tallies.follow(edit self, departing: LaneSet, landings: [Landing]) {
  claim every lane: Int {
    @count(lane) == (old self).count_after(lane, departing, landings)
  }

  spec before = self
  for block, word in @lanes.words {
    invariant every lane in 0..@cars.size {
      @count(lane)
        == if lane < 64 * block {
          before.count_after(lane, departing, landings)
        } else {
          before.count(lane)
        }
    }

    // The proof has to say which bits are left, which `each_bit` would hide.
    var remaining = word
    spec var next = 0
    while remaining != 0 {
      invariant every k in 0..64 { has_bit(remaining, k) == (k >= next and has_bit(word, k)) }
      invariant 0 <= next <= 64 and every lane in 0..@cars.size {
        @count(lane)
          == if lane < 64 * block + next {
            before.count_after(lane, departing, landings)
          } else {
            before.count(lane)
          }
      }

      k = masks.first_set_bit(remaining)
      lane = 64 * block + k
      @cars[lane] = u32(Int(@cars[lane]) + Int(landings[lane] != 0) - Int(departing.has(lane)))
      remaining = masks.clear_first_set_bit(remaining)
      spec next = k + 1
    }
  }
}

// What `get` returns, for claims, or -1 for a lane that isn't counted.
pub spec fn Tallies.count(self, lane: Int) -> Int {
  if @lanes.holds(lane) and lane < @cars.size { @cars[lane] } else { -1 }
}

pub spec fn Tallies.count_after(self, lane: Int, departing: LaneSet, landings: [Landing]) -> Int {
  if @count(lane) < 0 { return -1 }
  @count(lane) + Int((landings.get(lane) else 0) != 0) - Int(departing.holds(lane))
}
