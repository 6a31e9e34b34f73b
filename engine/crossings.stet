// Counts the cars that cross each stop line, and remembers when the last one did.
//
// A tick's work is on 16-bit numbers, which count from the start of an era. Those can't overflow,
// as a lane sends one car in a tick at most, and they're carried into wide ones when the era ends.
import parallel
import ./lane_sets { LaneSet, block_count, district_blocks, district_count, district_lanes }
import ./rows { has_bit }

const era_ticks = Int(u16.max_value())

type Record { flow: Int = 0, last_tick: Int = -1 }

pub type Crossings {
  pub readonly lane_count: Size,
  flows: List<u16>,
  last_ticks: List<u16>,       // The era's first tick is 1, and 0 is for no car in this era.
  earlier: List<Record> = [],  // It's empty in the first era.
  era_start: Int = 0,
} where lane_count <= flows.size

pub fn Crossings.new(lane_count: Size) -> Crossings {
  zeros = List.filled(64 * block_count(lane_count), u16(0))
  Crossings { lane_count, flows: zeros, last_ticks: zeros }
}

// Adds lanes that have never sent a car.
pub fn Crossings.grow_to(edit self, lane_count: Size) {
  @flows.grow_to(64 * block_count(lane_count), 0)
  @last_ticks.grow_to(64 * block_count(lane_count), 0)
  if not @earlier.is_empty() { @earlier.grow_to(lane_count, Record {}) }
  @lane_count = lane_count
}

// The number of cars that have crossed a lane's stop line.
pub inline fn Crossings.flow(self, lane: Size) -> Int {
  claim result == @total(lane)

  if @earlier.is_empty() { @flows[lane] } else { @earlier[lane].flow + @flows[lane] }
}

// What `flow` returns, for claims.
pub spec fn Crossings.total(self, lane: Int) -> Int {
  Int(@flows.get(lane) else 0) + (@earlier.get(lane)?.flow else 0)
}

// When a car last crossed a lane's stop line, or -1 if none has.
pub inline fn Crossings.last_tick(self, lane: Size) -> Int {
  if @last_ticks[lane] > 0 { return @era_start + @last_ticks[lane] - 1 }
  if @earlier.is_empty() { -1 } else { @earlier[lane].last_tick }
}

// Counts a car for each of these lanes. This has to be called once for every tick.
pub fn Crossings.add(edit self, lanes: LaneSet, now: Int) {
  claim every lane in 0..@lane_count {
    @total(lane) == (old self).total(lane) + Int(lanes.holds(lane))
  }

  if now - @era_start == era_ticks { @begin_era(now) }
  tick = u16(now - @era_start + 1)
  spec before = @flows
  edit flows = @flows[..]
  edit last_ticks = @last_ticks[..]
  parallel.each_index(district_count(flows.size), district => {
    invariant every lane in 0..flows.size {
      flows[lane] == before[lane] + Int(lane < district * district_lanes and lanes.holds(lane))
    }

    add_cars(
      lanes.words.chunk_up_to(district, district_blocks),
      tick,
      edit flows.chunk_up_to(district, district_lanes),
      edit last_ticks.chunk_up_to(district, district_lanes),
    )
  })
}

fn Crossings.begin_era(edit self, now: Int) {
  claim every lane in 0..@lane_count { @total(lane) == (old self).total(lane) }

  @earlier =
    List.filled_by(@lane_count, lane => Record { flow: @flow(lane), last_tick: @last_tick(lane) })
  @flows.fill(0)
  @last_ticks.fill(0)
  @era_start = now
}

simd fn add_cars(lanes: [u64], tick: u16, edit all_flows: [u16], edit all_last_ticks: [u16]) {
  claim every lane in 0..all_flows.size {
    all_flows[lane] == (old all_flows)[lane] + Int(lane_sets.has_lane(lanes, lane))
  }

  for block, word in lanes {
    if word == 0 { continue }
    edit flows = all_flows.chunk(block, 64)
    edit last_ticks = all_last_ticks.chunk(block, 64)
    for k in 0..64 {
      flows[k] += if has_bit(word, k) { 1 } else { 0 }
      last_ticks[k] = if has_bit(word, k) { tick } else { last_ticks[k] }
    }
  }
}
