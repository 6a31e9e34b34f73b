test "flows and last ticks carry on from one era to the next" {
  var crossings = Crossings.new(4)
  ticks = 2 * era_ticks + 2

  // Lane 0 sends a car in every tick, lanes 1 and 2 each send one as an era ends or starts, and
  // lane 3 sends none.
  for now in 0..ticks {
    lanes = 1 + 2 * u64(now == era_ticks - 1) + 4 * u64(now == era_ticks)
    crossings.add(LaneSet { words: [lanes] }, now)
    expect crossings.flow(0) == now + 1 and crossings.last_tick(0) == now
  }

  expect [1, 2, 3].map(lane => (crossings.flow(lane), crossings.last_tick(lane)))
    == [(1, era_ticks - 1), (1, era_ticks), (0, -1)]
}
