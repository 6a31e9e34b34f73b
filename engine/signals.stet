// Runs each junction's signal through its phases, and keeps its lanes' lights in step with it.
//
// If each of a signal's lights can be left to a timer, it is, and the phases aren't kept.
import ../problem { JunctionId, LaneId, Problem }
import ../streets { Streets }
import ./lane_sets { LaneSet }
import ./timers { Timer, Timers }

// For this many ticks these lanes have a green light, and the junction's other lanes a red one.
pub data Phase { ticks: u32, green: List<LaneId> }

// A signal that timers can't run.
type Signal { junction: JunctionId, phases: List<Phase>, current: Size }

// The times are kept apart from the signals, since each tick reads all of the former and few of
// the latter.
type PhasedSignals {
  signals: List<Signal> = [],
  change_ticks: List<Int> = [],
  indexes: Map<JunctionId, Size> = Map(),
  due: List<Size> = [],  // Scratch space for advance.
}

pub type Signals {
  pub readonly green: LaneSet,
  has_signal: List<Bool>,  // For each junction.
  timers: Timers,
  phased: PhasedSignals = PhasedSignals {},
}

pub fn Signals.new(streets: Streets) -> Signals {
  Signals {
    green: LaneSet.of_all(streets.lane_count()),
    has_signal: List.filled(streets.junction_count, false),
    timers: Timers.new(streets.lane_count()),
  }
}

// Follows a change to the streets. Each lane in `heirs` gives up its light, and the lane that's
// listed for it, if any, takes that over. Every signal keeps its timing.
pub fn Signals.change(edit self, before: Streets, after: Streets, heirs: Map<Size, Size?>) {
  @has_signal.grow_to(after.junction_count, false)
  @green.grow_to(after.lane_count())
  @timers.grow_to(after.lane_count())
  for lane in before.lane_count()..after.lane_count() { @light_as_new(lane, after) }
  for lane, heir in heirs {
    if heir is some(rest) {
      @green.set(rest, @green.has(lane))
      @timers.set(rest, @timers.get(lane))
    }

    @light_as_new(lane, after)
  }

  for junction in Set.of(heirs.map((lane, _) => JunctionId(before.end_of(lane)))) {
    @phased.hand_over(junction, heirs)
  }
}

fn Signals.light_as_new(edit self, lane: Size, streets: Streets) {
  @green.set(lane, not streets.is_removed(lane) and not @has_signal[streets.end_of(lane)])
  @timers.set(lane, Timer {})
}

// Gives a junction a cycle whose first phase starts at the tick `offset`, and shows the phase that
// the tick `now` falls in. `approaches` has the lanes that end there, in order.
pub fn Signals.set(
  edit self,
  junction: JunctionId,
  approaches: [u32],
  phases: [Phase],
  offset: Int,
  now: Int,
  streets: Streets,
) fails Problem {
  if phases.is_empty() or phases.any(phase => phase.ticks == 0) { fail Problem.no_ticks }

  var lights = List.filled(approaches.size, Light {}), cycle = 0
  for phase in phases {
    for lane in phase.green {
      index = place_of(lane, approaches) else fail refusal_of(lane, junction, streets)
      lights[index].add_green(cycle, cycle + phase.ticks)
    }

    cycle += phase.ticks
  }

  elapsed = (now - offset.floor_mod(cycle)).floor_mod(cycle)
  is_timed = lights.all(light => light.fits_timer(cycle))
  @has_signal[Int(junction)] = true
  @phased.remove(junction)
  for index, lane in approaches {
    (is_green, timer) = if is_timed { lights[index].at(elapsed, cycle) } else { (false, Timer {}) }
    @green.set(lane, is_green)
    @timers.set(lane, timer)
  }

  if not is_timed {
    @phased.add(edit @green, junction, phases, now - elapsed, now)
  }
}

// Why a lane that isn't one of a junction's approaches can't have a green light there.
fn refusal_of(lane: LaneId, junction: JunctionId, streets: Streets) -> Problem {
  match streets.refusal(lane) {
    some(:removed_lane(_)) => :removed_lane(lane)
    else => :not_an_approach(lane, junction)
  }
}

pub fn Signals.remove(edit self, junction: JunctionId, approaches: [u32]) {
  @has_signal[Int(junction)] = false
  @phased.remove(junction)
  for lane in approaches {
    @green.add(lane)
    @timers.set(lane, Timer {})
  }
}

// Starts the phases that are due. This has to be called for every tick.
pub fn Signals.advance(edit self, now: Int) {
  @timers.advance(edit @green)
  @phased.advance(edit @green, now)
}

// The approaches are in order, so this is a binary search.
fn place_of(lane: LaneId, approaches: [u32]) -> Size? {
  index = approaches.partition_point(approach => approach < Int(lane))
  if index < approaches.size and approaches[index] == Int(lane) { index } else { none }
}

// When a lane is green, in ticks from the start of its signal's cycle.
type Light {
  green_ticks: Int = 0,
  stretches: Int = 0,
  is_green_at_start: Bool = false,
  last_start: Int = 0,  // These two are of the last stretch.
  last_end: Int = -1,
}

// The phases have to be added in order, and one may be added twice.
fn Light.add_green(edit self, start: Int, end: Int) {
  if end == @last_end { return }
  if start != @last_end { (@stretches, @last_start) = (@stretches + 1, start) }
  if start == 0 { @is_green_at_start = true }
  @green_ticks += end - start
  @last_end = end
}

fn Light.never_switches(self, cycle: Int) -> Bool { @green_ticks == 0 or @green_ticks == cycle }

fn Light.fits_timer(self, cycle: Int) -> Bool {
  runs_into_next_cycle = @is_green_at_start and @last_end == cycle
  @never_switches(cycle)
    or @stretches - Int(runs_into_next_cycle) == 1
      and max(@green_ticks, cycle - @green_ticks) <= timers.max_ticks
}

// Whether a light that fits a timer is green this far into the cycle, and its timer then.
fn Light.at(self, elapsed: Int, cycle: Int) -> (Bool, Timer) {
  if @never_switches(cycle) { return (@green_ticks > 0, Timer {}) }
  since_green = (elapsed - @last_start).floor_mod(cycle)
  is_green = since_green < @green_ticks
  remaining = if is_green { @green_ticks - since_green } else { cycle - since_green }
  (
    is_green,
    Timer {
      remaining: u8(remaining),
      green_ticks: u8(@green_ticks),
      red_ticks: u8(cycle - @green_ticks),
    },
  )
}

// The junction's lights must all be red, and its cycle must have last begun at `cycle_start`.
fn PhasedSignals.add(
  edit self,
  edit green: LaneSet,
  junction: JunctionId,
  phases: [Phase],
  cycle_start: Int,
  now: Int,
) {
  var current = 0, change_tick = cycle_start + phases[0].ticks
  while change_tick <= now {
    current += 1
    change_tick += phases[current].ticks
  }

  set_lights(edit green, phases[current].green, true)
  @indexes[junction] = @signals.size
  @signals.push(Signal { junction, phases, current })
  @change_ticks.push(change_tick)
}

fn PhasedSignals.remove(edit self, junction: JunctionId) {
  index = @indexes.swap_remove(junction) else return
  @signals.swap_remove(index)
  @change_ticks.swap_remove(index)
  if @signals.get(index) is some(moved) { @indexes[moved.junction] = index }
}

fn PhasedSignals.hand_over(edit self, junction: JunctionId, heirs: Map<Size, Size?>) {
  index = @indexes.get(junction) else return
  for edit phase in @signals[index].phases {
    phase.green = phase.green.filter_map(lane => {
      if heirs.get(Int(lane)) is some(heir) { LaneId(try heir) } else { lane }
    })
  }
}

fn PhasedSignals.advance(edit self, edit green: LaneSet, now: Int) {
  @due.clear()
  for index, change_tick in @change_ticks {
    if change_tick == now { @due.push(index) }
  }

  // A signal's lanes are two pointers away from it. Short loops let those cache misses overlap.
  for index in @due { @signals[index].phases.prefetch(@signals[index].current) }

  for index in @due {
    signal = @signals[index]
    signal.phases[signal.current].green.prefetch(0)
    signal.phases[signal.next_phase()].green.prefetch(0)
  }

  for index in @due {
    edit signal = @signals[index]
    set_lights(edit green, signal.phases[signal.current].green, false)
    signal.current = signal.next_phase()
    set_lights(edit green, signal.phases[signal.current].green, true)
    @change_ticks[index] += signal.phases[signal.current].ticks
  }
}

fn Signal.next_phase(self) -> Size {
  if @current + 1 == @phases.size { 0 } else { @current + 1 }
}

inline fn set_lights(edit green: LaneSet, lanes: [LaneId], is_green: Bool) {
  for lane in lanes { green.set(Int(lane), is_green) }
}
