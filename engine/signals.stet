// Runs each junction's signal through its phases, and keeps its lanes' lights in step with it.
import ../plan { Plan }
import ../problem { JunctionId, LaneId, Problem }
import ./lane_sets { LaneSet }

// For this many ticks these lanes have a green light, and the junction's other lanes a red one.
pub data Phase { ticks: u32, green: List<LaneId> }

// A junction with no signal has no phases.
type Signal { approaches: List<LaneId> = [], phases: List<Phase> = [], current: Size = 0 }

const no_change = Int.max_value()

// The times are kept apart from the signals, since each tick reads all of the former and few of
// the latter.
pub type Signals {
  pub readonly green: LaneSet,
  signals: List<Signal>,
  change_ticks: List<Int>,
  due: List<Size> = [],  // Scratch space for advance.
}

pub fn Signals.new(plan: Plan) -> Signals {
  var signals = List.filled(plan.junction_count, Signal {})
  for index, lane in plan.lanes { signals[Int(lane.to)].approaches.push(LaneId(index)) }
  var green = LaneSet.new(plan.lanes.size)
  for lane in 0..plan.lanes.size { green.add(lane) }
  Signals { green, signals, change_ticks: List.filled(plan.junction_count, no_change) }
}

// Gives a junction a cycle whose first phase starts at the tick `offset`, and shows the phase that
// the tick `now` falls in.
pub fn Signals.set(edit self, junction: JunctionId, phases: [Phase], offset: Int, now: Int)
    fails Problem {
  edit signal = @signal(junction)
  if phases.is_empty() or phases.any(phase => phase.ticks == 0) { fail Problem.no_ticks }
  for phase in phases {
    for lane in phase.green {
      if not signal.is_approach(lane) { fail Problem.not_an_approach(lane, junction) }
    }
  }

  cycle = phases.sum(phase => Int(phase.ticks))
  var elapsed = (now - offset.floor_mod(cycle)).floor_mod(cycle), current = 0
  while elapsed >= phases[current].ticks {
    elapsed -= phases[current].ticks
    current += 1
  }

  signal.phases = phases
  signal.current = current
  set_lights(edit @green, signal.approaches, false)
  set_lights(edit @green, phases[current].green, true)
  @change_ticks[Int(junction)] = now - elapsed + phases[current].ticks
}

pub fn Signals.remove(edit self, junction: JunctionId) fails Problem {
  edit signal = @signal(junction)
  signal.phases.clear()
  set_lights(edit @green, signal.approaches, true)
  @change_ticks[Int(junction)] = no_change
}

// Starts the phases that are due. This has to be called for every tick.
pub fn Signals.advance(edit self, now: Int) {
  @due.clear()
  for junction, change_tick in @change_ticks {
    if change_tick == now { @due.push(junction) }
  }

  // A signal's lanes are two pointers away from it. Short loops let those cache misses overlap.
  for junction in @due {
    @signals[junction].phases.prefetch(@signals[junction].current)
  }

  for junction in @due {
    signal = @signals[junction]
    signal.phases[signal.current].green.prefetch(0)
    signal.phases[signal.next_phase()].green.prefetch(0)
  }

  for junction in @due {
    edit signal = @signals[junction]
    set_lights(edit @green, signal.phases[signal.current].green, false)
    signal.current = signal.next_phase()
    set_lights(edit @green, signal.phases[signal.current].green, true)
    @change_ticks[junction] += signal.phases[signal.current].ticks
  }
}

fn Signal.next_phase(self) -> Size {
  if @current + 1 == @phases.size { 0 } else { @current + 1 }
}

fn Signals.signal(self, junction: JunctionId) -> edit Signal fails Problem {
  @signals.get(Int(junction)) else fail Problem.unknown_junction(junction)
}

// The approaches are in order, so this is a binary search.
fn Signal.is_approach(self, lane: LaneId) -> Bool {
  @approaches.get(@approaches.partition_point(approach => approach < lane)) == lane
}

inline fn set_lights(edit green: LaneSet, lanes: [LaneId], is_green: Bool) {
  for lane in lanes { green.set(Int(lane), is_green) }
}
