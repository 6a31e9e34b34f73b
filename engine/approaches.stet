// The lanes that end at each junction, in order, unless they've been removed.
//
// A town keeps these beside its Streets, since a plan has no use for them, and each change copies
// the Streets.
import ../streets { Streets }

pub type Approaches {
  // These two are of the town as it was made.
  lanes: List<u32>,
  starts: List<u32>,  // Where each junction's start, and then where the last one's end.
  changed: Map<Size, List<u32>> = Map(),  // For each junction that has gained or lost one since.
}

pub fn Approaches.new(streets: Streets) -> Approaches {
  // Each junction's number is first where its approaches end, and moves back as they're filled in.
  var starts = List.filled(streets.junction_count + 1, u32(0))
  for lane in 0..streets.lane_count() { starts[streets.end_of(lane)] += 1 }
  for junction in 0..streets.junction_count { starts[junction + 1] += starts[junction] }

  var lanes = List.filled(streets.lane_count(), u32(0))
  for lane in reverse 0..streets.lane_count() {
    edit start = starts[streets.end_of(lane)]
    start -= 1
    lanes[start] = u32(lane)
  }

  Approaches { lanes, starts }
}

pub fn Approaches.of(self, junction: Size) -> [u32] {
  if @changed.get(junction) is some(lanes) { return lanes }
  if junction + 1 >= @starts.size { return @lanes[..0] }
  @lanes[@starts[junction]..@starts[junction + 1]]
}

// Follows a change to the streets. `cut` has the lanes that it has split or removed.
pub fn Approaches.change(edit self, before: Streets, after: Streets, cut: [Size]) {
  var touched = Map<Size, List<Size>>()
  for lane in cut {
    for junction in [before.end_of(lane), after.end_of(lane)] {
      touched.get_or_insert(junction, []).push(lane)
    }
  }

  for lane in before.lane_count()..after.lane_count() {
    touched.get_or_insert(after.end_of(lane), []).push(lane)
  }

  for junction, edit lanes in touched {
    lanes.sort()
    lanes.dedup()
    @changed[junction] = @updated(junction, lanes, after)
  }
}

// A junction's approaches in these streets, given the lanes that may have come or gone, in order.
// It may have very many others, so those are copied in runs.
fn Approaches.updated(self, junction: Size, touched: [Size], streets: Streets) -> List<u32> {
  var rest = @of(junction), lanes = List<u32>()
  lanes.reserve(rest.size + touched.size)
  for lane in touched {
    lanes.extend(rest[..rest.partition_point(other => other < lane)])
    rest = rest[rest.partition_point(other => other <= lane)..]
    if streets.end_of(lane) == junction and not streets.is_removed(lane) { lanes.push(u32(lane)) }
  }

  lanes.extend(rest)
  lanes
}
