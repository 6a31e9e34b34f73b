// The lanes that end at each junction, in order, unless they've been removed.
import ../streets { Streets }
import ./lane_sets { LaneSet }

pub type Approaches {
  // These two are of the town as it was made.
  lanes: List<u32>,
  starts: List<u32>,  // Where each junction's start, and then where the last one's end.
  changed: Map<Size, List<u32>> = Map(),  // For each junction that has gained or lost one since.
}

pub fn Approaches.new(streets: Streets) -> Approaches {
  // Each junction's number is first where its approaches end, and moves back as they're filled in.
  var starts = List.filled(streets.junction_count + 1, u32(0))
  for lane in 0..streets.lane_count() { starts[streets.end_of(lane)] += 1 }
  for junction in 0..streets.junction_count { starts[junction + 1] += starts[junction] }

  var lanes = List.filled(streets.lane_count(), u32(0))
  for lane in reverse 0..streets.lane_count() {
    edit start = starts[streets.end_of(lane)]
    start -= 1
    lanes[start] = u32(lane)
  }

  Approaches { lanes, starts }
}

pub fn Approaches.of(self, junction: Size) -> [u32] {
  @changed.get(junction) else first_approaches(@lanes, @starts, junction)
}

fn first_approaches(lanes: [u32], starts: [u32], junction: Size) -> [u32] {
  if junction + 1 < starts.size {
    lanes[starts[junction]..starts[junction + 1]]
  } else {
    lanes[..0]
  }
}

// Follows a change to the streets. `cut` has the lanes that it has split or removed.
pub fn Approaches.change(edit self, before: Streets, after: Streets, cut: [Size]) {
  var leaving = LaneSet.new(before.lane_count()), junctions = Set<Size>()
  for lane in cut {
    leaving.add(lane)
    junctions.add(before.end_of(lane))
  }

  for junction in junctions { @own_list(junction).retain(lane => not leaving.has(lane)) }

  var arriving = copy cut
  for lane in before.lane_count()..after.lane_count() { arriving.push(lane) }
  for lane in arriving {
    if after.is_removed(lane) { continue }
    @own_list(after.end_of(lane)).push(u32(lane))
    junctions.add(after.end_of(lane))
  }

  for junction in junctions { @own_list(junction).sort() }
}

fn Approaches.own_list(edit self, junction: Size) -> edit List<u32> {
  @changed.get_or_insert_by(junction, () => copy first_approaches(@lanes, @starts, junction))
}
