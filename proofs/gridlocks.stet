// Why the town tells its rings of every change that matters to them.
part of traffic

proof fn new_town_has_no_rings(empty_road: Road, choices: Turns, car_parks: LaneSet, known: Rings) {
  require empty_road.is_valid(), known.is_new()
  require every lane in 0..empty_road.lane_count { cells.cars(empty_road.lane(lane)) == 0 }
  claim known.is_right(rings.waits_of(empty_road, choices, car_parks))
}

proof fn change_is_noted(
  before: Road,
  after: Road,
  choices: Turns,
  car_parks: LaneSet,
  lane: Int,
  cell: Int,
  car: Int,
  known: Rings,
  noted: Rings,
) {
  require 0 <= lane < before.lane_count, after.is_changed_from(before, lane, cell, car)
  require known.is_right(rings.waits_of(before, choices, car_parks)),
    noted.has_noted(known),
    noted.changed.holds(lane)
  require before.lane(lane)[cell] == empty or noted.may_release(lane)
  claim noted.is_right(rings.waits_of(after, choices, car_parks))

  rings.changes_are_noted(
    known,
    noted,
    rings.waits_of(before, choices, car_parks),
    rings.waits_of(after, choices, car_parks),
  )
}

proof fn car_park_is_noted(
  lanes: Road,
  choices: Turns,
  before: LaneSet,
  after: LaneSet,
  lane: Int,
  known: Rings,
  noted: Rings,
) {
  require every other in 0..lanes.lane_count {
    other == lane or after.holds(other) == before.holds(other)
  }

  require known.is_right(rings.waits_of(lanes, choices, before)), noted.has_noted(known)
  require noted.changed.holds(lane), noted.may_release(lane)
  claim noted.is_right(rings.waits_of(lanes, choices, after))

  rings.changes_are_noted(
    known,
    noted,
    rings.waits_of(lanes, choices, before),
    rings.waits_of(lanes, choices, after),
  )
}

// The lane is full and has no car park, and the one that its front car is heading for is full too.
spec fn is_blocked(scene: Scene, lane: Int) -> Bool {
  to = scene.turns.target(lane)
  cells.is_full(scene.road.lane(lane))
    and not scene.car_parks.holds(lane)
    and to < scene.road.lane_count
    and cells.is_full(scene.road.lane(to))
}

proof fn step_is_noted(
  junctions: Junctions,
  scene: Scene,
  after: Road,
  choices: Turns,
  known: Rings,
  noted: Rings,
) {
  spec lanes = scene.road.lane_count

  require is_decided(junctions, scene), is_driven(junctions, scene, after)
  require known.is_right(rings.waits_of(scene.road, scene.turns, scene.car_parks)),
    noted.has_noted(known)
  require every lane in 0..lanes {
    junctions.departing.holds(lane) or choices.target(lane) == scene.turns.target(lane)
  }

  require every lane in 0..lanes {
    if junctions.landings[lane] != 0 and cells.is_full(after.lane(lane)) {
      noted.changed.holds(lane)
    }
  }

  claim noted.is_right(rings.waits_of(after, choices, scene.car_parks))
  claim every lane in 0..lanes {
    if is_blocked(scene, lane) {
      cells.is_full(after.lane(lane)) and not junctions.departing.holds(lane)
    }
  }

  prove every lane in 0..lanes {
    if is_blocked(scene, lane) {
      cells.is_full(after.lane(lane)) and not junctions.departing.holds(lane)
    }
  } by {
    to = scene.turns.target(lane)
    road.ends_show(scene.road, to)
    cells.full_lane_stays(
      scene.road.lane(lane),
      exchange_at(junctions, scene, lane),
      after.lane(lane),
    )
  }

  prove every lane in 0..lanes {
    if cells.is_full(after.lane(lane)) and not noted.changed.holds(lane) {
      cells.is_full(scene.road.lane(lane)) and not junctions.departing.holds(lane)
    }
  } by {
    cells.full_lane_has_stopped(
      scene.road.lane(lane),
      exchange_at(junctions, scene, lane),
      after.lane(lane),
    )
  }

  rings.changes_are_noted(
    known,
    noted,
    rings.waits_of(scene.road, scene.turns, scene.car_parks),
    rings.waits_of(after, choices, scene.car_parks),
  )
}
