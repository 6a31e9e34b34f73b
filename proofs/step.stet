// Why the junctions' bids and the road's driving, taken together, keep every car.
part of traffic

spec fn is_decided(junctions: Junctions, scene: Scene) -> Bool {
  scene.road.is_valid() and junctions.is_valid(scene.road.lane_count) and junctions.follows(scene)
}

spec fn exchange_at(junctions: Junctions, scene: Scene, lane: Int) -> cells.Exchange {
  scene.road.exchange(lane, junctions.departing, junctions.landings)
}

spec fn is_driven(junctions: Junctions, scene: Scene, after: Road) -> Bool {
  after.lane_count == scene.road.lane_count and every lane in 0..after.lane_count {
    cells.is_driven(scene.road.lane(lane), exchange_at(junctions, scene, lane), after.lane(lane))
  }
}

proof fn landing_means(front: u8, room: u8, landing: u8, departs: Bool) {
  spec reach = min(Int(front % 4), room.count_ones())
  spec exchange = lane_ends.exchange_of(departs, landing, room)

  require landing == lane_ends.landing_for(front, room), landing != 0

  claim reach > 0 and exchange.new_cell == reach - 1 and exchange.new_speed == front / 4 + reach
}

proof fn car_lands(junctions: Junctions, scene: Scene, lane: Int) {
  spec to = scene.goal(lane)
  spec reach = min(cells.overshoot(scene.road.lane(lane)), cells.room(scene.road.lane(to)))
  spec exchange = exchange_at(junctions, scene, to)

  require is_decided(junctions, scene), junctions.departing.holds(lane), to >= 0

  claim junctions.holder(to) == lane and reach > 0 and exchange.new_cell == reach - 1
  claim exchange.new_speed == cells.gap(scene.road.lane(lane)) + reach

  road.ends_show(scene.road, lane)
  road.ends_show(scene.road, to)
  landing_means(
    scene.road.front(lane),
    scene.road.room(to),
    junctions.landing(to),
    exchange.departs,
  )
}

proof fn bids_suit_road(junctions: Junctions, scene: Scene) {
  spec lanes = scene.road.lane_count

  require is_decided(junctions, scene)

  claim scene.road.allows(junctions.departing, junctions.landings)
    and junctions.departing.is_within(lanes)

  prove every lane in 0..lanes {
    exchange_at(junctions, scene, lane).suits(scene.road.lane(lane))
  } by {
    road.ends_show(scene.road, lane)
    if junctions.is_fed_by_lane(scene, lane) { car_lands(junctions, scene, junctions.holder(lane)) }
  }
}

// The number of lanes that get a car from one of the lanes before `end`.
spec fn fed_from_before(junctions: Junctions, scene: Scene, end: Int, lanes: Int) -> Int {
  decreases lanes

  if lanes <= 0 { return 0 }
  is_fed = junctions.is_fed_by_lane(scene, lanes - 1) and junctions.holder(lanes - 1) < end
  fed_from_before(junctions, scene, end, lanes - 1) + Int(is_fed)
}

proof fn one_more_feeds(junctions: Junctions, scene: Scene, lane: Int, lanes: Int) {
  require is_decided(junctions, scene), 0 <= lane < scene.road.lane_count, lanes >= 0
  decreases lanes
  claim fed_from_before(junctions, scene, lane + 1, lanes)
    == fed_from_before(junctions, scene, lane, lanes)
      + Int(junctions.departing.holds(lane) and 0 <= scene.goal(lane) < lanes)

  if lanes > 0 { one_more_feeds(junctions, scene, lane, lanes - 1) }
}

proof fn none_feeds_at_first(junctions: Junctions, scene: Scene, lanes: Int) {
  decreases lanes
  claim fed_from_before(junctions, scene, 0, lanes) == 0

  if lanes > 0 { none_feeds_at_first(junctions, scene, lanes - 1) }
}

// Of the lanes before `end`, each that sends a car off parks it or sends it out of town or into a
// lane, and each that gets a car gets it from a lane or from its entrance.
proof fn first_lanes_balance(junctions: Junctions, scene: Scene, after: Road, end: Int) {
  spec lanes = scene.road.lane_count

  require is_decided(junctions, scene), is_driven(junctions, scene, after), 0 <= end <= lanes
  decreases end

  claim after.cars_before(end) - scene.road.cars_before(end)
    == junctions.entered_before(scene, end)
      + fed_from_before(junctions, scene, lanes, end)
      - scene.leavers(end)
      - scene.parkers(end)
      - fed_from_before(junctions, scene, end, lanes)

  if end > 0 {
    lane = end - 1
    first_lanes_balance(junctions, scene, after, lane)
    cells.cars_are_kept(
      scene.road.lane(lane),
      exchange_at(junctions, scene, lane),
      after.lane(lane),
    )
    one_more_feeds(junctions, scene, lane, lanes)
    prove junctions.is_departure_right(scene, lane)
    if junctions.is_fed_by_lane(scene, lane) {
      prove junctions.is_departure_right(scene, junctions.holder(lane))
    }
  } else {
    none_feeds_at_first(junctions, scene, lanes)
  }
}

proof fn spare_lanes_are_idle(junctions: Junctions, scene: Scene, end: Int) {
  require is_decided(junctions, scene), scene.road.lane_count <= end <= junctions.landings.size
  decreases end
  claim junctions.entered_before(scene, end)
    == junctions.entered_before(scene, scene.road.lane_count)

  if end > scene.road.lane_count { spare_lanes_are_idle(junctions, scene, end - 1) }
}

proof fn cars_are_kept(junctions: Junctions, scene: Scene, after: Road) {
  require is_decided(junctions, scene), is_driven(junctions, scene, after)
  claim after.cars()
    == scene.road.cars()
      + junctions.entered_before(scene, junctions.landings.size)
      - scene.leavers(after.lane_count)
      - scene.parkers(after.lane_count)

  first_lanes_balance(junctions, scene, after, after.lane_count)
  spare_lanes_are_idle(junctions, scene, junctions.landings.size)
}

proof fn exits_are_counted(
  junctions: Junctions,
  scene: Scene,
  before: Town,
  after: Town,
  end: Int,
) {
  require is_decided(junctions, scene), 0 <= end <= after.lane_count()
  require after.lane_count() == scene.road.lane_count
  require every lane in 0..end {
    after.has_crossed(before, lane) == junctions.departing.holds(lane)
      and before.heading(lane) == scene.turns.target(lane)
  }

  decreases end
  claim after.exits_since(before, end) == scene.leavers(end)

  if end > 0 { exits_are_counted(junctions, scene, before, after, end - 1) }
}

proof fn parked_cars_are_counted(scene: Scene, before: Town, after: Town, end: Int) {
  require end >= 0
  require every lane in 0..end {
    after.has_parked(before, lane) == (scene.goal(lane) == parks)
  }

  decreases end
  claim after.parked_since(before, end) == scene.parkers(end)

  if end > 0 { parked_cars_are_counted(scene, before, after, end - 1) }
}

// A car departs for a full lane exactly if it parks.
proof fn only_parkers_face_full_lanes(decided: Junctions, scene: Scene) {
  spec lanes = scene.road.lane_count

  require is_decided(decided, scene)

  claim every lane in 0..lanes {
    to = Int(scene.turns.target(lane))
    faces_full_lane = to < lanes and cells.is_full(scene.road.lane(to))
    is_at_car_park = scene.green.holds(lane)
      and cells.overshoot(scene.road.lane(lane)) > 0
      and scene.car_parks.holds(lane)
    (scene.goal(lane) == parks) == (faces_full_lane and decided.departing.holds(lane))
      and (scene.goal(lane) == parks) == (faces_full_lane and is_at_car_park)
  } by {
    to = Int(scene.turns.target(lane))
    junctions.parking_shows(scene, lane)
    road.ends_show(scene.road, lane)
    if to < lanes { road.ends_show(scene.road, to) }
  }
}

proof fn lanes_are_unharmed(junctions: Junctions, scene: Scene, after: Road) {
  spec lanes = scene.road.lane_count

  require is_decided(junctions, scene), is_driven(junctions, scene, after)

  claim every lane in 0..lanes {
    cells.has_no_jump(scene.road.lane(lane), after.lane(lane))
      and cells.has_no_loss(
        scene.road.lane(lane),
        junctions.departing.holds(lane),
        after.lane(lane),
      )
  } by {
    cells.driving_is_harmless(
      scene.road.lane(lane),
      exchange_at(junctions, scene, lane),
      after.lane(lane),
    )
  }

  claim every lane in 0..lanes {
    to = Int(scene.turns.target(lane))
    reach = min(cells.overshoot(scene.road.lane(lane)), cells.room(scene.road.lane(to)))
    if junctions.departing.holds(lane) {
      scene.green.holds(lane)
        and cells.overshoot(scene.road.lane(lane)) > 0
        and if to < lanes and scene.goal(lane) != parks {
          junctions.holder(to) == lane
            and reach > 0
            and cells.car_at(after.lane(to), reach - 1) == cells.gap(scene.road.lane(lane)) + reach
        }
    } else if scene.green.holds(lane) and cells.overshoot(scene.road.lane(lane)) > 0 {
      to < lanes and (reach == 0 or cells.has_newcomer(after.lane(to)))
    }
  } by {
    to = scene.goal(lane)
    road.ends_show(scene.road, lane)
    if scene.turns.target(lane) < lanes { road.ends_show(scene.road, scene.turns.target(lane)) }
    if to >= 0 {
      cells.driving_is_harmless(
        scene.road.lane(to),
        exchange_at(junctions, scene, to),
        after.lane(to),
      )
      if junctions.departing.holds(lane) { car_lands(junctions, scene, lane) }
    }
  }
}
