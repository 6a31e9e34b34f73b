// Why a car from an entrance takes the place of any that had bid for its lane, and is counted once.
part of entrances

spec fn District.has_lanes(self, first: Int, lane_count: Int) -> Bool {
  every index, lane in @lanes {
    first <= lane < lane_count and every earlier in 0..index { @lanes[earlier] != lane }
  }
}

// The landing of a car that comes in from a lane's entrance.
spec fn entry(rooms: [Room], lane: Int) -> Int {
  lane_ends.landing_for(lane_ends.entering, rooms.get(lane) else 0)
}

spec fn is_listed(lanes: [u32], count: Int, lane: Int) -> Bool {
  any index in 0..min(count, lanes.size) { lanes[index] == lane }
}

// The district has counted the cars that came in, and listed the lanes whose bids those beat.
spec fn District.has_admitted(
  self,
  first: Int,
  rooms: [Room],
  holders: [u32],
  granted: [Landing],
) -> Bool {
  first >= 0
    and @entered.size == min(district_lanes, granted.size - first)
    and @admitted == @entered.count(has_car => has_car)
    and (every k, has_car in @entered {
      if has_car {
        first + k < holders.size
          and entry(rooms, first + k) != 0
          and (granted[first + k] == 0 or @beaten_lanes.has(holders[first + k]))
      }
    })
    and every beaten in @beaten_lanes {
      any k in 0..@entered.size {
        @entered[k] and granted[first + k] != 0 and holders.get(first + k) == beaten
      }
    }
}

spec fn has_entered(districts: [District], lane: Int) -> Bool {
  lane >= 0
    and districts.get(lane / district_lanes) is some(district)
    and district.entered.get(lane % district_lanes) == true
}

// One of the first so many districts has listed the lane.
spec fn is_beaten(districts: [District], count: Int, lane: Int) -> Bool {
  any index in 0..min(count, districts.size) {
    is_listed(districts[index].beaten_lanes, districts[index].beaten_lanes.size, lane)
  }
}

spec fn have_admitted(districts: [District], before: Junctions, scene: Scene) -> Bool {
  before.is_valid(scene.road.lane_count)
    and before.follows(scene)
    and before.is_fed_by_lanes(scene)
    and districts.size == (scene.road.lane_count + district_lanes - 1) / district_lanes
    and every index, district in districts {
      district.has_admitted(
        index * district_lanes,
        scene.road.rooms,
        before.holders,
        before.landings,
      )
    }
}

proof fn loser_is_beaten(districts: [District], before: Junctions, scene: Scene, lane: Int) {
  spec goal = scene.goal(lane)

  require have_admitted(districts, before, scene), before.departing.holds(lane)

  claim is_beaten(districts, districts.size, lane) == has_entered(districts, goal)
}

proof fn entrances_follow(
  before: Junctions,
  after: Junctions,
  scene: Scene,
  districts: [District],
) {
  require have_admitted(districts, before, scene), after.holders == before.holders
  require after.landings.size == before.landings.size, after.departing.fits(scene.road.lane_count)
  require every lane in 0..after.landings.size {
    after.landings[lane]
      == if has_entered(districts, lane) {
        entry(scene.road.rooms, lane)
      } else {
        before.landings[lane]
      }
  }

  require every lane in 0..before.landings.size {
    after.departing.holds(lane)
      == (before.departing.holds(lane) and not is_beaten(districts, districts.size, lane))
  }

  claim after.follows(scene)
  claim every lane in 0..after.landings.size {
    after.is_fed_by_entrance(scene, lane) == has_entered(districts, lane)
  }

  prove every lane in 0..after.landings.size {
    after.departing.holds(lane)
      == (before.departing.holds(lane) and not has_entered(districts, scene.goal(lane)))
  } by {
    if before.departing.holds(lane) { loser_is_beaten(districts, before, scene, lane) }
  }

  prove every lane in 0..after.landings.size {
    if has_entered(districts, lane) {
      lane < scene.road.lane_count and entry(scene.road.rooms, lane) != 0
    }
  }

  prove every lane in 0..after.landings.size {
    after.is_departure_right(scene, lane)
      and after.is_landing_right(scene, lane)
      and after.is_fed_by_entrance(scene, lane) == has_entered(districts, lane)
  }
}

proof fn lanes_are_counted(
  junctions: Junctions,
  scene: Scene,
  first: Int,
  entered: [Bool],
  count: Int,
) {
  require first >= 0, 0 <= count <= entered.size
  require every k, has_car in entered { junctions.is_fed_by_entrance(scene, first + k) == has_car }
  decreases count
  claim junctions.entered_before(scene, first + count)
    == junctions.entered_before(scene, first) + entered[..count].count(has_car => has_car)

  if count > 0 {
    lanes_are_counted(junctions, scene, first, entered, count - 1)
  }
}

proof fn districts_are_counted(
  junctions: Junctions,
  scene: Scene,
  districts: [District],
  count: Int,
) {
  spec all = junctions.landings.size

  require 0 <= count <= districts.size
  require every lane in 0..all {
    junctions.is_fed_by_entrance(scene, lane) == has_entered(districts, lane)
  }

  require every index, district in districts {
    district.entered.size == min(district_lanes, all - index * district_lanes)
      and district.admitted == district.entered.count(has_car => has_car)
  }

  decreases count

  claim junctions.entered_before(scene, min(count * district_lanes, all))
    == districts[..count].sum(district => district.admitted)

  if count > 0 {
    first = (count - 1) * district_lanes
    entered = districts[count - 1].entered
    districts_are_counted(junctions, scene, districts, count - 1)
    lanes_are_counted(junctions, scene, first, entered, entered.size)
  }
}
