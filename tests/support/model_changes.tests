// A plain version of a change to the roads, which makes each edit at once in a copy of the model.
import ./model { Account, Choice, Lane, Model, Turn }

pub data Works {
  model: Model,  // Its lanes' turns are those from before the change, until that's finished.
  offered: List<List<Turn>>,  // The turns that each lane is to have.
  next_parts: Map<Int, Int> = Map(),
  is_refused: Bool = false,
}

pub fn Works.new(model: Model) -> Works {
  offered = model.lanes.map(lane => lane.turns.map(turn => Turn { ..turn, taken: 0 }))
  Works { model, offered }
}

pub fn Works.add_junction(edit self) { @model.junction_count += 1 }

pub fn Works.add_lane(edit self, from: Int, to: Int, cells: Int) {
  @model.lanes.push(Lane {
    start: from,
    junction: to,
    speeds: List<Int?>.filled(cells, none),
    turns: [],
  })

  @offered.push([])
}

pub fn Works.set_turns(edit self, index: Int, turns: [Turn]) {
  lanes = @model.lanes
  is_wrong = turns.any(turn => {
    turn.to is some(to) and (lanes[to].is_removed() or lanes[to].start != lanes[index].junction)
  })

  if is_wrong or lanes[index].is_removed() { @is_refused = true }
  @offered[index] = turns.filter(turn => turn.share > 0)
}

pub fn Works.split_lane(edit self, index: Int, at: Int, cells: Int) {
  whole = copy @model.lanes[index]
  if cells < 1 or cells >= whole.speeds.size {
    @is_refused = true
    return
  }

  rest = @model.lanes.size
  @model.lanes[index] = Lane {
    ..whole,
    junction: at,
    speeds: whole.speeds[..cells],
    has_car_park: false,
  }

  @model.lanes.push(Lane {
    start: at,
    junction: whole.junction,
    speeds: whole.speeds[cells..],
    turns: whole.turns,
    choice: whole.choice,
    account: whole.account,
    has_car_park: whole.has_car_park,
  })

  @offered.push(replace(edit @offered[index], [Turn { to: rest, share: 1 }]))
  if @next_parts.get(index) is some(next) { @next_parts[rest] = next }
  @next_parts[index] = rest
  if edit @model.signals.get(whole.junction) is some(signal) {
    for edit phase in signal.phases {
      phase.green = phase.green.map(lane => if lane == index { rest } else { lane })
    }
  }
}

pub fn Works.remove_lane(edit self, index: Int) {
  edit lane = @model.lanes[index]
  if lane.is_removed() { @is_refused = true }
  cars = lane.speeds.count(speed => speed is not none)
  lane.speeds = []
  lane.entrance = model.Entrance {}
  lane.has_car_park = false
  @model.left += cars
  for edit turns in @offered { turns.retain(turn => turn.to != index) }
}

pub fn Works.dead_ends(self) -> List<Int> {
  List
    .filled_by(@offered.size, index => index)
    .filter(index => @offered[index].is_empty() and not @model.lanes[index].is_removed())
}

// The model after the change, or none if that's refused.
pub fn Works.finish(self) -> Model? {
  if @is_refused or not @dead_ends().is_empty() { return none }
  var after = copy @model
  for index, edit lane in after.lanes {
    if lane.is_removed() { continue }
    turns = @offered[index]
    if @next_parts.get(index) is some(next) and share_of(turns, next) > 0 {
      (lane.turns, lane.choice, lane.account) = ([Turn { to: next, share: 1 }], none, none)
    }

    if are_in_proportion(lane.turns, turns) { continue }
    has_car = lane.speeds.any(speed => speed is not none)
    keeps_turn = has_car and share_of(turns, lane.heading()) > 0
    has_old_stop_line = not @next_parts.has(index)
    if has_old_stop_line and destinations(lane.turns) == destinations(turns) {
      account = lane.account else Account.of(lane.turns)
      choice = lane.choice else Choice { to: lane.heading(), dealt_by: lane.turns }
      lane.account = Account { ..account, limit: max(account.limit, turns.size) }
      lane.choice = if keeps_turn { choice } else { none }
    } else {
      lane.choice = if keeps_turn { Choice { to: lane.heading(), dealt_by: [] } } else { none }
      lane.account = none
    }

    lane.turns = turns
  }

  after
}

fn destinations(turns: [Turn]) -> Set<Int?> { Set.of(turns.map(turn => turn.to)) }

fn share_of(turns: [Turn], to: Int?) -> Int {
  turns.sum(turn => if turn.to == to { turn.share } else { 0 })
}

fn are_in_proportion(some_turns: [Turn], others: [Turn]) -> Bool {
  (total, other_total) = (some_turns.sum(turn => turn.share), others.sum(turn => turn.share))
  total > 0 and (some_turns + others).all(turn => {
    i128(share_of(some_turns, turn.to)) * other_total == i128(share_of(others, turn.to)) * total
  })
}
