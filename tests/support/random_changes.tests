// Makes a random change to a town's roads, and the same one to its model's.
import random { Rng }
import traffic { Change, JunctionId, LaneId }
import ./model { Turn }
import ./model_changes { Works }
import ./random_towns { Shape, Twins }

// What a change was asked to do, in the town's numbers.
pub data Asked {
  given_turns: Map<LaneId, List<traffic.Turn>> = Map(),  // The last that each lane was given.
  split: Map<LaneId, LaneId> = Map(),                    // The lane that each new part came from.
  removed: List<LaneId> = [],
  is_made: Bool = false,
}

type Player {
  change: Change,
  works: Works,
  ids: List<LaneId>,
  shape: Shape,
  asked: Asked = Asked {},
}

fn Player.new(twins: Twins) -> Player {
  Player {
    change: twins.town.new_change(),
    works: Works.new(twins.model),
    ids: twins.ids,
    shape: twins.shape,
  }
}

// About one change in four is refused.
pub fn change_roads(edit twins: Twins, edit rng: Rng) -> Asked {
  var player = Player.new(twins)
  var lane = player.any_lane(edit rng)
  for _ in 0..1 + rng.below(6) {
    if player.works.is_refused { break }

    // Edits often pile up on one lane, or on the newest.
    lane = match rng.below(4) {
      0 if not player.works.model.lanes[lane].is_removed() => lane
      1 if not player.works.model.lanes[player.ids.size - 1].is_removed() => player.ids.size - 1
      else => player.any_lane(edit rng)
    }

    match rng.below(8) {
      0 => player.add_lane(edit rng, lane)
      1 | 2 => player.split_lane(edit rng, lane)
      3 => player.remove_lane(lane)
      4 => player.restate_turns(edit rng, lane)
      else => player.draw_turns(edit rng, lane)
    }
  }

  if not player.works.is_refused and rng.chance(0.9) {
    for dead_end in player.works.dead_ends() { player.draw_turns(edit rng, dead_end) }
  }

  player.finish(edit twins)
}

// Gives about half of the lanes other shares for the turns that they have.
pub fn steer(edit twins: Twins, edit rng: Rng) {
  var player = Player.new(twins)
  for index, lane in twins.model.lanes {
    if lane.is_removed() or rng.chance(0.5) { continue }
    var turns = lane.turns.map(turn => {
      // A share that's only nudged stays large or small for long enough to starve a turn.
      nudged = (turn.share + rng.below(3) - 1).clamp(1, u32.max_value())
      Turn {
        to: turn.to,
        share: if rng.chance(0.02) { twins.shape.between(edit rng, 1, 40) } else { nudged },
      }
    })

    rng.shuffle(edit turns)
    player.set_turns(index, turns)
  }

  expect player.finish(edit twins).is_made
}

fn Player.finish(self, edit twins: Twins) -> Asked {
  var is_made = true
  twins.town.apply(@change) catch _ { is_made = false }
  after = @works.finish()
  expect is_made == (after is not none)
  if after is some(changed) { (twins.model, twins.ids) = (changed, @ids) }
  twins.deal_as_town()
  Asked { ..@asked, is_made }
}

// It's seldom one that's been removed, unless nearly all have.
fn Player.any_lane(self, edit rng: Rng) -> Int {
  var lane = rng.below(@ids.size)
  while @works.model.lanes[lane].is_removed() and rng.chance(0.95) { lane = rng.below(@ids.size) }
  lane
}

fn Player.any_junction(edit self, edit rng: Rng) -> Int {
  if rng.chance(0.6) { return @works.model.lanes[rng.below(@ids.size)].junction }
  @works.add_junction()
  expect Int(@change.add_junction()) == @works.model.junction_count - 1
  @works.model.junction_count - 1
}

fn Player.add_lane(edit self, edit rng: Rng, after: Int) {
  from = if rng.chance(0.8) { @works.model.lanes[after].junction } else { @any_junction(edit rng) }
  (to, cells) = (@any_junction(edit rng), @shape.length(edit rng))
  @ids.push(@change.add_lane(JunctionId(from), JunctionId(to), cells))
  @works.add_lane(from, to, cells)
}

fn Player.split_lane(edit self, edit rng: Rng, lane: Int) {
  length = @works.model.lanes[lane].speeds.size
  is_careless = rng.chance(0.05)
  if length < 2 and not is_careless { return @add_lane(edit rng, lane) }
  cells = if is_careless { rng.below(length + 1) } else { 1 + rng.below(length - 1) }
  at = @any_junction(edit rng)
  rest = @change.split_lane(@ids[lane], JunctionId(at), cells)
  @asked.split[rest] = @ids[lane]
  @ids.push(rest)
  @works.split_lane(lane, at, cells)
}

fn Player.remove_lane(edit self, lane: Int) {
  @change.remove_lane(@ids[lane])
  @asked.removed.push(@ids[lane])
  @works.remove_lane(lane)
}

// Some turns may be listed twice, or have a share of 0.
fn Player.draw_turns(edit self, edit rng: Rng, index: Int) {
  var turns = List<Turn>()
  for to, lane in @works.model.lanes {
    if lane.is_removed() or lane.start != @works.model.lanes[index].junction { continue }
    while rng.chance(0.45) {
      turns.push(Turn { to, share: @shape.between(edit rng, 0, 4) })
    }
  }

  if rng.chance(0.02) {
    turns.push(Turn { to: rng.below(@ids.size), share: rng.below(2) })
  }

  if turns.all(turn => turn.share == 0) or rng.chance(0.2) {
    turns.push(Turn { to: none, share: @shape.between(edit rng, 1, 2) })
  }

  rng.shuffle(edit turns)
  @set_turns(index, turns)
}

// Gives a lane the turns that it had before the change, in other words.
fn Player.restate_turns(edit self, edit rng: Rng, index: Int) {
  had = @works.model.lanes[index].turns
  factor = if had.all(turn => turn.share < 1 << 20) { [1, 2, 300][rng.below(3)] } else { 1 }
  var turns = had.map(turn => Turn { to: turn.to, share: factor * turn.share })
  if rng.chance(0.3) { turns += copy turns }
  rng.shuffle(edit turns)
  @set_turns(index, turns)
}

fn Player.set_turns(edit self, lane: Int, turns: [Turn]) {
  given: List<traffic.Turn> = turns.map(turn => {
    if turn.to is some(to) { :into(@ids[to], u32(turn.share)) } else { :exit(u32(turn.share)) }
  })

  @change.set_turns(@ids[lane], given)
  @asked.given_turns[@ids[lane]] = given
  @works.set_turns(lane, turns)
}
