// Times small changes to the roads in a town of a million lanes.
import random { Rng }
import traffic { Change, JunctionId, LaneId, Phase, Plan, Town, Turn }
import ./checks { check_frames, ensure }
import ./timing { time }

const million = 1_000_000

fn main() {
  var town = long_loop(junctions: million)
  check_splits("splitting a lane", edit town)

  var rng = random.new(6)
  for (junctions, turns, share) in [(million, 1, 1), (1000, 4, 255), (million, 6, 1000)] {
    var maze = Maze.new(edit rng, junctions, turns, share)
    name = "any change among {junctions} junctions, with {turns} turns of up to {share}"
    maze.check_changes(name)
  }

  // A game that has no use for junctions may make them all one.
  town = long_loop(junctions: 1)
  check_splits("splitting a lane at the only junction", edit town)
}

fn check_splits(name: Str, edit town: Town) {
  check_frames(name, edit town, 60, (edit played) => {
    played.step()
    time(() => {
      var change = played.new_change()
      _ = change.split_lane(LaneId(played.tick * 16_001), change.add_junction(), cells: 5)
      played.apply(change)
    })
  })

  ensure(town.lane_count() == million + 60 and town.car_count() == million, "the loop is wrong")
}

// Lanes of 10 cells, with a car in each.
fn long_loop(junctions: Size) -> Town {
  var plan = Plan.new()
  for _ in 0..junctions { _ = plan.add_junction() }
  for from in 0..million {
    _ = plan.add_lane(JunctionId(from % junctions), JunctionId((from + 1) % junctions), cells: 10)
  }

  for lane in 0..million { plan.add_turn(LaneId(lane), LaneId((lane + 1) % million)) }

  var town = Town.new(plan)
  for lane in 0..million { town.place_car(LaneId(lane), 0) }
  town
}

// A town whose lanes end at random junctions, and which has signals, entrances and car parks. Lane
// i starts at junction i % junctions.
type Maze { town: Town, roads: Roads }

type Roads { junctions: Size, ends: List<Int>, turns: Size, share: Size }

fn Maze.new(edit rng: Rng, junctions: Size, turns: Size, share: Size) -> Maze {
  roads = Roads {
    junctions,
    ends: List.filled_by(million, _ => rng.below(junctions)),
    turns,
    share,
  }

  var plan = Plan.new()
  for _ in 0..junctions { _ = plan.add_junction() }
  for lane, end in roads.ends {
    _ = plan.add_lane(JunctionId(lane % junctions), JunctionId(end), cells: 10)
  }

  for lane in 0..million {
    for turn in roads.draw_turns(edit rng, lane) {
      match turn {
        :into(to, its_share) => plan.add_turn(LaneId(lane), to, its_share)
        :exit(its_share) => plan.add_exit(LaneId(lane), its_share)
      }
    }
  }

  var town = Town.new(plan)
  for index, end in roads.ends {
    lane = LaneId(index)
    town.place_car(lane, rng.below(10))
    if rng.chance(0.05) { town.set_entrance(lane, cars: 1, ticks: 10) }
    if rng.chance(0.05) { town.open_car_park(lane) }
    if rng.chance(0.01) {
      town.set_signal(JunctionId(end), [
        Phase { ticks: 300, green: [lane] },
        Phase { ticks: 9, green: [] },
      ])
    }
  }

  Maze { town, roads }
}

// A lane always has an exit, so that no change leaves a dead end.
fn Roads.draw_turns(self, edit rng: Rng, lane: Size) -> List<Turn> {
  List.filled_by(@turns, turn => {
    share = u32(rng.between(1, @share))
    to = @ends[lane] + @junctions * (turn % (million / @junctions))
    if turn == 0 { :exit(share) } else { :into(LaneId(to), share) }
  })
}

// Each change makes three edits, of any kinds, and then the gridlocks are read.
fn Maze.check_changes(edit self, name: Str) {
  check_frames(name, edit @town, 30, (edit played) => {
    played.step()
    var rng = random.new(played.tick), change = played.new_change()
    for _ in 0..3 { @roads.add_edit(edit change, edit rng) }
    time(() => {
      played.apply(change)
      _ = played.gridlocks()
    })
  })
}

fn Roads.add_edit(self, edit change: Change, edit rng: Rng) {
  lane = rng.below(million)
  junction = JunctionId(rng.below(@junctions))
  match rng.below(4) {
    0 => change.set_turns(change.add_lane(junction, JunctionId(@ends[lane]), 10), [:exit(1)])
    1 => _ = change.split_lane(LaneId(lane), junction, cells: 4)
    2 => change.remove_lane(LaneId(lane))
    else => change.set_turns(LaneId(lane), @draw_turns(edit rng, lane))
  }
}
