// Times a step in a city of a million cars whose lanes have all had new shares, and in a twin whose
// lanes haven't.
import random { Rng }
import traffic { Town, Turn }
import ./city { lane_from, neighbor }
import ./timing { median, time }

data Failed { reason: Text }

fn main() {
  var town = city.new(), rng = random.new(4)

  // This changes some lanes' destinations, so that the changes after it needn't.
  give_shares(edit town, edit rng)
  var twin = copy town, changes = List<Duration>()
  for _ in 0..5 {
    changes.push(time(() => give_shares(edit town, edit rng)))
    town.step()
    twin.step()
  }

  // The two take turns, so that whatever else the machine is doing slows both.
  var changed = List<Duration>(), unchanged = List<Duration>()
  for _ in 0..20 {
    for _ in 0..20 { changed.push(time(() => town.step())) }
    for _ in 0..20 { unchanged.push(time(() => twin.step())) }
  }

  Console.print("new shares for all {town.lane_count()} lanes: median {median(changes)}")
  Console.print("a step: median {median(changed)}, and {median(unchanged)} without them")
  if median(changed) > median(unchanged) * 3 / 2 {
    fail Failed { reason: "the new shares slowed a step" }
  }
}

fn give_shares(edit town: Town, edit rng: Rng) {
  var change = town.new_change()
  for from in 0..city.side * city.side {
    for direction in 0..4 {
      to = neighbor(from, direction)
      var turns: List<Turn> = [
        :into(lane_from(to, direction), u32(rng.between(200, 255))),
        :into(lane_from(to, direction + 1), u32(rng.between(60, 120))),
        :into(lane_from(to, direction + 3), u32(rng.between(40, 100))),
      ]

      if from % 10 == 0 { turns.push(:exit(u32(rng.between(1, 80)))) }
      change.set_turns(lane_from(from, direction), turns)
    }
  }

  town.apply(change)
}
