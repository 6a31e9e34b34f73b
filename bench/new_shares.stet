// Times a step in a city of a million cars whose lanes have all had new shares, and in a twin whose
// lanes haven't.
import random { Rng }
import traffic { Town, Turn }
import ./checks { check_against_twin }
import ./city { lane_from, neighbor }
import ./timing { median, time }

fn main() {
  var town = city.new(), rng = random.new(4)

  // This changes some lanes' destinations, so that the changes after it needn't.
  give_shares(edit town, edit rng)
  var twin = copy town, changes = List<Duration>()
  for _ in 0..5 {
    changes.push(time(() => give_shares(edit town, edit rng)))
    town.step()
    twin.step()
  }

  Console.print("new shares for all {town.lane_count()} lanes: median {median(changes)}")
  check_against_twin("the new shares", edit town, edit twin, rounds: 20)
}

fn give_shares(edit town: Town, edit rng: Rng) {
  var change = town.new_change()
  for from in 0..city.side * city.side {
    for direction in 0..4 {
      to = neighbor(from, direction)
      var turns: List<Turn> = [
        :into(lane_from(to, direction), u32(rng.between(200, 255))),
        :into(lane_from(to, direction + 1), u32(rng.between(60, 120))),
        :into(lane_from(to, direction + 3), u32(rng.between(40, 100))),
      ]

      if from % 10 == 0 { turns.push(:exit(u32(rng.between(1, 80)))) }
      change.set_turns(lane_from(from, direction), turns)
    }
  }

  town.apply(change)
}
