import random
import ./tests/support/random_changes { change_roads }
import ./tests/support/random_towns { Shape, Twins }

// A game can't see where a car is heading, so this looks inside the town. It's none for an exit.
pub fn heading_of(town: Town, lane: LaneId) -> LaneId? {
  to = town.junctions.turns.heading(Int(lane))
  if to == plans.out_of_town { none } else { LaneId(Int(to)) }
}

test "no car is heading for a removed lane, and no turn leads into one" (seed: u64) {
  var rng = random.new(seed)
  var twins = Twins.new(edit rng, Shape { max_spares: 20, extreme_chance: 0.1 })
  for _ in 0..15 {
    _ = change_roads(edit twins, edit rng)
    twins.step()
    town = twins.town
    for lane in 0..town.lane_count() {
      deal = town.junctions.turns.deal_of(lane)
      for to in deal.list().map(turn => turn.to) + [deal.heading] {
        expect to == plans.out_of_town or not town.is_removed(LaneId(Int(to)))
      }
    }
  }
}
