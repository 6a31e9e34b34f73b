// Deals the cars of a lane whose turn i has the share shares[i] and leads to lane i.
fn headings_of(shares: [u32], cars: Size) -> List<u32> {
  var plan = Plan.new()
  hub = plan.add_junction()
  lanes = shares.map(_ => plan.add_lane(hub, hub, 1))
  for i, share in shares { plan.add_turn(lanes[0], lanes[i], share) }
  for lane in lanes[1..] { plan.add_exit(lane) }

  var turns = Turns.new(plan), headings = List<u32>()
  for _ in 0..cars {
    headings.push(turns.heading(0))
    turns.deal(LaneSet { words: [1] }, proof_only(lanes.size))
  }

  headings
}

test "small shares are spread among large ones" {
  expect headings_of([5, 1, 1], 7) == [0, 0, 1, 0, 2, 0, 0]
}

test "the largest shares are dealt fairly" {
  expect headings_of([u32.max_value(), u32.max_value(), 1], 4) == [0, 1, 0, 1]
}

type Share = u32 where 1 <= it <= 20
type Shares = List<Share> where 1 <= it.size <= 6

test "any run of as many cars as the shares add up to has exactly those shares" (shares: Shares) {
  total = shares.sum(share => Int(share))
  headings = headings_of(shares.map(share => u32(share)), 2 * total)
  for start in 0..=total {
    for turn, share in shares {
      expect headings[start..start + total].count(heading => heading == u32(turn)) == share
    }
  }
}

type NarrowShare = u8 where it > 0
type NarrowShares = List<NarrowShare> where 1 <= it.size <= 4

test "a narrow lane is dealt as a wide one with the same proportions is" (shares: NarrowShares) {
  cars = shares.sum(share => Int(share)) + 5
  expect headings_of(shares.map(share => u32(share)), cars)
    == headings_of(shares.map(share => 256 * u32(share)), cars)
}

test "the largest narrow shares keep their credits in range" {
  shares = List.filled_by(4, _ => each(u32(1), 254, 255))
  expect headings_of(shares, 1025) == headings_of(shares.map(share => 256 * share), 1025)
}
