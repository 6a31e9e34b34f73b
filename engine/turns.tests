import ../plan
import ../problem { JunctionId, LaneId }

// Deals the cars of a lane whose turn i has the share shares[i] and leads to lane i.
fn headings_of(shares: [u32], cars: Size) -> List<u32> {
  ways = List.filled_by(shares.size, i => plan.Turn { way: :into(LaneId(i)), share: shares[i] })
  var turns = Turns.new([Lane { from: JunctionId(0), to: JunctionId(0), cells: 1, turns: ways }])
  var headings = List<u32>()
  for _ in 0..cars {
    headings.push(turns.headings[0])
    turns.deal(0)
  }

  headings
}

test "small shares are spread among large ones" {
  expect headings_of([5, 1, 1], 7) == [0, 0, 1, 0, 2, 0, 0]
}

test "the largest shares are dealt fairly" {
  expect headings_of([u32.max_value(), u32.max_value(), 1], 4) == [0, 1, 0, 1]
}

type Share = u32 where 1 <= it <= 20
type Shares = List<Share> where 1 <= it.size <= 6

test "any run of as many cars as the shares add up to has exactly those shares" (shares: Shares) {
  total = shares.sum(share => Int(share))
  headings = headings_of(shares.map(share => u32(share)), 2 * total)
  for start in 0..=total {
    for turn, share in shares {
      expect headings[start..start + total].count(heading => heading == u32(turn)) == share
    }
  }
}
