// Deals the cars of a lane whose turn i has the share shares[i] and leads to lane i.
fn headings_of(shares: [u32], cars: Size) -> List<u32> {
  var plan = Plan.new()
  hub = plan.add_junction()
  lanes = shares.map(_ => plan.add_lane(hub, hub, 1))
  for i, share in shares { plan.add_turn(lanes[0], lanes[i], share) }
  for lane in lanes[1..] { plan.add_exit(lane) }

  var turns = Turns.new(plan), headings = List<u32>()
  for _ in 0..cars {
    headings.push(turns.heading(0))
    turns.deal(LaneSet { words: [1] }, proof_only(lanes.size))
  }

  headings
}

test "small shares are spread among large ones" {
  expect headings_of([5, 1, 1], 7) == [0, 0, 1, 0, 2, 0, 0]
}

test "the largest shares are dealt fairly" {
  expect headings_of([u32.max_value(), u32.max_value(), 1], 4) == [0, 1, 0, 1]
}

type Share = u32 where 1 <= it <= 20
type Shares = List<Share> where 1 <= it.size <= 6

test "any run of as many cars as the shares add up to has exactly those shares" (shares: Shares) {
  total = shares.sum(share => Int(share))
  headings = headings_of(shares.map(share => u32(share)), 2 * total)
  for start in 0..=total {
    for turn, share in shares {
      expect headings[start..start + total].count(heading => heading == u32(turn)) == share
    }
  }
}

type NarrowShare = u8 where it > 0
type NarrowShares = List<NarrowShare> where 1 <= it.size <= 4

test "a narrow lane is dealt as a wide one with the same proportions is" (shares: NarrowShares) {
  cars = shares.sum(share => Int(share)) + 5
  expect headings_of(shares.map(share => u32(share)), cars)
    == headings_of(shares.map(share => 256 * u32(share)), cars)
}

test "the largest narrow shares keep their credits in range" {
  shares = List.filled_by(4, _ => each(u32(1), 254, 255))
  expect headings_of(shares, 1025) == headings_of(shares.map(share => 256 * share), 1025)
}

// Lane i has shares[i % shares.size], and its turn j leads to lane j.
fn plan_of(shares: [List<u32>], lane_count: Size) -> Plan {
  var plan = Plan.new()
  hub = plan.add_junction()
  lanes = List.filled_by(lane_count, _ => plan.add_lane(hub, hub, 1))
  for i, lane in lanes {
    for j, share in shares[i % shares.size] { plan.add_turn(lane, lanes[j], share) }
  }

  plan
}

// Deals some cars in every lane, and returns each lane's headings.
fn Turns.deal_all(edit self, lane_count: Size, cars: Size) -> List<List<u32>> {
  var headings = List.filled(lane_count, List<u32>())
  for _ in 0..cars {
    for lane, edit own in headings { own.push(@heading(lane)) }
    @deal(LaneSet.of_all(lane_count), proof_only(lane_count))
  }

  headings
}

fn turns_of(shares: [u32]) -> List<Turn> {
  List.filled_by(shares.size, to => Turn { to: u32(to), share: shares[to] })
}

const mixed_shares: List<List<u32>> = [[1], [3, 1], [256, 300], [255, 1, 7, 90], [1, 2, 3, 4, 5]]

test "a lane's new deal is a new town's, and every other lane carries on" {
  (lane, shares) = (each(0, 2, 63, 64, 199), each(mixed_shares))
  var turns = Turns.new(plan_of(mixed_shares, 200))
  _ = turns.deal_all(200, cars: 7)
  var changed = copy turns
  changed.change(Map.of_pairs([(lane, Deal.new(turns_of(shares)))]), 200, proof_only(200))
  var expected = turns.deal_all(200, cars: 40)
  expected[lane] = headings_of(shares, 40)
  expect changed.deal_all(200, cars: 40) == expected
}

test "a new lane can take over another's deal where it had got to" {
  (count, source) = (each(63, 64, 65, 4095, 4096, 4097), each(0..5))
  var turns = Turns.new(plan_of(mixed_shares, count))
  _ = turns.deal_all(count, cars: 7)
  var changed = copy turns
  changed.change(Map.of_pairs([(count, turns.deal_of(source))]), count + 1, proof_only(count))
  expected = turns.deal_all(count, cars: 40)
  expect changed.deal_all(count + 1, cars: 40) == expected + [expected[source]]
}

test "the same turns in the same proportions leave a deal as it is" {
  deal = Deal.new(turns_of([6, 2]))
  (most, other) = (Turn { to: 0, share: u32.max_value() }, Turn { to: 1, share: u32.max_value() })
  same: List<List<Turn>> = [
    turns_of([3, 1]),
    turns_of([900, 300]).reversed(),
    [most, other, most, most],
  ]
  expect deal.with_turns(each(same), each(false, true)) == deal
}

test "a front car keeps its turn through other shares, if there is one and it's still offered" {
  deal = Deal.new(turns_of([6, 2]))
  expect deal.with_turns(turns_of([1, 3]), has_car: true).heading == 0
  expect deal.with_turns(turns_of([1, 3]), has_car: false).heading == 1
  expect deal.with_turns(turns_of([1, 3, 4])[1..], has_car: true).heading == 2
}
