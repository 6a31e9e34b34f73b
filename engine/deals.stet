// One lane's deal, and what becomes of it when the lane is given other turns.
//
// A car is dealt its turn in advance, as soon as the one before it has gone. So a lane's debts
// always count its front car, or the next to come if it's empty. They're kept in four places:
//
// - Its turns' credits have each debt in parts of a car, of which there are as many as the shares
//   add up to. That's all of it until the proportions change, and it's all that a step works on.
// - `Carry.rests` has what the credits leave out, since new shares seldom make a debt a whole
//   number of parts. A debt is its credit plus its rest, and debts.stet converts between them.
// - `Carry.before_front` has the debts without the front car. Those are needed if new shares find
//   the lane empty, since that car is then dealt again. They can usually be worked out by undoing
//   the last deal, so they're only stored for a car that the present shares didn't deal.
// - `Carries.undealt` says whether `before_front` still holds. It stops holding when the lane deals
//   another car, and a step clears those bits 64 at a time, so that it needn't visit the carries.
//
// New shares for the same destinations keep the debts, and other destinations start afresh.
part of turns

// `to` is out_of_town for an exit.
pub data Turn { to: u32, share: Size }

// Its lists follow the lane's destinations, and are in the grains of debts.stet.
type Carry { rests: Rests, before_front: List<Int>? = none }

// The carries of a district's lanes. Few lanes have one.
type Carries {
  by_lane: Map<Size, Carry> = Map(),
  // The lanes that haven't dealt a car since their carries were set.
  undealt: [u64; district_blocks] = [0; district_blocks],
}

fn Carries.get(self, lane: Size) -> Carry? {
  carry = try @by_lane.get(lane)
  if has_bit(@undealt[lane / 64], lane % 64) { carry } else { Carry { rests: carry.rests } }
}

fn Carries.set(edit self, lane: Size, carry: Carry?) {
  if carry is some(own) { @by_lane[lane] = own } else { _ = @by_lane.swap_remove(lane) }
  @undealt[lane / 64] |= u64(1) << (lane % 64)
}

inline fn Carries.note_dealt(edit self, lanes: [u64]) {
  if @by_lane.is_empty() { return }
  for block, word in lanes { @undealt[block] &= ~word }
}

// One lane's turns, and where its deal has got to. A new or removed lane has no turns.
pub type Deal {
  turns: List<WideTurn> = [],
  pub readonly heading: u32 = out_of_town,
  carry: Carry? = none,
} where heading == out_of_town or turns.any(turn => turn.to == heading)

// Deals the first car, as a new town does.
pub fn Deal.new(turns: [Turn]) -> Deal {
  if turns.is_empty() { return Deal {} }
  var dealt = without_credit(turns)
  heading = deal_wide(edit dealt)
  Deal { turns: dealt, heading }
}

fn without_credit(turns: [Turn]) -> List<WideTurn> {
  turns.map(turn => WideTurn { to: turn.to, share: turn.share })
}

pub fn Deal.list(self) -> List<Turn> {
  claim @heading == out_of_town or result.any(turn => turn.to == @heading)

  @turns.map(turn => Turn { to: turn.to, share: turn.share })
}

// The deal of a lane that's been given these turns in place of its own. If they lead to the same
// places, each is still owed what it was.
pub fn Deal.with_turns(self, turns: [Turn], has_car: Bool) -> Deal {
  claim if has_car and turns.any(turn => turn.to == @heading) { result.heading == @heading }

  (had, given) = (proportions(@list()), proportions(turns))
  if given == had { return self }
  has_same_places = given.size == had.size and given.all((to, _) => had.has(to))
  if has_same_places { @with_shares(given, has_car) } else { @afresh(turns, has_car) }
}

// The same for a lane that's been cut short. It carries on only if it has the same turns in the
// same proportions, and otherwise what was owed at the old stop line is forgotten.
pub fn Deal.with_turns_at_new_line(self, turns: [Turn], has_car: Bool) -> Deal {
  if proportions(turns) == proportions(@list()) { self } else { @afresh(turns, has_car) }
}

// Nothing is owed, even for a front car that keeps its turn.
fn Deal.afresh(self, turns: [Turn], has_car: Bool) -> Deal {
  claim if has_car and turns.any(turn => turn.to == @heading) { result.heading == @heading }

  keeps_heading = has_car and turns.any(turn => turn.to == @heading)
  if not keeps_heading { return Deal.new(turns) }
  places = proportions(turns).size
  carry = Carry { rests: Rests.none_for(places), before_front: List.filled(places, 0) }
  Deal { turns: without_credit(turns), heading: @heading, carry }
}

// Gives each of the lane's destinations another share. The next car has been dealt already, so if
// it hasn't come yet, it's taken back and dealt by these.
fn Deal.with_shares(self, shares: Map<u32, Int>, has_car: Bool) -> Deal {
  claim if has_car { result.heading == @heading }

  var turns = merged(@turns)
  total = turns.sum(turn => turn.share)
  carry = @carry else Carry { rests: Rests.none_for(turns.size) }
  owed = carry.rests.debts_with(turns.map(turn => turn.credit), total)
  before_front = carry.before_front else carry.rests.debts_with(
    turns.map(turn => turn.credit - turn.share + if turn.to == @heading { total } else { 0 }),
    total,
  )

  (credits, rests) = debts.divide(if has_car { owed } else { before_front }, shares.values().sum())
  for index, edit turn in turns {
    (turn.share, turn.credit) = (shares[turn.to], credits[index])
  }

  if has_car {
    return Deal { turns, heading: @heading, carry: Carry { rests, before_front } }
  }

  heading = deal_wide(edit turns)
  Deal { turns, heading, carry: Carry { rests } }
}

// One turn for each place that these lead to, with all of their shares and credits.
fn merged(turns: [WideTurn]) -> List<WideTurn> {
  var places = Map<u32, WideTurn>()
  for turn in turns {
    edit place = places.get_or_insert(turn.to, WideTurn { to: turn.to })
    place.share += turn.share
    place.credit += turn.credit
  }

  places.values()
}

// The share of each place that the turns lead to, in lowest terms.
fn proportions(turns: [Turn]) -> Map<u32, Int> {
  var shares = Map<u32, Int>(), divisor = 0
  for turn in turns { shares.get_or_insert(turn.to, 0) += turn.share }
  for _, share in shares { divisor = divisor.gcd(share) }
  for _, edit share in shares { share /= divisor }
  shares
}
