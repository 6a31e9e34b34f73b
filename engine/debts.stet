// What a lane owes each of its destinations, kept through changes to their shares.
//
// A deal's credits count what's owed in parts of a car, of which there are as many as its shares
// add up to. Other shares make other parts, so a debt is carried from one deal to the next in
// grains. The new deal is given the whole credits in it, and the rest is put by until the next
// change.

// A change rounds twice, and two grains are less than a billionth of a car.
const grains_per_car = 1 << 32

// The grains that a deal's credits leave out, for each destination.
pub type Rests { grains: List<Int> }

pub fn Rests.none_for(destinations: Size) -> Rests {
  Rests { grains: List.filled(destinations, 0) }
}

// Divides debts into the credits of a deal whose shares add up to `total`, and what's left.
pub fn divide(debts: [Int], total: Int) -> (List<Int>, Rests) {
  // No grain is lost.
  claim if result.1.debts_with(result.0, total) returns whole { whole == debts }

  credits = rescale(debts, from: grains_per_car, to: total)
  covered = rescale(credits, from: total, to: grains_per_car)
  (credits, Rests { grains: List.filled_by(debts.size, i => debts[i] - covered[i]) })
}

// The debts that these make up with a deal's credits.
pub fn Rests.debts_with(self, credits: [Int], total: Int) -> List<Int> {
  covered = rescale(credits, from: total, to: grains_per_car)
  List.filled_by(credits.size, i => covered[i] + @grains[i])
}

// Takes amounts that are in units of which `from` make a car, and returns them in units of which
// `to` do. It rounds their running totals, so that amounts that add up to 0 still do.
fn rescale(amounts: [Int], from: Int, to: Int) -> List<Int> {
  require from > 0
  claim result.size == amounts.size and (amounts.sum() != 0 or result.sum() == 0)

  // Each is off by less than one of the new units.
  claim every i, amount in amounts { -from < result[i] * from - amount * to < from }

  var rescaled = List<Int>(), total: i128 = 0, rounded: i128 = 0
  for index, amount in amounts {
    invariant total == amounts[..index].sum()
      and rounded == rescaled.sum()
      and rescaled.size == index
    invariant 0 <= total * to - rounded * from < from

    total += amount
    next = (total * to).floor_div(from)
    rescaled.push(Int(next - rounded))
    rounded = next
  }

  rescaled
}
