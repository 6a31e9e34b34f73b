// Why an entrance's cars stay near the exact sum of its rates, however often those change.
part of entrances

// The grains in all the cars that have come, and in the part of the next.
spec fn total_grains(cars: Int, ticks: Int, credit: Int, grains: Int) -> Int {
  (cars * ticks + credit) * grains_per_credit + grains
}

// How many grains a total is above the sum of the rates, times the sum's denominator.
spec fn History.excess(self, total: Int, ticks: Int) -> Int {
  total * @denominator - @numerator * ticks * grains_per_credit
}

// The sum is short of the total's next grain, and each change has added at most a grain of the
// largest size, which is `ticks` of these.
spec fn History.is_near(self, total: Int, ticks: Int) -> Bool {
  @denominator > 0
    and @changes >= 0
    and -@denominator < @excess(total, ticks) <= @changes * @denominator * ticks
}

spec fn Entrance.total(self) -> Int {
  total_grains(@history.admitted + @waiting, @ticks, @credit, @grains)
}

proof fn near_is_rounded(history: History, cars: Int, ticks: Int, credit: Int, grains: Int) {
  require 0 <= credit < ticks, 0 <= grains < grains_per_credit
  require history.is_near(total_grains(cars, ticks, credit, grains), ticks)
  claim history.is_rounded_to(cars)
}

proof fn sum_stays_near(history: History, total: Int, steps: Int, cars: Int, ticks: Int) {
  spec later = history.after_steps(steps, cars, ticks)
  spec later_total = total + steps * cars * grains_per_credit

  require ticks > 0, history.is_near(total, ticks)

  claim later.is_near(later_total, ticks)

  // Steps add the same to both, so only the denominator changes.
  prove later.excess(later_total, ticks) == history.excess(total, ticks) * ticks
}

proof fn steps_stay_near(before: Entrance, steps: Int, waiting: Int, credit: Int) {
  spec history = before.history.after_steps(steps, before.cars, before.ticks)
  spec cars = history.admitted + waiting
  spec total = total_grains(cars, before.ticks, credit, before.grains)

  require 0 <= credit < before.ticks
  require (waiting - before.waiting) * before.ticks + credit == before.credit + steps * before.cars

  claim history.is_near(total, before.ticks) and history.is_rounded_to(cars)

  sum_stays_near(before.history, before.total(), steps, before.cars, before.ticks)
  near_is_rounded(history, cars, before.ticks, credit, before.grains)
}

proof fn rescaling_stays_near(
  history: History,
  total: Int,
  ticks: Int,
  new_total: Int,
  new_ticks: Int,
) {
  spec (excess, new_excess) = (history.excess(total, ticks), history.excess(new_total, new_ticks))
  spec denominator = history.denominator
  spec allowance = history.changes * denominator

  require ticks > 0, new_ticks > 0, history.is_near(total, ticks)
  require new_total * ticks < (total + 1) * new_ticks <= (new_total + 1) * ticks

  claim History { ..history, changes: history.changes + 1 }.is_near(new_total, new_ticks)

  // The next grain is no lower than it was.
  prove new_excess > -denominator by {
    prove (new_excess + denominator) * ticks >= (excess + denominator) * new_ticks
  }

  // The total has risen by less than one of the old grains.
  prove new_excess <= (allowance + denominator) * new_ticks by {
    mul_monotonic(excess + denominator, (allowance + denominator) * ticks, new_ticks)
  }
}

proof fn change_stays_near(before: Entrance, ticks: Int, credit: Int, grains: Int) {
  spec history = History { ..before.history, changes: before.history.changes + 1 }
  spec cars = history.admitted + before.waiting
  spec next_grain = before.credit * grains_per_credit + before.grains + 1

  require 0 <= credit < ticks, 0 <= grains < grains_per_credit
  require credit * grains_per_credit + grains == (next_grain * ticks - 1) / before.ticks

  claim history.is_near(total_grains(cars, ticks, credit, grains), ticks)
  claim history.is_rounded_to(cars)

  rescaling_stays_near(
    before.history,
    before.total(),
    before.ticks,
    total_grains(cars, ticks, credit, grains),
    ticks,
  )
}
