// Exact sums of rates, for the tests to hold an entrance against.
import big { Integer }

pub type Fraction { numerator: Integer, denominator: Integer }

pub fn Fraction.zero() -> Fraction {
  Fraction { numerator: Integer.from_int(0), denominator: Integer.from_int(1) }
}

pub fn Fraction.plus(self, cars: Int, ticks: Int) -> Fraction {
  // The denominator only grows for ticks that don't already divide it.
  division = divide(@denominator, Integer.from_int(ticks))
  if division.remainder.is_zero() {
    return Fraction { ..self, numerator: @numerator.add(division.quotient.mul_int(cars)) }
  }

  Fraction {
    numerator: @numerator.mul_int(ticks).add(@denominator.mul_int(cars)),
    denominator: @denominator.mul_int(ticks),
  }
}

pub fn Fraction.floor(self) -> Int {
  divide(@numerator, @denominator).quotient.to_int() else panic("a test's totals fit in an Int")
}

fn divide(dividend: Integer, divisor: Integer) -> big.Division {
  dividend.div_rem_floor(divisor) else panic("a rate has at least one tick")
}
