// Exact fractions, which are how weights are handed to callers.

part lemmas/lowest_terms

import big { Integer }

pub type Fraction { pub readonly numerator: Int, pub readonly denominator: Int }
  where denominator > 0

Fraction is Equal

pub Fraction is Shown {
  fn text(self) -> Text {
    if @denominator == 1 { "{@numerator}" } else { "{@numerator}/{@denominator}" }
  }
}

internal fn whole(number: Int) -> Fraction { Fraction { numerator: number, denominator: 1 } }

pub spec fn Fraction.is_ratio(self, top: Int, bottom: Int) -> Bool {
  @numerator * bottom == @denominator * top
}

// Returns top / bottom in lowest terms, or none if a part doesn't fit in an Int even then.
internal fn reduce(top: Integer, bottom: Integer) -> Fraction? {
  require not bottom.is_zero()

  claim if result is some(found) { found.is_ratio(top.value(), bottom.value()) }

  // If any Fraction has this value, the result is the one with the least denominator.
  claim every other: Fraction {
    if other.is_ratio(top.value(), bottom.value()) {
      result is some(found) and found.denominator <= other.denominator
    }
  }

  spec lowest = lowest_terms(top.value(), bottom.value())
  prove every other: Fraction {
    if other.is_ratio(top.value(), bottom.value()) { lowest.is_within(other) }
  } by {
    nothing_is_lower(lowest, top.value(), bottom.value(), other)
  }

  factor = common_factor(top, bottom)
  (numerator, denominator) = (quotient(top, factor), quotient(bottom, factor))
  proof divides_exactly(top.value(), lowest.factor, lowest.top, numerator.value())
  proof divides_exactly(bottom.value(), lowest.factor, lowest.bottom, denominator.value())
  Fraction { numerator: try numerator.to_int(), denominator: try denominator.to_int() }
}

// Euclid's algorithm, since big's own `gcd` has no claims. The factor has the sign of `bottom`, so
// dividing by it leaves the denominator positive.
fn common_factor(top: Integer, bottom: Integer) -> Integer {
  spec factor = lowest_terms(top.value(), bottom.value()).factor
  claim result.value() == factor

  var number = copy top, divisor = copy bottom
  while number.div_rem_floor(divisor) is some(division) {
    invariant lowest_terms(number.value(), divisor.value()).factor == factor
    decreases divisor.magnitude.value()

    proof is_floor_mod(
      number.value(),
      divisor.value(),
      division.quotient.value(),
      division.remainder.value(),
    )
    (number, divisor) = (divisor, division.remainder)
  }

  number
}

fn quotient(number: Integer, factor: Integer) -> Integer {
  claim is_quotient(number.value(), factor.value(), result.value())

  (number.div_rem_floor(factor) else panic("a common factor isn't 0")).quotient
}

// Returns the nearest F64. Converting each part first would round three times.
pub fn Fraction.to_float(self) -> F64 {
  Integer.from_int(@numerator).divide_to_float(Integer.from_int(@denominator))
    else panic("a ratio of two Ints is finite")
}
