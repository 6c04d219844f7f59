// Exact fractions, which are how weights are handed to callers.

import big { Integer }

pub type Fraction { pub readonly numerator: Int, pub readonly denominator: Int }
  where denominator > 0

Fraction is Equal

pub Fraction is Shown {
  fn text(self) -> Text {
    if @denominator == 1 { "{@numerator}" } else { "{@numerator}/{@denominator}" }
  }
}

internal fn one() -> Fraction { Fraction { numerator: 1, denominator: 1 } }

// Returns top / bottom in lowest terms, or none if a part doesn't fit in an Int even then.
internal fn reduce(top: Integer, bottom: Integer) -> Fraction? {
  require not bottom.is_zero()

  // Dividing by a factor with the sign of `bottom` leaves the denominator positive.
  factor = Integer.from_sign_and_magnitude(bottom.negative, top.magnitude.gcd(bottom.magnitude))
  Fraction {
    numerator: try quotient(top, factor).to_int(),
    denominator: try quotient(bottom, factor).to_int(),
  }
}

fn quotient(number: Integer, factor: Integer) -> Integer {
  (number.div_rem_truncated(factor) else panic("a common factor isn't 0")).quotient
}

// Returns the nearest F64. Converting each part first would round three times.
pub fn Fraction.to_float(self) -> F64 {
  Integer.from_int(@numerator).divide_to_float(Integer.from_int(@denominator))
    else panic("a ratio of two Ints is finite")
}
