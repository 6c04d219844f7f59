// Shows that Euclid's algorithm leaves a fraction's parts as small as they can be.

part of fraction

// A fraction with its common factor taken out. No other is left, since `u` times its top and `v`
// times its bottom add up to 1.
spec data LowestTerms { factor: Int, top: Int, bottom: Int, u: Int, v: Int }

spec fn LowestTerms.is_of(self, top: Int, bottom: Int) -> Bool {
  top == @top * @factor
    and bottom == @bottom * @factor
    and @u * @top + @v * @bottom == 1
    and (bottom == 0 or (@bottom > 0 and @factor != 0))
}

spec fn LowestTerms.is_within(self, other: Fraction) -> Bool {
  @bottom <= other.denominator and min(other.numerator, 0) <= @top <= max(other.numerator, 0)
}

spec fn lowest_terms(top: Int, bottom: Int) -> LowestTerms {
  decreases max(bottom, -bottom)

  claim if bottom > 0 {
    result.factor > 0
  } else if bottom < 0 {
    result.factor < 0
  } else {
    result.factor == top
  }

  claim result.is_of(top, bottom)

  if bottom == 0 {
    return LowestTerms { factor: top, top: 1, bottom: 0, u: 1, v: 0 }
  }

  times = top.floor_div(bottom)
  rest = lowest_terms(bottom, top.floor_mod(bottom))
  LowestTerms {
    factor: rest.factor,
    top: times * rest.top + rest.bottom,
    bottom: rest.top,
    u: rest.v,
    v: rest.u - times * rest.v,
  }
}

// Any other fraction with the same value is a multiple of the lowest terms.
proof fn nothing_is_lower(lowest: LowestTerms, top: Int, bottom: Int, other: Fraction) {
  require bottom != 0, lowest.is_of(top, bottom), other.is_ratio(top, bottom)

  claim lowest.is_within(other)

  (n, d) = (other.numerator, other.denominator)

  // `u` and `v` say which multiple it is.
  times = lowest.u * n + lowest.v * d
  prove n == times * lowest.top and d == times * lowest.bottom  // So `times` is at least 1.
}

spec fn is_quotient(number: Int, divisor: Int, found: Int) -> Bool {
  remainder = number - found * divisor
  0 <= remainder < divisor or divisor < remainder <= 0
}

proof fn divides_exactly(number: Int, divisor: Int, times: Int, found: Int) {
  require number == times * divisor, is_quotient(number, divisor, found)

  claim found == times
}

proof fn is_floor_mod(number: Int, divisor: Int, found: Int, remainder: Int) {
  require is_quotient(number, divisor, found), found * divisor + remainder == number

  claim found == number.floor_div(divisor) and remainder == number.floor_mod(divisor)
}
