// Which of two ways a plan rounds an operator's weights.

internal type Rounding =
  // With no product, each term is rounded by itself, at every step. These are the bits of each
  // term's coefficient so far, kept so that planning gets no slower with each call of `scaled`.
  | by_term(coefficients: List<u64>)
  // A product's terms can be huge and mostly cancel, so only its final weights are rounded.
  | once

internal fn Rounding.plus(self, other: Rounding) -> Rounding {
  if self is :by_term(own) and other is :by_term(theirs) { :by_term(own + theirs) } else { :once }
}

internal fn Rounding.scaled(self, by: F64) -> Rounding {
  match self {
    :by_term(coefficients) =>
      :by_term(coefficients.map(bits => product(F64.from_bits(bits), by).bits()))
    :once => :once
  }
}

// Multiplies two coefficients. An underflow would pass for a true 0, or hide its lost digits if it
// were scaled up again. So it gives NaN, which a plan refuses as it does an overflow's infinity.
fn product(one: F64, other: F64) -> F64 {
  underflows = one != 0.0 and other != 0.0 and (one * other).abs() < F64.smallest_normal()
  if underflows { F64.nan() } else { one * other }
}
