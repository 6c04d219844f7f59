// Shows that weights which are exact for single powers of x are exact for their sums. A polynomial
// is its coefficients, lowest power first.

import big { power }
import ./exactness { Tap, common_denominator, factorial, is_exact_for, moment }

pub spec fn value_at(polynomial: [Int], x: Int) -> Int {
  highest = polynomial.last() else return 0
  value_at(polynomial[..polynomial.size - 1], x) + highest * power(x, polynomial.size - 1)
}

pub spec fn derivative_at_zero(polynomial: [Int], derivative: Int) -> Int {
  factorial(derivative) * (polynomial.get(derivative) else 0)
}

// The sum of weight * polynomial(offset), times the common denominator.
pub spec fn estimate(taps: [Tap], polynomial: [Int]) -> Int {
  last = taps.last() else return 0
  rest = taps[..taps.size - 1]
  estimate(rest, polynomial) * last.weight.denominator
    + value_at(polynomial, last.offset) * last.weight.numerator * common_denominator(rest)
}

pub proof fn exact_powers_add_up(taps: [Tap], derivative: Int, polynomial: [Int]) {
  require every exponent in 0..polynomial.size { is_exact_for(taps, derivative, exponent) }

  claim estimate(taps, polynomial)
    == common_denominator(taps) * derivative_at_zero(polynomial, derivative)

  if polynomial.is_empty() {
    zero_is_estimated_as_zero(taps, polynomial)
  } else {
    exact_powers_add_up(taps, derivative, polynomial[..polynomial.size - 1])
    highest_term_splits_off(taps, polynomial)
  }
}

proof fn zero_is_estimated_as_zero(taps: [Tap], polynomial: [Int]) {
  require polynomial.is_empty()

  claim estimate(taps, polynomial) == 0
}

proof fn highest_term_splits_off(taps: [Tap], polynomial: [Int]) {
  require polynomial.size > 0

  spec degree = polynomial.size - 1
  claim estimate(taps, polynomial)
    == estimate(taps, polynomial[..degree]) + polynomial[degree] * moment(taps, degree)

  if taps.size > 0 { highest_term_splits_off(taps[..taps.size - 1], polynomial) }
}
