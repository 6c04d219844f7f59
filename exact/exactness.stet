// Says what it means for weights to be exact, and finds the degree up to which they are. This
// shares nothing with the code that works the weights out.

import big { Integer }
import ./fraction { Fraction }

// One point of a stencil: how many grid steps away it is, and its weight at a spacing of 1.
pub data Tap { offset: Int, weight: Fraction }

// Claims have only integers, so each weighted sum here is multiplied by this number.
pub spec fn common_denominator(taps: [Tap]) -> Int {
  claim result > 0

  last = taps.last() else return 1
  common_denominator(taps[..taps.size - 1]) * last.weight.denominator
}

pub spec fn factorial(n: Int) -> Int {
  if n <= 0 { 1 } else { n * factorial(n - 1) }
}

// The sum of weight * offset^power, times the common denominator.
pub spec fn moment(taps: [Tap], power: Int) -> Int {
  last = taps.last() else return 0
  rest = taps[..taps.size - 1]
  moment(rest, power) * last.weight.denominator
    + big.power(last.offset, power) * last.weight.numerator * common_denominator(rest)
}

// Whether the taps give the true derivative of x^power at 0.
pub spec fn is_exact_for(taps: [Tap], derivative: Int, power: Int) -> Bool {
  moment(taps, power)
    == if power == derivative { common_denominator(taps) * factorial(derivative) } else { 0 }
}

// Counts the powers 1, x, x^2 and so on that the taps differentiate exactly, up to `limit` of them.
internal fn count_exact_powers(taps: [Tap], derivative: Size, limit: Size) -> Size {
  claim result <= limit
  claim every power in 0..result { is_exact_for(taps, derivative, power) }
  claim result == limit or not is_exact_for(taps, derivative, result)

  for power in 0..limit {
    if not gives_true_derivative(taps, derivative, power) { return power }
  }

  limit
}

fn gives_true_derivative(taps: [Tap], derivative: Size, power: Size) -> Bool {
  claim result == is_exact_for(taps, derivative, power)

  var sum = Integer.from_int(0), denominator = Integer.from_int(1)
  for at, tap in taps {
    invariant sum.value() == moment(taps[..at], power)
    invariant denominator.value() == common_denominator(taps[..at])

    term = Integer.from_int(tap.offset).pow(power).mul_int(tap.weight.numerator).mul(denominator)
    sum = sum.mul_int(tap.weight.denominator).add(term)
    denominator = denominator.mul_int(tap.weight.denominator)
  }

  if power != derivative { return sum.is_zero() }
  sum.sub(denominator.mul(big_factorial(derivative))).is_zero()
}

fn big_factorial(n: Size) -> Integer {
  claim result.value() == factorial(n)

  var product = Integer.from_int(1)
  for done in 0..n { product = product.mul_int(done + 1) }

  product
}
