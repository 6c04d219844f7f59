// Shows that a product has the lower of its two stencils' orders. It weighs (a + b)^p over each
// pair of offsets a and b. Multiplying that out, a factor at a time, leaves sums of a^i b^j, and up
// to the product's degree those are all 0 unless i and j are the two derivatives.

part of compound

spec fn on_power_in_turn(outer: [ExactTap], inner: [ExactTap], power: Int) -> Int {
  outer.sum(tap => tap.numerator.value() * on_power(inner, power, tap.offset))
}

// The weighted sum of b^j (a + b)^p, over the offsets b.
spec fn inner_sum(inner: [ExactTap], a: Int, j: Int, p: Int) -> Int {
  inner.sum(tap => tap.numerator.value() * big.power(tap.offset, j) * big.power(a + tap.offset, p))
}

// The weighted sum of a^i b^j (a + b)^p, over the pairs of offsets.
spec fn pair_sum(outer: [ExactTap], inner: [ExactTap], i: Int, j: Int, p: Int) -> Int {
  outer.sum(
    tap => tap.numerator.value() * big.power(tap.offset, i) * inner_sum(inner, tap.offset, j, p)
  )
}

// The coefficient of a^m b^n in (a + b)^(m + n).
spec fn ways(m: Int, n: Int) -> Int {
  decreases m + n

  if m < 0 or n < 0 { return 0 }
  if m + n == 0 { 1 } else { ways(m - 1, n) + ways(m, n - 1) }
}

proof fn product_is_exact(outer: Compound, inner: Compound, power: Int) {
  spec (m, n) = (outer.derivative, inner.derivative)

  require 0 <= power < m + n + min(outer.order(), inner.order())

  claim on_power_in_turn(outer.taps, inner.taps, power)
    == if power == m + n {
      outer.denominator.value() * inner.denominator.value() * factorial(m + n)
    } else {
      0
    }

  starts_as_a_pair_sum(outer.taps, inner.taps, power)
  multiplies_out(outer, inner, 0, 0, power)
  ways_by_factorials(m, n)
}

proof fn multiplies_out(outer: Compound, inner: Compound, i: Int, j: Int, p: Int) {
  spec (m, n) = (outer.derivative, inner.derivative)
  spec scale = on_power(outer.taps, m, 0) * on_power(inner.taps, n, 0)

  require i >= 0, j >= 0, p >= 0, i + j + p < m + n + min(outer.order(), inner.order())
  decreases p

  claim pair_sum(outer.taps, inner.taps, i, j, p)
    == if i + j + p == m + n { scale * ways(m - i, n - j) } else { 0 }

  if p == 0 {
    pair_sum_separates(outer.taps, inner.taps, i, j)
  } else {
    pair_sum_splits(outer.taps, inner.taps, i, j, p)
    multiplies_out(outer, inner, i + 1, j, p - 1)
    multiplies_out(outer, inner, i, j + 1, p - 1)
  }
}

proof fn starts_as_a_pair_sum(outer: [ExactTap], inner: [ExactTap], p: Int) {
  claim on_power_in_turn(outer, inner, p) == pair_sum(outer, inner, 0, 0, p)
}

proof fn pair_sum_separates(outer: [ExactTap], inner: [ExactTap], i: Int, j: Int) {
  claim pair_sum(outer, inner, i, j, 0) == on_power(outer, i, 0) * on_power(inner, j, 0)
}

proof fn pair_sum_splits(outer: [ExactTap], inner: [ExactTap], i: Int, j: Int, p: Int) {
  require i >= 0, j >= 0, p > 0

  claim pair_sum(outer, inner, i, j, p)
    == pair_sum(outer, inner, i + 1, j, p - 1) + pair_sum(outer, inner, i, j + 1, p - 1)

  if outer.last() is some(last) {
    pair_sum_splits(outer[..outer.size - 1], inner, i, j, p)
    inner_sum_splits(inner, last.offset, j, p)
  }
}

proof fn inner_sum_splits(inner: [ExactTap], a: Int, j: Int, p: Int) {
  require j >= 0, p > 0

  claim inner_sum(inner, a, j, p)
    == a * inner_sum(inner, a, j, p - 1) + inner_sum(inner, a, j + 1, p - 1)

  if inner.size > 0 { inner_sum_splits(inner[..inner.size - 1], a, j, p) }
}

proof fn ways_by_factorials(m: Int, n: Int) {
  require m >= 0, n >= 0
  decreases m + n

  claim ways(m, n) * factorial(m) * factorial(n) == factorial(m + n)

  if m > 0 { ways_by_factorials(m - 1, n) }
  if n > 0 { ways_by_factorials(m, n - 1) }
}
