// Shows that exact weights have to be Lagrange's. So if one of those overflows, no stencil fits.

part of lagrange

// Exact taps differentiate the product for `own`, which is 0 at every other tap.
pub proof fn no_others_are_exact(taps: [Tap], derivative: Int, offsets: [Int], at: Int) {
  require 0 <= at < taps.size, 0 <= derivative < taps.size, offsets.size == taps.size
  require every n, tap in taps {
    tap.offset == offsets[n] and (n == at or tap.offset != offsets[at])
  }

  require every power in 0..taps.size { is_exact_for(taps, derivative, power) }

  claim is_weight(taps[at].weight, derivative, offsets, offsets[at])

  (own, weight) = (offsets[at], taps[at].weight)
  product = expanded(offsets, own, offsets.size)
  prove every tap in taps {
    value_at(product, tap.offset) == product_at(offsets, own, tap.offset)
  } by {
    expanding_keeps_value(offsets, own, offsets.size, tap.offset)
  }

  prove every n in 0..taps.size { n == at or value_at(product, taps[n].offset) == 0 } by {
    other_offsets_are_roots(offsets, own, n)
  }

  only_one_tap_counts(taps, product, at)
  polynomials.exact_powers_add_up(taps, derivative, product)
  top = factorial(derivative) * coefficient(offsets, own, derivative)
  cancels(
    common_denominator(taps),
    weight.numerator * product_at(offsets, own, own),
    weight.denominator * top,
  )
}

proof fn cancels(factor: Int, left: Int, right: Int) {
  require factor > 0, factor * left == factor * right

  claim left == right
}

// The product's first `size` coefficients.
spec fn expanded(offsets: [Int], own: Int, size: Int) -> [Int] {
  claim result.size == max(size, 0)
  claim every power in 0..size { result[power] == coefficient(offsets, own, power) }

  if size <= 0 {
    []
  } else {
    expanded(offsets, own, size - 1) + [coefficient(offsets, own, size - 1)]
  }
}

proof fn expanding_keeps_value(offsets: [Int], own: Int, size: Int, x: Int) {
  require size > offsets.size - offsets.count_of(own)
  decreases offsets.size

  claim value_at(expanded(offsets, own, size), x) == product_at(offsets, own, x)

  last_factor_splits_off(offsets, own, size, x)
  if offsets.last() is some(other) {
    expanding_keeps_value(offsets[..offsets.size - 1], own, size, x)
    if other != own {
      expanding_keeps_value(offsets[..offsets.size - 1], own, size - 1, x)
    }
  }
}

proof fn last_factor_splits_off(offsets: [Int], own: Int, size: Int, x: Int) {
  require size >= 0
  decreases size

  spec rest = offsets[..max(0, offsets.size - 1)]
  spec whole = value_at(expanded(offsets, own, size), x)
  spec without = value_at(expanded(rest, own, size), x)
  claim if offsets.is_empty() { whole == min(size, 1) }
  claim if offsets.last() == own { whole == without }
  claim if offsets.last() is some(other) and other != own {
    whole == x * value_at(expanded(rest, own, size - 1), x) - other * without
  }

  if size > 0 {
    last_factor_splits_off(offsets, own, size - 1, x)
    last_power_splits_off(offsets, own, size, x)
  }
}

proof fn last_power_splits_off(offsets: [Int], own: Int, size: Int, x: Int) {
  claim value_at(expanded(offsets, own, size), x)
    == value_at(expanded(offsets, own, size - 1), x)
      + coefficient(offsets, own, size - 1) * big.power(x, size - 1)
}

proof fn other_offsets_are_roots(offsets: [Int], own: Int, at: Int) {
  require 0 <= at < offsets.size

  claim offsets[at] == own or product_at(offsets, own, offsets[at]) == 0

  if at < offsets.size - 1 {
    other_offsets_are_roots(offsets[..offsets.size - 1], own, at)
  }
}

proof fn only_one_tap_counts(taps: [Tap], polynomial: [Int], at: Int) {
  require at >= 0, every n, tap in taps { n == at or value_at(polynomial, tap.offset) == 0 }

  claim if at >= taps.size { estimate(taps, polynomial) == 0 }
  claim if taps.get(at) is some(tap) {
    estimate(taps, polynomial) * tap.weight.denominator
      == value_at(polynomial, tap.offset) * tap.weight.numerator * common_denominator(taps)
  }

  if taps.size > 0 { only_one_tap_counts(taps[..taps.size - 1], polynomial, at) }
}
