// Works out a stencil's weights, by differentiating the polynomial that passes through its points.

part lemmas/only_weights

import big { Integer }
import ./exactness { Tap, common_denominator, factorial, is_exact_for }
import ./fraction { Fraction }
import ./polynomials { estimate, value_at }

// The product of x - other, over all the offsets but `own`.
spec fn product_at(offsets: [Int], own: Int, x: Int) -> Int {
  other = offsets.last() else return 1
  rest = product_at(offsets[..offsets.size - 1], own, x)
  if other == own { rest } else { rest * (x - other) }
}

// The coefficient of x^power in that product.
spec fn coefficient(offsets: [Int], own: Int, power: Int) -> Int {
  claim if power < 0 { result == 0 }

  other = offsets.last() else return if power == 0 { 1 } else { 0 }
  rest = offsets[..offsets.size - 1]
  if other == own { return coefficient(rest, own, power) }
  coefficient(rest, own, power - 1) - coefficient(rest, own, power) * other
}

// `no_others_are_exact` shows that this is the right formula.
pub spec fn is_weight(found: Fraction, derivative: Int, offsets: [Int], own: Int) -> Bool {
  found.is_ratio(
    factorial(derivative) * coefficient(offsets, own, derivative),
    product_at(offsets, own, own),
  )
}

// Returns the weight of the point at offset `own`, or none if it overflows. That's the derivative
// at 0 of the polynomial that is 1 at `own` and 0 at the other offsets, which is the product of
// (x - other) / (own - other).
internal fn weight(derivative: Size, offsets: [Int], own: Int) -> Fraction? {
  claim if result is some(found) { is_weight(found, derivative, offsets, own) }
  claim every other: Fraction {
    if is_weight(other, derivative, offsets, own) { result is not none }
  }

  // The product of the numerators so far, lowest power first. Higher powers never affect these.
  var top = List.filled(derivative + 1, Integer.from_int(0))
  top[0] = Integer.from_int(1)
  var bottom = Integer.from_int(1)
  for at, other in offsets {
    invariant top.size == derivative + 1 and bottom.value() == product_at(offsets[..at], own, own)
    invariant every n in 0..top.size { top[n].value() == coefficient(offsets[..at], own, n) }

    if other == own { continue }
    for power in reverse 1..top.size {
      invariant every n in 0..power { top[n].value() == coefficient(offsets[..at], own, n) }
      invariant every n in power..top.size {
        top[n].value() == coefficient(offsets[..at + 1], own, n)
      }

      top[power] = top[power - 1].sub(top[power].mul_int(other))
    }

    top[0] = top[0].mul_int(other).neg()
    bottom = bottom.mul(Integer.from_int(own).sub_int(other))
  }

  // Differentiating x^n n times multiplies it by n!.
  var scaled = top[derivative]
  for done in 0..derivative {
    invariant scaled.value() == factorial(done) * coefficient(offsets, own, derivative)

    scaled = scaled.mul_int(done + 1)
  }

  fraction.reduce(scaled, bottom)
}
