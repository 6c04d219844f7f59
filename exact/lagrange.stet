// Works out a stencil's weights, by differentiating the polynomial that passes through its points.

import big { Integer }
import ./fraction { Fraction }

// Returns the weight of the point at offset `own`, or none if it overflows. That's the derivative
// at 0 of the polynomial that is 1 at `own` and 0 at the other offsets, which is the product of
// (x - other) / (own - other).
internal fn weight(derivative: Size, offsets: [Int], own: Int) -> Fraction? {
  // The product of the numerators so far, lowest power first. Higher powers never affect these.
  var top = List.filled(derivative + 1, Integer.from_int(0))
  top[0] = Integer.from_int(1)
  var bottom = Integer.from_int(1)
  for other in offsets {
    if other == own { continue }
    for power in reverse 1..top.size { top[power] = top[power - 1].sub(top[power].mul_int(other)) }
    top[0] = top[0].mul_int(other).neg()
    bottom = bottom.mul(Integer.from_int(own).sub_int(other))
  }

  // Differentiating x^n n times multiplies it by n!.
  var scaled = top[derivative]
  for factor in 2..=derivative { scaled = scaled.mul_int(factor) }
  fraction.reduce(scaled, bottom)
}
