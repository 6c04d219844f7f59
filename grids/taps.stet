// A stencil's taps, as a plan works with them: exact and of any size, or rounded to F64s.

import big { Integer }
import ../exact/stencils { Stencil }

// Its weight is its numerator over a denominator that it shares with the taps around it.
internal data ExactTap { offset: i128, numerator: Integer }

// A real point whose exact weight isn't 0, and the nearest F64 to that weight.
internal data RoundedTap { offset: Int, weight: F64 }

// The real points that one point reads along an axis, and their exact weights at a spacing of 1.
internal data PointStencil { derivative: Size, taps: List<ExactTap>, denominator: Integer }

// This finds the least denominator, since a product's every sum would carry a longer one.
internal fn PointStencil.of(stencil: Stencil) -> PointStencil {
  bottoms = stencil.taps.map(tap => Integer.from_int(tap.weight.denominator))
  var denominator = Integer.from_int(1)
  for bottom in bottoms { denominator = common_multiple(denominator, bottom) }

  taps = List.filled_by(stencil.taps.size, at => ExactTap {
    offset: stencil.taps[at].offset,
    numerator: exact_quotient(denominator, bottoms[at]).mul_int(stencil.taps[at].weight.numerator),
  })

  PointStencil { derivative: stencil.derivative, taps, denominator }
}

internal fn PointStencil.rounded_taps(self) -> List<RoundedTap> {
  @taps.filter_map(tap => {
    if tap.numerator.is_zero() { return none }
    RoundedTap { offset: Int(tap.offset), weight: rounded(tap.numerator, @denominator) }
  })
}

// Returns the nearest F64 to a weight. A long product's may be infinite, which a plan refuses.
internal fn rounded(numerator: Integer, denominator: Integer) -> F64 {
  numerator.divide_to_float(denominator) else F64(numerator.sign()) * F64.infinity()
}

// Both have to be positive.
internal fn common_multiple(one: Integer, other: Integer) -> Integer {
  exact_quotient(one, one.magnitude.gcd(other.magnitude).to_integer()).mul(other)
}

internal fn exact_quotient(number: Integer, factor: Integer) -> Integer {
  division = number.div_rem_floor(factor) else panic("a denominator isn't 0")
  if not division.remainder.is_zero() { panic("a denominator divides its multiples") }
  division.quotient
}
