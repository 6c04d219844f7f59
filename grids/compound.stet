// All that one term of an operator does along one axis, as a single stencil. That's one of the
// caller's, or the product of several.

part lemmas/product_order

import big { Integer }
import ../exact/exactness { Tap, common_denominator, factorial, moment }
import ../exact/stencils { Stencil, StencilRefusal, boundary_version }
import ./ends { Ends, continued }
import ./taps { ExactTap }

// It's like a `Stencil`, but its numbers may be too long for one. Each weight is its tap's
// numerator over the one denominator.
internal type Compound {
  internal readonly derivative: Size,
  internal readonly degree: Int,
  internal readonly taps: List<ExactTap>,
  internal readonly denominator: Integer,
} where derivative <= degree < Int.max_value()
  claim @denominator.value() > 0
  claim are_exact(@taps, @derivative, @degree, @denominator.value() * factorial(@derivative))

Compound is Equal

// What the numerators give on x^power, at x = `place`.
pub spec fn on_power(taps: [ExactTap], power: Int, place: Int) -> Int {
  taps.sum(tap => tap.numerator.value() * big.power(place + tap.offset, power))
}

// Whether, at 0, they give `scale` on x^derivative, and 0 on each other power up to `degree`.
pub spec fn are_exact(taps: [ExactTap], derivative: Int, degree: Int, scale: Int) -> Bool {
  every power in 0..=degree {
    on_power(taps, power, 0) == if power == derivative { scale } else { 0 }
  }
}

// The sum of numerator * continued value.
pub spec fn applied(taps: [ExactTap], values: [Int], ends: Ends, index: Int) -> Int {
  taps.sum(tap => tap.numerator.value() * continued(values, ends, index + tap.offset))
}

// The sum of weight * continued value, times the common denominator.
pub spec fn continued_total(taps: [Tap], values: [Int], ends: Ends, index: Int) -> Int {
  last = taps.last() else return 0
  rest = taps[..taps.size - 1]
  continued_total(rest, values, ends, index) * last.weight.denominator
    + continued(values, ends, index + last.offset) * last.weight.numerator
      * common_denominator(rest)
}

// Whether it has the stencil's offsets and accuracy, and gives just what that does on any values.
pub spec fn Compound.is_just(self, stencil: Stencil) -> Bool {
  @derivative == stencil.derivative
    and @degree == stencil.degree
    and @taps.size == stencil.taps.size
    and (every at, tap in @taps { tap.offset == stencil.taps[at].offset })
    and @denominator.value() == common_denominator(stencil.taps)
    and every values: List<Int>, ends: Ends, index: Int {
      applied(@taps, values, ends, index) == continued_total(stencil.taps, values, ends, index)
    }
}

internal fn Compound.of(stencil: Stencil) -> Compound {
  claim result.is_just(stencil)

  var taps = List<ExactTap>(), denominator = Integer.from_int(1)
  for at, Tap { offset, weight } in stencil.taps {
    invariant denominator.value() == common_denominator(stencil.taps[..at])
    invariant every power: Int {
      on_power(taps, power, 0) == moment(stencil.taps[..at], power)
    }

    // The taps so far do what the stencil's first ones do.
    invariant every values: List<Int>, ends: Ends, index: Int {
      applied(taps, values, ends, index) == continued_total(stencil.taps[..at], values, ends, index)
    }

    taps = scaled(taps, weight.denominator)
    taps.push(ExactTap { offset, numerator: denominator.mul_int(weight.numerator) })
    denominator = denominator.mul_int(weight.denominator)
  }

  Compound { derivative: stencil.derivative, degree: stencil.degree, taps, denominator }
}

// Takes the value that's this many steps away.
internal fn Compound.shift(offset: i128) -> Compound {
  one = Integer.from_int(1)
  Compound {
    derivative: 0,
    degree: 0,
    taps: [ExactTap { offset, numerator: copy one }],
    denominator: one,
  }
}

fn scaled(taps: [ExactTap], by: Int) -> List<ExactTap> {
  claim every power: Int { on_power(result, power, 0) == on_power(taps, power, 0) * by }
  claim every values: List<Int>, ends: Ends, index: Int {
    applied(result, values, ends, index) == applied(taps, values, ends, index) * by
  }

  taps.map(tap => ExactTap { offset: tap.offset, numerator: tap.numerator.mul_int(by) })
}

// What `outer` gives on the results of `inner`, which it also takes past the ends.
pub spec fn applied_in_turn(
  outer: [ExactTap],
  inner: [ExactTap],
  values: [Int],
  ends: Ends,
  index: Int,
) -> Int {
  outer.sum(tap => tap.numerator.value() * applied(inner, values, ends, index + tap.offset))
}

pub spec fn has_offset(taps: [ExactTap], offset: Int) -> Bool {
  any tap in taps { tap.offset == offset }
}

pub spec fn are_rising(taps: [ExactTap]) -> Bool {
  every later in 0..taps.size {
    every earlier in 0..later { taps[earlier].offset < taps[later].offset }
  }
}

// Whether, on any values, it gives just what `inner` and then `outer` do, and reaches no farther.
pub spec fn Compound.is_product_of(self, outer: Compound, inner: Compound) -> Bool {
  @derivative == outer.derivative + inner.derivative
    and @order() == min(outer.order(), inner.order())
    and @denominator.value() == outer.denominator.value() * inner.denominator.value()
    and are_rising(@taps)
    and (every tap in @taps {
      any step in outer.taps { has_offset(inner.taps, tap.offset - step.offset) }
    })
    and every values: List<Int>, ends: Ends, index: Int {
      applied(@taps, values, ends, index)
        == applied_in_turn(outer.taps, inner.taps, values, ends, index)
    }
}

// Applies one to the other's result, on a line with no ends. Its offsets are all the sums of
// theirs, in rising order, even those whose weight comes to 0.
internal fn Compound.times(self, other: Compound) -> Compound {
  claim result.is_product_of(self, other)

  var taps = List<ExactTap>()
  for at, step in @taps {
    invariant every values: List<Int>, ends: Ends, index: Int {
      applied(taps, values, ends, index)
        == applied_in_turn(@taps[..at], other.taps, values, ends, index)
    }

    invariant every power: Int {
      on_power(taps, power, 0) == on_power_in_turn(@taps[..at], other.taps, power)
    }

    add_shifted(edit taps, other.taps, step)
  }

  derivative = @derivative + other.derivative
  degree = derivative + min(@order(), other.order()) - 1
  prove every power in 0..=degree {
    on_power(taps, power, 0)
      == if power == derivative {
        @denominator.value() * other.denominator.value() * factorial(derivative)
      } else {
        0
      }
  } by {
    product_is_exact(self, other, power)
  }

  Compound { derivative, degree, taps, denominator: @denominator.mul(other.denominator) }
}

// Adds `inner`, moved to the offset of `step` and multiplied by its numerator.
fn add_shifted(edit taps: List<ExactTap>, inner: [ExactTap], step: ExactTap) {
  proved require are_rising(taps)
  claim are_rising(taps)
  claim every tap in taps {
    has_offset(old taps, tap.offset) or has_offset(inner, tap.offset - step.offset)
  }

  claim every values: List<Int>, ends: Ends, index: Int {
    applied(taps, values, ends, index)
      == applied(old taps, values, ends, index)
        + step.numerator.value() * applied(inner, values, ends, index + step.offset)
  }

  claim every power: Int {
    on_power(taps, power, 0)
      == on_power(old taps, power, 0) + step.numerator.value() * on_power(inner, power, step.offset)
  }

  for tap in inner {
    add(edit taps, step.offset + tap.offset, step.numerator.mul(tap.numerator))
  }
}

// Keeps one tap for each offset.
fn add(edit taps: List<ExactTap>, offset: i128, take numerator: Integer) {
  proved require are_rising(taps)
  claim are_rising(taps)
  claim every tap in taps { has_offset(old taps, tap.offset) or tap.offset == offset }
  claim every values: List<Int>, ends: Ends, index: Int {
    applied(taps, values, ends, index)
      == applied(old taps, values, ends, index)
        + numerator.value() * continued(values, ends, index + offset)
  }

  claim every power: Int {
    on_power(taps, power, 0)
      == on_power(old taps, power, 0) + numerator.value() * big.power(offset, power)
  }

  at = taps.partition_point(tap => tap.offset < offset)
  if at < taps.size and taps[at].offset == offset {
    taps[at].numerator = taps[at].numerator.add(numerator)
  } else {
    taps.insert(at, ExactTap { offset, numerator })
  }
}

internal fn Compound.order(self) -> Int { @degree - @derivative + 1 }

// Whether every point that it reads from `index` is on a line of `size` points.
internal fn Compound.fits_at(self, index: Size, size: Size) -> Bool {
  claim result == every tap in @taps { 0 <= index + tap.offset < size }

  @taps.all(tap => -index <= tap.offset < size - index)
}

// Returns what takes its place at `index`, if it reaches past an open end from there.
internal fn Compound.boundary_version(self, index: Size, size: Size) -> Stencil
    fails StencilRefusal {
  require index < size

  boundary_version(@derivative, @order(), index, size)
}

// A stencil by itself gets the boundary version that a caller gets from `Stencil.at`.
pub proof fn agrees_with_at(compound: Compound, stencil: Stencil, index: Size, size: Size) {
  require compound.is_just(stencil), index < size, not compound.fits_at(index, size)

  claim if compound.boundary_version(index, size) returns version {
    stencil.at(index, size) returns same and identical(version, same)
  }
}
