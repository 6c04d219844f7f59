// Chooses what one point of a line does with a stencil, by the rules at the line's ends.

import big { Integer }
import ../exact/stencils { Stencil, StencilRefusal }
import ./compound { Compound, rounded }
import ./ends { Line }
import ./folding { Folded, fold, reaches_past_open_end, stay_on }

// A stencil that's `inside` is the caller's own, where that reads only real points.
internal type Fitted = inside(Compound) | folded(Folded) | boundary(Stencil)

// A real point whose exact weight isn't 0, and the nearest F64 to that weight at a spacing of 1.
internal data RoundedTap { offset: Int, weight: F64 }

// A real point, and its exact weight at a spacing of 1.
internal data ExactTap { offset: Int, numerator: Integer, denominator: Integer }

pub spec fn Fitted.reads(self, offset: Int) -> Bool {
  match self {
    :inside(stencil) => any tap in stencil.taps { tap.offset == offset }
    :folded(folded) => any share in folded.shares { share.offset == offset }
    :boundary(version) => any tap in version.taps { tap.offset == offset }
  }
}

// Whether it stays on the line at `index`, and is as accurate as `own`.
pub spec fn Fitted.stands_in(self, own: Compound, line: Line, index: Int) -> Bool {
  match self {
    :inside(stencil) => stencil.derivative == own.derivative
      and stencil.degree >= own.degree
      and every tap in stencil.taps { 0 <= index + tap.offset < line.points }
    :folded(folded) => folded.derivative == own.derivative and stay_on(line, folded.shares, index)
    :boundary(version) => version.derivative == own.derivative
      and version.degree >= own.degree
      and every tap in version.taps { 0 <= index + tap.offset < line.points }
  }
}

// Whether it's `own` on the continued values, or else, past an open end, `own`'s boundary version.
pub spec fn Fitted.keeps_the_rules(self, own: Compound, line: Line, index: Size) -> Bool {
  opaque
  if reaches_past_open_end(own, line, index) {
    return index < line.points
      and own.boundary_version(index, line.points) returns version
      and identical(self, Fitted.boundary(version))
  }

  match self {
    :inside(stencil) => identical(stencil, own) and own.fits_at(index, line.points)
    :folded(folded) => folded.does_the_work_of(own, line, index)
    :boundary(_) => false
  }
}

internal fn fit(own: Compound, line: Line, index: Size) -> Fitted fails StencilRefusal {
  require index < line.points

  claim if succeeds { result.stands_in(own, line, index) }
  claim if succeeds { result.keeps_the_rules(own, line, index) }
  claim if fails {
    line.has_open_end() and reaches_past_open_end(own, line, index)
  }

  claim if own.fits_at(index, line.points) { succeeds and identical(result, Fitted.inside(own)) }
  claim if fails :too_few_points { line.points <= own.degree }

  if own.fits_at(index, line.points) { return :inside(own) }
  if fold(own, line, index) is some(folded) { return :folded(folded) }
  :boundary(own.boundary_version(index, line.points))
}

internal fn Fitted.derivative(self) -> Size {
  match self {
    :inside(stencil) => stencil.derivative
    :folded(folded) => folded.derivative
    :boundary(version) => version.derivative
  }
}

internal fn Fitted.taps(self) -> List<RoundedTap> {
  claim every tap in result { @reads(tap.offset) }

  match self {
    :inside(stencil) => stencil.taps
      .filter(tap => not tap.numerator.is_zero())
      .map(tap => RoundedTap {
        offset: Int(tap.offset),
        weight: rounded(tap.numerator, stencil.denominator),
      })
    :folded(folded) =>
      folded.shares.map(share => RoundedTap { offset: share.offset, weight: folded.weight(share) })
    :boundary(version) => version.taps
      .filter(tap => tap.weight.numerator != 0)
      .map(tap => RoundedTap { offset: tap.offset, weight: tap.weight.to_float() })
  }
}

// With no stencil, a point just reads itself.
internal fn exact_taps(fitted: Fitted?) -> List<ExactTap> {
  claim every tap in result {
    if fitted is some(stencil) { stencil.reads(tap.offset) } else { tap.offset == 0 }
  }

  match fitted {
    none => [ExactTap.of(0, 1, 1)]
    some(:inside(stencil)) => stencil.taps.map(tap => ExactTap {
      offset: Int(tap.offset),
      numerator: tap.numerator,
      denominator: stencil.denominator,
    })
    some(:folded(folded)) => folded.shares.map(share => ExactTap {
      offset: share.offset,
      numerator: share.numerator,
      denominator: folded.denominator,
    })
    some(:boundary(version)) =>
      version.taps.map(tap => ExactTap.of(tap.offset, tap.weight.numerator, tap.weight.denominator))
  }
}

fn ExactTap.of(offset: Int, top: Int, bottom: Int) -> ExactTap {
  ExactTap { offset, numerator: Integer.from_int(top), denominator: Integer.from_int(bottom) }
}
