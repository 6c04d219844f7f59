// Chooses what one point of a line does with a stencil, by the rules at the line's ends.

import ../exact/stencils { Stencil, StencilRefusal }
import ./compound { Compound }
import ./ends { Line }
import ./folding { does_the_work_of, fold, reaches_past_open_end, stay_on }
import ./taps { PointStencil }

// A stencil that's `inside` is the caller's own, where that reads only real points.
internal type Fitted = inside(Compound) | folded(PointStencil) | boundary(Stencil)

pub spec fn Fitted.reads(self, offset: Int) -> Bool {
  match self {
    :inside(stencil) => any tap in stencil.taps { tap.offset == offset }
    :folded(folded) => any tap in folded.taps { tap.offset == offset }
    :boundary(version) => any tap in version.taps { tap.offset == offset }
  }
}

// Whether it stays on the line at `index`, and is as accurate as `own`.
pub spec fn Fitted.stands_in(self, own: Compound, line: Line, index: Int) -> Bool {
  match self {
    :inside(stencil) => stencil.derivative == own.derivative
      and stencil.degree >= own.degree
      and every tap in stencil.taps { 0 <= index + tap.offset < line.points }
    :folded(folded) => folded.derivative == own.derivative and stay_on(line, folded.taps, index)
    :boundary(version) => version.derivative == own.derivative
      and version.degree >= own.degree
      and every tap in version.taps { 0 <= index + tap.offset < line.points }
  }
}

// Whether it's `own` on the continued values, or else, past an open end, `own`'s boundary version.
pub spec fn Fitted.keeps_the_rules(self, own: Compound, line: Line, index: Size) -> Bool {
  opaque
  if reaches_past_open_end(own, line, index) {
    return index < line.points
      and own.boundary_version(index, line.points) returns version
      and identical(self, Fitted.boundary(version))
  }

  match self {
    :inside(stencil) => identical(stencil, own) and own.fits_at(index, line.points)
    :folded(folded) => does_the_work_of(folded, own, line, index)
    :boundary(_) => false
  }
}

internal fn fit(own: Compound, line: Line, index: Size) -> Fitted fails StencilRefusal {
  require index < line.points

  claim if succeeds { result.stands_in(own, line, index) }
  claim if succeeds { result.keeps_the_rules(own, line, index) }
  claim if fails {
    line.has_open_end() and reaches_past_open_end(own, line, index)
  }

  claim if own.fits_at(index, line.points) { succeeds and identical(result, Fitted.inside(own)) }
  claim if fails :too_few_points { line.points <= own.degree }

  if own.fits_at(index, line.points) { return :inside(own) }
  if fold(own, line, index) is some(folded) { return :folded(folded) }
  :boundary(own.boundary_version(index, line.points))
}

internal fn Fitted.exact(self) -> PointStencil {
  claim every tap in result.taps { @reads(tap.offset) }

  match self {
    :inside(own) => PointStencil {
      derivative: own.derivative,
      taps: own.taps,
      denominator: own.denominator,
    }
    :folded(folded) => folded
    :boundary(version) => PointStencil.of(version)
  }
}
