// Folds a stencil that reaches past a wall or a seam back onto the real points, so that a plan
// needs no ghost cells. The sums are exact, so weights that cancel leave nothing behind.

import big { Integer }
import ../exact/stencils { Stencil }
import ./ends { Line }

// Each real point's weight is its share's numerator over the one denominator. These may be too long
// for a `Fraction`, though the stencil's own weights fit.
internal data Folded { derivative: Size, shares: List<Share>, denominator: Integer }
internal data Share { offset: Int, numerator: Integer }

pub spec fn stay_on(line: Line, shares: [Share], index: Int) -> Bool {
  every share in shares { 0 <= index + share.offset < line.points }
}

// Returns none if any of the stencil's offsets from `index` lands past an open end.
internal fn fold(stencil: Stencil, line: Line, index: Size) -> Folded? {
  require index < line.points

  claim if result is some(folded) {
    folded.derivative == stencil.derivative and stay_on(line, folded.shares, index)
  }

  var shares = List<Share>(), denominator = Integer.from_int(1)
  for tap in stencil.taps {
    invariant stay_on(line, shares, index)

    source = try line.source(i128(index) + tap.offset)
    weight = denominator.mul_int(tap.weight.numerator)
    denominator = denominator.mul_int(tap.weight.denominator)
    shares = scaled(shares, tap.weight.denominator)
    add(edit shares, source.point - index, weight, source.sign)
    add(edit shares, -index, weight, source.firsts)
    add(edit shares, line.points - 1 - index, weight, source.lasts)
  }

  Folded { derivative: stencil.derivative, shares, denominator }
}

fn scaled(shares: [Share], by: Int) -> List<Share> {
  shares.map(share => Share { offset: share.offset, numerator: share.numerator.mul_int(by) })
}

// Keeps one share for each point, and none for a point whose weights add up to 0.
fn add(edit shares: List<Share>, offset: Int, weight: Integer, times: i128) {
  if times == 0 { return }
  var numerator = weight.mul(Integer.from_i128(times))
  if shares.find_where(share => share.offset == offset) is some(at) {
    numerator = numerator.add(shares.remove(at).numerator)
  }

  if not numerator.is_zero() { shares.push(Share { offset, numerator }) }
}

// Returns the nearest F64 to a share's weight.
internal fn Folded.weight(self, share: Share) -> F64 {
  share.numerator.divide_to_float(@denominator) else panic("a folded weight is finite")
}
