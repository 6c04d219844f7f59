// Folds a stencil that reaches past a wall or a seam back onto the real points, so that a plan
// needs no ghost cells. The sums are exact, so weights that cancel leave nothing behind.

import big { Integer }
import ./compound { Compound, applied, rounded }
import ./ends { Line }

// Each real point's weight is its share's numerator over the one denominator.
internal data Folded { derivative: Size, shares: List<Share>, denominator: Integer }
internal data Share { offset: Int, numerator: Integer }

pub spec fn stay_on(line: Line, shares: [Share], index: Int) -> Bool {
  every share in shares { 0 <= index + share.offset < line.points }
}

// Whether each point has at most one share, and none of them is 0.
pub spec fn are_merged(shares: [Share]) -> Bool {
  every at, share in shares {
    share.numerator.value() != 0
      and every earlier in 0..at { shares[earlier].offset != share.offset }
  }
}

// The sum of numerator * value, over the real points.
pub spec fn total(shares: [Share], values: [Int], index: Int) -> Int {
  shares.sum(share => share.numerator.value() * (values.get(index + share.offset) else 0))
}

// Whether, on any values, its exact weights give what `own` gives on the continued ones.
pub spec fn Folded.does_the_work_of(self, own: Compound, line: Line, index: Int) -> Bool {
  opaque
  are_merged(@shares)
    and @denominator.value() == own.denominator.value()
    and every values: List<Int> {
      if values.size == line.points {
        total(@shares, values, index) == applied(own.taps, values, line.ends, index)
      }
    }
}

pub spec fn reaches_past_open_end(stencil: Compound, line: Line, index: Int) -> Bool {
  any tap in stencil.taps { line.is_past_open_end(index + tap.offset) }
}

// Returns none if any of the stencil's offsets from `index` lands past an open end.
internal fn fold(stencil: Compound, line: Line, index: Size) -> Folded? {
  require index < line.points

  claim (result is none) == reaches_past_open_end(stencil, line, index)
  claim line.has_open_end() or result is not none
  claim if result is some(folded) { folded.does_the_work_of(stencil, line, index) }
  claim if result is some(folded) {
    folded.derivative == stencil.derivative and stay_on(line, folded.shares, index)
  }

  var shares = List<Share>()
  for at, tap in stencil.taps {
    // The shares do the work of the taps so far.
    invariant every values: List<Int> {
      if values.size == line.points {
        total(shares, values, index) == applied(stencil.taps[..at], values, line.ends, index)
      }
    }

    source = try line.source(i128(index) + tap.offset)
    spec before = shares
    add(edit shares, source.point - index, tap.numerator, source.sign)
    add(edit shares, -index, tap.numerator, source.firsts)
    add(edit shares, line.points - 1 - index, tap.numerator, source.lasts)
    prove every values: List<Int> {
      if values.size == line.points {
        total(shares, values, index)
          == total(before, values, index) + tap.numerator.value() * source.value_in(values)
      }
    }
  }

  Folded { derivative: stencil.derivative, shares, denominator: stencil.denominator }
}

// Keeps one share for each point, and none for a point whose weights add up to 0.
fn add(edit shares: List<Share>, offset: Int, weight: Integer, times: i128) {
  claim if are_merged(old shares) { are_merged(shares) }
  claim every line: Line, index: Int {
    if stay_on(line, old shares, index) and 0 <= index + offset < line.points {
      stay_on(line, shares, index)
    }
  }

  claim every values: List<Int>, index: Int {
    total(shares, values, index)
      == total(old shares, values, index)
        + weight.value() * times * (values.get(index + offset) else 0)
  }

  if times == 0 { return }
  var numerator = weight.mul(Integer.from_i128(times))
  if shares.find_where(share => share.offset == offset) is some(at) {
    numerator = numerator.add(shares.remove(at).numerator)
  }

  if not numerator.is_zero() { shares.push(Share { offset, numerator }) }
}

// Returns the nearest F64 to a share's weight.
internal fn Folded.weight(self, share: Share) -> F64 { rounded(share.numerator, @denominator) }
