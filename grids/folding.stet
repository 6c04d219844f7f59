// Folds a stencil that reaches past a wall or a seam back onto the real points, so that a plan
// needs no ghost cells. The sums are exact, so weights that cancel leave nothing behind.

import big { Integer }
import ./compound { Compound, applied }
import ./ends { Line }
import ./taps { ExactTap, PointStencil }

pub spec fn stay_on(line: Line, taps: [ExactTap], index: Int) -> Bool {
  every tap in taps { 0 <= index + tap.offset < line.points }
}

// Whether each point has at most one tap, and none of them is 0.
pub spec fn are_merged(taps: [ExactTap]) -> Bool {
  every at, tap in taps {
    tap.numerator.value() != 0 and every earlier in 0..at { taps[earlier].offset != tap.offset }
  }
}

// The sum of numerator * value, over the real points.
pub spec fn total(taps: [ExactTap], values: [Int], index: Int) -> Int {
  taps.sum(tap => tap.numerator.value() * (values.get(index + tap.offset) else 0))
}

// Whether, on any values, its exact weights give what `own` gives on the continued ones.
pub spec fn does_the_work_of(folded: PointStencil, own: Compound, line: Line, index: Int) -> Bool {
  opaque
  are_merged(folded.taps)
    and folded.denominator.value() == own.denominator.value()
    and every values: List<Int> {
      if values.size == line.points {
        total(folded.taps, values, index) == applied(own.taps, values, line.ends, index)
      }
    }
}

pub spec fn reaches_past_open_end(stencil: Compound, line: Line, index: Int) -> Bool {
  any tap in stencil.taps { line.is_past_open_end(index + tap.offset) }
}

// Returns none if any of the stencil's offsets from `index` lands past an open end.
internal fn fold(stencil: Compound, line: Line, index: Size) -> PointStencil? {
  require index < line.points

  claim (result is none) == reaches_past_open_end(stencil, line, index)
  claim line.has_open_end() or result is not none
  claim if result is some(folded) { does_the_work_of(folded, stencil, line, index) }
  claim if result is some(folded) {
    folded.derivative == stencil.derivative and stay_on(line, folded.taps, index)
  }

  var folded = List<ExactTap>()
  for at, tap in stencil.taps {
    // The folded taps do the work of the stencil's so far.
    invariant every values: List<Int> {
      if values.size == line.points {
        total(folded, values, index) == applied(stencil.taps[..at], values, line.ends, index)
      }
    }

    source = try line.source(i128(index) + tap.offset)
    spec before = folded
    add(edit folded, source.point - index, tap.numerator, source.sign)
    add(edit folded, -index, tap.numerator, source.firsts)
    add(edit folded, line.points - 1 - index, tap.numerator, source.lasts)
    prove every values: List<Int> {
      if values.size == line.points {
        total(folded, values, index)
          == total(before, values, index) + tap.numerator.value() * source.value_in(values)
      }
    }
  }

  PointStencil { derivative: stencil.derivative, taps: folded, denominator: stencil.denominator }
}

// Keeps one tap for each point, and none for a point whose weights add up to 0.
fn add(edit taps: List<ExactTap>, offset: Int, weight: Integer, times: i128) {
  claim if are_merged(old taps) { are_merged(taps) }
  claim every line: Line, index: Int {
    if stay_on(line, old taps, index) and 0 <= index + offset < line.points {
      stay_on(line, taps, index)
    }
  }

  claim every values: List<Int>, index: Int {
    total(taps, values, index)
      == total(old taps, values, index)
        + weight.value() * times * (values.get(index + offset) else 0)
  }

  if times == 0 { return }
  var numerator = weight.mul(Integer.from_i128(times))
  if taps.find_where(tap => tap.offset == offset) is some(at) {
    numerator = numerator.add(taps.remove(at).numerator)
  }

  if not numerator.is_zero() { taps.push(ExactTap { offset, numerator }) }
}
