// A stencil that is known to be exact, and the requests that make one.

part boundaries

import ./exactness { Tap }
import ./fraction
import ./lagrange

pub type StencilRefusal =
  | negative_derivative
  | order_below_one
  | repeated_offset(Int)
  | too_few_points
  | overflow

pub StencilRefusal is Shown {
  fn text(self) -> Text {
    match self {
      :negative_derivative => "a derivative can't be negative"
      :order_below_one => "the order of accuracy has to be at least 1"
      :repeated_offset(offset) => "offset {offset} is listed twice"
      :too_few_points => "there are too few points for that derivative and order"
      :overflow => "a weight's numerator or denominator doesn't fit in 64 bits"
    }
  }
}

// The weights that estimate one derivative. On a grid with spacing h, the estimate at x is the sum
// of weight * f(x + offset * h), divided by h^derivative.
pub type Stencil {
  pub readonly derivative: Size,
  // The estimate is exact for every polynomial of up to this degree.
  pub readonly degree: Int,
  pub readonly taps: List<Tap>,
} where derivative <= degree < Int.max_value()
  claim every power in 0..=@degree { exactness.is_exact_for(@taps, @derivative, power) }

Stencil is Equal

// Lists the taps, as in "-1: -1/2, 0: 0, 1: 1/2".
pub Stencil is Shown {
  fn text(self) -> Text { @taps.map(tap => "{tap.offset}: {tap.weight}").join(", ") }
}

// The order of accuracy: on a smooth function, the error falls as h^order.
pub fn Stencil.order(self) -> Int { @degree - @derivative + 1 }

// Whether any weights that fit are exact on these offsets, to the degree that their number allows.
pub spec fn can_fit(derivative: Int, offsets: [Int]) -> Bool {
  any stencil: Stencil { stencil.is_best_for(derivative, offsets) }
}

spec fn Stencil.is_best_for(self, derivative: Int, offsets: [Int]) -> Bool {
  @derivative == derivative
    and @degree >= offsets.size - 1
    and @taps.size == offsets.size
    and every at, tap in @taps { tap.offset == offsets[at] }
}

pub spec fn are_distinct(offsets: [Int]) -> Bool {
  every later in 0..offsets.size {
    every earlier in 0..later { offsets[earlier] != offsets[later] }
  }
}

// Derives the most accurate stencil on these offsets, which may be in any order and have gaps. It
// is refused unless it reaches `order`.
pub fn Stencil.derive(derivative: Int, offsets: [Int], order: Int = 1) -> Stencil
    fails StencilRefusal {
  claim if succeeds { result.derivative == derivative and result.order() >= order }
  claim if succeeds { result.taps.map(tap => tap.offset) == offsets }
  claim if succeeds { result.degree >= offsets.size - 1 }
  claim if offsets.size <= derivative { fails }

  // Having enough points is never held against a request.
  claim if fails :too_few_points { offsets.size < derivative + order }
  claim if fails :overflow { not can_fit(derivative, offsets) }

  // A sound request is only refused as an overflow.
  claim if derivative >= 0 and 1 <= order <= offsets.size - derivative and are_distinct(offsets) {
    succeeds or fails :overflow
  }

  check_request(derivative, order)
  if first_repeat(offsets) is some(offset) { fail :repeated_offset(offset) }
  if offsets.size <= derivative { fail :too_few_points }
  if derivative == 0 and offsets.has(0) {
    return value_itself(offsets, max(order, offsets.size + 1))
  }

  var taps = List<Tap>()
  for at, offset in offsets {
    prove every other: Stencil {
      if other.is_best_for(derivative, offsets) {
        lagrange.is_weight(other.taps[at].weight, derivative, offsets, offset)
      }
    } by {
      lagrange.no_others_are_exact(other.taps, derivative, offsets, at)
    }

    weight = lagrange.weight(derivative, offsets, offset) else fail :overflow
    taps.push(Tap { offset, weight })
  }

  // Any n points are exact for n powers of x, and well-placed ones, as in a symmetric stencil,
  // for one more.
  exact_powers = exactness.count_exact_powers(taps, derivative, offsets.size + 1)
  if exact_powers < offsets.size { panic("the derived weights aren't exact") }
  if exact_powers - derivative < order { fail :too_few_points }
  Stencil { derivative, degree: exact_powers - 1, taps }
}

// Derivative 0 is the point's own value, which is exact to any order.
fn value_itself(offsets: [Int], order: Int) -> Stencil {
  require order >= 1

  proved require offsets.has(0), are_distinct(offsets)
  claim result.derivative == 0 and result.order() == order
  claim result.taps.size == offsets.size
    and every at, tap in result.taps { tap.offset == offsets[at] }

  taps =
    offsets.map(offset => Tap { offset, weight: fraction.whole(if offset == 0 { 1 } else { 0 }) })
  prove every power in 0..order { exactness.is_exact_for(taps, 0, power) } by {
    only_own_point_counts(taps, offsets, power)
  }

  Stencil { derivative: 0, degree: order - 1, taps }
}

proof fn only_own_point_counts(taps: [Tap], offsets: [Int], power: Int) {
  require power >= 0, are_distinct(offsets), taps.size == offsets.size
  require every at, tap in taps {
    tap.offset == offsets[at]
      and tap.weight.denominator == 1
      and tap.weight.numerator == (if tap.offset == 0 { 1 } else { 0 })
  }

  claim exactness.common_denominator(taps) == 1
  claim exactness.moment(taps, power) == if power == 0 and offsets.has(0) { 1 } else { 0 }

  if taps.size > 0 {
    only_own_point_counts(taps[..taps.size - 1], offsets[..taps.size - 1], power)
  }
}

fn check_request(derivative: Int, order: Int) fails StencilRefusal {
  if derivative < 0 { fail :negative_derivative }
  if order < 1 { fail :order_below_one }
}

fn first_repeat(offsets: [Int]) -> Int? {
  claim (result is none) == are_distinct(offsets)

  var seen = Set<Int>()
  for at, offset in offsets {
    invariant are_distinct(offsets[..at])
      and every other: Int { seen.has(other) == offsets[..at].has(other) }

    if seen.has(offset) { return offset }
    seen.add(offset)
  }

  none
}
