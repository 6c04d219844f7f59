import ../exact/stencils { Stencil }
import ./ends { Ends }
import ./taps { rounded }

// Lists the weights by real point, as in "0: -2, 1: 2".
fn folded(stencil: Stencil, points: Size, ends: Ends, index: Size) -> Text? {
  found = try fold(Compound.of(stencil), Line { points, ends }, index)
  taps = found.taps.sorted_by(tap => tap.offset)
  taps.map(tap => "{index + tap.offset}: {rounded(tap.numerator, found.denominator)}").join(", ")
}

test "weights that land on one point are added up" {
  expect folded(Stencil.central(2, 2), 5, :bounded(:even, :open), 0) == "0: -2, 1: 2"
  expect folded(Stencil.central(1, 2), 5, :bounded(:open, :odd), 4) == "3: -1, 4: 1"
  expect folded(Stencil.central(1, 2), 5, :periodic, 0) == "1: 0.5, 4: -0.5"
  expect folded(Stencil.central(2, 4), 4, :periodic, 1)
    == "0: {4.0 / 3.0}, 1: -2.5, 2: {4.0 / 3.0}, 3: {-1.0 / 6.0}"
}

test "a point whose weights add up to 0 gets no tap" {
  order = each(2, 8, 30)
  (points, index) = each((2, 0), (5, 4), (50, 0))
  expect folded(Stencil.central(2, order), points, :bounded(:odd, :odd), index) == ""
  expect folded(Stencil.central(1, order), points, :bounded(:even, :even), index) == ""
}

test "a stencil isn't folded if an offset lands past an open end, even with a weight of 0" {
  expect folded(Stencil.central(1, 2), 5, :bounded(:even, :open), 4) is none
  expect folded(Stencil.derive(1, [-4, 0]), 5, :bounded(:even, :open), 0) == "0: 0.25, 4: -0.25"
  expect folded(Stencil.derive(1, [-5, 0]), 5, :bounded(:even, :open), 0) is none
  expect folded(Stencil.derive(0, [-1, 0, 5]), 5, :bounded(:even, :open), 0) is none
}

test "the farthest offsets that there are can be folded" {
  // Between odd walls, two points continue as a straight line.
  offsets = each([0, Int.max_value()], [Int.min_value(), -1])
  expect folded(Stencil.derive(1, offsets), 2, :bounded(:odd, :odd), each(0, 1)) == "0: -1, 1: 1"
}

test "a sum that's too long for a fraction still gets its nearest F64" {
  // The even offsets' weights add up to -7364915597898620/10779456355854705351.
  stencil = Stencil.derive(1, [-976, -914, 283, 517, 885])
  found =
    fold(Compound.of(stencil), Line { points: 2, ends: :periodic }, 0) else panic("no end is open")
  expect found.rounded_taps().map(tap => (tap.offset, tap.weight))
    == [(0, -0.0006832362741464669), (1, 0.0006832362741464669)]
}
