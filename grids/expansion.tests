import ../exact/stencils { Stencil }
import ../test/helpers { spaced_rows }
import ./ends { Ends, open_ends }
import ./taps { rounded }

fn number(value: F64) -> Expansion { Expansion.of_number(value) else panic("it's finite") }

// Lists each term's coefficient, and its offsets along x.
fn Expansion.outline(self) -> Text {
  terms = @numerators.map((key, numerator) => {
    offsets = @pieces[0].list[key[0]]?.taps.map(tap => tap.offset) else []
    "{rounded(numerator, @denominator)} {offsets}"
  })

  terms.join(", ")
}

test "a finite number is kept exactly" (value: F64) {
  tried = each(value, 0.0, 5e-324, -F64.max_value(), F64.nan(), F64.infinity())
  found = Expansion.of_number(tried).map(own => rounded(own.numerators[[0, 0, 0]], own.denominator))
  expect found == if tried.is_finite() { tried } else { none }
}

test "terms are added up by their stencils if an end is open, and otherwise by their offsets" {
  (ends, expected) = each(
    (open_ends, "1 [], -4 [0, 1], 4 [0, 1, 2]"),
    (Ends.bounded(:even, :odd), "9 [], -12 [1], 4 [2]"),
    (Ends.periodic, "13 [], -12 [-1]"),
  )

  grid = spaced_rows(2, ends, -0.5)
  step = Expansion.identity().plus(Expansion.along(:x, Compound.of(Stencil.forward(1, 1)), grid))
  expect step.times(step, grid).outline() == expected
}

test "nothing is lost where terms cancel, or leave an F64's range on the way" {
  grid = spaced_rows(2, open_ends, -0.5)
  huge = number(1e300).times(number(1e300), grid)
  expect huge.plus(number(0.1)).plus(huge.times(number(-1.0), grid)).outline() == "0.1 []"
}

test "the bulk counts what cancels in one factor, and not in all of them" {
  (half, grid) = (number(2.0).plus(number(-1.5)), spaced_rows(2, open_ends, -0.5))
  eighth = half.times(half, grid).times(half, grid)
  expect rounded(eighth.bulk, eighth.denominator) == 3.5 * 0.25
}
