import math { pi }
import ../test/helpers { are_near, spaced_rows, span, two_rows }
import ./ends { End, Ends }
import ./grid { Axis, Grid, Span }
import ./operator { Operator }
import ./plan { Plan }

const doubling: List<F64> = [1.0, 2.0, 4.0, 8.0, 16.0]

// Applies a stencil along x to this row and a row of zeros, which have to stay 0.
fn on_row(stencil: Stencil, ends: Ends, row: [F64]) -> List<F64> {
  plan = Plan(Operator.along(:x, stencil), spaced_rows(row.size, ends))
  found = plan.apply(row + List.filled(row.size, 0.0))
  if found[row.size..].any(value => value != 0.0) { panic("a stencil left its row") }
  found[..row.size]
}

test "a periodic row wraps around, as often as its stencil needs" {
  row = doubling[..4]
  expect on_row(Stencil.central(1, 2), :periodic, row) == [-3.0, 1.5, 3.0, -1.5]
  expect on_row(Stencil.forward(1, 1), :periodic, row) == [1.0, 2.0, 4.0, -7.0]
  wide = on_row(Stencil.central(2, 8), :periodic, row)
  expect are_near(wide, [3718.0, -244.0, 1402.0, -4876.0], 315.0)
}

test "on a span that runs downward, the signs flip and the rules keep their ends" {
  (slope, zeros) = (Operator.along(:x, Stencil.central(1, 2)), List.filled(5, 0.0))
  ring = two_rows(Span { start: 4.0, end: 0.0, points: 4 }, :periodic)
  expect Plan(slope, ring).apply(doubling[..4] + zeros[..4])[..4] == [3.0, -1.5, -3.0, 1.5]

  walled = two_rows(Span { start: 4.0, end: 0.0, points: 5 }, :bounded(:odd, :even))
  expect Plan(slope, walled).apply(doubling + zeros)[..5] == [-1.0, -1.5, -3.0, -6.0, 0.0]
}

fn between(start: End, end: End, derivative: Int, order: Int) -> List<F64> {
  on_row(Stencil.central(derivative, order), :bounded(start, end), doubling)
}

test "each end of a row follows its own rule" {
  expect between(:even, :even, 1, 2) == [0.0, 1.5, 3.0, 6.0, 0.0]
  expect between(:odd, :odd, 1, 2) == [1.0, 1.5, 3.0, 6.0, 8.0]
  expect between(:odd, :even, 1, 2) == [1.0, 1.5, 3.0, 6.0, 0.0]
  expect between(:even, :open, 1, 2) == [0.0, 1.5, 3.0, 6.0, 10.0]

  expect between(:even, :even, 2, 2) == [2.0, 1.0, 2.0, 4.0, -16.0]
  expect between(:odd, :odd, 2, 2) == [0.0, 1.0, 2.0, 4.0, 0.0]
  expect between(:odd, :even, 2, 2) == [0.0, 1.0, 2.0, 4.0, -16.0]
  expect between(:even, :open, 2, 2) == [2.0, 1.0, 2.0, 4.0, 6.0]

  expect are_near(between(:even, :even, 2, 4), [26.0, 10.0, 23.0, 70.0, -232.0], 12.0)
  expect are_near(between(:odd, :odd, 2, 4), [0.0, 12.0, 23.0, 54.0, 0.0], 12.0)
  expect are_near(between(:odd, :even, 2, 4), [0.0, 12.0, 23.0, 70.0, -232.0], 12.0)
  expect between(:even, :open, 2, 4) fails :boundary(:x, :too_few_points)
}

test "two points between odd walls continue as a straight line" {
  expect on_row(Stencil.central(1, 8), :bounded(:odd, :odd), [3.0, 5.0]) == [2.0, 2.0]
}

test "a point whose offset is mirrored past an open end gets the boundary version" {
  // Only the first point's offset is mirrored to beyond the last point.
  found = on_row(Stencil.derive(1, [-5, 0]), :bounded(:even, :open), doubling)
  expect are_near(found, [5.0, -14.0, -4.0, 4.0, 14.0], 5.0)
}

test "a staggered stencil's boundary version reads consecutive points" {
  staggered = Operator.along(:x, Stencil.derive(1, [-3, -1, 1, 3]))
  grid = two_rows(span(4.0, 9))
  row: List<F64> = [0.0, 0.0, 1.0, 0.0, 2.0, 0.0, 3.0, 0.0, 4.0]
  for found in Plan(staggered, grid).apply(row + row).chunks(9) {
    expect are_near([1, 3, 5, 7].map(at => found[at]), [10.0, 3.0, 3.0, -22.0], 3.0)
  }
}

test "a stencil whose boundary version would overflow is fine with no open end" {
  ends = each(Ends.periodic, Ends.bounded(:even, :odd))
  expect are_near(on_row(Stencil.central(1, 50), ends, List.filled(99, 1.0)), List.filled(99, 0.0))
}

test "a NaN doesn't spread to a point whose weights on it add up to 0" {
  row = [1.0, F64.nan(), 4.0, 8.0, 16.0]
  expect "{on_row(Stencil.central(1, 2), :bounded(:even, :even), row)}" == "[0, 1.5, NaN, 6, 0]"
  expect "{on_row(Stencil.central(2, 8), :bounded(:odd, :odd), row)}" == "[0, NaN, NaN, NaN, 0]"
}

test "in a mixed derivative each axis follows its own rule, corners included" {
  (x, y) = (Span { start: 0.0, end: 4.0, points: 4 }, Span { start: 0.0, end: 2.0, points: 3 })
  grid = Grid.plane(x, y, x_ends: :periodic, y_ends: :bounded(:even, :odd))
  slope = Stencil.central(1, 2)
  plan = Plan(Operator.along(:x, slope).times(Operator.along(:y, slope)), grid)
  found = plan.apply([1.0, 3.0, 9.0].flat_map(by => doubling[..4].map(value => by * value)))
  expect found == [0.0, 0.0, 0.0, 0.0, -12.0, 6.0, 12.0, -6.0, -18.0, 9.0, 18.0, -9.0]
}

test "a wave between odd walls stays bounded, and the walls stay 0 without being set" {
  set_time_limit(120s)

  grid = spaced_rows(41, :bounded(:odd, :odd))
  plan = Plan(Operator.along(:x, Stencil.central(2, 8)), copy grid)
  var now =
    grid.sample(p => if 0.0 < p.x < 40.0 { (-((p.x - 20.0) / 4.0).powi(2)).exp() } else { 0.0 })
  var before = copy now, curvature = List.filled(grid.size, 0.0)
  for _ in 0..5000 {
    plan.apply_into(now, edit curvature)
    for at, value in now { before[at] = 2.0 * value - before[at] + 0.09 * curvature[at] }
    swap(edit now, edit before)
    expect now[0] == 0.0 and now[40] == 0.0 and now.all(value => value.abs() <= 1.01)
  }

  expect now[20].to_fixed(5) == "0.00739"
}

// Takes 500 steps of README.md's wave loop on a string, sets its ends to 0 after each, and returns
// the largest magnitude.
fn held_string(rule: End, order: Int) -> F64 {
  grid = spaced_rows(41, :bounded(rule, rule))
  spread = Operator.laplacian([:x], order).scaled(0.09)
  plan = Plan(Operator.identity().scaled(2.0).plus(spread), copy grid)
  var now = grid.sample(p => (pi * p.x / 40.0).sin()), before = copy now
  for _ in 0..500 {
    for at, value in plan.apply(now) {
      before[at] = if at % 41 is 0 | 40 { 0.0 } else { value - before[at] }
    }

    swap(edit now, edit before)
  }

  (now.max_by(value => value.abs()) else panic("a grid has points")).abs()
}

test "a held string is stable between odd walls, and with open ends at order 4" {
  (rule, order) = each((End.odd, 6), (End.odd, 8), (End.open, 4))
  expect held_string(rule, order).to_fixed(3) == "0.716"
}

test "a held string blows up with open ends at orders 6 and 8, as README.md warns" {
  expect held_string(:open, 6).is_near(2.2e8, 0.05e8)
  expect held_string(:open, 8).is_near(1.8e22, 0.05e22)
}
