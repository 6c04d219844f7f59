// The grids and operators that several tests use. It isn't a .tests file, so that the scripts
// beside it can import it too.

import stencil { Axis, Ends, Grid, Operator, Plan, Span, Stencil }

// From 0 to `end`.
pub fn span(end: F64, points: Int) -> Span { Span { start: 0.0, end, points } }

// From `start` to 1 more than that.
pub fn unit(points: Int, start: F64 = 0.0) -> Span { Span { start, end: start + 1.0, points } }

// From 0, with this spacing unless the axis is periodic.
pub fn spaced(points: Int, spacing: F64 = 1.0) -> Span { span(spacing * F64(points - 1), points) }

// A plane for trying operators along x alone.
pub fn two_rows(x: Span, ends: Ends = :bounded(:open, :open)) -> Grid {
  Grid.plane(x, unit(2), ends)
}

// Two rows that have this spacing whatever their ends are.
pub fn spaced_rows(points: Int, ends: Ends, spacing: F64 = 1.0) -> Grid {
  steps = if ends is :periodic { points } else { points - 1 }
  two_rows(span(spacing * F64(steps), points), ends)
}

pub fn ring(end: F64, points: Int) -> Grid { two_rows(span(end, points), :periodic) }
pub fn torus(side: Span) -> Grid { Grid.plane(side, side, :periodic, :periodic) }

pub fn along_x(stencil: Stencil) -> Operator { Operator.along(:x, stencil) }

pub fn central(axis: Axis, derivative: Int, order: Int) -> Operator {
  Operator.along(axis, Stencil.central(derivative, order))
}

pub fn slope(axis: Axis, order: Int) -> Operator { central(axis, 1, order) }

pub fn heat_step(by: F64, axes: [Axis]) -> Operator {
  Operator.identity().plus(Operator.laplacian(axes, 2).scaled(by))
}

pub fn decay(by: F64) -> Operator { Operator.identity().minus(Operator.identity().scaled(by)) }
pub fn squared(operator: Operator) -> Operator { operator.times(operator) }

// The product of `count` of these steps.
pub fn in_one(count: Int, step: Operator) -> Operator {
  var product = copy step
  for _ in 1..count { product = product.times(step) }
  product
}

// Whether each value is within 1e-13 of the expected one over `divisor`.
pub fn are_near(found: [F64], expected: [F64], divisor: F64 = 1.0) -> Bool {
  found.size == expected.size
    and every at in 0..found.size { (found[at] - expected[at] / divisor).abs() < 1e-13 }
}

// Whether they match to 11 digits of the largest expected value, whatever its size.
pub fn agree(found: [F64], expected: [F64]) -> Bool {
  var largest = 0.0
  for value in expected { largest = max(largest, value.abs()) }
  found.size == expected.size
    and every at in 0..found.size { (found[at] - expected[at]).abs() <= 1e-11 * largest }
}

pub fn has_values(found: [F64], expected: [(Int, F64)]) -> Bool {
  expected.all(((at, value)) => found[at].is_near(value, 1e-12))
}

pub fn on_ones(operator: Operator, grid: Grid) -> List<F64> {
  Plan(operator, grid).apply(grid.sample(_ => 1.0))
}

pub fn on_spike(operator: Operator, grid: Grid) -> List<F64> {
  Plan(operator, grid).apply(grid.sample(p => if p.x == 0.0 { 1.0 } else { 0.0 }))
}

// Returns what the refusal reads, or none if there's a plan.
pub fn refusal_of(operator: Operator, grid: Grid) -> Text? {
  _ = Plan(operator, grid) catch reason { return "{reason}" }
  none
}
