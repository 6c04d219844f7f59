// Runs the long products that are too much for the test runner.

import stencil { Axis, Grid, Operator, Plan, Span }

fn periodic(axes: Int, points: Int) -> Grid {
  side = Span { start: 0.0, end: F64(points), points }
  if axes == 2 { return Grid.plane(side, side, :periodic, :periodic) }
  Grid.box(side, side, side, :periodic, :periodic, :periodic)
}

fn heat_step(by: F64, axes: [Axis]) -> Operator {
  Operator.identity().plus(Operator.laplacian(axes, 2).scaled(by))
}

fn in_one(count: Int, step: Operator) -> Operator {
  var product = copy step
  for _ in 1..count { product = product.times(step) }
  product
}

fn check_spike(operator: Operator, grid: Grid, expected: [(Size, Size, Size, F64)]) {
  found = Plan(operator, grid).apply([1.0] + List.filled(grid.size - 1, 0.0))
  for (i, j, k, value) in expected {
    there = found[grid.index(i, j, k)]
    if not there.is_near(value, 1e-12) { panic("({i}, {j}, {k}) has {there}, not {value}") }
  }
}

fn check_heat_on_a_plane() {
  check_spike(
    in_one(20, heat_step(0.24, [:x, :y])),
    periodic(2, 64),
    [(0, 0, 0, 0.01899043168), (3, 4, 0, 0.0036848235928)],
  )
}

fn main() { check_heat_on_a_plane() }
