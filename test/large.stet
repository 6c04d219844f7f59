// Runs large requests outside the test runner, where a grid's rows really are shared among cores.

import math { pi }
import stencil { CheckOptions, Convergence, Ends, Grid, Operator, Plan, Point, Span, Stencil }
import ./helpers { spaced }

// A spacing of 1 keeps all the arithmetic exact, so results can be compared with `==`.
fn check_laplacian(grid: Grid) {
  values = grid.sample(p => p.x * p.x * p.y + p.y * p.y * p.y + p.z * p.z * p.z)
  found = Plan(Operator.laplacian(grid.axes(), 2), grid).apply(values)
  if found != grid.sample(p => 8.0 * p.y + 6.0 * p.z) { panic("a Laplacian is wrong") }
}

fn check_biharmonic(grid: Grid) {
  laplacian = Operator.laplacian(grid.axes(), 2)
  values = grid.sample(p => p.x.powi(4) + (p.x * p.y).powi(2) + p.y * p.z.powi(4))
  found = Plan(laplacian.times(laplacian), grid).apply(values)
  if found != grid.sample(p => 32.0 + (if grid.has(:z) { 24.0 * p.y } else { 0.0 })) {
    panic("a biharmonic is wrong")
  }
}

// The finer grid takes the checker many batches, and only one of its points has an error.
fn check_checker(grid: Grid, wrong: Point) {
  report = Convergence.measure(
    Operator.laplacian(grid.axes(), 2),
    grid,
    p => p.x * p.x * p.y + p.z * p.z * p.z,
    p => 2.0 * p.y + 6.0 * p.z + (if p == wrong { 3.0 } else { 0.0 }),
    CheckOptions { refinements: 1 },
  )

  [coarse, fine] = report.levels else panic("a level is missing")
  if coarse.error != 0.0 or fine.error != 3.0 or fine.worst != wrong { panic("a report is wrong") }
}

// This continues smoothly around a periodic axis, past an even start and past an odd end.
fn ripple(at: F64, ends: Ends) -> F64 { (rate(ends) * at).cos() }

fn rate(ends: Ends) -> F64 {
  if ends is :periodic { 2.0 * pi } else { 1.5 * pi }
}

// The finer grid takes the checker many batches, and its first may read the values of its last.
fn check_ends(x: Ends, y: Ends, z: Ends) {
  side = Span { start: 0.0, end: 1.0, points: 70 }
  squared_rate = rate(x).powi(2) + rate(y).powi(2) + rate(z).powi(2)
  report = Convergence.measure(
    Operator.laplacian([:x, :y, :z], 4),
    Grid.box(side, side, side, x, y, z),
    p => ripple(p.x, x) * ripple(p.y, y) * ripple(p.z, z),
    p => -squared_rate * ripple(p.x, x) * ripple(p.y, y) * ripple(p.z, z),
    CheckOptions { refinements: 1, tolerance: 0.01 },
  )

  if report.verdict is not :reached { panic("the order wasn't reached with {x}, {y} and {z}") }
}

fn check_long_request(derivative: Int, points: Size) {
  _ = Stencil.derive(derivative, List.filled_by(points, step => step)) catch :overflow { return }
  panic("a long request wasn't refused")
}

fn main() {
  check_laplacian(Grid.plane(spaced(3001), spaced(2999)))
  check_laplacian(Grid.plane(spaced(500_003), spaced(5)))
  check_laplacian(Grid.plane(spaced(4), spaced(100_003)))
  check_laplacian(Grid.box(spaced(211), spaced(199), spaced(203)))
  check_laplacian(Grid.box(spaced(301), spaced(259), spaced(37)))  // This one is tiled.
  check_biharmonic(Grid.plane(spaced(1201), spaced(1199)))
  check_biharmonic(Grid.box(spaced(301), spaced(259), spaced(37)))
  check_checker(Grid.plane(spaced(900), spaced(700)), Point { x: 0.5, y: 698.5, z: 0.0 })
  check_checker(Grid.box(spaced(70), spaced(80), spaced(90)), Point { x: 3.5, y: 0.0, z: 60.5 })
  check_ends(:periodic, :periodic, :periodic)
  check_ends(:periodic, :periodic, :bounded(:even, :odd))
  check_ends(:bounded(:even, :odd), :bounded(:even, :odd), :periodic)
  check_long_request(2, 5000)
  check_long_request(250, 500)
}
