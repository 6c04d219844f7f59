// Runs large requests outside the test runner, where a grid's rows really are shared among cores.

import stencil { Grid, Operator, Plan, Span, Stencil }

// A spacing of 1 keeps all the arithmetic exact, so results can be compared with `==`.
fn whole(points: Int) -> Span { Span { start: 0.0, end: F64(points - 1), points } }

fn check_laplacian(grid: Grid) {
  values = grid.sample(p => p.x * p.x * p.y + p.y * p.y * p.y + p.z * p.z * p.z)
  found = Plan(Operator.laplacian(grid.axes(), 2), grid).apply(values)
  if found != grid.sample(p => 8.0 * p.y + 6.0 * p.z) { panic("a Laplacian is wrong") }
}

fn check_long_request(derivative: Int, points: Size) {
  _ = Stencil.derive(derivative, List.filled_by(points, step => step)) catch :overflow { return }
  panic("a long request wasn't refused")
}

fn main() {
  check_laplacian(Grid.plane(whole(3001), whole(2999)))
  check_laplacian(Grid.plane(whole(500_003), whole(5)))
  check_laplacian(Grid.plane(whole(4), whole(100_003)))
  check_laplacian(Grid.box(whole(211), whole(199), whole(203)))
  check_long_request(2, 5000)
  check_long_request(250, 500)
}
