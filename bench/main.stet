// Times operators on grids that fit in the cache and on grids that don't. Beside each is the time
// that it takes just to copy the values.

import stencil { Grid, Operator, Plan, Span, Stencil }

fn unit(points: Int) -> Span { Span { start: 0.0, end: 1.0, points } }

// Returns the best time of several rounds, in nanoseconds for each point.
fn best_time(points: Size, work: fn()) -> F64 {
  calls = max(1, 20_000_000 / points)
  var best = F64.infinity()
  for _ in 0..7 {
    start = Clock.monotonic()
    for _ in 0..calls { work() }
    best = min(best, (Clock.monotonic() - start).float_seconds())
  }

  best * 1e9 / F64(calls * points)
}

fn time(name: Str, operator: Operator, grid: Grid) {
  values = grid.sample(p => p.x * p.y + p.z)
  var out = List.filled(grid.size, 0.0)
  start = Clock.monotonic()
  plan = Plan(operator, grid)
  planning = Clock.monotonic() - start
  applying = best_time(grid.size, () => plan.apply_into(values, edit out))
  copying = best_time(grid.size, () => out.copy_from(values))

  shape = grid.axes().map(axis => "{grid.points(axis)}").join("x")
  Console.print(
    "{shape.pad_end(13)}{name.pad_end(20)}{applying.to_fixed(2)} ns a point (copy {copying.to_fixed(2)}), planned in {planning}"
  )
}

fn main() {
  for grid in [
    Grid.plane(unit(150), unit(150)),
    Grid.plane(unit(4096), unit(4096)),
    Grid.box(unit(32), unit(32), unit(32)),
    Grid.box(unit(100), unit(100), unit(100)),
    Grid.box(unit(384), unit(384), unit(384)),
  ] {
    for order in [2, 8] {
      time("Laplacian, order {order}", Operator.laplacian(grid.axes(), order), grid)
    }

    slope = Stencil.central(1, 4)
    time("f_xy, order 4", Operator.along(:x, slope).times(Operator.along(:y, slope)), grid)
  }
}
