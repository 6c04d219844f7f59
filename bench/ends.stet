// Times operators on grids that have the same points and different rules at their ends.

import stencil { Ends, Grid, Operator, Plan, Span, Stencil }

const rules: List<Ends> = [:bounded(:open, :open), :bounded(:even, :odd), :periodic]

fn grid_of(points: Int, axes: Int, ends: Ends) -> Grid {
  side = Span { start: 0.0, end: 1.0, points }
  if axes == 2 {
    Grid.plane(side, side, ends, ends)
  } else {
    Grid.box(side, side, side, ends, ends, ends)
  }
}

// Prints each rule's best time, in nanoseconds for each point. They take turns, so that a noisy
// machine slows them all alike.
fn time(name: Str, operator: Operator, points: Int, axes: Int) {
  plans = rules.map(ends => Plan(operator, grid_of(points, axes, ends)))
  values = plans[0].grid.sample(p => p.x * p.y + p.z)
  calls = max(1, 40_000_000 / values.size)
  var out = List.filled(values.size, 0.0), best = plans.map(_ => F64.infinity())
  for _ in 0..9 {
    for at, plan in plans {
      start = Clock.monotonic()
      for _ in 0..calls { plan.apply_into(values, edit out) }
      best[at] = min(best[at], (Clock.monotonic() - start).float_seconds())
    }
  }

  times = best.map(seconds => (seconds * 1e9 / F64(calls * values.size)).to_fixed(3).pad_end(8))
  Console.print("{"{points}^{axes}".pad_end(8)}{name.pad_end(20)}{times.join("")}")
}

fn main() {
  Console.print("{"".pad_end(28)}open    walls   periodic")
  slope = Stencil.central(1, 4)
  f_xy = Operator.along(:x, copy slope).times(Operator.along(:y, slope))
  for (points, axes) in [(200, 2), (1024, 2), (4096, 2), (48, 3), (128, 3), (256, 3), (384, 3)] {
    laplacian_axes = grid_of(points, axes, :periodic).axes()
    for order in [2, 4, 8] {
      time("Laplacian, order {order}", Operator.laplacian(laplacian_axes, order), points, axes)
    }

    time("f_xy, order 4", f_xy, points, axes)
  }
}
