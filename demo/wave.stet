// A pulse in a channel that wraps around along x, between a fixed wall and a free one along y.

import stencil { Grid, Operator, Plan, Span }

fn main() {
  x = Span { start: 0.0, end: 64.0, points: 64 }
  y = Span { start: 0.0, end: 40.0, points: 41 }
  grid = Grid.plane(x, y, x_ends: :periodic, y_ends: :bounded(:odd, :even))

  // next = 2 now - before + (c dt)^2 (u_xx + u_yy)
  spread = Operator.laplacian(grid.axes(), order: 8).scaled(0.09)
  plan = Plan(Operator.identity().scaled(2.0).plus(spread), grid)

  var now = grid.sample(p => p.y * (-((p.x - 32.0).powi(2) + (p.y - 20.0).powi(2)) / 16.0).exp())
  var before = copy now, next = copy now
  for _ in 0..500 {
    plan.apply_into(now, edit next)
    for at, value in before { next[at] -= value }
    swap(edit before, edit now)
    swap(edit now, edit next)
  }

  Console.print("wall {now[grid.index(32, 0)]}, center {now[grid.index(32, 20)].to_fixed(3)}")
}
