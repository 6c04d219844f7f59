// The load that the package was tuned on: heat steps on planes, operators on boxes, and the
// checker. Each part prints a summary of its answer, and logs its time. To run only some of the
// parts, name them as arguments.

import stencil { Axis, Convergence, Grid, Operator, Plan, Point, Span, Stencil }

fn unit(points: Int) -> Span { Span { start: 0.0, end: 1.0, points } }
fn square(points: Int) -> Grid { Grid.plane(unit(points), unit(points)) }
fn cube(points: Int) -> Grid { Grid.box(unit(points), unit(points), unit(points)) }

fn wave(p: Point) -> F64 { (3.0 * p.x).sin() * (4.0 * p.y).cos() * (5.0 * p.z).cos() }

fn summary(values: [F64]) -> Text { "mean {values.sum() / F64(values.size)}" }

fn heat(grid: Grid, order: Int, steps: Int) -> Text {
  dt = 0.1 * grid.spacing(:x).powi(2)
  step = Operator.identity().plus(Operator.laplacian(grid.axes(), order).scaled(dt))
  plan = Plan(step, grid)
  var now = grid.sample(wave), next = List.filled(grid.size, 0.0)
  for _ in 0..steps {
    plan.apply_into(now, edit next)
    swap(edit now, edit next)
  }

  summary(now)
}

fn repeat(operator: Operator, grid: Grid, times: Int) -> Text {
  plan = Plan(operator, grid)
  values = grid.sample(wave)
  var out = List.filled(grid.size, 0.0)
  for _ in 0..times { plan.apply_into(values, edit out) }
  summary(out)
}

fn laplacian(order: Int) -> Operator { Operator.laplacian([:x, :y, :z], order) }

fn mixed(first: Axis, second: Axis) -> Operator {
  slope = Stencil.central(1, order: 4)
  Operator.along(first, slope).times(Operator.along(second, slope))
}

fn diffusion() -> Operator {
  laplacian(4)
    .plus(mixed(:x, :y).scaled(0.5))
    .plus(mixed(:x, :z).scaled(0.3))
    .plus(mixed(:y, :z).scaled(0.2))
}

fn check(order: Int) -> Text {
  "\n{Convergence.measure(laplacian(order), cube(33), wave, p => -50.0 * wave(p))}"
}

fn time<E>(name: Str, work: fn() -> Text fails E) fails E {
  wanted = Env.args()
  if not wanted.is_empty() and not wanted.any(arg => arg == name) { return }
  start = Clock.monotonic()
  answer = work()
  Log.line("{name} took {(Clock.monotonic() - start).ms()} ms")
  Console.print("{name}: {answer}")
}

fn main() {
  time("small-plane", () => heat(square(201), order: 4, steps: 60_000))
  time("large-plane", () => heat(square(1025), order: 2, steps: 6000))
  time("small-box", () => repeat(laplacian(8), cube(48), times: 6000))
  time("large-box", () => repeat(laplacian(8), cube(256), times: 150))
  time("diffusion", () => repeat(diffusion(), cube(128), times: 600))
  time("checker", () => [2, 4, 6].map(order => check(order)).join(""))
}
