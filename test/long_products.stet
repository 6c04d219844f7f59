// Runs the long products that are too much for the test runner.

import random { Rng }
import stencil { Axis, Grid, Operator, Plan, PlanRefusal, Span, Stencil }
import ./helpers { decay, heat_step, in_one, spaced }

fn periodic(axes: Int, points: Int) -> Grid {
  side = Span { start: 0.0, end: F64(points), points }
  if axes == 2 { return Grid.plane(side, side, :periodic, :periodic) }
  Grid.box(side, side, side, :periodic, :periodic, :periodic)
}

fn check_spike(operator: Operator, grid: Grid, expected: [(Size, Size, Size, F64)]) {
  found = Plan(operator, grid).apply([1.0] + List.filled(grid.size - 1, 0.0))
  for (i, j, k, value) in expected {
    there = found[grid.index(i, j, k)]
    if not there.is_near(value, 1e-12) { panic("({i}, {j}, {k}) has {there}, not {value}") }
  }
}

fn check_heat_on_a_plane() {
  check_spike(in_one(20, heat_step(0.24, [:x, :y])), periodic(2, 64), [
    (0, 0, 0, 0.01899043168),
    (3, 4, 0, 0.0036848235928),
  ])
}

fn carrying_step() -> Operator {
  slopes = Axis.all.map(axis => Operator.along(axis, Stencil.central(1, 2)))
  heat_step(0.1, Axis.all).minus(slopes[0].plus(slopes[1]).plus(slopes[2]).scaled(0.1))
}

fn check_carrying_in_a_box() {
  check_spike(in_one(10, carrying_step()), periodic(3, 32), [
    (0, 0, 0, 0.011051832216),
    (1, 1, 1, 0.0239050186875),
    (31, 31, 31, 0.0008853710625),
    (11, 0, 0, 0.0),
  ])
}

// With open ends this has millions of terms, so it has to be refused before it's multiplied out.
fn check_early_refusal() {
  open = Grid.box(spaced(32), spaced(32), spaced(32))
  _ = Plan(in_one(40, carrying_step()), open) catch PlanRefusal.boundary(:x, _) { return }
  panic("forty steps in one weren't refused at an open end")
}

fn check_most_factors() {
  check_spike(in_one(20_000, decay(1e-4)), periodic(2, 2), [
    (0, 0, 0, (20_000.0 * F64(-1e-4).log1p()).exp()),
  ])
  check_spike(in_one(20_000, heat_step(0.4, [:x])), periodic(2, 4), [
    (0, 0, 0, 0.25),
    (2, 0, 0, 0.25),
  ])
}

// Draws a step that spreads, carries, jumps and decays. Its weights aren't negative, and add up to
// at most 1.
fn any_step(edit rng: Rng, grid: Grid, axes: [Axis]) -> Operator {
  changes = axes.flat_map(axis => {
    h = grid.spacing(axis)
    [
      Operator.along(axis, Stencil.central(2, 2)).scaled(h * h),
      Operator.along(axis, Stencil.backward(1, 1)).scaled(-h),
      Operator.along(axis, Stencil.derive(0, [rng.below(41) - 20])).minus(Operator.identity()),
    ]
  })

  var sums: List<Operator> = [decay(0.01 * rng.float())]
  for at, change in changes {
    sums.push(sums[at].plus(change.scaled(0.24 * rng.float() / F64(axes.size))))
  }

  sums[changes.size]
}

fn in_any_groups(edit rng: Rng, steps: [Operator]) -> Operator {
  if steps is [only] { return only }
  cut = 1 + rng.below(steps.size - 1)

  // allow(may-not-terminate): each group is smaller.
  in_any_groups(edit rng, steps[..cut]).times(in_any_groups(edit rng, steps[cut..]))
}

fn check_drawn_steps(seed: Size) {
  var rng = random.new(u64(seed))
  sides =
    [24, 9, 5].map(most => Span { start: 0.0, end: rng.float() - 0.3, points: 2 + rng.below(most) })
  grid = if seed % 3 == 0 {
    Grid.box(sides[0], sides[1], sides[2], :periodic, :periodic, :periodic)
  } else {
    Grid.plane(sides[0], sides[1], :periodic, :periodic)
  }

  axes = Axis.all[..3 - seed % 3]
  kinds = List.filled_by([1, 2, 64][rng.below(3)], _ => any_step(edit rng, grid, axes))
  steps = List.filled_by(1 + seed % 64, at => kinds[at % kinds.size])
  values = List.filled_by(grid.size, _ => 2.0 * rng.float() - 1.0)
  var expected = copy values
  for step in steps { expected = Plan(step, copy grid).apply(expected) }

  for at, value in Plan(in_any_groups(edit rng, steps), grid).apply(values) {
    if not value.is_near(expected[at], 1e-13) {
      panic("case {seed} has {value} at {at}, not {expected[at]}")
    }
  }
}

fn main() {
  start = Clock.monotonic()
  check_carrying_in_a_box()
  check_early_refusal()

  // This leaves room for a slow and busy machine.
  if Clock.monotonic() - start > 30s { panic("many steps in one were slow to plan or to refuse") }

  check_heat_on_a_plane()
  check_most_factors()
  for seed in 0..192 { check_drawn_steps(seed) }
}
