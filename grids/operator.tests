import math { pi }
import ../test/helpers {
  along_x, are_near, heat_step, in_one, ring, slope, span, squared, torus, two_rows,
}
import ./convergence { CheckOptions, Convergence, Verdict }
import ./ends { Ends }
import ./grid { Point, Span }
import ./plan { Plan }
import ./taps { rounded }

// Lists the terms that it has on an open box with a spacing of 1.
fn Operator.outline(self) -> List<Text> {
  sum = @expanded(Grid.box(span(1.0, 2), span(1.0, 2), span(1.0, 2))) else panic("it's finite")
  sum.numerators.map((key, numerator) => {
    axes = Axis.all.filter(axis => sum.pieces[Int(axis)].list[key[Int(axis)]] is not none)
    "{rounded(numerator, sum.denominator)}{axes.map(axis => axis.name).join("")}"
  })
}

test "sums and products multiply out" {
  left = slope(:x, 2).scaled(3.0).minus(Operator.identity())
  right = slope(:y, 2).plus(slope(:z, 2).scaled(2.0))
  expect left.times(right).outline() == ["3xy", "6xz", "-1y", "-2z"]
  expect Operator.laplacian([:x, :z], 2).outline() == ["1x", "1z"]
}

test "an operator promises the lowest order of its stencils" {
  expect slope(:x, 6).plus(slope(:y, 4)).order() == 4
  expect slope(:x, 2).times(slope(:y, 8)).plus(Operator.identity()).order() == 2
  expect Operator.identity().order() is none
}

fn laplacian(order: Int) -> Operator { Operator.laplacian([:x, :y], order) }

// Whether a single 1 on a torus spreads to these values: at its own point, one step away, one step
// along each axis, and two steps away.
fn spreads_as(operator: Operator, rings: [F64; 4]) -> Bool {
  grid = torus(span(8.0, 8))
  places: List<List<(Int, Int)>> = [
    [(0, 0)],
    [(1, 0), (7, 0), (0, 1), (0, 7)],
    [(1, 1), (7, 1), (1, 7), (7, 7)],
    [(2, 0), (6, 0), (0, 2), (0, 6)],
  ]

  var expected = List.filled(64, 0.0)
  for ring, value in rings {
    for (i, j) in places[ring] { expected[grid.index(i, j)] = value }
  }

  are_near(Plan(operator, grid).apply([1.0] + List.filled(63, 0.0)), expected)
}

test "the Laplacian times itself is the biharmonic" {
  biharmonic = squared(laplacian(2))
  expect biharmonic.order() == 2 and spreads_as(biharmonic, [20.0, -8.0, 2.0, 1.0])

  grid = Grid.plane(span(8.0, 9), span(8.0, 9))
  values = grid.sample(p => p.x.powi(4) + (p.x * p.y).powi(2))
  expect are_near(Plan(biharmonic, grid).apply(values), List.filled(81, 32.0))
}

test "a heat step times itself takes two steps" {
  step = heat_step(0.1, [:x, :y])
  expect spreads_as(squared(step), [0.4, 0.12, 0.02, 0.01])
}

// Whether it gives this on two rows that are the same, where x runs from 0 to 4.
fn gives(operator: Operator, ends: Ends, row: [F64], expected: [F64]) -> Bool {
  grid = two_rows(span(4.0, row.size), ends)
  are_near(Plan(operator, grid).apply(row + row), expected + expected)
}

test "a product is built from the stencils that were given" {
  (forward, backward) = (along_x(Stencil.forward(1, 1)), along_x(Stencil.backward(1, 1)))
  row = [1.0, 2.0, 4.0, 8.0]
  expect gives(forward.times(backward), :periodic, row, [8.0, 1.0, 2.0, -11.0])
  expect gives(backward.times(forward), :periodic, row, [8.0, 1.0, 2.0, -11.0])
  expect gives(squared(forward), :periodic, row, [1.0, 2.0, -11.0, 8.0])
  expect gives(squared(slope(:x, 2)), :periodic, row, [1.5, 3.0, -1.5, -3.0])
}

test "a product can be multiplied again" {
  curvature = along_x(Stencil.central(2, 2))
  expect gives(
    squared(curvature).times(curvature),
    :periodic,
    [0.0, 0.0, 0.0, 1.0, 0.0, 0.0, 0.0, 0.0],
    [64.0, -384.0, 960.0, -1280.0, 960.0, -384.0, 64.0, 0.0],
  )
}

fn ripple(p: Point) -> F64 { (2.0 * pi * p.x + 0.7).sin() * (2.0 * pi * p.y).cos() }

test "a product reaches the lower of its two orders" {
  (order, errors) = each((4, [3.24, 0.204, 0.0129, 0.0008]), (2, [81.0, 20.0, 5.01, 1.25]))
  report = Convergence.measure(
    laplacian(4).times(laplacian(order)),
    torus(span(1.0, 16)),
    ripple,
    p => 64.0 * pi.powi(4) * ripple(p),
  )

  expect report.promised == order and report.verdict == :reached
  for at, level in report.levels { expect (level.error / errors[at] - 1.0).abs() < 0.03 }
}

fn growth(p: Point) -> F64 { (3.0 * p.x - 2.0 * p.y).exp() }

// Two plans in a row wouldn't: the second divides the first's error at an end by the spacing.
test "a product keeps its order at open ends" {
  (operator, factor) = each(
    (squared(laplacian(2)), 169.0),
    (squared(slope(:x, 2)), 9.0),
    (slope(:x, 4).times(laplacian(4)), 39.0),
    (along_x(Stencil.forward(1, 3)).times(along_x(Stencil.derive(1, [-3, -1, 0]))), 9.0),
  )

  grid = Grid.plane(span(1.0, 13), span(1.0, 13))
  report = Convergence.measure(operator, grid, growth, p => factor * growth(p))
  expect report.verdict == :reached
}

// This continues smoothly past an even start and an odd end.
fn bend(p: Point) -> F64 { (1.5 * pi * p.x).cos() * (1.5 * pi * p.y).cos() }

test "a product keeps its order at walls" {
  (order, rate) = (each(2, 4), (1.5 * pi).powi(2))
  (operator, factor) =
    each((squared(laplacian(order)), 4.0 * rate * rate), (squared(slope(:x, order)), -rate))
  grid = Grid.plane(span(1.0, 9), span(1.0, 9), :bounded(:even, :odd), :bounded(:even, :odd))
  expect Convergence.measure(operator, grid, bend, p => factor * bend(p)).verdict == :reached
}

test "at an end, the rules apply to the whole product" {
  // The values continue as 4, 2, then 1, 2, 4, 8, 16, and then 24, 28.
  row = [1.0, 2.0, 4.0, 8.0, 16.0]
  expect gives(squared(slope(:x, 2)), :bounded(:even, :odd), row, [1.5, 1.5, 2.25, 2.5, 0.0])

  // All but the middle point get the second derivative at order 2, on four points in a row.
  expect gives(squared(slope(:x, 2)), :bounded(:open, :open), row, [0.0, 1.0, 2.25, 4.0, 6.0])
}

test "a grid that can't keep a product's order is refused, though each factor fits" {
  expect Plan(squared(laplacian(2)), Grid.plane(span(1.0, 6), span(1.0, 6))) succeeds
  expect Plan(squared(laplacian(2)), Grid.plane(span(1.0, 6), span(1.0, 5))) fails :boundary(
    :y, :too_few_points,
  )
}

test "a NaN doesn't spread to a point where a product's weights on it cancel" {
  // These two have weights at -1 and 1, and so each path from 0 back to 0 cancels the other.
  operator = slope(:x, 2).times(along_x(Stencil.derive(0, [-1, 1])))
  grid = ring(8.0, 8)
  var values = List.filled(16, 0.0)
  values[4] = F64.nan()
  expect "{Plan(operator, grid).apply(values)[..8]}" == "[0, 0, NaN, 0, 0, 0, NaN, 0]"
}

test "a product whose fractions or offsets don't fit in 64 bits is still applied" {
  wide = along_x(each(Stencil.central(2, 40), Stencil.derive(1, [0, Int.max_value()])))
  grid = ring(9.0, 9)
  (plan, values) = (Plan(wide, copy grid), grid.sample(p => (p.x * p.x).sin()))
  twice = plan.apply(plan.apply(values))
  found = Plan(squared(wide), grid).apply(values)
  for at, value in twice { expect (found[at] - value).abs() < 1e-12 * value.abs() }
}

test "a product collects its like terms, so that many steps in one stay cheap" {
  expect squared(laplacian(2)).outline() == ["1x", "2xy", "1y"]

  (step, grid) = (heat_step(0.1, [:x, :y]), torus(span(6.0, 6)))
  expect in_one(10, step).outline().size == 66

  values = grid.sample(p => (p.x * p.x + p.y).sin())
  var expected = copy values
  for _ in 0..10 { expected = Plan(step, copy grid).apply(expected) }
  expect are_near(Plan(in_one(10, step), grid).apply(values), expected)
}

test "terms that differ in a stencil or an order aren't collected, and all others are" {
  (forward, backward) = (along_x(Stencil.forward(1, 2)), along_x(Stencil.backward(1, 2)))
  expect forward.plus(backward).times(forward).outline() == ["1x", "1x"]
  expect along_x(Stencil.central(0, 8)).plus(along_x(Stencil.central(0, 1))).times(forward).order()
    == 1
  expect forward.plus(forward).times(slope(:y, 2)).outline() == ["2xy"]
}

test "what's left of a product's terms that cancel is taken for rounding" {
  nothing = slope(:x, 2).scaled(0.1).plus(slope(:x, 2).scaled(0.2)).minus(slope(:x, 2).scaled(0.3))
  report = Convergence.measure(nothing.times(slope(:x, 2)), torus(span(1.0, 8)), ripple, _ => 0.0)
  expect report.verdict == :lost_in_rounding
}

test "the checker can measure a long product, whose terms would swamp any error" {
  (grid, by) = (ring(1.0, 16), 0.4 / 1024.0)
  steps = in_one(64, heat_step(by, [:x]))
  (count, verdict) = each((64, Verdict.reached), (60, Verdict.missed))
  left = (1.0 - 4.0 * pi * pi * by).powi(count)
  options = CheckOptions { refinements: 1 }
  expect Convergence.measure(steps, grid, ripple, p => left * ripple(p), options).verdict == verdict
}

test "a product with an operator that has no terms has none either" {
  nothing = Operator.laplacian([], 2)
  product = each(nothing.times(slope(:z, 2)), slope(:z, 2).times(nothing))
  expect product.order() is none and gives(product, :periodic, [1.0, 2.0], [0.0, 0.0])
}

test "an axis that's listed twice in a Laplacian counts twice" {
  twice = Operator.laplacian([:x, :x], 2)
  expect gives(twice, :periodic, [1.0, 2.0, 4.0, 8.0], [16.0, 2.0, 4.0, -22.0])
}

test "a term whose coefficient is 0 still counts toward the order" {
  expect along_x(Stencil.central(2, 4)).plus(slope(:x, 2).scaled(0.0)).order() == 2
}
