// Many steps in one, as a caller builds them.

import ./test/helpers { decay, heat_step, in_one, ring, span, squared, two_rows }

fn on_ones(operator: Operator, grid: Grid) -> List<F64> {
  Plan(operator, grid).apply(grid.sample(_ => 1.0))
}

fn on_spike(operator: Operator, grid: Grid) -> List<F64> {
  Plan(operator, grid).apply(grid.sample(p => if p.x == 0.0 { 1.0 } else { 0.0 }))
}

fn has_values(found: [F64], expected: [(Int, F64)]) -> Bool {
  expected.all(((at, value)) => found[at].is_near(value, 1e-12))
}

test "many heat steps in one keep their digits, a factor at a time or as two halves" {
  (count, own, next, far) = each(
    (40, 0.0701385926952, 0.0690743857378, 0.0149475595385),
    (64, 0.0555634861474, 0.0550307807947, 0.0211150442441),
  )

  step = heat_step(0.4, [:x])
  product = each(in_one(count, step), squared(in_one(count / 2, step)))
  for value in on_ones(product, ring(256.0, 256)) { expect value.is_near(1.0, 1e-12) }
  expect has_values(on_spike(product, ring(256.0, 256)), [
    (0, own),
    (1, next),
    (10, far),
    (246, far),
  ])
}

test "a long product keeps its digits when it's scaled and added to" {
  operator = in_one(64, heat_step(0.4, [:x])).scaled(3.0).plus(Operator.identity())
  for value in on_ones(operator, ring(256.0, 256)) { expect value.is_near(4.0, 1e-12) }
}

test "a long product keeps its digits between walls" {
  grid = two_rows(span(10.0, 11), :bounded(:odd, :even))
  values = grid.sample(p => 1.0 + p.x * p.x / 100.0)
  found = Plan(in_one(40, heat_step(0.4, [:x])), grid).apply(values)
  expect has_values(found, [(0, 1.0), (5, 1.277872330675), (10, 1.404506687973)])
}

test "many steps of plain decay in one are right to 12 digits" {
  (by, count, left) =
    each((0.9, 20, 1e-20), (0.1, 24, 0.07976644307687), (0.1, 200, 7.055079108655e-10))
  for value in on_ones(in_one(count, decay(by)), ring(256.0, 256)) {
    expect value.is_near(left, 1e-13 * left)
  }
}

test "a product works in meters as it does in nanometers" {
  (by, grid) = each((0.1, ring(256.0, 256)), (1e-19, ring(256e-9, 256)))
  found = on_spike(in_one(17, heat_step(by, [:x])), grid)
  expect has_values(found, [(0, 0.2203750744059), (1, 0.1879323055948)]) and found[18] == 0.0
}

test "a product is refused for a final weight that's too large or too small" {
  curvature = Operator.laplacian([:x], 2)
  expect Plan(in_one(17, curvature), ring(each(256e-9, 256e10), 256)) fails :weight_out_of_range

  // Only the two outermost weights are too small, at 1e-320.
  expect Plan(in_one(16, heat_step(1e-20, [:x])), ring(256.0, 256)) fails :weight_out_of_range
}

test "a product is refused for a coefficient that isn't finite, wherever it is" {
  (by, step) = (each(F64.nan(), F64.infinity(), -F64.infinity()), heat_step(0.4, [:x]))
  bad = Operator.identity().scaled(by)
  operator = each(
    bad.times(step),
    step.scaled(0.0).times(bad),
    squared(step).scaled(by),
    squared(step).plus(bad),
  )
  expect Plan(operator, ring(256.0, 256)) fails :weight_out_of_range
}

// Scaling by a power of two changes no digit.
type Exponent = Int where -480 <= it <= 480
type Count = Int where 1 <= it <= 6

test "a product's results don't depend on its units, or on its size on the way" (
  unit: Exponent,
  detour: Exponent,
  count: Count,
  ends: Ends,
) {
  results = [(1.0, 1.0), (F64(2).powi(unit), F64(2).powi(2 * detour))].map(((length, by)) => {
    step = heat_step(0.1 * length * length, [:x])
    product =
      in_one(count, step).times(step.scaled(by).scaled(by)).scaled(1.0 / by).scaled(1.0 / by)
    on_spike(product, two_rows(span(17.0 * length, 16), ends))
  })

  expect results[0] == results[1]
}

// Each way of taking one more step uses the product so far more than once.
type Growth = by_its_change | by_halves | by_two_decays

test "however an operator is built from itself, its cost doesn't double with each step" (
  ways: [Growth; 4],
) {
  grid = ring(5.0, 5)
  var product = Operator.identity(), expected = on_spike(product, grid)
  for done in 0..60 {
    product = grown(product, ways[done % 4])
    expected = Plan(grown(Operator.identity(), ways[done % 4]), copy grid).apply(expected)
  }

  for at, value in on_spike(product, grid) { expect value.is_near(expected[at], 1e-14) }
}

fn grown(operator: Operator, way: Growth) -> Operator {
  match way {
    :by_its_change => operator.plus(Operator.laplacian([:x], 2).times(operator).scaled(0.03))
    :by_halves => operator.plus(operator).scaled(0.5).times(heat_step(0.4, [:x]))
    :by_two_decays => operator.times(decay(0.6)).plus(decay(0.41).times(operator))
  }
}

test "a product of more than 20,000 factors is refused at once, wherever they are" {
  most = in_one(200, in_one(100, Operator.identity()))
  expect on_ones(most.plus(most), ring(256.0, 256)).all(value => value == 2.0)
  expect Plan(most.plus(most).times(decay(0.1)), ring(256.0, 256)) fails :weight_out_of_range

  var endless = heat_step(each(0.4, F64.nan()), [:x])
  for _ in 0..100 { endless = squared(endless).scaled(0.9) }
  expect endless.order() == 2
  expect Plan(endless, ring(256.0, 256)) fails :weight_out_of_range
}

// Returns what the refusal reads, or none if there's a plan.
fn refusal_of(operator: Operator, grid: Grid) -> Text? {
  _ = Plan(operator, grid) catch reason { return "{reason}" }
  none
}

test "a shift can be squared 14 times, and not 15" {
  var shift = Operator.along(:x, Stencil.derive(0, [1]))
  for _ in 0..14 { shift = squared(shift) }

  grid = ring(5.0, 5)
  found = Plan(shift, copy grid).apply(grid.sample(p => F64(2).pow(p.x)))
  for row in found.chunks(5) { expect row == [16.0, 1.0, 2.0, 4.0, 8.0] }
  expect Plan(squared(shift), grid) fails :weight_out_of_range
}

test "a coefficient that underflows on the way is refused, unless it's part of a product" {
  tiny = Operator.laplacian([:x], 2).scaled(1e-170).scaled(1e-170)
  grid = two_rows(span(4e-85, 5))
  expect refusal_of(tiny, grid)
    == "a coefficient or a spacing gives a weight that an F64 can't hold"

  squares = two_rows(span(4.0, 5)).sample(p => p.x * p.x)
  for value in Plan(tiny.times(Operator.identity()), grid).apply(squares) {
    expect value.is_near(2e-170, 1e-182)
  }
}

test "a product's term needs its boundary version even if it comes to 0" {
  curvature = Operator.laplacian([:x], 2)
  nothing = curvature.minus(curvature).times(curvature)
  expect refusal_of(nothing, two_rows(span(4.0, 5)))
    == "the order can't be kept at the ends of x: there are too few points for that derivative and order"

  grid = two_rows(span(5.0, 6))
  expect Plan(nothing, grid).apply(grid.sample(p => p.x * p.x)) == List.filled(12, 0.0)
}

test "a long product is refused at an open end, where its boundary version overflows" {
  expect refusal_of(in_one(32, heat_step(0.1, [:x])), two_rows(span(255.0, 256)))
    == "the order can't be kept at the ends of x: a weight's numerator or denominator doesn't fit in 64 bits"
}

test "a product along an axis that the grid doesn't have is refused" {
  product = heat_step(0.1, [:x]).times(Operator.along(:z, Stencil.central(1, 2)))
  expect refusal_of(product, ring(4.0, 4)) == "the grid has no z axis"
}
