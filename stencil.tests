// Many steps in one, as a caller builds them.

import ./test/helpers {
  decay, has_values, heat_step, in_one, on_ones, on_spike, refusal_of, ring, span, squared,
  two_rows,
}

test "many heat steps in one keep their digits, a factor at a time or as two halves" {
  (count, own, next, far) = each(
    (40, 0.0701385926952, 0.0690743857378, 0.0149475595385),
    (64, 0.0555634861474, 0.0550307807947, 0.0211150442441),
  )

  step = heat_step(0.4, [:x])
  product = each(in_one(count, step), squared(in_one(count / 2, step)))
  for value in on_ones(product, ring(256.0, 256)) { expect value.is_near(1.0, 1e-12) }
  expect has_values(on_spike(product, ring(256.0, 256)), [
    (0, own),
    (1, next),
    (10, far),
    (246, far),
  ])
}

test "a long product keeps its digits when it's scaled and added to" {
  operator = in_one(64, heat_step(0.4, [:x])).scaled(3.0).plus(Operator.identity())
  for value in on_ones(operator, ring(256.0, 256)) { expect value.is_near(4.0, 1e-12) }
}

test "a long product keeps its digits between walls" {
  grid = two_rows(span(10.0, 11), :bounded(:odd, :even))
  values = grid.sample(p => 1.0 + p.x * p.x / 100.0)
  found = Plan(in_one(40, heat_step(0.4, [:x])), grid).apply(values)
  expect has_values(found, [(0, 1.0), (5, 1.277872330675), (10, 1.404506687973)])
}

test "many steps of plain decay in one are right to 12 digits" {
  (by, count, left) =
    each((0.9, 20, 1e-20), (0.1, 24, 0.07976644307687), (0.1, 200, 7.055079108655e-10))
  for value in on_ones(in_one(count, decay(by)), ring(256.0, 256)) {
    expect value.is_near(left, 1e-13 * left)
  }
}

// Each way of taking one more step uses the product so far more than once.
type Growth = by_its_change | by_halves | by_two_decays

test "however an operator is built from itself, its cost doesn't double with each step" (
  ways: [Growth; 4],
) {
  grid = ring(5.0, 5)
  var product = Operator.identity(), expected = on_spike(product, grid)
  for done in 0..60 {
    product = grown(product, ways[done % 4])
    expected = Plan(grown(Operator.identity(), ways[done % 4]), copy grid).apply(expected)
  }

  for at, value in on_spike(product, grid) { expect value.is_near(expected[at], 1e-14) }
}

fn grown(operator: Operator, way: Growth) -> Operator {
  match way {
    :by_its_change => operator.plus(Operator.laplacian([:x], 2).times(operator).scaled(0.03))
    :by_halves => operator.plus(operator).scaled(0.5).times(heat_step(0.4, [:x]))
    :by_two_decays => operator.times(decay(0.6)).plus(decay(0.41).times(operator))
  }
}

test "a product's term needs its boundary version even if it comes to 0" {
  curvature = Operator.laplacian([:x], 2)
  nothing = curvature.minus(curvature).times(curvature)
  expect refusal_of(nothing, two_rows(span(4.0, 5)))
    == "the order can't be kept at the ends of x: there are too few points for that derivative and order"

  grid = two_rows(span(5.0, 6))
  expect Plan(nothing, grid).apply(grid.sample(p => p.x * p.x)) == List.filled(12, 0.0)
}

test "a long product is refused at an open end, where its boundary version overflows" {
  expect refusal_of(in_one(32, heat_step(0.1, [:x])), two_rows(span(255.0, 256)))
    == "the order can't be kept at the ends of x: a weight's numerator or denominator doesn't fit in 64 bits"
}

test "a product along an axis that the grid doesn't have is refused" {
  product = heat_step(0.1, [:x]).times(Operator.along(:z, Stencil.central(1, 2)))
  expect refusal_of(product, ring(4.0, 4)) == "the grid has no z axis"
}
