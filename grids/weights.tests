// The range of an operator's weights. With no product, each step on the way has to fit in an F64.
// With one, only the final weights do.

import ../exact/stencils { Stencil }
import ../test/helpers {
  agree, along_x, central, decay, has_values, heat_step, in_one, on_ones, on_spike, refusal_of,
  ring, slope, spaced, span, squared, torus, two_rows,
}
import ./ends { Ends }
import ./plan { Plan }

test "a weight that an F64 can't hold is refused" {
  operator = central(:x, 2, 2)
  expect Plan(
    operator,
    Grid.plane(spaced(5, each(1e-200, 1e200)), spaced(2)),
  ) fails :weight_out_of_range

  coefficient = each(F64.max_value(), F64.infinity(), 0.0 / 0.0)
  expect Plan(
    operator.scaled(coefficient),
    Grid.plane(spaced(5), spaced(2)),
  ) fails :weight_out_of_range
}

test "a coefficient that underflows is refused, and not taken for 0 or for a nearby number" {
  lost = central(:x, 2, 2).scaled(1e-170).scaled(1e-170)
  expect Plan(lost, Grid.plane(spaced(5, 1e-85), spaced(2))) fails :weight_out_of_range

  restored = central(:x, 1, 2).scaled(1e-162).scaled(7e-162).scaled(1e300)
  expect Plan(restored, Grid.plane(spaced(5), spaced(2))) fails :weight_out_of_range
}

test "a coefficient that underflows on the way is refused, unless it's part of a product" {
  tiny = Operator.laplacian([:x], 2).scaled(1e-170).scaled(1e-170)
  grid = two_rows(span(4e-85, 5))
  expect refusal_of(tiny, grid)
    == "a coefficient or a spacing gives a weight that an F64 can't hold"

  squares = two_rows(span(4.0, 5)).sample(p => p.x * p.x)
  for value in Plan(tiny.times(Operator.identity()), grid).apply(squares) {
    expect value.is_near(2e-170, 1e-182)
  }
}

// Products of powers of two are exact unless they leave an F64's range.
type Exponent = Int where -1000 <= it <= 1000

test "however a term is scaled, it's either applied exactly or refused" (
  steps: [(Exponent, Bool); 3],
) {
  var operator = central(:x, 1, 2), total = 0, stayed_in_range = true
  for (exponent, is_product) in steps {
    by = F64(2).powi(exponent)
    operator = if is_product {
      operator.times(Operator.identity().scaled(by))
    } else {
      operator.scaled(by)
    }

    total += exponent
    if total.abs() > 1010 { stayed_in_range = false }
  }

  grid = Grid.plane(spaced(3), spaced(2))
  plan = Plan(operator, copy grid) catch :weight_out_of_range {
    expect not stayed_in_range
    return
  }

  slopes = plan.apply(grid.sample(p => p.x - 1.0))
  expect slopes.all(slope => slope.log2() == F64(total))
}

test "a product's coefficient may be too small for an F64, if its weights aren't" {
  // These coefficients are h^2, so the true weights are 1, -2 and 4.
  undivided = central(:x, 2, 2).scaled(1e-170).times(central(:y, 2, 2).scaled(1e-170))
  values = Grid.plane(spaced(5), spaced(5)).sample(p => (p.x * p.y).powi(2))
  found = Plan(undivided, Grid.plane(spaced(5, 1e-85), spaced(5, 1e-85))).apply(values)
  expect agree(found, List.filled(25, 4.0))
}

test "a product is refused for a final weight that's too large or too small" {
  curvature = Operator.laplacian([:x], 2)
  expect Plan(in_one(17, curvature), ring(each(256e-9, 256e10), 256)) fails :weight_out_of_range

  // Only the two outermost weights are too small, at 1e-320.
  expect Plan(in_one(16, heat_step(1e-20, [:x])), ring(256.0, 256)) fails :weight_out_of_range
}

test "a product's weight that an F64 can't hold is refused" {
  // The weights are about 2^1200.
  stencil = Stencil.derive(0, [1 << 60, (1 << 60) + 1])
  grid = ring(1.0, 101)
  expect Plan(in_one(20, along_x(stencil)), grid) fails :weight_out_of_range
}

test "a product's weight is judged once its spacing has scaled it" {
  // At a spacing of 1, a point's own weight is -2^-1054.
  product = in_one(17, along_x(Stencil.derive(1, [0, 1 << 62])))
  expect Plan(product, ring(101.0, 101)) fails :weight_out_of_range

  plan = Plan(product, ring(101.0 / 16.0, 101))
  expect plan.apply([1.0] + List.filled(201, 0.0))[0] == -F64(2).powi(-1054 + 4 * 17)
}

test "a term that's too small for an F64 is only refused if nothing is added to it" {
  (tiny, grid) = (slope(:x, 2).scaled(1e-170), torus(span(8.0, 8)))
  expect Plan(squared(tiny), copy grid) fails :weight_out_of_range

  sum = each(tiny.plus(slope(:x, 2)), slope(:x, 2).plus(tiny))
  expect Plan(sum.times(tiny), grid).apply([1.0] + List.filled(63, 0.0))[0] == -0.5e-170
}

test "a product's weight that's too small for an F64 isn't left out" {
  tiny = Operator.identity().scaled(1e-200)
  expect Plan(
    squared(tiny),
    Grid.box(spaced(10), spaced(10), spaced(10)),
  ) fails :weight_out_of_range
}

test "a product is refused for a coefficient that isn't finite, wherever it is" {
  (by, step) = (each(F64.nan(), F64.infinity(), -F64.infinity()), heat_step(0.4, [:x]))
  bad = Operator.identity().scaled(by)
  operator = each(
    bad.times(step),
    step.scaled(0.0).times(bad),
    squared(step).scaled(by),
    squared(step).plus(bad),
  )
  expect Plan(operator, ring(256.0, 256)) fails :weight_out_of_range
}

test "a product works in meters as it does in nanometers" {
  (by, grid) = each((0.1, ring(256.0, 256)), (1e-19, ring(256e-9, 256)))
  found = on_spike(in_one(17, heat_step(by, [:x])), grid)
  expect has_values(found, [(0, 0.2203750744059), (1, 0.1879323055948)]) and found[18] == 0.0
}

// Scaling by a power of two changes no digit.
type HalfExponent = Int where -480 <= it <= 480
type Count = Int where 1 <= it <= 6

test "a product's results don't depend on its units, or on its size on the way" (
  unit: HalfExponent,
  detour: HalfExponent,
  count: Count,
  ends: Ends,
) {
  results = [(1.0, 1.0), (F64(2).powi(unit), F64(2).powi(2 * detour))].map(((length, by)) => {
    step = heat_step(0.1 * length * length, [:x])
    product =
      in_one(count, step).times(step.scaled(by).scaled(by)).scaled(1.0 / by).scaled(1.0 / by)
    on_spike(product, two_rows(span(17.0 * length, 16), ends))
  })

  expect results[0] == results[1]
}

test "a product of more than 20,000 factors is refused at once, wherever they are" {
  most = in_one(200, in_one(100, Operator.identity()))
  expect on_ones(most.plus(most), ring(256.0, 256)).all(value => value == 2.0)
  expect Plan(most.plus(most).times(decay(0.1)), ring(256.0, 256)) fails :weight_out_of_range

  var endless = heat_step(each(0.4, F64.nan()), [:x])
  for _ in 0..100 { endless = squared(endless).scaled(0.9) }
  expect endless.order() == 2
  expect Plan(endless, ring(256.0, 256)) fails :weight_out_of_range
}

test "a shift can be squared 14 times, and not 15" {
  var shift = Operator.along(:x, Stencil.derive(0, [1]))
  for _ in 0..14 { shift = squared(shift) }

  grid = ring(5.0, 5)
  found = Plan(shift, copy grid).apply(grid.sample(p => F64(2).pow(p.x)))
  for row in found.chunks(5) { expect row == [16.0, 1.0, 2.0, 4.0, 8.0] }
  expect Plan(squared(shift), grid) fails :weight_out_of_range
}
