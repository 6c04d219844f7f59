import random
import ../exact/stencils { Stencil }
import ../test/helpers { agree, central, spaced }
import ./ends { Ends, open_ends }
import ./grid { Span }
import ./operator { Along }

fn noise(size: Size, seed: u64) -> List<F64> {
  var rng = random.new(seed)
  List.filled_by(size, _ => rng.float() - 0.5)
}

// The plain version. It takes one term and one axis at a time, and chooses a stencil for each
// point. It divides last, so that on values with few digits, all that should cancel does.
fn plain_apply(operator: Operator, grid: Grid, values: [F64]) -> List<F64> {
  var total = List.filled(values.size, 0.0)
  for term in operator.terms {
    // No operator here multiplies a sum.
    parts = [term] + term.multiplies.flat_map(place => operator.factors[place])
    var field = copy values, divisor = 1.0, coefficient = 1.0
    for part in parts {
      for bits in part.scales { coefficient *= F64.from_bits(bits) }
      Along { axis, stencil } = part.along else continue
      own = Stencil.derive(stencil.derivative, stencil.taps.map(tap => Int(tap.offset)))
      divisor *= plain_along(axis, own, grid, edit field)
    }

    for at, value in field { total[at] += coefficient * value / divisor }
  }

  total
}

// Applies whole-number weights, and returns what the results still have to be divided by.
fn plain_along(axis: Axis, own: Stencil, grid: Grid, edit values: [F64]) -> F64 {
  (points, stride, ends) = (grid.points(axis), grid.stride(axis), grid.ends(axis))
  zeros = List.filled(points, 0.0)
  stencils = List.filled_by(points, step => {
    is_past_open = own.taps.any(tap => continued(zeros, ends, step + tap.offset) is none)
    if is_past_open { own.at(step, points) } else { own }
  })

  var multiple = 1
  for tap in stencils.flat_map(stencil => stencil.taps) {
    multiple *= tap.weight.denominator / multiple.gcd(tap.weight.denominator)
  }

  for first in 0..values.size {
    if first / stride % points != 0 { continue }
    line = List.filled_by(points, step => values[first + step * stride])
    for step, stencil in stencils {
      var sum = 0.0
      for tap in stencil.taps {
        value = continued(line, ends, step + tap.offset) else panic("it's past an open end")
        sum += value * F64(multiple / tap.weight.denominator * tap.weight.numerator)
      }

      values[first + step * stride] = sum
    }
  }

  F64(multiple) * grid.spacing(axis).powi(own.derivative)
}

// The value at any position along a line, found one wrap or mirroring at a time.
fn continued(line: [F64], ends: Ends, at: Int) -> F64? {
  if 0 <= at < line.size { return line[at] }
  :bounded(start, end) = ends else return line[at.floor_mod(line.size)]
  (rule, wall) = if at < 0 { (start, 0) } else { (end, line.size - 1) }
  match rule {
    :open => none
    :even => continued(line, ends, 2 * wall - at)
    :odd => 2.0 * line[wall] - (try continued(line, ends, 2 * wall - at))
  }
}

// The plain version that fixes the rounding too. Each point adds up its loads in order, with fused
// multiply-adds.
fn apply_in_order(operator: Operator, grid: Grid, values: [F64]) -> List<F64> {
  weights = Weights(operator, grid)
  var out = List.filled(grid.size, 0.0)
  for slab, z in weights.zoning().z {
    for band, y in weights.zoning().y {
      for columns, x in weights.zoning().x {
        loads = weights.loads_in(Region { x: columns, y: band, z: slab }, grid)
        for k in z.start..z.end {
          for j in y.start..y.end {
            row = grid.index(0, j, k)
            for at in row + x.start..row + x.end {
              for load in loads {
                out[at] = values[at + load.distance].mul_add(load.weight, out[at])
              }
            }
          }
        }
      }
    }
  }

  out
}

fn have_same_bits(found: [F64], expected: [F64]) -> Bool {
  found.map(value => value.bits()) == expected.map(value => value.bits())
}

fn agrees_with_plain(operator: Operator, grid: Grid, seed: u64 = 1) -> Bool {
  agrees_on(noise(grid.size, seed), operator, grid)
}

fn agrees_on(values: [F64], operator: Operator, grid: Grid) -> Bool {
  // A point that's skipped, or added to and not overwritten, stays NaN.
  var out = List.filled(grid.size, 0.0 / 0.0)
  Plan(operator, grid).apply_into(values, edit out)
  agree(out, plain_apply(operator, grid, values))
    and have_same_bits(out, apply_in_order(operator, grid, values))
}

test "the Laplacian of a cubic is exact at every point, corners included" {
  grid = Grid.plane(spaced(5, 0.5), spaced(4, 2.0))
  values = grid.sample(p => p.x * p.x * p.x * p.y + p.y * p.y)
  plan = Plan(Operator.laplacian(grid.axes(), 2), grid)
  expect plan.apply(values) == grid.sample(p => 6.0 * p.x * p.y + 2.0)
}

test "a mixed derivative of a polynomial is exact at every point of a box" {
  grid = Grid.box(spaced(7, 0.5), spaced(6, -0.25), spaced(8, 0.125))
  operator = central(:x, 1, 4).times(central(:y, 1, 4)).times(central(:z, 2, 4))
  values = grid.sample(p => p.x.powi(4) * p.y.powi(4) * p.z.powi(5))
  expected = grid.sample(p => 320.0 * (p.x * p.y * p.z).powi(3))
  expect agree(Plan(operator, grid).apply(values), expected)
}

type Kind = central | forward | backward | gapped
type Small = Int where 0 <= it <= 3
data DrawnStencil { kind: Kind, derivative: Small, order: Small }
data DrawnTerm { coefficient: i8, x: DrawnStencil?, y: DrawnStencil?, z: DrawnStencil? }
type DrawnTerms = List<DrawnTerm> where it.size <= 3
type Width = Int where 7 <= it <= 140

fn factor(axis: Axis, drawn: DrawnStencil?) -> Operator {
  DrawnStencil { kind, derivative, order } = drawn else return Operator.identity()
  Operator.along(axis, match kind {
    :central => Stencil.central(derivative, order + 1)
    :forward => Stencil.forward(derivative, order + 1)
    :backward => Stencil.backward(derivative, order + 1)
    :gapped => Stencil.derive(derivative, [4, -2, 1, -5])
  })
}

fn drawn_operator(terms: [DrawnTerm], is_box: Bool) -> Operator {
  var operator = Operator.identity()
  for term in terms {
    product = factor(:x, term.x)
      .times(factor(:y, term.y))
      .times(factor(:z, if is_box { term.z } else { none }))
    operator = operator.plus(product.scaled(F64(term.coefficient)))
  }

  operator
}

test "any operator agrees with the plain version" (
  terms: DrawnTerms,
  is_box: Bool,
  width: Width,
  extra_rows: Small,
  seed: u64,
) {
  operator = drawn_operator(terms, is_box)
  (x, y) = (spaced(width, 0.5), spaced(7 + 4 * extra_rows, -1.5))
  grid = if is_box { Grid.box(x, y, spaced(7, 0.75)) } else { Grid.plane(x, y) }
  expect agrees_with_plain(operator, grid, seed)
}

// An axis with an open end needs room for the boundary versions, and any other may be tiny.
fn span_for(ends: Ends, extra: Int, spacing: F64) -> Span {
  has_open_end = ends is :bounded(:open, _) | :bounded(_, :open)
  spaced(extra + (if has_open_end { 7 } else { 2 }), spacing)
}

test "any operator agrees with the plain version, whatever lies past the ends" (
  terms: DrawnTerms,
  is_box: Bool,
  rules: [Ends; 3],
  extra: [Small; 3],
  is_wide: Bool,
  seed: u64,
) {
  operator = drawn_operator(terms, is_box)
  x = span_for(rules[0], extra[0] * (if is_wide { 37 } else { 1 }), 0.5)
  (y, z) = (span_for(rules[1], 3 * extra[1], -1.5), span_for(rules[2], extra[2], 0.75))
  grid = if is_box {
    Grid.box(x, y, z, rules[0], rules[1], rules[2])
  } else {
    Grid.plane(x, y, rules[0], rules[1])
  }

  // A whole term may cancel here, which would leave just the plain version's rounding.
  expect agrees_on(noise(grid.size, seed).map(value => (64.0 * value).round()), operator, grid)
}

// A drawn stencil reads at most 6 steps away, so a product's reads at most 12.
test "away from the ends, any product gives what one operator and then the other does" (
  first: DrawnTerms,
  second: DrawnTerms,
  is_box: Bool,
  rules: [Ends; 2],
  extra: Small,
  seed: u64,
) {
  set_time_limit(120s)

  (inner, outer) = (drawn_operator(first, is_box), drawn_operator(second, is_box))
  x = spaced(extra + (if rules[0] is :periodic { 2 } else { 25 }), 0.5)
  y = spaced(if rules[1] is :periodic { 5 } else { 25 }, -1.5)
  grid = if is_box {
    Grid.box(x, y, spaced(2, 0.75), rules[0], rules[1], :periodic)
  } else {
    Grid.plane(x, y, rules[0], rules[1])
  }

  values = noise(grid.size, seed)
  (before, after) = (Plan(inner, copy grid), Plan(outer, copy grid))
  expected = after.apply(before.apply(values))
  found = Plan(outer.times(inner), copy grid).apply(values)
  for at, value in found {
    (i, j) = (at % x.points, at / x.points % y.points)
    is_away = (rules[0] is :periodic or 12 <= i < x.points - 12)
      and (rules[1] is :periodic or 12 <= j < y.points - 12)
    if is_away {
      expect (value - expected[at]).abs() <= 1e-14 * before.gain * after.gain
    }
  }
}

test "any operator gives a plain loop's bits around values that aren't finite" (
  terms: DrawnTerms,
  width: Width,
  places: [u16; 3],
  rules: [Ends; 2],
) {
  (x_ends, y_ends) = each((open_ends, open_ends), (rules[0], rules[1]))
  (operator, grid) =
    (drawn_operator(terms, false), Grid.plane(spaced(width), spaced(13), x_ends, y_ends))
  var values = noise(grid.size, 1)
  for at, bad in [F64.nan(), F64.infinity(), -F64.infinity()] {
    values[Int(places[at]) % grid.size] = bad
  }

  expect have_same_bits(
    Plan(operator, copy grid).apply(values),
    apply_in_order(operator, grid, values),
  )
}

test "central stencils give a plain loop's bits in every shape of whole row" {
  order = each(2, 4, 6, 8)
  grid = Grid.plane(spaced(each(32, 40, 41, 48, 56, 64, 73, 112, 129, 195)), spaced(4))
  operator = central(:x, 2, order).plus(central(:x, 1, order).times(central(:y, 1, 2)))
  plan = Plan(operator, copy grid)
  expect plan.band_at(1, 0).strips.middles is [:whole(_)]

  var values = noise(grid.size, 1)
  values[grid.index(order + 1, 0)] = F64.infinity()
  values[grid.index(grid.points(:x) - 1, 3)] = F64.nan()
  expect have_same_bits(plan.apply(values), apply_in_order(operator, grid, values))
}

test "a grid of several jobs has no seams" {
  set_time_limit(120s)

  grid = each(Grid.plane(spaced(301), spaced(230)), Grid.box(spaced(45), spaced(37), spaced(41)))
  laplacian = Operator.laplacian(grid.axes(), 4)
  expect Plan(laplacian, copy grid).schedule.job < grid.size
  expect agrees_with_plain(laplacian, grid)
}

test "tiles have no seams" {
  grid = Grid.box(spaced(25), spaced(11), spaced(10))
  (laplacian, values) = (Operator.laplacian(grid.axes(), 4), noise(grid.size, 1))
  var plan = Plan(laplacian, copy grid)
  plan.schedule = Schedule {
    job: 4 * 275,
    layer: 275,
    tile: each(1, 4, 12) * 25,
    lookahead: 775,
    margin: 100,
  }

  expect have_same_bits(plan.apply(values), apply_in_order(laplacian, grid, values))
}

// drawn/main.stet relies on this, and can't see a plan's schedule.
test "a box of 310 x 310 x 32 is tiled if its points read more than one layer" {
  stencil = each(Stencil.backward(1, 1), Stencil.forward(1, 8), Stencil.central(1, 2))
  schedule =
    Plan(Operator.along(:z, stencil), Grid.box(spaced(310), spaced(310), spaced(32))).schedule
  expect schedule.tile < schedule.layer and schedule.layer < schedule.job
}

test "a stencil never runs off its row into the next" {
  grid = Grid.box(spaced(9), spaced(7), spaced(7))
  var values = List.filled(grid.size, 1.0)
  for i in 0..9 { values[grid.index(i, 3, 3)] = 0.0 / 0.0 }
  expect Plan(central(:x, 2, 4), grid).apply(values).count(value => value.is_nan()) == 9
}

test "wrapping and mirroring never leave the line that they started on" {
  ends = each(Ends.periodic, Ends.bounded(:even, :odd), Ends.bounded(:odd, :odd))
  stencil = Stencil.derive(1, each([-1, 0, 2], [-23, 1, 40], [0, Int.max_value()]))
  (grid, axis) = (Grid.box(spaced(5), spaced(4), spaced(3), ends, ends, ends), each(Axis.all))
  var values = List.filled(grid.size, F64.nan())
  (first, stride) = (grid.index(1, 1, 1) - grid.stride(axis), grid.stride(axis))
  for step in 0..grid.points(axis) { values[first + step * stride] = 1.0 }
  found = Plan(Operator.along(axis, stencil), copy grid).apply(values)
  for step in 0..grid.points(axis) { expect found[first + step * stride].abs() < 1e-14 }
}

test "a value that isn't finite reaches only the points that give it a weight" {
  grid = Grid.plane(spaced(each(5, 9, 43)), spaced(9))
  operator = central(:x, 1, 4).plus(central(:x, 1, 2).times(central(:y, 1, 2)))
  plan = Plan(operator, copy grid)
  for column in 0..grid.points(:x) {
    var values = noise(grid.size, 1)
    values[grid.index(column, 4)] = F64.infinity()
    expect have_same_bits(plan.apply(values), apply_in_order(operator, grid, values))
  }
}

test "terms that cancel give zeros" {
  grid = Grid.plane(spaced(40), spaced(3))
  operator = central(:x, 1, 2).minus(central(:x, 1, 2))
  expect Plan(operator, grid).apply(noise(grid.size, 1)).all(value => value == 0.0)
}

test "a grid that can't keep the order is refused" {
  laplacian = Operator.laplacian([:x, :y], 4)
  expect Plan(laplacian, Grid.plane(spaced(6), spaced(5))) fails :boundary(:y, :too_few_points)
  expect Plan(laplacian, Grid.plane(spaced(6), spaced(6))) succeeds
  expect Plan(central(:z, 1, 2), Grid.plane(spaced(6), spaced(6))) fails :missing_axis(:z)
}

test "a boundary stencil that overflows is refused, though the central one fits" {
  expect Plan(central(:x, 1, 50), Grid.plane(spaced(99), spaced(2))) fails :boundary(:x, :overflow)
}
