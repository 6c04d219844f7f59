import math { pi }
import ../exact/stencils { Stencil }
import ../test/helpers { central, ring, two_rows, unit }
import ./grid { Span }

// Each derivative along x multiplies this by 3, and each along y or z by -2.
fn growth(p: Point) -> F64 { (3.0 * p.x - 2.0 * p.y - 2.0 * p.z).exp() }

fn is_near(observed: F64?, order: F64) -> Bool {
  observed is some(seen) and (seen - order).abs() < 0.25
}

fn shown_orders(report: Convergence) -> List<Text> {
  report.levels.filter_map(level => level.order).map(order => order.to_fixed(2))
}

test "a Laplacian reaches its order on a plane, boundaries included" {
  order = each(2, 4, 6)
  grid = Grid.plane(unit(17), unit(15))
  report =
    Convergence.measure(Operator.laplacian(grid.axes(), order), grid, growth, p => 13.0 * growth(p))
  expect report.verdict == :reached and report.promised == order
  expect is_near(report.observed, F64(order))
  expect report.levels.map(level => level.grid.points(:x)) == [17, 33, 65, 129]
  expect report.levels[0].order is none
  expect report.levels[1].worst == Point { x: 1.0, y: 0.0, z: 0.0 }
}

test "an order that is still climbing when rounding takes over is neither reached nor missed" {
  grid = Grid.plane(unit(11), unit(9))
  report =
    Convergence.measure(Operator.laplacian(grid.axes(), 6), grid, growth, p => 13.0 * growth(p))
  expect report.verdict == :still_rising and is_near(report.observed, 5.5)
}

test "a sound stencil whose order dips on these grids is unsettled, and finer ones settle it" {
  (rate, phase) = (19.81, 2.44)
  (refinements, last_order, verdict) = each((3, "1.47", "unsettled"), (6, "1.96", "reached"))
  report = Convergence.measure(
    central(:x, 2, 2),
    two_rows(unit(17)),
    p => (rate * p.x + phase).sin(),
    p => -rate * rate * (rate * p.x + phase).sin(),
    CheckOptions { refinements },
  )
  expect shown_orders(report)[..3] == ["2.91", "2.13", "1.47"]
  expect shown_orders(report)[refinements - 1] == last_order
  expect "{report}".ends_with("\npromised order 2: {verdict}")
}

test "a sound stencil of a high order is unsettled if only its last order dips" {
  (rate, phase) = (14.95, 0.09)
  report = Convergence.measure(
    central(:x, 1, 8),
    two_rows(unit(17)),
    p => (rate * p.x + phase).sin(),
    p => rate * (rate * p.x + phase).cos(),
  )
  expect shown_orders(report) == ["8.12", "8.15", "7.43"] and report.verdict == :unsettled
}

test "a mixed derivative in a box reaches the lower of its orders" {
  operator = central(:x, 1, 4).times(Operator.along(:z, Stencil.forward(1, 2)))
  grid = Grid.box(unit(6), unit(2), unit(6))
  report = Convergence.measure(operator, grid, growth, p => -6.0 * growth(p))
  expect report.verdict == :reached and is_near(report.observed, 2.0)
}

fn shown_errors(report: Convergence) -> List<Text> {
  report.levels.map(level => scientific(level.error))
}

test "a periodic wave reaches its order, and is never sampled at the span's end" {
  var farthest = 0.0
  report = Convergence.measure(
    central(:x, 2, 4),
    ring(1.0, 16),
    p => {
      farthest = max(farthest, p.x)
      (2.0 * pi * p.x + 0.7).sin()
    },
    p => if p.x < 1.0 { -4.0 * pi * pi * (2.0 * pi * p.x + 0.7).sin() } else { F64.nan() },
  )
  expect report.levels.map(level => (level.grid.points(:x), level.grid.points(:y)))
    == [(16, 2), (32, 3), (64, 5), (128, 9)]
  expect shown_errors(report) == ["1.03e-2", "6.47e-4", "4.07e-5", "2.55e-6"]
  expect report.verdict == :reached and farthest == 127.0 / 128.0
}

test "a function that isn't periodic misses on a periodic axis" {
  report = Convergence.measure(central(:x, 1, 2), ring(1.0, 16), p => p.x, _ => 1.0)
  expect report.levels.map(level => level.error) == [8.0, 16.0, 32.0, 64.0]
  expect report.verdict == :missed
}

test "a function that continues smoothly past both walls reaches its order" {
  report = Convergence.measure(
    central(:x, 2, 4),
    Grid.plane(unit(17), unit(2), x_ends: :bounded(:odd, :even)),
    p => 5.0 + (1.5 * pi * p.x).sin(),
    p => -2.25 * pi * pi * (1.5 * pi * p.x).sin(),
  )
  expect shown_errors(report) == ["1.84e-3", "1.16e-4", "7.25e-6", "4.53e-7"]
  expect report.verdict == :reached
}

test "a function that isn't smooth enough misses, and the report shows where" {
  report = Convergence.measure(
    central(:x, 1, 4),
    two_rows(unit(9)),
    p => p.x.pow(2.5),
    p => 2.5 * p.x.pow(1.5),
  )
  expect report.verdict == :missed and is_near(report.observed, 1.5)
  expect report.levels[3].worst.x == 0.0
}

test "a real fault is unsettled on one measurement, and misses on more" {
  (refinements, verdict) = each((1, Verdict.unsettled), (2, Verdict.missed), (3, Verdict.missed))
  report = Convergence.measure(
    central(:x, 2, 4),
    two_rows(unit(17)),
    p => p.x.pow(4.5),
    p => 4.5 * 3.5 * p.x.pow(2.5),
    CheckOptions { refinements },
  )
  expect shown_orders(report).join(" ") == "2.50 ".repeat(refinements).trim()
  expect report.verdict == verdict
}

test "a derivative that is 1% off misses" {
  report = Convergence.measure(
    central(:x, 1, 4),
    two_rows(unit(17)),
    p => (3.0 * p.x).sin(),
    p => 3.03 * (3.0 * p.x).cos(),
  )
  expect shown_orders(report) == ["0.03", "0.00", "0.00"] and report.verdict == :missed
}

test "a wrong derivative misses, even if coarse grids hide it" {
  report = Convergence.measure(
    central(:x, 1, 2),
    two_rows(unit(17)),
    growth,
    p => 3.0 * growth(p) + 0.01,
    CheckOptions { refinements: 6 },
  )
  expect is_near(report.levels[1].order, 2.0)
  expect report.verdict == :missed
}

test "an error that only the finest grid shows is a miss" {
  spike = 1.0 / 32.0
  report = Convergence.measure(
    central(:x, 1, 2),
    two_rows(unit(5)),
    p => p.x,
    p => if p.x == spike { 2.0 } else { 1.0 },
  )
  expect report.verdict == :missed and report.levels[3].worst.x == spike
}

test "rounding on the finest grids isn't blamed on the stencil" {
  start = each(0.0, 1000.1)
  report = Convergence.measure(
    central(:x, 2, 4),
    two_rows(unit(12, start)),
    p => (3.0 * (p.x - start)).exp(),
    p => 9.0 * (3.0 * (p.x - start)).exp(),
    CheckOptions { refinements: 9 },
  )
  expect report.levels[9].error > report.levels[8].error and report.levels[9].order is none
  expect report.verdict == :reached
}

test "a function that shows no error proves nothing about the order" {
  scale = each(0.0, 0.7)
  report = Convergence.measure(
    central(:x, 2, 2),
    two_rows(unit(7)),
    p => scale * p.x.powi(3),
    p => scale * 6.0 * p.x,
  )
  expect report.verdict == :lost_in_rounding and report.observed is none
}

test "rounding isn't blamed on the stencil in the far tail of a bell curve" {
  report = Convergence.measure(
    central(:x, 2, 4),
    Grid.plane(Span { start: 27.0, end: 27.1, points: 17 }, unit(2)),
    p => (-p.x * p.x).exp(),
    p => (4.0 * p.x * p.x - 2.0) * (-p.x * p.x).exp(),
  )
  expect report.verdict == :lost_in_rounding
}

test "rounding isn't blamed on the stencil when terms cancel" {
  curvature = central(:x, 2, 4)
  nothing = curvature.scaled(0.1).plus(curvature.scaled(0.2)).minus(curvature.scaled(0.3))
  expect Convergence.measure(nothing, two_rows(unit(17)), growth, _ => 0.0).verdict
    == :lost_in_rounding
}

test "a real error isn't taken for rounding when the values are huge" {
  report = Convergence.measure(
    central(:x, 1, 2),
    two_rows(unit(17, 1000.0)),
    p => 1e306 * (p.x - 1000.0).sin(),
    p => 1e306 * (p.x - 1000.0).cos(),
  )
  expect report.verdict == :reached
}

test "the rounding is the largest sum of weights, times the noise in a sample and its coordinates" {
  // The end stencil's weights add up to 4 / h, the largest sample is 6, and x reaches 2 with
  // slope 3.
  report = Convergence.measure(central(:x, 1, 2), two_rows(unit(5, 1.0)), p => 3.0 * p.x, _ => 3.0)
  expect report.levels[0].rounding == 16.0 * (6.0 + 2.0 * 3.0) * F64.epsilon()
}

type Halvings = Int where 0 <= it <= 24
type Order = Int where 1 <= it <= 6

type Derivative = Int where 1 <= it <= 3
type Shrinking = Int where 0 <= it <= 600
type Exponent = Int where -900 <= it <= 1014

test "where the stencils are exact, the estimate of rounding covers the whole error" (
  derivative: Derivative,
  order: Order,
  tenths: [i8; 2],
  shrinking: Shrinking,
) {
  // Two terms cancel but for `left` tenths, and the values or the results may be subnormal.
  (left, extra) = (F64(tenths[0]), F64(tenths[1]))
  scale = each(F64(0.5).powi(shrinking), F64(2).powi(shrinking))
  size = each(0.7, 1e-200, 1e-315)
  term = central(:x, derivative, order).scaled(scale)
  report = Convergence.measure(
    term.scaled((left + extra) / 10.0).minus(term.scaled(0.1).scaled(extra)),
    two_rows(unit(10)),
    p => size * p.x.powi(derivative),
    _ => size * scale * (left / 10.0 * [1.0, 2.0, 6.0][derivative - 1]),
    CheckOptions { refinements: 1 },
  )
  expect report.levels.all(level => level.error <= level.rounding)
}

fn order_of_wave(size: F64) -> F64? {
  report = Convergence.measure(
    central(:x, 1, 2),
    two_rows(unit(9, 1e4)),
    p => size * (p.x - 1e4).sin(),
    p => size * (p.x - 1e4).cos(),
  )
  report.observed
}

test "a function's units don't change what's measured" (exponent: Exponent) {
  order = order_of_wave(F64(2).powi(exponent))
  expect is_near(order, 2.0) and order == order_of_wave(1.0)
}

// A constant has estimates of about 0, so `exact` alone sets each grid's error. It's called once
// for each point, and so its first point starts the next grid.
fn with_errors(errors: [F64], order: Order, tolerance: F64) -> Convergence {
  var level = -1
  Convergence.measure(
    Operator.along(:x, Stencil.forward(1, order)),
    two_rows(unit(9)),
    _ => 1.0,
    p => {
      if p.x == 0.0 and p.y == 0.0 { level += 1 }
      if p.x == 0.5 { errors[level] } else { 0.0 }
    },
    CheckOptions { refinements: errors.size - 1, tolerance },
  )
}

test "an order is reached just if the last real error is that many halvings below the one before" (
  drawn: [Halvings?; 4],
  order: Order,
) {
  // A grid with none has only rounding for an error.
  errors = drawn.map(level => level.map(count => F64(0.5).powi(count)) else 0.0)
  fell = drawn.find_last_where(level => level is not none) is some(at)
    and at > 0
    and drawn[at - 1] is some(before)
    and drawn[at] is some(after)
    and after - before >= order
  expect (with_errors(errors, order, 0.25).verdict is :reached) == fell
}

test "the tolerance is the caller's own" {
  errors = [1.0, F64(2).pow(-3.5)]
  expect with_errors(errors, 4, 0.49).verdict == :unsettled
  expect with_errors(errors, 4, 0.51).verdict == :reached
}

test "with a tolerance as large as the order, an error that doesn't fall counts as reached" {
  (options, verdict) =
    each((CheckOptions {}, Verdict.missed), (CheckOptions { tolerance: 2.0 }, Verdict.reached))
  report = Convergence.measure(central(:x, 1, 2), two_rows(unit(5)), p => p.x, _ => 2.0, options)
  expect report.levels.map(level => level.error) == [1.0; 4] and report.verdict == verdict
}

test "an operator with no stencil promises an exact result" {
  (error, verdict) = each((0.0, "lost in rounding"), (1.0, "missed"))
  report = Convergence.measure(Operator.identity(), two_rows(unit(5)), p => p.x, p => p.x + error)
  expect report.levels.map(level => level.error) == [error; 4]
  expect "{report}".ends_with("\npromised an exact result: {verdict}")
}

test "an error that stays or grows is a miss, however fast it fell before" {
  expect with_errors([1.0, 1e-3, 1e-6, each(1e-6, 1e-3, 1e300)], 1, 0.25).verdict == :missed
}

test "an error that doesn't fall is never unsettled, whatever the tolerance" (
  drawn: [Halvings; 3],
  order: Order,
) {
  errors = drawn.map(count => F64(0.5).powi(count))
  last = errors[2] * each(1.0, 1.5, 1e6)
  tolerance = each(0.0, 0.25, F64(order) - 0.01, F64(order), F64(order) + 1.0)
  expect with_errors([errors[0], errors[1], errors[2], last], order, tolerance).verdict
    != :unsettled
}

test "a grid that gives no order is skipped in looking for the order before" {
  // The third grid's error is too small to give an order, but the fourth's is measured from it.
  (first, verdict) = each((4.0, Verdict.unsettled), (3.5, Verdict.missed))
  fallen = F64(2).pow(-first)
  levels = [(1.0, 0.0), (fallen, 0.0), (fallen / 16.0, 1.0), (fallen / 128.0, 0.0)].map(
    ((error, rounding)) => Level {
      grid: two_rows(unit(2)),
      error,
      worst: Point { x: 0.0, y: 0.0, z: 0.0 },
      rounding,
    }
  )
  report = conclude(levels, 4, 0.25)
  expect report.levels[2].order is none and report.observed == 3.0
  expect report.verdict == verdict
}

test "a wrong derivative misses, even if its error has only just appeared" {
  // This wave is 0 at each point of the first two grids.
  rate = 8.0 * pi
  report = Convergence.measure(
    central(:x, 2, 2),
    two_rows(unit(5)),
    p => (rate * p.x).sin(),
    p => -20.0 * rate * rate * (rate * p.x).sin(),
  )
  expect is_near(report.observed, 0.0)
  expect report.verdict == :missed
}

fn where_it_fails(f: fn(Point) -> F64, exact: fn(Point) -> F64) -> Point? {
  _ = Convergence.measure(central(:x, 1, 2), two_rows(unit(5)), f, exact) catch NotFinite(e) {
    return e.at
  }

  none
}

test "a value that isn't finite is never taken for a small error" {
  middle = Point { x: 0.5, y: 0.0, z: 0.0 }
  bad = each(0.0 / 0.0, F64.infinity())
  expect where_it_fails(p => if p == middle { bad } else { 0.0 }, _ => 0.0) == middle
  expect where_it_fails(_ => 0.0, p => if p == middle { bad } else { 0.0 }) == middle
  expect where_it_fails(p => if p == middle { bad } else { 0.0 }, _ => bad) == middle
}

test "a grid that is too small or too large is refused" {
  expect Convergence.measure(
    central(:x, 2, 4),
    two_rows(unit(5)),
    growth,
    growth,
  ) fails PlanRefusal.boundary(:x, :too_few_points)
  options = CheckOptions { refinements: Int.max_value() }
  expect Convergence.measure(
    central(:x, 2, 4),
    two_rows(unit(9)),
    growth,
    growth,
    options,
  ) fails GridRefusal.too_large
}

test "a check whose finest grid's points would run together is refused before any call" {
  grid = Grid.plane(Span { start: 1e9, end: 1e9 + 1e-4, points: 17 }, unit(2))
  options = CheckOptions { refinements: 2 }
  report = Convergence.measure(central(:x, 1, 2), grid, p => p.x - 1e9, _ => 1.0, options)
  expect report.verdict == :lost_in_rounding

  expect Convergence.measure(
    central(:x, 1, 2),
    grid,
    _ => panic("f was called"),
    _ => panic("exact was called"),
  ) fails GridRefusal.bad_spacing(:x)
}

test judge {
  4, [3.75], 0.25          => :reached
  4, [3.74], 0.25          => :unsettled
  4, [1.875], 0.25         => :unsettled
  4, [1.874], 0.25         => :missed
  4, [1.0], 0.25           => :missed
  4, [1.0, 4.0], 0.25      => :reached
  4, [1.0, 5.0], 0.0       => :reached
  4, [4.0, 3.0], 0.25      => :unsettled
  4, [4.0, 2.0], 0.25      => :unsettled
  4, [4.0, 1.0], 0.25      => :missed
  4, [3.75, 3.0], 0.25     => :unsettled
  4, [3.74, 3.0], 0.25     => :missed
  4, [3.5, 3.0], 0.25      => :missed
  4, [3.0, 4.0, 3.0], 0.25 => :unsettled
  4, [3.0, 3.5], 0.25      => :still_rising
  4, [2.0, 2.5], 0.25      => :missed
  4, [-9.0, 0.0], 0.25     => :missed
  4, [], 0.25              => :lost_in_rounding
  1, [-0.5], 1.0           => :missed
  1, [-1.5], 2.0           => :missed
  none, [9.0], 0.25        => :missed
}

test scientific {
  0.0      => "0"
  1.0      => "1.00e0"
  0.9999   => "1.00e0"
  1.254e-7 => "1.25e-7"
  5e-324   => "4.94e-324"
}
