// Applies drawn operators to drawn grids, with real vectors and cores, and expects the model's bits
// at every point. Most grids have some values that aren't finite. A seed repeats its case, which is
// tried with open ends and then with drawn ones. With the argument `products`, it draws terms that
// have several stencils along one axis, and with `nests`, sums and products of sums and products.

import random { Rng }
import stencil { Axis, End, Ends, Grid, Operator, Plan, Span, Stencil, StencilRefusal }
import ./model { OutOfRange, Sum, Term }
import ./ratio { Ratio }

const small_cases = 12_000
const product_cases = 1500
const nest_cases = 1500
const tiled_cases = 9

// An operator, and the model's version of it.
data Drawn { operator: Operator, sum: Sum }

fn between(edit rng: Rng, low: Int, high: Int) -> Int { low + rng.below(high - low + 1) }

fn any_stencil(edit rng: Rng, max_order: Int) -> Stencil {
  (derivative, order) = (rng.below(4), between(edit rng, 1, max_order))
  match rng.below(6) {
    0 => Stencil.forward(derivative, order)
    1 => Stencil.backward(derivative, order)
    2 => {
      reach = [3, 9, 40][rng.below(3)]
      var offsets = List.filled_by(2 * reach + 1, step => step - reach)
      rng.shuffle(edit offsets)
      Stencil.derive(derivative, offsets[..derivative + min(order, 3)])
    }
    else => Stencil.central(derivative, order)
  }
}

fn term_along(axis: Axis, take stencil: Stencil, coefficient: F64) -> Term {
  var stencils: List<List<Stencil>> = [[], [], []]
  stencils[Int(axis)].push(stencil)
  Term { coefficient: Ratio.of(coefficient), stencils }
}

fn any_term(edit rng: Rng, axes: [Axis]) -> Term {
  var stencils: List<List<Stencil>> = [[], [], []], max_order = 10
  for axis in axes {
    if rng.below(2) == 0 { continue }
    stencils[Int(axis)].push(any_stencil(edit rng, max_order))
    max_order /= 2
  }

  Term { coefficient: Ratio.of(F64(between(edit rng, -6, 6)) / 3.0), stencils }
}

// Half of the operators start from a Laplacian, since the fastest loops only take such shapes.
fn any_terms(edit rng: Rng, axes: [Axis]) -> List<Term> {
  var terms = List<Term>()
  if rng.below(2) == 0 {
    curvature = Stencil.central(2, between(edit rng, 1, 10))
    for axis in axes {
      terms.push(term_along(axis, copy curvature, 0.5 + rng.float()))
    }
  } else {
    terms.push(any_term(edit rng, axes))
  }

  for _ in 0..rng.below(3) { terms.push(any_term(edit rng, axes)) }
  terms
}

fn any_span(edit rng: Rng, fewest: Int, most: Int) -> Span {
  length = (0.5 + rng.float()) * [1.0, -1.0, 100.0][rng.below(3)]
  Span { start: 1.0, end: 1.0 + length, points: between(edit rng, fewest, most) }
}

fn any_grid(edit rng: Rng) -> Grid {
  match rng.below(40) {
    0 => Grid.plane(any_span(edit rng, 2, 1200), any_span(edit rng, 2, 300))
    1..=6 =>
      Grid.box(any_span(edit rng, 2, 90), any_span(edit rng, 2, 20), any_span(edit rng, 2, 16))
    7..=16 => Grid.plane(any_span(edit rng, 2, 24), any_span(edit rng, 2, 40))
    else => Grid.plane(any_span(edit rng, 2, 260), any_span(edit rng, 2, 30))
  }
}

fn any_ends(edit rng: Rng) -> Ends {
  if rng.below(3) == 0 { :periodic } else { :bounded(End.all[rng.below(3)], End.all[rng.below(3)]) }
}

// Returns a grid with the same numbers of points, but with drawn spans and rules.
fn with_any_ends(edit rng: Rng, grid: Grid) -> Grid {
  spans = grid.axes().map(axis => any_span(edit rng, grid.points(axis), grid.points(axis)))
  (x_ends, y_ends, z_ends) = (any_ends(edit rng), any_ends(edit rng), any_ends(edit rng))
  if not grid.has(:z) { return Grid.plane(spans[0], spans[1], x_ends, y_ends) }
  Grid.box(spans[0], spans[1], spans[2], x_ends, y_ends, z_ends)
}

fn any_values(edit rng: Rng, size: Size) -> List<F64> {
  odd = [F64.nan(), F64.infinity(), -F64.infinity(), F64.max_value(), -0.0, 5e-324]
  var values = List.filled_by(size, _ => rng.float() - 0.5)
  for _ in 0..rng.below(4 + size / 200) { values[rng.below(size)] = odd[rng.below(odd.size)] }
  values
}

// This only calls `times` for a term that has several stencils.
fn Drawn.of(terms: [Term]) -> Drawn {
  Term { coefficient, stencils } = terms[0]
  factors = Axis.all.flat_map(axis => stencils[Int(axis)].map(own => Operator.along(axis, own)))
  var operator = (factors.first() else Operator.identity()).scaled(coefficient.rounded())
  for at in 1..factors.size { operator = operator.times(factors[at]) }
  first = Drawn { operator, sum: Sum { terms: terms[..1], has_product: factors.size > 1 } }

  // allow(may-not-terminate): each call takes one of a handful of terms.
  if terms.size == 1 { first } else { first.plus(Drawn.of(terms[1..])) }
}

fn Drawn.plus(self, other: Drawn) -> Drawn {
  has_product = @sum.has_product or other.sum.has_product
  Drawn {
    operator: @operator.plus(other.operator),
    sum: Sum { terms: @sum.terms + other.sum.terms, has_product },
  }
}

fn Drawn.scaled(self, by: F64) -> Drawn {
  terms = @sum.terms.map(term => Term { ..term, coefficient: term.coefficient.times(Ratio.of(by)) })
  Drawn { operator: @operator.scaled(by), sum: Sum { ..@sum, terms } }
}

fn Drawn.times(self, other: Drawn) -> Drawn {
  terms = @sum.terms.flat_map(left => other.sum.terms.map(right => Term {
    coefficient: left.coefficient.times(right.coefficient),
    stencils: List.filled_by(3, axis => left.stencils[axis] + right.stencils[axis]),
  }))

  Drawn { operator: @operator.times(other.operator), sum: Sum { terms, has_product: true } }
}

fn any_nest(edit rng: Rng, axes: [Axis], depth: Size) -> Drawn {
  if depth == 0 {
    if rng.below(4) == 0 {
      return Drawn.of([Term { coefficient: Ratio.of(1.0), stencils: [[], [], []] }])
    }

    axis = axes[rng.below(axes.size)]
    return Drawn.of([term_along(axis, any_stencil(edit rng, 2), 1.0)])
  }

  // allow(may-not-terminate): the depth starts at 2 or less.
  (one, other) = (any_nest(edit rng, axes, depth - 1), any_nest(edit rng, axes, depth - 1))
  match rng.below(5) {
    0 => one.scaled(rng.float() - 0.5)
    1 => one.plus(one.scaled([-1.0, -0.9, -0.999_999_999][rng.below(3)]))
    2 => one.plus(other)
    3 => one.plus(other.times(one))
    else => one.times(other)
  }
}

// Panics unless a plan does what the model does. Returns false if both refuse it.
fn compare(name: Str, drawn: Drawn, grid: Grid, values: [F64]) -> Bool {
  operator = drawn.operator
  expected = model.apply(drawn.sum, grid, values) catch fault {
    _ = Plan(operator, copy grid) catch reason {
      is_right = match fault {
        StencilRefusal(_) => reason is :boundary(_, :too_few_points)
        OutOfRange(_) => reason is :weight_out_of_range
      }

      if not is_right { panic("{name} was refused for the wrong reason: {reason}") }
      return false
    }

    panic("{name} should have been refused")
  }

  // No result is this number, so it shows a point that was skipped, even one that should be NaN.
  var found = List.filled(grid.size, 1234.5)
  plan = Plan(operator, copy grid) catch reason { panic("{name} was refused: {reason}") }
  plan.apply_into(values, edit found)
  for at, value in found {
    if value.bits() != expected[at].bits() {
      panic("{name} has {value} at {at}, not {expected[at]}")
    }
  }

  true
}

// Compares on an open grid, and then with drawn ends. Returns how many of the two weren't refused.
fn compare_both(name: Str, edit rng: Rng, drawn: Drawn, open: Grid) -> Int {
  values = any_values(edit rng, open.size)
  ruled = with_any_ends(edit rng, open)
  [compare(name, drawn, open, values), compare("{name} with ends", drawn, ruled, values)].count(
    was_applied => was_applied
  )
}

fn compare_small(seed: Size) -> Int {
  var rng = random.new(u64(seed))
  grid = any_grid(edit rng)
  terms = any_terms(edit rng, grid.axes())
  compare_both("small case {seed}", edit rng, Drawn.of(terms), grid)
}

// Each term gets one or two more stencils along a drawn axis, which often has one already.
fn compare_product(seed: Size) -> Int {
  var rng = random.new(u64(seed))
  grid = any_grid(edit rng)
  var terms = any_terms(edit rng, grid.axes())
  for edit term in terms {
    axis = rng.below(grid.axes().size)
    for _ in 0..=rng.below(2) { term.stencils[axis].push(any_stencil(edit rng, 4)) }
  }

  compare_both("product case {seed}", edit rng, Drawn.of(terms), grid)
}

fn compare_nest(seed: Size) -> Int {
  var rng = random.new(u64(seed))
  (x, y, z) = (any_span(edit rng, 2, 24), any_span(edit rng, 2, 14), any_span(edit rng, 2, 7))
  grid = if rng.below(4) == 0 { Grid.box(x, y, z) } else { Grid.plane(x, y) }
  product = any_nest(edit rng, grid.axes(), 2).times(any_nest(edit rng, grid.axes(), 1))
  drawn = product.scaled(rng.float()).plus(any_nest(edit rng, grid.axes(), 1))
  compare_both("nest {seed}", edit rng, drawn, grid)
}

// plan.tests checks that a box this large is tiled if its points read more than one layer.
fn compare_tiled(seed: Size) -> Int {
  var rng = random.new(u64(seed))
  (x, y) = (any_span(edit rng, 310, 340), any_span(edit rng, 310, 340))
  grid = Grid.box(x, y, any_span(edit rng, 32, 41))
  order = between(edit rng, 1, 8)
  slopes = [Stencil.central(1, order), Stencil.forward(1, order), Stencil.backward(1, order)]
  terms = any_terms(edit rng, grid.axes()) + [term_along(:z, slopes[seed % 3], 1.0)]
  compare_both("tiled case {seed}", edit rng, Drawn.of(terms), grid)
}

fn compare_all<E>(kind: Str, cases: Size, compare_one: fn(Size) -> Int fails E) fails E {
  var applied = 0
  for seed in 0..cases { applied += compare_one(seed) }

  Console.print("{applied} of {2 * cases} {kind} cases were applied, and the rest refused")
  if not (cases < applied < 2 * cases) { panic("the {kind} cases are too one-sided") }
}

fn main() {
  if Env.args().any(arg => arg == "products") {
    compare_all("product", product_cases, compare_product)
    return
  }

  if Env.args().any(arg => arg == "nests") {
    compare_all("nested", nest_cases, compare_nest)
    return
  }

  compare_all("small", small_cases, compare_small)
  for seed in 0..tiled_cases {
    if compare_tiled(seed) != 2 { panic("tiled case {seed} was refused") }
  }
}
