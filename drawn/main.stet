// Applies drawn operators to drawn grids, with real vectors and cores, and expects the model's bits
// at every point. Most grids have some values that aren't finite. A seed repeats its case, which is
// tried with open ends and then with drawn ones. With the argument `products`, it draws terms that
// have several stencils along one axis.

import random { Rng }
import stencil { Axis, End, Ends, Grid, Operator, Plan, Span, Stencil }
import ./model { Term }

const small_cases = 12_000
const product_cases = 1500
const tiled_cases = 9

fn between(edit rng: Rng, low: Int, high: Int) -> Int { low + rng.below(high - low + 1) }

fn any_stencil(edit rng: Rng, max_order: Int) -> Stencil {
  (derivative, order) = (rng.below(4), between(edit rng, 1, max_order))
  match rng.below(6) {
    0 => Stencil.forward(derivative, order)
    1 => Stencil.backward(derivative, order)
    2 => {
      reach = [3, 9, 40][rng.below(3)]
      var offsets = List.filled_by(2 * reach + 1, step => step - reach)
      rng.shuffle(edit offsets)
      Stencil.derive(derivative, offsets[..derivative + min(order, 3)])
    }
    else => Stencil.central(derivative, order)
  }
}

fn term_along(axis: Axis, take stencil: Stencil, coefficient: F64) -> Term {
  var stencils: List<List<Stencil>> = [[], [], []]
  stencils[Int(axis)].push(stencil)
  Term { coefficient, stencils }
}

fn any_term(edit rng: Rng, axes: [Axis]) -> Term {
  var stencils: List<List<Stencil>> = [[], [], []], max_order = 10
  for axis in axes {
    if rng.below(2) == 0 { continue }
    stencils[Int(axis)].push(any_stencil(edit rng, max_order))
    max_order /= 2
  }

  Term { coefficient: F64(between(edit rng, -6, 6)) / 3.0, stencils }
}

// Half of the operators start from a Laplacian, since the fastest loops only take such shapes.
fn any_terms(edit rng: Rng, axes: [Axis]) -> List<Term> {
  var terms = List<Term>()
  if rng.below(2) == 0 {
    curvature = Stencil.central(2, between(edit rng, 1, 10))
    for axis in axes {
      terms.push(term_along(axis, copy curvature, 0.5 + rng.float()))
    }
  } else {
    terms.push(any_term(edit rng, axes))
  }

  for _ in 0..rng.below(3) { terms.push(any_term(edit rng, axes)) }
  terms
}

fn any_span(edit rng: Rng, fewest: Int, most: Int) -> Span {
  length = (0.5 + rng.float()) * [1.0, -1.0, 100.0][rng.below(3)]
  Span { start: 1.0, end: 1.0 + length, points: between(edit rng, fewest, most) }
}

fn any_grid(edit rng: Rng) -> Grid {
  match rng.below(40) {
    0 => Grid.plane(any_span(edit rng, 2, 1200), any_span(edit rng, 2, 300))
    1..=6 =>
      Grid.box(any_span(edit rng, 2, 90), any_span(edit rng, 2, 20), any_span(edit rng, 2, 16))
    7..=16 => Grid.plane(any_span(edit rng, 2, 24), any_span(edit rng, 2, 40))
    else => Grid.plane(any_span(edit rng, 2, 260), any_span(edit rng, 2, 30))
  }
}

fn any_ends(edit rng: Rng) -> Ends {
  if rng.below(3) == 0 { :periodic } else { :bounded(End.all[rng.below(3)], End.all[rng.below(3)]) }
}

// Returns a grid with the same numbers of points, but with drawn spans and rules.
fn with_any_ends(edit rng: Rng, grid: Grid) -> Grid {
  spans = grid.axes().map(axis => any_span(edit rng, grid.points(axis), grid.points(axis)))
  (x_ends, y_ends, z_ends) = (any_ends(edit rng), any_ends(edit rng), any_ends(edit rng))
  if not grid.has(:z) { return Grid.plane(spans[0], spans[1], x_ends, y_ends) }
  Grid.box(spans[0], spans[1], spans[2], x_ends, y_ends, z_ends)
}

fn any_values(edit rng: Rng, size: Size) -> List<F64> {
  odd = [F64.nan(), F64.infinity(), -F64.infinity(), F64.max_value(), -0.0, 5e-324]
  var values = List.filled_by(size, _ => rng.float() - 0.5)
  for _ in 0..rng.below(4 + size / 200) { values[rng.below(size)] = odd[rng.below(odd.size)] }
  values
}

fn operator_of(terms: [Term]) -> Operator {
  var product = Operator.identity().scaled(terms[0].coefficient)
  for at, own in terms[0].stencils {
    for stencil in own {
      product = product.times(Operator.along(Axis.all[at], stencil))
    }
  }

  // allow(may-not-terminate): each call takes one of a handful of terms.
  if terms.size == 1 { product } else { product.plus(operator_of(terms[1..])) }
}

// Panics unless a plan does what the model does. Returns false if both refuse the grid.
fn compare(name: Str, terms: [Term], grid: Grid, values: [F64]) -> Bool {
  operator = operator_of(terms)
  expected = model.apply(terms, grid, values) catch _ {
    _ = Plan(operator, copy grid) catch :boundary(_, :too_few_points) { return false }
    panic("{name} should have been refused")
  }

  // No result is this number, so it shows a point that was skipped, even one that should be NaN.
  var found = List.filled(grid.size, 1234.5)
  plan = Plan(operator, copy grid) catch reason { panic("{name} was refused: {reason}") }
  plan.apply_into(values, edit found)
  for at, value in found {
    if value.bits() != expected[at].bits() {
      panic("{name} has {value} at {at}, not {expected[at]}")
    }
  }

  true
}

// Compares on an open grid, and then with drawn ends. Returns how many of the two weren't refused.
fn compare_both(name: Str, edit rng: Rng, terms: [Term], open: Grid) -> Int {
  values = any_values(edit rng, open.size)
  ruled = with_any_ends(edit rng, open)
  [compare(name, terms, open, values), compare("{name} with ends", terms, ruled, values)].count(
    was_applied => was_applied
  )
}

fn compare_small(seed: Size) -> Int {
  var rng = random.new(u64(seed))
  grid = any_grid(edit rng)
  terms = any_terms(edit rng, grid.axes())
  compare_both("small case {seed}", edit rng, terms, grid)
}

// Each term gets one or two more stencils along a drawn axis, which often has one already.
fn compare_product(seed: Size) -> Int {
  var rng = random.new(u64(seed))
  grid = any_grid(edit rng)
  var terms = any_terms(edit rng, grid.axes())
  for edit term in terms {
    axis = rng.below(grid.axes().size)
    for _ in 0..=rng.below(2) { term.stencils[axis].push(any_stencil(edit rng, 4)) }
  }

  compare_both("product case {seed}", edit rng, terms, grid)
}

// plan.tests checks that a box this large is tiled if its points read more than one layer.
fn compare_tiled(seed: Size) -> Int {
  var rng = random.new(u64(seed))
  (x, y) = (any_span(edit rng, 310, 340), any_span(edit rng, 310, 340))
  grid = Grid.box(x, y, any_span(edit rng, 32, 41))
  order = between(edit rng, 1, 8)
  slopes = [Stencil.central(1, order), Stencil.forward(1, order), Stencil.backward(1, order)]
  terms = any_terms(edit rng, grid.axes()) + [term_along(:z, slopes[seed % 3], 1.0)]
  compare_both("tiled case {seed}", edit rng, terms, grid)
}

fn compare_all<E>(kind: Str, cases: Size, compare_one: fn(Size) -> Int fails E) fails E {
  var applied = 0
  for seed in 0..cases { applied += compare_one(seed) }

  Console.print("{applied} of {2 * cases} {kind} cases were applied, and the rest refused")
  if not (cases < applied < 2 * cases) { panic("the {kind} cases are too one-sided") }
}

fn main() {
  if Env.args().any(arg => arg == "products") {
    compare_all("product", product_cases, compare_product)
    return
  }

  compare_all("small", small_cases, compare_small)
  for seed in 0..tiled_cases {
    if compare_tiled(seed) != 2 { panic("tiled case {seed} was refused") }
  }
}
