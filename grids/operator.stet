// Combines stencils into differential operators, which don't yet belong to any grid.

part multiplying, lemmas/algebra

import ../exact/stencils { Stencil, StencilRefusal }
import ./compound { Compound }
import ./ends { Line }
import ./expansion { Expansion }
import ./grid { Axis, Grid }
import ./pieces { Piece, Pieces, pieces_of, products }
import ./rounding { Rounding }

// A sum of terms, such as f_xx + f_yy - 0.5 f_xy.
pub type Operator {
  internal readonly terms: List<Term>,
  // The sums that its products multiply, each of which may multiply earlier ones. Equal ones are
  // kept once, or an operator that's built from itself would double with each step.
  internal readonly factors: List<List<Term>> = [],
  // How many factors its longest product has, if those within others are counted. It stops at one
  // more than `max_length`.
  length: Size = 1,
  internal readonly rounding: Rounding,
}
  claim are_in_order(@factors) and multiply_only(@terms, @factors.size)
  claim match @rounding {
    :by_term(coefficients) => @factors.is_empty() and coefficients.size == @terms.size
    :once => not @factors.is_empty()
  }

// A product's exact weights get longer with each factor, so one that's squared 30 times would fill
// the memory.
const max_length = 20_000

// The product of some numbers, at most one stencil, and some of the operator's factors.
internal data Term {
  // These are the bits of F64s, so that a NaN equals itself.
  scales: List<u64> = [],
  along: Along? = none,
  multiplies: List<Size> = [],
}

internal data Along { axis: Axis, stencil: Compound }

fn Term.stencil_along(self, axis: Axis) -> Compound? {
  if @along is some(along) and along.axis == axis { along.stencil } else { none }
}

// Whether they multiply nothing but the first `count` factors.
pub spec fn multiply_only(terms: [Term], count: Int) -> Bool {
  every term in terms {
    every place in term.multiplies { place < count }
  }
}

pub spec fn are_in_order(factors: [List<Term>]) -> Bool {
  every at, terms in factors { multiply_only(terms, at) }
}

// Whether every one of its stencils has at least this order.
pub spec fn Operator.has_order(self, order: Int) -> Bool {
  every along: Along {
    if @has_stencil(along) { along.stencil.degree >= along.stencil.derivative + order - 1 }
  }
}

pub spec fn Operator.has_stencil(self, along: Along) -> Bool {
  have_stencil(@terms, along) or any terms in @factors { have_stencil(terms, along) }
}

pub spec fn have_stencil(terms: [Term], along: Along) -> Bool {
  any term in terms { term.along == along }
}

pub spec fn Operator.acts_along(self, axis: Axis) -> Bool {
  any along: Along { @has_stencil(along) and along.axis == axis }
}

pub spec fn Operator.has_product(self) -> Bool { not @factors.is_empty() }

internal fn Operator.is_too_long(self) -> Bool { @length > max_length }

// Applies a stencil along one axis. Where it reaches past an open end, a boundary version takes its
// place.
pub fn Operator.along(axis: Axis, stencil: Stencil) -> Operator {
  claim every order: Int { result.has_order(order) == (stencil.order() >= order) }
  claim result.terms is [term]
    and not result.has_product()
    and term.along is some(only)
    and only.axis == axis
    and only.stencil.is_just(stencil)

  unscaled_sum([Term { along: Along { axis, stencil: Compound.of(stencil) } }])
}

// Leaves each value as it is. It's the f in a sum such as f + dt * f_xx.
pub fn Operator.identity() -> Operator { unscaled_sum([Term {}]) }

// Adds up the central second derivatives along these axes, which are usually `grid.axes()`.
pub fn Operator.laplacian(axes: [Axis], order: Int) -> Operator fails StencilRefusal {
  claim if succeeds { result.has_order(order) }

  stencil = Stencil.central(2, order)
  unscaled_sum(axes.flat_map(axis => Operator.along(axis, stencil).terms))
}

fn unscaled_sum(take terms: List<Term>) -> Operator {
  proved require every term in terms { term.scales.is_empty() and term.multiplies.is_empty() }

  Operator { rounding: :by_term(List.filled(terms.size, F64(1).bits())), terms }
}

// This and `minus` are inlined so that a chain of them moves its terms, and doesn't copy them.
pub inline fn Operator.plus(self, other: Operator) -> Operator {
  claim every order: Int {
    result.has_order(order) == (@has_order(order) and other.has_order(order))
  }

  claim every put: Integers { result.value(put) == @value(put) + other.value(put) }

  (factors, others) = @joined(other)
  length = max(@length, other.length)
  Operator { terms: @terms + others, factors, length, rounding: @rounding.plus(other.rounding) }
}

pub inline fn Operator.minus(self, other: Operator) -> Operator { @plus(other.scaled(-1.0)) }

pub fn Operator.scaled(self, by: F64) -> Operator {
  claim every order: Int { result.has_order(order) == @has_order(order) }

  terms = @terms.map(term => Term { ..term, scales: term.scales + [by.bits()] })
  Operator { ..self, terms, rounding: @rounding.scaled(by) }
}

// Applies one operator to the other's result, as in f_xy or the biharmonic. Stencils that share an
// axis become one, with a boundary version of its own, since one that's applied twice loses order
// near a boundary.
pub fn Operator.times(self, other: Operator) -> Operator {
  claim every order: Int {
    if @has_order(order) and other.has_order(order) { result.has_order(order) }
  }

  // It has a term for each pair of theirs, and no others, once it's multiplied out.
  claim every put: Integers { result.value(put) == @value(put) * other.value(put) }

  if @terms.is_empty() or other.terms.is_empty() { return unscaled_sum([]) }
  var (factors, others) = @joined(other)
  spec joined = factors
  left = as_product(@terms, edit factors)
  spec with_left = factors
  right = as_product(others, edit factors)
  term = left.times(right)
  prove every put: Integers {
    value_of([term], values_of(factors, put), put) == @value(put) * other.value(put)
  } by {
    later_factors_change_nothing(others, with_left, joined, put)
    later_factors_change_nothing([left], factors, with_left, put)
    values = values_of(factors, put)
    terms_multiply(term, left, right, values, put)
  }

  length = min(@length + other.length, max_length + 1)
  Operator { terms: [term], factors, length, rounding: :once }
}

// Neither may have a stencil of its own.
fn Term.times(self, other: Term) -> Term {
  Term { scales: @scales + other.scales, multiplies: @multiplies + other.multiplies }
}

// Returns a term with no stencil of its own that does what these terms do. A product stays one flat
// list, since it's much faster to multiply by many short factors than by a long one.
fn as_product(terms: [Term], edit factors: List<List<Term>>) -> Term {
  proved require are_in_order(factors), multiply_only(terms, factors.size)
  claim are_in_order(factors) and begins_with(factors, old factors)
  claim every at in (old factors).size..factors.size { factors[at] == terms }
  claim result.along is none and multiply_only([result], factors.size)
  claim every put: Integers {
    result.value(values_of(factors, put), put) == value_of(terms, values_of(old factors, put), put)
  } by {
    factor_has_its_value(factors, result.multiplies[0], put)
  }

  if terms is [only] and only.along is none and 0 < only.multiplies.size <= max_length {
    return only
  }

  Term { multiplies: [place_for(terms, edit factors, factors.size)] }
}

// Returns both operators' factors, and the other's terms as they refer to those.
fn Operator.joined(self, other: Operator) -> (List<List<Term>>, List<Term>) {
  claim are_in_order(result.0)
    and begins_with(result.0, @factors)
    and multiply_only(result.1, result.0.size)
  claim any places: List<Size> {
    are_joined(result.0, places, @factors, other.factors)
      and are_renumbered(result.1, other.terms, places)
  }

  claim every put: Integers {
    values = values_of(result.0, put)
    value_of(@terms, values, put) == @value(put)
      and value_of(result.1, values, put) == other.value(put)
  }

  var factors = copy @factors, places = List<Size>()
  for done, terms in other.factors {
    invariant are_joined(factors, places, @factors, other.factors[..done])

    places.push(place_for(renumbered(terms, places), edit factors, @factors.size))
  }

  moved = renumbered(other.terms, places)
  prove every put: Integers {
    values = values_of(factors, put)
    value_of(@terms, values, put) == @value(put)
      and value_of(moved, values, put) == other.value(put)
  } by {
    joining_keeps_values(self, other, factors, places, moved, put)
  }

  (factors, moved)
}

fn renumbered(terms: [Term], places: [Size]) -> List<Term> {
  claim are_renumbered(result, terms, places)

  terms.map(term => Term { ..term, multiplies: term.multiplies.map(place => places[place]) })
}

// Returns where these terms are among the factors, and adds them unless they're in the first
// `count`.
fn place_for(terms: [Term], edit factors: List<List<Term>>, count: Size) -> Size {
  if factors[..count].find_where(factor => factor == terms) is some(place) { return place }
  factors.push(terms)
  factors.size - 1
}

// Returns each term's own stencil along an axis. With no product, that's all that it does there.
internal fn Operator.term_stencils(self, axis: Axis) -> List<Compound?> {
  // A plan and its claims both start from this, so it mustn't lose a stencil or add one.
  claim result.size == @terms.size and every at, term in @terms {
    every stencil: Compound {
      (result[at] == stencil) == (term.along == Along { axis, stencil })
    }
  }

  claim every line: Line {
    every own in result { @allows(own, axis, line) }
  }

  @terms.map(term => term.stencil_along(axis))
}

// Returns the promised order of accuracy, which is the lowest of its stencils'. It's none if there
// are no stencils, since the operator is then exact.
pub fn Operator.order(self) -> Int? {
  claim (result is none) == every along: Along { not @has_stencil(along) }
  claim if result is some(order) { @has_order(order) and not @has_order(order + 1) }

  @stencils().map(along => along.stencil.order()).min()
}

fn Operator.stencils(self) -> List<Along> {
  claim every along: Along { result.has(along) == @has_stencil(along) }

  var all = @terms.filter_map(term => term.along)
  for terms in @factors { all.append(terms.filter_map(term => term.along)) }

  all
}
