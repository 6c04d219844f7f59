// Combines stencils into differential operators, which don't yet belong to any grid.

part multiplying

import ../exact/stencils { Stencil, StencilRefusal }
import ./compound { Compound }
import ./ends { Line }
import ./expansion { Expansion }
import ./grid { Axis, Grid }
import ./pieces { Piece, Pieces, pieces_of, products }

// A sum of terms, such as f_xx + f_yy - 0.5 f_xy.
pub type Operator {
  internal readonly terms: List<Term>,
  // The sums that its products multiply, each of which may multiply earlier ones. Equal ones are
  // kept once, or an operator that's built from itself would double with each step.
  internal readonly factors: List<List<Term>> = [],
  // How many factors its longest product has, if those within others are counted. It stops at one
  // more than `max_length`.
  length: Size = 1,
}
  claim multiply_only(@terms, @factors.size)
  claim every at, terms in @factors { multiply_only(terms, at) }

// A product's exact weights get longer with each factor, so one that's squared 30 times would fill
// the memory.
const max_length = 20_000

// The product of some numbers, at most one stencil, and some of the operator's factors.
internal data Term {
  // These are the bits of F64s, so that a NaN equals itself.
  scales: List<u64> = [],
  along: Along? = none,
  multiplies: List<Size> = [],
}

internal data Along { axis: Axis, stencil: Compound }

fn Term.stencil_along(self, axis: Axis) -> Compound? {
  if @along is some(along) and along.axis == axis { along.stencil } else { none }
}

// Whether they multiply nothing but the first `count` factors.
pub spec fn multiply_only(terms: [Term], count: Int) -> Bool {
  every term in terms {
    every place in term.multiplies { place < count }
  }
}

// Whether every one of its stencils has at least this order.
pub spec fn Operator.has_order(self, order: Int) -> Bool {
  every along: Along {
    if @has_stencil(along) { along.stencil.degree >= along.stencil.derivative + order - 1 }
  }
}

pub spec fn Operator.has_stencil(self, along: Along) -> Bool {
  have_stencil(@terms, along) or any terms in @factors { have_stencil(terms, along) }
}

pub spec fn have_stencil(terms: [Term], along: Along) -> Bool {
  any term in terms { term.along == along }
}

pub spec fn Operator.acts_along(self, axis: Axis) -> Bool {
  any along: Along { @has_stencil(along) and along.axis == axis }
}

internal fn Operator.has_product(self) -> Bool { not @factors.is_empty() }
internal fn Operator.is_too_long(self) -> Bool { @length > max_length }

// Applies a stencil along one axis. Where it reaches past an open end, a boundary version takes its
// place.
pub fn Operator.along(axis: Axis, stencil: Stencil) -> Operator {
  claim every order: Int { result.has_order(order) == (stencil.order() >= order) }
  claim result.terms is [term]
    and not result.has_product()
    and term.along is some(only)
    and only.axis == axis
    and only.stencil.is_just(stencil)

  Operator { terms: [Term { along: Along { axis, stencil: Compound.of(stencil) } }] }
}

// Leaves each value as it is. It's the f in a sum such as f + dt * f_xx.
pub fn Operator.identity() -> Operator { Operator { terms: [Term {}] } }

// Adds up the central second derivatives along these axes, which are usually `grid.axes()`.
pub fn Operator.laplacian(axes: [Axis], order: Int) -> Operator fails StencilRefusal {
  claim if succeeds { result.has_order(order) }

  stencil = Stencil.central(2, order)
  Operator { terms: axes.flat_map(axis => Operator.along(axis, stencil).terms) }
}

pub fn Operator.plus(self, other: Operator) -> Operator {
  claim every order: Int {
    result.has_order(order) == (@has_order(order) and other.has_order(order))
  }

  (factors, places) = @joined(other)
  Operator {
    terms: @terms + renumbered(other.terms, places),
    factors,
    length: max(@length, other.length),
  }
}

pub fn Operator.minus(self, other: Operator) -> Operator { @plus(other.scaled(-1.0)) }

pub fn Operator.scaled(self, by: F64) -> Operator {
  claim every order: Int { result.has_order(order) == @has_order(order) }

  Operator { ..self, terms: @terms.map(term => Term { ..term, scales: term.scales + [by.bits()] }) }
}

// Applies one operator to the other's result, as in f_xy or the biharmonic. Stencils that share an
// axis become one, with a boundary version of its own, since one that's applied twice loses order
// near a boundary.
pub fn Operator.times(self, other: Operator) -> Operator {
  claim every order: Int {
    if @has_order(order) and other.has_order(order) { result.has_order(order) }
  }

  if @terms.is_empty() or other.terms.is_empty() { return Operator { terms: [] } }
  var (factors, places) = @joined(other)
  others = renumbered(other.terms, places)
  (left, right) = (as_product(@terms, edit factors), as_product(others, edit factors))
  Operator {
    terms: [
      Term { scales: left.scales + right.scales, multiplies: left.multiplies + right.multiplies },
    ],
    factors,
    length: min(@length + other.length, max_length + 1),
  }
}

// Returns a term with no stencil of its own that does what these terms do. A product stays one flat
// list, since it's much faster to multiply by many short factors than by a long one.
fn as_product(terms: [Term], edit factors: List<List<Term>>) -> Term {
  if terms is [only] and not only.multiplies.is_empty() and only.multiplies.size <= max_length {
    return only
  }

  Term { multiplies: [place_for(terms, edit factors, factors.size)] }
}

// Returns both operators' factors, and where each of the other's is among them.
fn Operator.joined(self, other: Operator) -> (List<List<Term>>, List<Size>) {
  claim are_joined(result.0, result.1, @factors, other.factors)

  var factors = copy @factors, places = List<Size>()
  for done, terms in other.factors {
    invariant are_joined(factors, places, @factors, other.factors[..done])

    places.push(place_for(renumbered(terms, places), edit factors, @factors.size))
  }

  (factors, places)
}

spec fn are_joined(
  all: [List<Term>],
  places: [Size],
  own: [List<Term>],
  others: [List<Term>],
) -> Bool {
  all.size >= own.size
    and (every at, terms in own { all[at] == terms })
    and places.size == others.size
    and (every at, place in places {
      place < all.size and are_renumbered(all[place], others[at], places)
    })
    and (every at in own.size..all.size {
      any place in places { place == at }
    })
    and every at, terms in all { multiply_only(terms, at) }
}

spec fn are_renumbered(made: [Term], terms: [Term], places: [Size]) -> Bool {
  made.size == terms.size and every at, term in terms {
    made[at].scales == term.scales
      and made[at].along == term.along
      and made[at].multiplies.size == term.multiplies.size
      and every nth, place in term.multiplies {
        place < places.size and made[at].multiplies[nth] == places[place]
      }
  }
}

fn renumbered(terms: [Term], places: [Size]) -> List<Term> {
  claim are_renumbered(result, terms, places)

  terms.map(term => Term { ..term, multiplies: term.multiplies.map(place => places[place]) })
}

// Returns where these terms are among the factors, and adds them unless they're in the first
// `count`.
fn place_for(terms: [Term], edit factors: List<List<Term>>, count: Size) -> Size {
  if factors[..count].find_where(factor => factor == terms) is some(place) { return place }
  factors.push(terms)
  factors.size - 1
}

// Multiplies a term's scales in turn, as is done for an operator with no product.
internal fn Term.rounded_coefficient(self) -> F64 {
  var coefficient = 1.0
  for bits in @scales { coefficient = product(coefficient, F64.from_bits(bits)) }
  coefficient
}

// Multiplies two coefficients. An underflow would pass for a true 0, or hide its lost digits if it
// were scaled up again. So it gives NaN, which a plan refuses as it does an overflow's infinity.
fn product(one: F64, other: F64) -> F64 {
  underflows = one != 0.0 and other != 0.0 and (one * other).abs() < F64.smallest_normal()
  if underflows { F64.nan() } else { one * other }
}

// Returns the promised order of accuracy, which is the lowest of its stencils'. It's none if there
// are no stencils, since the operator is then exact.
pub fn Operator.order(self) -> Int? {
  claim (result is none) == every along: Along { not @has_stencil(along) }
  claim if result is some(order) { @has_order(order) and not @has_order(order + 1) }

  @stencils().map(along => along.stencil.order()).min()
}

fn Operator.stencils(self) -> List<Along> {
  claim every along: Along { result.has(along) == @has_stencil(along) }

  var all = @terms.filter_map(term => term.along)
  for done, terms in @factors {
    invariant every along: Along {
      all.has(along)
        == (have_stencil(@terms, along) or any at in 0..done { have_stencil(@factors[at], along) })
    }

    all.append(terms.filter_map(term => term.along))
  }

  all
}
