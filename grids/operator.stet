// Combines stencils into differential operators, which don't yet belong to any grid.

import ../exact/stencils { Stencil, StencilRefusal }
import ./compound { Compound }
import ./grid { Axis }

// A sum of terms, such as f_xx + f_yy - 0.5 f_xy.
pub type Operator { internal terms: List<Term> }

// A coefficient times at most one stencil along each axis.
internal type Term { internal readonly coefficient: F64, internal readonly factors: List<Factor> }
  claim every later in 0..@factors.size {
    every earlier in 0..later { @factors[earlier].axis != @factors[later].axis }
  }

internal data Factor { axis: Axis, stencil: Compound }

internal fn Term.stencil_along(self, axis: Axis) -> Compound? {
  claim every factor in @factors {
    if factor.axis == axis { result == factor.stencil }
  }

  claim (result is none) == every factor in @factors { factor.axis != axis }

  @factors.first_where(factor => factor.axis == axis)?.stencil
}

// Whether every one of its stencils has at least this order.
pub spec fn Operator.has_order(self, order: Int) -> Bool {
  every term in @terms { term.has_order(order) }
}

spec fn Term.has_order(self, order: Int) -> Bool {
  every factor in @factors {
    factor.stencil.degree >= factor.stencil.derivative + order - 1
  }
}

pub spec fn Operator.acts_along(self, axis: Axis) -> Bool {
  any term in @terms {
    any factor in term.factors { factor.axis == axis }
  }
}

internal fn Operator.stencils_along(self, axis: Axis) -> List<Compound?> {
  // A plan and its claims both start from this, so it mustn't lose a stencil or add one.
  claim result.size == @terms.size and every at, term in @terms {
    every stencil: Compound {
      (result[at] == stencil) == term.factors.has(Factor { axis, stencil })
    }
  }

  @terms.map(term => term.stencil_along(axis))
}

// Applies a stencil along one axis. Where it reaches past an open end, a boundary version takes its
// place.
pub fn Operator.along(axis: Axis, stencil: Stencil) -> Operator {
  claim every order: Int { result.has_order(order) == (stencil.order() >= order) }
  claim result.terms is [term]
    and term.factors is [only]
    and only.axis == axis
    and only.stencil.is_just(stencil)

  factor = Factor { axis, stencil: Compound.of(stencil) }
  Operator { terms: [Term { coefficient: 1.0, factors: [factor] }] }
}

// Leaves each value as it is. It's the f in a sum such as f + dt * f_xx.
pub fn Operator.identity() -> Operator {
  Operator { terms: [Term { coefficient: 1.0, factors: [] }] }
}

// Adds up the central second derivatives along these axes, which are usually `grid.axes()`.
pub fn Operator.laplacian(axes: [Axis], order: Int) -> Operator fails StencilRefusal {
  claim if succeeds { result.has_order(order) }

  stencil = Stencil.central(2, order)
  Operator { terms: axes.flat_map(axis => Operator.along(axis, stencil).terms) }
}

pub fn Operator.plus(self, other: Operator) -> Operator {
  claim every order: Int {
    result.has_order(order) == (@has_order(order) and other.has_order(order))
  }

  Operator { terms: @terms + other.terms }
}

pub fn Operator.minus(self, other: Operator) -> Operator { @plus(other.scaled(-1.0)) }

pub fn Operator.scaled(self, by: F64) -> Operator {
  claim every order: Int { result.has_order(order) == @has_order(order) }

  Operator {
    terms: @terms.map(term => Term { ..term, coefficient: product(term.coefficient, by) }),
  }
}

// Applies one operator to the other's result, as in f_xy or the biharmonic. Stencils that share an
// axis become one, with a boundary version of its own, since one that's applied twice loses order
// near a boundary.
pub fn Operator.times(self, other: Operator) -> Operator {
  claim every order: Int {
    if @has_order(order) and other.has_order(order) { result.has_order(order) }
  }

  // It has a term for each pair of theirs, and no others.
  claim every left in @terms {
    every right in other.terms {
      any term in result.terms { are_product(term.factors, left, right) }
    }
  }

  claim every term in result.terms {
    any left in @terms {
      any right in other.terms { are_product(term.factors, left, right) }
    }
  }

  claim if not @shares_axis(other) { result.terms.size == @terms.size * other.terms.size }

  // Like terms are collected, or ten heat steps would have 3^10. Across different axes there's
  // little to collect, and it would change the last bits of results that callers already have.
  collects = @shares_axis(other)
  var terms = List<Term>()
  for left in @terms {
    for right in other.terms {
      term = left.times(right)
      if collects and terms.find_where(earlier => earlier.is_like(term)) is some(at) {
        terms[at].coefficient += term.coefficient
      } else {
        terms.push(term)
      }
    }
  }

  Operator { terms }
}

fn Operator.shares_axis(self, other: Operator) -> Bool {
  claim result == any axis: Axis { @acts_along(axis) and other.acts_along(axis) }

  Axis.all.any(axis => @has_stencil_along(axis) and other.has_stencil_along(axis))
}

fn Operator.has_stencil_along(self, axis: Axis) -> Bool {
  @terms.any(term => term.stencil_along(axis) is not none)
}

// Terms with opposite signs stay apart. If they canceled here, the checker wouldn't know how much
// rounding was left behind.
fn Term.is_like(self, other: Term) -> Bool {
  (@coefficient < 0.0) == (other.coefficient < 0.0) and @factors == other.factors
}

// Whether these have, along each axis, the product of two terms' stencils, or else the only one.
pub spec fn are_product(factors: [Factor], left: Term, right: Term) -> Bool {
  opaque
  every axis: Axis {
    made = factors.first_where(factor => factor.axis == axis)?.stencil
    match (left.stencil_along(axis), right.stencil_along(axis)) {
      (some(outer), some(inner)) => made is some(stencil) and stencil.is_product_of(outer, inner)
      (outer, inner) => made == (outer else inner)
    }
  }
}

fn Term.times(self, other: Term) -> Term {
  claim are_product(result.factors, self, other)
  claim every order: Int {
    result.has_order(order) == (@has_order(order) and other.has_order(order))
  }

  var factors = List<Factor>()
  for axis in Axis.all {
    if both(@stencil_along(axis), other.stencil_along(axis)) is some(stencil) {
      factors.push(Factor { axis, stencil })
    }
  }

  Term { coefficient: product(@coefficient, other.coefficient), factors }
}

fn both(left: Compound?, right: Compound?) -> Compound? {
  if left is some(one) and right is some(other) { one.times(other) } else { left else right }
}

// Multiplies two coefficients. An underflow would pass for a true 0, or hide its lost digits if it
// were scaled up again. So it gives NaN, which a plan refuses as it does an overflow's infinity.
fn product(one: F64, other: F64) -> F64 {
  underflows = one != 0.0 and other != 0.0 and (one * other).abs() < F64.smallest_normal()
  if underflows { F64.nan() } else { one * other }
}

// Returns the promised order of accuracy, which is the lowest of its stencils'. It's none if there
// are no stencils, since the operator is then exact.
pub fn Operator.order(self) -> Int? {
  claim (result is none) == every term in @terms { term.factors.is_empty() }
  claim if result is some(order) { @has_order(order) and not @has_order(order + 1) }

  @terms.flat_map(term => term.factors.map(factor => factor.stencil.order())).min()
}
