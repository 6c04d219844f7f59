// Combines stencils into differential operators, which don't yet belong to any grid.

import ../exact/stencils { Stencil, StencilRefusal }
import ./grid { Axis }

// A sum of terms, such as f_xx + f_yy - 0.5 f_xy.
pub type Operator { internal terms: List<Term> }

// A coefficient times at most one stencil along each axis.
internal data Term { coefficient: F64, factors: List<Factor> }
internal data Factor { axis: Axis, stencil: Stencil }

internal fn Term.stencil_along(self, axis: Axis) -> Stencil? {
  @factors.first_where(factor => factor.axis == axis)?.stencil
}

pub data SameAxisTwice { axis: Axis }

pub SameAxisTwice is Shown {
  fn text(self) -> Text {
    "both operators act along {@axis.name}, so derive one stencil for the higher derivative"
  }
}

// Applies a stencil along one axis. Where it doesn't fit, a boundary version takes its place.
pub fn Operator.along(axis: Axis, take stencil: Stencil) -> Operator {
  Operator { terms: [Term { coefficient: 1.0, factors: [Factor { axis, stencil }] }] }
}

// Leaves each value as it is. It's the f in a sum such as f + dt * f_xx.
pub fn Operator.identity() -> Operator {
  Operator { terms: [Term { coefficient: 1.0, factors: [] }] }
}

// Adds up the central second derivatives along these axes, which are usually `grid.axes()`.
pub fn Operator.laplacian(axes: [Axis], order: Int) -> Operator fails StencilRefusal {
  stencil = Stencil.central(2, order)
  Operator { terms: axes.flat_map(axis => Operator.along(axis, copy stencil).terms) }
}

pub fn Operator.plus(self, other: Operator) -> Operator { Operator { terms: @terms + other.terms } }

pub fn Operator.minus(self, other: Operator) -> Operator { @plus(other.scaled(-1.0)) }

pub fn Operator.scaled(self, by: F64) -> Operator {
  Operator { terms: @terms.map(term => Term { ..term, coefficient: term.coefficient * by }) }
}

// Applies one operator to the other's result, which gives mixed derivatives such as f_xy. They
// can't share an axis, since a stencil that's applied twice loses order near a boundary.
pub fn Operator.times(self, other: Operator) -> Operator fails SameAxisTwice {
  var terms = List<Term>()
  for left in @terms {
    for right in other.terms {
      for factor in right.factors {
        if left.stencil_along(factor.axis) is not none { fail SameAxisTwice { axis: factor.axis } }
      }

      coefficient = left.coefficient * right.coefficient
      terms.push(Term { coefficient, factors: left.factors + right.factors })
    }
  }

  Operator { terms }
}

// Returns the promised order of accuracy, which is the lowest of its stencils'. It's none if there
// are no stencils, since the operator is then exact.
pub fn Operator.order(self) -> Int? {
  @terms.flat_map(term => term.factors.map(factor => factor.stencil.order())).min()
}
