// What each region of a grid reads for an operator, and with what weights. This is the only place
// that chooses between the two ways of rounding them.

import ./final_weights { FinalWeights }
import ./grid { Grid }
import ./operator { Operator }
import ./refusal { PlanRefusal }
import ./strips { Load }
import ./term_weights { TermWeights }
import ./zones { is_long_enough }
import ./zoning { Region, Zoning, wanted_along }

internal type Weights = by_term(TermWeights) | once(FinalWeights)

pub spec fn Weights.are_from(self, operator: Operator, grid: Grid) -> Bool {
  @zoning().is_for(operator, grid) and match self {
    :by_term(own) => operator.rounding is :by_term(given)
      and own.coefficients.size == given.size
      and every at, bits in given { identical(own.coefficients[at], F64.from_bits(bits)) }
    :once(own) => operator.has_product() and own.are_from(operator, grid)
  }
}

// Whether the operator, once it's multiplied out, has a term whose stencils are in these places.
pub spec fn Weights.have_term(self, term: [Int; 3]) -> Bool {
  match self {
    :by_term(own) => own.have_term(term)
    :once(own) => own.have_term(term)
  }
}

pub spec fn Weights.may_read(self, distance: Int, region: Region, grid: Grid) -> Bool {
  any term: [Int; 3] {
    @have_term(term) and @zoning().is_a_tap(distance, term, region, grid)
  }
}

internal fn Weights.new(operator: Operator, grid: Grid) -> Weights fails PlanRefusal {
  claim if succeeds { result.are_from(operator, grid) }
  claim if fails :boundary(axis, :too_few_points) {
    not is_long_enough(grid.points(axis), wanted_along(axis, operator, grid))
  }

  claim if fails :boundary(axis, _) { grid.line(axis).has_open_end() }

  match operator.rounding {
    :by_term(coefficients) => :by_term(TermWeights(operator, coefficients, grid))
    :once => :once(FinalWeights(operator, grid))
  }
}

internal fn Weights.zoning(self) -> read Zoning {
  match self {
    :by_term(own) => own.zoning
    :once(own) => own.zoning
  }
}

// Returns the loads of a region's points, in order. A value that several terms read gets one load.
internal fn Weights.loads_in(self, region: Region, grid: Grid) -> List<Load> fails PlanRefusal {
  claim if succeeds {
    every load in result { @may_read(load.distance, region, grid) }
  }

  claim succeeds or fails :weight_out_of_range

  match self {
    :by_term(own) => own.loads_in(region, grid)
    :once(own) => own.loads_in(region, grid)
  }
}

// Estimates how many times over a result can have the rounding that's in the values. Only the
// checker needs this.
internal fn Weights.gain(self, grid: Grid) -> F64 {
  match self {
    :by_term(own) => own.gain(grid)
    :once(own) => own.gain()
  }
}
