// Why an operator may get no plan on a grid.

import ../exact/stencils { StencilRefusal }
import ./grid { Axis }

pub type PlanRefusal = missing_axis(Axis) | boundary(Axis, StencilRefusal) | weight_out_of_range

pub PlanRefusal is Shown {
  fn text(self) -> Text {
    match self {
      :missing_axis(axis) => "the grid has no {axis.name} axis"
      :boundary(axis, reason) => "the order can't be kept at the ends of {axis.name}: {reason}"
      :weight_out_of_range => "a coefficient or a spacing gives a weight that an F64 can't hold"
    }
  }
}

// Refuses a number that has overflowed, or underflowed and so lost its digits. It can't be 0.
internal fn in_range(number: F64) -> F64 fails PlanRefusal {
  if not number.is_finite() or number.abs() < F64.smallest_normal() { fail :weight_out_of_range }
  number
}
