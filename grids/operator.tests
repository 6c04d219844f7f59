fn slope(axis: Axis, order: Int) -> Operator { Operator.along(axis, Stencil.central(1, order)) }

fn Operator.outline(self) -> List<Text> {
  @terms.map(term => "{term.coefficient}{term.factors.map(factor => factor.axis.name).join("")}")
}

test "sums and products multiply out" {
  left = slope(:x, 2).scaled(3.0).minus(Operator.identity())
  right = slope(:y, 2).plus(slope(:z, 2).scaled(2.0))
  expect left.times(right).outline() == ["3xy", "6xz", "-1y", "-2z"]
  expect Operator.laplacian([:x, :z], 2).outline() == ["1x", "1z"]
}

test "an operator promises the lowest order of its stencils" {
  expect slope(:x, 6).plus(slope(:y, 4)).order() == 4
  expect slope(:x, 2).times(slope(:y, 8)).plus(Operator.identity()).order() == 2
  expect Operator.identity().order() is none
}

test "a product can't use an axis twice" {
  expect Operator.laplacian([:x, :y], 2).times(slope(:y, 2)) fails SameAxisTwice { axis: :y }
}
