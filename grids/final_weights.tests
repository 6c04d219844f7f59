import ../exact/stencils { Stencil }
import ./compound { Compound }
import ./ends { Ends, open_ends }
import ./grid { Axis, Span }

// Lists the loads of the grid's first point.
fn first_loads(sum: Expansion, grid: Grid) -> Text {
  along = Axis.all.map(axis => zones.divide(sum.pieces[Int(axis)].list, grid.line(axis)))
  weights = FinalWeights(sum, along[0], along[1], along[2])
  loads = weights.loads_in(along[0][0], along[1][0], along[2][0], grid)
  loads.map(load => "{load.distance}: {load.weight}").join(", ")
}

// Its spacing is 1.
fn cube(ends: Ends) -> Grid {
  side = Span { start: 0.0, end: if ends is :periodic { 10.0 } else { 9.0 }, points: 10 }
  Grid.box(side, side, side, ends, ends, ends)
}

fn slope(axis: Axis, grid: Grid) -> Expansion {
  Expansion.along(axis, Compound.of(Stencil.central(1, 2)), grid)
}

test "a point gets its weights in order, by the rules at the ends, and none that cancel" {
  (ends, expected) = each(
    (open_ends, "0: -4.5, 1: 2, 2: -0.5, 10: 2, 20: -0.5, 100: 2, 200: -0.5"),
    (Ends.periodic, "1: 0.5, 9: -0.5, 10: 0.5, 90: -0.5, 100: 0.5, 900: -0.5"),
    (Ends.bounded(:odd, :odd), "0: -3, 1: 1, 10: 1, 100: 1"),
    (Ends.bounded(:even, :even), ""),
  )

  grid = cube(ends)
  expect first_loads(slope(:z, grid).plus(slope(:x, grid)).plus(slope(:y, grid)), grid) == expected
}

test "a weight that's too small for an F64 isn't left out" {
  tiny = Expansion.of_number(1e-200) else panic("it's finite")
  expect first_loads(tiny.times(tiny, cube(open_ends)), cube(open_ends)) == "0: 0"
}
