import ../test/helpers { slope }
import ./ends { Ends, open_ends }
import ./grid { Axis, Span }

// Lists the loads of the grid's first point.
fn first_loads(operator: Operator, grid: Grid) -> Text {
  loads = FinalWeights(operator, grid).loads_in(Region { x: 0, y: 0, z: 0 }, grid)
  loads.map(load => "{load.distance}: {load.weight}").join(", ")
}

// Its spacing is 1.
fn cube(ends: Ends) -> Grid {
  side = Span { start: 0.0, end: if ends is :periodic { 10.0 } else { 9.0 }, points: 10 }
  Grid.box(side, side, side, ends, ends, ends)
}

test "a point gets its weights in order, by the rules at the ends, and none that cancel" {
  (ends, expected) = each(
    (open_ends, "0: -4.5, 1: 2, 2: -0.5, 10: 2, 20: -0.5, 100: 2, 200: -0.5"),
    (Ends.periodic, "1: 0.5, 9: -0.5, 10: 0.5, 90: -0.5, 100: 0.5, 900: -0.5"),
    (Ends.bounded(:odd, :odd), "0: -3, 1: 1, 10: 1, 100: 1"),
    (Ends.bounded(:even, :even), ""),
  )

  slopes = slope(:z, 2).plus(slope(:x, 2)).plus(slope(:y, 2))
  expect first_loads(slopes.times(Operator.identity()), cube(ends)) == expected
}
