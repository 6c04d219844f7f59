// A slow model of a plan, which knows nothing of zones, strips or schedules. It asks `Stencil.at`
// for each point's stencils, and finds each neighbor by its column, row and layer.

import stencil { Axis, Grid, Stencil, StencilRefusal }

// A coefficient, and the stencil along each of x, y and z.
pub data Term { coefficient: F64, stencils: List<Stencil?> }

// Offsets are along z, y and x, so that they sort as the grid's list does.
data Neighbor { offsets: (Int, Int, Int), weight: F64 }

// One stencil's offsets and scaled weights.
type Taps = List<(Int, F64)>

// Rounds as a plan does: each point adds up its neighbors in order, with fused multiply-adds.
pub fn apply(terms: [Term], grid: Grid, values: [F64]) -> List<F64> fails StencilRefusal {
  (xs, ys, zs) = (line(:x, terms, grid), line(:y, terms, grid), line(:z, terms, grid))
  var out = List<F64>(), row = List<List<Neighbor>>()
  for k, z in zs {
    for j, y in ys {
      if j == 0 or y != ys[j - 1] { row = neighbors_in_row(terms, xs, y, z) }
      for i, neighbors in row {
        var sum = 0.0
        for Neighbor { offsets: (dz, dy, dx), weight } in neighbors {
          // `index` panics if the neighbor is off the grid along any axis.
          sum = values[grid.index(i + dx, j + dy, k + dz)].mul_add(weight, sum)
        }

        out.push(sum)
      }
    }
  }

  out
}

// Returns each term's taps at each point of an axis.
fn line(axis: Axis, terms: [Term], grid: Grid) -> List<List<Taps>> fails StencilRefusal {
  List.filled_by(grid.points(axis), index => terms.map(term => taps_at(axis, index, term, grid)))
}

fn taps_at(axis: Axis, index: Size, term: Term, grid: Grid) -> Taps fails StencilRefusal {
  own = term.stencils[Int(axis)] else return [(0, 1.0)]
  scale = grid.spacing(axis).powi(own.derivative)
  taps = own.at(index, grid.points(axis)).taps.filter(tap => tap.weight.numerator != 0)
  taps.map(tap => (tap.offset, tap.weight.to_float() / scale))
}

fn neighbors_in_row(terms: [Term], xs: [List<Taps>], y: [Taps], z: [Taps]) -> List<List<Neighbor>> {
  var row = List<List<Neighbor>>()
  for i, x in xs {
    row.push(if i > 0 and x == xs[i - 1] { copy row[i - 1] } else { neighbors_of(terms, x, y, z) })
  }

  row
}

fn neighbors_of(terms: [Term], x: [Taps], y: [Taps], z: [Taps]) -> List<Neighbor> {
  var weights = Map<(Int, Int, Int), F64>()
  for at, term in terms {
    for (dx, along_x) in x[at] {
      for (dy, along_y) in y[at] {
        for (dz, along_z) in z[at] {
          weights.get_or_insert((dz, dy, dx), 0.0) += term.coefficient * along_x * along_y * along_z
        }
      }
    }
  }

  weights.retain((_, weight) => weight != 0.0)
  weights.map((offsets, weight) => Neighbor { offsets, weight }).sorted_by(found => found.offsets)
}
