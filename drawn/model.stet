// A slow model of a plan, which knows nothing of zones, strips or schedules. It follows each offset
// past the ends one mirroring at a time, takes a boundary version where that meets an open end, and
// finds each neighbor by its column, row and layer.

import big { Integer }
import stencil { Axis, Ends, Grid, Stencil, StencilRefusal, Tap }

// A coefficient, and the stencils along each of x, y and z.
pub data Term { coefficient: F64, stencils: List<List<Stencil>> }

// Offsets are along z, y and x, so that they sort as the grid's list does.
data Neighbor { offsets: (Int, Int, Int), weight: F64 }

// One stencil's offsets and scaled weights.
type Taps = List<(Int, F64)>

// Rounds as a plan does: each point adds up its neighbors in order, with fused multiply-adds.
pub fn apply(terms: [Term], grid: Grid, values: [F64]) -> List<F64> fails StencilRefusal {
  (xs, ys, zs) = (line(:x, terms, grid), line(:y, terms, grid), line(:z, terms, grid))
  var out = List<F64>(), row = List<List<Neighbor>>()
  for k, z in zs {
    for j, y in ys {
      if j == 0 or y != ys[j - 1] { row = neighbors_in_row(terms, xs, y, z) }
      for i, neighbors in row {
        var sum = 0.0
        for Neighbor { offsets: (dz, dy, dx), weight } in neighbors {
          (column, row_number, layer) = (i + dx, j + dy, k + dz)
          if not (0 <= column < xs.size and 0 <= row_number < ys.size and 0 <= layer < zs.size) {
            panic("a neighbor is off the grid")
          }

          sum = values[column + xs.size * (row_number + ys.size * layer)].mul_add(weight, sum)
        }

        out.push(sum)
      }
    }
  }

  out
}

// Returns each term's taps at each point of an axis.
fn line(axis: Axis, terms: [Term], grid: Grid) -> List<List<Taps>> fails StencilRefusal {
  List.filled_by(grid.points(axis), index => terms.map(term => taps_at(axis, index, term, grid)))
}

fn taps_at(axis: Axis, index: Size, term: Term, grid: Grid) -> Taps fails StencilRefusal {
  own = term.stencils[Int(axis)]
  if own.is_empty() { return [(0, 1.0)] }
  scale = grid.spacing(axis).powi(own.sum(stencil => stencil.derivative))
  if continued_taps(own, index, grid.points(axis), grid.ends(axis)) is some(continued) {
    return continued.map(((offset, weight)) => (offset, weight / scale))
  }

  version = boundary_version(own, index, grid.points(axis))
  taps = version.taps.filter(tap => tap.weight.numerator != 0)
  taps.map(tap => (tap.offset, tap.weight.to_float() / scale))
}

// A product's is for all its derivatives at once, at its lowest order, and as centered as fits.
fn boundary_version(own: [Stencil], index: Size, points: Size) -> Stencil fails StencilRefusal {
  if own is [only] { return only.at(index, points) }

  derivative = own.sum(stencil => stencil.derivative)
  order = own.map(stencil => stencil.order()).min() else panic("it has stencils")
  count = if derivative == 0 { 1 } else { derivative + order }
  if count > points { fail StencilRefusal.too_few_points }
  first = (index - (count - 1) / 2).clamp(0, points - count)
  Stencil.derive(derivative, List.filled_by(count, step => first + step - index))
}

// Takes one tap of each stencil in every way, and adds up the exact weights on each real point.
// Returns none if any of those paths ends past an open end.
fn continued_taps(own: [Stencil], index: Size, points: Size, ends: Ends) -> Taps? {
  var paths: List<(Int, Integer)> = [(index, Integer.from_int(1))], bottom = Integer.from_int(1)
  for stencil in own {
    var common = Integer.from_int(1), longer = List<(Int, Integer)>()
    for tap in stencil.taps { common = common.mul_int(tap.weight.denominator) }
    for Tap { offset, weight } in stencil.taps {
      rest = common.div_rem_floor(Integer.from_int(weight.denominator)) else panic("it isn't 0")
      for (position, top) in paths {
        longer.push((position + offset, top.mul(rest.quotient).mul_int(weight.numerator)))
      }
    }

    (paths, bottom) = (longer, bottom.mul(common))
  }

  var tops = Map<Int, Integer>()
  for (position, weight) in paths {
    for (point, times) in try made_of(position, points, ends) {
      edit top = tops.get_or_insert(point, Integer.from_int(0))
      top = top.add(weight.mul_int(times))
    }
  }

  tops.retain((_, top) => not top.is_zero())
  tops.map((point, top) => (point - index, top.divide_to_float(bottom) else panic("it's finite")))
}

// Lists the real points that the value at a position is made of, and how many times each counts.
fn made_of(position: Int, points: Size, ends: Ends) -> List<(Int, Int)>? {
  :bounded(start, end) = ends else return [(position.floor_mod(points), 1)]
  var parts = List<(Int, Int)>(), at = position, sign = 1
  while not (0 <= at < points) {
    (rule, wall) = if at < 0 { (start, 0) } else { (end, points - 1) }
    match rule {
      :open => return none
      :even => {}
      :odd => {
        parts.push((wall, 2 * sign))
        sign = -sign
      }
    }

    at = 2 * wall - at
  }

  parts + [(at, sign)]
}

fn neighbors_in_row(terms: [Term], xs: [List<Taps>], y: [Taps], z: [Taps]) -> List<List<Neighbor>> {
  var row = List<List<Neighbor>>()
  for i, x in xs {
    row.push(if i > 0 and x == xs[i - 1] { copy row[i - 1] } else { neighbors_of(terms, x, y, z) })
  }

  row
}

fn neighbors_of(terms: [Term], x: [Taps], y: [Taps], z: [Taps]) -> List<Neighbor> {
  var weights = Map<(Int, Int, Int), F64>()
  for at, term in terms {
    for (dx, along_x) in x[at] {
      for (dy, along_y) in y[at] {
        for (dz, along_z) in z[at] {
          weights.get_or_insert((dz, dy, dx), 0.0) += term.coefficient * along_x * along_y * along_z
        }
      }
    }
  }

  weights.retain((_, weight) => weight != 0.0)
  weights.map((offsets, weight) => Neighbor { offsets, weight }).sorted_by(found => found.offsets)
}
