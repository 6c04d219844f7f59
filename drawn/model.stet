// A slow model of a plan, which knows nothing of zones, strips or schedules. It follows each offset
// past the ends one mirroring at a time, takes a boundary version where that meets an open end, and
// finds each neighbor by its column, row and layer.

import big { Integer }
import stencil { Axis, Ends, Grid, Stencil, StencilRefusal, Tap }
import ./ratio { Ratio }

// An operator that's multiplied out in full, and whether `times` had any part in making it.
pub data Sum { terms: List<Term>, has_product: Bool }

// A coefficient, and the stencils along each of x, y and z.
pub data Term { coefficient: Ratio, stencils: List<List<Stencil>> }

// A point's weight on one of its neighbors isn't 0, and is too large or too small for a normal F64.
pub data OutOfRange {}

// Offsets are along z, y and x, so that they sort as the grid's list does.
data Neighbor { offsets: (Int, Int, Int), weight: F64 }

type Row = List<Frozen<List<Neighbor>>>

// One stencil's offsets and scaled weights, both exact and as an operator with no product has them.
type Taps = List<(Int, Ratio, F64)>

// Rounds as a plan does: each point adds up its neighbors in order, with fused multiply-adds.
pub fn apply(operator: Sum, grid: Grid, values: [F64]) -> List<F64> {
  terms = operator.terms
  (xs, ys, zs) = (line(:x, terms, grid), line(:y, terms, grid), line(:z, terms, grid))
  var out = List<F64>(), rows = List<Frozen<Row>>()
  for k, z in zs {
    if k == 0 or z != zs[k - 1] {
      rows = at_each(ys, y => at_each(xs, x => neighbors_of(operator, x, y, z)))
    }

    for j, row in rows {
      for i, neighbors in row {
        var sum = 0.0
        for Neighbor { offsets: (dz, dy, dx), weight } in neighbors {
          (column, row_number, layer) = (i + dx, j + dy, k + dz)
          if not (0 <= column < xs.size and 0 <= row_number < ys.size and 0 <= layer < zs.size) {
            panic("a neighbor is off the grid")
          }

          sum = values[column + xs.size * (row_number + ys.size * layer)].mul_add(weight, sum)
        }

        out.push(sum)
      }
    }
  }

  out
}

// Returns each term's taps at each point of an axis.
fn line(axis: Axis, terms: [Term], grid: Grid) -> List<List<Taps>> fails StencilRefusal {
  List.filled_by(grid.points(axis), index => terms.map(term => taps_at(axis, index, term, grid)))
}

fn taps_at(axis: Axis, index: Size, term: Term, grid: Grid) -> Taps fails StencilRefusal {
  own = term.stencils[Int(axis)]
  if own.is_empty() { return [(0, Ratio.of(1.0), 1.0)] }
  (points, ends, spacing) = (grid.points(axis), grid.ends(axis), grid.spacing(axis))
  taps = continued_taps(own, index, points, ends)
    else continued_taps([boundary_version(own, index, points)], index, points, ends)
    else panic("a boundary version fits")

  derivative = own.sum(stencil => stencil.derivative)
  (inverse, scale) = (Ratio.of(spacing).inverse_power(derivative), spacing.powi(derivative))
  taps.map(((offset, weight)) => (offset, weight.times(inverse), weight.rounded() / scale))
}

// A product's is for all its derivatives at once, at its lowest order, and as centered as fits.
fn boundary_version(own: [Stencil], index: Size, points: Size) -> Stencil fails StencilRefusal {
  if own is [only] { return only.at(index, points) }

  derivative = own.sum(stencil => stencil.derivative)
  order = own.map(stencil => stencil.order()).min() else panic("it has stencils")
  count = if derivative == 0 { 1 } else { derivative + order }
  if count > points { fail StencilRefusal.too_few_points }
  first = (index - (count - 1) / 2).clamp(0, points - count)
  Stencil.derive(derivative, List.filled_by(count, step => first + step - index))
}

// Takes one tap of each stencil in every way, and adds up the exact weights on each real point.
// Returns none if any of those paths ends past an open end.
fn continued_taps(own: [Stencil], index: Size, points: Size, ends: Ends) -> List<(Int, Ratio)>? {
  var paths: List<(Int, Integer)> = [(index, Integer.from_int(1))], bottom = Integer.from_int(1)
  for stencil in own {
    var common = Integer.from_int(1), longer = List<(Int, Integer)>()
    for tap in stencil.taps { common = common.mul_int(tap.weight.denominator) }
    for Tap { offset, weight } in stencil.taps {
      rest = common.div_rem_floor(Integer.from_int(weight.denominator)) else panic("it isn't 0")
      for (position, top) in paths {
        longer.push((position + offset, top.mul(rest.quotient).mul_int(weight.numerator)))
      }
    }

    (paths, bottom) = (longer, bottom.mul(common))
  }

  var tops = Map<Int, Integer>()
  for (position, weight) in paths {
    for (point, times) in try made_of(position, points, ends) {
      edit top = tops.get_or_insert(point, Integer.from_int(0))
      top = top.add(weight.mul_int(times))
    }
  }

  tops.retain((_, top) => not top.is_zero())
  tops.map((point, top) => (point - index, Ratio { top, bottom }))
}

// Lists the real points that the value at a position is made of, and how many times each counts.
fn made_of(position: Int, points: Size, ends: Ends) -> List<(Int, Int)>? {
  :bounded(start, end) = ends else return [(position.floor_mod(points), 1)]
  var parts = List<(Int, Int)>(), at = position, sign = 1
  while not (0 <= at < points) {
    (rule, wall) = if at < 0 { (start, 0) } else { (end, points - 1) }
    match rule {
      :open => return none
      :even => {}
      :odd => {
        parts.push((wall, 2 * sign))
        sign = -sign
      }
    }

    at = 2 * wall - at
  }

  parts + [(at, sign)]
}

// Calls `work` for each point of an axis, unless the point before it has the same taps.
fn at_each<T: Owned, E>(points: [List<Taps>], work: fn([Taps]) -> T fails E) -> List<Frozen<T>>
    fails E {
  var results = List<Frozen<T>>()
  for at, taps in points {
    results.push(
      if at > 0 and taps == points[at - 1] { copy results[at - 1] } else { Frozen.of(work(taps)) }
    )
  }

  results
}

fn neighbors_of(operator: Sum, x: [Taps], y: [Taps], z: [Taps]) -> List<Neighbor> {
  neighbors = if operator.has_product {
    rounded_once(operator.terms, x, y, z)
  } else {
    rounded_by_term(operator.terms, x, y, z)
  }

  for neighbor in neighbors {
    if not (F64.smallest_normal() <= neighbor.weight.abs() <= F64.max_value()) {
      fail OutOfRange {}
    }
  }

  neighbors.sorted_by(neighbor => neighbor.offsets)
}

fn rounded_once(terms: [Term], x: [Taps], y: [Taps], z: [Taps]) -> List<Neighbor> {
  var weights = Map<(Int, Int, Int), Ratio>()
  for at, term in terms {
    for (dx, along_x, _) in x[at] {
      in_row = term.coefficient.times(along_x)
      for (dy, along_y, _) in y[at] {
        in_layer = in_row.times(along_y)
        for (dz, along_z, _) in z[at] {
          weight = in_layer.times(along_z)
          weights[(dz, dy, dx)] = weights.get((dz, dy, dx))?.plus(weight) else weight
        }
      }
    }
  }

  weights.retain((_, weight) => not weight.top.is_zero())
  weights.map((offsets, weight) => Neighbor { offsets, weight: weight.rounded() })
}

fn rounded_by_term(terms: [Term], x: [Taps], y: [Taps], z: [Taps]) -> List<Neighbor> {
  var weights = Map<(Int, Int, Int), F64>()
  for at, term in terms {
    coefficient = term.coefficient.rounded()
    for (dx, _, along_x) in x[at] {
      for (dy, _, along_y) in y[at] {
        for (dz, _, along_z) in z[at] {
          weights.get_or_insert((dz, dy, dx), 0.0) += coefficient * along_x * along_y * along_z
        }
      }
    }
  }

  weights.retain((_, weight) => weight != 0.0)
  weights.map((offsets, weight) => Neighbor { offsets, weight })
}
