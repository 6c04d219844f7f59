// The words for a plan's claims: what each point reads, and what its result has to be.

part of plan

spec fn row_at(slabs: [Slab], j: Int, k: Int) -> [Columns] {
  slab = slabs.first_where(slab => k < slab.end) else return []
  band = slab.bands.first_where(band => j < band.end) else return []
  band.strips.row
}

// What the point in column i, row j and layer k reads.
pub spec fn Plan.loads_at(self, i: Int, j: Int, k: Int) -> [Load] {
  strips.loads_at(row_at(@slabs, j, k), i)
}

// What a plain loop over its loads gives the point at `index`, if `values` start at `origin`.
pub spec fn Plan.result_at(self, index: Int, values: [F64], origin: Int) -> F64 {
  (width, height) = (@grid.points(:x), @grid.points(:y))
  row = index / width
  weighted_sum(@loads_at(index % width, row % height, row / height), values, index - origin)
}

pub spec fn Plan.follows(self, operator: Operator) -> Bool {
  every k in 0..@grid.points(:z) {
    every j in 0..@grid.points(:y) {
      every i in 0..@grid.points(:x) { @follows_at(operator, i, j, k) }
    }
  }
}

// Whether the point's loads are made from stencils that stay on the grid there and keep the order.
pub spec fn Plan.follows_at(self, operator: Operator, i: Size, j: Size, k: Size) -> Bool {
  any x: Zone, y: Zone, z: Zone, weights: Weights {
    serves(x, :x, i, operator, @grid)
      and serves(y, :y, j, operator, @grid)
      and serves(z, :z, k, operator, @grid)
      and weights.are_from(operator)
      and weights.suit(x, y, z)
      and are_loads_in(@loads_at(i, j, k), x, y, z, weights, @grid)
  }
}

pub spec fn serves(zone: Zone, axis: Axis, index: Size, operator: Operator, grid: Grid) -> Bool {
  opaque
  zone.serves(operator.stencils_along(axis, grid.line(axis)), grid.line(axis), index)
}

pub spec fn are_loads_in(
  loads: [Load],
  x: Zone,
  y: Zone,
  z: Zone,
  weights: Weights,
  grid: Grid,
) -> Bool {
  opaque
  loads_in(x, y, z, weights, grid) returns made
    and identical(loads, made)
    and (not weights.suit(x, y, z)
      or every load in loads { weights.may_read(load.distance, x, y, z, grid) })
}

spec fn Weights.are_from(self, operator: Operator) -> Bool {
  :by_term(TermWeights { coefficients }) = self else return operator.has_product()
  operator.rounding is :by_term(own) and identical(coefficients, own)
}

spec fn Weights.suit(self, x: Zone, y: Zone, z: Zone) -> Bool {
  if self is :exact(final, _) { final.suit(x, y, z) }
}

spec fn Weights.may_read(self, distance: Int, x: Zone, y: Zone, z: Zone, grid: Grid) -> Bool {
  match self {
    :by_term(_) => is_a_tap(distance, x, y, z, grid)
    :exact(_, _) => is_within_taps(distance, x, y, z, grid)
  }
}
