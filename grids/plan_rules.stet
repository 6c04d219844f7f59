// The words for a plan's claims: what each point reads, and what its result has to be.

part of plan

spec fn row_at(slabs: [Slab], j: Int, k: Int) -> [Columns] {
  slab = slabs.first_where(slab => k < slab.end) else return []
  band = slab.bands.first_where(band => j < band.end) else return []
  band.strips.row
}

// What the point in column i, row j and layer k reads.
pub spec fn Plan.loads_at(self, i: Int, j: Int, k: Int) -> [Load] {
  strips.loads_at(row_at(@slabs, j, k), i)
}

// What a plain loop over its loads gives the point at `index`, if `values` start at `origin`.
pub spec fn Plan.result_at(self, index: Int, values: [F64], origin: Int) -> F64 {
  (width, height) = (@grid.points(:x), @grid.points(:y))
  row = index / width
  weighted_sum(@loads_at(index % width, row % height, row / height), values, index - origin)
}

pub spec fn Plan.follows(self, operator: Operator) -> Bool {
  every k in 0..@grid.points(:z) {
    every j in 0..@grid.points(:y) {
      every i in 0..@grid.points(:x) { @follows_at(operator, i, j, k) }
    }
  }
}

// Whether the point's loads are made from stencils that stay on the grid there and keep the order,
// and each is at the taps of a single term.
pub spec fn Plan.follows_at(self, operator: Operator, i: Size, j: Size, k: Size) -> Bool {
  any region: Region, weights: Weights {
    Zoning { x, y, z } = weights.zoning()
    x.get(region.x) is some(columns)
      and serves(columns, :x, i, operator, @grid)
      and y.get(region.y) is some(rows)
      and serves(rows, :y, j, operator, @grid)
      and z.get(region.z) is some(layers)
      and serves(layers, :z, k, operator, @grid)
      and weights.are_from(operator, @grid)
      and are_loads_in(@loads_at(i, j, k), region, weights, @grid)
  }
}

pub spec fn are_loads_in(loads: [Load], region: Region, weights: Weights, grid: Grid) -> Bool {
  opaque
  weights.loads_in(region, grid) returns made
    and identical(loads, made)
    and every load in loads { weights.may_read(load.distance, region, grid) }
}
