// Shows that looking a point up in a plan's slabs, bands and columns finds its own zones' loads.

part of plan

spec fn are_slabs_for(slabs: [Slab], weights: Weights, grid: Grid) -> Bool {
  slabs.size == weights.zoning().z.size and every z, slab in slabs { slab.is_for(z, weights, grid) }
}

spec fn Slab.is_for(self, z: Size, weights: Weights, grid: Grid) -> Bool {
  @end == weights.zoning().z.get(z)?.end
    and @bands.size == weights.zoning().y.size
    and every y, band in @bands { band.is_for(y, z, weights, grid) }
}

spec fn Band.is_for(self, y: Size, z: Size, weights: Weights, grid: Grid) -> Bool {
  along_x = weights.zoning().x
  @end == weights.zoning().y.get(y)?.end
    and @strips.width == grid.points(:x)
    and @strips.row.size == along_x.size
    and every x, columns in @strips.row {
      columns.end == along_x[x].end
        and are_loads_in(columns.loads, Region { x, y, z }, weights, grid)
    }
}

proof fn slabs_follow_zones(plan: Plan, operator: Operator, weights: Weights) {
  spec grid = plan.grid

  require weights.are_from(operator, grid), are_slabs_for(plan.slabs, weights, grid)

  claim plan.follows(operator)

  Zoning { x: along_x, y: along_y, z: along_z } = weights.zoning()

  // Each lookup finds the same place as the point's zone along that axis, which serves the point.
  prove every i: Size, j: Size, k: Size {
    if i < grid.points(:x) and j < grid.points(:y) and k < grid.points(:z) {
      plan.follows_at(operator, i, j, k)
    }
  } by {
    if along_x.find_where(zone => i < zone.end) is some(x)
        and along_y.find_where(zone => j < zone.end) is some(y)
        and along_z.find_where(zone => k < zone.end) is some(z) {
      prove plan.slabs.find_where(slab => k < slab.end) == z
      prove plan.slabs[z].bands.find_where(band => j < band.end) == y
      row = plan.slabs[z].bands[y].strips.row
      prove identical(plan.loads_at(i, j, k), row[x].loads)
      prove are_loads_in(plan.loads_at(i, j, k), Region { x, y, z }, weights, grid)
      prove serves(along_x[x], :x, i, operator, grid)
      prove serves(along_y[y], :y, j, operator, grid)
      prove serves(along_z[z], :z, k, operator, grid)
    }
  }
}
