// Shows that looking a point up in a plan's slabs, bands and columns finds its own zones' loads.

part of plan

spec fn are_slabs_for(
  slabs: [Slab],
  along_x: [Zone],
  along_y: [Zone],
  along_z: [Zone],
  weights: Weights,
  grid: Grid,
) -> Bool {
  slabs.size == along_z.size
    and every at, slab in slabs { slab.is_for(along_x, along_y, along_z[at], weights, grid) }
}

spec fn Slab.is_for(
  self,
  along_x: [Zone],
  along_y: [Zone],
  z: Zone,
  weights: Weights,
  grid: Grid,
) -> Bool {
  @end == z.end
    and @bands.size == along_y.size
    and every at, band in @bands { band.is_for(along_x, along_y[at], z, weights, grid) }
}

spec fn Band.is_for(self, along_x: [Zone], y: Zone, z: Zone, weights: Weights, grid: Grid) -> Bool {
  @end == y.end
    and @strips.width == grid.points(:x)
    and @strips.row.size == along_x.size
    and every at, columns in @strips.row {
      columns.end == along_x[at].end
        and are_loads_in(columns.loads, along_x[at], y, z, weights, grid)
    }
}

spec fn zone_at(along_axis: [Zone], index: Int) -> Zone? {
  along_axis.first_where(zone => index < zone.end)
}

spec fn serve_axis(along_axis: [Zone], axis: Axis, operator: Operator, grid: Grid) -> Bool {
  (every zone in along_axis { zone.end <= grid.points(axis) })
    and every index in 0..grid.points(axis) {
      zone_at(along_axis, index) is some(zone) and serves(zone, axis, index, operator, grid)
    }
}

spec fn Weights.suit_all(
  self,
  operator: Operator,
  along_x: [Zone],
  along_y: [Zone],
  along_z: [Zone],
) -> Bool {
  @are_from(operator) and every x in along_x {
    every y in along_y {
      every z in along_z { @suit(x, y, z) }
    }
  }
}

proof fn slabs_follow_zones(
  plan: Plan,
  along_x: [Zone],
  along_y: [Zone],
  along_z: [Zone],
  operator: Operator,
  weights: Weights,
) {
  spec grid = plan.grid

  require serve_axis(along_x, :x, operator, grid), serve_axis(along_y, :y, operator, grid)
  require serve_axis(along_z, :z, operator, grid)
  require weights.suit_all(operator, along_x, along_y, along_z)
  require are_slabs_for(plan.slabs, along_x, along_y, along_z, weights, grid)

  claim plan.follows(operator)

  // Each lookup finds the same place as the point's zone along that axis, which serves the point.
  prove every i: Size, j: Size, k: Size {
    if i < grid.points(:x) and j < grid.points(:y) and k < grid.points(:z) {
      plan.follows_at(operator, i, j, k)
    }
  } by {
    if along_x.find_where(zone => i < zone.end) is some(x)
        and along_y.find_where(zone => j < zone.end) is some(y)
        and along_z.find_where(zone => k < zone.end) is some(z) {
      prove plan.slabs.find_where(slab => k < slab.end) == z
      prove plan.slabs[z].bands.find_where(band => j < band.end) == y
      row = plan.slabs[z].bands[y].strips.row
      prove row.find_where(columns => i < columns.end) == x
      prove identical(plan.loads_at(i, j, k), row[x].loads)
      prove are_loads_in(plan.loads_at(i, j, k), along_x[x], along_y[y], along_z[z], weights, grid)
      prove serves(along_x[x], :x, i, operator, grid)
      prove serves(along_y[y], :y, j, operator, grid)
      prove serves(along_z[z], :z, k, operator, grid)
    }
  }
}
