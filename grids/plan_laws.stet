// What a plan's claims add up to, for the point in column i, row j and layer k. `Plan.new` claims
// that its plan follows the operator.

part of plan

// Every load is of a point that's on the grid, and that's in the same column, row or layer unless
// the operator acts along that axis.
pub proof fn reads_stay_on_the_grid(plan: Plan, operator: Operator, i: Size, j: Size, k: Size) {
  spec grid = plan.grid

  require plan.follows(operator), i < grid.points(:x), j < grid.points(:y), k < grid.points(:z)

  claim every load in plan.loads_at(i, j, k) {
    any dx: Int, dy: Int, dz: Int {
      may_step(operator, grid, :x, i, dx)
        and may_step(operator, grid, :y, j, dy)
        and may_step(operator, grid, :z, k, dz)
        and load.distance == dx + dy * grid.stride(:y) + dz * grid.stride(:z)
    }
  }

  claim every load in plan.loads_at(i, j, k) {
    0 <= grid.index(i, j, k) + load.distance < grid.size
  }

  prove plan.follows_at(operator, i, j, k)
  zones_take_safe_steps(operator, grid, :x, i)
  zones_take_safe_steps(operator, grid, :y, j)
  zones_take_safe_steps(operator, grid, :z, k)
}

spec fn may_step(operator: Operator, grid: Grid, axis: Axis, index: Int, offset: Int) -> Bool {
  0 <= index + offset < grid.points(axis) and (offset == 0 or operator.acts_along(axis))
}

proof fn zones_take_safe_steps(operator: Operator, grid: Grid, axis: Axis, index: Size) {
  require index < grid.points(axis)

  claim every zone: Zone, place: Size, offset: Int {
    if serves(zone, axis, index, operator, grid) and zone.reads(place, offset) {
      may_step(operator, grid, axis, index, offset)
    }
  }
}

// The tuned code gives each point the bits that a plain loop over its loads would.
pub proof fn applies_its_loads(plan: Plan, values: [F64], i: Size, j: Size, k: Size) {
  spec grid = plan.grid

  require values.size == grid.size, i < grid.points(:x), j < grid.points(:y), k < grid.points(:z)

  spec index = grid.index(i, j, k)
  claim if plan.apply(values) returns out {
    identical(out[index], weighted_sum(plan.loads_at(i, j, k), values, index))
  }

  index_splits(k, j, grid.points(:y))
}
