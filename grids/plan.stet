// Lays an operator's weights out over a grid, in slabs and bands. All the exact arithmetic is done
// once, in `Plan.new`.

part applying, plan_laws, plan_rules, lemmas/plan_layout

import ./grid { Axis, Grid }
import ./kernel
import ./lemmas/rows as row_lemmas { columns_of_row, place_in_rows, rows_add_up }
import ./operator { Operator }
import ./refusal { PlanRefusal }
import ./schedule { Schedule }
import ./strips { Columns, Load, Strips, weighted_sum }
import ./weights { Weights }
import ./zones { Zone, is_long_enough }
import ./zoning { Region, Zoning, serves, wanted_along }

pub type Plan {
  pub readonly grid: Grid,
  // The grid is cut along z, each slab along y, and each band along x.
  slabs: List<Slab>,
  schedule: Schedule,
  // The checker's estimate of how many times over a result can have the values' rounding.
  internal gain: F64,
  // The farthest that any point reads, in either direction along the list.
  internal reach: Size,
}
  claim @schedule.has_whole_rows(@grid.points(:x))
  claim every slab in @slabs {
    every band in slab.bands {
      band.strips.width == @grid.points(:x) and band.end <= @grid.points(:y)
    }
  }

// Each of these begins where the one before it ends.
type Slab { end: Size, bands: List<Band> }
type Band { end: Size, strips: Strips, reach: Size }

pub fn Plan.new(operator: Operator, take grid: Grid) -> Plan fails PlanRefusal {
  claim if succeeds { identical(result.grid, grid) }
  claim if succeeds { result.follows(operator) }
  claim if fails :boundary(axis, :too_few_points) {
    not is_long_enough(grid.points(axis), wanted_along(axis, operator, grid))
  }

  claim if fails :boundary(axis, _) { grid.line(axis).has_open_end() }

  weights = Weights(operator, grid)
  slabs = slabs_of(weights, grid)
  var reach: Size = 0
  for slab in slabs {
    for band in slab.bands { reach = max(reach, band.reach) }
  }

  gain = weights.gain(grid)
  usual_loads = weights.loads_in(weights.zoning().largest_region(), grid)
  plan = Plan { schedule: Schedule(grid, usual_loads), grid, slabs, gain, reach }
  proof slabs_follow_zones(plan, operator, weights)
  plan
}

fn slabs_of(weights: Weights, grid: Grid) -> List<Slab> fails PlanRefusal {
  claim if succeeds { are_slabs_for(result, weights, grid) } else { fails :weight_out_of_range }

  List.filled_by(weights.zoning().z.size, z => Slab(z, weights, grid))
}

fn Slab.new(z: Size, weights: Weights, grid: Grid) -> Slab fails PlanRefusal {
  claim if succeeds { result.is_for(z, weights, grid) } else { fails :weight_out_of_range }

  bands = List.filled_by(weights.zoning().y.size, y => Band(y, z, weights, grid))
  Slab { end: weights.zoning().z[z].end, bands }
}

fn Band.new(y: Size, z: Size, weights: Weights, grid: Grid) -> Band fails PlanRefusal {
  claim if succeeds { result.is_for(y, z, weights, grid) } else { fails :weight_out_of_range }

  var row = List<Columns>()
  for x, zone in weights.zoning().x {
    invariant row.size == x and every at, columns in row {
      columns.end == weights.zoning().x[at].end
        and are_loads_in(columns.loads, Region { x: at, y, z }, weights, grid)
    }

    loads = weights.loads_in(Region { x, y, z }, grid)
    row.push(Columns { start: zone.start, end: zone.end, loads })
  }

  var reach: Size = 0
  for columns in row {
    for load in columns.loads { reach = max(reach, load.distance.abs()) }
  }

  Band { end: weights.zoning().y[y].end, strips: Strips(row, grid.points(:x)), reach }
}
