// Works out the weights of an operator with no product. Each term is multiplied out by itself in
// F64s, and then the terms are added up. So each step is rounded, and has to stay in range.

import ./grid { Axis, Grid }
import ./operator { Operator }
import ./refusal { PlanRefusal, in_range }
import ./strips { Load }
import ./zones { Zone }
import ./zoning { Region, Zoning, zones_along }

// Each zone has a stencil for each term, in the same place as the term's coefficient.
internal data TermWeights { zoning: Zoning, coefficients: List<F64> }

internal fn TermWeights.new(operator: Operator, coefficients: [F64], grid: Grid) -> TermWeights
    fails PlanRefusal {
  x = zones_along(:x, operator.term_stencils(:x), grid)
  y = zones_along(:y, operator.term_stencils(:y), grid)
  z = zones_along(:z, operator.term_stencils(:z), grid)
  TermWeights { zoning: Zoning { x, y, z }, coefficients }
}

// Whether some term has a tap along each axis, whose offsets together make this distance.
pub spec fn is_a_tap(distance: Int, x: Zone, y: Zone, z: Zone, grid: Grid) -> Bool {
  any term: Size, dx: Int, dy: Int, dz: Int {
    x.reads(term, dx)
      and y.reads(term, dy)
      and z.reads(term, dz)
      and distance == dx + dy * grid.stride(:y) + dz * grid.stride(:z)
  }
}

internal fn TermWeights.loads_in(self, region: Region, grid: Grid) -> List<Load> fails PlanRefusal {
  claim if succeeds {
    every load in result {
      is_a_tap(load.distance, @zoning.x[region.x], @zoning.y[region.y], @zoning.z[region.z], grid)
    }
  }

  claim succeeds or fails :weight_out_of_range

  (x, y, z) = (@zoning.x[region.x], @zoning.y[region.y], @zoning.z[region.z])
  var weights = Map<Int, F64>()
  for at, coefficient in @coefficients {
    if coefficient == 0.0 { continue }
    loads = term_loads(at, coefficient, x, y, z, grid)
    for load in loads { weights.get_or_insert(load.distance, 0.0) += load.weight }
  }

  var merged = List<Load>()
  for distance, weight in weights {
    if weight != 0.0 { merged.push(Load { distance, weight: in_range(weight) }) }
  }

  merged.sort_by_int(load => load.distance)
  merged
}

fn term_loads(term: Size, coefficient: F64, x: Zone, y: Zone, z: Zone, grid: Grid) -> List<Load>
    fails PlanRefusal {
  claim if succeeds {
    every load in result { is_a_tap(load.distance, x, y, z, grid) }
  }

  claim succeeds or fails :weight_out_of_range

  own = [Load { distance: 0, weight: in_range(coefficient) }]
  in_row = spread(own, x, term, :x, grid)
  in_layer = spread(in_row, y, term, :y, grid)
  spread(in_layer, z, term, :z, grid)
}

// Replaces each load with one for each tap of the term's stencil, if it has one along this axis.
fn spread(loads: [Load], zone: Zone, term: Size, axis: Axis, grid: Grid) -> List<Load>
    fails PlanRefusal {
  claim if succeeds {
    every made in result {
      any load in loads {
        any offset: Int {
          zone.reads(term, offset) and made.distance == load.distance + offset * grid.stride(axis)
        }
      }
    }
  }

  claim succeeds or fails :weight_out_of_range

  stencil = zone.stencils[term] else return loads

  scale = in_range(grid.spacing(axis).powi(stencil.derivative()))
  var spread_out = List<Load>()
  for tap in stencil.taps() {
    weight = in_range(in_range(tap.weight) / scale)
    for load in loads {
      distance = load.distance + tap.offset * grid.stride(axis)
      spread_out.push(Load { distance, weight: in_range(load.weight * weight) })
    }
  }

  spread_out
}

// Terms are counted apart, since their rounding stays even where they cancel.
internal fn TermWeights.gain(self, grid: Grid) -> F64 {
  var gain = 0.0
  for at, coefficient in @coefficients {
    if coefficient == 0.0 { continue }
    gain += coefficient.abs() * gain_along(@zoning.x, at, :x, grid)
      * gain_along(@zoning.y, at, :y, grid) * gain_along(@zoning.z, at, :z, grid)
  }

  gain
}

// Returns the largest sum of the weights' magnitudes in any of a term's stencils along an axis.
fn gain_along(along_axis: [Zone], term: Size, axis: Axis, grid: Grid) -> F64 {
  var largest = 0.0
  for zone in along_axis {
    stencil = zone.stencils[term] else return 1.0
    var sum = 0.0
    for tap in stencil.taps() { sum += tap.weight.abs() }
    largest = max(largest, sum / grid.spacing(axis).abs().powi(stencil.derivative()))
  }

  largest
}
