// Works out the weights of an operator with no product. Each term is multiplied out by itself in
// F64s, and then the terms are added up. So each step is rounded, and has to stay in range.

import ./grid { Axis, Grid }
import ./operator { Operator }
import ./refusal { PlanRefusal, in_range }
import ./strips { Load }
import ./taps { RoundedTap }
import ./zones { Zone }
import ./zoning { Region, Zoning, zones_along }

internal type TermWeights {
  // Each zone has a stencil for each term, in the same place as the term's coefficient.
  internal readonly zoning: Zoning,
  internal readonly coefficients: List<F64>,
  // Many regions share a zone, so its stencils are rounded ahead of them.
  along_x: List<RoundedZone>,
  along_y: List<RoundedZone>,
  along_z: List<RoundedZone>,
}
  claim are_rounded(@along_x, @zoning.x)
  claim are_rounded(@along_y, @zoning.y)
  claim are_rounded(@along_z, @zoning.z)

type RoundedZone = List<RoundedStencil?>

// Its weights are for a spacing of 1.
data RoundedStencil { derivative: Size, taps: List<RoundedTap> }

pub spec fn TermWeights.have_term(self, term: [Int; 3]) -> Bool {
  0 <= term[0] < @coefficients.size and term[1] == term[0] and term[2] == term[0]
}

spec fn are_rounded(rounded: [RoundedZone], zones: [Zone]) -> Bool {
  rounded.size == zones.size and every at, zone in zones {
    every term, stencil in rounded[at] {
      every offset: Int {
        if reads(stencil, offset) { zone.reads(term, offset) }
      }
    }
  }
}

spec fn reads(stencil: RoundedStencil?, offset: Int) -> Bool {
  own = stencil else return offset == 0
  any tap in own.taps { tap.offset == offset }
}

internal fn TermWeights.new(operator: Operator, coefficient_bits: [u64], grid: Grid) -> TermWeights
    fails PlanRefusal {
  x = zones_along(:x, operator.term_stencils(:x), grid)
  y = zones_along(:y, operator.term_stencils(:y), grid)
  z = zones_along(:z, operator.term_stencils(:z), grid)
  (along_x, along_y, along_z) = (rounded_zones(x), rounded_zones(y), rounded_zones(z))
  coefficients = coefficient_bits.map(bits => F64.from_bits(bits))
  TermWeights { zoning: Zoning { x, y, z }, coefficients, along_x, along_y, along_z }
}

fn rounded_zones(zones: [Zone]) -> List<RoundedZone> {
  claim are_rounded(result, zones)

  zones.map(zone => zone.stencils.map(fitted => {
    exact = try fitted?.exact()
    RoundedStencil { derivative: exact.derivative, taps: exact.rounded_taps() }
  }))
}

internal fn TermWeights.loads_in(self, region: Region, grid: Grid) -> List<Load> fails PlanRefusal {
  claim if succeeds {
    every load in result {
      any term: [Int; 3] {
        @have_term(term) and @zoning.is_a_tap(load.distance, term, region, grid)
      }
    }
  }

  claim succeeds or fails :weight_out_of_range

  var weights = Map<Int, F64>()
  for at, coefficient in @coefficients {
    if coefficient == 0.0 { continue }
    loads = @term_loads(at, region, grid)
    for load in loads { weights.get_or_insert(load.distance, 0.0) += load.weight }
  }

  var merged = List<Load>()
  for distance, weight in weights {
    if weight != 0.0 { merged.push(Load { distance, weight: in_range(weight) }) }
  }

  merged.sort_by_int(load => load.distance)
  merged
}

fn TermWeights.term_loads(self, term: Size, region: Region, grid: Grid) -> List<Load>
    fails PlanRefusal {
  claim if succeeds {
    every load in result { @zoning.is_a_tap(load.distance, [term; 3], region, grid) }
  }

  claim succeeds or fails :weight_out_of_range

  own = [Load { distance: 0, weight: in_range(@coefficients[term]) }]
  in_row = spread(own, @along_x[region.x][term], :x, grid)
  in_layer = spread(in_row, @along_y[region.y][term], :y, grid)
  spread(in_layer, @along_z[region.z][term], :z, grid)
}

// Replaces each load with one for each tap of the term's stencil, if it has one along this axis.
fn spread(loads: [Load], own: RoundedStencil?, axis: Axis, grid: Grid) -> List<Load>
    fails PlanRefusal {
  claim if succeeds {
    every made in result {
      any load in loads {
        any offset: Int {
          reads(own, offset) and made.distance == load.distance + offset * grid.stride(axis)
        }
      }
    }
  }

  claim succeeds or fails :weight_out_of_range

  stencil = own else return loads

  scale = in_range(grid.spacing(axis).powi(stencil.derivative))
  var spread_out = List<Load>()
  for tap in stencil.taps {
    weight = in_range(in_range(tap.weight) / scale)
    for load in loads {
      distance = load.distance + tap.offset * grid.stride(axis)
      prove reads(own, tap.offset)
      spread_out.push(Load { distance, weight: in_range(load.weight * weight) })
    }
  }

  spread_out
}

// Terms are counted apart, since their rounding stays even where they cancel.
internal fn TermWeights.gain(self, grid: Grid) -> F64 {
  var gain = 0.0
  for at, coefficient in @coefficients {
    if coefficient == 0.0 { continue }
    gain += coefficient.abs() * gain_along(@along_x, at, :x, grid)
      * gain_along(@along_y, at, :y, grid) * gain_along(@along_z, at, :z, grid)
  }

  gain
}

// Returns the largest sum of the weights' magnitudes in any of a term's stencils along an axis.
fn gain_along(along_axis: [RoundedZone], term: Size, axis: Axis, grid: Grid) -> F64 {
  var largest = 0.0
  for zone in along_axis {
    stencil = zone[term] else return 1.0
    var sum = 0.0
    for tap in stencil.taps { sum += tap.weight.abs() }
    largest = max(largest, sum / grid.spacing(axis).abs().powi(stencil.derivative))
  }

  largest
}
