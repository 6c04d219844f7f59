// Fits an operator to a grid, and applies it. All the exact arithmetic is done once, in `Plan.new`.

import ../exact/stencils { Stencil, StencilRefusal }
import ./grid { Axis, Grid }
import ./kernel
import ./operator { Operator, Term }
import ./schedule { Schedule }
import ./strips { Columns, Load, Strips }
import ./zones { Zone }

pub type PlanRefusal = missing_axis(Axis) | boundary(Axis, StencilRefusal) | weight_out_of_range

pub PlanRefusal is Shown {
  fn text(self) -> Text {
    match self {
      :missing_axis(axis) => "the grid has no {axis.name} axis"
      :boundary(axis, reason) => "the order can't be kept at the ends of {axis.name}: {reason}"
      :weight_out_of_range => "a coefficient or a spacing gives a weight that an F64 can't hold"
    }
  }
}

pub type Plan {
  pub readonly grid: Grid,
  // The grid is cut along z, each slab along y, and each band along x.
  slabs: List<Slab>,
  schedule: Schedule,
  // The most that a result can change if each value changes by at most 1.
  internal gain: F64,
  // The farthest that any point reads, in either direction along the list.
  internal reach: Size,
}

// Each of these begins where the one before it ends.
type Slab { end: Size, bands: List<Band> }
type Band { end: Size, strips: Strips }

pub fn Plan.new(operator: Operator, take grid: Grid) -> Plan fails PlanRefusal {
  claim if succeeds { identical(result.grid, grid) }

  along_x = zones_along(:x, operator, grid)
  along_y = zones_along(:y, operator, grid)
  along_z = zones_along(:z, operator, grid)
  var gain = 0.0, reach: Size = 0
  slabs = along_z.map(z => {
    bands = along_y.map(y => {
      row = along_x.map(x => Columns {
        start: x.start,
        end: x.end,
        loads: loads_in(x, y, z, operator, grid),
      })

      for columns in row {
        gain = max(gain, columns.gain())
        for load in columns.loads { reach = max(reach, load.distance.abs()) }
      }

      Band { end: y.end, strips: Strips(row, grid.points(:x)) }
    })

    Slab { end: z.end, bands }
  })

  usual_loads = loads_in(longest(along_x), longest(along_y), longest(along_z), operator, grid)
  Plan { schedule: Schedule(grid, usual_loads), grid, slabs, gain, reach }
}

fn longest(along_axis: [Zone]) -> read Zone {
  along_axis.max_by(zone => zone.end - zone.start) else panic("an axis has a zone")
}

fn zones_along(axis: Axis, operator: Operator, grid: Grid) -> List<Zone> fails PlanRefusal {
  wanted = operator.terms.map(term => term.stencil_along(axis))
  if not grid.has(axis) and wanted.any(own => own is not none) { fail :missing_axis(axis) }
  zones.divide(wanted, grid.points(axis)) catch reason { fail :boundary(axis, reason) }
}

// Multiplies out each term where three zones meet. A value that several terms read gets one load.
fn loads_in(x: Zone, y: Zone, z: Zone, operator: Operator, grid: Grid) -> List<Load>
    fails PlanRefusal {
  var weights = Map<Int, F64>()
  for at, term in operator.terms {
    if term.coefficient == 0.0 { continue }
    var loads: List<Load> = [Load { distance: 0, weight: in_range(term.coefficient) }]
    if x.stencils[at] is some(stencil) { loads = spread(loads, stencil, :x, grid) }
    if y.stencils[at] is some(stencil) { loads = spread(loads, stencil, :y, grid) }
    if z.stencils[at] is some(stencil) { loads = spread(loads, stencil, :z, grid) }
    for load in loads { weights.get_or_insert(load.distance, 0.0) += load.weight }
  }

  var merged = List<Load>()
  for distance, weight in weights {
    if weight != 0.0 { merged.push(Load { distance, weight: in_range(weight) }) }
  }

  merged.sort_by_int(load => load.distance)
  merged
}

// Replaces each load with one for each of the stencil's taps.
fn spread(loads: [Load], stencil: Stencil, axis: Axis, grid: Grid) -> List<Load> fails PlanRefusal {
  scale = in_range(grid.spacing(axis).powi(stencil.derivative))
  var spread_out = List<Load>()
  for tap in stencil.taps {
    if tap.weight.numerator == 0 { continue }
    weight = in_range(tap.weight.to_float() / scale)
    for load in loads {
      distance = load.distance + tap.offset * grid.stride(axis)
      spread_out.push(Load { distance, weight: in_range(load.weight * weight) })
    }
  }

  spread_out
}

// Refuses a number that has overflowed, or underflowed and so lost its digits. It can't be 0.
fn in_range(number: F64) -> F64 fails PlanRefusal {
  if not number.is_finite() or number.abs() < F64.smallest_normal() { fail :weight_out_of_range }
  number
}

// Returns the operator's result at every point of the grid, boundaries included.
pub fn Plan.apply(self, values: [F64]) -> List<F64> {
  require values.size == @grid.size

  var out = List.filled(values.size, 0.0)
  @apply_into(values, edit out)
  out
}

// Like `apply`, but overwrites `out`, so that a time loop can reuse its memory. A large grid is
// shared among the cores, which doesn't change the results.
pub fn Plan.apply_into(self, values: [F64], edit out: [F64]) {
  require values.size == @grid.size, out.size == @grid.size

  @schedule.each_tile(values, edit out, (at, upcoming, edit tile) => {
    @fill_rows(values, 0, at, upcoming, edit tile)
  })
}

// Fills `out` with whole rows, from the one that starts at `at`. `values` may be just the rows
// that are within reach, which start at `origin`.
internal fn Plan.fill_rows(
  self,
  values: [F64],
  origin: Size,
  at: Size,
  upcoming: [F64],
  edit out: [F64],
) {
  (width, height) = (@grid.points(:x), @grid.points(:y))
  (first_row, total) = (at / width, out.size / width)
  fetch_per_row = upcoming.size / total
  var done = 0
  while done < total {
    decreases total - done

    row = first_row + done
    band = @band_at(row % height, row / height)

    // The kernel gets a few rows at a time, so they're still in the cache for the boundary columns.
    rows = min(kernel.rows_at_once, min(band.end - row % height, total - done))
    to_fetch = upcoming[done * fetch_per_row..][..rows * fetch_per_row]
    kernel.sweep(
      values,
      row * width - origin,
      band.strips,
      to_fetch,
      edit out[done * width..][..rows * width],
    )
    done += rows
  }
}

fn Plan.band_at(self, j: Size, k: Size) -> read Band {
  claim j < result.end

  slab = @slabs.first_where(slab => k < slab.end) else panic("the slabs cover the grid")
  slab.bands.first_where(band => j < band.end) else panic("the bands cover a slab")
}
