// Divides a whole grid into regions, within which all points have the same weights.

import ./compound { Compound }
import ./grid { Axis, Grid }
import ./operator { Operator }
import ./refusal { PlanRefusal }
import ./zones { Zone, cover, divide, is_long_enough }

// The zones along each axis.
internal data Zoning { x: List<Zone>, y: List<Zone>, z: List<Zone> }

// The points where three zones meet. These are the zones' places in a `Zoning`.
internal data Region { x: Size, y: Size, z: Size }

// What the zones along an axis need a stencil for.
pub spec fn wanted_along(axis: Axis, operator: Operator, grid: Grid) -> [Compound?] {
  match operator.rounding {
    :by_term(_) => operator.term_stencils(axis)
    :once => operator.pieces_along(axis, grid.line(axis))
  }
}

// Whether the zone's stencils are the operator's, as they have to be at this index.
pub spec fn serves(zone: Zone, axis: Axis, index: Size, operator: Operator, grid: Grid) -> Bool {
  opaque
  zone.serves(wanted_along(axis, operator, grid), grid.line(axis), index)
}

pub spec fn serve_axis(zones: [Zone], axis: Axis, operator: Operator, grid: Grid) -> Bool {
  (every zone in zones { zone.end <= grid.points(axis) }) and every index in 0..grid.points(axis) {
    zones.first_where(zone => index < zone.end) is some(own)
      and serves(own, axis, index, operator, grid)
  }
}

pub spec fn Zoning.is_for(self, operator: Operator, grid: Grid) -> Bool {
  serve_axis(@x, :x, operator, grid)
    and serve_axis(@y, :y, operator, grid)
    and serve_axis(@z, :z, operator, grid)
}

// Whether one term has a tap along each axis, whose offsets together make this distance. `term`
// says where its three stencils are in the zones.
pub spec fn Zoning.is_a_tap(
  self,
  distance: Int,
  term: [Int; 3],
  region: Region,
  grid: Grid,
) -> Bool {
  any dx: Int, dy: Int, dz: Int {
    reads_in(@x, region.x, term[0], dx)
      and reads_in(@y, region.y, term[1], dy)
      and reads_in(@z, region.z, term[2], dz)
      and distance == dx + dy * grid.stride(:y) + dz * grid.stride(:z)
  }
}

pub spec fn reads_in(zones: [Zone], at: Int, place: Int, offset: Int) -> Bool {
  0 <= at < zones.size and zones[at].reads(place, offset)
}

internal fn zones_along(axis: Axis, wanted: [Compound?], grid: Grid) -> List<Zone>
    fails PlanRefusal {
  claim every operator: Operator {
    if succeeds and wanted_along(axis, operator, grid) returns own and identical(wanted, own) {
      serve_axis(result, axis, operator, grid)
    }
  }

  claim if fails :boundary(_, :too_few_points) { not is_long_enough(grid.points(axis), wanted) }
  claim if fails :boundary(refused, _) { refused == axis and grid.line(axis).has_open_end() }

  if not grid.has(axis) and wanted.any(own => own is not none) { fail :missing_axis(axis) }
  divide(wanted, grid.line(axis)) catch reason { fail :boundary(axis, reason) }
}

internal fn Zoning.largest_region(self) -> Region {
  Region { x: longest(@x), y: longest(@y), z: longest(@z) }
}

fn longest(zones: [Zone]) -> Size {
  zones.find_max_by(zone => zone.end - zone.start) else panic("an axis has a zone")
}
