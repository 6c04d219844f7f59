// Divides an axis into zones, within which all points use the same stencils. There's usually one
// long zone in the middle, and one for each point that is near a boundary.

import ../exact/stencils { Stencil, StencilRefusal }

// `stencils` has an item for each term of an operator, which is none if the term doesn't act along
// this axis.
internal data Zone { start: Size, end: Size, stencils: List<Stencil?> }

// Covers a line of `size` points with zones, in order. `wanted` has each term's own stencil.
internal fn divide(wanted: [Stencil?], size: Size) -> List<Zone> fails StencilRefusal {
  var zones = List<Zone>(), was_interior = false
  for index in 0..size {
    is_interior = wanted.all(own => own?.fits_at(index, size) else true)
    if not (is_interior and was_interior) {
      stencils = stencils_at(wanted, index, size)
      if zones.is_empty() or zones[zones.size - 1].stencils != stencils {
        zones.push(Zone { start: index, end: index, stencils })
      }
    }

    zones[zones.size - 1].end = index + 1
    was_interior = is_interior
  }

  zones
}

fn stencils_at(wanted: [Stencil?], index: Size, size: Size) -> List<Stencil?> fails StencilRefusal {
  require index < size

  wanted.map(own => (try own).at(index, size))
}
