// Divides an axis into zones, within which all points use the same stencils. There's usually one
// long zone in the middle, and one for each point that is near a boundary.

import ../exact/stencils { Stencil, StencilRefusal }

// `stencils` has an item for each term of an operator, which is none if the term doesn't act along
// this axis.
internal data Zone { start: Size, end: Size, stencils: List<Stencil?> }

// Whether a term reads the point at this offset. With no stencil, it only reads its own.
pub spec fn Zone.reads(self, term: Int, offset: Int) -> Bool {
  own = @stencils.get(term) else return false
  if own is some(stencil) {
    any tap in stencil.taps { tap.offset == offset }
  } else {
    offset == 0
  }
}

// Whether the zones follow each other from 0 up to `size`, with no gaps or overlaps.
pub spec fn cover(zones: [Zone], size: Int) -> Bool {
  (zones.last()?.end else 0) == size and every at, zone in zones {
    zone.start == (if at == 0 { 0 } else { zones[at - 1].end }) and zone.start < zone.end <= size
  }
}

// Whether each wanted stencil has one in `used` that stays on the line at `index`, and is as
// accurate.
pub spec fn are_safe_at(used: [Stencil?], wanted: [Stencil?], index: Int, size: Int) -> Bool {
  used.size == wanted.size and every term, own in wanted { stands_in(used[term], own, index, size) }
}

spec fn stands_in(used: Stencil?, wanted: Stencil?, index: Int, size: Int) -> Bool {
  own = wanted else return used is none
  used is some(stencil)
    and stencil.derivative == own.derivative
    and stencil.degree >= own.degree
    and every tap in stencil.taps { 0 <= index + tap.offset < size }
}

// Whether `used` is just what `Stencil.at` gives there.
spec fn are_chosen_at(used: [Stencil?], wanted: [Stencil?], index: Size, size: Size) -> Bool {
  if wanted.all(own => own?.fits_at(index, size) else true) { return identical(used, wanted) }
  index < size and stencils_at(wanted, index, size) returns chosen and identical(used, chosen)
}

pub spec fn Zone.serves(self, wanted: [Stencil?], index: Size, size: Size) -> Bool {
  are_safe_at(@stencils, wanted, index, size) and are_chosen_at(@stencils, wanted, index, size)
}

// A boundary stencil takes one more point than its degree.
pub spec fn is_long_enough(size: Int, wanted: [Stencil?]) -> Bool {
  every own in wanted {
    if own is some(stencil) { size > stencil.degree }
  }
}

// Covers a line of `size` points with zones, in order. `wanted` has each term's own stencil.
internal fn divide(wanted: [Stencil?], size: Size) -> List<Zone> fails StencilRefusal {
  claim if succeeds { cover(result, size) }
  claim if succeeds {
    every zone in result {
      every index in zone.start..zone.end { zone.serves(wanted, index, size) }
    }
  }

  claim if fails :too_few_points { not is_long_enough(size, wanted) }

  var zones = List<Zone>(), was_interior = false
  for index in 0..size {
    invariant if was_interior {
      zones.last() is some(zone) and identical(zone.stencils, wanted)
    }

    is_interior = wanted.all(own => own?.fits_at(index, size) else true)
    if not (is_interior and was_interior) {
      stencils = stencils_at(wanted, index, size)
      if zones.is_empty() or zones[zones.size - 1].stencils != stencils {
        zones.push(Zone { start: index, end: index, stencils })
      }
    }

    zones[zones.size - 1].end = index + 1
    was_interior = is_interior
  }

  zones
}

fn stencils_at(wanted: [Stencil?], index: Size, size: Size) -> List<Stencil?> fails StencilRefusal {
  require index < size

  claim if succeeds { are_safe_at(result, wanted, index, size) }
  claim if wanted.all(own => own?.fits_at(index, size) else true) {
    succeeds and identical(result, wanted)
  }

  claim if fails :too_few_points { not is_long_enough(size, wanted) }

  wanted.map(own => (try own).at(index, size))
}
