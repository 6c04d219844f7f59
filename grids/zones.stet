// Divides an axis into zones, within which all points use the same stencils. There's usually one
// long zone in the middle, and one for each point that is near a boundary.

import ../exact/stencils { StencilRefusal }
import ./compound { Compound, has_offset }
import ./ends { Line }
import ./fitting { Fitted, fit }

// `stencils` has an item for each one that was wanted along this axis, in the same place. An item
// that's none leaves the values where they are.
internal data Zone { start: Size, end: Size, stencils: List<Fitted?> }

// Whether the stencil in this place reads the point at this offset.
pub spec fn Zone.reads(self, place: Int, offset: Int) -> Bool {
  own = @stencils.get(place) else return false
  if own is some(stencil) { stencil.reads(offset) } else { offset == 0 }
}

// Whether the zones follow each other from 0 up to `size`, with no gaps or overlaps.
pub spec fn cover(zones: [Zone], size: Int) -> Bool {
  (zones.last()?.end else 0) == size and every at, zone in zones {
    zone.start == (if at == 0 { 0 } else { zones[at - 1].end }) and zone.start < zone.end <= size
  }
}

// Whether each wanted stencil has one in `used` that stays on the line at `index`, is as accurate
// and keeps the rules at the ends.
pub spec fn are_safe_at(used: [Fitted?], wanted: [Compound?], line: Line, index: Size) -> Bool {
  used.size == wanted.size and every at, own in wanted { stands_in(used[at], own, line, index) }
}

spec fn stands_in(used: Fitted?, wanted: Compound?, line: Line, index: Size) -> Bool {
  own = wanted else return used is none
  used is some(fitted)
    and fitted.stands_in(own, line, index)
    and fitted.keeps_the_rules(own, line, index)
}

// Whether `used` is the wanted stencils themselves.
spec fn are_unchanged(used: [Fitted?], wanted: [Compound?]) -> Bool {
  used.size == wanted.size and every at, own in wanted {
    if own is some(stencil) {
      identical(used[at], Fitted.inside(stencil))
    } else {
      used[at] is none
    }
  }
}

// Whether `used` is just what `fit` gives there.
spec fn are_chosen_at(used: [Fitted?], wanted: [Compound?], line: Line, index: Size) -> Bool {
  if wanted.all(own => own?.fits_at(index, line.points) else true) {
    return are_unchanged(used, wanted)
  }

  index < line.points
    and stencils_at(wanted, line, index) returns chosen
    and identical(used, chosen)
}

pub spec fn Zone.serves(self, wanted: [Compound?], line: Line, index: Size) -> Bool {
  are_safe_at(@stencils, wanted, line, index) and are_chosen_at(@stencils, wanted, line, index)
}

// A boundary stencil takes one more point than its degree.
pub spec fn is_long_enough(size: Int, wanted: [Compound?]) -> Bool {
  every own in wanted {
    if own is some(stencil) { size > stencil.degree }
  }
}

// Covers a line with zones, in order.
internal fn divide(wanted: [Compound?], line: Line) -> List<Zone> fails StencilRefusal {
  claim if succeeds { cover(result, line.points) }
  claim if succeeds {
    every zone in result {
      every index in zone.start..zone.end { zone.serves(wanted, line, index) }
    }
  }

  claim if fails :too_few_points { not is_long_enough(line.points, wanted) }
  claim succeeds or line.has_open_end()

  (back, ahead) = reach_of(wanted)
  var zones = List<Zone>(), was_interior = false
  for index in 0..line.points {
    invariant if was_interior {
      zones.last() is some(zone) and are_unchanged(zone.stencils, wanted)
    }

    is_interior = back <= index and ahead < line.points - index
    if not (is_interior and was_interior) {
      stencils = stencils_at(wanted, line, index)
      if zones.is_empty() or zones[zones.size - 1].stencils != stencils {
        zones.push(Zone { start: index, end: index, stencils })
      }
    }

    zones[zones.size - 1].end = index + 1
    was_interior = is_interior
  }

  zones
}

// Returns how far any of these stencils reads before a point, and after it.
fn reach_of(wanted: [Compound?]) -> (i128, i128) {
  claim result.0 >= 0 and is_reached(wanted, -result.0)
  claim result.1 >= 0 and is_reached(wanted, result.1)
  claim every own in wanted {
    if own is some(stencil) {
      every tap in stencil.taps { -result.0 <= tap.offset <= result.1 }
    }
  }

  var back: i128 = 0, ahead: i128 = 0
  for own in wanted {
    stencil = own else continue
    for tap in stencil.taps {
      (back, ahead) = (max(back, -tap.offset), max(ahead, tap.offset))
    }
  }

  (back, ahead)
}

// Whether it's the point's own offset, or one that a stencil has.
spec fn is_reached(wanted: [Compound?], offset: Int) -> Bool {
  offset == 0 or any own in wanted { own is some(stencil) and has_offset(stencil.taps, offset) }
}

fn stencils_at(wanted: [Compound?], line: Line, index: Size) -> List<Fitted?> fails StencilRefusal {
  require index < line.points

  claim if succeeds { are_safe_at(result, wanted, line, index) }
  claim if wanted.all(own => own?.fits_at(index, line.points) else true) {
    succeeds and are_unchanged(result, wanted)
  }

  claim if fails :too_few_points { not is_long_enough(line.points, wanted) }
  claim succeeds or line.has_open_end()

  wanted.map(own => fit(try own, line, index))
}
