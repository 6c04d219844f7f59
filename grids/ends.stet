// What lies past the ends of an axis, and which real points a value out there comes from.

part continuing, lemmas/mirroring

pub type End =
  // Nothing lies past it, so a stencil that would reach there gives way to a boundary version.
  | open
  // An insulated wall. The value k steps past it is the value k steps inside.
  | even
  // A wall that's held at the end point's value. The value k steps past it is twice that value,
  // less the value k steps inside.
  | odd

// `start` and `end` are the span's own, also when it runs downward.
pub type Ends = periodic | bounded(start: End, end: End)

internal const open_ends: Ends = :bounded(:open, :open)

// The points along one axis. The real ones are at the positions from 0 up to `points`.
internal data Line { points: Size, ends: Ends = open_ends }

internal fn Line.is_closed(self) -> Bool {
  claim result == not @has_open_end()

  :bounded(start, end) = @ends else return true
  start is not :open and end is not :open
}

// A value anywhere along a line is `sign` times the one at `point`, plus some multiples of the
// first and the last.
internal data Source { point: Size, sign: Int = 1, firsts: i128 = 0, lasts: i128 = 0 }

pub spec fn Source.value_in(self, values: [Int]) -> Int {
  (first, last) = (values.first() else 0, values.last() else 0)
  @sign * (values.get(@point) else 0) + @firsts * first + @lasts * last
}

// Returns none if the position is past an open end, at once or after mirroring. A stencil's offset
// may be any Int, so this counts the mirrorings, and doesn't follow them one by one.
internal fn Line.source(self, position: i128) -> Source? {
  require @points >= 2

  claim (result is none) == @is_past_open_end(position)
  claim @has_open_end() or result is not none
  claim if result is some(found) { found.point < @points }
  claim every values: List<Int> {
    if values.size == @points and result is some(found) {
      found.value_in(values) == continued(values, @ends, position)
    }
  } by {
    if values.size == @points {
      if @ends is :bounded(start, end) {
        last = @points - 1
        distance = if position < 0 { -position } else { position - last }
        if distance > 0 {
          count = (distance - 1) / last + 1
          lands_inside(values, start, end, count, distance - (count - 1) * last)
        }
      } else {
        wraps_around(values, position)
      }
    }
  }

  proof {
    if not @has_open_end() { walls_close_a_line(self, position) }
  }

  if 0 <= position < @points { return Source { point: Int(position) } }
  :bounded(start, end) = @ends else return Source { point: Int(position.floor_mod(@points)) }

  last = @points - 1
  if position < 0 { return past_start(-position, last, start, end) }

  // Past the end, it's the same with the line turned around.
  turned = try past_start(position - last, last, end, start)
  Source { ..turned, point: last - turned.point, firsts: turned.lasts, lasts: turned.firsts }
}

// Finds the value that's `distance` steps before the first point. It's mirrored at the start, then
// at the end, and so on in turn, until it lands between them.
fn past_start(distance: i128, last: Size, start: End, end: End) -> Source? {
  require distance > 0, last > 0

  spec count = (distance - 1) / last + 1
  spec steps = distance - (count - 1) * last
  claim (result is none) == (start is :open or (end is :open and distance > last))
  claim if result is some(found) {
    found.point <= last and found.point == (if count % 2 == 1 { steps } else { last - steps })
  }

  claim every value: Int, on_start: Int, on_end: Int {
    if result is some(found) {
      found.sign * value + found.firsts * on_start + found.lasts * on_end
        == mirrored(value, count, start, on_start, end, on_end)
    }
  } by {
    mirrorings_add_up(value, count, start, on_start, end, on_end)
  }

  if start is :open or (end is :open and distance > last) { return none }

  mirrorings = (distance - 1) / last + 1
  inward = Int(distance - (mirrorings - 1) * last)
  point = if mirrorings % 2 == 1 { inward } else { last - inward }
  (at_start, at_end) = ((mirrorings + 1) / 2, mirrorings / 2)
  if start is :odd and end is :odd {
    sign = if mirrorings % 2 == 1 { -1 } else { 1 }
    return Source { point, sign, firsts: 2 * at_start, lasts: -2 * at_end }
  }

  // If only one wall is odd, every second mirroring there undoes the one before.
  if start is :odd and at_start % 2 == 1 { return Source { point, sign: -1, firsts: 2 } }
  if end is :odd and at_end % 2 == 1 { return Source { point, sign: -1, lasts: 2 } }
  Source { point }
}
