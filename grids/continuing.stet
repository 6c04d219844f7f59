// Says how a line's values continue past its ends, one wrap or mirroring at a time. This shares
// nothing with the code that finds a value's source.

part of ends

pub spec fn Line.has_open_end(self) -> Bool { @ends is :bounded(:open, _) | :bounded(_, :open) }

// Whether a position is past an open end, at once or after mirroring.
pub spec fn Line.is_past_open_end(self, position: Int) -> Bool {
  decreases (2 * position - (@points - 1)).abs()

  if 0 <= position < @points { return false }
  :bounded(start, end) = @ends else return false
  (rule, wall) = if position < 0 { (start, 0) } else { (end, @points - 1) }
  rule is :open or (@points >= 2 and @is_past_open_end(2 * wall - position))
}

// The value at any position that isn't past an open end, if the real points have these values.
pub spec fn continued(values: [Int], ends: Ends, position: Int) -> Int {
  decreases (2 * position - (values.size - 1)).abs()

  if values.size < 2 or 0 <= position < values.size { return values.get(position) else 0 }
  match ends {
    :periodic => {
      continued(
        values,
        ends,
        if position < 0 { position + values.size } else { position - values.size },
      )
    }
    :bounded(start, end) => {
      (rule, wall) = if position < 0 { (start, 0) } else { (end, values.size - 1) }
      inside = continued(values, ends, 2 * wall - position)
      if rule is :odd { 2 * values[wall] - inside } else { inside }
    }
  }
}
