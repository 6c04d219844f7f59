// Shows that counting the wraps and mirrorings gives what following them one by one does.

part of ends

// What `value` becomes in `count` mirrorings, at two walls in turn. The outermost is at `near`.
spec fn mirrored(value: Int, count: Int, near: End, on_near: Int, far: End, on_far: Int) -> Int {
  if count <= 0 { return value }
  inside = mirrored(value, count - 1, far, on_far, near, on_near)
  if near is :odd { 2 * on_near - inside } else { inside }
}

proof fn mirrorings_add_up(value: Int, count: Int, near: End, on_near: Int, far: End, on_far: Int) {
  require count >= 0

  spec at_near = (count + 1) / 2
  spec at_far = count / 2
  claim mirrored(value, count, near, on_near, far, on_far)
    == if near is :odd and far is :odd {
      (if count % 2 == 1 { -value } else { value }) + 2 * at_near * on_near - 2 * at_far * on_far
    } else if near is :odd and at_near % 2 == 1 {
      2 * on_near - value
    } else if far is :odd and at_far % 2 == 1 {
      2 * on_far - value
    } else {
      value
    }

  if count > 0 {
    mirrorings_add_up(value, count - 1, far, on_far, near, on_near)
  }
}

// A position that's `count - 1` whole lengths and `inward` more steps past an end is mirrored
// `count` times.
proof fn lands_inside(values: [Int], start: End, end: End, count: Int, inward: Int) {
  spec last = values.size - 1

  require count >= 1, 1 <= inward <= last

  spec ends = Ends.bounded(start, end)
  spec distance = (count - 1) * last + inward
  spec point = if count % 2 == 1 { inward } else { last - inward }
  claim continued(values, ends, -distance)
    == mirrored(values[point], count, start, values[0], end, values[last])
  claim continued(values, ends, last + distance)
    == mirrored(values[last - point], count, end, values[last], start, values[0])

  if count > 1 { lands_inside(values, start, end, count - 1, inward) }
}

pub proof fn wraps_around(values: [Int], position: Int) {
  require values.size >= 2

  claim continued(values, :periodic, position) == values[position.floor_mod(values.size)]

  decreases (2 * position - (values.size - 1)).abs()

  if position < 0 { wraps_around(values, position + values.size) }
  if position >= values.size { wraps_around(values, position - values.size) }
}

proof fn walls_close_a_line(line: Line, position: Int) {
  require line.points >= 2, not line.has_open_end()

  claim not line.is_past_open_end(position)

  decreases (2 * position - (line.points - 1)).abs()

  if position < 0 { walls_close_a_line(line, -position) }
  if position >= line.points { walls_close_a_line(line, 2 * (line.points - 1) - position) }
}
