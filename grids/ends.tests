fn value_at(values: [Int], ends: Ends, position: i128) -> i128? {
  Source { point, sign, firsts, lasts } = try Line { points: values.size, ends }.source(position)
  sign * values[point] + firsts * values[0] + lasts * values[values.size - 1]
}

// The values from 7 steps before the points 1, 2, 4 to 7 steps after them.
fn around(ends: Ends) -> Text {
  List.filled_by(17, at => value_at([1, 2, 4], ends, at - 7).map(n => "{n}") else "-").join(" ")
}

test around {
  :periodic              => "4 1 2 4 1 2 4 1 2 4 1 2 4 1 2 4 1"
  :bounded(:open, :open) => "- - - - - - - 1 2 4 - - - - - - -"
  :bounded(:even, :open) => "- - - - - 4 2 1 2 4 - - - - - - -"
  :bounded(:open, :odd)  => "- - - - - - - 1 2 4 6 7 - - - - -"
  :bounded(:even, :even) => "2 4 2 1 2 4 2 1 2 4 2 1 2 4 2 1 2"
  :bounded(:odd, :odd)   => "-10 -8 -6 -5 -4 -2 0 1 2 4 6 7 8 10 12 13 14"
  :bounded(:odd, :even)  => "2 4 2 1 0 -2 0 1 2 4 2 1 0 -2 0 1 2"
}

fn past_wall(end: End, on_wall: Int, inside: i128?) -> i128? {
  match end {
    :open => none
    :even => inside
    :odd => 2 * on_wall - (try inside)
  }
}

type Values = List<i8> where 2 <= it.size <= 9

test "any number of steps past an end, the value follows that end's rule" (
  drawn: Values,
  start: End,
  end: End,
  far: u64,
) {
  (values, ends) = (drawn.map(value => Int(value)), Ends.bounded(start, end))
  last = values.size - 1
  for k in [i128(1), 2, last, last + 1, 2 * last + 1, 3 * last, i128(far) + 1, i128(1) << 63] {
    expect value_at(values, ends, -k) == past_wall(start, values[0], value_at(values, ends, k))
    expect value_at(values, ends, last + k)
      == past_wall(end, values[last], value_at(values, ends, last - k))
    expect value_at(values, :periodic, -k) == value_at(values, :periodic, values.size - k)
  }
}
