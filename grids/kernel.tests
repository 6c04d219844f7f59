import random
import ./strips { Columns, Load }

// Sweeps rows whose middle columns read their neighbors at these offsets, and `rows_away` rows
// above and below. The `margin` columns at each end read nothing.
fn matches_plain_loop(
  offsets: [Int],
  rows_away: Size,
  margin: Size,
  width: Size,
  rows: Size,
) -> Bool {
  var rng = random.new(7)
  var values = List.filled_by((rows + 2 * rows_away) * width, _ => rng.float())
  values[rows_away * width + width / 2] = F64.infinity()
  below = List.filled_by(rows_away, row => (row + 1) * width)
  distances = (below.map(distance => -distance) + offsets + below).sorted()
  loads = distances.map(distance => Load { distance, weight: rng.float() - 0.5 })
  row = [
    Columns { start: 0, end: margin, loads: [] },
    Columns { start: margin, end: width - margin, loads },
    Columns { start: width - margin, end: width, loads: [] },
  ]

  var out = List.filled(rows * width, -9.0)
  sweep(values, rows_away * width, Strips(row, width), values, edit out)
  out == List.filled_by(out.size, at => {
    if not (margin <= at % width < width - margin) { return 0.0 }
    var sum = 0.0
    for load in loads {
      sum = values[rows_away * width + at + load.distance].mul_add(load.weight, sum)
    }

    sum
  })
}

test "rows of any width and number give exactly what a plain loop does" {
  rows = each(1, 3, 4, 13)
  for width in 3..=80 { expect matches_plain_loop([-1, 0, 1], 1, 1, width, rows) }
}

test "every cluster in every shape of block gives exactly what a plain loop does" {
  (radius, is_hollow) = (each(1..=5), each(false, true))
  rows_away = each(0, radius, radius + 1)
  offsets = List
    .filled_by(2 * radius + 1, tap => tap - radius)
    .filter(offset => offset != 0 or not is_hollow)
  for width in 23..150 by 7 {
    expect matches_plain_loop(offsets, rows_away, radius, width, 5)
  }
}
