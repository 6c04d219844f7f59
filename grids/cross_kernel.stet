// A cross has so few loads that walking a list of steps would take much of its time. So here
// they're unrolled, and the weights stay in registers.

part of kernel

// Whether the cross's columns have its sums before `end`. Any other value is as it was, unless a
// block spilled the cross's sum there, within its room.
spec fn has_cross(
  out: [F64],
  before: [F64],
  end: Int,
  cross: Cross,
  values: [F64],
  at: Int,
  width: Int,
) -> Bool {
  width > 0 and every i, found in out {
    is_sum = identical(found, cross.sum(values, at + i, width))
    if i < end and cross.start <= i % width < cross.end {
      is_sum
    } else {
      identical(found, item(before, i))
        or (is_sum and cross.room_start <= i % width < cross.room_end)
    }
  }
}

simd fn sweep_cross<radius>(
  values: [F64],
  at: Size,
  width: Size,
  cross: Cross,
  upcoming: [F64],
  edit out: [F64],
) {
  require width >= radius
  proved require cross.radius == radius, cross.has_room()
  claim has_cross(out, old out, out.size, cross, values, at, width)

  lanes = cross_vectors * vector_size
  for row in 0..out.size by width {
    // The rows before this one are done.
    invariant has_cross(out, old out, row, cross, values, at, width)

    spec before = out
    proof columns_of_row(row, width)
    window = values[at + row - radius * width..][..(2 * radius + 1) * width]
    edit results = out[row..][..width]

    // A large list starts on a cache line, and so do the blocks, where there's room.
    aligned_start = cross.start - (at + row + cross.start) % vector_size
    aligned_end = (at + row + cross.end).round_up(vector_size) - (at + row)
    last = min(aligned_end, cross.room_end) - lanes
    var next = if aligned_start >= cross.room_start { aligned_start } else { cross.start }
    while next < cross.end {
      invariant next >= cross.room_start and every i, found in results {
        is_sum = identical(found, cross.sum(values, at + row + i, width))
        if cross.start <= i < min(next, cross.end) {
          is_sum
        } else {
          identical(found, item(before, row + i))
            or (is_sum and cross.room_start <= i < cross.room_end)
        }
      }

      column: Size = min(next, last)
      edit block = results[column..][..lanes]
      if not upcoming.is_empty() {
        for v in 0..cross_vectors { upcoming.prefetch(row + next + v * vector_size) }
      }

      sums = cross_sums<radius>(window, column, width, cross)
      prove every n in 0..lanes {
        identical(lane_at(sums, n), cross.sum(values, at + row + column + n, width))
      } by {
        cross_reads_its_window(cross, values, at + row - radius * width, column + n, width)
      }

      store(sums, edit block, 0)
      next += lanes
    }

    prove every i, found in out { row <= i < row + width or identical(found, item(before, i)) }
  }
}

// `window` is the whole rows that the block reads, with its own in the middle.
inline fn cross_sums<radius>(
  window: [F64],
  column: Size,
  width: Size,
  cross: Cross,
) -> [Vector; cross_vectors] {
  spec lanes = cross_vectors * vector_size
  proved require cross.radius == radius
  claim every n in 0..lanes {
    identical(lane_at(result, n), cross.sum(window, radius * width + column + n, width))
  }

  var sums = [[0.0; vector_size]; cross_vectors]
  add_column(edit sums, cross.along_y, window, column, width, 0, radius)
  line = window[radius * width + column - radius..][..cross_vectors * vector_size + 2 * radius]
  add_cluster<radius, cross_vectors>(
    edit sums,
    cross.along_x,
    false,
    load_cluster<radius, cross_vectors>(line),
  )
  add_column(edit sums, cross.along_y, window, column, width, radius + 1, 2 * radius + 1)
  sums
}

inline fn add_column(
  edit sums: [Vector; cross_vectors],
  weights: ClusterWeights,
  window: [F64],
  column: Size,
  width: Size,
  start: Int,
  end: Int,
) {
  claim every n in 0..cross_vectors * vector_size {
    sum = plus_column(lane_at(old sums, n), weights, window, column + n, width, start, end)
    identical(lane_at(sums, n), sum)
  }

  for tap in start..end {
    add_single(edit sums, weights[tap], window, tap * width + column)
  }
}

proof fn cross_reads_its_window(cross: Cross, values: [F64], start: Int, column: Int, width: Int) {
  spec size = (2 * cross.radius + 1) * width

  require cross.radius <= width, 0 <= column < width, 0 <= start <= start + size <= values.size

  spec center = cross.radius * width + column
  claim identical(
    cross.sum(values[start..][..size], center, width),
    cross.sum(values, start + center, width),
  )
}
