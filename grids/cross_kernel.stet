// A cross has so few loads that walking a list of steps would take much of its time. So here
// they're unrolled, and the weights stay in registers.

part of kernel

simd fn sweep_cross<radius>(
  values: [F64],
  at: Size,
  width: Size,
  cross: Cross,
  upcoming: [F64],
  edit out: [F64],
) {
  require width >= radius

  lanes = cross_vectors * vector_size
  for row in 0..out.size by width {
    window = values[at + row - radius * width..][..(2 * radius + 1) * width]
    edit results = out[row..][..width]

    // A large list starts on a cache line, and so do the blocks, where there's room.
    aligned_start = cross.start - (at + row + cross.start) % vector_size
    aligned_end = (at + row + cross.end).round_up(vector_size) - (at + row)
    last = min(aligned_end, cross.room_end) - lanes
    var next = if aligned_start >= cross.room_start { aligned_start } else { cross.start }
    while next < cross.end {
      column: Size = min(next, last)
      edit block = results[column..][..lanes]
      if not upcoming.is_empty() {
        for v in 0..cross_vectors { upcoming.prefetch(row + next + v * vector_size) }
      }

      var sums = [[0.0; vector_size]; cross_vectors]
      for tap in 0..radius {
        add_single(edit sums, cross.along_y[tap], window, tap * width + column)
      }

      line = window[radius * width + column - radius..][..lanes + 2 * radius]
      add_cluster<radius, cross_vectors>(
        edit sums,
        cross.along_x,
        false,
        load_cluster<radius, cross_vectors>(line),
      )
      for tap in radius + 1..2 * radius + 1 {
        add_single(edit sums, cross.along_y[tap], window, tap * width + column)
      }

      store(sums, edit block, 0)
      next += lanes
    }
  }
}
