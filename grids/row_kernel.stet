// The loops for a row that has no edges.

part of kernel

// Whether all the values before `end` are the row's sums.
spec fn has_whole(
  out: [F64],
  end: Int,
  whole: WholeRow,
  values: [F64],
  at: Int,
  width: Int,
) -> Bool {
  width > 0 and every i, found in out {
    i >= end or identical(found, whole.sum(values, at + i, i % width, width, whole.steps.size))
  }
}

fn sweep_whole<radius>(
  values: [F64],
  at: Size,
  width: Size,
  whole: WholeRow,
  upcoming: [F64],
  edit out: [F64],
) {
  proved require whole.radius == radius
  claim has_whole(out, out.size, whole, values, at, width)

  match whole.block_vectors {
    8 => fill_whole<radius, 8>(values, at, width, whole, upcoming, edit out)
    7 => fill_whole<radius, 7>(values, at, width, whole, upcoming, edit out)
    6 => fill_whole<radius, 6>(values, at, width, whole, upcoming, edit out)
    5 => fill_whole<radius, 5>(values, at, width, whole, upcoming, edit out)
    else => fill_whole<radius, 4>(values, at, width, whole, upcoming, edit out)
  }
}

simd fn fill_whole<radius, vectors>(
  values: [F64],
  at: Size,
  width: Size,
  whole: WholeRow,
  upcoming: [F64],
  edit out: [F64],
) {
  require width >= vectors * vector_size
  proved require whole.radius == radius
  claim has_whole(out, out.size, whole, values, at, width)

  lanes = vectors * vector_size
  last = width - lanes
  blocks = out.size / width * width.ceil_div(lanes)
  var prefetcher = Prefetcher(upcoming, blocks * whole.steps.size)
  for row in 0..out.size by width {
    // The rows before this one are done.
    invariant has_whole(out, row, whole, values, at, width)

    spec before = out
    proof columns_of_row(row, width)
    window = values[at + row - whole.back..][..whole.reach + width]
    edit results = out[row..][..width]
    for next in 0..width by lanes {
      invariant every i in 0..(if next >= width { width } else { min(next, last) }) {
        identical(item(results, i), whole.sum(values, at + row + i, i, width, whole.steps.size))
      }

      // A block that isn't at an end of the row stays a vector away from it.
      column: Size = if next >= last { last } else { min(next, last - vector_size) }
      if 0 < column < vector_size { panic("a row has a vector's room beside a block") }

      var sums = [[0.0; vector_size]; vectors], clusters: Size = 0
      for done, step in whole.steps {
        invariant clusters == whole.clusters_in(done)
        invariant every n in 0..lanes {
          sum = whole.sum(values, at + row + column + n, column + n, width, done)
          identical(lane_at(sums, n), sum)
        }

        prefetcher.advance()
        if step.kind is :single {
          add_single(edit sums, step.weights[0], window, step.place + column)
        } else {
          line = window[step.place..][..width]
          proof reads_only_its_line(step, radius, values, at + row - whole.back + step.place, width)
          add_cluster_or_ends<radius, vectors>(edit sums, step, whole.ends[clusters], line, column)
          clusters += 1
        }
      }

      store(sums, edit results, column)
    }

    prove every i in 0..row { identical(item(out, i), item(before, i)) }
  }
}

// `line` is a whole row. Nothing past its ends is read, and zeros stand in for it. The lanes that
// would use those are then replaced by what their boundary stencils give.
inline fn add_cluster_or_ends<radius, vectors>(
  edit sums: [Vector; vectors],
  step: strips.RunStep,
  ends: [Vector],
  line: [F64],
  column: Size,
) {
  proved require step.kind is not :single
  claim every n in 0..vectors * vector_size {
    before = lane_at(old sums, n)
    after = plus_cluster_or_end(before, step, radius, ends, line, 0, column + n, line.size)
    identical(lane_at(sums, n), after)
  }

  (is_first, is_last) = (column == 0, column == line.size - vectors * vector_size)
  var left = copy sums[0], right = copy sums[vectors - 1]
  var values = [[0.0; vector_size]; vectors + 2]
  for v in 0..vectors { values[v + 1] = load(line, column + v * vector_size) }
  if is_first {
    add_end<radius>(edit left, ends, line, 0)
  } else {
    values[0] = load(line, column - vector_size)
  }

  if is_last {
    add_end<radius>(edit right, ends, line, line.size - strips.end_columns(radius))
  } else {
    values[vectors + 1] = load(line, column + vectors * vector_size)
  }

  add_cluster<radius, vectors>(edit sums, step.weights, step.kind is :hollow_cluster, values)
  prove lanes_hold(
    values,
    if is_first { vector_size } else { 0 },
    (vectors + (if is_last { 1 } else { 2 })) * vector_size,
    line,
    if is_first { 0 } else { column - vector_size },
  )
  prove every n in 0..vectors * vector_size {
    if radius <= column + n < line.size - radius {
      identical(
        lane_at(sums, n),
        plus_step(lane_at(old sums, n), step, radius, line, column + n - radius),
      )
    }
  }

  if is_first { sums[0] = joined(left, sums[0], radius) }
  if is_last {
    sums[vectors - 1] = joined(sums[vectors - 1], right, vector_size - radius)
  }
}

inline fn add_end<radius>(edit sum: Vector, weights: [Vector], line: [F64], first: Int) {
  claim every lane in 0..vector_size {
    identical(sum[lane], plus_end((old sum)[lane], weights, lane, line, first, 2 * radius + 2))
  }

  for nth in 0..strips.end_columns(radius) {
    value = line[first + nth]
    for lane in 0..vector_size {
      sum[lane] = add_unless_zero(sum[lane], weights[nth][lane], value)
    }
  }
}

// Takes the lanes before `split` from `low`, and the rest from `high`.
inline fn joined(low: Vector, high: Vector, split: Int) -> Vector {
  claim every lane in 0..vector_size {
    identical(result[lane], if lane < split { low[lane] } else { high[lane] })
  }

  var vector = [0.0; vector_size]
  for lane in 0..vector_size {
    vector[lane] = if lane < split { low[lane] } else { high[lane] }
  }

  vector
}

proof fn reads_only_its_line(
  step: strips.RunStep,
  radius: Int,
  values: [F64],
  start: Int,
  width: Int,
) {
  require 1 <= radius <= 4, width >= 2 * radius + 2, 0 <= start <= values.size - width

  spec line = values[start..][..width]
  claim every sum: F64, ends: strips.EndWeights, column: Size {
    identical(
      plus_cluster_or_end(sum, step, radius, ends, line, 0, column, width),
      plus_cluster_or_end(sum, step, radius, ends, values, start, column, width),
    )
  }
}
