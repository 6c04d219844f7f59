// The loops for an edge. It's only one vector wide, so a block gets its sums from several rows.

part of kernel

// Whether the edge's columns have its sums in the rows before `end`, and all else is as it was.
spec fn has_edge(
  out: [F64],
  before: [F64],
  end: Int,
  edge: Edge,
  values: [F64],
  at: Int,
  width: Int,
) -> Bool {
  width > 0 and every i, found in out {
    lane = i % width - edge.start
    is_done = i < end and 0 <= lane < edge.lanes
    identical(
      found,
      if is_done { edge.sum(values, at + i, lane, edge.steps.size) } else { item(before, i) },
    )
  }
}

simd fn sweep_edge<lanes>(values: [F64], at: Size, width: Size, edge: Edge, edit out: [F64]) {
  require width > 0, edge.lanes == lanes
  proved require edge.start + edge.lanes <= width
  claim has_edge(out, old out, out.size, edge, values, at, width)

  var next = edge.start
  while next < out.size {
    invariant has_edge(out, old out, next - edge.start, edge, values, at, width)

    if next + 7 * width < out.size {
      fill_edge<8, lanes>(values, at, next, width, edge, edit out)
      proof columns_of_block(next - edge.start, edge.start, 8, lanes, width)
      next += 8 * width
    } else if next + 3 * width < out.size {
      fill_edge<4, lanes>(values, at, next, width, edge, edit out)
      next += 4 * width
    } else {
      fill_edge<1, lanes>(values, at, next, width, edge, edit out)
      next += width
    }
  }
}

inline fn fill_edge<rows, lanes>(
  values: [F64],
  at: Size,
  first: Int,
  width: Size,
  edge: Edge,
  edit out: [F64],
) {
  spec top = first - edge.start
  proved require edge.lanes == lanes, edge.start + lanes <= width, top >= 0, top % width == 0
  claim every i, found in out {
    lane = i % width - edge.start
    is_done = is_in_block(i, first, rows, lanes, width)
    identical(
      found,
      if is_done { edge.sum(values, at + i, lane, edge.steps.size) } else { item(old out, i) },
    )
  }

  window = values[at + first - edge.back..][..edge.size + (rows - 1) * width]
  var sums = [[0.0; lanes]; rows]
  for done, step in edge.steps {
    invariant every row in 0..rows {
      every lane in 0..lanes {
        identical(sums[row][lane], edge.sum(values, at + first + row * width + lane, lane, done))
      }
    }

    var weights = [0.0; lanes]
    for lane in 0..lanes { weights[lane] = step.weights[lane] }
    if step.is_shared {
      for row in 0..rows {
        value = window[step.place + row * width]
        for lane in 0..lanes {
          sums[row][lane] = add_unless_zero(sums[row][lane], weights[lane], value)
        }
      }
    } else {
      for row in 0..rows {
        for lane in 0..lanes {
          value = window[step.place + row * width + lane]
          sums[row][lane] = add_unless_zero(sums[row][lane], weights[lane], value)
        }
      }
    }
  }

  edit results = out[first..][..(rows - 1) * width + lanes]
  for row in 0..rows { store_lanes(sums[row], edit results, row * width) }
}

inline fn store_lanes<lanes>(sums: [F64; lanes], edit out: [F64], at: Int) {
  claim every i, found in out { identical(found, sums.get(i - at) else item(old out, i)) }

  for lane in 0..lanes { out[at + lane] = sums[lane] }
}
