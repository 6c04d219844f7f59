// The inner loops, which add up weighted neighbors along rows.
//
// They work on blocks of points whose sums stay in vector registers until all the loads are done,
// so each result is stored once. Every point adds its loads in the same order, with fused
// multiply-adds, so its result doesn't depend on the block's shape or on the processor.

import ./strips { Edge, Run, Strips, vector_size }

// The height of the tallest block. Callers do best to pass `sweep` this many rows.
internal const rows_at_once = 8

const widest = 32
const prefetch_distance = 512

// Fills `out` with the results for whole rows, from the one that starts at `at`.
internal fn sweep(values: [F64], at: Size, row: Strips, edit out: [F64]) {
  for run in row.runs { sweep_run(values, at, row.width, run, edit out) }
  for edge in row.edges {
    match edge.lanes {
      2 => sweep_edge<2>(values, at, row.width, edge, edit out)
      4 => sweep_edge<4>(values, at, row.width, edge, edit out)
      else => sweep_edge<vector_size>(values, at, row.width, edge, edit out)
    }
  }
}

simd fn sweep_run(values: [F64], at: Size, width: Size, run: Run, edit out: [F64]) {
  require width > 0

  // Each multiply-add waits for the last one on the same sum, so a block has four sums or more.
  if run.end - run.start >= widest {
    fill_run<1, widest>(values, at, width, run, edit out)
  } else {
    fill_run<4, vector_size>(values, at, width, run, edit out)
  }
}

inline fn fill_run<rows, lanes>(values: [F64], at: Size, width: Size, run: Run, edit out: [F64]) {
  require width > 0

  var row: Size = 0
  while row + rows * width <= out.size {
    fill_rows<rows, lanes>(values, at + row, width, run, edit out[row..])
    row += rows * width
  }

  while row < out.size {
    fill_rows<1, lanes>(values, at + row, width, run, edit out[row..])
    row += width
  }
}

inline fn fill_rows<rows, lanes>(values: [F64], at: Size, width: Size, run: Run, edit out: [F64]) {
  var next = run.start
  while next < run.end {
    // The last block overlaps the one before it, and so needs no scalar loop.
    column = min(next, run.end - lanes)
    fill_block<rows, lanes>(values, at + column, width, run, edit out[column..])
    next += lanes
  }
}

inline fn fill_block<rows, lanes>(values: [F64], at: Size, width: Size, run: Run, edit out: [F64]) {
  window = values[at - run.back..][..run.reach + (rows - 1) * width + lanes]

  // Only the window's far end and the results are new to the cache, whose lines hold 8 values.
  if lanes == widest {
    for lane in 0..lanes by 8 {
      window.prefetch(run.reach + prefetch_distance + lane)
      out.prefetch(prefetch_distance + lane)
    }
  }

  var sums = [[0.0; lanes]; rows]
  for step in run.steps {
    for row in 0..rows {
      for lane in 0..lanes {
        sums[row][lane] =
          window[step.place + row * width + lane].mul_add(step.weight, sums[row][lane])
      }
    }
  }

  for row in 0..rows {
    edit results = out[row * width..][..lanes]
    for lane in 0..lanes { results[lane] = sums[row][lane] }
  }
}

simd fn sweep_edge<lanes>(values: [F64], at: Size, width: Size, edge: Edge, edit out: [F64]) {
  require width > 0, edge.lanes == lanes

  var next = edge.start
  while next < out.size {
    source = values[at + next - edge.back..]
    if next + 7 * width < out.size {
      fill_edge<8, lanes>(source, width, edge, edit out[next..])
      next += 8 * width
    } else if next + 3 * width < out.size {
      fill_edge<4, lanes>(source, width, edge, edit out[next..])
      next += 4 * width
    } else {
      fill_edge<1, lanes>(source, width, edge, edit out[next..])
      next += width
    }
  }
}

inline fn fill_edge<rows, lanes>(source: [F64], width: Size, edge: Edge, edit out: [F64]) {
  window = source[..edge.size + (rows - 1) * width]
  var sums = [[0.0; lanes]; rows]
  for step in edge.steps {
    var weights = [0.0; lanes]
    for lane in 0..lanes { weights[lane] = step.weights[lane] }
    if step.is_shared {
      for row in 0..rows {
        value = window[step.place + row * width]
        for lane in 0..lanes {
          sums[row][lane] = add_unless_zero(sums[row][lane], weights[lane], value)
        }
      }
    } else {
      for row in 0..rows {
        for lane in 0..lanes {
          value = window[step.place + row * width + lane]
          sums[row][lane] = add_unless_zero(sums[row][lane], weights[lane], value)
        }
      }
    }
  }

  edit results = out[..(rows - 1) * width + lanes]
  for row in 0..rows {
    for lane in 0..lanes { results[row * width + lane] = sums[row][lane] }
  }
}

// Multiplying by 0 wouldn't do, since the value may be infinite or NaN.
inline fn add_unless_zero(sum: F64, weight: F64, value: F64) -> F64 {
  if weight != 0.0 { value.mul_add(weight, sum) } else { sum }
}
