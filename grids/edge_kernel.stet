// The loops for an edge. It's only one vector wide, so a block gets its sums from several rows.

part of kernel

simd fn sweep_edge<lanes>(values: [F64], at: Size, width: Size, edge: Edge, edit out: [F64]) {
  require width > 0, edge.lanes == lanes

  var next = edge.start
  while next < out.size {
    source = values[at + next - edge.back..]
    if next + 7 * width < out.size {
      fill_edge<8, lanes>(source, width, edge, edit out[next..])
      next += 8 * width
    } else if next + 3 * width < out.size {
      fill_edge<4, lanes>(source, width, edge, edit out[next..])
      next += 4 * width
    } else {
      fill_edge<1, lanes>(source, width, edge, edit out[next..])
      next += width
    }
  }
}

inline fn fill_edge<rows, lanes>(source: [F64], width: Size, edge: Edge, edit out: [F64]) {
  window = source[..edge.size + (rows - 1) * width]
  var sums = [[0.0; lanes]; rows]
  for step in edge.steps {
    var weights = [0.0; lanes]
    for lane in 0..lanes { weights[lane] = step.weights[lane] }
    if step.is_shared {
      for row in 0..rows {
        value = window[step.place + row * width]
        for lane in 0..lanes {
          sums[row][lane] = add_unless_zero(sums[row][lane], weights[lane], value)
        }
      }
    } else {
      for row in 0..rows {
        for lane in 0..lanes {
          value = window[step.place + row * width + lane]
          sums[row][lane] = add_unless_zero(sums[row][lane], weights[lane], value)
        }
      }
    }
  }

  edit results = out[..(rows - 1) * width + lanes]
  for row in 0..rows {
    for lane in 0..lanes { results[row * width + lane] = sums[row][lane] }
  }
}
