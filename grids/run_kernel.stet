// The loops for a run, which may have any loads.

part of kernel

fn sweep_run<radius>(
  values: [F64],
  at: Size,
  width: Size,
  run: Run,
  upcoming: [F64],
  edit out: [F64],
) {
  match run.block_vectors {
    8 => fill_run<radius, 1, 8>(values, at, width, run, upcoming, edit out)
    7 => fill_run<radius, 1, 7>(values, at, width, run, upcoming, edit out)
    6 => fill_run<radius, 1, 6>(values, at, width, run, upcoming, edit out)
    5 => fill_run<radius, 1, 5>(values, at, width, run, upcoming, edit out)
    4 => fill_run<radius, 2, 4>(values, at, width, run, upcoming, edit out)
    else => fill_run<radius, 4, 1>(values, at, width, run, upcoming, edit out)
  }
}

simd fn fill_run<radius, rows, vectors>(
  values: [F64],
  at: Size,
  width: Size,
  run: Run,
  upcoming: [F64],
  edit out: [F64],
) {
  require width > 0, run.radius == radius

  lanes = vectors * vector_size
  blocks_in_row = (run.end - run.start).ceil_div(lanes)
  blocks = out.size.ceil_div(rows * width) * blocks_in_row
  var row: Size = 0, prefetcher = Prefetcher(upcoming, blocks * run.steps.size)
  while row < out.size {
    is_full_height = rows == 1 or row + rows * width <= out.size
    var next = run.start
    while next < run.end {
      // The last block overlaps the one before it, and so needs no scalar loop.
      first = row + min(next, run.end - lanes)
      source = values[at + first - run.back..]
      if is_full_height {
        fill_block<radius, rows, vectors>(source, width, run, edit prefetcher, edit out[first..])
      } else {
        fill_block<radius, 1, vectors>(source, width, run, edit prefetcher, edit out[first..])
      }

      next += lanes
    }

    row += if is_full_height { rows * width } else { width }
  }
}

inline fn fill_block<radius, rows, vectors>(
  source: [F64],
  width: Size,
  run: Run,
  edit prefetcher: Prefetcher,
  edit out: [F64],
) {
  extent = (rows - 1) * width + vectors * vector_size
  window = source[..run.reach + extent]

  var sums = [[[0.0; vector_size]; vectors]; rows]
  for step in run.steps {
    prefetcher.advance()
    if step.kind is :single {
      for row in 0..rows {
        add_single(edit sums[row], step.weights[0], window, step.place + row * width)
      }
    } else {
      for row in 0..rows {
        line = window[step.place + row * width..][..vectors * vector_size + 2 * radius]
        add_cluster<radius, vectors>(
          edit sums[row],
          step.weights,
          step.kind is :hollow_cluster,
          load_cluster<radius, vectors>(line),
        )
      }
    }
  }

  edit results = out[..extent]
  for row in 0..rows { store(sums[row], edit results, row * width) }
}
