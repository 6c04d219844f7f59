// The loops for a run, which may have any loads.

part of kernel

// Whether the run's columns have its sums in the rows before `end`, and all else is as it was.
spec fn has_run(
  out: [F64],
  before: [F64],
  end: Int,
  run: Run,
  values: [F64],
  at: Int,
  width: Int,
) -> Bool {
  width > 0 and every i, found in out {
    is_done = i < end and run.start <= i % width < run.end
    identical(
      found,
      if is_done { run.sum(values, at + i, run.steps.size) } else { item(before, i) },
    )
  }
}

fn sweep_run<radius>(
  values: [F64],
  at: Size,
  width: Size,
  run: Run,
  upcoming: [F64],
  edit out: [F64],
) {
  proved require run.fits(width)
  claim has_run(out, old out, out.size, run, values, at, width)

  match run.block_vectors {
    8 => fill_run<radius, 1, 8>(values, at, width, run, upcoming, edit out)
    7 => fill_run<radius, 1, 7>(values, at, width, run, upcoming, edit out)
    6 => fill_run<radius, 1, 6>(values, at, width, run, upcoming, edit out)
    5 => fill_run<radius, 1, 5>(values, at, width, run, upcoming, edit out)
    4 => fill_run<radius, 2, 4>(values, at, width, run, upcoming, edit out)
    else => fill_run<radius, 4, 1>(values, at, width, run, upcoming, edit out)
  }
}

simd fn fill_run<radius, rows, vectors>(
  values: [F64],
  at: Size,
  width: Size,
  run: Run,
  upcoming: [F64],
  edit out: [F64],
) {
  require width > 0, run.radius == radius
  proved require run.fits(width) and run.end - run.start >= vectors * vector_size
  claim has_run(out, old out, out.size, run, values, at, width)

  lanes = vectors * vector_size
  blocks_in_row = (run.end - run.start).ceil_div(lanes)
  blocks = out.size.ceil_div(rows * width) * blocks_in_row
  var row: Size = 0, prefetcher = Prefetcher(upcoming, blocks * run.steps.size)
  while row < out.size {
    invariant row % width == 0 and has_run(out, old out, row, run, values, at, width)

    is_full_height = rows == 1 or row + rows * width <= out.size
    spec height = if is_full_height { rows } else { 1 }
    var next = run.start
    while next < run.end {
      invariant next >= run.start and every i, found in out {
        is_done = run.start <= i % width < run.end
          and (i < row or (i < row + height * width and i % width < next))
        identical(
          found,
          if is_done { run.sum(values, at + i, run.steps.size) } else { item(old out, i) },
        )
      }

      // The last block overlaps the one before it, and so needs no scalar loop.
      first = row + min(next, run.end - lanes)
      proof columns_of_block(row, first - row, height, lanes, width)
      if is_full_height {
        fill_block<radius, rows, vectors>(values, at, first, width, run, edit prefetcher, edit out)
      } else {
        fill_block<radius, 1, vectors>(values, at, first, width, run, edit prefetcher, edit out)
      }

      next += lanes
    }

    row += if is_full_height { rows * width } else { width }
  }
}

inline fn fill_block<radius, rows, vectors>(
  values: [F64],
  at: Size,
  first: Int,
  width: Size,
  run: Run,
  edit prefetcher: Prefetcher,
  edit out: [F64],
) {
  proved require run.radius == radius
  claim every i, found in out {
    is_done = is_in_block(i, first, rows, vectors * vector_size, width)
    identical(
      found,
      if is_done { run.sum(values, at + i, run.steps.size) } else { item(old out, i) },
    )
  }

  extent = (rows - 1) * width + vectors * vector_size
  window = values[at + first - run.back..][..run.reach + extent]

  var sums = [[[0.0; vector_size]; vectors]; rows]
  for done, step in run.steps {
    invariant every row in 0..rows {
      every n in 0..vectors * vector_size {
        identical(lane_at(sums[row], n), run.sum(values, at + first + row * width + n, done))
      }
    }

    prefetcher.advance()
    if step.kind is :single {
      for row in 0..rows {
        add_single(edit sums[row], step.weights[0], window, step.place + row * width)
      }
    } else {
      for row in 0..rows {
        line = window[step.place + row * width..][..vectors * vector_size + 2 * radius]
        add_cluster<radius, vectors>(
          edit sums[row],
          step.weights,
          step.kind is :hollow_cluster,
          load_cluster<radius, vectors>(line),
        )
      }
    }
  }

  edit results = out[first..][..extent]
  for row in 0..rows { store(sums[row], edit results, row * width) }
}
