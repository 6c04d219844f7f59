// The inner loops, which add up weighted neighbors along rows.
//
// They work on blocks of points whose sums stay in vector registers until all the loads are done,
// so each result is stored once. Every point adds its loads in the same order, with fused
// multiply-adds, so its result doesn't depend on the block's shape or on the processor.

part cross_kernel, row_kernel

import ./strips { ClusterWeights, Cross, Edge, Run, Strips, WholeRow, cross_vectors, vector_size }

// The height of the tallest block. Callers do best to pass `sweep` this many rows.
internal const rows_at_once = 8

// Fills `out` with the results for whole rows, from the one that starts at `at`. Meanwhile it
// brings `upcoming` into the cache, a little with each block.
internal fn sweep(values: [F64], at: Size, row: Strips, upcoming: [F64], edit out: [F64]) {
  for middle in row.middles {
    match middle {
      :run(run) => match run.radius {
        1 => sweep_run<1>(values, at, row.width, run, upcoming, edit out)
        2 => sweep_run<2>(values, at, row.width, run, upcoming, edit out)
        3 => sweep_run<3>(values, at, row.width, run, upcoming, edit out)
        4 => sweep_run<4>(values, at, row.width, run, upcoming, edit out)
      }
      :whole(whole) => match whole.radius {
        1 => sweep_whole<1>(values, at, row.width, whole, upcoming, edit out)
        2 => sweep_whole<2>(values, at, row.width, whole, upcoming, edit out)
        3 => sweep_whole<3>(values, at, row.width, whole, upcoming, edit out)
        4 => sweep_whole<4>(values, at, row.width, whole, upcoming, edit out)
      }
      :cross(cross) => match cross.radius {
        1 => sweep_cross<1>(values, at, row.width, cross, upcoming, edit out)
        2 => sweep_cross<2>(values, at, row.width, cross, upcoming, edit out)
        3 => sweep_cross<3>(values, at, row.width, cross, upcoming, edit out)
        4 => sweep_cross<4>(values, at, row.width, cross, upcoming, edit out)
      }
    }
  }

  for edge in row.edges {
    match edge.lanes {
      2 => sweep_edge<2>(values, at, row.width, edge, edit out)
      4 => sweep_edge<4>(values, at, row.width, edge, edit out)
      else => sweep_edge<vector_size>(values, at, row.width, edge, edit out)
    }
  }
}

fn sweep_run<radius>(
  values: [F64],
  at: Size,
  width: Size,
  run: Run,
  upcoming: [F64],
  edit out: [F64],
) {
  match run.block_vectors {
    8 => fill_run<radius, 1, 8>(values, at, width, run, upcoming, edit out)
    7 => fill_run<radius, 1, 7>(values, at, width, run, upcoming, edit out)
    6 => fill_run<radius, 1, 6>(values, at, width, run, upcoming, edit out)
    5 => fill_run<radius, 1, 5>(values, at, width, run, upcoming, edit out)
    4 => fill_run<radius, 2, 4>(values, at, width, run, upcoming, edit out)
    else => fill_run<radius, 4, 1>(values, at, width, run, upcoming, edit out)
  }
}

simd fn fill_run<radius, rows, vectors>(
  values: [F64],
  at: Size,
  width: Size,
  run: Run,
  upcoming: [F64],
  edit out: [F64],
) {
  require width > 0, run.radius == radius

  lanes = vectors * vector_size
  blocks_in_row = (run.end - run.start).ceil_div(lanes)
  blocks = out.size.ceil_div(rows * width) * blocks_in_row
  var row: Size = 0, prefetcher = Prefetcher(upcoming, blocks * run.steps.size)
  while row < out.size {
    is_full_height = rows == 1 or row + rows * width <= out.size
    var next = run.start
    while next < run.end {
      // The last block overlaps the one before it, and so needs no scalar loop.
      first = row + min(next, run.end - lanes)
      source = values[at + first - run.back..]
      if is_full_height {
        fill_block<radius, rows, vectors>(source, width, run, edit prefetcher, edit out[first..])
      } else {
        fill_block<radius, 1, vectors>(source, width, run, edit prefetcher, edit out[first..])
      }

      next += lanes
    }

    row += if is_full_height { rows * width } else { width }
  }
}

// Spreads the prefetches for some values evenly over a sweep's steps. In bursts, they would hold up
// the loads that are needed now.
data Prefetcher { upcoming: [F64], per_step: Size, fetched: Int = 0 }

inline fn Prefetcher.new(upcoming: [F64], steps: Int) -> Prefetcher {
  Prefetcher { upcoming, per_step: if steps == 0 { 0 } else { upcoming.size.ceil_div(steps) } }
}

inline fn Prefetcher.advance(edit self) {
  if @per_step > 0 {
    @upcoming.prefetch(@fetched)
    if @per_step > vector_size {
      for line in vector_size..@per_step by vector_size { @upcoming.prefetch(@fetched + line) }
    }

    @fetched += @per_step
  }
}

type Vector = [F64; vector_size]

inline fn fill_block<radius, rows, vectors>(
  source: [F64],
  width: Size,
  run: Run,
  edit prefetcher: Prefetcher,
  edit out: [F64],
) {
  extent = (rows - 1) * width + vectors * vector_size
  window = source[..run.reach + extent]

  var sums = [[[0.0; vector_size]; vectors]; rows]
  for step in run.steps {
    prefetcher.advance()
    if step.kind is :single {
      for row in 0..rows {
        add_single(edit sums[row], step.weights[0], window, step.place + row * width)
      }
    } else {
      for row in 0..rows {
        line = window[step.place + row * width..][..vectors * vector_size + 2 * radius]
        add_cluster<radius, vectors>(
          edit sums[row],
          step.weights,
          step.kind is :hollow_cluster,
          load_cluster<radius, vectors>(line),
        )
      }
    }
  }

  edit results = out[..extent]
  for row in 0..rows { store(sums[row], edit results, row * width) }
}

inline fn add_single<vectors>(edit sums: [Vector; vectors], weight: F64, values: [F64], at: Int) {
  for v in 0..vectors {
    add(edit sums[v], weight, load(values, at + v * vector_size))
  }
}

inline fn store<vectors>(sums: [Vector; vectors], edit out: [F64], at: Int) {
  for v in 0..vectors {
    for lane in 0..vector_size { out[at + v * vector_size + lane] = sums[v][lane] }
  }
}

// A load that crosses a cache line costs double, and most of a cluster's would. So its taps are
// shifted out of `values`, which has the block's own vectors and one more on each side.
inline fn add_cluster<radius, vectors>(
  edit sums: [Vector; vectors],
  weights: ClusterWeights,
  is_hollow: Bool,
  values: [Vector; vectors + 2],
) {
  for tap in 0..2 * radius + 1 {
    weight = weights[tap]
    if tap != radius or not is_hollow {
      for v in 0..vectors {
        neighbors = if tap == radius {
          values[v + 1]
        } else if tap < radius {
          shifted(values[v], values[v + 1], vector_size + tap - radius)
        } else {
          shifted(values[v + 1], values[v + 2], tap - radius)
        }

        add(edit sums[v], weight, neighbors)
      }
    }
  }
}

// Loads the values for `add_cluster` from a line that has just `radius` more on each side.
inline fn load_cluster<radius, vectors>(line: [F64]) -> [Vector; vectors + 2] {
  var values = [[0.0; vector_size]; vectors + 2]
  for v in 0..vectors { values[v + 1] = load(line, radius + v * vector_size) }
  (first, last) = (load(line, 0), load(line, (vectors - 1) * vector_size + 2 * radius))
  values[0] = shifted(first, first, radius)
  values[vectors + 1] = shifted(last, last, vector_size - radius)
  values
}

// Returns the vector that starts `by` lanes into `low` and goes on into `high`.
inline fn shifted(low: Vector, high: Vector, by: Int) -> Vector {
  var vector = [0.0; vector_size]
  for lane in 0..vector_size {
    vector[lane] = if lane < vector_size - by {
      low[lane + by]
    } else {
      high[lane + by - vector_size]
    }
  }

  vector
}

inline fn load(values: [F64], at: Int) -> Vector {
  var vector = [0.0; vector_size]
  for lane in 0..vector_size { vector[lane] = values[at + lane] }
  vector
}

inline fn add(edit sum: Vector, weight: F64, values: Vector) {
  for lane in 0..vector_size { sum[lane] = values[lane].mul_add(weight, sum[lane]) }
}

simd fn sweep_edge<lanes>(values: [F64], at: Size, width: Size, edge: Edge, edit out: [F64]) {
  require width > 0, edge.lanes == lanes

  var next = edge.start
  while next < out.size {
    source = values[at + next - edge.back..]
    if next + 7 * width < out.size {
      fill_edge<8, lanes>(source, width, edge, edit out[next..])
      next += 8 * width
    } else if next + 3 * width < out.size {
      fill_edge<4, lanes>(source, width, edge, edit out[next..])
      next += 4 * width
    } else {
      fill_edge<1, lanes>(source, width, edge, edit out[next..])
      next += width
    }
  }
}

inline fn fill_edge<rows, lanes>(source: [F64], width: Size, edge: Edge, edit out: [F64]) {
  window = source[..edge.size + (rows - 1) * width]
  var sums = [[0.0; lanes]; rows]
  for step in edge.steps {
    var weights = [0.0; lanes]
    for lane in 0..lanes { weights[lane] = step.weights[lane] }
    if step.is_shared {
      for row in 0..rows {
        value = window[step.place + row * width]
        for lane in 0..lanes {
          sums[row][lane] = add_unless_zero(sums[row][lane], weights[lane], value)
        }
      }
    } else {
      for row in 0..rows {
        for lane in 0..lanes {
          value = window[step.place + row * width + lane]
          sums[row][lane] = add_unless_zero(sums[row][lane], weights[lane], value)
        }
      }
    }
  }

  edit results = out[..(rows - 1) * width + lanes]
  for row in 0..rows {
    for lane in 0..lanes { results[row * width + lane] = sums[row][lane] }
  }
}

// Multiplying by 0 wouldn't do, since the value may be infinite or NaN.
inline fn add_unless_zero(sum: F64, weight: F64, value: F64) -> F64 {
  if weight != 0.0 { value.mul_add(weight, sum) } else { sum }
}
