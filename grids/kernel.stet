// The inner loops, which add up weighted neighbors along rows.
//
// They work on blocks of points whose sums stay in vector registers until all the loads are done,
// so each result is stored once. Every point adds its loads in the same order, with fused
// multiply-adds, so its result doesn't depend on the block's shape or on the processor.

// One value that a point reads: how far away it is in the grid's list, and what it's multiplied by.
internal data Load { distance: Int, weight: F64 }

// The columns of a row from `start` up to `end`, which all have the same loads. A point's window
// begins `back` places before it, and its loads are at most `reach` places into that. The `where`
// lets a block test its window's bounds once, and leaves no test in the loop over the loads.
internal type Run { start: Size, end: Size, back: Size, reach: Size, loads: List<WindowLoad> }
  where every load in loads { load.place <= reach }

type WindowLoad { place: Size, weight: F64 }

internal fn Run.new(start: Size, end: Size, loads: [Load]) -> Run {
  var back: Size = 0, ahead: Size = 0
  for load in loads {
    (back, ahead) = (max(back, -load.distance), max(ahead, load.distance))
  }

  placed = loads.map(load => WindowLoad { place: back + load.distance, weight: load.weight })
  Run { start, end, back, reach: back + ahead, loads: placed }
}

// Returns the sum of the weights' magnitudes.
internal fn Run.gain(self) -> F64 {
  var total = 0.0
  for load in @loads { total += load.weight.abs() }
  total
}

// The height of the tallest block. Callers do best to pass `sweep` this many rows.
internal const rows_at_once = 4

const widest = 32
const prefetch_distance = 512

// Fills `out` with the results for whole rows of `width` points, from the one that starts at `at`.
internal simd fn sweep(values: [F64], at: Size, width: Size, runs: [Run], edit out: [F64]) {
  require width > 0

  // Each multiply-add waits for the last one on the same sum, so a block has four sums or more.
  // A narrow run, such as a boundary's column, gets them from four rows.
  for run in runs {
    columns = run.end - run.start
    if columns >= widest {
      fill_run<1, widest>(values, at, width, run, edit out)
    } else if columns >= 8 {
      fill_run<rows_at_once, 8>(values, at, width, run, edit out)
    } else if columns >= 4 {
      fill_run<rows_at_once, 4>(values, at, width, run, edit out)
    } else {
      fill_run<rows_at_once, 1>(values, at, width, run, edit out)
    }
  }
}

inline fn fill_run<rows, lanes>(values: [F64], at: Size, width: Size, run: Run, edit out: [F64]) {
  require width > 0

  var row: Size = 0
  while row + rows * width <= out.size {
    fill_rows<rows, lanes>(values, at + row, width, run, edit out[row..])
    row += rows * width
  }

  while row < out.size {
    fill_rows<1, lanes>(values, at + row, width, run, edit out[row..])
    row += width
  }
}

inline fn fill_rows<rows, lanes>(values: [F64], at: Size, width: Size, run: Run, edit out: [F64]) {
  var next = run.start
  while next < run.end {
    // The last block overlaps the one before it, and so needs no scalar loop.
    column = min(next, run.end - lanes)
    fill_block<rows, lanes>(values, at + column, width, run, edit out[column..])
    next += lanes
  }
}

inline fn fill_block<rows, lanes>(values: [F64], at: Size, width: Size, run: Run, edit out: [F64]) {
  window = values[at - run.back..][..run.reach + (rows - 1) * width + lanes]

  // Only the window's far end and the results are new to the cache, whose lines hold 8 values.
  if lanes == widest {
    for lane in 0..lanes by 8 {
      window.prefetch(run.reach + prefetch_distance + lane)
      out.prefetch(prefetch_distance + lane)
    }
  }

  var sums = [[0.0; lanes]; rows]
  for load in run.loads {
    for row in 0..rows {
      for lane in 0..lanes {
        sums[row][lane] =
          window[load.place + row * width + lane].mul_add(load.weight, sums[row][lane])
      }
    }
  }

  for row in 0..rows {
    edit results = out[row * width..][..lanes]
    for lane in 0..lanes { results[lane] = sums[row][lane] }
  }
}
