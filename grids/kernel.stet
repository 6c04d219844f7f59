// The inner loops, which add up weighted neighbors along rows.
//
// They work on blocks of points whose sums stay in vector registers until all the loads are done,
// so each result is stored once. Every point adds its loads in the same order, with fused
// multiply-adds, so its result doesn't depend on the block's shape or on the processor.

part cross_kernel, edge_kernel, row_kernel, run_kernel, vector_math

import ./lemmas/rows as row_lemmas { columns_of_block, columns_of_row, is_in_block }
import ./strips {
  ClusterWeights, Cross, Edge, Run, Strips, WholeRow, cross_vectors, have_column, item,
  plus_cluster, plus_cluster_or_end, plus_column, plus_end, plus_step, vector_size,
}

// The height of the tallest block. Callers do best to pass `sweep` this many rows.
internal const rows_at_once = 8

// Fills `out` with the results for whole rows, from the one that starts at `at`. Meanwhile it
// brings `upcoming` into the cache, a little at a time.
internal fn sweep(values: [F64], at: Size, row: Strips, upcoming: [F64], edit out: [F64]) {
  claim every i, found in out { identical(found, row.result(values, at, i)) }

  for done, middle in row.middles {
    invariant every i, found in out {
      if have_column(row.middles[..done], [], i % row.width, row.width) {
        identical(found, row.result(values, at, i))
      }
    }

    match middle {
      :run(run) => match run.radius {
        1 => sweep_run<1>(values, at, row.width, run, upcoming, edit out)
        2 => sweep_run<2>(values, at, row.width, run, upcoming, edit out)
        3 => sweep_run<3>(values, at, row.width, run, upcoming, edit out)
        4 => sweep_run<4>(values, at, row.width, run, upcoming, edit out)
      }
      :whole(whole) => match whole.radius {
        1 => sweep_whole<1>(values, at, row.width, whole, upcoming, edit out)
        2 => sweep_whole<2>(values, at, row.width, whole, upcoming, edit out)
        3 => sweep_whole<3>(values, at, row.width, whole, upcoming, edit out)
        4 => sweep_whole<4>(values, at, row.width, whole, upcoming, edit out)
      }
      :cross(cross) => match cross.radius {
        1 => sweep_cross<1>(values, at, row.width, cross, upcoming, edit out)
        2 => sweep_cross<2>(values, at, row.width, cross, upcoming, edit out)
        3 => sweep_cross<3>(values, at, row.width, cross, upcoming, edit out)
        4 => sweep_cross<4>(values, at, row.width, cross, upcoming, edit out)
      }
    }
  }

  for done, edge in row.edges {
    invariant every i, found in out {
      if have_column(row.middles, row.edges[..done], i % row.width, row.width) {
        identical(found, row.result(values, at, i))
      }
    }

    match edge.lanes {
      2 => sweep_edge<2>(values, at, row.width, edge, edit out)
      4 => sweep_edge<4>(values, at, row.width, edge, edit out)
      else => sweep_edge<vector_size>(values, at, row.width, edge, edit out)
    }
  }
}

// Spreads the prefetches for some values evenly over a sweep's steps. In bursts, they would hold up
// the loads that are needed now.
data Prefetcher { upcoming: [F64], per_step: Size, fetched: Int = 0 }

inline fn Prefetcher.new(upcoming: [F64], steps: Int) -> Prefetcher {
  Prefetcher { upcoming, per_step: if steps == 0 { 0 } else { upcoming.size.ceil_div(steps) } }
}

inline fn Prefetcher.advance(edit self) {
  if @per_step > 0 {
    @upcoming.prefetch(@fetched)
    if @per_step > vector_size {
      for line in vector_size..@per_step by vector_size { @upcoming.prefetch(@fetched + line) }
    }

    @fetched += @per_step
  }
}
