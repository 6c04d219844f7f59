// Applies a plan. It shares the grid among the cores, and hands each band's rows to the kernel.

part of plan

// Returns the operator's result at every point of the grid, boundaries included.
pub fn Plan.apply(self, values: [F64]) -> List<F64> {
  require values.size == @grid.size

  claim result.size == values.size
  claim every index, found in result { identical(found, @result_at(index, values, 0)) }

  var out = List.filled(values.size, 0.0)
  @apply_into(values, edit out)
  out
}

// Like `apply`, but overwrites `out`, so that a time loop can reuse its memory. A large grid is
// shared among the cores, which doesn't change the results.
pub fn Plan.apply_into(self, values: [F64], edit out: [F64]) {
  require values.size == @grid.size, out.size == @grid.size

  claim every index, found in out { identical(found, @result_at(index, values, 0)) }

  out.parallel_chunks(@schedule.job, (start, edit job) => {
    invariant every index in 0..min(start, out.size) {
      identical(out[index], @result_at(index, values, 0))
    }

    @fill_job(values, start, edit job)
  })
}

// Does the first tile of each of the job's layers, then the second of each, and so on.
fn Plan.fill_job(self, values: [F64], job_start: Size, edit job: [F64]) {
  spec width = @grid.points(:x)
  proved require job_start % width == 0, job.size % width == 0
  claim every i, found in job { identical(found, @result_at(job_start + i, values, 0)) }

  Schedule { layer, tile, .. } = @schedule
  for top in 0..layer by tile {
    invariant top % width == 0 and every i, found in job {
      i % layer >= top or identical(found, @result_at(job_start + i, values, 0))
    }

    for start in top..job.size by layer {
      invariant start % width == 0 and every i, found in job {
        is_done = i % layer < top or (i % layer < top + tile and i < start)
        not is_done or identical(found, @result_at(job_start + i, values, 0))
      }

      proof {
        columns_of_row(start - top, layer)
        columns_of_row(start - top + layer, layer)
        rows_add_up(layer, top, width)
        rows_add_up(job.size, start, width)
      }

      edit out = job[start..].first_items(min(tile, layer - top))
      at = job_start + start
      @fill_rows(values, 0, at, @schedule.upcoming(values, at, out.size), edit out)
    }

    proof rows_add_up(top, tile, width)
  }
}

// Fills `out` with whole rows, from the one that starts at `at`. `values` may be just the rows
// that are within reach, which start at `origin`.
internal fn Plan.fill_rows(
  self,
  values: [F64],
  origin: Size,
  at: Size,
  upcoming: [F64],
  edit out: [F64],
) {
  spec are_whole = at % @grid.points(:x) == 0 and old out.size % @grid.points(:x) == 0
  claim if are_whole {
    every i, found in out { identical(found, @result_at(at + i, values, origin)) }
  }

  (width, height) = (@grid.points(:x), @grid.points(:y))
  (first_row, total) = (at / width, out.size / width)
  fetch_per_row = upcoming.size / total
  var done = 0
  while done < total {
    decreases total - done

    // The rows that are done have their results.
    invariant if are_whole {
      every i, found in out {
        i >= done * width or identical(found, @result_at(at + i, values, origin))
      }
    }

    row = first_row + done
    band = @band_at(row % height, row / height)

    // The kernel gets a few rows at a time, so they're still in the cache for the boundary columns.
    rows = min(kernel.rows_at_once, min(band.end - row % height, total - done))
    to_fetch = upcoming[done * fetch_per_row..][..rows * fetch_per_row]
    kernel.sweep(
      values,
      row * width - origin,
      band.strips,
      to_fetch,
      edit out[done * width..][..rows * width],
    )
    prove every i in 0..rows * width {
      identical(
        band.strips.result(values, row * width - origin, i),
        @result_at(row * width + i, values, origin),
      )
    } by {
      place_in_rows(i, row, rows, width, height)
    }

    done += rows
  }
}

fn Plan.band_at(self, j: Size, k: Size) -> read Band {
  claim j < result.end
  claim result.strips.width == @grid.points(:x) and result.end <= @grid.points(:y)
  claim every later in j..result.end { identical(row_at(@slabs, later, k), result.strips.row) }

  slab = @slabs.first_where(slab => k < slab.end) else panic("the slabs cover the grid")
  slab.bands.first_where(band => j < band.end) else panic("the bands cover a slab")
}
