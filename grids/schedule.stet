// Chooses how a grid's rows are shared among the cores, and the order in which each core visits its
// own. That only affects the speed, and never a result.

import ./grid { Grid }
import ./kernel
import ./strips { Load }

// A core takes a job at a time. It does the first tile of each of the job's layers, then the second
// of each, and so on. All these sizes count values, and are of whole rows.
internal data Schedule {
  job: Size,
  layer: Size,
  tile: Size,
  // While a tile is computed, the values this far after it are prefetched, and `margin` more.
  lookahead: Size?,
  margin: Size = 0,
} where job > 0 and layer > 0 and tile > 0

pub spec fn Schedule.has_whole_rows(self, width: Int) -> Bool {
  width > 0 and @job % width == 0 and @layer % width == 0 and @tile % width == 0
}

// About how many values fit in a core's own cache.
const cache_size = 70_000

// A job usually takes a few microseconds. If a core has to wait much longer for another's last job,
// it goes to sleep, and starts the next call late and with a cold cache.
const min_job = 1 << 12

// How long before it's read a value is prefetched, in points.
const prefetch_lead = 256

// A box is only tiled if it has enough layers for this many jobs, with a few in each.
const min_tiled_jobs = 8
const min_tiled_layers = 4

// `loads` are those that most of the grid's points have.
internal fn Schedule.new(grid: Grid, loads: [Load]) -> Schedule {
  claim result.has_whole_rows(grid.points(:x))

  if tiled(grid, loads) is some(schedule) { return schedule }
  width = grid.points(:x)
  job = (grid.size / width).ceil_div(job_count(grid.size, min_job)) * width
  farthest = max(0, loads.last()?.distance else 0)
  stays_cached = grid.size <= 2 * cache_size
  Schedule {
    job,
    layer: job,
    tile: job,
    lookahead: if stays_cached { none } else { farthest + prefetch_lead },
  }
}

// Each layer of a box is read again for its neighbors, and tiles keep it in the cache until then.
// They need long jobs, so they only pay if whole layers are far from fitting.
fn tiled(grid: Grid, loads: [Load]) -> Schedule? {
  claim if result is some(schedule) { schedule.has_whole_rows(grid.points(:x)) }

  (width, layer, layers) = (grid.points(:x), grid.stride(:z), grid.points(:z))
  layers_read = Set.of(loads.map(load => nearest(load.distance, layer))).keys()
  room = cache_size / (layers_read.size + 1)
  if layers_read.size <= 1 or layer <= 4 * room { return none }
  if layers < min_tiled_jobs * min_tiled_layers { return none }

  within_layer = loads.map(load => load.distance - nearest(load.distance, layer) * layer)
  halo = (within_layer.map(distance => nearest(distance, width).abs()).max() else 0) * width
  tile_rows = max(1, (room - 2 * halo) / width / kernel.rows_at_once) * kernel.rows_at_once

  // A job reads its neighbors' layers too, so it has to be several times as thick as the stencil.
  jobs = max(min_tiled_jobs, job_count(layers, 3 * layers_read.size))
  Schedule {
    job: layers.ceil_div(jobs) * layer,
    layer,
    tile: tile_rows * width,
    lookahead: max(0, ((layers_read.max() else 0) + 1) * layer - halo),
    margin: 2 * halo,
  }
}

// Rounds a distance to a whole number of strides.
fn nearest(distance: Int, stride: Size) -> Int { (distance + stride / 2).floor_div(stride) }

// Returns a power of two, which most numbers of cores share evenly.
fn job_count(total: Size, least_in_each: Size) -> Size {
  1 << (u64(max(1, total / least_in_each)).bit_width() - 1)
}

// Returns the values to prefetch during the tile of `size` points that starts at `at`.
internal inline fn Schedule.upcoming(self, values: [F64], at: Size, size: Size) -> [F64] {
  from = @lookahead.map(distance => min(at + distance, values.size)) else values.size
  values[from..].first_items(size + @margin)
}
