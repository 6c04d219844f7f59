// Says, to the bit, what a list of loads and each kind of strip give at a point. The kernel is
// proved to compute a strip's sum, and `Strips.new` checks that this is its columns' weighted sum.
//
// In all of these, `at` is the point's place in `values`, and `count` is how many steps are done.

part of strips

// The plain loop: it adds up the loads in order, with fused multiply-adds.
pub spec fn weighted_sum(loads: [Load], values: [F64], at: Int) -> F64 {
  load = loads.last() else return 0.0
  item(values, at + load.distance)
    .mul_add(load.weight, weighted_sum(loads[..loads.size - 1], values, at))
}

// A spec needs a value for every index. Code that read outside the list would panic.
pub spec fn item(values: [F64], at: Int) -> F64 { values.get(at) else 0.0 }

pub spec fn loads_at(row: [Columns], column: Int) -> [Load] {
  row.first_where(columns => column < columns.end)?.loads else []
}

// What the plain loop gives `offset` points after the start of the row at `start`.
pub spec fn Strips.result(self, values: [F64], start: Int, offset: Int) -> F64 {
  weighted_sum(loads_at(@row, offset % @width), values, start + offset)
}

// Adds the neighbors from `first` on to `sum`, but for the one that's `skipped`.
pub spec fn plus_cluster(
  sum: F64,
  weights: [F64],
  skipped: Int,
  values: [F64],
  first: Int,
  count: Int,
) -> F64 {
  if count <= 0 { return sum }
  tap = count - 1
  before = plus_cluster(sum, weights, skipped, values, first, tap)
  if tap == skipped {
    before
  } else {
    item(values, first + tap).mul_add(item(weights, tap), before)
  }
}

pub spec fn plus_step(sum: F64, step: RunStep, radius: Int, values: [F64], first: Int) -> F64 {
  if step.kind is :single { return item(values, first).mul_add(step.weights[0], sum) }
  skipped = if step.kind is :hollow_cluster { radius } else { -1 }
  plus_cluster(sum, step.weights, skipped, values, first, 2 * radius + 1)
}

pub spec fn Run.sum(self, values: [F64], at: Int, count: Int) -> F64 {
  step = @steps.get(count - 1) else return 0.0
  plus_step(@sum(values, at, count - 1), step, @radius, values, at - @back + step.place)
}

// Adds the taps from `start` up to `end`. Tap 0 is at `first`, and each is a row after the last.
pub spec fn plus_column(
  sum: F64,
  weights: [F64],
  values: [F64],
  first: Int,
  width: Int,
  start: Int,
  end: Int,
) -> F64 {
  decreases max(0, end - start)

  if end <= start { return sum }
  tap = end - 1
  before = plus_column(sum, weights, values, first, width, start, tap)
  item(values, first + tap * width).mul_add(item(weights, tap), before)
}

pub spec fn Cross.sum(self, values: [F64], at: Int, width: Int) -> F64 {
  (top, taps) = (at - @radius * width, 2 * @radius + 1)
  above = plus_column(0.0, @along_y, values, top, width, 0, @radius)
  level = plus_cluster(above, @along_x, -1, values, at - @radius, taps)
  plus_column(level, @along_y, values, top, width, @radius + 1, taps)
}

pub spec fn plus_unless_zero(sum: F64, weight: F64, value: F64) -> F64 {
  if weight != 0.0 { value.mul_add(weight, sum) } else { sum }
}

pub spec fn Edge.sum(self, values: [F64], at: Int, lane: Int, count: Int) -> F64 {
  step = @steps.get(count - 1) else return 0.0
  value = item(values, at - @back + step.place - (if step.is_shared { lane } else { 0 }))
  plus_unless_zero(@sum(values, at, lane, count - 1), item(step.weights, lane), value)
}

pub spec fn plus_end(
  sum: F64,
  weights: [[F64; vector_size]],
  lane: Int,
  values: [F64],
  first: Int,
  count: Int,
) -> F64 {
  by_lane = weights.get(count - 1) else return sum
  before = plus_end(sum, weights, lane, values, first, count - 1)
  plus_unless_zero(before, item(by_lane, lane), item(values, first + count - 1))
}

// Adds a cluster of the row that starts at `line`, or near an end of it, what takes its place.
pub spec fn plus_cluster_or_end(
  sum: F64,
  step: RunStep,
  radius: Int,
  ends: [[F64; vector_size]],
  values: [F64],
  line: Int,
  column: Int,
  width: Int,
) -> F64 {
  taps = 2 * radius + 2
  if column < radius {
    plus_end(sum, ends, column, values, line, taps)
  } else if column >= width - radius {
    plus_end(sum, ends, column - (width - vector_size), values, line + width - taps, taps)
  } else {
    plus_step(sum, step, radius, values, line + column - radius)
  }
}

pub spec fn WholeRow.clusters_in(self, count: Int) -> Int {
  step = @steps.get(count - 1) else return 0
  @clusters_in(count - 1) + (if step.kind is :single { 0 } else { 1 })
}

pub spec fn WholeRow.sum(self, values: [F64], at: Int, column: Int, width: Int, count: Int) -> F64 {
  step = @steps.get(count - 1) else return 0.0
  before = @sum(values, at, column, width, count - 1)
  center = at - @back + step.place
  if step.kind is :single { return item(values, center).mul_add(step.weights[0], before) }
  ends = @ends.get(@clusters_in(count - 1)) else return before
  plus_cluster_or_end(before, step, @radius, ends, values, center - column, column, width)
}
