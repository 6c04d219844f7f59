// Reads a strip's loads back out of its layout. This shares nothing with the code that laid it out.

part of strips

fn push_cluster(edit loads: List<Load>, weights: [F64], skipped: Int, first: Int, count: Size) {
  claim every values: List<F64>, at: Int {
    (before, after) = (weighted_sum(old loads, values, at), weighted_sum(loads, values, at))
    identical(after, plus_cluster(before, weights, skipped, values, at + first, count))
  }

  for tap in 0..count {
    if tap != skipped {
      loads.push(Load { distance: first + tap, weight: weights[tap] })
    }
  }
}

fn push_step(edit loads: List<Load>, step: RunStep, radius: Radius, first: Int) {
  match step.kind {
    :single => loads.push(Load { distance: first, weight: step.weights[0] })
    :cluster => push_cluster(edit loads, step.weights, -1, first, 2 * radius + 1)
    :hollow_cluster => push_cluster(edit loads, step.weights, radius, first, 2 * radius + 1)
  }
}

fn Run.loads(self) -> List<Load> {
  claim every values: List<F64>, at: Int {
    identical(weighted_sum(result, values, at), @sum(values, at, @steps.size))
  }

  var loads = List<Load>()
  for step in @steps { push_step(edit loads, step, @radius, step.place - @back) }
  loads
}

fn push_column(
  edit loads: List<Load>,
  weights: [F64],
  first: Int,
  width: Size,
  start: Size,
  end: Size,
) {
  claim every values: List<F64>, at: Int {
    (before, after) = (weighted_sum(old loads, values, at), weighted_sum(loads, values, at))
    identical(after, plus_column(before, weights, values, at + first, width, start, end))
  }

  for tap in start..end {
    loads.push(Load { distance: first + tap * width, weight: weights[tap] })
  }
}

fn Cross.loads(self, width: Size) -> List<Load> {
  claim every values: List<F64>, at: Int {
    identical(weighted_sum(result, values, at), @sum(values, at, width))
  }

  (top, taps) = (-@radius * width, 2 * @radius + 1)
  var loads = List<Load>()
  push_column(edit loads, @along_y, top, width, 0, @radius)
  push_cluster(edit loads, @along_x, -1, -@radius, taps)
  push_column(edit loads, @along_y, top, width, @radius + 1, taps)
  loads
}

fn push_unless_zero(edit loads: List<Load>, distance: Int, weight: F64) {
  if weight != 0.0 { loads.push(Load { distance, weight }) }
}

fn Edge.loads(self, lane: Size) -> List<Load> {
  claim every values: List<F64>, at: Int {
    identical(weighted_sum(result, values, at), @sum(values, at, lane, @steps.size))
  }

  var loads = List<Load>()
  for step in @steps {
    distance = step.place - @back - (if step.is_shared { lane } else { 0 })
    push_unless_zero(edit loads, distance, step.weights[lane])
  }

  loads
}

fn push_end(
  edit loads: List<Load>,
  weights: [[F64; vector_size]],
  lane: Int,
  first: Int,
  count: Size,
) {
  claim every values: List<F64>, at: Int {
    (before, after) = (weighted_sum(old loads, values, at), weighted_sum(loads, values, at))
    identical(after, plus_end(before, weights, lane, values, at + first, count))
  }

  for nth in 0..count {
    push_unless_zero(edit loads, first + nth, weights[nth][lane])
  }
}

fn WholeRow.loads(self, column: Size, width: Size) -> List<Load> {
  claim every values: List<F64>, at: Int {
    identical(weighted_sum(result, values, at), @sum(values, at, column, width, @steps.size))
  }

  taps = 2 * @radius + 2
  var loads = List<Load>(), clusters: Size = 0
  for done, step in @steps {
    invariant clusters == @clusters_in(done)

    center = step.place - @back
    if step.kind is :single {
      push_step(edit loads, step, @radius, center)
      continue
    }

    ends = @ends[clusters]
    if column < @radius {
      push_end(edit loads, ends, column, center - column, taps)
    } else if column >= width - @radius {
      lane = column - (width - vector_size)
      push_end(edit loads, ends, lane, center - column + width - taps, taps)
    } else {
      push_step(edit loads, step, @radius, center - @radius)
    }

    clusters += 1
  }

  loads
}
