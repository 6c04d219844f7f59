// Compares a plan's results with the true ones, for the checker. It samples a batch of rows at a
// time, and so only holds the whole of a large grid if the plan reads across it, as it does where
// the last axis is periodic.

import parallel
import ./grid { Grid, Point }
import ./plan { Plan }

// What was found at some of a grid's points, which are named by their indexes.
internal data Survey {
  // Where a sample, or else an error, was first infinite or NaN. If one was, the rest means
  // nothing.
  first_bad_value: Size? = none,
  first_bad_error: Size? = none,
  // The largest error, and the first point that had it.
  error: F64 = 0.0,
  worst: Size = 0,
  // The largest magnitude of a sample, and of a difference between neighbors along each axis.
  largest_value: F64 = 0.0,
  largest_steps: [F64; 3] = [0.0; 3],
}

// How many points are sampled at once, and how many of those a core takes at a time. Each is
// rounded up to whole rows.
internal data Batching { batch: Size = 1 << 19, job: Size = 1 << 13 } where batch > 0 and job > 0

internal fn Survey.new(
  plan: Plan,
  f: fn(Point) -> F64,
  exact: fn(Point) -> F64,
  batching: Batching = Batching {},
) -> Survey {
  (size, width) = (plan.grid.size, plan.grid.points(:x))
  longest_step = plan.grid.stride(if plan.grid.has(:z) { :z } else { :y })
  margin = max(plan.reach, longest_step).round_up(width)
  (batch, job) = (batching.batch.round_up(width), batching.job.round_up(width))

  // Dropping old samples moves the two margins, so there's room to do that seldom.
  capacity = min(size, batch + 8 * margin)

  // `values` has the samples from `origin` on, which cover the batch and a margin on each side.
  var values = List<F64>(), origin: Size = 0, expected = List<F64>(), total = Survey {}
  values.reserve(capacity)
  expected.reserve(min(size, batch))
  for start in 0..size by batch {
    end = min(size, start + batch)
    needed_end = min(size, end + margin)
    if needed_end - origin > capacity {
      values.remove_range(0, start - margin - origin)
      origin = start - margin
    }

    plan.grid.push_samples(origin + values.size, needed_end, edit values, f)
    expected.clear()
    plan.grid.push_samples(start, end, edit expected, exact)

    parts = parallel.filled_by(expected.size.ceil_div(job), number => {
      of_rows(plan, values, origin, start + number * job, expected.chunk_up_to(number, job))
    })

    for later in parts { total.add(later) }
  }

  total
}

fn Survey.add(edit self, later: Survey) {
  @first_bad_value = @first_bad_value else later.first_bad_value
  @first_bad_error = @first_bad_error else later.first_bad_error
  if later.error > @error { (@error, @worst) = (later.error, later.worst) }
  @largest_value = max(@largest_value, later.largest_value)
  for axis, step in later.largest_steps { @largest_steps[axis] = max(@largest_steps[axis], step) }
}

// Surveys the rows that start at `start`, and whose true results are `expected`.
fn of_rows(plan: Plan, values: [F64], origin: Size, start: Size, expected: [F64]) -> Survey {
  spec width = plan.grid.points(:x)

  // Unless it reports a value that isn't finite, its error is the largest, and none is NaN.
  claim if start % width == 0
      and expected.size % width == 0
      and (result.first_bad_value else result.first_bad_error) is none {
    (every at, truth in expected {
      (plan.result_at(start + at, values, origin) - truth).abs() <= result.error
    })
      and expected.get(result.worst - start) is some(truth)
      and (plan.result_at(result.worst, values, origin) - truth).abs() == result.error
  }

  own = values[start - origin..][..expected.size]
  largest_value = largest_magnitude(own)
  if not largest_value.is_finite() {
    return Survey {
      first_bad_value: own.find_where(value => not value.is_finite()).map(at => start + at),
    }
  }

  var errors = List.filled(expected.size, 0.0)
  plan.fill_rows(values, origin, start, expected, edit errors)
  subtract(edit errors, expected)
  error = largest_magnitude(errors)
  if not error.is_finite() {
    return Survey {
      first_bad_error: errors.find_where(found => not found.is_finite()).map(at => start + at),
    }
  }

  worst =
    errors.find_where(found => found.abs() == error) else panic("a point has the largest error")
  var largest_steps = [0.0; 3]
  for axis in plan.grid.axes() {
    stride = plan.grid.stride(axis)

    // Each line along the axis lies in one block, whose first `stride` points have no step before
    // them.
    block = stride * plan.grid.points(axis)
    for block_start in start - start % block..start + own.size by block {
      from = max(start, block_start + stride) - origin
      to = min(start + own.size, block_start + block) - origin
      if from >= to { continue }
      step = largest_difference(values[from..to], values[from - stride..to - stride])
      largest_steps[Int(axis)] = max(largest_steps[Int(axis)], step)
    }
  }

  Survey { error, worst: start + worst, largest_value, largest_steps }
}

simd fn subtract(edit values: [F64], others: [F64]) {
  require values.size == others.size

  claim every at, value in values { identical(value, (old values)[at] - others[at]) }

  for at in 0..values.size { values[at] -= others[at] }
}

simd fn largest_magnitude(values: [F64]) -> F64 {
  claim result.is_finite() == every value in values { value.is_finite() }
  claim if result.is_finite() {
    every value in values { value.abs() <= result }
  }

  largest_of(values.size, at => values[at])
}

simd fn largest_difference(values: [F64], others: [F64]) -> F64 {
  require values.size == others.size

  largest_of(values.size, at => values[at] - others[at])
}

// Magnitudes are in the same order as their bits, where a NaN comes last and so can't be missed.
inline fn largest_of(count: Size, value_at: fn(Size) -> F64) -> F64 {
  claim every at in 0..count { value_at(at).abs().bits() <= result.bits() }
  claim result.bits() == 0 or any at in 0..count { value_at(at).abs().bits() == result.bits() }

  var lanes = [u64(0); 8], done: Size = 0
  while done + 8 <= count {
    for lane in 0..8 {
      lanes[lane] = max(lanes[lane], value_at(done + lane).abs().bits())
    }

    done += 8
  }

  var largest: u64 = 0
  for lane in 0..8 { largest = max(largest, lanes[lane]) }
  for at in done..count { largest = max(largest, value_at(at).abs().bits()) }
  F64.from_bits(largest)
}
