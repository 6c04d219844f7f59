// The operations on vectors that all the loops share. Each `for` over lanes is one instruction.

part of kernel

type Vector = [F64; vector_size]

// Counts the lanes of several vectors as if they were one.
spec fn lane_at(vectors: [Vector], n: Int) -> F64 {
  if 0 <= n < vectors.size * vector_size { vectors[n / vector_size][n % vector_size] } else { 0.0 }
}

// Whether the lanes from `start` up to `end` have the values from `first` on.
spec fn lanes_hold(vectors: [Vector], start: Int, end: Int, values: [F64], first: Int) -> Bool {
  every n in start..end {
    identical(lane_at(vectors, n), item(values, first + n - start))
  }
}

inline fn add_single<vectors>(edit sums: [Vector; vectors], weight: F64, values: [F64], at: Int) {
  claim 0 <= at <= values.size - vectors * vector_size
  claim every n in 0..vectors * vector_size {
    identical(lane_at(sums, n), item(values, at + n).mul_add(weight, lane_at(old sums, n)))
  }

  for v in 0..vectors {
    add(edit sums[v], weight, load(values, at + v * vector_size))
  }
}

inline fn store<vectors>(sums: [Vector; vectors], edit out: [F64], at: Int) {
  claim every i in 0..out.size {
    identical(
      out[i],
      if 0 <= i - at < vectors * vector_size { lane_at(sums, i - at) } else { (old out)[i] },
    )
  }

  for v in 0..vectors {
    for lane in 0..vector_size { out[at + v * vector_size + lane] = sums[v][lane] }
  }
}

// Like `plus_cluster`, but takes its neighbors from lanes.
spec fn plus_lanes(
  sum: F64,
  weights: [F64],
  skipped: Int,
  vectors: [Vector],
  first: Int,
  count: Int,
) -> F64 {
  if count <= 0 { return sum }
  tap = count - 1
  before = plus_lanes(sum, weights, skipped, vectors, first, tap)
  if tap == skipped {
    before
  } else {
    lane_at(vectors, first + tap).mul_add(item(weights, tap), before)
  }
}

proof fn lanes_give_cluster(
  sum: F64,
  weights: [F64],
  skipped: Int,
  vectors: [Vector],
  lane: Int,
  values: [F64],
  first: Int,
  count: Int,
) {
  require lanes_hold(vectors, lane, lane + count, values, first)

  about plus_lanes(sum, weights, skipped, vectors, lane, count),
    plus_cluster(sum, weights, skipped, values, first, count)

  claim identical(
    plus_lanes(sum, weights, skipped, vectors, lane, count),
    plus_cluster(sum, weights, skipped, values, first, count),
  )

  if count > 0 {
    lanes_give_cluster(sum, weights, skipped, vectors, lane, values, first, count - 1)
  }
}

// A load that crosses a cache line costs double, and most of a cluster's would. So its taps are
// shifted out of `values`, which has the block's own vectors and one more on each side.
inline fn add_cluster<radius, vectors>(
  edit sums: [Vector; vectors],
  weights: ClusterWeights,
  is_hollow: Bool,
  values: [Vector; vectors + 2],
) {
  spec skipped = if is_hollow { radius } else { -1 }
  claim every n in 0..vectors * vector_size {
    identical(
      lane_at(sums, n),
      plus_lanes(
        lane_at(old sums, n),
        weights,
        skipped,
        values,
        vector_size + n - radius,
        2 * radius + 1,
      ),
    )
  }

  for tap in 0..2 * radius + 1 {
    invariant every n in 0..vectors * vector_size {
      identical(
        lane_at(sums, n),
        plus_lanes(lane_at(old sums, n), weights, skipped, values, vector_size + n - radius, tap),
      )
    }

    weight = weights[tap]
    if tap != radius or not is_hollow {
      for v in 0..vectors {
        neighbors = if tap == radius {
          values[v + 1]
        } else if tap < radius {
          shifted(values[v], values[v + 1], vector_size + tap - radius)
        } else {
          shifted(values[v + 1], values[v + 2], tap - radius)
        }

        add(edit sums[v], weight, neighbors)
      }
    }
  }
}

// Loads the values for `add_cluster` from a line that has just `radius` more on each side.
inline fn load_cluster<radius, vectors>(line: [F64]) -> [Vector; vectors + 2] {
  claim lanes_hold(result, vector_size - radius, (vectors + 1) * vector_size + radius, line, 0)

  var values = [[0.0; vector_size]; vectors + 2]
  for v in 0..vectors { values[v + 1] = load(line, radius + v * vector_size) }
  (first, last) = (load(line, 0), load(line, (vectors - 1) * vector_size + 2 * radius))
  values[0] = shifted(first, first, radius)
  values[vectors + 1] = shifted(last, last, vector_size - radius)
  values
}

// Returns the vector that starts `by` lanes into `low` and goes on into `high`.
inline fn shifted(low: Vector, high: Vector, by: Int) -> Vector {
  claim every lane in 0..vector_size {
    identical(
      result[lane],
      if lane + by < vector_size {
        item(low, lane + by)
      } else {
        item(high, lane + by - vector_size)
      },
    )
  }

  var vector = [0.0; vector_size]
  for lane in 0..vector_size {
    vector[lane] = if lane < vector_size - by {
      low[lane + by]
    } else {
      high[lane + by - vector_size]
    }
  }

  vector
}

inline fn load(values: [F64], at: Int) -> Vector {
  claim 0 <= at <= values.size - vector_size
  claim every lane in 0..vector_size { identical(result[lane], item(values, at + lane)) }

  var vector = [0.0; vector_size]
  for lane in 0..vector_size { vector[lane] = values[at + lane] }
  vector
}

inline fn add(edit sum: Vector, weight: F64, values: Vector) {
  claim every lane in 0..vector_size {
    identical(sum[lane], values[lane].mul_add(weight, (old sum)[lane]))
  }

  for lane in 0..vector_size { sum[lane] = values[lane].mul_add(weight, sum[lane]) }
}

// Multiplying by 0 wouldn't do, since the value may be infinite or NaN.
inline fn add_unless_zero(sum: F64, weight: F64, value: F64) -> F64 {
  if weight != 0.0 { value.mul_add(weight, sum) } else { sum }
}
