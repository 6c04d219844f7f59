// The operations on vectors that all the loops share. Each `for` over lanes is one instruction.

part of kernel

type Vector = [F64; vector_size]

inline fn add_single<vectors>(edit sums: [Vector; vectors], weight: F64, values: [F64], at: Int) {
  for v in 0..vectors {
    add(edit sums[v], weight, load(values, at + v * vector_size))
  }
}

inline fn store<vectors>(sums: [Vector; vectors], edit out: [F64], at: Int) {
  for v in 0..vectors {
    for lane in 0..vector_size { out[at + v * vector_size + lane] = sums[v][lane] }
  }
}

// A load that crosses a cache line costs double, and most of a cluster's would. So its taps are
// shifted out of `values`, which has the block's own vectors and one more on each side.
inline fn add_cluster<radius, vectors>(
  edit sums: [Vector; vectors],
  weights: ClusterWeights,
  is_hollow: Bool,
  values: [Vector; vectors + 2],
) {
  for tap in 0..2 * radius + 1 {
    weight = weights[tap]
    if tap != radius or not is_hollow {
      for v in 0..vectors {
        neighbors = if tap == radius {
          values[v + 1]
        } else if tap < radius {
          shifted(values[v], values[v + 1], vector_size + tap - radius)
        } else {
          shifted(values[v + 1], values[v + 2], tap - radius)
        }

        add(edit sums[v], weight, neighbors)
      }
    }
  }
}

// Loads the values for `add_cluster` from a line that has just `radius` more on each side.
inline fn load_cluster<radius, vectors>(line: [F64]) -> [Vector; vectors + 2] {
  var values = [[0.0; vector_size]; vectors + 2]
  for v in 0..vectors { values[v + 1] = load(line, radius + v * vector_size) }
  (first, last) = (load(line, 0), load(line, (vectors - 1) * vector_size + 2 * radius))
  values[0] = shifted(first, first, radius)
  values[vectors + 1] = shifted(last, last, vector_size - radius)
  values
}

// Returns the vector that starts `by` lanes into `low` and goes on into `high`.
inline fn shifted(low: Vector, high: Vector, by: Int) -> Vector {
  var vector = [0.0; vector_size]
  for lane in 0..vector_size {
    vector[lane] = if lane < vector_size - by {
      low[lane + by]
    } else {
      high[lane + by - vector_size]
    }
  }

  vector
}

inline fn load(values: [F64], at: Int) -> Vector {
  var vector = [0.0; vector_size]
  for lane in 0..vector_size { vector[lane] = values[at + lane] }
  vector
}

inline fn add(edit sum: Vector, weight: F64, values: Vector) {
  for lane in 0..vector_size { sum[lane] = values[lane].mul_add(weight, sum[lane]) }
}

// Multiplying by 0 wouldn't do, since the value may be infinite or NaN.
inline fn add_unless_zero(sum: F64, weight: F64, value: F64) -> F64 {
  if weight != 0.0 { value.mul_add(weight, sum) } else { sum }
}
