// The inner loop, which adds up weighted neighbors along a row.

// One value that a point reads: how far away it is in the grid's list, and what it's multiplied by.
internal data Load { distance: Int, weight: F64 }

// Fills `out` with the results for the points from `at` on.
internal fn sweep(values: [F64], at: Size, loads: [Load], edit out: [F64]) {
  for step, edit sum in out {
    sum = 0.0
    for load in loads {
      sum = values[at + step + load.distance].mul_add(load.weight, sum)
    }
  }
}
