import random

test "every shape of block gives exactly what a plain loop does, and stays in its run" {
  width = 80
  var rng = random.new(7)
  values = List.filled_by(11 * width, _ => rng.float())
  loads = [-width, -2, 0, 1, width].map(distance => Load { distance, weight: rng.float() - 0.5 })

  rows = each(1, 3, 4, 9)
  for end in 3..width {
    var out = List.filled(rows * width, -9.0)
    sweep(values, width, width, [Run(2, end, loads)], edit out)
    for at, found in out {
      var sum = 0.0
      for load in loads {
        sum = values[width + at + load.distance].mul_add(load.weight, sum)
      }

      expect found == if 2 <= at % width < end { sum } else { -9.0 }
    }
  }
}
