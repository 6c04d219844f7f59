import random
import ./strips { Columns, Load }

test "every shape of block gives exactly what a plain loop does, and stays in its strip" {
  width = each(3, 5, 8, 80)
  var rng = random.new(7)
  values = List.filled_by(15 * width, _ => rng.float())
  loads = [-width, -1, 0, 1, width].map(distance => Load { distance, weight: rng.float() - 0.5 })

  rows = each(1, 3, 4, 13)
  for end in 2..width {
    var out = List.filled(rows * width, -9.0)
    row = [
      Columns { start: 0, end: 1, loads: [] },
      Columns { start: 1, end, loads },
      Columns { start: end, end: width, loads: [] },
    ]
    sweep(values, width, Strips(row, width), edit out)
    for at, found in out {
      var sum = 0.0
      for load in loads {
        sum = values[width + at + load.distance].mul_add(load.weight, sum)
      }

      expect found == if 1 <= at % width < end { sum } else { 0.0 }
    }
  }
}
