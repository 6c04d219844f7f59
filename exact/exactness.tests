fn taps(rows: [(Int, Int, Int)]) -> List<Tap> {
  rows.map(((offset, top, bottom)) => {
    weight = fraction.reduce(Integer.from_int(top), Integer.from_int(bottom)) else panic("it fits")
    Tap { offset, weight }
  })
}

test "the count stops at the first power that comes out wrong" {
  expect count_exact_powers(taps([(-1, -1, 2), (1, 1, 2)]), 1, 9) == 3
  expect count_exact_powers(taps([(-1, 1, 1), (0, -2, 1), (1, 1, 1)]), 2, 9) == 4
}

test "wrong weights are caught" {
  expect count_exact_powers(taps([(-1, -1, 2), (1, 1, 3)]), 1, 9) == 0
  expect count_exact_powers(taps([(-1, -1, 1), (1, 1, 1)]), 1, 9) == 1
  expect count_exact_powers([], 1, 9) == 1
}
