fn weights(derivative: Size, offsets: [Int]) -> Text {
  offsets
    .map(own => weight(derivative, offsets, own).map(found => "{found}") else "overflow")
    .join(" ")
}

// The rows with consecutive offsets are from Fornberg's tables (Math. Comp. 51, 1988).
test weights {
  1, [-1, 0, 1]                      => "-1/2 0 1/2"
  2, [-2, -1, 0, 1, 2]               => "-1/12 4/3 -5/2 4/3 -1/12"
  1, [-4, -3, -2, -1, 0, 1, 2, 3, 4] => "1/280 -4/105 1/5 -4/5 0 4/5 -1/5 4/105 -1/280"
  4, [-3, -2, -1, 0, 1, 2, 3]        => "-1/6 2 -13/2 28/3 -13/2 2 -1/6"
  1, [0, 1, 2, 3, 4]                 => "-25/12 4 -3 4/3 -1/4"
  2, [0, 1, 2, 3, 4, 5]              => "15/4 -77/6 107/6 -13 61/12 -5/6"
  3, [0, 1, 2, 3, 4]                 => "-5/2 9 -12 7 -3/2"
  1, [3, -1, 0]                      => "1/12 -3/4 2/3"
  0, [-3, -1, 1, 3]                  => "-1/16 9/16 9/16 -1/16"
}

test "offsets may be as far apart as Ints can be" {
  expect weights(1, [0, Int.max_value()]) == "-1/9223372036854775807 1/9223372036854775807"
  expect weights(1, [Int.min_value(), Int.max_value()]) == "overflow overflow"
}
