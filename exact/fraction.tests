fn reduced(top: Int, bottom: Int) -> Fraction? {
  reduce(Integer.from_int(top), Integer.from_int(bottom))
}

test "a fraction is in lowest terms, with its sign on top" {
  expect "{try reduced(6, -4)}" == "-3/2"
  expect "{try reduced(-6, -3)}" == "2"
  expect "{try reduced(0, -7)}" == "0"
}

test "a fraction overflows only if its lowest terms don't fit" {
  huge = Integer.from_int(10).pow(40)
  expect reduce(huge, huge.mul_int(3)) == reduced(1, 3)
  expect reduced(Int.min_value(), 1) is not none
  expect reduced(Int.min_value(), -1) is none
  expect reduced(1, Int.min_value()) is none
}

test "reducing keeps the value" (top: i32, bottom: i32) {
  if bottom == 0 { return }
  fraction = try reduced(top, bottom)
  expect fraction.numerator * bottom == fraction.denominator * top
  expect fraction.numerator.gcd(fraction.denominator) == 1
}

test "a float is rounded once" {
  // The numerator is 2^53 + 1, which no F64 holds. Rounding it first would end in .6.
  expect (try reduced(9_007_199_254_740_993, 7)).to_float() == 1_286_742_750_677_284.75
}
