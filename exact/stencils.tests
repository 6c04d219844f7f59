import big { Integer }

fn run(first: Int, count: Size) -> List<Int> { List.filled_by(count, step => first + step) }

test "a stencil keeps its offsets in the order they were given" {
  expect "{Stencil.derive(1, [3, -1, 0])}" == "3: 1/12, -1: -3/4, 0: 2/3"
}

test "a stencil states the degree and order that it really has" {
  lopsided = Stencil.derive(2, [0, 1, 2])
  expect (lopsided.degree, lopsided.order()) == (2, 1)
  symmetric = Stencil.derive(2, [-1, 0, 1])
  expect (symmetric.degree, symmetric.order()) == (3, 2)

  // These offsets aren't symmetric, but they gain an order too.
  expect Stencil.derive(2, [-3, 1, 2]).order() == 2
}

test "a request with too few points is refused" {
  expect Stencil.derive(0, []) fails :too_few_points
  expect Stencil.derive(2, [0, 1]) fails :too_few_points
  expect Stencil.derive(Int.max_value(), [0, 1]) fails :too_few_points
  expect Stencil.derive(2, [0, 1, 2], order: 2) fails :too_few_points
  expect Stencil.derive(2, [-1, 0, 1], order: 2) succeeds
  expect Stencil.derive(2, [-1, 0, 1], order: Int.max_value()) fails :too_few_points
}

test "a request that makes no sense is refused" {
  expect Stencil.derive(-1, [0, 1]) fails :negative_derivative
  expect Stencil.derive(1, [0, 1], order: 0) fails :order_below_one
  expect Stencil.derive(1, [0, 1, 0]) fails :repeated_offset(0)
}

test "a request is refused just when a weight overflows" {
  // The nth derivative on n + 1 points has binomial weights. C(66, 33) fits, and C(67, 33) doesn't.
  expect Stencil.derive(66, run(0, 67)).taps[33].weight.numerator == -7_219_428_434_016_265_740
  expect Stencil.derive(67, run(0, 68)) fails :overflow

  // Here the denominator is the square of the step.
  expect Stencil.derive(2, [-3_037_000_499, 0, 3_037_000_499]) succeeds
  expect Stencil.derive(2, [-3_037_000_500, 0, 3_037_000_500]) fails :overflow
}

type Derivative = Int where 0 <= it <= 5
type Offset = Int where -9 <= it <= 9

test "any offsets give the derivative of any polynomial" (
  derivative: Derivative,
  drawn: List<Offset>,
  coefficients: [i16; 20],
) {
  offsets: List<Int> = Set.of(drawn).keys().map(offset => Int(offset))
  if offsets.size <= derivative {
    expect Stencil.derive(derivative, offsets) fails :too_few_points
    return
  }

  stencil = Stencil.derive(derivative, offsets)
  expect stencil.degree >= offsets.size - 1

  // The estimate is top / bottom.
  var top = Integer.from_int(0), bottom = Integer.from_int(1)
  for tap in stencil.taps {
    var value = Integer.from_int(0)
    for c in reverse coefficients[..=stencil.degree] {
      value = value.mul_int(tap.offset).add_int(c)
    }

    top = top.mul_int(tap.weight.denominator).add(value.mul_int(tap.weight.numerator).mul(bottom))
    bottom = bottom.mul_int(tap.weight.denominator)
  }

  expect top == bottom.mul_int([1, 1, 2, 6, 24, 120][derivative] * coefficients[derivative])
}

type Near = Int where -3 <= it <= 3
type Order = Int where 1 <= it <= 10

test "an order is refused just if the weights miss a power that it needs" (
  derivative: Derivative,
  drawn: List<Near>,
  order: Order,
) {
  offsets: List<Int> = Set.of(drawn).keys().map(offset => Int(offset))
  needed = derivative + order
  if offsets.size > derivative
      and exactness.count_exact_powers(Stencil.derive(derivative, offsets).taps, derivative, needed)
        == needed {
    expect Stencil.derive(derivative, offsets, order).order() >= order
  } else {
    expect Stencil.derive(derivative, offsets, order) fails :too_few_points
  }
}

test "offsets of any size are derived or refused" (derivative: Derivative, offsets: [Int; 4]) {
  stencil = Stencil.derive(derivative, offsets) catch _ { return }
  expect stencil.degree >= 3
}

test "central and one-sided stencils match the published tables" {
  expect "{Stencil.central(1, 2)}" == "-1: -1/2, 0: 0, 1: 1/2"
  expect "{Stencil.central(2, 4)}" == "-2: -1/12, -1: 4/3, 0: -5/2, 1: 4/3, 2: -1/12"
  expect "{Stencil.central(3, 2)}" == "-2: -1/2, -1: 1, 0: 0, 1: -1, 2: 1/2"
  expect "{Stencil.forward(2, 2)}" == "0: 2, 1: -5, 2: 4, 3: -1"
  expect "{Stencil.backward(1, 2)}" == "-2: 1/2, -1: -2, 0: 3/2"
}

test "a central stencil rounds an odd order up, and is no wider than it has to be" {
  derivative = each(1..=6)
  order = each(1..=8)
  stencil = Stencil.central(derivative, order)
  expect stencil.order() == order.round_up(2)

  narrower = stencil.taps[1..stencil.taps.size - 1].map(tap => tap.offset)
  expect Stencil.derive(derivative, narrower, order) fails :too_few_points
}

test "derivative 0 is the value itself, at any order" {
  expect "{Stencil.central(0, Int.max_value())}" == "0: 1"
  expect "{Stencil.derive(0, [-1, 1]).at(0, 5)}" == "0: 1"
}

test "offsets that include the point itself give its value to any order" {
  expect Stencil.derive(0, [0], order: 4) == Stencil.central(0, order: 4)
  expect "{Stencil.derive(0, [1, 0, -1], order: Int.max_value())}" == "1: 0, 0: 1, -1: 0"
}

test "an order that is too high is refused, however high it is" {
  expect Stencil.central(69, 2).taps.size == 71
  order = each(70, longest_run_to_try - 1, longest_run_to_try, Int.max_value())
  expect Stencil.central(1, order) fails :overflow
  expect Stencil.forward(1, order) fails :overflow
  expect Stencil.backward(order, order) fails :overflow
}

test "near a boundary, a second derivative takes one more point to keep its order" {
  stencil = Stencil.central(2, 4)
  expect "{stencil.at(1, 9)}" == "-1: 5/6, 0: -5/4, 1: -1/3, 2: 7/6, 3: -1/2, 4: 1/12"
  expect "{stencil.at(2, 9)}" == "{stencil}"
  expect "{stencil.at(8, 9)}" == "{Stencil.backward(2, 4)}"
}

test "a line that is too short for the order is refused" {
  stencil = Stencil.central(2, 2)
  expect stencil.at(0, 3) fails :too_few_points
  expect stencil.at(0, 4) succeeds
}

test "every point of a long enough line gets a stencil that fits and keeps the order" {
  stencil = each(Stencil.central(1, 4), Stencil.forward(3, 2), Stencil.derive(2, [-7, 1, 2, 9]))
  size = stencil.derivative + stencil.order() + each(0, 1, 14)
  for index in 0..size {
    chosen = stencil.at(index, size)
    expect chosen.taps.all(tap => 0 <= index + tap.offset < size)
    expect chosen.derivative == stencil.derivative and chosen.order() >= stencil.order()
  }
}
