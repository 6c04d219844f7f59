// A request for more than 128 consecutive points is refused as an overflow without being worked
// out. This is the search that backs that. It tries every derivative, from every position.

import big { Integer }
import parallel
import stencil { Stencil }

const longest_that_fits = 71
const longest_searched = 200

// Multiplies a polynomial, lowest power first, by x - root.
fn with_root(polynomial: [Integer], root: Int) -> List<Integer> {
  var product = [Integer.from_int(0)] + polynomial
  for power, coefficient in polynomial {
    product[power] = product[power].sub(coefficient.mul_int(root))
  }

  product
}

// Undoes `with_root`.
fn without_root(polynomial: [Integer], root: Int) -> List<Integer> {
  var quotient = copy polynomial[1..]
  for power in reverse 1..quotient.size {
    quotient[power - 1] = quotient[power - 1].add(quotient[power].mul_int(root))
  }

  quotient
}

fn fits(top: Integer, bottom: Integer) -> Bool {
  factor = Integer.from_sign_and_magnitude(bottom.negative, top.magnitude.gcd(bottom.magnitude))
  [top, bottom].all(part => part.div_rem_truncated(factor)?.quotient.to_int() is not none)
}

// Returns the derivatives whose weights all fit. Unlike `derive`, it does them all at once.
fn derivatives_that_fit(offsets: [Int]) -> List<Int> {
  var product: List<Integer> = [Integer.from_int(1)]
  var factorials: List<Integer> = [Integer.from_int(1)]
  for at, offset in offsets {
    product = with_root(product, offset)
    factorials.push(factorials[at].mul_int(at + 1))
  }

  var derivatives = List.filled_by(offsets.size - 1, at => at + 1)
  for own in offsets {
    if derivatives.is_empty() { break }
    top = without_root(product, own)
    var bottom = Integer.from_int(1)
    for other in offsets {
      if other != own { bottom = bottom.mul_int(own - other) }
    }

    derivatives.retain(derivative => fits(top[derivative].mul(factorials[derivative]), bottom))
  }

  derivatives
}

fn run(before: Int, points: Size) -> List<Int> { List.filled_by(points, step => step - before) }

// A run's mirror image has the same weights but for their signs, and -2^63 alone fits only one way.
// So every position is tried, and not just half of them.
fn any_fits(points: Size) -> Bool {
  parallel.filled_by(points, before => derivatives_that_fit(run(before, points)).size).sum() > 0
}

fn is_derived(derivative: Int, offsets: [Int]) -> Bool {
  _ = Stencil.derive(derivative, offsets) catch :overflow { return false }
  true
}

fn check_against_derive(offsets: [Int]) {
  fitting = derivatives_that_fit(offsets)
  for derivative in 1..offsets.size {
    if is_derived(derivative, offsets) != fitting.has(derivative) {
      panic("the search and `derive` differ on derivative {derivative} of {offsets}")
    }
  }
}

// No claim says that symmetry gains the order that `central` counts on, so this tries every request
// that can fit.
fn check_central() {
  for derivative in 1..longest_that_fits {
    for order in 1..=longest_that_fits + 1 - derivative {
      stencil = Stencil.central(derivative, order) catch :overflow { continue }
      if stencil.order() != order.round_up(2) {
        panic("central({derivative}, {order}) has order {stencil.order()}")
      }
    }
  }
}

fn main() {
  check_central()
  for points in [9, 30, 45, 60, 67, longest_that_fits] {
    for before in [0, points / 3, points / 2] { check_against_derive(run(before, points)) }
  }

  if not any_fits(longest_that_fits) { panic("the longest run no longer fits") }
  for points in longest_that_fits + 1..=longest_searched {
    if any_fits(points) { panic("a stencil on {points} consecutive points fits") }
  }
}
