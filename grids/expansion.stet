// An operator that's multiplied out for one grid, with exact coefficients. A long product's terms
// are huge and mostly cancel, so nothing here is rounded.

import big { Integer, Nat }
import ./compound { Compound }
import ./grid { Axis, Grid }
import ./pieces { Pieces, is_product, pieces_of, products }
import ./taps { common_multiple, exact_quotient }

// A sum of terms, each of which is a coefficient times one piece along each axis.
internal data Expansion {
  pieces: [Pieces; 3],
  // A term's key says where its pieces are in those three sets.
  numerators: Numerators,
  denominator: Integer,
  // What the numerators' magnitudes would add up to, if the terms of any one factor didn't cancel.
  // No weight depends on it. It's only for the checker's estimate of rounding.
  bulk: Integer,
}

internal type Numerators = Map<[Int; 3], Integer>

// Returns none if the number isn't finite.
internal fn Expansion.of_number(number: F64) -> Expansion? {
  (top, bottom) = try as_fraction(number)
  constant(top, bottom)
}

internal fn Expansion.identity() -> Expansion { constant(Integer.from_int(1), Integer.from_int(1)) }

internal fn Expansion.empty() -> Expansion {
  Expansion {
    pieces: [Pieces(), Pieces(), Pieces()],
    numerators: Map(),
    denominator: Integer.from_int(1),
    bulk: Integer.from_int(0),
  }
}

fn constant(top: Integer, bottom: Integer) -> Expansion {
  nothing = Pieces.of([none])
  Expansion {
    pieces: [copy nothing, copy nothing, nothing],
    numerators: Map.of_pairs([([0, 0, 0], top)]),
    denominator: bottom,
    bulk: top.abs(),
  }
}

fn as_fraction(number: F64) -> (Integer, Integer)? {
  (fraction, exponent) = number.frexp()
  digits = try Integer.from_float(fraction.ldexp(53))
  zeros = digits.magnitude.trailing_zeros() else 53
  power = exponent - 53 + zeros
  (digits.shr(zeros).shl(max(power, 0)), Integer.from_int(1).shl(max(-power, 0)))
}

internal fn Expansion.along(axis: Axis, stencil: Compound, grid: Grid) -> Expansion {
  (top, bottom) = as_fraction(grid.spacing(axis)) else panic("a spacing is finite")
  scale = bottom.mul_int(top.sign()).pow(stencil.derivative)
  (parts, denominator) = pieces_of(stencil, grid.line(axis))

  var sum = Expansion.empty()
  sum.denominator = denominator.mul(top.abs().pow(stencil.derivative))
  for (piece, numerator) in parts {
    var key = [0; 3]
    for at, other in Axis.all {
      key[at] = sum.pieces[at].place_for(if other == axis { piece } else { none })
    }

    add(edit sum.numerators, key, numerator.mul(scale))
    sum.bulk = sum.bulk.add(numerator.mul(scale).abs())
  }

  sum
}

internal fn Expansion.plus(self, other: Expansion) -> Expansion {
  var sum = Expansion.empty()
  sum.denominator = common_multiple(@denominator, other.denominator)
  sum.add_terms(self)
  sum.add_terms(other)
  sum
}

// The other's denominator has to divide this one's.
fn Expansion.add_terms(edit self, other: Expansion) {
  scale = exact_quotient(@denominator, other.denominator)
  places = List.filled_by(3, at => other.pieces[at].list.map(piece => @pieces[at].place_for(piece)))
  for [x, y, z], numerator in other.numerators {
    add(edit @numerators, [places[0][x], places[1][y], places[2][z]], numerator.mul(scale))
  }

  @bulk = @bulk.add(other.bulk.mul(scale))
}

// Whether, along each axis, the piece of the term at `key` is the product of those of two others.
pub spec fn Expansion.pairs(
  self,
  key: [Int; 3],
  one: Expansion,
  left: [Int; 3],
  other: Expansion,
  right: [Int; 3],
  grid: Grid,
) -> Bool {
  opaque
  every axis: Axis {
    at = Int(axis)
    @pieces[at].list.get(key[at]) is some(made)
      and one.pieces[at].list.get(left[at]) is some(outer)
      and other.pieces[at].list.get(right[at]) is some(inner)
      and is_product(made, outer, inner, grid.line(axis))
  }
}

internal fn Expansion.times(self, other: Expansion, grid: Grid) -> Expansion {
  // It has a term for each pair of theirs, and no others.
  claim every left, _ in @numerators {
    every right, _ in other.numerators {
      any key, _ in result.numerators { result.pairs(key, self, left, other, right, grid) }
    }
  }

  claim every key, _ in result.numerators {
    any left, _ in @numerators {
      any right, _ in other.numerators { result.pairs(key, self, left, other, right, grid) }
    }
  }

  (along_x, xs) = products(@pieces[0], other.pieces[0], grid.line(:x))
  (along_y, ys) = products(@pieces[1], other.pieces[1], grid.line(:y))
  (along_z, zs) = products(@pieces[2], other.pieces[2], grid.line(:z))
  places = [xs, ys, zs]
  numerators = multiplied(@numerators, other.numerators, places)
  product = Expansion {
    pieces: [along_x, along_y, along_z],
    numerators,
    denominator: @denominator.mul(other.denominator),
    bulk: @bulk_times(other),
  }

  prove every key: [Int; 3], left: [Int; 3], right: [Int; 3] {
    if is_key_for(key, left, right, places) { product.pairs(key, self, left, other, right, grid) }
  }

  product
}

// Along each axis, the place of the product of each left piece and each right one.
type Places = [List<List<Size>>; 3]

spec fn is_key_for(key: [Int; 3], left: [Int; 3], right: [Int; 3], places: Places) -> Bool {
  every at in 0..3 {
    0 <= left[at] < places[at].size
      and 0 <= right[at] < places[at][left[at]].size
      and key[at] == places[at][left[at]][right[at]]
  }
}

fn multiplied(lefts: Numerators, rights: Numerators, places: Places) -> Numerators {
  claim every left, _ in lefts {
    every right, _ in rights { has_pair(result, left, right, places) }
  }

  claim are_pairs(result, lefts, rights, places)

  var made = Numerators()
  for i in 0..lefts.size {
    left = lefts.key_at(i)
    for right, numerator in rights {
      invariant every at in 0..i {
        every other, _ in rights { has_pair(made, lefts.key_at(at), other, places) }
      }

      invariant every other, _ in rights { _rest.has(other) or has_pair(made, left, other, places) }
      invariant are_pairs(made, lefts, rights, places)

      key: [Int; 3] = [
        places[0][left[0]][right[0]],
        places[1][left[1]][right[1]],
        places[2][left[2]][right[2]],
      ]
      prove is_key_for(key, left, right, places)
      add(edit made, key, lefts.value_at(i).mul(numerator))
    }
  }

  made
}

spec fn has_pair(made: Numerators, left: [Int; 3], right: [Int; 3], places: Places) -> Bool {
  any key: [Int; 3] { made.has(key) and is_key_for(key, left, right, places) }
}

spec fn are_pairs(made: Numerators, lefts: Numerators, rights: Numerators, places: Places) -> Bool {
  every key, _ in made {
    any left, _ in lefts {
      any right, _ in rights { is_key_for(key, left, right, places) }
    }
  }
}

// A caller's coefficients were rounded, so terms that should cancel within a factor leave an error
// in proportion to its bulk. The rest of the product scales that by its true magnitude. Either side
// may have the worst such factor, so this takes the larger. Multiplying the two bulks would
// compound every factor's cancellation, and the checker would take a long product's real error for
// rounding.
fn Expansion.bulk_times(self, other: Expansion) -> Integer {
  (from_self, from_other) = (@bulk.mul(other.magnitude()), other.bulk.mul(@magnitude()))
  if from_self.compare(from_other) > 0 { from_self } else { from_other }
}

fn Expansion.magnitude(self) -> Integer {
  var total = Nat.zero()
  for _, numerator in @numerators { total = total.add(numerator.magnitude) }
  Integer.from_sign_and_magnitude(false, total)
}

internal fn add<K: Key + Plain>(edit numerators: Map<K, Integer>, key: K, take more: Integer) {
  claim every other: K {
    numerators.has(other) == (other == key or (old numerators).has(other))
  }

  if edit numerators.get(key) is some(total) {
    total = total.add(more)
  } else {
    numerators[key] = more
  }
}
