// Multiplies an operator's products out, once the grid is known. Until then, terms with different
// derivatives can't be added up, and 64 steps in one could have over a hundred million of them.
//
// A plan first asks only for the pieces along each axis. That's far cheaper than the expansion, so
// a product that can't keep its order on the grid is refused without waiting for one.

part of operator

// Returns each different thing that a product's terms do along an axis, once it's multiplied out.
internal fn Operator.pieces_along(self, axis: Axis, line: Line) -> List<Piece> {
  claim every piece in result { @allows(piece, axis, line) }

  @multiplied_out(OnlyPieces { axis, line }).list
}

// Whether a piece is along one of its axes, and has its order if it may need a boundary version.
pub spec fn Operator.allows(self, piece: Piece, axis: Axis, line: Line) -> Bool {
  stencil = piece else return true
  any along: Along {
    @has_stencil(along)
      and along.axis == axis
      and (not line.has_open_end() or stencil.order() >= along.stencil.order())
  }
}

// Returns none if a coefficient isn't finite.
internal fn Operator.expanded(self, grid: Grid) -> Expansion? {
  if not (are_finite(@terms) and @factors.all(terms => are_finite(terms))) { return none }
  @multiplied_out(WholeTerms { grid })
}

fn are_finite(terms: [Term]) -> Bool {
  terms.all(term => term.scales.all(bits => F64.from_bits(bits).is_finite()))
}

// A kind of value that an operator's sums and products can be worked out in.
trait Arithmetic {
  type Value: Owned

  zero(self) -> Self.Value

  // What a term's stencil and scales come to, without the factors that it multiplies.
  own_part(self, term: Term) -> Self.Value
  plus(self, take sum: Self.Value, more: Self.Value) -> Self.Value
  times(self, left: Self.Value, right: Self.Value) -> Self.Value

  // What stays true of each value that's made from the operator's terms.
  spec is_sound(self, value: Self.Value, operator: Operator) -> Bool
}

fn Operator.multiplied_out<A: Arithmetic>(self, arithmetic: A) -> A.Value {
  claim arithmetic.is_sound(result, self)

  // An operator that's built from itself has a long factor for each step, which is too much to
  // keep.
  last_users = @last_users()
  var done = Map<Size, A.Value>()
  for at, terms in @factors {
    invariant every _, value in done { arithmetic.is_sound(value, self) }

    done[at] = @added_up(terms, done, arithmetic)
    for place in terms.flat_map(term => term.multiplies) {
      if last_users[place] == at { _ = done.swap_remove(place) }
    }
  }

  @added_up(@terms, done, arithmetic)
}

// For each factor, returns the last one that multiplies it. The operator's own terms come last.
fn Operator.last_users(self) -> List<Size> {
  var users = List.filled(@factors.size, Size(@factors.size))
  for at, terms in @factors {
    for place in terms.flat_map(term => term.multiplies) { users[place] = at }
  }

  for place in @terms.flat_map(term => term.multiplies) { users[place] = @factors.size }
  users
}

// `done` has the values of the factors that these terms multiply.
fn Operator.added_up<A: Arithmetic>(
  self,
  terms: [Term],
  done: Map<Size, A.Value>,
  arithmetic: A,
) -> A.Value {
  proved require every term in terms {
    if term.along is some(along) { @has_stencil(along) }
  }

  proved require every _, value in done { arithmetic.is_sound(value, self) }
  claim arithmetic.is_sound(result, self)

  var sum = arithmetic.zero()
  for term in terms {
    invariant arithmetic.is_sound(sum, self)

    var own = arithmetic.own_part(term)
    for place in term.multiplies {
      invariant arithmetic.is_sound(own, self)

      own = arithmetic.times(own, done[place])
    }

    sum = arithmetic.plus(sum, own)
  }

  sum
}

// Keeps the pieces along one axis, and no coefficients.
data OnlyPieces { axis: Axis, line: Line }

OnlyPieces is Arithmetic {
  Value = Pieces

  fn zero(self) -> Pieces { Pieces() }

  fn own_part(self, term: Term) -> Pieces {
    stencil = term.stencil_along(@axis) else return Pieces.of([none])
    Pieces.of(pieces_of(stencil, @line).0.map(((piece, _)) => piece))
  }

  fn plus(self, take sum: Pieces, more: Pieces) -> Pieces {
    claim every piece in result.list { (old sum).list.has(piece) or more.list.has(piece) }

    for piece in more.list { _ = sum.place_for(piece) }
    sum
  }

  fn times(self, left: Pieces, right: Pieces) -> Pieces { products(left, right, @line).0 }

  spec fn is_sound(self, pieces: Pieces, operator: Operator) -> Bool {
    every piece in pieces.list { operator.allows(piece, @axis, @line) }
  }
}

// Keeps each term's pieces along all the axes, and its exact coefficient.
data WholeTerms { grid: read Grid }

WholeTerms is Arithmetic {
  Value = Expansion

  fn zero(self) -> Expansion { Expansion.empty() }

  fn own_part(self, term: Term) -> Expansion {
    var own = match term.along {
      some(Along { axis, stencil }) => Expansion.along(axis, stencil, @grid)
      none => Expansion.identity()
    }

    for bits in term.scales {
      scale = Expansion.of_number(F64.from_bits(bits)) else panic("the scales are finite")
      own = own.times(scale, @grid)
    }

    own
  }

  fn plus(self, take sum: Expansion, more: Expansion) -> Expansion { sum.plus(more) }
  fn times(self, left: Expansion, right: Expansion) -> Expansion { left.times(right, @grid) }

  spec fn is_sound(self, _sum: Expansion, _operator: Operator) -> Bool { true }
}
