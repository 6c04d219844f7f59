// Multiplies an operator's products out, once the grid is known. Until then, terms with different
// derivatives can't be added up, and 64 steps in one could have over a hundred million of them.

part of operator

// Returns the stencils that a plan has to fit along an axis. With no product, that's one for each
// term, and otherwise it's each different piece.
internal fn Operator.stencils_along(self, axis: Axis, line: Line) -> List<Piece> {
  // A plan and its claims both start from this, so it mustn't lose a stencil or add one.
  claim if not @has_product() {
    result.size == @terms.size and every at, term in @terms {
      every stencil: Compound {
        (result[at] == stencil) == (term.along == Along { axis, stencil })
      }
    }
  }

  claim every piece in result { @allows(piece, axis, line) }

  if not @has_product() { return @terms.map(term => term.stencil_along(axis)) }

  var done = List<Pieces>()
  for terms in @factors { done.push(@pieces_in(terms, done, axis, line)) }
  @pieces_in(@terms, done, axis, line).list
}

// Whether a piece is along one of its axes, and has its order if it may need a boundary version.
pub spec fn Operator.allows(self, piece: Piece, axis: Axis, line: Line) -> Bool {
  stencil = piece else return true
  any along: Along {
    @has_stencil(along)
      and along.axis == axis
      and (not line.has_open_end() or stencil.order() >= along.stencil.order())
  }
}

// `done` has the pieces of the factors that these terms multiply.
fn Operator.pieces_in(self, terms: [Term], done: [Pieces], axis: Axis, line: Line) -> Pieces {
  proved require every term in terms {
    if term.along is some(along) { @has_stencil(along) }
  }

  proved require every pieces in done {
    every piece in pieces.list { @allows(piece, axis, line) }
  }

  claim every piece in result.list { @allows(piece, axis, line) }

  var all = Pieces()
  for term in terms {
    invariant every piece in all.list { @allows(piece, axis, line) }

    var own = Pieces.of(match term.stencil_along(axis) {
      some(stencil) => pieces_of(stencil, line).0.map(((piece, _)) => piece)
      none => [none]
    })

    for place in term.multiplies {
      invariant every piece in own.list { @allows(piece, axis, line) }

      own = products(own, done[place], line).0
    }

    for made in own.list {
      invariant every piece in all.list { @allows(piece, axis, line) }

      _ = all.place_for(made)
    }
  }

  all
}

// Returns none if a coefficient isn't finite. Its pieces are those from `stencils_along`, and in
// the same order, since both take the terms and their factors in turn.
internal fn Operator.expanded(self, grid: Grid) -> Expansion? {
  // An operator that's built from itself has a long factor for each step, which is too much to
  // keep.
  var last_user = List.filled(@factors.size, @factors.size)
  for at, terms in @factors + [@terms] {
    for place in terms.flat_map(term => term.multiplies) { last_user[place] = at }
  }

  var done = Map<Size, Expansion>()
  for at, terms in @factors {
    done[at] = try expand(terms, done, grid)
    for place in terms.flat_map(term => term.multiplies) {
      if last_user[place] == at { done.swap_remove(place) }
    }
  }

  expand(@terms, done, grid)
}

fn expand(terms: [Term], done: Map<Size, Expansion>, grid: Grid) -> Expansion? {
  var sum = Expansion.empty()
  for term in terms {
    var own = match term.along {
      some(Along { axis, stencil }) => Expansion.along(axis, stencil, grid)
      none => Expansion.identity()
    }

    for bits in term.scales {
      own = own.times(try Expansion.of_number(F64.from_bits(bits)), grid)
    }

    for place in term.multiplies { own = own.times(done[place], grid) }
    sum = sum.plus(own)
  }

  sum
}
