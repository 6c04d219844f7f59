// Multiplies an operator's products out, once the grid is known. Until then, terms with different
// derivatives can't be added up, and 64 steps in one could have over a hundred million of them.

part of operator

// Returns the stencils that a plan has to fit along an axis. With no product, that's one for each
// term, and otherwise it's each different piece.
internal fn Operator.stencils_along(self, axis: Axis, line: Line) -> List<Piece> {
  if not @has_product() { return @terms.map(term => term.stencil_along(axis)) }

  var done = List<Pieces>()
  for terms in @factors { done.push(pieces_in(terms, done, axis, line)) }
  pieces_in(@terms, done, axis, line).list
}

// `done` has the pieces of the factors that these terms multiply.
fn pieces_in(terms: [Term], done: [Pieces], axis: Axis, line: Line) -> Pieces {
  var all = Pieces()
  for term in terms {
    var own = Pieces.of(
      term.stencil_along(axis).map(stencil => pieces_of(stencil, line).0.map(part => part.0))
        else [none]
    )
    for place in term.multiplies { own = products(own, done[place], line).0 }
    for piece in own.list { _ = all.place_for(piece) }
  }

  all
}

// Returns none if a coefficient isn't finite. Its pieces are those from `stencils_along`, and in
// the same order, since both take the terms and their factors in turn.
internal fn Operator.expanded(self, grid: Grid) -> Expansion? {
  // An operator that's built from itself has a long factor for each step, which is too much to
  // keep.
  var last_user = List.filled(@factors.size, @factors.size)
  for at, terms in @factors + [@terms] {
    for place in terms.flat_map(term => term.multiplies) { last_user[place] = at }
  }

  var done = Map<Size, Expansion>()
  for at, terms in @factors {
    done[at] = try expand(terms, done, grid)
    for place in terms.flat_map(term => term.multiplies) {
      if last_user[place] == at { done.swap_remove(place) }
    }
  }

  expand(@terms, done, grid)
}

fn expand(terms: [Term], done: Map<Size, Expansion>, grid: Grid) -> Expansion? {
  var sum = Expansion.empty()
  for term in terms {
    var own = term.along.map(along => Expansion.along(along.axis, along.stencil, grid))
      else Expansion.identity()
    for bits in term.scales {
      own = own.times(try Expansion.of_number(F64.from_bits(bits)), grid)
    }

    for place in term.multiplies { own = own.times(done[place], grid) }
    sum = sum.plus(own)
  }

  sum
}
