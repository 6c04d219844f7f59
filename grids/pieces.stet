// What the terms of a product do along one axis.
//
// If the axis has an open end, each term needs its own boundary version, so a piece is the product
// of the term's stencils. Wrapping and mirroring treat each offset by itself, so along any other
// axis a piece is just a shift. Far more terms then share their pieces, and can be added up.

import big { Integer }
import ./compound { Compound }
import ./ends { Line, continued, wraps_around }

// It's none if the term leaves the values where they are.
internal type Piece = Compound?

// Different pieces, each of which keeps its place.
internal type Pieces { internal readonly list: List<Piece>, places: Map<Piece, Size> }
  claim every piece, place in @places { place < @list.size and @list[place] == piece }

internal fn Pieces.new() -> Pieces { Pieces { list: [], places: Map() } }

internal fn Pieces.of(list: [Piece]) -> Pieces {
  claim every piece: Piece { result.list.has(piece) == list.has(piece) }

  var pieces = Pieces()
  for piece in list { _ = pieces.place_for(piece) }
  pieces
}

// Returns where a piece is, and adds it if it's new.
internal fn Pieces.place_for(edit self, piece: Piece) -> Size {
  claim result < @list.size and @list[result] == piece
  claim @list == old @list or @list == old @list + [piece]

  if @places.get(piece) is some(place) { return place }
  @places[piece] = @list.size
  @list.push(piece)
  @list.size - 1
}

// Writes a stencil as a sum of pieces, with their numerators over one denominator.
internal fn pieces_of(stencil: Compound, line: Line) -> (List<(Piece, Integer)>, Integer) {
  claim if line.has_open_end() {
    result.0 is [(piece, numerator)] and piece == stencil and numerator.value() == result.1.value()
  } else {
    result.1 == stencil.denominator
      and result.0.size == stencil.taps.size
      and every at, tap in stencil.taps {
        shifts_by(result.0[at].0, tap.offset, line) and result.0[at].1 == tap.numerator
      }
  }

  if not line.is_closed() {
    return ([(stencil, Integer.from_int(1))], Integer.from_int(1))
  }

  (stencil.taps.map(tap => (shift(tap.offset, line), tap.numerator)), stencil.denominator)
}

// Multiplies each left piece by each right one. Returns the products, and the place of each pair's.
internal fn products(lefts: Pieces, rights: Pieces, line: Line) -> (Pieces, List<List<Size>>) {
  claim result.1.size == lefts.list.size and every i, left in lefts.list {
    result.1[i].size == rights.list.size and every j, right in rights.list {
      result.0.list.get(result.1[i][j]) is some(made) and is_product(made, left, right, line)
    }
  }

  claim every piece in result.0.list {
    any left in lefts.list {
      any right in rights.list { is_product(piece, left, right, line) }
    }
  }

  var made = Pieces()
  places = lefts.list.map(left => rights.list.map(right => made.place_for(both(left, right, line))))
  (made, places)
}

// Whether it does what one piece and then the other does.
pub spec fn is_product(made: Piece, left: Piece, right: Piece, line: Line) -> Bool {
  (some(outer), some(inner)) = (left, right) else return made == (left else right)
  if line.has_open_end() {
    made is some(stencil) and stencil.is_product_of(outer, inner)
  } else {
    shifts_by(made, steps_of(left) + steps_of(right), line)
  }
}

// Whether it just takes the continued value that's `offset` steps away.
pub spec fn shifts_by(piece: Piece, offset: Int, line: Line) -> Bool {
  is_shift = if piece is some(stencil) {
    stencil.taps is [tap] and tap.numerator.value() == stencil.denominator.value()
  }

  is_shift and every values: List<Int>, index: Int {
    if values.size == line.points and line.points >= 2 {
      continued(values, line.ends, index + steps_of(piece))
        == continued(values, line.ends, index + offset)
    }
  }
}

pub spec fn steps_of(piece: Piece) -> Int { piece?.taps.first()?.offset else 0 }

fn both(left: Piece, right: Piece, line: Line) -> Piece {
  claim is_product(result, left, right, line)

  (some(one), some(other)) = (left, right) else return left else right
  if line.is_closed() {
    shift(one.taps[0].offset + other.taps[0].offset, line)
  } else {
    one.times(other)
  }
}

// A shift takes the short way around a periodic axis, so there are no more of them than points.
fn shift(offset: i128, line: Line) -> Piece {
  claim shifts_by(result, offset, line)

  half = line.points / 2
  steps = if line.ends is :periodic {
    (offset + half).floor_mod(line.points) - half
  } else {
    offset
  }

  prove every values: List<Int>, index: Int {
    if values.size == line.points and line.points >= 2 {
      continued(values, line.ends, index + steps) == continued(values, line.ends, index + offset)
    }
  } by {
    wraps_around(values, index + steps)
    wraps_around(values, index + offset)
  }

  if steps == 0 { none } else { Compound.shift(steps) }
}
