// What the terms of a product do along one axis.
//
// If the axis has an open end, each term needs its own boundary version, so a piece is the product
// of the term's stencils. Wrapping and mirroring treat each offset by itself, so along any other
// axis a piece is just a shift. Far more terms then share their pieces, and can be added up.

import big { Integer }
import ./compound { Compound }
import ./ends { Line }

// It's none if the term leaves the values where they are.
internal type Piece = Compound?

// Different pieces, each of which keeps its place.
internal type Pieces { internal readonly list: List<Piece>, places: Map<Piece, Size> }

internal fn Pieces.new() -> Pieces { Pieces { list: [], places: Map() } }

internal fn Pieces.of(list: [Piece]) -> Pieces {
  var pieces = Pieces()
  for piece in list { _ = pieces.place_for(piece) }
  pieces
}

// Returns where a piece is, and adds it if it's new.
internal fn Pieces.place_for(edit self, piece: Piece) -> Size {
  if @places.get(piece) is some(place) { return place }
  @places[piece] = @list.size
  @list.push(piece)
  @list.size - 1
}

// Writes a stencil as a sum of pieces, with their numerators over one denominator.
internal fn pieces_of(stencil: Compound, line: Line) -> (List<(Piece, Integer)>, Integer) {
  if not line.is_closed() {
    return ([(stencil, Integer.from_int(1))], Integer.from_int(1))
  }

  (stencil.taps.map(tap => (shift(tap.offset, line), tap.numerator)), stencil.denominator)
}

// Multiplies each left piece by each right one. Returns the products, and the place of each pair's.
internal fn products(lefts: Pieces, rights: Pieces, line: Line) -> (Pieces, List<List<Size>>) {
  var made = Pieces()
  places = lefts.list.map(left => rights.list.map(right => made.place_for(both(left, right, line))))
  (made, places)
}

fn both(left: Piece, right: Piece, line: Line) -> Piece {
  (some(one), some(other)) = (left, right) else return left else right
  if line.is_closed() {
    shift(one.taps[0].offset + other.taps[0].offset, line)
  } else {
    one.times(other)
  }
}

// A shift takes the short way around a periodic axis, so there are no more of them than points.
fn shift(offset: i128, line: Line) -> Piece {
  half = line.points / 2
  steps = if line.ends is :periodic {
    (offset + half).floor_mod(line.points) - half
  } else {
    offset
  }

  if steps == 0 { none } else { Compound.shift(steps) }
}
