// Works out the weights of a product. Each point's are added up exactly, and rounded once.
//
// That's done along z, then y, and then x. The last step would cost the most by far, but points
// mostly do the same things to the rows that they read, so it's done once for each of those things.

part lemmas/single_term

import big { Integer }
import ./expansion { Expansion, Numerators, add }
import ./grid { Axis, Grid }
import ./operator { Operator }
import ./refusal { PlanRefusal, in_range }
import ./strips { Load }
import ./taps { ExactTap, PointStencil, RoundedTap, common_multiple, exact_quotient, rounded }
import ./zones { Zone }
import ./zoning { Region, Zoning, reads_in, zones_along }

internal type FinalWeights {
  // Each zone has a stencil for each of the product's pieces along its axis.
  internal readonly zoning: Zoning,
  // The rows that a point reads, in order, by its zones along y and z.
  rows: Map<(Size, Size), List<RowRead>>,
  // Its taps on each kind of row, in order, by its zone along x.
  taps: List<List<List<RoundedTap>>>,
  // The expansion's bulk, as a weight.
  bulk: F64,
  // The claims trace each weight back through these, to a term.
  sum: ProofOnly<Expansion>,
  kinds: ProofOnly<Kinds>,
}
  claim are_taps_for(@taps, @kinds, @zoning.x)
  claim are_rows_for(@rows, @kinds, @sum.numerators, @zoning)

data RowRead { dy: Int, dz: Int, kind: Size }

// What's done to one row: the place of each piece along x, and its numerator.
type RowKind = List<(Int, Integer)>

// Each different kind of row, and its number.
type Kinds = Map<RowKind, Size>

// Each piece's weights in one zone, over a denominator that the whole axis shares.
type PieceTaps = List<List<ExactTap>>

// Whether its terms are the operator's, and its zones' stencils are for those terms' pieces.
pub spec fn FinalWeights.are_from(self, operator: Operator, grid: Grid) -> Bool {
  identical(operator.expanded(grid), @sum) and every axis: Axis {
    @sum.pieces[Int(axis)].list == operator.pieces_along(axis, grid.line(axis))
  }
}

pub spec fn FinalWeights.have_term(self, term: [Int; 3]) -> Bool { @sum.numerators.has(term) }

internal fn FinalWeights.new(operator: Operator, grid: Grid) -> FinalWeights fails PlanRefusal {
  claim if succeeds { result.are_from(operator, grid) }

  if operator.is_too_long() { fail :weight_out_of_range }

  // The ends are fitted first, since that may refuse a product that is far too long to expand.
  x_pieces = operator.pieces_along(:x, grid.line(:x))
  x = zones_along(:x, x_pieces, grid)
  y_pieces = operator.pieces_along(:y, grid.line(:y))
  y = zones_along(:y, y_pieces, grid)
  z_pieces = operator.pieces_along(:z, grid.line(:z))
  z = zones_along(:z, z_pieces, grid)

  sum = operator.expanded(grid) else fail :weight_out_of_range
  if sum.pieces[0].list != x_pieces
      or sum.pieces[1].list != y_pieces
      or sum.pieces[2].list != z_pieces {
    panic("an expansion has the pieces that were fitted, in the same places")
  }

  FinalWeights.of(sum, Zoning { x, y, z })
}

fn FinalWeights.of(sum: Expansion, take zoning: Zoning) -> FinalWeights {
  claim identical(result.sum, sum) and identical(result.zoning, zoning)

  (xs, x_denominator) = taps_along(zoning.x)
  (ys, y_denominator) = taps_along(zoning.y)
  (zs, z_denominator) = taps_along(zoning.z)
  denominator = sum.denominator.mul(x_denominator).mul(y_denominator).mul(z_denominator)

  var rows = Map<(Size, Size), List<RowRead>>(), kinds = Kinds()
  for z, along_z in zs {
    invariant are_numbered(kinds) and are_rows_for(rows, kinds, sum.numerators, zoning)

    in_layers = with_offsets(sum.numerators, 2, along_z)
    for y, along_y in ys {
      invariant are_numbered(kinds) and are_rows_for(rows, kinds, sum.numerators, zoning)

      in_rows = with_offsets(in_layers, 1, along_y)
      prove every key, _ in in_rows {
        reaches_row(sum.numerators, zoning, y, z, key[0], key[1], key[2])
      }

      rows[(y, z)] = rows_read(in_rows, edit kinds)
    }
  }

  taps = xs.map(along_x => kinds.map((kind, _) => taps_on(kind, along_x, denominator)))
  bulk = rounded(sum.bulk, sum.denominator)
  FinalWeights { zoning, rows, taps, bulk, sum: proof_only(sum), kinds: proof_only(kinds) }
}

// Returns each zone's taps, and their denominator.
fn taps_along(along_axis: [Zone]) -> (List<PieceTaps>, Integer) {
  claim result.0.size == along_axis.size and every at, zone in along_axis {
    every piece: Int, offset: Int {
      if has_tap(result.0[at], piece, offset) { zone.reads(piece, offset) }
    }
  }

  exact = along_axis.map(zone => zone.stencils.map(own => own?.exact() else only_itself()))
  var denominators = Set<Integer>(), common = Integer.from_int(1)
  for stencils in exact {
    for own in stencils {
      if denominators.add(own.denominator) { common = common_multiple(common, own.denominator) }
    }
  }

  (exact.map(stencils => stencils.map(own => taps_over(common, own))), common)
}

// With no stencil, a point just reads itself.
fn only_itself() -> PointStencil {
  one = Integer.from_int(1)
  PointStencil { derivative: 0, taps: [ExactTap { offset: 0, numerator: one }], denominator: one }
}

fn taps_over(denominator: Integer, stencil: PointStencil) -> List<ExactTap> {
  scale = exact_quotient(denominator, stencil.denominator)
  stencil.taps.map(tap => ExactTap { offset: tap.offset, numerator: tap.numerator.mul(scale) })
}

// In each term's key, replaces its piece along one axis with each offset that the piece reads.
fn with_offsets(terms: Numerators, axis: Size, by_piece: PieceTaps) -> Numerators {
  require axis < 3

  claim have_offsets(result, terms, axis, by_piece)

  var made = Numerators()
  for key, numerator in terms {
    invariant have_offsets(made, terms, axis, by_piece)

    for tap in by_piece[key[axis]] {
      var moved = key
      moved[axis] = Int(tap.offset)
      add(edit made, moved, numerator.mul(tap.numerator))
    }
  }

  made.retain((_, numerator) => not numerator.is_zero())
  made
}

// Groups the terms by the row that they read, and numbers any kinds of row that are new.
fn rows_read(terms: Numerators, edit kinds: Kinds) -> List<RowRead> {
  claim if are_numbered(old kinds) { are_numbered(kinds) }
  claim every kind, number in old kinds { kinds.get(kind) == number }
  claim every row in result {
    any kind, number in kinds {
      number == row.kind and is_kind_for(kind, terms, row.dy, row.dz)
    }
  }

  var by_row = Map<(Int, Int), RowKind>()
  for [piece, dy, dz], numerator in terms {
    invariant every row, kind in by_row { is_kind_for(kind, terms, row.0, row.1) }

    by_row.get_or_insert((dy, dz), []).push((piece, numerator))
  }

  var rows = List<RowRead>()
  for (dy, dz), kind in by_row {
    rows.push(RowRead { dy, dz, kind: kinds.get_or_insert(kind, kinds.size) })
  }

  rows.sort_by(row => (row.dz, row.dy))
  rows
}

fn taps_on(kind: RowKind, by_piece: PieceTaps, denominator: Integer) -> List<RoundedTap> {
  claim every tap in result {
    any own in kind { has_tap(by_piece, own.0, tap.offset) }
  }

  var numerators = Map<Int, Integer>()
  for (piece, numerator) in kind {
    for tap in by_piece[piece] {
      add(edit numerators, Int(tap.offset), numerator.mul(tap.numerator))
    }
  }

  var taps = List<RoundedTap>()
  for offset, numerator in numerators {
    if not numerator.is_zero() {
      taps.push(RoundedTap { offset, weight: rounded(numerator, denominator) })
    }
  }

  taps.sort_by_int(tap => tap.offset)
  taps
}

// Returns a load for each exact weight that isn't 0, in order.
internal fn FinalWeights.loads_in(self, region: Region, grid: Grid) -> List<Load>
    fails PlanRefusal {
  claim if succeeds {
    every load in result {
      any term: [Int; 3] {
        @have_term(term) and @zoning.is_a_tap(load.distance, term, region, grid)
      }
    }
  }

  claim succeeds or fails :weight_out_of_range

  taps = @taps[region.x]
  var loads = List<Load>()
  for row in @rows[(region.y, region.z)] {
    for tap in taps[row.kind] {
      distance = tap.offset + row.dy * grid.stride(:y) + row.dz * grid.stride(:z)
      proof one_term_reads(self, region, row, tap, distance, grid)
      loads.push(Load { distance, weight: in_range(tap.weight) })
    }
  }

  loads
}

// Returns the largest sum of the magnitudes of one point's weights, or the bulk if that's more.
internal fn FinalWeights.gain(self) -> F64 {
  var largest = 0.0
  for by_kind in @taps {
    sums = by_kind.map(taps => taps.sum(tap => tap.weight.abs()))
    for _, rows in @rows { largest = max(largest, rows.sum(row => sums[row.kind])) }
  }

  max(largest, @bulk)
}
