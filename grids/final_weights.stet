// Works out the weights of a product. Each point's are added up exactly, and rounded once.
//
// That's done along z, then y, and then x. The last step would cost the most by far, but points
// mostly do the same things to the rows that they read, so it's done once for each of those things.

import big { Integer }
import ./expansion { Expansion, Numerators, add }
import ./grid { Grid }
import ./operator { Operator }
import ./refusal { PlanRefusal, in_range }
import ./strips { Load }
import ./taps { ExactTap, PointStencil, RoundedTap, common_multiple, exact_quotient, rounded }
import ./zones { Zone }
import ./zoning { Region, Zoning, zones_along }

internal type FinalWeights {
  // Each zone has a stencil for each of the product's pieces along its axis.
  internal readonly zoning: Zoning,
  // The rows that a point reads, in order, by its zones along y and z.
  rows: Map<(Size, Size), List<RowRead>>,
  // Its taps on each kind of row, in order, by its zone along x.
  taps: List<List<List<RoundedTap>>>,
  // The expansion's bulk, as a weight.
  bulk: F64,
}
  claim @taps.size == @zoning.x.size and every x, by_kind in @taps {
    every own in by_kind {
      every tap in own { @zoning.x[x].has_tap(tap.offset) }
    }
  }
  claim every band, own in @rows {
    @zoning.y.get(band.0) is some(y)
      and @zoning.z.get(band.1) is some(z)
      and every row in own { y.has_tap(row.dy) and z.has_tap(row.dz) }
  }

data RowRead { dy: Int, dz: Int, kind: Size }

// What's done to one row: the place of each piece along x, and its numerator.
type RowKind = List<(Int, Integer)>

// Each piece's weights in one zone, over a denominator that the whole axis shares.
type PieceTaps = List<List<ExactTap>>

spec fn are_spread(made: Numerators, terms: Numerators, axis: Size, by_piece: PieceTaps) -> Bool {
  every moved, _ in made {
    any key, _ in terms {
      every at in 0..3 {
        if at == axis { have_offset(by_piece, moved[at]) } else { moved[at] == key[at] }
      }
    }
  }
}

spec fn have_row(terms: Numerators, dy: Int, dz: Int) -> Bool {
  any key, _ in terms { key[1] == dy and key[2] == dz }
}

spec fn have_offset(by_piece: PieceTaps, offset: Int) -> Bool {
  any own in by_piece {
    any tap in own { tap.offset == offset }
  }
}

// Whether each zone has a tap, whose offsets together make this distance.
pub spec fn is_within_taps(distance: Int, x: Zone, y: Zone, z: Zone, grid: Grid) -> Bool {
  any dx: Int, dy: Int, dz: Int {
    x.has_tap(dx)
      and y.has_tap(dy)
      and z.has_tap(dz)
      and distance == dx + dy * grid.stride(:y) + dz * grid.stride(:z)
  }
}

internal fn FinalWeights.new(operator: Operator, grid: Grid) -> FinalWeights fails PlanRefusal {
  if operator.is_too_long() { fail :weight_out_of_range }
  x = zones_along(:x, operator.pieces_along(:x, grid.line(:x)), grid)
  y = zones_along(:y, operator.pieces_along(:y, grid.line(:y)), grid)
  z = zones_along(:z, operator.pieces_along(:z, grid.line(:z)), grid)
  sum = operator.expanded(grid) else fail :weight_out_of_range
  FinalWeights.of(sum, Zoning { x, y, z })
}

// Each zone needs a stencil for each of the expansion's pieces along its axis, in their order.
fn FinalWeights.of(sum: Expansion, take zoning: Zoning) -> FinalWeights {
  (xs, x_denominator) = taps_along(zoning.x)
  (ys, y_denominator) = taps_along(zoning.y)
  (zs, z_denominator) = taps_along(zoning.z)
  denominator = sum.denominator.mul(x_denominator).mul(y_denominator).mul(z_denominator)

  var rows = Map<(Size, Size), List<RowRead>>(), kinds = Map<RowKind, Size>()
  for z, along_z in zs {
    in_layers = spread(sum.numerators, 2, along_z)
    for y, along_y in ys {
      rows[(y, z)] = rows_read(spread(in_layers, 1, along_y), edit kinds)
    }
  }

  taps = xs.map(along_x => kinds.map((kind, _) => taps_on(kind, along_x, denominator)))
  FinalWeights { zoning, rows, taps, bulk: rounded(sum.bulk, sum.denominator) }
}

// Returns each zone's taps, and their denominator.
fn taps_along(along_axis: [Zone]) -> (List<PieceTaps>, Integer) {
  claim result.0.size == along_axis.size and every at, zone in along_axis {
    every offset: Int {
      if have_offset(result.0[at], offset) { zone.has_tap(offset) }
    }
  }

  exact = along_axis.map(zone => zone.stencils.map(own => own?.exact() else only_itself()))
  var denominators = Set<Integer>(), common = Integer.from_int(1)
  for stencils in exact {
    for own in stencils {
      if denominators.add(own.denominator) { common = common_multiple(common, own.denominator) }
    }
  }

  (exact.map(stencils => stencils.map(own => taps_over(common, own))), common)
}

// With no stencil, a point just reads itself.
fn only_itself() -> PointStencil {
  one = Integer.from_int(1)
  PointStencil { derivative: 0, taps: [ExactTap { offset: 0, numerator: one }], denominator: one }
}

fn taps_over(denominator: Integer, stencil: PointStencil) -> List<ExactTap> {
  scale = exact_quotient(denominator, stencil.denominator)
  stencil.taps.map(tap => ExactTap { offset: tap.offset, numerator: tap.numerator.mul(scale) })
}

// In each term's key, replaces its piece along one axis with each offset that the piece reads.
fn spread(terms: Numerators, axis: Size, by_piece: PieceTaps) -> Numerators {
  require axis < 3

  claim are_spread(result, terms, axis, by_piece)

  var spread_out = Numerators()
  for key, numerator in terms {
    invariant are_spread(spread_out, terms, axis, by_piece)

    for tap in by_piece[key[axis]] {
      var moved = key
      moved[axis] = Int(tap.offset)
      add(edit spread_out, moved, numerator.mul(tap.numerator))
    }
  }

  spread_out.retain((_, numerator) => not numerator.is_zero())
  spread_out
}

// Groups the terms by the row that they read, and numbers any kinds of row that are new.
fn rows_read(terms: Numerators, edit kinds: Map<RowKind, Size>) -> List<RowRead> {
  claim every row in result { have_row(terms, row.dy, row.dz) }

  var by_row = Map<(Int, Int), RowKind>()
  for [piece, dy, dz], numerator in terms {
    invariant every row, _ in by_row { have_row(terms, row.0, row.1) }

    by_row.get_or_insert((dy, dz), []).push((piece, numerator))
  }

  var rows = List<RowRead>()
  for (dy, dz), kind in by_row {
    rows.push(RowRead { dy, dz, kind: kinds.get_or_insert(kind, kinds.size) })
  }

  rows.sort_by(row => (row.dz, row.dy))
  rows
}

fn taps_on(kind: RowKind, by_piece: PieceTaps, denominator: Integer) -> List<RoundedTap> {
  claim every tap in result { have_offset(by_piece, tap.offset) }

  var numerators = Map<Int, Integer>()
  for (piece, numerator) in kind {
    for tap in by_piece[piece] {
      add(edit numerators, Int(tap.offset), numerator.mul(tap.numerator))
    }
  }

  var taps = List<RoundedTap>()
  for offset, numerator in numerators {
    if not numerator.is_zero() {
      taps.push(RoundedTap { offset, weight: rounded(numerator, denominator) })
    }
  }

  taps.sort_by_int(tap => tap.offset)
  taps
}

// Returns a load for each exact weight that isn't 0, in order.
internal fn FinalWeights.loads_in(self, region: Region, grid: Grid) -> List<Load>
    fails PlanRefusal {
  claim if succeeds {
    every load in result {
      is_within_taps(
        load.distance,
        @zoning.x[region.x],
        @zoning.y[region.y],
        @zoning.z[region.z],
        grid,
      )
    }
  }

  claim succeeds or fails :weight_out_of_range

  taps = @taps[region.x]
  var loads = List<Load>()
  for row in @rows[(region.y, region.z)] {
    for tap in taps[row.kind] {
      distance = tap.offset + row.dy * grid.stride(:y) + row.dz * grid.stride(:z)
      loads.push(Load { distance, weight: in_range(tap.weight) })
    }
  }

  loads
}

// Returns the largest sum of the magnitudes of one point's weights, or the bulk if that's more.
internal fn FinalWeights.gain(self) -> F64 {
  var largest = 0.0
  for by_kind in @taps {
    sums = by_kind.map(taps => taps.sum(tap => tap.weight.abs()))
    for _, rows in @rows { largest = max(largest, rows.sum(row => sums[row.kind])) }
  }

  max(largest, @bulk)
}
