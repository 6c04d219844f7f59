// Works out the weights that each point of a grid gets from an expansion. Each is added up exactly,
// and rounded once.
//
// That's done along z, then y, and then x. The last step would cost the most by far, but points
// mostly do the same things to the rows that they read, so it's done once for each of those things.

import big { Integer }
import ./compound { rounded }
import ./expansion { Expansion, Numerators, add, common_multiple, exact_quotient }
import ./fitting { RoundedTap, exact_taps }
import ./folding { Share }
import ./grid { Grid }
import ./strips { Load }
import ./zones { Zone, start_apart }

internal type FinalWeights {
  // The rows that a point reads, in order, by the starts of its zones along y and z.
  rows: Map<(Size, Size), List<RowRead>>,
  // Its taps on each kind of row, in order, by the start of its zone along x.
  taps: Map<Size, List<List<RoundedTap>>>,
}

data RowRead { dy: Int, dz: Int, kind: Size }

// What's done to one row: the place of each piece along x, and its numerator.
type RowKind = List<(Int, Integer)>

// Each piece's weights in one zone, over a denominator that the whole axis shares.
type ZoneShares = List<List<Share>>

// Whether the points where these zones meet only read at the offsets of the zones' taps.
pub spec fn FinalWeights.suit(self, x: Zone, y: Zone, z: Zone) -> Bool {
  has_taps_for(@taps, x) and has_rows_for(@rows, y, z)
}

spec fn has_taps_for(taps: Map<Size, List<List<RoundedTap>>>, x: Zone) -> Bool {
  taps.get(x.start) is some(by_kind) and every own in by_kind {
    every tap in own { x.has_tap(tap.offset) }
  }
}

spec fn has_rows_for(rows: Map<(Size, Size), List<RowRead>>, y: Zone, z: Zone) -> Bool {
  rows.get((y.start, z.start)) is some(own)
    and every row in own { y.has_tap(row.dy) and z.has_tap(row.dz) }
}

spec fn are_spread(made: Numerators, terms: Numerators, axis: Size, shares: ZoneShares) -> Bool {
  every moved, _ in made {
    any key, _ in terms {
      every at in 0..3 {
        if at == axis { have_offset(shares, moved[at]) } else { moved[at] == key[at] }
      }
    }
  }
}

spec fn have_row(terms: Numerators, dy: Int, dz: Int) -> Bool {
  any key, _ in terms { key[1] == dy and key[2] == dz }
}

spec fn have_offset(shares: ZoneShares, offset: Int) -> Bool {
  any own in shares {
    any share in own { share.offset == offset }
  }
}

// Whether each zone has a tap, whose offsets together make this distance.
pub spec fn is_within_taps(distance: Int, x: Zone, y: Zone, z: Zone, grid: Grid) -> Bool {
  any dx: Int, dy: Int, dz: Int {
    x.has_tap(dx)
      and y.has_tap(dy)
      and z.has_tap(dz)
      and distance == dx + dy * grid.stride(:y) + dz * grid.stride(:z)
  }
}

// Each zone needs a stencil for each of the expansion's pieces along its axis, in their order.
internal fn FinalWeights.new(
  sum: Expansion,
  along_x: [Zone],
  along_y: [Zone],
  along_z: [Zone],
) -> FinalWeights {
  proved require start_apart(along_x), start_apart(along_y), start_apart(along_z)
  claim every x in along_x {
    every y in along_y {
      every z in along_z { result.suit(x, y, z) }
    }
  }

  (xs, x_denominator) = shares_along(along_x)
  (ys, y_denominator) = shares_along(along_y)
  (zs, z_denominator) = shares_along(along_z)
  denominator = sum.denominator.mul(x_denominator).mul(y_denominator).mul(z_denominator)

  var rows = Map<(Size, Size), List<RowRead>>(), kinds = Map<RowKind, Size>()
  for k, z in along_z {
    invariant every layer in 0..k {
      every y in along_y { has_rows_for(rows, y, along_z[layer]) }
    }

    in_layers = spread(sum.numerators, 2, zs[k])
    for j, y in along_y {
      invariant every layer in 0..k {
        every other in along_y { has_rows_for(rows, other, along_z[layer]) }
      }

      invariant every band in 0..j { has_rows_for(rows, along_y[band], z) }

      rows[(y.start, z.start)] = rows_read(spread(in_layers, 1, ys[j]), edit kinds)
    }
  }

  var taps = Map<Size, List<List<RoundedTap>>>()
  for i, x in along_x {
    invariant every at in 0..i { has_taps_for(taps, along_x[at]) }

    taps[x.start] = kinds.map((kind, _) => taps_on(kind, xs[i], denominator))
  }

  FinalWeights { rows, taps }
}

// Returns each zone's shares, and their denominator.
fn shares_along(along_axis: [Zone]) -> (List<ZoneShares>, Integer) {
  claim result.0.size == along_axis.size and every at, zone in along_axis {
    every offset: Int {
      if have_offset(result.0[at], offset) { zone.has_tap(offset) }
    }
  }

  exact = along_axis.map(zone => zone.stencils.map(own => exact_taps(own)))
  var denominators = Set<Integer>(), common = Integer.from_int(1)
  for stencils in exact {
    for taps in stencils {
      for tap in taps {
        if denominators.add(tap.denominator) { common = common_multiple(common, tap.denominator) }
      }
    }
  }

  shares = exact.map(stencils => stencils.map(taps => taps.map(tap => Share {
    offset: tap.offset,
    numerator: tap.numerator.mul(exact_quotient(common, tap.denominator)),
  })))

  (shares, common)
}

// In each term's key, replaces its piece along one axis with each offset that the piece reads.
fn spread(terms: Numerators, axis: Size, shares: ZoneShares) -> Numerators {
  require axis < 3

  claim are_spread(result, terms, axis, shares)

  var spread_out = Numerators()
  for key, numerator in terms {
    invariant are_spread(spread_out, terms, axis, shares)

    for share in shares[key[axis]] {
      var moved = key
      moved[axis] = share.offset
      add(edit spread_out, moved, numerator.mul(share.numerator))
    }
  }

  spread_out.retain((_, numerator) => not numerator.is_zero())
  spread_out
}

// Groups the terms by the row that they read, and numbers any kinds of row that are new.
fn rows_read(terms: Numerators, edit kinds: Map<RowKind, Size>) -> List<RowRead> {
  claim every row in result { have_row(terms, row.dy, row.dz) }

  var by_row = Map<(Int, Int), RowKind>()
  for [piece, dy, dz], numerator in terms {
    invariant every row, _ in by_row { have_row(terms, row.0, row.1) }

    by_row.get_or_insert((dy, dz), []).push((piece, numerator))
  }

  var rows = List<RowRead>()
  for (dy, dz), kind in by_row {
    rows.push(RowRead { dy, dz, kind: kinds.get_or_insert(kind, kinds.size) })
  }

  rows.sort_by(row => (row.dz, row.dy))
  rows
}

fn taps_on(kind: RowKind, shares: ZoneShares, denominator: Integer) -> List<RoundedTap> {
  claim every tap in result { have_offset(shares, tap.offset) }

  var numerators = Map<Int, Integer>()
  for (piece, numerator) in kind {
    for share in shares[piece] {
      add(edit numerators, share.offset, numerator.mul(share.numerator))
    }
  }

  var taps = List<RoundedTap>()
  for offset, numerator in numerators {
    if not numerator.is_zero() {
      taps.push(RoundedTap { offset, weight: rounded(numerator, denominator) })
    }
  }

  taps.sort_by_int(tap => tap.offset)
  taps
}

// Returns a load for each exact weight that isn't 0, in order. It may have rounded to 0 or
// infinity.
internal fn FinalWeights.loads_in(self, x: Zone, y: Zone, z: Zone, grid: Grid) -> List<Load> {
  claim if @suit(x, y, z) {
    every load in result { is_within_taps(load.distance, x, y, z, grid) }
  }

  taps = @taps[x.start]
  var loads = List<Load>()
  for row in @rows[(y.start, z.start)] {
    for tap in taps[row.kind] {
      distance = tap.offset + row.dy * grid.stride(:y) + row.dz * grid.stride(:z)
      loads.push(Load { distance, weight: tap.weight })
    }
  }

  loads
}

// Returns the largest sum of the magnitudes of one point's weights.
internal fn FinalWeights.gain(self) -> F64 {
  var largest = 0.0
  for _, by_kind in @taps {
    sums = by_kind.map(taps => taps.sum(tap => tap.weight.abs()))
    for _, rows in @rows { largest = max(largest, rows.sum(row => sums[row.kind])) }
  }

  largest
}
