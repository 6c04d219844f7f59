// The words for showing that each of a product's loads is at the taps of a single term. Terms are
// added up after each axis, but whatever is left can be traced back to one of them.

part of final_weights

spec fn has_tap(by_piece: PieceTaps, piece: Int, offset: Int) -> Bool {
  0 <= piece < by_piece.size and any tap in by_piece[piece] { tap.offset == offset }
}

spec fn have_offsets(made: Numerators, terms: Numerators, axis: Size, by_piece: PieceTaps) -> Bool {
  every moved, _ in made {
    any key, _ in terms {
      every at in 0..3 {
        if at == axis { has_tap(by_piece, key[at], moved[at]) } else { moved[at] == key[at] }
      }
    }
  }
}

// Whether each of its pieces is in a term that reads this row.
spec fn is_kind_for(kind: RowKind, terms: Numerators, dy: Int, dz: Int) -> Bool {
  every own in kind {
    any key, _ in terms { key[0] == own.0 and key[1] == dy and key[2] == dz }
  }
}

spec fn are_numbered(kinds: Kinds) -> Bool {
  every at in 0..kinds.size { kinds.value_at(at) == at }
}

// Whether some term has this piece along x, and reads this row from the zones at y and z.
spec fn reaches_row(
  terms: Numerators,
  zoning: Zoning,
  y: Int,
  z: Int,
  piece: Int,
  dy: Int,
  dz: Int,
) -> Bool {
  any key, _ in terms {
    key[0] == piece and reads_in(zoning.y, y, key[1], dy) and reads_in(zoning.z, z, key[2], dz)
  }
}

spec fn are_rows_for(
  rows: Map<(Size, Size), List<RowRead>>,
  kinds: Kinds,
  terms: Numerators,
  zoning: Zoning,
) -> Bool {
  every band, in_band in rows {
    every row in in_band {
      any kind, number in kinds {
        number == row.kind and every own in kind {
          reaches_row(terms, zoning, band.0, band.1, own.0, row.dy, row.dz)
        }
      }
    }
  }
}

spec fn are_taps_for(taps: [List<List<RoundedTap>>], kinds: Kinds, along_x: [Zone]) -> Bool {
  every x, by_kind in taps {
    every kind, number in kinds {
      number < by_kind.size and every tap in by_kind[number] {
        any own in kind { reads_in(along_x, x, own.0, tap.offset) }
      }
    }
  }
}

// The tap is from one of the row's pieces along x, and the term that has that piece reads the row.
proof fn one_term_reads(
  weights: FinalWeights,
  region: Region,
  row: RowRead,
  tap: RoundedTap,
  distance: Int,
  grid: Grid,
) {
  require weights.rows.get((region.y, region.z)) is some(rows) and rows.has(row)
  require weights.taps.get(region.x) is some(by_kind)
    and by_kind.get(row.kind) is some(taps)
    and any own in taps { own.offset == tap.offset }
  require distance == tap.offset + row.dy * grid.stride(:y) + row.dz * grid.stride(:z)

  claim any term: [Int; 3] {
    weights.have_term(term) and weights.zoning.is_a_tap(distance, term, region, grid)
  }

  zoning = weights.zoning
  prove any piece: Int {
    reads_in(zoning.x, region.x, piece, tap.offset)
      and reaches_row(weights.sum.numerators, zoning, region.y, region.z, piece, row.dy, row.dz)
  }
}
