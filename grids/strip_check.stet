// Checks a row's strips against its columns, so the code that chooses them needs no proof.

part of strips

// Whether it's inside the row, and has room for a block.
internal fn Run.fits(self, width: Size) -> Bool {
  @start + max(1, @block_vectors) * vector_size <= @end and @end <= width
}

pub spec fn Run.is_right(self, row: [Columns], width: Size) -> Bool {
  @fits(width) and every column in @start..@end {
    every values: List<F64>, at: Int {
      identical(weighted_sum(loads_at(row, column), values, at), @sum(values, at, @steps.size))
    }
  }
}

fn Run.check(self, row: [Columns], width: Size) -> Bool {
  claim if result { @is_right(row, width) }

  @fits(width) and all_have(row, @start, @end, @loads())
}

pub spec fn Cross.is_right(self, row: [Columns], width: Int) -> Bool {
  @has_room() and every column in @room_start..@room_end {
    every values: List<F64>, at: Int {
      identical(weighted_sum(loads_at(row, column), values, at), @sum(values, at, width))
    }
  }
}

internal fn Cross.has_room(self) -> Bool {
  @room_start <= @start and @start + cross_vectors * vector_size <= @end <= @room_end
}

fn Cross.check(self, row: [Columns], width: Size) -> Bool {
  claim if result { @is_right(row, width) }

  @has_room() and all_have(row, @room_start, @room_end, @loads(width))
}

pub spec fn Edge.is_right(self, row: [Columns], width: Int) -> Bool {
  @start + @lanes <= width and every column in @start..@start + @lanes {
    every values: List<F64>, at: Int {
      identical(
        weighted_sum(loads_at(row, column), values, at),
        @sum(values, at, column - @start, @steps.size),
      )
    }
  }
}

fn Edge.check(self, row: [Columns], width: Size) -> Bool {
  claim if result { @is_right(row, width) }

  for column in @start..@start + @lanes {
    if not all_have(row, column, column + 1, @loads(column - @start)) { return false }
  }

  @start + @lanes <= width
}

pub spec fn WholeRow.is_right_before(self, end: Int, row: [Columns], width: Int) -> Bool {
  every column in 0..end {
    every values: List<F64>, at: Int {
      identical(
        weighted_sum(loads_at(row, column), values, at),
        @sum(values, at, column, width, @steps.size),
      )
    }
  }
}

fn WholeRow.check(self, row: [Columns], width: Size) -> Bool {
  claim if result { @is_right_before(width, row, width) }

  var next: Size = 0
  while next < width {
    // The columns near an end are checked one by one, and the first of the rest stands for them
    // all.
    invariant @is_right_before(next, row, width)

    end = if next < @radius { next + 1 } else { max(next + 1, width - @radius) }
    if not all_have(row, next, end, @loads(next, width)) { return false }
    prove every column in next..end {
      every values: List<F64>, at: Int {
        identical(
          @sum(values, at, column, width, @steps.size),
          @sum(values, at, next, width, @steps.size),
        )
      }
    } by {
      if column != next {
        middle_columns_agree(self, values, at, column, next, width, @steps.size)
      }
    }

    next = end
  }

  true
}

proof fn middle_columns_agree(
  whole: WholeRow,
  values: [F64],
  at: Int,
  one: Int,
  other: Int,
  width: Int,
  count: Int,
) {
  require whole.radius <= one < width - whole.radius, whole.radius <= other < width - whole.radius

  claim identical(
    whole.sum(values, at, one, width, count),
    whole.sum(values, at, other, width, count),
  )

  if count > 0 {
    middle_columns_agree(whole, values, at, one, other, width, count - 1)
  }
}

pub spec fn Middle.is_right(self, row: [Columns], width: Size) -> Bool {
  match self {
    :run(run) => run.is_right(row, width)
    :cross(cross) => cross.is_right(row, width)
    :whole(whole) => whole.is_right_before(width, row, width)
  }
}

fn Middle.check(self, row: [Columns], width: Size) -> Bool {
  claim if result { @is_right(row, width) }

  match self {
    :run(run) => run.check(row, width)
    :cross(cross) => cross.check(row, width)
    :whole(whole) => whole.check(row, width)
  }
}

// Whether each column from `start` up to `end` has just these loads.
fn all_have(row: [Columns], start: Int, end: Int, loads: [Load]) -> Bool {
  claim if result {
    every column in start..end { identical(loads_at(row, column), loads) }
  }

  var next = start
  while next < end {
    found = row.first_where(columns => next < columns.end) else return false
    if not are_same(found.loads, loads) { return false }
    next = found.end
  }

  true
}

// `==` alone would take a weight of -0 for 0.
fn are_same(loads: [Load], others: [Load]) -> Bool {
  claim if result { identical(loads, others) }

  loads == others and loads.all(load => load.weight != 0.0)
}

// Returns where the strip that has this column ends, or none if no strip has it.
fn end_of_strip(middles: [Middle], edges: [Edge], column: Int, width: Size) -> Int? {
  if middles.first_where(middle => middle.has(column, width)) is some(middle) {
    return middle.bounds(width).1
  }

  edges.first_where(edge => edge.has(column)).map(edge => edge.start + edge.lanes)
}

fn Middle.bounds(self, width: Size) -> (Size, Size) {
  match self {
    :run(run) => (run.start, run.end)
    :cross(cross) => (cross.start, cross.end)
    :whole(_) => (0, width)
  }
}

internal fn Middle.has(self, column: Int, width: Size) -> Bool {
  @bounds(width).0 <= column < @bounds(width).1
}

internal fn Edge.has(self, column: Int) -> Bool { @start <= column < @start + @lanes }

pub spec fn have_column(middles: [Middle], edges: [Edge], column: Int, width: Size) -> Bool {
  (any middle in middles { middle.has(column, width) }) or (any edge in edges { edge.has(column) })
}

fn cover_row(middles: [Middle], edges: [Edge], width: Size) -> Bool {
  claim if result {
    every column in 0..width { have_column(middles, edges, column, width) }
  }

  var next = 0
  while next < width {
    next = end_of_strip(middles, edges, next, width) else return false
  }

  true
}

// Returns none unless the strips cover the row, and each has just the loads of its columns.
fn Strips.checked(
  row: [Columns],
  width: Size,
  take middles: List<Middle>,
  take edges: List<Edge>,
) -> Strips? {
  claim if result is some(strips) { identical(strips.row, row) and strips.width == width }

  for middle in middles {
    if not middle.check(row, width) { return none }
  }

  for edge in edges {
    if not edge.check(row, width) { return none }
  }

  if not cover_row(middles, edges, width) { return none }
  Strips { width, middles, edges, row: proof_only(row) }
}
