// A row of central stencils needs no edges. Its first and last `radius` columns differ from the
// rest only in their clusters, so the blocks at its ends can do those lanes as they go.

part of strips

// A window begins at the start of the row that is `back` places before this one, and each step's
// `place` is the start of the row that it reads.
internal data WholeRow {
  back: Size,
  reach: Size,
  radius: Radius,
  block_vectors: Size,
  steps: List<RunStep>,
  // This has an item for each cluster, in order.
  ends: List<EndWeights>,
} where every step in steps { step.place <= reach }

// What takes a cluster's place at the ends of a row. The first `radius` lanes of item n weigh the
// nth of the row's first `end_columns`, and the last `radius` lanes the nth of its last.
internal type EndWeights = [[F64; vector_size]; max_end_columns]

// A boundary stencil has up to one more point than the central one. The claims and the layout's
// check count these for themselves, so that they'd catch a slip here.
internal inline fn end_columns(radius: Radius) -> Size { 2 * radius + 2 }

// This is `end_columns(max_radius)`, which an array's size can't call.
const max_end_columns = 2 * max_radius + 2

// Returns none if the row isn't of that kind, or is too short for wide blocks. `middle` is the part
// of `row` that has its middle column.
fn WholeRow.matching(row: [Columns], middle: Columns, width: Size) -> WholeRow? {
  vectors = try whole_row_vectors(width)
  run = Run(middle.start, middle.end, middle.loads)
  radius = run.radius
  if middle.start != radius or middle.end != width - radius { return none }

  // Each step has to be centered on the point's own column.
  centers =
    run.steps.map(step => step.place - run.back + (if step.kind is :single { 0 } else { radius }))
  if centers.any(distance => distance % width != 0) { return none }

  back = max(0, -(centers.first() else 0))
  steps = List.filled_by(centers.size, at => RunStep { ..run.steps[at], place: back + centers[at] })
  var ends = List.filled(
    steps.count(step => step.kind is not :single),
    [[0.0; vector_size]; max_end_columns],
  )
  for columns in row {
    if columns.start == middle.start { continue }
    for column in columns.start..columns.end {
      if not place_end_column(column, columns.loads, width, radius, back, steps, edit ends) {
        return none
      }
    }
  }

  reach = back + max(0, centers.last() else 0)
  WholeRow { back, reach, radius, block_vectors: vectors, steps, ends }
}

// Puts a column's weights in its lane of `ends`. Returns false unless its loads are just the steps'
// single ones, and others near the end of each cluster's row.
fn place_end_column(
  column: Size,
  loads: [Load],
  width: Size,
  radius: Radius,
  back: Size,
  steps: [RunStep],
  edit ends: [EndWeights],
) -> Bool {
  lane = if column < radius { column } else { column - (width - vector_size) }
  first = if column < radius { 0 } else { width - end_columns(radius) }
  var rest = loads, clusters: Size = 0
  for step in steps {
    center = step.place - back
    if step.kind is :single {
      if rest.first() != Load { distance: center, weight: step.weights[0] } { return false }
      rest = rest[1..]
      continue
    }

    for nth in 0..end_columns(radius) {
      if rest.first() is some(load) and column + load.distance == center + first + nth {
        ends[clusters][nth][lane] = load.weight
        rest = rest[1..]
      }
    }

    clusters += 1
  }

  rest.is_empty()
}

// A block is either the whole row, or leaves a vector's room at any end that it doesn't reach.
fn whole_row_vectors(width: Size) -> Size? {
  cheapest_block(
    width,
    vectors => vectors * vector_size == width or (vectors + 1) * vector_size <= width,
  )
}
