// Cuts a row into strips of columns, and lays out each strip's weights as the kernel needs them.

part strip_check, strip_loads, strip_sums, whole_row

// One value that a point reads: how far away it is in the grid's list, and what it's multiplied by.
internal data Load { distance: Int, weight: F64 }

// The columns from `start` up to `end` all have these loads, which are sorted by distance.
internal data Columns { start: Size, end: Size, loads: List<Load> }

fn Columns.weight_at(self, distance: Int) -> F64? {
  @loads.first_where(load => load.distance == distance)?.weight
}

// The number of values in a vector, and in a line of the cache.
internal const vector_size = 8

// Every column of a row is in a strip. If it's in two, they give it the same result.
internal type Strips {
  internal readonly width: Size,
  internal readonly middles: List<Middle>,
  internal readonly edges: List<Edge>,
  internal readonly row: ProofOnly<List<Columns>>,
} where width >= 2
  claim every column in 0..@width { have_column(@middles, @edges, column, @width) }
  claim every middle in @middles { middle.is_right(@row, @width) }
  claim every edge in @edges { edge.is_right(@row, @width) }

internal type Middle = run(Run) | cross(Cross) | whole(WholeRow)

// In a shorter row, a cross gains less than its edges cost.
const min_cross_width = 100

// `row` covers a row's columns, in order.
internal fn Strips.new(row: [Columns], width: Size) -> Strips {
  claim identical(result.row, row) and result.width == width

  (middles, edges) = cut(row, width)
  Strips.checked(row, width, middles, edges) else panic("a row's strips don't match its loads")
}

fn cut(row: [Columns], width: Size) -> (List<Middle>, List<Edge>) {
  middle = row.first_where(columns => width / 2 < columns.end) else panic("the row is covered")
  is_cross = Cross.matching(middle.start, middle.end, middle, width) is not none
  if not (is_cross and width >= min_cross_width)
      and WholeRow.matching(row, middle, width) is some(whole) {
    return ([:whole(whole)], [])
  }

  lanes = if width >= vector_size { vector_size } else if width >= 4 { 4 } else { 2 }
  var middles = List<Middle>(), edges = List<Edge>(), next: Size = 0
  for columns in row {
    while next < columns.end {
      // An edge's lanes cost the same whether they're needed or not, so a run leaves it enough.
      end = if columns.end == width { width } else { min(columns.end, width - lanes) }
      if end - next >= vector_size {
        cross = Cross.matching(next, end, columns, width)
        middles.push(
          if cross is some(found) { :cross(found) } else { :run(Run(next, end, columns.loads)) }
        )
        next = end
      } else {
        edges.push(Edge(min(next, width - lanes), lanes, row, width))
        next += lanes
      }
    }
  }

  (middles, edges)
}

// A strip whose columns all have the same loads. A point's window begins `back` places before it,
// and its loads are at most `reach` places into that. The `where` lets a block test its window's
// bounds once, and leaves no test in the loop over the steps.
internal data Run {
  start: Size,
  end: Size,
  back: Size,
  reach: Size,
  radius: Radius,
  block_vectors: Size,
  steps: List<RunStep>,
}
  where every step in steps {
    step.place + (if step.kind is :single { 0 } else { 2 * radius }) <= reach
  }

// A step is a single load, or a cluster of neighbors that spans twice the run's radius, as a
// central stencil along x does. An odd derivative's cluster is hollow, and has no load at its
// center.
internal data RunStep { place: Size, kind: StepKind, weights: ClusterWeights }
internal type ClusterWeights = [F64; 2 * max_radius + 1]
internal type StepKind = single | cluster | hollow_cluster

const max_radius = 4
internal type Radius = Int where 1 <= it <= max_radius

fn Run.new(start: Size, end: Size, loads: [Load]) -> Run {
  var back: Size = 0, ahead: Size = 0
  for load in loads {
    (back, ahead) = (max(back, -load.distance), max(ahead, load.distance))
  }

  var radius: Radius = 1, steps = run_steps(loads, back, 1)
  for wider in 2..=max_radius {
    fewer = run_steps(loads, back, wider)
    if fewer.size < steps.size { (radius, steps) = (wider, fewer) }
  }

  Run {
    start,
    end,
    back,
    reach: back + ahead,
    radius,
    block_vectors: block_vectors(end - start),
    steps,
  }
}

// Chooses how many vectors wide a run's blocks are.
fn block_vectors(columns: Size) -> Size {
  cheapest_block(columns, vectors => vectors * vector_size <= columns) else 1
}

// Of the kernel's wide blocks that fit, returns the vectors in the one that covers these columns
// fastest. The last block repeats some of the one before it, and so costs as much as any other.
fn cheapest_block(columns: Size, fits: fn(Size) -> Bool) -> Size? {
  fitting = [8, 7, 6, 5, 4].filter(vectors => fits(vectors))
  fitting.min_by(vectors => columns.ceil_div(vectors * vector_size) * (vectors + block_overhead))
}

// About what a block costs beyond its own vectors, counted in vectors. However wide it is, it reads
// each step's weights, and a cluster loads one more vector on each side. This favors wide blocks,
// which also wait less, since each multiply-add waits for the last one on the same sum.
const block_overhead = 2

fn run_steps(loads: [Load], back: Size, radius: Radius) -> List<RunStep> {
  var steps = List<RunStep>(), rest = loads
  while rest.first() is some(first) {
    near = rest[..rest.partition_point(load => load.distance <= first.distance + 2 * radius)]
    var weights = [0.0; 2 * max_radius + 1]
    for load in near { weights[load.distance - first.distance] = load.weight }
    kind: StepKind = if near.size == 2 * radius + 1 {
      :cluster
    } else if near.size == 2 * radius and weights[radius] == 0.0 {
      :hollow_cluster
    } else {
      :single
    }

    steps.push(RunStep { place: back + first.distance, kind, weights })
    rest = rest[if kind is :single { 1 } else { near.size }..]
  }

  steps
}

// A strip whose points each read themselves and `radius` neighbors in all four directions, as in a
// Laplacian on a plane. The center's weight is in `along_x`. Its loads are also right for the
// columns from `room_start` up to `room_end`, so its blocks may spill into those.
internal data Cross {
  start: Size,
  end: Size,
  room_start: Size,
  room_end: Size,
  radius: Radius,
  along_x: ClusterWeights,
  along_y: ClusterWeights,
}

// How many vectors wide a cross's blocks are.
internal const cross_vectors = 6

fn Cross.matching(start: Size, end: Size, columns: Columns, width: Size) -> Cross? {
  radius = try Radius.of(columns.loads.size / 4)
  if columns.loads.size != 4 * radius + 1 or end - start < cross_vectors * vector_size {
    return none
  }

  var along_x = [0.0; 2 * max_radius + 1], along_y = [0.0; 2 * max_radius + 1]
  for tap in 0..=2 * radius {
    along_x[tap] = try columns.weight_at(tap - radius)
    along_y[tap] = try columns.weight_at((tap - radius) * width)
  }

  Cross { start, end, room_start: columns.start, room_end: columns.end, radius, along_x, along_y }
}

// A strip of one vector, whose lanes each have weights of their own, as they do near a boundary.
// Its window begins `back` places before its first point, and has `size` values.
internal data Edge { start: Size, lanes: Size, back: Size, size: Size, steps: List<EdgeStep> }
  where every step in steps {
    step.place + (if step.is_shared { 1 } else { lanes }) <= size
  }

// Either all the lanes share the value at `place`, or each has its own from there on. A lane whose
// weight is 0 skips the step.
internal data EdgeStep { weights: [F64; vector_size], place: Size, is_shared: Bool }

// A load by one of an edge's lanes. Its row is counted from the edge's own.
data LaneLoad { lane: Size, row: Int, column: Int, weight: F64 }

fn Edge.new(start: Size, lanes: Size, row: [Columns], width: Size) -> Edge {
  var loads = List<LaneLoad>()
  for columns in row {
    for column in max(start, columns.start)..min(start + lanes, columns.end) {
      for Load { distance, weight } in columns.loads {
        at = column + distance
        lane = column - start
        loads.push(LaneLoad { lane, row: at.floor_div(width), column: at.floor_mod(width), weight })
      }
    }
  }

  // A row is read by whole vectors if none of them runs off its ends, or else a value at a time.
  var weights = Map<(Int, Bool), [F64; vector_size]>()
  for _, in_row in loads.group_by(load => load.row) {
    is_shared = not in_row.all(load => 0 <= load.column - load.lane <= width - lanes)
    for load in in_row {
      column = if is_shared { load.column } else { load.column - load.lane }
      distance = load.row * width + column - start
      weights.get_or_insert((distance, is_shared), [0.0; vector_size])[load.lane] = load.weight
    }
  }

  var back: Size = 0, size: Size = 0, steps = List<EdgeStep>()
  for (distance, _), _ in weights { back = max(back, -distance) }
  for (distance, is_shared), by_lane in weights {
    steps.push(EdgeStep { weights: by_lane, place: back + distance, is_shared })
    size = max(size, back + distance + (if is_shared { 1 } else { lanes }))
  }

  steps.sort_by(step => step.place)
  Edge { start, lanes, back, size, steps }
}
