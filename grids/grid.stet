// Where the points of a grid are. The values at them stay in the caller's own list of F64s, one row
// after another, so x changes fastest and z slowest.

import ./ends { Ends, Line, open_ends }
import ./lemmas/neighbors { points_fall, points_rise }

pub type Axis = x | y | z

// Evenly spaced points along one axis. The first is at `start` and the last is at `end`, or one
// step short of it on a periodic axis.
pub data Span { start: F64, end: F64, points: Int }

// A span and its rules. They aren't a field of Span, since that would break a caller's pattern.
data RuledSpan { start: F64, end: F64, points: Int, ends: Ends }

fn Span.ruled(self, ends: Ends) -> RuledSpan {
  RuledSpan { start: @start, end: @end, points: @points, ends }
}

// On a plane, z is 0.
pub data Point { x: F64, y: F64, z: F64 }

pub type GridRefusal = too_few_points(Axis) | bad_spacing(Axis) | too_large

pub GridRefusal is Shown {
  fn text(self) -> Text {
    match self {
      :too_few_points(axis) => "a grid needs at least 2 points along {axis.name}"
      :bad_spacing(axis) =>
        "the spacing along {axis.name} is 0, isn't finite or is too small to tell the points apart"
      :too_large => "the grid has more points than a list can hold"
    }
  }
}

const max_list_size = 1 << 48

// The least spacing, as a part of a span's largest coordinate. It's over 4 of an F64's steps there,
// which is more than rounding can take from the distance between two neighbors.
const least_relative_spacing = 1e-15

pub type Grid { spans: List<RuledSpan>, pub readonly size: Size } where 2 <= spans.size <= 3
  claim every span in @spans { span.points >= 2 }
  claim every span in @spans { span.points <= max_list_size and not span.is_too_fine() }
  claim @size <= max_list_size
  claim @size == @spans[0].points * @spans[1].points * (@spans.get(2)?.points else 1)

pub fn Grid.plane(x: Span, y: Span, x_ends: Ends = open_ends, y_ends: Ends = open_ends) -> Grid
    fails GridRefusal {
  claim if succeeds { result.has_shape(x.points, y.points, 1) }
  claim if succeeds { result.ends(:x) == x_ends and result.ends(:y) == y_ends }

  of_spans([x.ruled(x_ends), y.ruled(y_ends)])
}

pub fn Grid.box(
  x: Span,
  y: Span,
  z: Span,
  x_ends: Ends = open_ends,
  y_ends: Ends = open_ends,
  z_ends: Ends = open_ends,
) -> Grid fails GridRefusal {
  claim if succeeds { result.has_shape(x.points, y.points, z.points) }
  claim if succeeds {
    result.ends(:x) == x_ends and result.ends(:y) == y_ends and result.ends(:z) == z_ends
  }

  of_spans([x.ruled(x_ends), y.ruled(y_ends), z.ruled(z_ends)])
}

// A plan and its claims both find the grid's edges by `points` and `stride`. This ties those to the
// caller's own spans.
pub spec fn Grid.has_shape(self, columns: Int, rows: Int, layers: Int) -> Bool {
  @points(:x) == columns
    and @points(:y) == rows
    and @points(:z) == layers
    and @stride(:x) == 1
    and @stride(:y) == columns
    and @stride(:z) == columns * rows
}

fn of_spans(take spans: List<RuledSpan>) -> Grid fails GridRefusal {
  require 2 <= spans.size <= 3

  claim if succeeds { identical(result.spans, spans) }

  var size: Size = 1
  for at, span in spans {
    if span.points < 2 { fail :too_few_points(Axis.all[at]) }
    if span.spacing() == 0.0 or not span.spacing().is_finite() { fail :bad_spacing(Axis.all[at]) }
    if span.points > max_list_size / size { fail :too_large }
    size *= span.points
  }

  // This comes last, so that any other fault, along any axis, is the one that's reported.
  for at, span in spans {
    if span.is_too_fine() { fail :bad_spacing(Axis.all[at]) }
  }

  Grid { spans, size }
}

// A periodic span's end is the same place as its start, so it has no point of its own.
fn RuledSpan.steps(self) -> Int {
  if @ends is :periodic { @points } else { @points - 1 }
}

fn RuledSpan.spacing(self) -> F64 { (@end - @start) / F64(@steps()) }
fn RuledSpan.farthest(self) -> F64 { max(@start.abs(), @end.abs()) }

// Whether neighbors could run together. A subnormal spacing has lost digits, and that error adds up
// along the span.
fn RuledSpan.is_too_fine(self) -> Bool {
  step = @spacing().abs()
  step < least_relative_spacing * @farthest() or step < F64.smallest_normal()
}

// Returns the same region and rules with half the spacing. It still has all of this grid's points.
pub fn Grid.refined(self) -> Grid fails GridRefusal {
  claim if succeeds { result.halves(self) }

  of_spans(@spans.map(span => RuledSpan { ..span, points: span.points + span.steps() }))
}

// Whether this covers the same region as `coarser`, by the same rules, in twice as many steps along
// each axis.
pub spec fn Grid.halves(self, coarser: Grid) -> Bool {
  opaque
  @spans.size == coarser.spans.size and every at, span in @spans {
    identical(span.start, coarser.spans[at].start)
      and identical(span.end, coarser.spans[at].end)
      and span.ends == coarser.spans[at].ends
      and span.points == 2 * coarser.spans[at].points - (if span.ends is :periodic { 0 } else { 1 })
  }
}

pub fn Grid.has(self, axis: Axis) -> Bool { Int(axis) < @spans.size }

// Returns x and y, and z if this is a box.
pub fn Grid.axes(self) -> List<Axis> { Axis.all.filter(axis => @has(axis)) }

// Returns the number of points along an axis. A plane has 1 along z.
pub fn Grid.points(self, axis: Axis) -> Size {
  if @has(axis) { @spans[Int(axis)].points } else { 1 }
}

// Returns what lies past the ends of an axis. Nothing does along a plane's z, which is open.
pub fn Grid.ends(self, axis: Axis) -> Ends {
  if @has(axis) { @spans[Int(axis)].ends } else { open_ends }
}

internal fn Grid.line(self, axis: Axis) -> Line {
  // A plan and its claims both get the rules from this.
  claim result.points == @points(axis) and result.ends == @ends(axis)

  Line { points: @points(axis), ends: @ends(axis) }
}

// Returns the step from one point to the next. It's negative if the span runs downward.
pub fn Grid.spacing(self, axis: Axis) -> F64 {
  require @has(axis)

  @spans[Int(axis)].spacing()
}

// Returns the largest magnitude of any coordinate along an axis.
internal fn Grid.farthest(self, axis: Axis) -> F64 {
  require @has(axis)

  @spans[Int(axis)].farthest()
}

// Returns how far apart two neighbors along an axis are in the list of values.
pub fn Grid.stride(self, axis: Axis) -> Size {
  match axis {
    :x => 1
    :y => @points(:x)
    :z => @points(:x) * @points(:y)
  }
}

// Returns where the value for column i, row j and layer k is in the list.
pub fn Grid.index(self, i: Size, j: Size, k: Size = 0) -> Size {
  require i < @points(:x), j < @points(:y), k < @points(:z)

  i + j * @stride(:y) + k * @stride(:z)
}

// Returns the point whose value is at `index` in the list.
pub fn Grid.point_at(self, index: Size) -> Point {
  require index < @size

  Point {
    x: @coordinate(:x, index % @points(:x)),
    y: @coordinate(:y, index / @stride(:y) % @points(:y)),
    z: @coordinate(:z, index / @stride(:z)),
  }
}

fn Grid.coordinate(self, axis: Axis, step: Size) -> F64 {
  if not @has(axis) { return 0.0 }
  span = @spans[Int(axis)]

  // Rounding mustn't put the last point past the end, where a function may not be defined.
  if step == span.steps() { span.end } else { span.start + F64(step) * span.spacing() }
}

// Each point lies beyond the one before, in the span's direction. On a periodic axis, the span's
// end lies beyond the last point in the same way.
pub proof fn neighbors_are_apart(grid: Grid, axis: Axis, step: Size) {
  require grid.has(axis),
    step + (if grid.ends(axis) is :periodic { 0 } else { 1 }) < grid.points(axis)

  spec span = grid.spans[Int(axis)]

  require span.start.abs() <= 1e40, span.end.abs() <= 1e40, span.farthest() >= 1e-40

  claim if span.start < span.end {
    grid.coordinate(axis, step) < grid.coordinate(axis, step + 1)
  } else {
    grid.coordinate(axis, step) > grid.coordinate(axis, step + 1)
  }

  claim if step + 1 == span.points { identical(grid.coordinate(axis, step + 1), span.end) }

  (start, end, far, steps) = (span.start, span.end, span.farthest(), span.steps())
  if start < end {
    points_rise(start, end, far, steps, step, end - start, span.spacing())
  } else {
    points_fall(start, end, far, steps, step, end - start, span.spacing())
  }
}

// Returns the value of `f` at each point.
pub fn Grid.sample(self, f: fn(Point) -> F64) -> List<F64> {
  var values = List<F64>()
  values.reserve(@size)
  @push_samples(0, @size, edit values, f)
  values
}

// Appends the values of `f` at the indexes from `start` up to `end`, which are whole rows.
//
// This stays on one core, since a caller's `f` may have effects. The compiler vectorizes the plain
// loop, and blocks of 8 lanes made one with sines six times slower.
internal fn Grid.push_samples(
  self,
  start: Size,
  end: Size,
  edit values: List<F64>,
  f: fn(Point) -> F64,
) {
  xs = List.filled_by(@points(:x), i => @coordinate(:x, i))
  for row in start / xs.size..end / xs.size {
    (y, z) = (@coordinate(:y, row % @points(:y)), @coordinate(:z, row / @points(:y)))
    for x in xs { values.push(f(Point { x, y, z })) }
  }
}
