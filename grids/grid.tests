import ../test/helpers { unit }

test "values are stored a row at a time" {
  grid = Grid.plane(unit(3), Span { start: 20.0, end: 10.0, points: 2 })
  expect grid.sample(p => p.x + p.y + p.z) == [20.0, 20.5, 21.0, 10.0, 10.5, 11.0]
  expect grid.axes() == [:x, :y] and grid.spacing(:y) == -10.0
}

test "an index, a point and a sample agree" {
  grid = Grid.box(unit(3), unit(5), unit(2))
  (i, j, k) = (each(0..3), each(0..5), each(0..2))
  index = grid.index(i, j, k)
  point = grid.point_at(index)
  expect point == Point { x: F64(i) / 2.0, y: F64(j) / 4.0, z: F64(k) }
  expect grid.sample(p => p.x + 8.0 * p.y + 64.0 * p.z)[index]
    == point.x + 8.0 * point.y + 64.0 * point.z
}

test "the last point is exactly at the end" {
  // In floats, 49 * (1 / 49) isn't 1.
  expect Grid.plane(unit(50), unit(2)).point_at(49).x == 1.0
}

test "refining halves the spacing" {
  fine = Grid.box(unit(3), unit(5), unit(2)).refined()
  expect fine.size == 5 * 9 * 3
  expect fine.axes().map(axis => fine.spacing(axis)) == [0.25, 0.125, 0.5]
}

test "each axis has the rules that it was given, also once refined, and is open by default" {
  walls = Ends.bounded(each(:open, :even, :odd), each(:open, :even, :odd))
  box = Grid.box(unit(3), unit(5), unit(2), x_ends: walls, z_ends: :periodic)
  plane = Grid.plane(unit(3), unit(5), y_ends: walls)
  for grid in [box.refined(), box] {
    expect Axis.all.map(axis => grid.ends(axis)) == [walls, :bounded(:open, :open), :periodic]
  }

  expect plane.ends(:x) == :bounded(:open, :open) and plane.refined().ends(:y) == walls
  expect plane.spacing(:y) == 0.25 and plane.refined().points(:y) == 9
}

fn first_row(grid: Grid) -> List<F64> { grid.sample(p => p.x)[..grid.points(:x)] }

test "a periodic axis stops one step short of its end" {
  grid = Grid.plane(Span { start: 0.0, end: 4.0, points: 4 }, unit(2), x_ends: :periodic)
  expect first_row(grid) == [0.0, 1.0, 2.0, 3.0] and grid.point_at(3).x == 3.0
  expect first_row(grid.refined()) == [0.0, 0.5, 1.0, 1.5, 2.0, 2.5, 3.0, 3.5]

  downward = Grid.plane(Span { start: 4.0, end: 0.0, points: 4 }, unit(2), x_ends: :periodic)
  expect first_row(downward) == [4.0, 3.0, 2.0, 1.0] and downward.spacing(:x) == -1.0
}

test "refining a periodic axis keeps every point, to the bit" (start: i16, end: i16, steps: Steps) {
  if start == end { return }
  span = Span { start: F64(start) / 7.0, end: F64(end) / 7.0, points: steps + 1 }
  grid = Grid.plane(span, unit(2), x_ends: :periodic)
  expect first_row(grid.refined()).chunks(2).map(pair => pair[0]) == first_row(grid)
}

test "a periodic axis needs 2 points, and the limits go by its own spacing" {
  axis = each(Axis.all)
  expect box_along(axis, unit(each(1, 0, Int.min_value())), :periodic) fails :too_few_points(axis)

  (start, end) = (1e15 - 8.0, 1e15)
  expect box_along(axis, Span { start, end, points: 8 }, :periodic) succeeds
  expect box_along(axis, Span { start, end, points: 9 }, :periodic) fails :bad_spacing(axis)

  least = Span { start: 0.0, end: F64.smallest_normal(), points: 2 }
  expect box_along(axis, least, :periodic) fails :bad_spacing(axis)
}

test "a grid that makes no sense is refused" {
  expect Grid.plane(unit(2), unit(each(1, 0, Int.min_value()))) fails :too_few_points(:y)
  end = each(0.0, F64.infinity(), 0.0 / 0.0)
  expect Grid.plane(Span { start: 0.0, end, points: 4 }, unit(2)) fails :bad_spacing(:x)
  expect Grid.box(unit(1 << 20), unit(1 << 20), unit(each(257, Int.max_value()))) fails :too_large
  expect Grid.plane(unit(1 << 24), unit(1 << 24)).refined() fails :too_large
}

test "a grid whose points run together is refused" {
  (near, far) = (1e9, 1e9 + 1e-6)
  (start, end) = each((near, far), (far, near), (-near, -far), (-far, -near))
  expect Grid.plane(Span { start, end, points: 101 }, unit(2)) fails :bad_spacing(:x)
  expect Grid.plane(Span { start: near, end: 1e9 + 1e-3, points: 101 }, unit(2)) succeeds
}

test "a subnormal spacing is refused" {
  expect box_along(:z, Span { start: 0.0, end: 1e-310, points: 3 }) fails :bad_spacing(:z)
  expect box_along(:z, Span { start: 0.0, end: 1e-300, points: 3 }) succeeds
}

test "a subnormal spacing is refused even if it's many F64s long, since its error adds up" {
  (bits, steps) = ((u64(5) << 52) | (u64(253) << 44), 28 * ((1 << 37) - 1))
  (start, end) = (F64.from_bits(bits), F64.from_bits(bits + u64(steps * 110 / 8)))
  expect (end - start) / F64(steps) > 1e-15 * end
  expect box_along(:x, Span { start, end, points: steps + 1 }) fails :bad_spacing(:x)
}

test "a spacing at either limit is accepted, and one just under it isn't" {
  (axis, sign) = (each(Axis.all), each(1.0, -1.0))

  // The spacing is 1, so the limit is passed once the farther end is past 1e15.
  (near, far) = (sign * (1e15 - 8.0), sign * 1e15)
  (start, end) = each((near, far), (far, near))
  expect box_along(axis, Span { start, end, points: 9 }) succeeds
  past = Span { start: start + sign, end: end + sign, points: 9 }
  expect box_along(axis, past) fails :bad_spacing(axis)

  least = sign * F64.smallest_normal()
  expect box_along(axis, Span { start: 0.0, end: least, points: 2 }) succeeds
  under = Span { start: 0.0, end: least - sign * 5e-324, points: 2 }
  expect box_along(axis, under) fails :bad_spacing(axis)
}

test "a grid with another fault is refused for that, even along a later axis" {
  crowded = Span { start: 1e9, end: 1e9 + 1e-6, points: 101 }
  expect Grid.plane(crowded, unit(1)) fails :too_few_points(:y)
  expect Grid.plane(crowded, Span { start: 1.0, end: 1.0, points: 2 }) fails :bad_spacing(:y)
  expect Grid.box(crowded, unit(1 << 24), unit(1 << 24)) fails :too_large
  expect Grid.plane(unit(1 << 60), unit(2)) fails :too_large
  expect Grid.box(unit(2), crowded, crowded) fails :bad_spacing(:y)
}

test "a refusal's message covers points that run together" {
  expect "{GridRefusal.bad_spacing(:y)}"
    == "the spacing along y is 0, isn't finite or is too small to tell the points apart"
}

// Whether each point lies beyond the one before, in the span's direction. On a long axis, this
// looks at the points near each end. The last has to be at the end, unless the axis is periodic.
fn Grid.advances(self, axis: Axis, span: Span) -> Bool {
  steps = @points(axis) - 1
  for count in 0..min(steps, 64) {
    for step in [count, steps - 1 - count] {
      (before, after) = (@place(axis, step), @place(axis, step + 1))
      if not (if span.end > span.start { after > before } else { after < before }) { return false }
    }
  }

  (@place(axis, steps) == span.end) == (@ends(axis) is not :periodic)
}

fn Grid.place(self, axis: Axis, step: Size) -> F64 {
  point = @point_at(step * @stride(axis))
  [point.x, point.y, point.z][Int(axis)]
}

fn box_along(axis: Axis, span: Span, ends: Ends = open_ends) -> Grid fails GridRefusal {
  spans = Axis.all.map(other => if other == axis { span } else { unit(2) })
  Grid.box(spans[0], spans[1], spans[2], ends, ends, ends)
}

type BiasedExponent = u64 where it <= 2046
type Steps = Int where 1 <= it <= 60

// A step's length, in eighths of the gap between two F64s.
type Eighths = Int where 1 <= it <= 160

test "on any grid that's given, refined or not, neighbors are apart and in the span's direction" (
  exponent: BiasedExponent,
  fraction: u8,
  few: Steps,
  eighths: Eighths,
  axis: Axis,
) {
  // The span may be subnormal or huge, or cross a power of two, where that gap doubles.
  steps = few * each(1, (1 << 37) - 1)
  (start_bits, gaps) = ((exponent << 52) | (u64(fraction) << 44), u64(steps * eighths / 8))
  end_bits = each(start_bits + gaps, start_bits.saturating_sub(gaps))
  sign = each(1.0, -1.0)
  span = Span {
    start: sign * F64.from_bits(start_bits),
    end: sign * F64.from_bits(end_bits),
    points: steps + 1,
  }

  grid = box_along(axis, span, each(open_ends, :periodic)) catch :bad_spacing(_) { return }
  expect grid.advances(axis, span)
  fine = grid.refined() catch :bad_spacing(_) { return }
  expect fine.advances(axis, span)
}
