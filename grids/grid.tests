fn unit(points: Int) -> Span { Span { start: 0.0, end: 1.0, points } }

test "values are stored a row at a time" {
  grid = Grid.plane(unit(3), Span { start: 20.0, end: 10.0, points: 2 })
  expect grid.sample(p => p.x + p.y + p.z) == [20.0, 20.5, 21.0, 10.0, 10.5, 11.0]
  expect grid.axes() == [:x, :y] and grid.spacing(:y) == -10.0
}

test "an index, a point and a sample agree" {
  grid = Grid.box(unit(3), unit(5), unit(2))
  (i, j, k) = (each(0..3), each(0..5), each(0..2))
  index = grid.index(i, j, k)
  point = grid.point_at(index)
  expect point == Point { x: F64(i) / 2.0, y: F64(j) / 4.0, z: F64(k) }
  expect grid.sample(p => p.x + 8.0 * p.y + 64.0 * p.z)[index]
    == point.x + 8.0 * point.y + 64.0 * point.z
}

test "the last point is exactly at the end" {
  // In floats, 49 * (1 / 49) isn't 1.
  expect Grid.plane(unit(50), unit(2)).point_at(49).x == 1.0
}

test "refining halves the spacing" {
  fine = Grid.box(unit(3), unit(5), unit(2)).refined()
  expect fine.size == 5 * 9 * 3
  expect fine.axes().map(axis => fine.spacing(axis)) == [0.25, 0.125, 0.5]
}

test "a grid that makes no sense is refused" {
  expect Grid.plane(unit(2), unit(each(1, 0, Int.min_value()))) fails :too_few_points(:y)
  end = each(0.0, F64.infinity(), 0.0 / 0.0)
  expect Grid.plane(Span { start: 0.0, end, points: 4 }, unit(2)) fails :bad_spacing(:x)
  expect Grid.box(unit(1 << 20), unit(1 << 20), unit(each(257, Int.max_value()))) fails :too_large
  expect Grid.plane(unit(1 << 24), unit(1 << 24)).refined() fails :too_large
}

test "a grid whose points run together is refused" {
  (near, far) = (1e9, 1e9 + 1e-6)
  (start, end) = each((near, far), (far, near), (-near, -far), (-far, -near))
  expect Grid.plane(Span { start, end, points: 101 }, unit(2)) fails :bad_spacing(:x)
  expect Grid.plane(Span { start: near, end: 1e9 + 1e-3, points: 101 }, unit(2)) succeeds
}
