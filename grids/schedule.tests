import ./grid { Span }

// The schedule for a cube, whose points each read `radius` neighbors each way along y and z.
fn for_cube(points: Int, radius: Int) -> Schedule {
  side = Span { start: 0.0, end: 1.0, points }
  offsets = List.filled_by(2 * radius + 1, tap => tap - radius)
  distances = offsets.flat_map(offset => [offset * points, offset * points * points]).sorted()
  Schedule(Grid.box(side, side, side), distances.map(distance => Load { distance, weight: 1.0 }))
}

test "a tiny grid is one job, with nothing to prefetch" {
  expect for_cube(10, 1) == Schedule { job: 1000, layer: 1000, tile: 1000, lookahead: none }
}

test "a box is tiled only if the layers that a point reads don't fit in the cache" {
  expect for_cube(128, 2).tile == for_cube(128, 2).job
  expect for_cube(256, 4).tile == 16 * 256 and for_cube(256, 4).job == 32 * 256 * 256
}

test job_count {
  5, 10   => 1
  19, 10  => 1
  20, 10  => 2
  159, 10 => 8
}
