// A row of f_x + f_y, by central differences except in the first and last columns.
fn slope_columns(width: Size) -> List<Columns> {
  [(0, 1, 0, 1), (1, width - 1, -1, 1), (width - 1, width, -1, 0)].map(
    ((start, end, left, right)) => {
      loads = [-width, left, right, width].map(distance => Load { distance, weight: 1.0 })
      Columns { start, end, loads }
    }
  )
}

fn slopes(width: Size) -> Strips { Strips(slope_columns(width), width) }

test "the check refuses strips that differ from any one load" {
  width = each(5, 30, 50)
  strips = slopes(width)
  var row = slope_columns(width)
  expect Strips.checked(row, width, strips.middles, strips.edges) is not none

  edit loads = row[each(0..3)].loads
  at = each(0..4)
  match each(0..4) {
    0 => loads[at].weight = 2.0
    1 => loads[at].distance += 1
    2 => loads.swap(at, (at + 1) % 4)
    else => loads.remove_range(at, at + 1)
  }

  expect Strips.checked(row, width, strips.middles, strips.edges) is none
}

test "the check refuses strips that leave out a column" {
  (row, strips) = (slope_columns(30), slopes(30))
  expect Strips.checked(row, 30, [], strips.edges) is none
  expect Strips.checked(row, 30, strips.middles, [strips.edges[each(0, 1)]]) is none
}

test "a short row has an edge at each end, and a run between them if there's room" {
  expect slopes(30).middles is [:run(Run { start: 8, end: 22, .. })]
  expect slopes(30).edges.map(edge => edge.start) == [0, 22]
  expect slopes(20).middles.is_empty() and slopes(20).edges.map(edge => edge.start) == [0, 8, 12]
  expect slopes(5).edges.map(edge => (edge.start, edge.lanes)) == [(0, 4), (1, 4)]
}

test "a longer row of central stencils has no edges" {
  row = slopes(each(32, 40, 50, 1000))
  expect row.middles is [:whole(_)] and row.edges.is_empty()
}

test "an edge never reads across the end of a row, even in a lane that it skips" {
  width = each(3..26)
  for edge in slopes(width).edges {
    for step in edge.steps {
      column = (edge.start + step.place - edge.back).floor_mod(width)
      expect step.is_shared or column + edge.lanes <= width
    }
  }
}

test "a run takes the radius that leaves it the fewest steps" {
  distances = [-102, -101, -99, -98, -2, -1, 0, 1, 2, 99, 101]
  run = Run(8, 92, distances.map(distance => Load { distance, weight: 1.0 }))
  expect run.radius == 2
  expect run.steps.map(step => step.kind) == [:hollow_cluster, :cluster, :single, :single]
}

fn makes_cross(distances: [Int]) -> Bool {
  loads = distances.map(distance => Load { distance, weight: 1.0 })
  Cross.matching(8, 92, Columns { start: 2, end: 98, loads }, 100) is not none
}

test makes_cross {
  [-100, -1, 0, 1, 100]                   => true
  [-200, -100, -2, -1, 0, 1, 2, 100, 200] => true
  [-100, -1, 1, 100]                      => false
  [-100, -1, 0, 1, 101]                   => false
  [-100, -1, 0, 1, 100, 101]              => false
}

test block_vectors {
  31   => 1
  32   => 4
  65   => 5
  112  => 7
  1009 => 8
}
