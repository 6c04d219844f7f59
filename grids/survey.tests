import random
import ../exact/stencils { Stencil }
import ../test/helpers { spaced }
import ./ends { Ends, open_ends }
import ./grid { Span }
import ./operator { Operator }

// The plain version, for finite values. It holds the whole grid, and takes a point at a time.
fn plain_survey(plan: Plan, values: [F64], expected: [F64]) -> Survey {
  var found = Survey {}
  for at, estimate in plan.apply(values) {
    error = (estimate - expected[at]).abs()
    if error > found.error { (found.error, found.worst) = (error, at) }
    found.largest_value = max(found.largest_value, values[at].abs())
  }

  for axis in plan.grid.axes() {
    stride = plan.grid.stride(axis)
    edit largest = found.largest_steps[Int(axis)]
    for block in values.chunks(stride * plan.grid.points(axis)) {
      for at in stride..block.size {
        largest = max(largest, (block[at] - block[at - stride]).abs())
      }
    }
  }

  found
}

type Side = Int where 4 <= it <= 12
type Layers = Int where 4 <= it <= 50

test "batches of any size find what the plain version does" (
  x: Side,
  y: Side,
  z: Layers?,
  batch: u8,
  job: u8,
  seed: u64,
  drawn: [Ends; 3],
) {
  rules = each([open_ends; 3], drawn)
  grid = if z is some(layers) {
    Grid.box(spaced(x), spaced(y), spaced(layers), rules[0], rules[1], rules[2])
  } else {
    Grid.plane(spaced(x), spaced(y), rules[0], rules[1])
  }

  operator = each(Operator.laplacian(grid.axes(), 2), Operator.along(:x, Stencil.forward(1, 1)))
  plan = Plan(operator, copy grid)

  // These functions have state, so each must be called once for each point, in order.
  var for_f = random.new(seed), for_exact = random.new(~seed)
  plain =
    plain_survey(plan, grid.sample(_ => for_f.float() - 0.5), grid.sample(_ => for_exact.float()))
  (for_f, for_exact) = (random.new(seed), random.new(~seed))
  batching = Batching { batch: Int(batch) + 1, job: Int(job) + 1 }
  expect Survey(plan, _ => for_f.float() - 0.5, _ => for_exact.float(), batching) == plain
}

test "a batch keeps all the samples that a far-reaching stencil reads" {
  ends = each(open_ends, :periodic, :bounded(:odd, :even))
  grid = Grid.box(spaced(5), spaced(12), spaced(130), ends, ends, ends)
  stencil = Stencil.derive(1, each([-11, 0], [0, 11], [-3, 7]))
  along_y = Operator.along(:y, Stencil.backward(1, 3))
  plan = Plan(each(along_y, Operator.along(:z, stencil).times(along_y)), copy grid)
  plain = plain_survey(plan, grid.sample(ripple), grid.sample(p => p.x))
  expect Survey(plan, ripple, p => p.x, Batching { batch: 35, job: 10 }) == plain
}

test "only a plan that wraps around the last axis needs all the samples at once" {
  (laplacian, side) = (Operator.laplacian([:x, :y, :z], 4), spaced(20))
  walled = Grid.box(side, side, side, :periodic, :periodic, :bounded(:even, :odd))
  expect Plan(laplacian, walled).reach == 2 * 400
  expect Plan(laplacian, Grid.box(side, side, side, z_ends: :periodic)).reach == 19 * 400
}

fn ripple(p: Point) -> F64 { (p.x + 0.3 * p.y * p.z).sin() }

test "a lone error or bad value is found at any point" {
  grid = Grid.box(spaced(7), spaced(4), spaced(5))
  plan = Plan(Operator.laplacian(grid.axes(), 2), copy grid)
  batching = Batching { batch: 49, job: 21 }
  bad = each(F64.nan(), F64.infinity(), -F64.infinity())
  for at in 0..grid.size {
    here = grid.point_at(at)
    wrong = Survey(plan, _ => 0.0, p => if p == here { 3.0 } else { 1.0 }, batching)
    expect wrong.error == 3.0 and wrong.worst == at
    bad_sample = Survey(plan, p => if p == here { bad } else { 0.0 }, _ => 0.0, batching)
    expect bad_sample.first_bad_value == at
    bad_truth = Survey(plan, _ => 0.0, p => if p == here { bad } else { 0.0 }, batching)
    expect bad_truth.first_bad_value is none and bad_truth.first_bad_error == at
  }
}

test "of several equal errors or bad values, the first is reported" {
  plan = Plan(Operator.identity(), Grid.plane(spaced(4), spaced(20)))
  small = Batching { batch: 8, job: 4 }
  expect Survey(plan, p => if p.y >= 5.0 { 1.0 } else { 0.0 }, _ => 0.0, small).worst == 20

  bad = each(F64.nan(), -F64.infinity())
  found = Survey(
    plan,
    p => if p.y >= 9.0 { bad } else { 0.0 },
    p => if p.y >= 2.0 { bad } else { 0.0 },
    small,
  )
  expect found.first_bad_value == 36 and found.first_bad_error == 8
}
