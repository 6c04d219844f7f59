// Measures how fast an operator's error falls as its grid is refined, and says whether that's the
// order that was promised.

import ./grid { Grid, GridRefusal, Point }
import ./operator { Operator }
import ./plan { Plan }
import ./refusal { PlanRefusal }
import ./survey { Survey }

pub data CheckOptions {
  // How many times the spacing is halved.
  refinements: Int = 3,
  // How far short of the promise a measured order may fall. On real grids it's never exact.
  tolerance: F64 = 0.25,
} where refinements >= 1 and tolerance >= 0.0

// The function, its derivative or the estimate is infinite or NaN at this point.
pub data NotFinite { at: Point }

pub NotFinite is Shown {
  fn text(self) -> Text { "a value at ({@at.x}, {@at.y}, {@at.z}) isn't finite" }
}

pub type Verdict =
  | reached
  | missed
  // The order falls short, but is climbing as a sound stencil's does on grids that are too coarse.
  // Use finer grids, or a gentler function.
  | still_rising
  // No refined grid had an error that stood out from rounding. Use coarser grids, or a function for
  // which the stencils aren't exact.
  | lost_in_rounding
  // The last order falls short, but is at least half of what's needed, and the one before it, if
  // any, was enough. A sound stencil's can dip like that before it settles. Use more refinements.
  | unsettled

// What was measured on one grid.
pub data Level {
  grid: Grid,
  // The largest error at any point, boundaries included, and where it was.
  error: F64,
  worst: Point,
  // About the most error that rounding alone could cause.
  rounding: F64,
  // How fast the error fell from the grid before. It's none on the first grid, and where rounding
  // could be much of the error.
  order: F64? = none,
}

pub type Convergence {
  pub readonly levels: List<Level>,
  pub readonly promised: Int?,
  // The order on the finest grid that has one.
  pub readonly observed: F64?,
  pub readonly verdict: Verdict,
}

// If an error is this many times the rounding, that moves its order by less than 0.2.
const rounding_margin = 10.0

// How fast the error fell on each refined grid where it was over 10 times the rounding.
spec fn seen_orders(levels: [Level]) -> List<F64> {
  finest = levels.last() else return []
  coarser = levels[..levels.size - 1]
  if not (finest.error > 10.0 * finest.rounding) { return seen_orders(coarser) }
  before = coarser.last() else return []
  seen_orders(coarser) + [(before.error / finest.error).log2()]
}

// Whether it says `:reached` just if its own errors fell as fast as was promised.
pub spec fn Convergence.is_fair(self, tolerance: F64) -> Bool {
  fell = @promised is some(order) and @observed is some(seen) and seen >= F64(order) - tolerance
  identical(@observed, seen_orders(@levels).last()) and (@verdict is :reached) == fell
}

// Whether it says that an order was missed only on good evidence. That's two measurements that fall
// short, or a last one that isn't even half of what's needed.
pub spec fn Convergence.blames_fairly(self, tolerance: F64) -> Bool {
  order = @promised else return true
  (needed, orders) = (F64(order) - tolerance, seen_orders(@levels))
  if @verdict is :missed {
    orders.count(seen => not (seen >= needed)) >= 2
      or (orders.last() is some(seen) and not (seen + seen >= needed))
  }
}

// Whether what would be a miss is `:unsettled` just if the last order is halfway there, and the one
// before it, if any, was enough. Whatever the tolerance, that's never said unless the error fell.
pub spec fn Convergence.excuses_fairly(self, tolerance: F64) -> Bool {
  orders = seen_orders(@levels)
  only_dipped = @promised is some(order)
    and orders.last() is some(seen)
    and seen + seen >= F64(order) - tolerance
    and (orders.size == 1 or orders[orders.size - 2] >= F64(order) - tolerance)

  match @verdict {
    :unsettled => only_dipped and orders.last() is some(last) and last > 0.0
    :missed => not only_dipped
    else => true
  }
}

// Whether these are `coarsest` and `count` more, each with half the spacing of the one before.
pub spec fn are_halvings(grids: [Grid], coarsest: Grid, count: Int) -> Bool {
  grids.size == count + 1 and every at, grid in grids {
    if at == 0 { identical(grid, coarsest) } else { grid.halves(grids[at - 1]) }
  }
}

// Applies the operator to `f` on `coarsest` and on finer and finer grids, and compares each result
// with `exact`, which is what the true derivatives give.
pub fn Convergence.measure(
  operator: Operator,
  coarsest: Grid,
  f: fn(Point) -> F64,
  exact: fn(Point) -> F64,
  options: CheckOptions = CheckOptions {},
) -> Convergence fails GridRefusal | PlanRefusal | NotFinite {
  claim if succeeds { result.promised == operator.order() }
  claim if succeeds { result.is_fair(options.tolerance) }
  claim if succeeds {
    result.blames_fairly(options.tolerance) and result.excuses_fairly(options.tolerance)
  }

  claim if succeeds {
    are_halvings(result.levels.map(level => level.grid), coarsest, options.refinements)
  }

  // Making all the grids first refuses an impossible one before any long work.
  grids = halvings(coarsest, options.refinements)
  var levels = List<Level>()
  for at, grid in grids {
    invariant levels.size == at
    invariant every done in 0..at { identical(levels[done].grid, grids[done]) }

    levels.push(measure_level(Plan(operator, copy grid), f, exact))
  }

  conclude(levels, operator.order(), options.tolerance)
}

fn halvings(coarsest: Grid, count: Int) -> List<Grid> fails GridRefusal {
  require count >= 1

  claim if succeeds { are_halvings(result, coarsest, count) }

  var grids: List<Grid> = [coarsest]
  for done in 0..count { grids.push(grids[done].refined()) }

  grids
}

// Gives each level its order, and judges the finest.
fn conclude(measured: [Level], promised: Int?, tolerance: F64) -> Convergence {
  claim result.promised == promised and result.is_fair(tolerance)
  claim result.blames_fairly(tolerance) and result.excuses_fairly(tolerance)
  claim result.levels.size == measured.size and every at, level in result.levels {
    identical(level, Level { ..measured[at], order: level.order })
  }

  var levels = List<Level>(), orders = List<F64>()
  for level in measured {
    invariant identical(orders, seen_orders(levels))

    var order: F64? = none
    if levels.last() is some(coarser) and level.error > rounding_margin * level.rounding {
      order = (coarser.error / level.error).log2()
    }

    if order is some(seen) { orders.push(seen) }
    levels.push(Level { ..level, order })
  }

  Convergence {
    levels,
    promised,
    observed: orders.last(),
    verdict: judge(promised, orders, tolerance),
  }
}

// `orders` has the measured orders, from the coarsest grid to the finest.
fn judge(promised: Int?, orders: [F64], tolerance: F64) -> Verdict {
  claim (result is :reached)
    == (promised is some(order) and orders.last() is some(seen) and seen >= F64(order) - tolerance)

  // An error that hardly falls is never excused: its order has to be halfway to what's needed.
  claim if result is :still_rising {
    promised is some(order)
      and orders.last() is some(seen)
      and seen + seen >= F64(order) - tolerance
  }

  // Nor is one that doesn't fall at all, even if a large tolerance means that little is needed.
  claim if result is :unsettled { orders.last() is some(seen) and seen > 0.0 }

  finest = orders.last() else return :lost_in_rounding

  // An operator with no order should be exact, so any real error is a miss.
  needed = F64(promised else return :missed) - tolerance
  if finest >= needed { return :reached }

  // A sound stencil's shortfall halves with the spacing, so it has as far to climb as it just did.
  // Only a climb above 0 counts, since an error that stops growing needn't go on to fall.
  previous = orders.get(orders.size - 2)
  if previous is some(before) and finest + (finest - max(before, 0.0)) >= needed {
    return :still_rising
  }

  // A sound stencil's order can dip on one grid, but seldom far, or on two in a row.
  is_first_shortfall = previous.map(before => before >= needed) else true
  if is_first_shortfall and finest + finest >= needed { :unsettled } else { :missed }
}

fn measure_level(plan: Plan, f: fn(Point) -> F64, exact: fn(Point) -> F64) -> Level
    fails NotFinite {
  claim if succeeds { identical(result.grid, plan.grid) }

  (grid, found) = (plan.grid, Survey(plan, f, exact))
  if (found.first_bad_value else found.first_bad_error) is some(at) {
    fail NotFinite { at: grid.point_at(at) }
  }

  // Sums below the smallest normal number lose digits, however accurate the samples are.
  rounding = max(plan.gain * noise_in(found, grid), F64.smallest_normal())
  Level { grid, error: found.error, worst: grid.point_at(found.worst), rounding }
}

// Estimates how far rounding has moved any one sample. The sample itself is rounded, and so are its
// coordinates, which matters more on a region that is far from the origin.
fn noise_in(found: Survey, grid: Grid) -> F64 {
  var noise = F64.epsilon() * max(found.largest_value, F64.smallest_normal())
  for axis in grid.axes() {
    part_of_step = F64.epsilon() * (grid.farthest(axis) / grid.spacing(axis).abs())
    noise += found.largest_steps[Int(axis)] * part_of_step
  }

  noise
}

// A table with a row for each grid, and then the verdict.
pub Convergence is Shown {
  fn text(self) -> Text {
    var lines = "{"grid".pad_end(16)}{"max error".pad_end(12)}order\n"
    for level in @levels {
      shape = level.grid.axes().map(axis => "{level.grid.points(axis)}").join("x")
      order = level.order.map(seen => seen.to_fixed(2)) else "-"
      lines.add("{shape.pad_end(16)}{scientific(level.error).pad_end(12)}{order}\n")
    }

    promise = @promised.map(order => "order {order}") else "an exact result"
    lines + "promised {promise}: {@verdict.name.replace("_", " ")}"
  }
}

// Writes a finite error to three digits, as in 1.25e-7.
fn scientific(error: F64) -> Text {
  if error == 0.0 { return "0" }
  logarithm = error.log10()
  exponent = logarithm.floor()
  digits = F64(10).pow(logarithm - exponent).to_fixed(2)
  if digits == "10.00" { "1.00e{exponent + 1.0}" } else { "{digits}e{exponent}" }
}
