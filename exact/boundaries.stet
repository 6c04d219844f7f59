// Stencils on consecutive points: centered ones, and the one-sided ones that a boundary needs.

part of stencils

// Weights on consecutive points grow with their number. The longest run whose weights fit has 71
// points, by the search up to 200 in test/long_runs.stet. So a request for more than this many is
// refused at once, and doesn't fill the memory first.
const longest_run_to_try = 128

// Whether `:overflow` is a fair answer for these consecutive points. Past 128, it's only presumed.
pub spec fn run_overflows(derivative: Int, first: Int, points: Int) -> Bool {
  points > 128 or not can_fit(derivative, range_list(first, first + points))
}

// Where a run starts if it's centered, and then slid back into the room that it has.
pub spec fn centered_start(points: Int, before: Int, after: Int) -> Int {
  max(-before, min(-((points - 1) / 2), after + 1 - points))
}

// Derives the narrowest symmetric stencil of at least this order.
pub fn Stencil.central(derivative: Int, order: Int) -> Stencil fails StencilRefusal {
  claim if succeeds { result.derivative == derivative and result.order() >= order }
  claim if fails :overflow {
    half = (derivative + order + order % 2 - 1) / 2
    run_overflows(derivative, -half, 2 * half + 1)
  }

  check_request(derivative, order)
  if derivative == 0 { return value_itself([0], order) }
  if order > longest_run_to_try - derivative { fail :overflow }

  // Symmetry makes the order even, and saves a point if the derivative is even too.
  radius = (derivative - 1) / 2 + (order + 1) / 2
  derive_between(derivative, order, -radius, radius)
}

// Derives the one-sided stencil for a grid's first point.
pub fn Stencil.forward(derivative: Int, order: Int) -> Stencil fails StencilRefusal {
  claim if succeeds { result.derivative == derivative and result.order() >= order }
  claim if succeeds {
    every tap in result.taps { tap.offset >= 0 }
  }

  claim if fails and derivative >= 0 and order >= 1 {
    fails :overflow and run_overflows(derivative, 0, derivative + order)
  }

  derive_in_room(derivative, order, 0, Int.max_value())
}

// Derives the one-sided stencil for a grid's last point.
pub fn Stencil.backward(derivative: Int, order: Int) -> Stencil fails StencilRefusal {
  claim if succeeds { result.derivative == derivative and result.order() >= order }
  claim if succeeds {
    every tap in result.taps { tap.offset <= 0 }
  }

  claim if fails and derivative >= 0 and order >= 1 {
    fails :overflow and run_overflows(derivative, 1 - derivative - order, derivative + order)
  }

  derive_in_room(derivative, order, Int.max_value(), 0)
}

// Whether every point that this stencil reads from `index` is on a line of `size` points.
pub fn Stencil.fits_at(self, index: Size, size: Size) -> Bool {
  claim result == every tap in @taps { 0 <= index + tap.offset < size }

  @taps.all(tap => -index <= tap.offset < size - index)
}

// Returns the stencil to use at `index` on a line of `size` points. That's this one if it fits, and
// otherwise a boundary version of it, which takes derivative + order consecutive points.
pub fn Stencil.at(self, index: Size, size: Size) -> Stencil fails StencilRefusal {
  require index < size

  claim if succeeds {
    every tap in result.taps { 0 <= index + tap.offset < size }
  }

  claim if succeeds {
    result.derivative == @derivative and result.order() >= @order()
  }

  // Whatever `order` computes, no polynomial that was exact stops being so at a boundary.
  claim if succeeds { result.degree >= @degree }
  claim if @fits_at(index, size) { succeeds and identical(result, self) }
  claim if fails :too_few_points { size < @derivative + @order() }
  claim succeeds or fails :too_few_points or fails :overflow
  claim if fails :overflow {
    run_overflows(@derivative, centered_start(@degree + 1, index, size - 1 - index), @degree + 1)
  }

  if @fits_at(index, size) { return self }
  boundary_version(@derivative, @order(), index, size)
}

// Derives the stencil on consecutive points that's most nearly centered on `index`, on a line of
// `size` points.
pub fn boundary_version(derivative: Size, order: Int, index: Size, size: Size) -> Stencil
    fails StencilRefusal {
  require index < size

  derive_in_room(derivative, order, index, size - 1 - index)
}

// Derives the most nearly centered stencil that reads at most `before` points on one side and
// `after` on the other.
fn derive_in_room(derivative: Int, order: Int, before: Int, after: Int) -> Stencil
    fails StencilRefusal {
  require before >= 0, after >= 0

  claim if succeeds { result.derivative == derivative and result.order() >= order }
  claim if succeeds {
    every tap in result.taps { -before <= tap.offset <= after }
  }

  claim if fails :too_few_points { before + after + 1 < derivative + order }
  claim if fails and derivative >= 0 and order >= 1 { fails :too_few_points or fails :overflow }
  claim if fails :overflow {
    run_overflows(derivative, centered_start(derivative + order, before, after), derivative + order)
  }

  check_request(derivative, order)
  if derivative == 0 { return value_itself([0], order) }
  if order > longest_run_to_try - derivative { fail :overflow }

  neighbors = derivative + order - 1
  if neighbors - before > after { fail :too_few_points }
  first = -min(before, max(neighbors / 2, neighbors - after))
  derive_between(derivative, order, first, first + neighbors)
}

fn derive_between(derivative: Int, order: Int, first: Int, last: Int) -> Stencil
    fails StencilRefusal {
  require -longest_run_to_try <= first <= last <= longest_run_to_try

  claim if succeeds { result.derivative == derivative and result.order() >= order }
  claim if succeeds {
    every tap in result.taps { first <= tap.offset <= last }
  }

  claim if fails :too_few_points { last - first + 1 < derivative + order }
  claim if fails and derivative >= 0 and order >= 1 { fails :too_few_points or fails :overflow }
  claim if fails :overflow { not can_fit(derivative, range_list(first, last + 1)) }

  Stencil.derive(derivative, List.filled_by(last - first + 1, step => first + step), order)
}
