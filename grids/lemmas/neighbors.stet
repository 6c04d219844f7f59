// Shows that rounding can't close the gap between two neighbors on a span of `steps` steps, whose
// ends are no farther than `far` from 0. The last point is `end` itself, so it has its own claim.
// The prover only follows rounding in a limited range, which is why `far` is bounded.

pub proof fn points_rise(
  start: F64,
  end: F64,
  far: F64,
  steps: Int,
  step: Int,
  length: F64,
  spacing: F64,
) {
  require start.abs() <= far, end.abs() <= far, 1e-40 <= far <= 1e40
  require 0 <= step < steps <= 1 << 48, length == end - start, spacing == length / F64(steps)
  require start < end, spacing.abs() >= 1e-15 * far

  claim start + F64(step) * spacing < start + F64(step + 1) * spacing
  claim start + F64(steps - 1) * spacing < end

  prove spacing >= 1e-15 * far
  prove 0.0 < length
  prove length <= 2.01 * far
}

pub proof fn points_fall(
  start: F64,
  end: F64,
  far: F64,
  steps: Int,
  step: Int,
  length: F64,
  spacing: F64,
) {
  require start.abs() <= far, end.abs() <= far, 1e-40 <= far <= 1e40
  require 0 <= step < steps <= 1 << 48, length == end - start, spacing == length / F64(steps)
  require start >= end, spacing.abs() >= 1e-15 * far

  claim start + F64(step) * spacing > start + F64(step + 1) * spacing
  claim start + F64(steps - 1) * spacing > end

  prove -spacing >= 1e-15 * far
  prove length < 0.0
  prove -length <= 2.01 * far
}
