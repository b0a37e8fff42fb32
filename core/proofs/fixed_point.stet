// Lemmas about how far apart the codes of two values are.

part of fixed_point

pub proof fn close_values_have_close_codes(point: FixedPoint, tolerance: F64, a: F64, b: F64) {
  require point.suits(tolerance), point.rounds(a), point.rounds(b), is_within(tolerance, a, b)

  claim (point.code(a) - point.code(b)).abs() <= point.slack(tolerance)

  scaling_keeps_order(point.slack(tolerance), 32, point.step())
  if point.is_in_range(a) and point.is_in_range(b) {
    scaling_keeps_order(point.code(a) - point.code(b), point.slack(tolerance) + 1, point.step())
  } else if a.is_finite() and b.is_finite() {
    if point.is_in_range(a) {
      exact.large_floats_are_far_apart(b, a, point.step())
    } else {
      exact.large_floats_are_far_apart(a, b, point.step())
    }
  }
}

// Rounding adds at most a step, so values that are under `steps` apart have codes within that many.
pub proof fn near_values_have_near_codes(point: FixedPoint, a: F64, b: F64, steps: Int) {
  require point.rounds(a), point.rounds(b), point.is_in_range(a), point.is_in_range(b)
  require (grains(a) - grains(b)).abs() < steps * point.step()

  claim (point.code(a) - point.code(b)).abs() <= steps
}

// The codes of two ordinary values are as far apart as the values are, to within a step.
pub proof fn codes_follow_values(point: FixedPoint, tolerance: F64, a: F64, b: F64) {
  require point.suits(tolerance), point.rounds(a), point.rounds(b)
  require is_ordinary(tolerance, a), is_ordinary(tolerance, b)

  spec moved = point.code(b) - point.code(a)
  claim (moved - 1) * point.step() <= grains(b) - grains(a) <= (moved + 1) * point.step()
  claim moved.abs() <= (1 << 61) + 1
  claim point.slack(tolerance) >= 17, grains(tolerance) < 32 * point.step()

  scaling_keeps_order(point.slack(tolerance), 32, point.step())
}

// A move of 1.13 tolerances is more than the slack. `voxels` of them don't add up to much over 2^63
// steps, if they're no more than 2^58 tolerances in all.
pub proof fn a_shift_is_beyond_the_slack(
  point: FixedPoint,
  tolerance: F64,
  low: F64,
  high: F64,
  voxels: Int,
) {
  spec shift = grains(high) - grains(low)

  require point.suits(tolerance), point.rounds(low), point.rounds(high), voxels >= 1
  require is_ordinary(tolerance, low), is_ordinary(tolerance, high)
  require 100 * shift >= 113 * grains(tolerance), voxels * shift <= (1 << 58) * grains(tolerance)

  claim point.slack(tolerance) < point.code(high) - point.code(low) <= (1 << 63) / voxels + 1

  (moved, step) = (point.code(high) - point.code(low), point.step())
  codes_follow_values(point, tolerance, low, high)
  scaling_keeps_order((moved - 1) * voxels, 1 << 63, step)
}

// A move of 2.2 tolerances for each voxel is over twice the slack of them all, less its own.
pub proof fn a_jump_is_beyond_the_allowance(
  point: FixedPoint,
  tolerance: F64,
  a: F64,
  b: F64,
  voxels: Int,
) {
  require point.suits(tolerance), point.rounds(a), point.rounds(b), voxels >= 1
  require is_ordinary(tolerance, a), is_ordinary(tolerance, b)
  require 10 * (grains(b) - grains(a)).abs() >= 22 * voxels * grains(tolerance)

  claim (2 * voxels - 1) * point.slack(tolerance)
    < (point.code(b) - point.code(a)).abs()
    <= (1 << 61) + 1

  (moved, step) = ((point.code(b) - point.code(a)).abs(), point.step())
  codes_follow_values(point, tolerance, a, b)
  scaling_keeps_order((point.slack(tolerance) - 1) * step, grains(tolerance), voxels)
}
