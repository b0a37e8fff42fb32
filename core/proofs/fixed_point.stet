// Lemmas about how far apart the codes of two values are.

part of fixed_point

// If two values are within the tolerance, hashing doesn't part their codes.
pub spec fn FixedPoint.keeps_together(self, tolerance: F64, a: F64, b: F64) -> Bool {
  not is_within(tolerance, a, b)
    or grains(tolerance) < min_hashed_gap * @step()
    or identical(a, b)
    or not (@needs_hash(a) or @needs_hash(b))
}

pub proof fn slack_only_grows(point: FixedPoint, tight: F64, loose: F64) {
  require point.has_exact_slack(tight), point.has_exact_slack(loose), tight <= loose

  claim point.slack(tight) <= point.slack(loose), grains(tight) <= grains(loose)

  exact.floats_keep_order(tight, loose)
}

pub proof fn close_values_have_close_codes(point: FixedPoint, tolerance: F64, a: F64, b: F64) {
  require point.has_exact_slack(tolerance), point.rounds(a), point.rounds(b)
  require is_within(tolerance, a, b), point.keeps_together(tolerance, a, b)

  claim (point.code(a) - point.code(b)).abs() <= point.slack(tolerance)

  if not (point.needs_hash(a) or point.needs_hash(b)) {
    scaling_keeps_order(point.code(a) - point.code(b), point.slack(tolerance) + 1, point.step())
  } else if not identical(a, b) {
    if point.needs_hash(a) {
      exact.large_floats_are_far_apart(a, b, point.step())
    } else {
      exact.large_floats_are_far_apart(b, a, point.step())
    }
  }
}

// Rounding adds at most a step, so values that are under `steps` apart have codes within that many.
pub proof fn near_values_have_near_codes(point: FixedPoint, a: F64, b: F64, steps: Int) {
  require point.rounds(a), point.rounds(b), not point.needs_hash(a), not point.needs_hash(b)
  require (grains(a) - grains(b)).abs() < steps * point.step()

  claim (point.code(a) - point.code(b)).abs() <= steps
}

// The codes of two ordinary values are as far apart as the values are, to within a step.
pub proof fn codes_follow_values(point: FixedPoint, tolerance: F64, a: F64, b: F64) {
  require point.suits(tolerance), point.rounds(a), point.rounds(b)
  require is_ordinary(tolerance, a), is_ordinary(tolerance, b)

  spec moved = point.code(b) - point.code(a)
  claim (moved - 1) * point.step() <= grains(b) - grains(a) <= (moved + 1) * point.step()
  claim moved.abs() <= (1 << 61) + 1
  claim point.slack(tolerance) >= 17, grains(tolerance) < 32 * point.step()

  scaling_keeps_order(point.slack(tolerance), 32, point.step())
}

// A move of 1.13 tolerances is more than the slack. `voxels` of them don't add up to much over 2^63
// steps, if they're no more than 2^58 saved tolerances in all.
pub proof fn a_shift_is_beyond_the_slack(
  point: FixedPoint,
  saved: F64,
  tolerance: F64,
  low: F64,
  high: F64,
  voxels: Int,
) {
  spec shift = grains(high) - grains(low)

  require point.suits(saved), point.has_exact_slack(tolerance), saved <= tolerance
  require point.rounds(low), point.rounds(high), 1 <= voxels <= 1 << 32
  require is_ordinary(saved, low), is_ordinary(saved, high)
  require 100 * shift >= 113 * grains(tolerance), voxels * shift <= (1 << 58) * grains(saved)

  claim point.slack(tolerance) < point.code(high) - point.code(low) <= (1 << 63) / voxels + 1
  claim voxels * point.slack(tolerance) < (1 << 63) - (1 << 58)

  (moved, step) = (point.code(high) - point.code(low), point.step())
  slack_only_grows(point, saved, tolerance)
  codes_follow_values(point, saved, low, high)
  slack = point.slack(tolerance)
  a_shift_in_steps(shift, moved, slack, step, voxels)
}

proof fn a_shift_in_steps(shift: Int, moved: Int, slack: Int, step: Int, voxels: Int) {
  require step >= 1, slack >= 17, 1 <= voxels <= 1 << 32
  require (moved - 1) * step <= shift <= (moved + 1) * step
  require 113 * (slack - 1) * step <= 100 * shift, voxels * shift < (1 << 63) * step

  claim slack < moved <= (1 << 63) / voxels + 1, voxels * slack < (1 << 63) - (1 << 58)

  scaling_keeps_order(100 * (moved + 1), 113 * (slack - 1), step)
  scaling_keeps_order((moved - 1) * voxels, 1 << 63, step)
}

// A move of 2.2 tolerances for each voxel is over twice the slack of them all, less its own.
pub proof fn a_jump_is_beyond_the_allowance(
  point: FixedPoint,
  saved: F64,
  tolerance: F64,
  a: F64,
  b: F64,
  voxels: Int,
) {
  require point.suits(saved), point.has_exact_slack(tolerance), saved <= tolerance
  require point.rounds(a), point.rounds(b), voxels >= 1
  require is_ordinary(saved, a), is_ordinary(saved, b)
  require 10 * (grains(b) - grains(a)).abs() >= 22 * voxels * grains(tolerance)

  claim (2 * voxels - 1) * point.slack(tolerance)
    < (point.code(b) - point.code(a)).abs()
    <= (1 << 61) + 1

  (moved, step) = ((point.code(b) - point.code(a)).abs(), point.step())
  slack_only_grows(point, saved, tolerance)
  codes_follow_values(point, saved, a, b)
  scaling_keeps_order((point.slack(tolerance) - 1) * step, grains(tolerance), voxels)
}
