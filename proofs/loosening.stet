// Lemmas about a tolerance that's looser than the saved one, and the sums that it excuses.

part of forgiving

spec fn Plan.keeps_together<A: Sample, B: Sample>(
  self,
  tolerance: F64,
  brick: Int,
  reference: [A],
  candidate: [B],
) -> Bool {
  every voxel in 0..min(reference.size, candidate.size) {
    (was, now) = (reference[voxel].widened(), candidate[voxel].widened())
    if @brick_at(voxel) == brick { @summer.fixed_point.keeps_together(tolerance, was, now) }
  }
}

// Sums aren't the reason if a harmless move of a hash could explain them. But those that moved too
// far aren't excused if the ranges show that there are no hashes.
spec fn Report.judges_hashes<A: Sample, B: Sample>(
  self,
  plan: Plan,
  brick: Int,
  reference: [A],
  candidate: [B],
) -> Bool {
  opaque
  if not (@tolerance > plan.tolerance and plan.loosens_exactly(@tolerance)) { return true }
  needs_no_hashes =
    plan.needs_no_hashes(brick, reference) and plan.needs_no_hashes(brick, candidate)
  sums_moved = not plan.sums_agree(@tolerance, brick, reference, candidate)
  not (@excuses(brick) and @ranges_checked and needs_no_hashes and sums_moved)
    and if @reason_for(brick) == :sums and plan.is_close(@tolerance, brick, reference, candidate) {
      plan.keeps_together(@tolerance, brick, reference, candidate)
    }
}

// The range holds `a`. It either has no value that a hash is close to, or none that's close to
// another.
proof fn one_range_keeps_values_together(
  plan: Plan,
  tolerance: F64,
  ends: RankRange,
  a: F64,
  b: F64,
) {
  spec point = plan.summer.fixed_point

  require plan.loosens_exactly(tolerance), point.has_close_hashes(tolerance)
  require judging.rules_out_close_hashes(ends, point, tolerance)
  require ends.low <= range.rank_of(a) <= ends.high, is_within(tolerance, a, b)

  claim identical(a, b) or not (point.needs_hash(a) or point.needs_hash(b))

  if ends.is_sparse(tolerance) {
    range.a_sparse_value_stands_alone(ends, tolerance, a, b)
  } else {
    range.ranks_keep_order(ends.low, a)
    range.ranks_keep_order(ends.high, a)
  }
}

proof fn believed_sums_keep_values_together<A: Sample, B: Sample>(
  a: Fingerprint,
  b: Fingerprint,
  tolerance: F64,
  reference: [A],
  candidate: [B],
  brick: Int,
  voxel: Int,
) {
  spec point = a.plan.summer.fixed_point

  require identical(a.plan, b.plan), a.is_of(reference), b.is_of(candidate)
  require a.plan.loosens_exactly(tolerance), 0 <= brick < a.tallies.size
  require 0 <= voxel < min(reference.size, candidate.size), a.plan.brick_at(voxel) == brick

  spec (was, now) = (reference[voxel].widened(), candidate[voxel].widened())
  spec voxels = a.plan.summer.grid.voxels_in(brick)

  require is_within(tolerance, was, now)
  require not may_excuse_for_hashes(a.tallies[brick], b.tallies[brick], voxels, point, tolerance)

  claim point.keeps_together(tolerance, was, now)

  if was.is_finite() and now.is_finite() {
    a_finite_value_shows(a, reference, brick, voxel)
    a_finite_value_shows(b, candidate, brick, voxel)
    (before, after) = (a.tallies[brick].range, b.tallies[brick].range)

    // There's a case for each way in which `may_excuse_for_hashes` can be false.
    if not point.has_close_hashes(tolerance) {
      scaling_keeps_order(point.slack(tolerance), 128, point.step())
      exact.bits_keep_order(was, F64.max_value())
      exact.bits_keep_order(now, F64.max_value())
    } else if judging.rules_out_close_hashes(before, point, tolerance) {
      one_range_keeps_values_together(a.plan, tolerance, before, was, now)
    } else if judging.rules_out_close_hashes(after, point, tolerance) {
      one_range_keeps_values_together(a.plan, tolerance, after, now, was)
    } else {
      range.ranks_keep_order(before.low, was)
      range.ranks_keep_order(before.high, was)
      range.ranks_keep_order(after.low, now)
      range.ranks_keep_order(after.high, now)
    }
  }
}

proof fn a_report_judges_hashes<A: Sample, B: Sample>(
  a: Fingerprint,
  b: Fingerprint,
  report: Report,
  reference: [A],
  candidate: [B],
  brick: Int,
) {
  require identical(a.plan, b.plan), a.is_of(reference), b.is_of(candidate)
  require report.is_between(a, b), 0 <= brick < a.tallies.size

  claim report.judges_hashes(a.plan, brick, reference, candidate)

  (plan, tolerance) = (a.plan, report.tolerance)
  if tolerance > plan.tolerance and plan.loosens_exactly(tolerance) {
    prove identical(report.findings[brick], a.finding(b, brick, tolerance))
    if report.reason_for(brick) == :sums and plan.is_close(tolerance, brick, reference, candidate) {
      a_range_is_exact(a, reference, brick)
      a_range_is_exact(b, candidate, brick)
      close_values_have_close_ends(
        plan,
        tolerance,
        brick,
        reference,
        candidate,
        a.range(brick),
        b.range(brick),
      )
      prove not a.tallies[brick].range.moves_beyond(b.tallies[brick].range, tolerance)
      prove every voxel in 0..min(reference.size, candidate.size) {
        (was, now) = (reference[voxel].widened(), candidate[voxel].widened())
        if plan.brick_at(voxel) == brick {
          plan.summer.fixed_point.keeps_together(tolerance, was, now)
        }
      } by {
        believed_sums_keep_values_together(a, b, tolerance, reference, candidate, brick, voxel)
      }
    } else {
      a_range_rules_out_hashes(a, reference, brick)
      a_range_rules_out_hashes(b, candidate, brick)
      unsuspected_sums_agree(a, b, tolerance, reference, candidate, brick)
    }
  }
}

// Each finite value of the brick is ordinary, in both volumes.
internal spec fn Plan.are_ordinary<A: Sample, B: Sample>(
  self,
  brick: Int,
  reference: [A],
  candidate: [B],
) -> Bool {
  every voxel in 0..min(reference.size, candidate.size) {
    (was, now) = (reference[voxel].widened(), candidate[voxel].widened())
    if @brick_at(voxel) == brick {
      (not was.is_finite() or is_ordinary(@tolerance, was))
        and (not now.is_finite() or is_ordinary(@tolerance, now))
    }
  }
}

proof fn ordinary_sums_are_believed<A: Sample, B: Sample>(
  plan: Plan,
  report: Report,
  reference: [A],
  candidate: [B],
  brick: Int,
) {
  require report.is_about(plan, reference, candidate), report.ranges_checked
  require plan.sums_exactly(report.tolerance, reference, candidate)
  require 0 <= brick < plan.summer.grid.brick_count

  claim if report.tolerance > plan.tolerance and plan.are_ordinary(brick, reference, candidate) {
    (not report.excuses(brick) or plan.sums_agree(report.tolerance, brick, reference, candidate))
      and plan.keeps_together(report.tolerance, brick, reference, candidate)
  }

  point = plan.summer.fixed_point
  unfold report.judges_hashes(plan, brick, reference, candidate)
  scaling_keeps_order(point.slack(plan.tolerance), 32, point.step())
  if plan.are_ordinary(brick, reference, candidate) {
    prove plan.needs_no_hashes(brick, reference) and plan.needs_no_hashes(brick, candidate)
  }
}

internal proof fn a_cleared_brick_stays_clear(
  a: Fingerprint,
  b: Fingerprint,
  before: Report,
  after: Report,
  brick: Int,
) {
  spec (tight, loose) = (before.tolerance, after.tolerance)

  require before.is_between(a, b), after.is_between(a, b), 0 <= brick < a.tallies.size
  require a.plan.loosens_exactly(tight), a.plan.loosens_exactly(loose), tight <= loose

  claim if before.reason_for(brick) is none { after.reason_for(brick) is none }

  (was, now) = (a.tallies[brick], b.tallies[brick])
  (point, voxels) = (a.plan.summer.fixed_point, a.plan.summer.grid.voxels_in(brick))
  fixed_point.slack_only_grows(point, tight, loose)
  scaling_keeps_order(point.slack(tight), point.slack(loose), voxels)
  prove if was.range.moves_beyond(now.range, loose) { was.range.moves_beyond(now.range, tight) }
  prove if may_excuse_for_hashes(was, now, voxels, point, tight) {
    may_excuse_for_hashes(was, now, voxels, point, loose)
  }

  prove identical(before.findings[brick], a.finding(b, brick, tight))
  prove identical(after.findings[brick], a.finding(b, brick, loose))
}
