// Lemmas that each part of a brick's size is borne out by one of its voxels.

part of forgiving

// Two values differ by at least this size. A NaN or an infinity differs infinitely from anything
// that it doesn't match.
spec fn differ_by(size: F64, a: F64, b: F64) -> Bool {
  if a.is_finite() and b.is_finite() {
    return size.is_finite() and grains(size) <= (grains(a) - grains(b)).abs()
  }

  not identical(a, b) or (size.is_finite() and grains(size) == 0)
}

// Some voxel of the brick differs by at least this size.
internal spec fn Plan.bears_out<A: Sample, B: Sample>(
  self,
  brick: Int,
  size: F64,
  reference: [A],
  candidate: [B],
) -> Bool {
  any voxel in 0..min(reference.size, candidate.size) {
    @brick_at(voxel) == brick
      and differ_by(size, reference[voxel].widened(), candidate[voxel].widened())
  }
}

proof fn zero_is_borne_out<A: Sample, B: Sample>(
  plan: Plan,
  brick: Int,
  size: F64,
  reference: [A],
  candidate: [B],
) {
  require reference.size == plan.summer.grid.voxel_count, candidate.size == reference.size
  require 0 <= brick < plan.summer.grid.brick_count, size.is_finite(), grains(size) == 0

  claim plan.bears_out(brick, size, reference, candidate)

  grid.a_brick_has_few_voxels(plan.summer.grid, brick)
  grid.a_counted_brick_has_a_voxel(plan.summer.grid, brick, reference.size)
}

proof fn infinity_is_borne_out<A: Sample, B: Sample>(
  plan: Plan,
  report: Report,
  brick: Int,
  reference: [A],
  candidate: [B],
) {
  require report.is_about(plan, reference, candidate), report.reason_for(brick) == :non_finite_count

  claim plan.bears_out(brick, F64.infinity(), reference, candidate)

  if not plan.bears_out(brick, F64.infinity(), reference, candidate) {
    prove every k in sum_count..entry_count {
      gap(plan.summer, brick, k, reference, candidate, reference.size) == 0
    } by {
      gap_is_bounded(plan.summer, brick, k, reference, candidate, reference.size, 0, 0, -1)
    }
  }
}

proof fn the_tolerance_is_borne_out<A: Sample, B: Sample>(
  plan: Plan,
  report: Report,
  brick: Int,
  reference: [A],
  candidate: [B],
) {
  require report.is_about(plan, reference, candidate), candidate.size == reference.size
  require plan.sums_exactly(report.tolerance, reference, candidate),
    compares_exactly(report.tolerance)
  require report.reason_for(brick) is not none

  claim plan.bears_out(brick, report.tolerance, reference, candidate)

  if not plan.bears_out(brick, report.tolerance, reference, candidate) {
    a_close_brick_passes(plan, report, reference, candidate, brick)
  }
}

// The voxel with the outermost value is at least that far from its value in the other volume.
proof fn a_move_is_borne_out<A: Sample, B: Sample>(
  plan: Plan,
  brick: Int,
  size: F64,
  reference: [A],
  candidate: [B],
  was: RankRange,
  now: RankRange,
) {
  spec (low, high) = (value_at(was.low), value_at(was.high))
  spec (new_low, new_high) = (value_at(now.low), value_at(now.high))

  require candidate.size == reference.size, size.is_finite()
  require plan.has_range(brick, reference, :between(low, high))
  require plan.has_range(brick, candidate, :between(new_low, new_high))
  require grains(size) <= (grains(low) - grains(new_low)).abs()
    or grains(size) <= (grains(high) - grains(new_high)).abs()

  claim plan.bears_out(brick, size, reference, candidate)
}

// If every voxel differed by less than `steps`, no code would move by more.
proof fn a_gap_is_borne_out<A: Sample, B: Sample>(
  plan: Plan,
  brick: Int,
  size: F64,
  reference: [A],
  candidate: [B],
  steps: Int,
) {
  spec point = plan.summer.fixed_point

  require reference.size == plan.summer.grid.voxel_count, candidate.size == reference.size
  require rounds_exactly(plan.tolerance, reference), rounds_exactly(plan.tolerance, candidate)
  require plan.needs_no_hashes(brick, reference), plan.needs_no_hashes(brick, candidate)
  require size.is_finite(), steps >= 0, grains(size) <= steps * point.step()
  require steps * plan.voxels_in(brick)
    < gap(plan.summer, brick, 0, reference, candidate, reference.size).abs()

  claim plan.bears_out(brick, size, reference, candidate)

  if not plan.bears_out(brick, size, reference, candidate) {
    prove every voxel in 0..reference.size {
      if plan.brick_at(voxel) == brick {
        move(plan.summer, brick, 0, reference, candidate, voxel).abs() <= steps
      }
    } by {
      (was, now) = (reference[voxel].widened(), candidate[voxel].widened())
      prove not differ_by(size, was, now)
      if was.is_finite() and now.is_finite() {
        fixed_point.near_values_have_near_codes(point, was, now, steps)
      }
    }

    gap_is_bounded(plan.summer, brick, 0, reference, candidate, reference.size, -steps, steps, -1)
  }
}

proof fn the_ends_are_borne_out<A: Sample, B: Sample>(
  a: Fingerprint,
  b: Fingerprint,
  reference: [A],
  candidate: [B],
  brick: Int,
) {
  require identical(a.plan, b.plan), a.is_of(reference), b.is_of(candidate)
  require 0 <= brick < a.tallies.size, a.plan.measures_exactly()

  spec size = a.tallies[brick].range.move_to(b.tallies[brick].range)
  claim size.is_finite(), size >= 0.0, a.plan.bears_out(brick, size, reference, candidate)

  (was, now) = (a.tallies[brick].range, b.tallies[brick].range)
  if was.is_empty() or now.is_empty() {
    zero_is_borne_out(a.plan, brick, size, reference, candidate)
  } else {
    a_range_is_exact(a, reference, brick)
    a_range_is_exact(b, candidate, brick)
    low_move = distance_between(value_at(was.low), value_at(now.low))
    high_move = distance_between(value_at(was.high), value_at(now.high))
    prove identical(size, low_move) or identical(size, high_move)
    a_move_is_borne_out(a.plan, brick, size, reference, candidate, was, now)
  }
}

proof fn the_mean_is_borne_out<A: Sample, B: Sample>(
  a: Fingerprint,
  b: Fingerprint,
  reference: [A],
  candidate: [B],
  brick: Int,
) {
  require identical(a.plan, b.plan), a.is_of(reference), b.is_of(candidate)
  require 0 <= brick < a.tallies.size, a.plan.measures_exactly()
  require rounds_exactly(a.plan.tolerance, reference), rounds_exactly(a.plan.tolerance, candidate)

  spec point = a.plan.summer.fixed_point
  spec voxels = a.plan.summer.grid.voxels_in(brick)
  spec size = mean_change(a.tallies[brick], b.tallies[brick], voxels, point)
  claim size.is_finite(), size >= 0.0, a.plan.bears_out(brick, size, reference, candidate)

  (was, now) = (a.tallies[brick], b.tallies[brick])
  wrapped = stored(0, now.entry(0) - was.entry(0)).abs()
  if tally.rules_out_hashes(was.range, point)
      and tally.rules_out_hashes(now.range, point)
      and wrapped > voxels {
    a_range_is_exact(a, reference, brick)
    a_range_is_exact(b, candidate, brick)
    entries_differ_by_the_gap(a, b, reference, candidate, brick, 0)
    prove wrapped <= gap(a.plan.summer, brick, 0, reference, candidate, reference.size).abs()
    steps = wrapped / voxels - 1
    prove identical(size, point.worth(steps))
    a_gap_is_borne_out(a.plan, brick, size, reference, candidate, steps)
  } else {
    zero_is_borne_out(a.plan, brick, size, reference, candidate)
  }
}

// The size is infinite just if a count changed, and it's at least the tolerance for a suspect.
internal spec fn Report.has_fitting_size(self, brick: Int, tolerance: F64) -> Bool {
  size = @size_for(brick)
  match @reason_for(brick) {
    none => size.is_finite() and size >= 0.0
    some(:sums | :range) => size.is_finite() and size >= tolerance
    some(:non_finite_count) => size == F64.infinity()
  }
}

internal proof fn a_size_is_borne_out<A: Sample, B: Sample>(
  a: Fingerprint,
  b: Fingerprint,
  report: Report,
  reference: [A],
  candidate: [B],
  brick: Int,
) {
  require identical(a.plan, b.plan), a.is_of(reference), b.is_of(candidate)
  require report.is_between(a, b), 0 <= brick < a.tallies.size
  require a.plan.sums_exactly(report.tolerance, reference, candidate)
  require compares_exactly(report.tolerance), a.plan.measures_exactly()

  claim a.plan.bears_out(brick, report.size_for(brick), reference, candidate)
  claim report.has_fitting_size(brick, report.tolerance)

  plan = a.plan
  a_report_is_about_its_volumes(a, b, report, reference, candidate)
  prove identical(report.findings[brick], a.finding(b, brick, report.tolerance))
  the_ends_are_borne_out(a, b, reference, candidate, brick)
  the_mean_is_borne_out(a, b, reference, candidate, brick)
  match report.reason_for(brick) {
    none => {}
    some(:sums | :range) => the_tolerance_is_borne_out(plan, report, brick, reference, candidate)
    some(:non_finite_count) => infinity_is_borne_out(plan, report, brick, reference, candidate)
  }
}
