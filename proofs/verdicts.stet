// Lemmas that lead from the values of two volumes to the verdict on one brick.

part of forgiving

// How much more the candidate's value adds to entry k of a brick than the reference's does.
spec fn move<A: Sample, B: Sample>(
  summer: Summer,
  brick: Int,
  k: Int,
  reference: [A],
  candidate: [B],
  voxel: Int,
) -> Int {
  if not (0 <= voxel < min(reference.size, candidate.size)) { return 0 }
  summer.share_of(brick, k, voxel, candidate[voxel].widened())
    - summer.share_of(brick, k, voxel, reference[voxel].widened())
}

// The same for the first `count` voxels together.
spec fn gap<A: Sample, B: Sample>(
  summer: Summer,
  brick: Int,
  k: Int,
  reference: [A],
  candidate: [B],
  count: Int,
) -> Int {
  if count <= 0 { return 0 }
  gap(summer, brick, k, reference, candidate, count - 1)
    + move(summer, brick, k, reference, candidate, count - 1)
}

proof fn totals_differ_by_the_gap<A: Sample, B: Sample>(
  summer: Summer,
  brick: Int,
  k: Int,
  reference: [A],
  candidate: [B],
  count: Int,
) {
  require 0 <= count <= min(reference.size, candidate.size)
  decreases count

  claim summer.total(brick, k, 0, candidate[..count])
      - summer.total(brick, k, 0, reference[..count])
    == gap(summer, brick, k, reference, candidate, count)

  if count > 0 {
    totals_differ_by_the_gap(summer, brick, k, reference, candidate, count - 1)
  }
}

// Each of the brick's voxels moves by `low` to `high`, apart from `odd`, which may be no voxel.
proof fn gap_is_bounded<A: Sample, B: Sample>(
  summer: Summer,
  brick: Int,
  k: Int,
  reference: [A],
  candidate: [B],
  count: Int,
  low: Int,
  high: Int,
  odd: Int,
) {
  require count >= 0, odd < 0 or summer.grid.brick_at(odd) == brick
  require every voxel in 0..count {
    if voxel != odd and summer.grid.brick_at(voxel) == brick {
      low <= move(summer, brick, k, reference, candidate, voxel) <= high
    }
  }

  decreases count

  spec others = summer.grid.voxels_among(brick, count) - Int(0 <= odd < count)
  spec own = if odd < count { move(summer, brick, k, reference, candidate, odd) } else { 0 }
  claim low * others <= gap(summer, brick, k, reference, candidate, count) - own <= high * others

  if count > 0 {
    gap_is_bounded(summer, brick, k, reference, candidate, count - 1, low, high, odd)
  }
}

// These are the two volumes' fingerprints under one plan, and the report that compares them.
internal spec fn Report.is_about<A: Sample, B: Sample>(
  self,
  plan: Plan,
  reference: [A],
  candidate: [B],
) -> Bool {
  opaque
  layout = plan.summer.grid
  @grid == layout
    and reference.size == layout.voxel_count
    and candidate.size == layout.voxel_count
    and (every brick in 0..layout.brick_count { @judges_range(plan, brick, reference, candidate) })
    and (every brick in 0..layout.brick_count { @judges_hashes(plan, brick, reference, candidate) })
    and every brick in 0..layout.brick_count { @judges(plan, brick, reference, candidate) }
}

// None of the brick's sums moves by more than its allowance.
spec fn Plan.sums_agree<A: Sample, B: Sample>(
  self,
  tolerance: F64,
  brick: Int,
  reference: [A],
  candidate: [B],
) -> Bool {
  voxels = @summer.grid.voxels_among(brick, reference.size)
  allowance = voxels * @summer.fixed_point.slack(tolerance)
  every k in 0..sum_count {
    stored(k, gap(@summer, brick, k, reference, candidate, reference.size)).abs() <= allowance
  }
}

// The brick's reason follows from the gaps between the two volumes.
spec fn Report.judges<A: Sample, B: Sample>(
  self,
  plan: Plan,
  brick: Int,
  reference: [A],
  candidate: [B],
) -> Bool {
  counts_agree = every k in sum_count..entry_count {
    gap(plan.summer, brick, k, reference, candidate, reference.size) == 0
  }

  sums_agree = plan.sums_agree(@tolerance, brick, reference, candidate)
  match @reason_for(brick) {
    some(:non_finite_count) => not counts_agree
    some(:sums) => counts_agree and not sums_agree
    some(:range) => counts_agree and sums_agree
    none => counts_agree and (sums_agree or (@excuses(brick) and @tolerance > plan.tolerance))
  }
}

proof fn entries_differ_by_the_gap<A: Sample, B: Sample>(
  a: Fingerprint,
  b: Fingerprint,
  reference: [A],
  candidate: [B],
  brick: Int,
  k: Int,
) {
  require identical(a.plan, b.plan), a.is_of(reference), b.is_of(candidate)
  require 0 <= brick < a.tallies.size, 0 <= k < entry_count

  claim stored(k, b.tallies[brick].entry(k) - a.tallies[brick].entry(k))
    == stored(k, gap(a.plan.summer, brick, k, reference, candidate, reference.size))

  totals_differ_by_the_gap(a.plan.summer, brick, k, reference, candidate, reference.size)
}

proof fn unsuspected_sums_agree<A: Sample, B: Sample>(
  a: Fingerprint,
  b: Fingerprint,
  tolerance: F64,
  reference: [A],
  candidate: [B],
  brick: Int,
) {
  require identical(a.plan, b.plan), a.is_of(reference), b.is_of(candidate)
  require a.plan.allows(tolerance), 0 <= brick < a.tallies.size

  spec voxels = a.plan.summer.grid.voxels_in(brick)
  spec slack = a.plan.summer.fixed_point.slack(tolerance)
  claim if not sums_move_too_far(a.tallies[brick], b.tallies[brick], voxels, slack) {
    a.plan.sums_agree(tolerance, brick, reference, candidate)
  }

  prove every k in 0..sum_count {
    stored(k, b.tallies[brick].entry(k) - a.tallies[brick].entry(k))
      == stored(k, gap(a.plan.summer, brick, k, reference, candidate, reference.size))
  } by {
    entries_differ_by_the_gap(a, b, reference, candidate, brick, k)
  }
}

internal proof fn a_report_is_about_its_volumes<A: Sample, B: Sample>(
  a: Fingerprint,
  b: Fingerprint,
  report: Report,
  reference: [A],
  candidate: [B],
) {
  require identical(a.plan, b.plan), a.is_of(reference), b.is_of(candidate)
  require report.is_between(a, b)

  claim report.is_about(a.plan, reference, candidate)

  prove every brick in 0..a.tallies.size {
    report.judges_range(a.plan, brick, reference, candidate)
  } by {
    a_range_is_exact(a, reference, brick)
    a_range_is_exact(b, candidate, brick)
    prove identical(report.findings[brick], a.finding(b, brick, report.tolerance))
  }

  prove every brick in 0..a.tallies.size {
    report.judges_hashes(a.plan, brick, reference, candidate)
  } by {
    a_report_judges_hashes(a, b, report, reference, candidate, brick)
  }

  summer = a.plan.summer
  prove every brick in 0..a.tallies.size { report.judges(a.plan, brick, reference, candidate) } by {
    prove every k in 0..entry_count {
      stored(k, b.tallies[brick].entry(k) - a.tallies[brick].entry(k))
        == stored(k, gap(summer, brick, k, reference, candidate, reference.size))
    } by {
      entries_differ_by_the_gap(a, b, reference, candidate, brick, k)
    }
  }
}

// Each of the brick's values is within the tolerance of the reference's.
spec fn Plan.is_close<A: Sample, B: Sample>(
  self,
  tolerance: F64,
  brick: Int,
  reference: [A],
  candidate: [B],
) -> Bool {
  every voxel in 0..min(reference.size, candidate.size) {
    if @brick_at(voxel) == brick {
      is_within(tolerance, reference[voxel].widened(), candidate[voxel].widened())
    }
  }
}

proof fn a_close_voxel_moves_little<A: Sample, B: Sample>(
  plan: Plan,
  tolerance: F64,
  brick: Int,
  k: Int,
  reference: [A],
  candidate: [B],
  voxel: Int,
) {
  require plan.sums_exactly(tolerance, reference, candidate)
  require 0 <= voxel < min(reference.size, candidate.size), 0 <= k < entry_count
  require is_within(tolerance, reference[voxel].widened(), candidate[voxel].widened())
  require plan.brick_at(voxel) == brick
  require k >= sum_count
    or tolerance == plan.tolerance
    or plan.keeps_together(tolerance, brick, reference, candidate)

  claim move(plan.summer, brick, k, reference, candidate, voxel).abs()
    <= if k < sum_count { plan.summer.fixed_point.slack(tolerance) } else { 0 }

  point = plan.summer.fixed_point
  if tolerance == plan.tolerance {
    exact.floats_keep_order(tolerance, plan.tolerance)
    scaling_keeps_order(point.slack(plan.tolerance), 32, point.step())
  }

  (a, b) = (reference[voxel].widened(), candidate[voxel].widened())
  if k < sum_count {
    fixed_point.close_values_have_close_codes(point, tolerance, a, b)
  }
}

internal proof fn a_close_brick_passes<A: Sample, B: Sample>(
  plan: Plan,
  report: Report,
  reference: [A],
  candidate: [B],
  brick: Int,
) {
  require report.is_about(plan, reference, candidate), candidate.size == reference.size
  require plan.sums_exactly(report.tolerance, reference, candidate)
  require compares_exactly(report.tolerance)
  require plan.is_close(report.tolerance, brick, reference, candidate)

  claim report.reason_for(brick) is none

  (summer, size) = (plan.summer, reference.size)
  if 0 <= brick < summer.grid.brick_count {
    unfold report.judges_hashes(plan, brick, reference, candidate)
    allowance = summer.grid.voxels_among(brick, size) * summer.fixed_point.slack(report.tolerance)

    // Sums that aren't the reason may have been excused, and then they can have moved.
    first = if report.reason_for(brick) == :sums { 0 } else { sum_count }
    prove every k in first..entry_count {
      gap(summer, brick, k, reference, candidate, size).abs()
        <= if k < sum_count { allowance } else { 0 }
    } by {
      most = if k < sum_count { summer.fixed_point.slack(report.tolerance) } else { 0 }
      prove every voxel in 0..size {
        if plan.brick_at(voxel) == brick {
          move(summer, brick, k, reference, candidate, voxel).abs() <= most
        }
      } by {
        a_close_voxel_moves_little(plan, report.tolerance, brick, k, reference, candidate, voxel)
      }

      gap_is_bounded(summer, brick, k, reference, candidate, size, -most, most, -1)
    }

    prove report.judges(plan, brick, reference, candidate)
    a_close_brick_keeps_its_range(plan, report, reference, candidate, brick)
  }
}

// How many of the brick's first values are identical to `kind`. All NaNs are identical.
internal spec fn Plan.count_in<T: Sample>(
  self,
  brick: Int,
  volume: [T],
  kind: F64,
  count: Int,
) -> Int {
  if not (0 < count <= volume.size) { return 0 }
  is_one = @brick_at(count - 1) == brick and identical(volume[count - 1].widened(), kind)
  @count_in(brick, volume, kind, count - 1) + Int(is_one)
}

spec fn entry_for(kind: F64) -> Int {
  sum_count + if kind.is_nan() { 0 } else if kind > 0.0 { 1 } else { 2 }
}

proof fn counts_differ_by_the_gap<A: Sample, B: Sample>(
  plan: Plan,
  brick: Int,
  kind: F64,
  reference: [A],
  candidate: [B],
  count: Int,
) {
  require not kind.is_finite(),
    0 <= count <= min(reference.size, candidate.size),
    count <= plan.summer.grid.voxel_count
  decreases count

  claim plan.count_in(brick, candidate, kind, count) - plan.count_in(brick, reference, kind, count)
    == gap(plan.summer, brick, entry_for(kind), reference, candidate, count)

  if count > 0 {
    counts_differ_by_the_gap(plan, brick, kind, reference, candidate, count - 1)
  }
}

internal proof fn a_changed_count_is_marked<A: Sample, B: Sample>(
  plan: Plan,
  report: Report,
  reference: [A],
  candidate: [B],
  brick: Int,
  kind: F64,
) {
  require report.is_about(plan, reference, candidate),
    not kind.is_finite(),
    0 <= brick < plan.bricks().cells()
  require plan.count_in(brick, reference, kind, reference.size)
    != plan.count_in(brick, candidate, kind, candidate.size)

  claim report.reason_for(brick) == :non_finite_count

  counts_differ_by_the_gap(plan, brick, kind, reference, candidate, reference.size)
}

// A value rises by 1.13 tolerances or more, but by at most 2^58 saved ones shared among `voxels`.
internal spec fn Plan.is_shift(self, tolerance: F64, low: F64, high: F64, voxels: Int) -> Bool {
  shift = grains(high) - grains(low)
  is_ordinary(@tolerance, low)
    and is_ordinary(@tolerance, high)
    and 100 * shift >= 113 * grains(tolerance)
    and voxels * shift <= (1 << 58) * grains(@tolerance)
}

internal proof fn a_shifted_brick_is_marked<A: Sample, B: Sample>(
  plan: Plan,
  report: Report,
  reference: [A],
  candidate: [B],
  brick: Int,
  is_upward: Bool,
) {
  require report.is_about(plan, reference, candidate),
    candidate.size == reference.size,
    0 <= brick < plan.bricks().cells()
  require plan.sums_exactly(report.tolerance, reference, candidate), report.ranges_checked
  require every voxel in 0..reference.size {
    (was, now) = (reference[voxel].widened(), candidate[voxel].widened())
    (low, high) = if is_upward { (was, now) } else { (now, was) }
    if plan.brick_at(voxel) == brick {
      plan.is_shift(report.tolerance, low, high, plan.voxels_in(brick))
    }
  }

  claim report.reason_for(brick) is some(:non_finite_count | :sums)

  (summer, size, voxels) = (plan.summer, reference.size, plan.voxels_in(brick))
  grid.a_brick_has_few_voxels(summer.grid, brick)
  allowance = voxels * summer.fixed_point.slack(report.tolerance)
  (least, most) = (summer.fixed_point.slack(report.tolerance) + 1, (1 << 63) / voxels + 1)
  (from, to) = if is_upward { (least, most) } else { (-most, -least) }
  prove every voxel in 0..size {
    if plan.brick_at(voxel) == brick {
      from <= move(summer, brick, 0, reference, candidate, voxel) <= to
        and allowance < (1 << 63) - (1 << 58)
    }
  } by {
    (was, now) = (reference[voxel].widened(), candidate[voxel].widened())
    (low, high) = if is_upward { (was, now) } else { (now, was) }
    fixed_point.a_shift_is_beyond_the_slack(
      summer.fixed_point, plan.tolerance, report.tolerance, low, high, voxels,
    )
  }

  gap_is_bounded(summer, brick, 0, reference, candidate, size, from, to, -1)
  grid.a_counted_brick_has_a_voxel(summer.grid, brick, size)
  prove stored(0, gap(summer, brick, 0, reference, candidate, size)).abs() > allowance
  ordinary_sums_are_believed(plan, report, reference, candidate, brick)
  prove report.judges(plan, brick, reference, candidate)
}

// A value moves by 2.2 tolerances or more for each of `voxels`.
internal spec fn Plan.is_jump(self, tolerance: F64, was: F64, now: F64, voxels: Int) -> Bool {
  is_ordinary(@tolerance, was)
    and is_ordinary(@tolerance, now)
    and 10 * (grains(now) - grains(was)).abs() >= 22 * voxels * grains(tolerance)
}

internal proof fn a_jump_is_marked<A: Sample, B: Sample>(
  plan: Plan,
  report: Report,
  reference: [A],
  candidate: [B],
  changed: Int,
) {
  spec brick = plan.brick_at(changed)

  require report.is_about(plan, reference, candidate),
    candidate.size == reference.size,
    0 <= changed < reference.size
  require plan.sums_exactly(report.tolerance, reference, candidate), report.ranges_checked
  require report.tolerance == plan.tolerance or plan.are_ordinary(brick, reference, candidate)
  require plan.is_jump(
    report.tolerance,
    reference[changed].widened(),
    candidate[changed].widened(),
    plan.voxels_in(brick),
  )
  require every voxel in 0..reference.size {
    if voxel != changed and plan.brick_at(voxel) == brick {
      is_within(report.tolerance, reference[voxel].widened(), candidate[voxel].widened())
    }
  }

  claim report.reason_for(brick) is some(:non_finite_count | :sums)

  (summer, size, voxels) = (plan.summer, reference.size, plan.voxels_in(brick))
  slack = summer.fixed_point.slack(report.tolerance)
  grid.a_voxel_has_a_brick(summer.grid, changed)
  ordinary_sums_are_believed(plan, report, reference, candidate, brick)
  prove every voxel in 0..size {
    if voxel != changed and plan.brick_at(voxel) == brick {
      move(summer, brick, 0, reference, candidate, voxel).abs() <= slack
    }
  } by {
    a_close_voxel_moves_little(plan, report.tolerance, brick, 0, reference, candidate, voxel)
  }

  gap_is_bounded(summer, brick, 0, reference, candidate, size, -slack, slack, changed)
  (was, now) = (reference[changed].widened(), candidate[changed].widened())
  fixed_point.a_jump_is_beyond_the_allowance(
    summer.fixed_point, plan.tolerance, report.tolerance, was, now, voxels,
  )
  prove voxels * slack <= 1 << 61
}
