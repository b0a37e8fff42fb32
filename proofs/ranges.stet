// Lemmas that lead from the values of two volumes to a brick's ranges, and the verdict on them.

part of forgiving

spec fn Plan.is_finite_in<T: Sample>(self, brick: Int, volume: [T], voxel: Int) -> Bool {
  0 <= voxel < volume.size and @brick_at(voxel) == brick and volume[voxel].widened().is_finite()
}

// One of the brick's values is this one.
spec fn Plan.has_value<T: Sample>(self, brick: Int, volume: [T], value: F64) -> Bool {
  value.is_finite() and any voxel in 0..volume.size {
    @is_finite_in(brick, volume, voxel) and grains(volume[voxel].widened()) == grains(value)
  }
}

// What a range means. An unknown one says nothing.
spec fn Plan.has_range<T: Sample>(self, brick: Int, volume: [T], range: Range) -> Bool {
  match range {
    :unknown => true
    :empty => every voxel in 0..volume.size { not @is_finite_in(brick, volume, voxel) }
    :between(low, high) => @has_value(brick, volume, low)
      and @has_value(brick, volume, high)
      and every voxel in 0..volume.size {
        if @is_finite_in(brick, volume, voxel) {
          grains(low) <= grains(volume[voxel].widened()) <= grains(high)
        }
      }
  }
}

spec fn Plan.has_rank<T: Sample>(self, brick: Int, volume: [T], rank: Int, count: Int) -> Bool {
  any voxel in 0..count {
    @is_finite_in(brick, volume, voxel) and range.rank_of(volume[voxel].widened()) == rank
  }
}

proof fn a_range_has_the_extremes<T: Sample>(plan: Plan, brick: Int, volume: [T], count: Int) {
  require 0 <= count <= volume.size, volume.size == plan.summer.grid.voxel_count
  decreases count

  spec ends = plan.summer.range_in(brick, 0, volume[..count])
  claim every voxel in 0..count {
    if plan.is_finite_in(brick, volume, voxel) {
      ends.low <= range.rank_of(volume[voxel].widened()) <= ends.high
    }
  }

  claim ends.is_empty() or plan.has_rank(brick, volume, ends.low, count)
  claim ends.is_empty() or plan.has_rank(brick, volume, ends.high, count)

  if count > 0 { a_range_has_the_extremes(plan, brick, volume, count - 1) }
}

proof fn a_range_is_exact<T: Sample>(made: Fingerprint, volume: [T], brick: Int) {
  require made.is_of(volume), 0 <= brick < made.tallies.size

  claim made.plan.has_range(brick, volume, made.range(brick))

  (plan, ends) = (made.plan, made.tallies[brick].range)
  a_range_has_the_extremes(plan, brick, volume, volume.size)
  if made.has_ranges and not ends.is_empty() {
    prove every voxel in 0..volume.size {
      value = volume[voxel].widened()
      if plan.is_finite_in(brick, volume, voxel) {
        grains(value_at(ends.low)) <= grains(value) <= grains(value_at(ends.high))
          and (range.rank_of(value) != ends.low or grains(value) == grains(value_at(ends.low)))
          and (range.rank_of(value) != ends.high or grains(value) == grains(value_at(ends.high)))
      }
    } by {
      range.ranks_keep_order(ends.low, volume[voxel].widened())
      range.ranks_keep_order(ends.high, volume[voxel].widened())
    }
  }
}

// A brick's tally shows that it has this finite value, as far as its version can.
proof fn a_finite_value_shows<T: Sample>(made: Fingerprint, volume: [T], brick: Int, voxel: Int) {
  require made.is_of(volume), 0 <= brick < made.tallies.size
  require made.plan.is_finite_in(brick, volume, voxel)

  spec ends = made.tallies[brick].range
  claim made.tallies[brick].non_finite.total() < made.plan.voxels_in(brick)
  claim ends.is_empty() or ends.low <= range.rank_of(volume[voxel].widened()) <= ends.high

  a_range_has_the_extremes(made.plan, brick, volume, volume.size)
  a_value_is_counted_once(made.plan.summer, brick, 0, volume)
}

// None of the brick's finite values is hashed.
spec fn Plan.needs_no_hashes<T: Sample>(self, brick: Int, volume: [T]) -> Bool {
  every voxel in 0..volume.size {
    if @is_finite_in(brick, volume, voxel) {
      not @summer.fixed_point.needs_hash(volume[voxel].widened())
    }
  }
}

proof fn a_range_rules_out_hashes<T: Sample>(made: Fingerprint, volume: [T], brick: Int) {
  spec point = made.plan.summer.fixed_point

  require made.is_of(volume), 0 <= brick < made.tallies.size
  require made.plan.hashes_exactly()

  spec ends = made.tallies[brick].range
  claim if made.plan.needs_no_hashes(brick, volume) {
    ends.is_empty() or tally.rules_out_hashes(ends, point)
  }

  a_range_is_exact(made, volume, brick)
}

// The brick's ranges are those of the two volumes. Unless its counts or sums come first, it's
// suspect just when an end moved.
spec fn Report.judges_range<A: Sample, B: Sample>(
  self,
  plan: Plan,
  brick: Int,
  reference: [A],
  candidate: [B],
) -> Bool {
  opaque
  found = @findings.get(brick) else return false
  (was, now) = (found.reference_range, found.candidate_range)
  has_moved = was is :between(low, high)
    and now is :between(new_low, new_high)
    and (is_beyond(@tolerance, low, new_low) or is_beyond(@tolerance, high, new_high))

  plan.has_range(brick, reference, was)
    and plan.has_range(brick, candidate, now)
    and @ranges_checked == (was is not :unknown and now is not :unknown)
    and (found.outcome is :suspect(_) or not has_moved)
    and (found.outcome != :suspect(:range) or has_moved)
}

proof fn close_values_have_close_ends<A: Sample, B: Sample>(
  plan: Plan,
  tolerance: F64,
  brick: Int,
  reference: [A],
  candidate: [B],
  was: Range,
  now: Range,
) {
  require candidate.size == reference.size, plan.is_close(tolerance, brick, reference, candidate)
  require plan.has_range(brick, reference, was), plan.has_range(brick, candidate, now)

  claim if was is :between(low, high) and now is :between(new_low, new_high) {
    is_within(tolerance, low, new_low) and is_within(tolerance, high, new_high)
  }
}

proof fn a_close_brick_keeps_its_range<A: Sample, B: Sample>(
  plan: Plan,
  report: Report,
  reference: [A],
  candidate: [B],
  brick: Int,
) {
  require report.judges_range(plan, brick, reference, candidate), candidate.size == reference.size
  require compares_exactly(report.tolerance)
  require plan.is_close(report.tolerance, brick, reference, candidate)

  claim report.reason_for(brick) != :range

  found = report.findings[brick]
  (was, now) = (found.reference_range, found.candidate_range)
  close_values_have_close_ends(plan, report.tolerance, brick, reference, candidate, was, now)
}

// The brick has finite values in this volume, and `value` is over a tolerance below them all, or
// over a tolerance above them all.
internal spec fn Plan.is_outside<T: Sample>(
  self,
  tolerance: F64,
  brick: Int,
  volume: [T],
  value: F64,
  is_above: Bool,
) -> Bool {
  value.is_finite()
    and (any voxel in 0..volume.size { @is_finite_in(brick, volume, voxel) })
    and every voxel in 0..volume.size {
      rise = grains(value) - grains(volume[voxel].widened())
      if @is_finite_in(brick, volume, voxel) {
        (if is_above { rise } else { -rise }) > grains(tolerance)
      }
    }
}

internal proof fn a_moved_end_is_marked<A: Sample, B: Sample>(
  plan: Plan,
  report: Report,
  reference: [A],
  candidate: [B],
  end: Int,
  is_above: Bool,
) {
  spec brick = plan.brick_at(end)

  require report.is_about(plan, reference, candidate), report.ranges_checked
  require compares_exactly(report.tolerance),
    0 <= end < reference.size,
    candidate.size == reference.size
  require plan.is_outside(report.tolerance, brick, reference, candidate[end].widened(), is_above)
    or plan.is_outside(report.tolerance, brick, candidate, reference[end].widened(), is_above)

  claim report.reason_for(brick) is not none

  grid.a_voxel_has_a_brick(plan.summer.grid, end)
  unfold report.judges_range(plan, brick, reference, candidate)
  found = report.findings[brick]
  if found.reference_range is :between(low, high)
      and found.candidate_range is :between(new_low, new_high) {
    prove not (is_within(report.tolerance, low, new_low)
      and is_within(report.tolerance, high, new_high))
  }
}
