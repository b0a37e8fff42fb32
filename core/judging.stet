// The rule that judges one brick by its two tallies.

import ./fixed_point { FixedPoint, Slack, max_slack }
import ./range { RankRange, value_at }
import ./tally { BrickVoxels, Tally, entry_count, rules_out_hashes, stored, sum_count }

// Why a brick is suspect: its count of NaNs or of either infinity changed, or else one of its sums
// moved further than rounding can explain, or else an end of its range moved beyond the tolerance.
pub type Reason = non_finite_count | sums | range

// An excused brick has sums that differ and can't be judged. It doesn't fail the comparison.
pub type Outcome = clear | excused | suspect(Reason)

// The first line that applies gives the outcome. Only a tolerance that's looser than the saved one
// excuses a brick. A fingerprint without ranges has empty ones, which never move.
//
// It's inline because a call for each brick slows a comparison by up to a tenth.
pub inline fn judge(
  was: Tally,
  now: Tally,
  voxels: BrickVoxels,
  point: FixedPoint,
  tolerance: F64,
  is_looser: Bool,
) -> Outcome {
  require tolerance >= 0.0

  claim (result == :suspect(:non_finite_count)) == (was.non_finite != now.non_finite)
  claim (result == :suspect(:non_finite_count))
    == any k in sum_count..entry_count { now.entry(k) != was.entry(k) }

  if was.non_finite != now.non_finite { return :suspect(:non_finite_count) }

  slack = point.slack(tolerance)
  if sums_move_too_far(was, now, voxels, slack) {
    // A failure has to be certain. So sums that hashes could explain need the range's support.
    is_excused = is_looser
      and may_excuse_for_hashes(was, now, voxels, point, tolerance)
      and not was.range.moves_beyond(now.range, tolerance)
    return if is_excused { :excused } else { :suspect(:sums) }
  }

  if was.range.moves_beyond(now.range, tolerance) { return :suspect(:range) }
  if is_looser and may_excuse_for_allowance(was, now, voxels, slack) { return :excused }
  :clear
}

// Whether a sum moves by more than the brick's *allowance*. That's as far as it goes if every voxel
// is off by the whole slack, in the direction of its sign.
pub fn sums_move_too_far(was: Tally, now: Tally, voxels: BrickVoxels, slack: Slack) -> Bool {
  claim if was == now { not result }
  claim result == any k in 0..sum_count {
    stored(k, now.entry(k) - was.entry(k)).abs() > voxels * slack
  }

  // No gap is over `max_slack`, so the loop can compare 64 bits, which is much faster.
  allowance = u64(min(voxels * slack, max_slack))
  for k in 0..sum_count {
    gap = u64(i128(now.sums[k] -% was.sums[k]).abs())
    if gap > allowance { return true }
  }

  false
}

// The ground for excusing sums that moved too far: a hashed value may have moved within the
// tolerance, which can change its code by any amount. Either tally alone may show that none did.
// The counts have to agree.
pub fn may_excuse_for_hashes(
  was: Tally,
  now: Tally,
  voxels: BrickVoxels,
  point: FixedPoint,
  tolerance: F64,
) -> Bool {
  require tolerance >= 0.0

  point.has_close_hashes(tolerance)
    and was.non_finite.total() < voxels
    and not (rules_out_hashes(was.range, point) and rules_out_hashes(now.range, point))
    and not rules_out_close_hashes(was.range, point, tolerance)
    and not rules_out_close_hashes(now.range, point, tolerance)
}

// The values are all more than the tolerance short of the hashed ones, or all too large to move
// within it.
pub fn rules_out_close_hashes(values: RankRange, point: FixedPoint, tolerance: F64) -> Bool {
  values.is_sparse(tolerance)
    or not (point.is_hashed_within(value_at(values.low), tolerance)
      or point.is_hashed_within(value_at(values.high), tolerance))
}

// Sums wrap, so from an allowance of this many steps, even a gross change may land inside it.
const blind_allowance = 1 << 56

// The ground for excusing sums that didn't move too far: they differ, and the allowance is too wide
// to show that that's harmless.
fn may_excuse_for_allowance(was: Tally, now: Tally, voxels: BrickVoxels, slack: Slack) -> Bool {
  voxels * slack >= blind_allowance and was.sums != now.sums
}
