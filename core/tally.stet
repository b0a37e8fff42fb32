// What a fingerprint keeps about one brick, and the rule that compares two of those.

import ./fixed_point { Slack }
import ./signs { Signs }

pub const sum_count = 8

// A saved count has 32 bits.
pub const max_brick_voxels = 0xffff_ffff

pub type BrickVoxels = Int where 0 <= it <= max_brick_voxels

// How many of a brick's values aren't finite.
pub data NonFinite { nans: Size = 0, positive_infinities: Size = 0, negative_infinities: Size = 0 }

pub fn NonFinite.add(edit self, value: F64) {
  @nans += Int(value.is_nan())
  @positive_infinities += Int(value == F64.infinity())
  @negative_infinities += Int(value == -F64.infinity())
}

pub fn NonFinite.total(self) -> Int { @nans + @positive_infinities + @negative_infinities }

// The sums wrap at 64 bits. That keeps them exact in any order, and the gap between two close sums
// is the same whether or not they wrapped.
pub data Tally { sums: [Int; sum_count] = [0; sum_count], non_finite: NonFinite = NonFinite {} }

pub fn Tally.add_code(edit self, code: Int, signs: Signs) {
  for k in 0..sum_count {
    @sums[k] = if (signs >> k) & 1 == 1 { @sums[k] -% code } else { @sums[k] +% code }
  }
}

// Adds the voxels that another tally of the same brick has seen.
pub fn Tally.merge(edit self, other: Tally) {
  for k in 0..sum_count { @sums[k] = @sums[k] +% other.sums[k] }
  @non_finite.nans += other.non_finite.nans
  @non_finite.positive_infinities += other.non_finite.positive_infinities
  @non_finite.negative_infinities += other.non_finite.negative_infinities
}

// Why a brick is suspect: its count of NaNs or of either infinity changed, or else one of its sums
// moved further than rounding can explain.
pub type Reason = non_finite_count | sums

// Returns none if the two tallies could come from values that are all within the tolerance.
pub fn suspicion(reference: Tally, candidate: Tally, voxels: BrickVoxels, slack: Slack) -> Reason? {
  claim (result == :non_finite_count) == (reference.non_finite != candidate.non_finite)
  claim if reference == candidate { result is none }

  if reference.non_finite != candidate.non_finite { return :non_finite_count }

  // At worst, every voxel is off by the whole slack, in the direction of its sign.
  allowance = voxels * slack
  for k in 0..sum_count {
    gap = candidate.sums[k] -% reference.sums[k]
    if gap < -allowance or gap > allowance { return :sums }
  }

  none
}
