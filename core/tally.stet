// What a fingerprint keeps about one brick.

import ./fixed_point { FixedPoint }
import ./range { RankRange, value_at }
import ./signs { Signs }

pub const sum_count = 8

// A saved count has 32 bits.
pub const max_brick_voxels = 0xffff_ffff

pub type BrickVoxels = Int where 0 <= it <= max_brick_voxels

// How many of a brick's values aren't finite.
pub data NonFinite { nans: Size = 0, positive_infinities: Size = 0, negative_infinities: Size = 0 }

pub fn NonFinite.add(edit self, value: F64) {
  @nans += Int(value.is_nan())
  @positive_infinities += Int(value == F64.infinity())
  @negative_infinities += Int(value == -F64.infinity())
}

pub fn NonFinite.total(self) -> Int { @nans + @positive_infinities + @negative_infinities }

// The sums wrap at 64 bits. That keeps them exact in any order, and the gap between two close sums
// is the same whether or not they wrapped.
pub data Tally {
  sums: [Int; sum_count] = [0; sum_count],
  non_finite: NonFinite = NonFinite {},
  range: RankRange = RankRange.empty(),
}

// Claims number a tally's entries: first its sums, and then its three counts.
pub const entry_count = sum_count + 3

pub spec fn Tally.entry(self, k: Int) -> Int {
  if 0 <= k < sum_count { return @sums[k] }
  if k == sum_count { return @non_finite.nans }
  if k == sum_count + 1 { @non_finite.positive_infinities } else { @non_finite.negative_infinities }
}

// What entry k holds once `total` has been added to it from 0.
pub spec fn stored(k: Int, total: Int) -> Int {
  if k < sum_count { (total + (1 << 63)).floor_mod(1 << 64) - (1 << 63) } else { total }
}

// What a value adds to entry k.
pub spec fn share(k: Int, value: F64, code: Int, signs: Signs) -> Int {
  if 0 <= k < sum_count {
    return if (signs >> k) & 1 == 1 { -code } else { code }
  }

  if k == sum_count { return Int(value.is_nan()) }
  Int(value == if k == sum_count + 1 { F64.infinity() } else { -F64.infinity() })
}

// It makes no difference when a sum wraps.
pub proof fn stored_adds_up(k: Int, a: Int, b: Int) {
  claim stored(k, stored(k, a) + b) == stored(k, a + b)
  claim stored(k, stored(k, a) + stored(k, b)) == stored(k, a + b)
}

pub spec fn Tally.is_merger_of(self, a: Tally, b: Tally) -> Bool {
  @range == a.range.joined(b.range)
    and every k in 0..entry_count { @entry(k) == stored(k, a.entry(k) + b.entry(k)) }
}

// Adds the voxels that another tally of the same brick has seen.
pub fn Tally.merge(edit self, other: Tally) {
  claim @is_merger_of(old self, other)

  for k in 0..sum_count { @sums[k] = @sums[k] +% other.sums[k] }
  @non_finite.nans += other.non_finite.nans
  @non_finite.positive_infinities += other.non_finite.positive_infinities
  @non_finite.negative_infinities += other.non_finite.negative_infinities
  @range = @range.joined(other.range)
}

// Merges each brick's tally with the other one of that brick.
pub fn merge_each(edit tallies: [Tally], others: [Tally]) {
  require tallies.size == others.size

  claim every brick, mine in tallies { mine.is_merger_of((old tallies)[brick], others[brick]) }

  for index, edit mine in tallies { mine.merge(others[index]) }
}

// The size of the mean change in a brick whose counts agree, less up to three steps so that it's
// never too large. It's 0 unless the ranges show that the total is made of steps, and not of
// hashes.
pub fn mean_change(
  reference: Tally,
  candidate: Tally,
  voxels: BrickVoxels,
  point: FixedPoint,
) -> F64 {
  require voxels >= 1

  if not (rules_out_hashes(reference.range, point) and rules_out_hashes(candidate.range, point)) {
    return 0.0
  }

  // Wrapping can only shorten the gap, and rounding can add a step to it for each voxel.
  gap = i128(candidate.sums[0] -% reference.sums[0]).abs()
  if gap <= voxels { 0.0 } else { point.worth(Int(gap / voxels - 1)) }
}

// Whether the range shows that no finite value is hashed. An empty one shows nothing.
pub fn rules_out_hashes(values: RankRange, point: FixedPoint) -> Bool {
  not values.is_empty()
    and not point.is_hashed(value_at(values.low))
    and not point.is_hashed(value_at(values.high))
}
