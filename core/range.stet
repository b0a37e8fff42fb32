// Keeps a brick's range, which is its lowest and highest finite values.
//
// They're kept as *ranks*, which are integers in the same order as the floats. -0 and 0 share a
// rank, so a range can't depend on which of them came first.

import ./distance { distance_between, is_beyond }
import ./exact { grains, is_within }

// The bits of infinity. Every finite value has a rank that's nearer to 0.
const infinite_rank = 0x7ff0_0000_0000_0000

pub type Rank = Int where -infinite_rank <= it <= infinite_rank

// A float's rank is its bits without the sign, which is then given to the whole number.
pub inline fn rank_of(value: F64) -> Int {
  claim is_finite_rank(result) == value.is_finite()

  rank_of_bits(value.bits())
}

inline fn rank_of_bits(bits: u64) -> Int {
  signed = Int.wrap(bits)
  if signed < 0 { Int.min_value() - signed } else { signed }
}

pub fn bits_at(rank: Rank) -> u64 {
  if rank < 0 { (1 << 63) + u64(-rank) } else { u64(rank) }
}

pub fn value_at(rank: Rank) -> F64 {
  claim result.bits() == bits_at(rank), result.is_finite() == is_finite_rank(rank)

  F64.from_bits(bits_at(rank))
}

pub proof fn ranks_keep_order(rank: Rank, value: F64) {
  spec other = value_at(rank)

  claim if rank <= rank_of(value) { grains(other) <= grains(value) }
  claim if rank >= rank_of(value) { grains(other) >= grains(value) }

  if rank.abs() <= rank_of(value).abs() { exact.bits_keep_order(other, value) }
  if rank.abs() >= rank_of(value).abs() { exact.bits_keep_order(value, other) }
}

// A range as a tally keeps it. A report gives it as floats, in a `Range`.
//
// An empty range runs from infinity down to -infinity, so that any finite value replaces both ends.
pub type RankRange { pub readonly low: Rank, pub readonly high: Rank }
  claim are_ends(@low, @high)

pub RankRange is Equal

fn are_ends(low: Int, high: Int) -> Bool {
  -infinite_rank < low <= high < infinite_rank or (low == infinite_rank and high == -infinite_rank)
}

pub inline fn RankRange.empty() -> RankRange {
  RankRange { low: infinite_rank, high: -infinite_rank }
}

pub fn RankRange.is_empty(self) -> Bool { @low > @high }

// The range of one value, which is empty unless it's finite.
pub inline fn RankRange.of(value: F64) -> RankRange {
  claim result.is_empty() == not value.is_finite()

  rank = rank_of(value)
  if value.is_finite() { RankRange { low: rank, high: rank } } else { RankRange.empty() }
}

pub inline fn RankRange.joined(self, other: RankRange) -> RankRange {
  RankRange { low: min(@low, other.low), high: max(@high, other.high) }
}

pub inline fn RankRange.with_value(self, value: F64) -> RankRange { @joined(RankRange.of(value)) }

pub inline fn is_finite_rank(rank: Int) -> Bool { -infinite_rank < rank < infinite_rank }

// The lowest of `first` and the finite ranks, for claims to use.
pub spec fn lowest(first: Int, ranks: [Int]) -> Int {
  last = ranks.last() else return first
  before = lowest(first, ranks[..ranks.size - 1])
  if -infinite_rank < last < infinite_rank { min(before, last) } else { before }
}

pub spec fn highest(first: Int, ranks: [Int]) -> Int {
  last = ranks.last() else return first
  before = highest(first, ranks[..ranks.size - 1])
  if -infinite_rank < last < infinite_rank { max(before, last) } else { before }
}

// Takes in values by their ranks, in a way that suits vectors. It's quicker if `are_finite` is a
// constant true, which spares it the test.
pub inline fn RankRange.with_ranks(self, ranks: [Int], are_finite: Bool) -> RankRange {
  proved require not are_finite or every rank in ranks { is_finite_rank(rank) }

  claim result.low == lowest(@low, ranks), result.high == highest(@high, ranks)

  var low: Int = @low, high: Int = @high
  for rank in ranks {
    is_kept = are_finite or is_finite_rank(rank)
    low = min(low, if is_kept { rank } else { infinite_rank })
    high = max(high, if is_kept { rank } else { -infinite_rank })
  }

  RankRange { low, high }
}

// Whether either end moves by more than the tolerance. An empty range has no ends to compare.
pub fn RankRange.moves_beyond(self, other: RankRange, tolerance: F64) -> Bool {
  if @is_empty() or other.is_empty() { return false }
  is_beyond(tolerance, value_at(@low), value_at(other.low))
    or is_beyond(tolerance, value_at(@high), value_at(other.high))
}

// Whether each float in the range is more than the tolerance from any other. The closest two are
// the end that's nearest to 0, and the next float toward 0. It's false of an empty range.
pub fn RankRange.is_sparse(self, tolerance: F64) -> Bool {
  nearest = max(@low, -@high)
  if @is_empty() or nearest <= 0 { return false }
  is_beyond(tolerance, value_at(nearest), value_at(nearest - 1))
}

pub proof fn a_sparse_value_stands_alone(ends: RankRange, tolerance: F64, a: F64, b: F64) {
  spec nearest = max(ends.low, -ends.high)

  require ends.low <= rank_of(a) <= ends.high, nearest > 0, is_within(tolerance, a, b)
  require not is_within(tolerance, value_at(nearest), value_at(nearest - 1))

  claim identical(a, b)

  exact.gaps_only_widen(value_at(nearest - 1), value_at(nearest), a, b)
}

// The larger of the two ends' moves, rounded down, or 0 if either range is empty.
pub fn RankRange.move_to(self, other: RankRange) -> F64 {
  if @is_empty() or other.is_empty() { return 0.0 }
  max(
    distance_between(value_at(@low), value_at(other.low)),
    distance_between(value_at(@high), value_at(other.high)),
  )
}

// Returns the range whose ends have these bits, if there is one. None has an end of -0.
pub fn RankRange.from_bits(low_bits: u64, high_bits: u64) -> RankRange? {
  claim if result is some(range) {
    bits_at(range.low) == low_bits and bits_at(range.high) == high_bits
  }

  claim every range: RankRange {
    if bits_at(range.low) == low_bits and bits_at(range.high) == high_bits { result == range }
  }

  (low, high) = (rank_of_bits(low_bits), rank_of_bits(high_bits))
  if not are_ends(low, high) { return none }
  if bits_at(low) != low_bits or bits_at(high) != high_bits { return none }
  RankRange { low, high }
}
