// Turns floats into integer codes, so that they can be added up exactly.
//
// A value's code is the nearest whole number of steps. The step is a power of two, so scaling a
// value doesn't round it, and it's between 1/32 and 1/16 of the tolerance.
//
// The prover can't follow floats to the last bit. So tested claims say what the float
// operations here come to in exact arithmetic, and the rest is proved from those.

part proofs/fixed_point

import splitmix
import ./distance { is_beyond }
import ./exact { exponent_field, grains, is_rounded_down, is_within }

// From `max_steps` up, neighboring floats are at least `min_hashed_gap` steps apart. Such a value
// is only within the saved tolerance of itself, so its code can be a hash.
const max_steps = 1152921504606846976.0  // 2^60
const min_hashed_gap = 128

// The exponent of the largest power of two that an F64 can hold.
const max_exponent = 1023

// No two sums are further apart than this, since they wrap. So more slack would forgive no more.
pub const max_slack: i128 = 1 << 63

pub type Slack = i128 where 1 <= it <= max_slack

pub type FixedPoint { pub readonly steps_per_unit: F64 }
  claim not @steps_per_unit.is_nan()

// The size of a step in grains, if `steps_per_unit` is a power of two.
pub spec fn FixedPoint.step(self) -> Int {
  opaque

  claim result >= 1

  1 << (2097 - exponent_field(@steps_per_unit))
}

spec fn FixedPoint.has_exact_step(self) -> Bool {
  @steps_per_unit.is_finite() and grains(@steps_per_unit) * @step() == 1 << 2148
}

// The slack is the tolerance in steps, rounded down, plus one.
pub spec fn FixedPoint.has_exact_slack(self, tolerance: F64) -> Bool {
  tolerance >= 0.0
    and (@slack(tolerance) - 1) * @step() <= grains(tolerance)
    and (grains(tolerance) < @slack(tolerance) * @step() or @slack(tolerance) == max_slack)
}

// The tolerance that the step was chosen for is under 32 steps. Only a tiny one is under 16.
pub spec fn FixedPoint.suits(self, tolerance: F64) -> Bool {
  @has_exact_slack(tolerance)
    and @slack(tolerance) <= 32
    and (@slack(tolerance) >= 17 or tolerance <= 1e-300)
}

// What `is_hashed` means in exact arithmetic.
pub spec fn FixedPoint.needs_hash(self, value: F64) -> Bool {
  not value.is_finite() or grains(value).abs() >= (1 << 60) * @step()
}

// A value that needs no hash has the nearest whole number of steps, or the even one in a tie.
pub spec fn FixedPoint.is_code_of(self, value: F64, code: Int) -> Bool {
  if @needs_hash(value) { return code == Int.wrap(splitmix.mix(value.bits())) }
  error = 2 * (code * @step() - grains(value)).abs()
  error < @step() or (error == @step() and code % 2 == 0)
}

// Returns none if the tolerance is negative, infinite or NaN.
pub fn FixedPoint.for_tolerance(tolerance: F64) -> FixedPoint? {
  claim (result is not none) == (tolerance.is_finite() and tolerance >= 0.0)
  tested claim if result is some(point) { point.has_exact_step() and point.suits(tolerance) }

  if not (tolerance.is_finite() and tolerance >= 0.0) { return none }

  (_, exponent) = tolerance.frexp()
  shift = if tolerance == 0.0 { max_exponent } else { min(5 - exponent, max_exponent) }
  FixedPoint { steps_per_unit: F64(1).ldexp(shift) }
}

// The most by which the codes of two values can differ if they're within a tolerance, and neither
// is hashed.
pub fn FixedPoint.slack(self, tolerance: F64) -> Slack {
  require tolerance >= 0.0

  tested claim if @has_exact_step() and tolerance.is_finite() { @has_exact_slack(tolerance) }

  steps = (tolerance * @steps_per_unit).to_int(low: 0) else return max_slack

  // Rounding moves each of two values by up to half a step.
  i128(steps) + 1
}

// Every float has a code. The hash gives one to NaN and the infinities too, so the sums notice
// when one of those moves within its brick.
pub fn FixedPoint.code(self, value: F64) -> Int {
  tested claim if @has_exact_step() { @is_code_of(value, result) }
  claim never panics

  steps = value * @steps_per_unit
  if steps.abs() < max_quick_steps {
    quick_code(steps)
  } else if steps.abs() < max_steps {
    steps.round_half_even().to_int() else panic("2^60 fits in an Int")
  } else {
    Int.wrap(splitmix.mix(value.bits()))
  }
}

// Whether the value's code is a hash, and not a number of steps.
pub fn FixedPoint.is_hashed(self, value: F64) -> Bool {
  tested claim if @has_exact_step() { result == @needs_hash(value) }

  not ((value * @steps_per_unit).abs() < max_steps)  // A NaN is hashed too.
}

// Whether any hashed value is within this tolerance of another value.
pub fn FixedPoint.has_close_hashes(self, tolerance: F64) -> Bool {
  require tolerance >= 0.0

  @slack(tolerance) > min_hashed_gap and @is_hashed(F64.max_value())
}

// What `is_hashed_within` means in exact arithmetic.
pub spec fn FixedPoint.needs_hash_within(self, value: F64, tolerance: F64) -> Bool {
  not value.is_finite() or grains(value).abs() + grains(tolerance) >= (1 << 60) * @step()
}

// Whether the value is hashed, or is within the tolerance of the first ones that are.
pub fn FixedPoint.is_hashed_within(self, value: F64, tolerance: F64) -> Bool {
  spec is_tolerance = tolerance.is_finite() and tolerance >= 0.0
  tested claim if @has_exact_step() and is_tolerance and @has_close_hashes(tolerance) {
    result == @needs_hash_within(value, tolerance)
  }

  @is_hashed(value) or not is_beyond(tolerance, value.abs(), max_steps / @steps_per_unit)
}

// What a number of steps is worth, rounded down.
pub fn FixedPoint.worth(self, steps: Int) -> F64 {
  require steps >= 0

  tested claim if @has_exact_step() { is_rounded_down(result, steps * @step()) }

  // An F64 holds 53 bits, and converting more could round up.
  excess = max(0, 64 - u64(steps).leading_zeros() - 53)
  min(F64(steps >> excess << excess) / @steps_per_unit, F64.max_value())
}

// Adding this to a number under 2^51 rounds it to an integer, which the sum's low bits then hold.
const rounder = 6755399441055744.0              // 2^52 + 2^51
pub const max_quick_steps = 2251799813685248.0  // 2^51

// Rounds a *quick* value, which is under `max_quick_steps`, in a way that suits vectors.
pub inline fn quick_code(steps: F64) -> Int { Int.wrap((steps + rounder).bits() -% rounder.bits()) }

// This is what the tested claim on `code` says of one value.
pub spec fn FixedPoint.rounds(self, value: F64) -> Bool { @is_code_of(value, @code(value)) }

// An *ordinary* value is at most 2^55 tolerances in size, so it's never hashed.
pub spec fn is_ordinary(tolerance: F64, value: F64) -> Bool {
  tolerance > 1e-300 and value.is_finite() and grains(value).abs() <= (1 << 55) * grains(tolerance)
}
