// Turns floats into integer codes, so that they can be added up exactly.
//
// A value's code is the nearest whole number of steps. The step is a power of two, so scaling a
// value doesn't round it, and it's between 1/32 and 1/16 of the tolerance.

import splitmix

// From this many steps up, neighboring floats are at least 128 steps apart, which is more than the
// tolerance. Such a value is only within the tolerance of itself, so its code can be a hash.
const max_steps = 1152921504606846976.0  // 2^60

// The exponent of the largest power of two that an F64 can hold.
const max_exponent = 1023

pub type Slack = Int where 1 <= it <= 32

pub type FixedPoint {
  pub readonly steps_per_unit: F64,
  // The most by which the codes of two values can differ if they're within the tolerance.
  pub readonly slack: Slack,
}

// Returns none if the tolerance is negative, infinite or NaN.
pub fn FixedPoint.for_tolerance(tolerance: F64) -> FixedPoint? {
  if not (tolerance.is_finite() and tolerance >= 0.0) { return none }

  (_, exponent) = tolerance.frexp()
  shift = if tolerance == 0.0 { max_exponent } else { min(5 - exponent, max_exponent) }
  steps_per_unit = F64(1).ldexp(shift)
  steps = (tolerance * steps_per_unit).to_int(0, 31) else panic("a tolerance is under 32 steps")

  // Rounding moves each of two values by up to half a step.
  FixedPoint { steps_per_unit, slack: steps + 1 }
}

// Every float has a code. The hash gives one to NaN and the infinities too, so the sums notice
// when one of those moves within its brick.
pub fn FixedPoint.code(self, value: F64) -> Int {
  steps = value * @steps_per_unit
  if steps.abs() < max_steps {
    steps.round_half_even().to_int() else panic("2^60 fits in an Int")
  } else {
    Int.wrap(splitmix.mix(value.bits()))
  }
}
