// What floats are worth in exact arithmetic, for claims to use.
//
// Every finite F64 is a whole number of *grains*, where a grain is 2^-1074, the smallest of them.

pub spec fn exponent_field(value: F64) -> Int { Int(value.bits()) / (1 << 52) % 2048 }

spec fn fraction_field(value: F64) -> Int { Int(value.bits()) % (1 << 52) }

spec fn significand(value: F64) -> Int {
  fraction_field(value) + if exponent_field(value) == 0 { 0 } else { 1 << 52 }
}

// The number of grains that the last bit is worth.
spec fn spacing(value: F64) -> Int { 1 << max(exponent_field(value) - 1, 0) }

// This is meaningless unless the value is finite.
pub spec fn grains(value: F64) -> Int {
  opaque
  size = significand(value) * spacing(value)
  if value.bits() >= 1 << 63 { -size } else { size }
}

// Two values are within a tolerance if they're finite and differ by no more than it, with nothing
// rounded. An infinity is within it of itself, and so is any NaN of any other.
pub spec fn is_within(tolerance: F64, a: F64, b: F64) -> Bool {
  if not (a.is_finite() and b.is_finite()) { return identical(a, b) }
  (grains(a) - grains(b)).abs() <= grains(tolerance)
}

// The float is the largest finite one that's worth no more than `amount` grains.
pub spec fn is_rounded_down(value: F64, amount: Int) -> Bool {
  value.is_finite()
    and value >= 0.0
    and 0 <= grains(value) <= amount
    and (amount < grains(value) + spacing(value) or value == F64.max_value())
}

// These examples check the definitions above.
pub proof fn some_floats_in_grains() {
  claim grains(0.0) == 0, grains(-0.0) == 0, grains(5e-324) == 1, grains(-1.5e-323) == -3
  claim grains(F64.smallest_normal()) == 1 << 52
  claim grains(1.0) == 1 << 1074, grains(-2.5) == -5 * (1 << 1073)
}

// From 2^60 times some distance up, different floats are at least 128 times that far apart.
pub proof fn large_floats_are_far_apart(a: F64, b: F64, distance: Int) {
  require distance >= 1, grains(a).abs() >= (1 << 60) * distance
  require (grains(a) - grains(b)).abs() < 128 * distance

  claim a.bits() == b.bits()

  // A significand has 53 bits, so the last bit of each float is worth more than they differ by.
  prove 0 <= significand(a) * spacing(a) <= ((1 << 53) - 1) * spacing(a)
  prove 0 <= significand(b) * spacing(b) <= ((1 << 53) - 1) * spacing(b)
  prove spacing(a) > 128 * distance and spacing(b) > 128 * distance

  // So they can't have different exponents, or different significands.
  if exponent_field(a) < exponent_field(b) { higher_exponent_is_larger(a, b) }
  if exponent_field(b) < exponent_field(a) { higher_exponent_is_larger(b, a) }
  scaling_keeps_order(significand(a), significand(b), spacing(a))
}

// Apart from the sign, a float with larger bits is larger.
pub proof fn bits_keep_order(a: F64, b: F64) {
  require Int(a.bits()) % (1 << 63) <= Int(b.bits()) % (1 << 63)

  claim grains(a).abs() <= grains(b).abs()

  if 1 <= exponent_field(a) < exponent_field(b) { higher_exponent_is_larger(a, b) }
  scaling_keeps_order(significand(a), significand(b), spacing(a))
}

pub proof fn floats_keep_order(low: F64, high: F64) {
  require 0.0 <= low <= high

  claim 0 <= grains(low) <= grains(high)

  bits_keep_order(low, high)
}

// Floats get no closer together as they get larger. So from `from` up, no two are closer than it is
// to the float below it.
pub proof fn gaps_only_widen(below: F64, from: F64, a: F64, b: F64) {
  require Int(below.bits()) + 1 == Int(from.bits()), Int(from.bits()) <= Int(a.bits()) % (1 << 63)
  require (grains(a) - grains(b)).abs() < (grains(from) - grains(below)).abs()

  claim a.bits() == b.bits()

  prove (grains(from) - grains(below)).abs() == spacing(below) by {
    unfold grains(below)
    cases exponent_field(below) == exponent_field(from)
  }

  (size_a, size_b) = (Int(a.bits()) % (1 << 63), Int(b.bits()) % (1 << 63))
  the_next_float_is_a_spacing_away(below, a)
  if size_b <= Int(below.bits()) {
    bits_keep_order(b, below)
  } else if size_b < size_a {
    the_next_float_is_a_spacing_away(b, a)
  } else if size_a < size_b {
    the_next_float_is_a_spacing_away(a, b)
  }
}

proof fn the_next_float_is_a_spacing_away(a: F64, b: F64) {
  require Int(a.bits()) % (1 << 63) < Int(b.bits()) % (1 << 63)

  claim grains(a).abs() + spacing(a) <= grains(b).abs()

  if 1 <= exponent_field(a) < exponent_field(b) { higher_exponent_is_larger(a, b) }
  scaling_keeps_order(significand(a) + 1, significand(b), spacing(a))
}

proof fn higher_exponent_is_larger(low: F64, high: F64) {
  require 1 <= exponent_field(low) < exponent_field(high)

  claim significand(low) * spacing(low) + spacing(low) <= significand(high) * spacing(high)
}
