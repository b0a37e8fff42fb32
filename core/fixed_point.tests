import random

fn fixed(tolerance: F64) -> FixedPoint {
  FixedPoint.for_tolerance(tolerance) else panic("the tolerance is valid")
}

fn is_forgiven(tolerance: F64, a: F64, b: F64) -> Bool {
  point = fixed(tolerance)
  (i128(point.code(a)) - point.code(b)).abs() <= point.slack(tolerance)
}

test "codes, worked by hand" {
  point = fixed(1.0)
  expect point.steps_per_unit == 16.0 and point.slack(1.0) == 17
  expect point.code(2.0) == 32 and point.code(-0.26) == -4
  expect point.code(0.0) == 0 and point.code(-0.0) == 0

  // Halves go to the even neighbor.
  expect point.code(0.5 / 16.0) == 0 and point.code(1.5 / 16.0) == 2
}

test "a tolerance has to be finite and not negative" {
  expect FixedPoint.for_tolerance(each(-1e-9, F64.infinity(), F64.nan())) is none
}

test "any other tolerance is accepted" (tolerance: F64) {
  expect (FixedPoint.for_tolerance(tolerance.abs()) is not none) == tolerance.is_finite()
}

test "a tolerance of zero tells neighboring floats apart" {
  value = each(1e-200, 1.0, -3e300)
  expect not is_forgiven(0.0, value, value.nextafter(0.0))
  expect is_forgiven(0.0, 0.0, -0.0)
}

test "values beyond fixed point have different codes" {
  values = [1e30, 2e30, -1e30, F64.max_value(), F64.infinity(), -F64.infinity(), F64.nan(), 0.0]
  for i, a in values {
    for b in values[..i] { expect not is_forgiven(1e-6, a, b) }
  }
}

test "every NaN has the same code" {
  expect fixed(1.0).code(F64.from_bits(0xfff8_0000_0000_0123)) == fixed(1.0).code(F64.nan())
}

// This tries each power of two from far below a step to past the switch to hashes.
test "values within the tolerance have codes within the slack" (seed: u32) {
  var rng = random.new(seed)
  drawn = (1.0 + rng.float()).ldexp(rng.between(-1074, 1022))
  for tolerance in [drawn, 0.0, 5e-324, 1e-6, 1.0, F64(2).nextafter(0.0), F64.max_value()] {
    step = 1.0 / fixed(tolerance).steps_per_unit
    for power in -3..66 {
      edge = step.ldexp(power)
      for a in [edge, -edge, edge + step / 2.0, edge * (1.0 + rng.float())] {
        for b in [a + tolerance, a - tolerance, a.nextafter(0.0), a + tolerance * rng.float()] {
          if (a - b).abs() <= tolerance { expect is_forgiven(tolerance, a, b) }
        }
      }
    }
  }
}

test "the slack is hardly more than the tolerance" (seed: u32) {
  var rng = random.new(seed)
  tolerance = (1.0 + rng.float()).ldexp(rng.between(-1000, 1000))
  a = tolerance * 1000.0 * rng.normal()
  expect not is_forgiven(tolerance, a, a + 1.13 * tolerance)
}

test "the slack of a looser tolerance, worked by hand" {
  point = fixed(1.0)
  expect point.slack(2.96875) == 48 and point.slack(3.0) == 49
  expect point.slack(F64(1 << 58)) == (1 << 62) + 1
  expect point.slack(F64(1 << 59)) == max_slack and point.slack(F64.max_value()) == max_slack
  expect fixed(0.0).slack(-0.0) == 1 and fixed(0.0).slack(1e-6) == max_slack
}

// The tested claim on `slack` is checked at each of these calls.
test "a looser tolerance of any size has at least as much slack" (seed: u64) {
  var rng = random.new(seed)
  saved = if rng.chance(0.1) { 0.0 } else { F64.from_bits(rng.next() % F64.infinity().bits()) }
  point = fixed(saved)
  whole = point.worth(Int(rng.next() >> rng.between(1, 63)))
  for drawn in [whole, whole.nextafter(0.0), F64.from_bits(rng.next() % F64.infinity().bits())] {
    expect point.slack(max(drawn, saved)) >= point.slack(saved)
  }
}

// The tested claims are checked at each call that these two tests make.
test "each power of two, and the floats beside it, can be a tolerance" {
  for power in -1074..=1023 {
    edge = F64(1).ldexp(power)
    for tolerance in [edge, edge.nextafter(0.0), edge.nextafter(F64.infinity())] {
      expect fixed(tolerance).code(tolerance) <= fixed(tolerance).slack(tolerance)
    }
  }
}

test "ties and the floats around each power of two round to the nearest step" {
  point = fixed(each(0.0, 1e-300, 1e-6, 17.0, 1e300))
  for power in -2..60 {
    edge = F64(1).ldexp(power)
    for size in [
      edge,
      edge.nextafter(0.0),
      edge.nextafter(1e30),
      edge + 0.5,
      edge - 0.5,
      edge + 1.5,
    ] {
      for value in [size / point.steps_per_unit, -size / point.steps_per_unit] {
        if not value.is_finite() { continue }
        expect point.code(value) == (value * point.steps_per_unit).round_half_even().to_int()
      }
    }
  }
}

// The tested claims are only checked at some of a long test's calls, so each run here makes a few.
test "a value of any size has the nearest code, under any tolerance" (seed: u64) {
  var rng = random.new(seed)
  point = fixed(F64.from_bits(rng.next() % F64.infinity().bits()))
  tie = F64(rng.between(-1 << 40, 1 << 40)) + 0.5
  for steps in [rng.normal().ldexp(rng.between(-4, 63)), tie, tie.nextafter(0.0)] {
    value = steps / point.steps_per_unit
    scaled = value * point.steps_per_unit
    if scaled.abs() < max_steps {
      expect point.code(value) == scaled.round_half_even().to_int()
    }
  }

  _ = point.code(F64.from_bits(rng.next()))
}

test "what steps are worth, worked by hand" {
  expect fixed(1.0).worth(0) == 0.0 and fixed(1.0).worth(123) == 7.6875
  expect fixed(17.0).worth((1 << 54) + 3) == F64(1 << 54)
  expect fixed(17.0).worth(Int.max_value()) == F64(1).ldexp(63).nextafter(0.0)
  expect fixed(F64.max_value()).worth(32) == F64.max_value()
}

// The tested claims on `worth` and `is_hashed` are checked at each of these calls.
test "steps of any size are measured, and hashed from 2^60, under any tolerance" (seed: u64) {
  var rng = random.new(seed)
  drawn = F64.from_bits(rng.next() % F64.infinity().bits())
  point = fixed(if rng.chance(0.2) { [0.0, 1e-300, F64.max_value()][rng.below(3)] } else { drawn })
  steps = Int(rng.next() >> rng.between(1, 63))
  expect point.worth(steps) <= F64(steps) / point.steps_per_unit

  edge = max_steps / point.steps_per_unit
  expect point.is_hashed(edge) and not point.is_hashed(-edge.nextafter(0.0))
  _ = point.is_hashed(F64.from_bits(rng.next()))
}

// The tested claim on `is_hashed_within` is checked at each of these calls.
test "a value is hashed within a tolerance that takes it to the first hash" (seed: u64) {
  var rng = random.new(seed)
  point = fixed((1.0 + rng.float()).ldexp(rng.between(-1074, 960)))
  edge = max_steps / point.steps_per_unit
  tolerance = edge * (1.0 + rng.float()).ldexp(-rng.between(1, 53))
  sign = if rng.chance(0.5) { 1.0 } else { -1.0 }
  nearest = edge - tolerance
  expect not point.is_hashed_within(sign * nearest.nextafter(0.0), tolerance)
  expect point.is_hashed_within(sign * nearest.nextafter(edge), tolerance)
  expect point.is_hashed_within(0.0, edge)
  _ = point.is_hashed_within(sign * nearest, tolerance)
  _ = point.is_hashed_within(F64.from_bits(rng.next()), tolerance)
}
