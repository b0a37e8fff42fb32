import random

test "a difference that would round to the tolerance is taken exactly" {
  expect is_beyond(1.0, -1e-30, 1.0) and is_beyond(1.0, -1.0, 5e-324)
  expect not is_beyond(1.0, 1e-30, 1.0) and not is_beyond(1.0, 3.0, 4.0)
}

test "a difference can be too large for a float" {
  largest = F64.max_value()
  expect is_beyond(largest, -largest, largest) and is_beyond(largest, largest, -5e-324)
  expect not is_beyond(largest, largest, 0.0)
}

test "a tolerance of zero only forgives equal values" {
  expect is_beyond(0.0, 0.0, 5e-324) and not is_beyond(0.0, 0.0, -0.0)
}

test "a distance is rounded down" {
  expect distance_between(3.0, 4.03125) == 1.03125 and distance_between(-0.0, 0.0).bits() == 0
  expect distance_between(-1e-30, 1.0) == 1.0
  expect distance_between(1e-30, 1.0) == F64(1).nextafter(0.0)
  expect distance_between(-1.7e308, 1.7e308) == F64.max_value()
}

// Two finite floats of any size and sign, whose bits often overlap.
fn any_pair(edit rng: random.Rng) -> (F64, F64) {
  first = rng.between(0, 2046)
  a = if rng.chance(0.2) { 2046 } else if rng.chance(0.2) { first % 60 } else { first }
  b = if rng.chance(0.2) { rng.between(0, 2046) } else { max(0, a - rng.below(60)) }
  (with_exponent(edit rng, a), with_exponent(edit rng, b))
}

fn with_exponent(edit rng: random.Rng, field: Int) -> F64 {
  fractions = [0, 1, (u64(1) << 52) - 1, rng.next() >> 12, rng.next() >> 12]
  size = F64.from_bits((u64(field) << 52) | fractions[rng.below(fractions.size)])
  if rng.chance(0.5) { size } else { -size }
}

// The tested claims are checked at each call that these two tests make.
test "any two floats are compared exactly with the tolerances around their distance" (seed: u64) {
  var rng = random.new(seed)
  (a, b) = any_pair(edit rng)
  nearest = min((a - b).abs(), F64.max_value())
  expect is_beyond(nearest, a, b) == is_beyond(nearest, b, a)
  expect a == b or is_beyond(nearest.nextafter(0.0), a, b)
  expect nearest == F64.max_value() or not is_beyond(nearest.nextafter(F64.infinity()), a, b)
}

test "the distance between any two floats is the same either way" (seed: u64) {
  var rng = random.new(seed)
  (a, b) = any_pair(edit rng)
  expect distance_between(a, b) == distance_between(b, a)
}
