// Measures how far apart two finite floats are, where their plain difference would be rounded.
//
// The prover can't follow floats to the last bit, so tested claims say what these come to.

import ./exact { grains, is_rounded_down, is_within }

// Whether two values differ by more than the tolerance, with nothing rounded.
pub fn is_beyond(tolerance: F64, a: F64, b: F64) -> Bool {
  tested claim if tolerance.is_finite() and tolerance >= 0.0 and a.is_finite() and b.is_finite() {
    result == not is_within(tolerance, a, b)
  }

  (nearest, error) = subtract(a, b)
  nearest > tolerance or (nearest == tolerance and error > 0.0)
}

// How much two values differ by, rounded down.
pub fn distance_between(a: F64, b: F64) -> F64 {
  tested claim if a.is_finite() and b.is_finite() {
    is_rounded_down(result, (grains(a) - grains(b)).abs())
  }

  (nearest, error) = subtract(a, b)
  if error < 0.0 { nearest.nextafter(0.0) } else { nearest }
}

// Returns the nearest float to the distance, and just what has to be added to that. This is
// Dekker's Fast2Sum. If the distance overflows, they're infinity and -infinity.
fn subtract(a: F64, b: F64) -> (F64, F64) {
  (large, small) = if a.abs() >= b.abs() { (a, b) } else { (b, a) }
  rest = if large < 0.0 { small } else { -small }
  nearest = large.abs() + rest
  (nearest, rest - (nearest - large.abs()))
}
