import ./tally { NonFinite }

// Judges a brick of 10 voxels at a saved tolerance of 1, whose slack is 17.
fn outcome(reference: Tally, candidate: Tally) -> Outcome {
  point = FixedPoint.for_tolerance(1.0) else panic("the tolerance is valid")
  judge(reference, candidate, 10, point, 1.0, is_looser: false)
}

test "a sum may move by the allowance and no more, even where it wraps" {
  k = each(0..sum_count)
  direction = each(-1, 1)
  reference = Tally { sums: [each(0, Int.max_value(), Int.min_value()); sum_count] }
  var candidate = copy reference
  candidate.sums[k] = reference.sums[k] +% direction * 170
  expect outcome(reference, candidate) == :clear
  candidate.sums[k] = reference.sums[k] +% direction * 171
  expect outcome(reference, candidate) == :suspect(:sums)
}

test "a NaN that becomes an infinity is a change of count" {
  reference = Tally { non_finite: NonFinite { nans: 1 } }
  candidate = Tally { non_finite: NonFinite { positive_infinities: 1 } }
  expect outcome(reference, candidate) == :suspect(:non_finite_count)
}
