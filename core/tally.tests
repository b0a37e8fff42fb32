test "sums, worked by hand" {
  var tally = Tally {}
  tally.add_code(100, 0b0000_0110)
  tally.add_code(-3, 0b1000_0100)
  expect tally.sums == [97, -103, -97, 97, 97, 97, 97, 103]
}

test "each kind of value that isn't finite has its own count" {
  var counts = NonFinite {}
  infinity = F64.infinity()
  for value in [F64.nan(), infinity, infinity, -infinity, -infinity, -infinity, F64.max_value()] {
    counts.add(value)
  }

  expect counts == NonFinite { nans: 1, positive_infinities: 2, negative_infinities: 3 }
}

test "a sum may move by the allowance and no more, even where it wraps" {
  k = each(0..sum_count)
  direction = each(-1, 1)
  reference = Tally { sums: [each(0, Int.max_value(), Int.min_value()); sum_count] }
  var candidate = copy reference
  candidate.sums[k] = reference.sums[k] +% direction * 170
  expect suspicion(reference, candidate, 10, 17) is none
  candidate.sums[k] = reference.sums[k] +% direction * 171
  expect suspicion(reference, candidate, 10, 17) == :sums
}

test "a NaN that becomes an infinity is a change of count" {
  reference = Tally { non_finite: NonFinite { nans: 1 } }
  candidate = Tally { non_finite: NonFinite { positive_infinities: 1 } }
  expect suspicion(reference, candidate, 10, 17) == :non_finite_count
}
