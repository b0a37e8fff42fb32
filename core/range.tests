fn range_of(values: [F64]) -> RankRange {
  var range = RankRange.empty()
  for value in values { range = range.with_value(value) }
  range
}

test "ranks are in the order of their values" (a: F64, b: F64) {
  if a.is_nan() or b.is_nan() { return }
  expect (rank_of(a) < rank_of(b)) == (a < b)
  expect value_at(rank_of(a)) == a
}

test "a range has the lowest and highest finite values" {
  range = range_of([2.5, F64.nan(), -5e-324, F64.infinity(), F64.max_value(), -F64.infinity()])
  expect value_at(range.low) == -5e-324 and value_at(range.high) == F64.max_value()
  expect range_of([F64.nan(), F64.infinity(), -F64.infinity()]).is_empty()
}

test "-0 counts as 0" {
  expect RankRange.of(-0.0) == RankRange.of(0.0) and value_at(RankRange.of(-0.0).low).bits() == 0
}

test "a range can be made again from the bits of its ends" (values: List<F64>) {
  range = range_of(values)
  expect RankRange.from_bits(bits_at(range.low), bits_at(range.high)) == range
}
