fn span_of(values: [F64]) -> Span {
  var span = Span.empty()
  for value in values { span = span.with_value(value) }
  span
}

test "ranks are in the order of their values" (a: F64, b: F64) {
  if a.is_nan() or b.is_nan() { return }
  expect (rank_of(a) < rank_of(b)) == (a < b)
  expect value_at(rank_of(a)) == a
}

test "a span has the lowest and highest finite values" {
  span = span_of([2.5, F64.nan(), -5e-324, F64.infinity(), F64.max_value(), -F64.infinity()])
  expect value_at(span.low) == -5e-324 and value_at(span.high) == F64.max_value()
  expect span_of([F64.nan(), F64.infinity(), -F64.infinity()]).is_empty()
}

test "-0 counts as 0" {
  expect Span.of(-0.0) == Span.of(0.0) and value_at(Span.of(-0.0).low).bits() == 0
}

test "a span can be made again from the bits of its ends" (values: List<F64>) {
  span = span_of(values)
  expect Span.from_bits(bits_at(span.low), bits_at(span.high)) == span
}
