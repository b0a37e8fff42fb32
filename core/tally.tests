test "each kind of value that isn't finite has its own count" {
  var counts = NonFinite {}
  infinity = F64.infinity()
  for value in [F64.nan(), infinity, infinity, -infinity, -infinity, -infinity, F64.max_value()] {
    counts.add(value)
  }

  expect counts == NonFinite { nans: 1, positive_infinities: 2, negative_infinities: 3 }
}
