test "sums, worked by hand" {
  var tally = Tally {}
  tally.add_code(100, 0b0000_0110)
  tally.add_code(-3, 0b1000_0100)
  expect tally.sums == [97, -103, -97, 97, 97, 97, 97, 103]
}

test "each kind of value that isn't finite has its own count" {
  var counts = NonFinite {}
  infinity = F64.infinity()
  for value in [F64.nan(), infinity, infinity, -infinity, -infinity, -infinity, F64.max_value()] {
    counts.add(value)
  }

  expect counts == NonFinite { nans: 1, positive_infinities: 2, negative_infinities: 3 }
}
