// Over 4,096 fair tosses, a count is within 6 standard deviations of 2,048.
fn is_about_half(count: Int) -> Bool { (count - 2048).abs() <= 192 }

fn bit(signs: Signs, k: Int) -> Bool { (signs >> k) & 1 == 1 }

test "the first pattern is all plus, and the others are balanced and unrelated" {
  patterns = Patterns.new(each(0, 1, 2027))
  all = List.filled_by(4096, voxel => patterns.signs(voxel))
  expect all.all(signs => not bit(signs, 0))
  for j in 0..8 {
    for k in 0..j {
      expect is_about_half(all.count(signs => bit(signs, j) == bit(signs, k)))
    }
  }
}

test "neighboring seeds give unrelated patterns" {
  (a, b) = (Patterns.new(7), Patterns.new(8))
  differences = List.filled_by(4096, voxel => a.signs(voxel) ^ b.signs(voxel))
  for k in 1..8 {
    expect is_about_half(differences.count(signs => bit(signs, k)))
  }
}
