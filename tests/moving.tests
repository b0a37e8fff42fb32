// A feature that moves within its brick keeps the range and the plain total, so only the seeded
// sums can tell. These are README.md's examples of what they miss, and of what helps.

import ./volumes { compare, cube_plan, shape }

// A ball of ones in zeros, around (center, 7, 8).
fn ball(center: Int) -> List<F64> {
  List.filled_by(4096, index => {
    (x, y, z) = (index % 16 - center, index / 16 % 16 - 7, index / 256 - 8)
    if x * x + y * y + z * z < 20 { 1.0 } else { 0.0 }
  })
}

test "a ball that moves by one voxel can pass, but not in smaller bricks or more tightly" {
  (reference, moved) = (ball(6), ball(7))
  expect List.filled_by(4096, index => Int(reference[index] != moved[index])).sum() == 122
  expect "{compare(cube_plan(16, 0.01), reference, moved)}" == "passed"
  expect not compare(cube_plan(16, 0.01, brick: shape(8, 8, 8)), reference, moved).passed()
  expect not compare(cube_plan(16, 0.001), reference, moved).passed()
}

// Whether a point of 1000 in zeros can move from (x, y, 0) to (x + 1, y, 0) unseen.
fn is_blind(seed: u64, x: Int, y: Int) -> Bool {
  var reference = List.filled(4096, 0.0), moved = List.filled(4096, 0.0)
  reference[16 * y + x] = 1000.0
  moved[16 * y + x + 1] = 1000.0
  "{compare(cube_plan(16, 1e-6, seed), reference, moved)}" == "passed"
}

test "each seed is blind to a point's move in its own places" {
  expect is_blind(7, 3, 7) and not is_blind(2027, 3, 7)
  expect is_blind(2027, 4, 6) and not is_blind(7, 4, 6)
}
