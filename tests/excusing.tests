// A looser tolerance can reach from a hashed value to its neighbors, whose codes are far apart. A
// far looser one allows the sums so much that they could miss any change.

import forgiving { Fingerprint, Plan }
import ./volumes { cube_plan, fails_for_sums, row, shape, without_ranges }

// With a saved tolerance of 1, this is the first hashed value. Its neighbors are 8 below it and 16
// above.
const first_hash = 72057594037927936.0  // 2^56

test "a hashed value that moves within the tolerance passes, in any version" {
  sign = each(1.0, -1.0)
  (was, now, tolerance) = each(
    (first_hash - 8.0, first_hash, 8.0),
    (first_hash, first_hash + 16.0, 16.0),
    (2.0 * first_hash - 16.0, 2.0 * first_hash, 16.0),
    (0.0, first_hash, first_hash),
  )

  (a, b) = (row([sign * was]), row([sign * now]))
  for reference in [a, without_ranges(a)] {
    for candidate in [b, without_ranges(b)] {
      report = reference.compare_at(candidate, tolerance)
      expect report.passed() and report.size() <= tolerance and report.excused_count() == 1
      expect candidate.compare_at(reference, tolerance).passed()
    }
  }
}

test "a saved tolerance of 0 can be loosened" {
  reference = row([0.0, 1.0, 2.0], 0.0)
  expect reference.compare_at(row([1e-9, 1.0 + 1e-9, 2.0], 0.0), 1e-6).passed()
  expect reference.compare_at(row([0.0, 1.0, 2.1], 0.0), 1e-6).map_text() == "z = 0 to 0\n^\n"
}

test "sums are always believed under 128 steps" {
  (a, b) = (row([-1e30, 0.0, 1e30]), row([-1e30, 500.0, 1e30]))
  (reference, candidate) = each((a, b), (without_ranges(a), without_ranges(b)))
  believed = reference.compare_at(candidate, F64(8).nextafter(0.0))
  expect fails_for_sums(believed, 7.9, 8.0) and believed.excused_count() == 0

  excused = reference.compare_at(candidate, 8.0)
  expect excused.passed() and excused.excused_count() == 1
  expect reference.compare_at(reference, 8.0).excused_count() == 0
}

test "sums are believed if one range is too small to reach a hash" {
  top = each(1000.0, first_hash - 112.0)
  (saved, scanned) = (without_ranges(row([-top, 0.0, top])), row([-top, 500.0, top]))
  expect fails_for_sums(saved.compare_at(scanned, 111.0), 111.0, 111.0)
  expect fails_for_sums(scanned.compare_at(saved, 111.0), 111.0, 111.0)
}

test "sums are believed if neither range has a hash" {
  top = first_hash - 8.0
  report = row([-top, 0.0, top]).compare_at(row([-top, 500.0, top]), 100.0)
  expect fails_for_sums(report, 100.0, 500.0)
}

test "sums are believed if one range's values are too large to move within the tolerance" {
  sign = each(1.0, -1.0)
  (near, far) = (sign * 2.0 * first_hash, sign * 1e30)
  (a, swapped) = (row([near, far]), row([far, near]))
  reference = each(a, without_ranges(a))
  expect fails_for_sums(reference.compare_at(swapped, 15.5), 15.5, 15.5)
  expect fails_for_sums(swapped.compare_at(reference, 15.5), 15.5, 15.5)
}

test "sums are believed if no value is finite" {
  (nan, infinity) = (F64.nan(), F64.infinity())
  (a, b) = (without_ranges(row([nan, infinity])), without_ranges(row([infinity, nan])))
  expect fails_for_sums(a.compare_at(b, 100.0), 100.0, 100.0)
}

test "a brick with hashes still fails for its count, and for its sums if its range moved too" {
  reference = row([0.0, 1e30])
  expect reference.compare_at(row([F64.nan(), 1e30]), 100.0).map_text() == "z = 0 to 0\n!\n"
  expect fails_for_sums(reference.compare_at(row([500.0, 1e30]), 100.0), 500.0, 500.0)
}

test "sums are believed if the step is so large that nothing is hashed" {
  (a, b) = (without_ranges(row([0.0], 1e300)), without_ranges(row([1e308], 1e300)))
  expect fails_for_sums(a.compare_at(b, 1e305), 1e305, 1e305)
}

test "with a saved tolerance of 0, a change inside the range is excused" {
  reference = row([0.0, 1.0, 9.0], 0.0)
  expect "{reference.compare_at(row([0.0, 8.0, 9.0], 0.0), 1e-6)}" == "passed (1 brick excused)"

  same = reference.compare_at(reference, 1e-6)
  expect "{same}" == "passed" and same.map_text() == ""

  wider = reference.compare_at(row([0.0, 8.0, 10.0], 0.0), 1e-6)
  expect "{wider}" == "failed in 1 of 1 brick, by at least 1"
  expect wider.map_text() == "z = 0 to 0\n^\n" and wider.excused_count() == 0
}

test "a reversed ramp is excused or fails, however tiny the saved tolerance is" {
  saved = each(0.0, 1e-300, 1e-20, 1e-18, 1e-15)
  plan = cube_plan(16, saved)
  ramp = List.filled_by(4096, i => F64(i) / 4096.0)
  report = Fingerprint.of(plan, ramp).compare_at(Fingerprint.of(plan, ramp.reversed()), 1e-6)
  if saved < 1e-15 {
    expect "{report}" == "passed (1 brick excused)"
  } else {
    expect "{report}" == "failed in 1 of 1 brick, by at least 0.000001"
  }
}

test "sums that differ are excused from an allowance of 2^56 steps" {
  // A step is 1/16, so each of the four voxels is allowed 16 times the tolerance, plus one.
  (reference, candidate) = (row([0.0, 1.0, 1.0, 9.0]), row([0.0, 8.0, 8.0, 9.0]))
  limit = F64(1 << 50)
  expect "{reference.compare_at(candidate, each(limit / 2.0, limit.nextafter(0.0)))}" == "passed"
  expect "{reference.compare_at(candidate, limit)}" == "passed (1 brick excused)"
}

test "the limit of 2^56 steps is on each brick's own allowance" {
  // The bricks have 16 voxels and 15, so the first one's allowance is 2^56 exactly.
  plan = Plan.new(shape(31, 1, 1), 1.0, 7, shape(16, 1, 1))
  (reference, candidate) = (Fingerprint.of(plan, [0.0; 31]), Fingerprint.of(plan, [1.0; 31]))
  tolerance = F64((1 << 52) - 1) / 16.0
  expect reference.compare_at(candidate, tolerance).map_text() == "z = 0 to 0\n?.\n"
  expect reference.compare_at(candidate, tolerance.nextafter(0.0)).map_text() == ""
}

test "an excused brick still has a size" {
  (reference, candidate) = (row([0.0, 1.0, 1.0, 1e30]), row([60.0, 5000.0, 5000.0, 1e30]))
  excused = reference.compare_at(candidate, 60.0)
  expect "{excused}" == "passed (1 brick excused)" and excused.size() == 60.0

  judged = reference.compare_at(candidate, 59.0)
  expect "{judged}" == "failed in 1 of 1 brick, by at least 60"
  expect judged.map_text() == "z = 0 to 0\n#\n"
}

test "an allowance of 2^56 steps excuses one step, but not equal sums or a changed count" {
  (reference, tolerance) = (row([0.0, 1.0, 1.0, 9.0]), F64(1 << 50))

  // A step is 1/16, so 9.03 rounds to the same one as 9, and 9.04 to the next.
  expect "{reference.compare_at(row([0.0, 1.0, 1.0, 9.03]), tolerance)}" == "passed"
  expect "{reference.compare_at(row([0.0, 1.0, 1.0, 9.04]), tolerance)}"
    == "passed (1 brick excused)"

  counted = reference.compare_at(row([0.0, 1.0, F64.nan(), 9.0]), tolerance)
  expect counted.map_text() == "z = 0 to 0\n!\n" and counted.excused_count() == 0
}

test "a NaN that moves among ordinary values isn't excused" {
  report = row([F64.nan(), 0.0, 1.0, 2.0]).compare_at(row([0.0, F64.nan(), 1.0, 2.0]), 100.0)
  expect "{report}" == "failed in 1 of 1 brick, by at least 100"
  expect report.map_text() == "z = 0 to 0\n#\n"
}
