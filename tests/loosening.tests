import forgiving { BadTolerance, DifferentPlans, Fingerprint, Plan }
import random
import ./volumes {
  any_plan, any_volume, between_two_ends, cube, fails_for_sums, row, shape, without_ranges,
}

test "a shift fails for its sums, then for its range, and then passes" {
  (reference, candidate) = (cube([0.0; 64]), cube([3.0; 64]))
  for (report, symbol, tolerance) in [
    (reference.compare(candidate), "#", 1.0),
    (reference.compare_at(candidate, 1.0), "#", 1.0),
    (reference.compare_at(candidate, 2.5), "#", 2.5),
    (reference.compare_at(candidate, 2.96875), "^", 2.96875),
  ] {
    expect "{report}" == "failed in 1 of 1 brick, by at least 3"
    expect report.map_text() == "z = 0 to 3\n{symbol}\n" and report.tolerance == tolerance
  }

  loose = reference.compare_at(candidate, 3.0)
  expect "{loose}" == "passed" and loose.size() == 3.0 and loose.tolerance == 3.0
}

test "each voxel is allowed the given tolerance in saved steps, and one more" {
  (reference, candidate) = (cube(between_two_ends(0.0)), cube(between_two_ends(8.0)))
  expect fails_for_sums(reference.compare_at(candidate, 7.625), 7.625, 8.0)
  expect fails_for_sums(reference.compare_at(candidate, F64(7.6875).nextafter(0.0)), 7.625, 8.0)
  expect reference.compare_at(candidate, 7.6875).passed()
}

test "a tolerance can be far looser than the saved one" {
  (reference, candidate) = (cube(between_two_ends(0.0), 0.001), cube(between_two_ends(8.0), 0.001))
  expect fails_for_sums(reference.compare_at(candidate, 4.0), 7.7, 8.0)
  expect reference.compare_at(candidate, each(8.0, 1e13, 1e14, 1e15, F64.max_value())).passed()
}

test "a tolerance is for one comparison alone" {
  plan = Plan.new(shape(8, 1, 1), 1.0, 7, shape(4, 1, 1))
  reference = Fingerprint.of(plan, [0.0; 8])
  candidate = Fingerprint.of(plan, [2.0, 2.0, 2.0, 2.0, 5.0, 5.0, 5.0, 5.0])
  expect reference.compare_at(candidate, 1.0).map_text() == "z = 0 to 0\n##\n"

  report = reference.compare_at(candidate, 2.0)
  expect report.map_text() == "z = 0 to 0\n.#\n"
  expect "{report}" == "failed in 1 of 2 bricks, by at least 5"
  expect reference.compare_at(candidate, 5.0).passed()
  expect reference.compare(candidate).map_text() == "z = 0 to 0\n##\n"
}

test "no tolerance forgives a changed count" {
  reference = row([F64.nan(), 1.0])
  kept = reference.compare_at(row([F64.nan(), 4.0]), 3.0)
  expect kept.passed() and kept.size() == 3.0

  lost = reference.compare_at(row([3.0, 1.0]), each(1000.0, F64.max_value()))
  expect lost.suspects() is [only] and only.reason == :non_finite_count
  expect lost.size() == F64.infinity()
}

test "an old fingerprint can be compared at a looser tolerance" {
  (saved, scanned) = (without_ranges(cube([0.0; 64])), cube([3.0; 64]))
  (a, b) = each((saved, scanned), (scanned, saved), (saved, without_ranges(scanned)))
  expect "{a.compare_at(b, 3.0)}" == "passed (ranges not checked)"
  expect fails_for_sums(a.compare_at(b, 2.5), 2.5, 3.0)
}

test "a tolerance that's tighter, infinite or NaN is refused" {
  (reference, candidate) = (cube([0.0; 64]), cube([3.0; 64]))
  bad = each(0.5, -1.0, F64(1).nextafter(0.0), F64.infinity(), -F64.infinity(), F64.nan())
  expect reference.compare_at(candidate, bad) fails BadTolerance { .. }

  _ = reference.compare_at(candidate, bad) catch e {
    expect "{e}".ends_with("the saved 1, and not {bad}")
  }
}

test "different plans are reported before a bad tolerance" {
  expect cube([0.0; 64]).compare_at(cube([3.0; 64], 4.0), each(4.0, 0.5)) fails DifferentPlans {}
}

test "a tolerance of -0 is as good as 0" {
  report = without_ranges(row([1.0], 0.0)).compare_at(row([2.0], 0.0), -0.0)
  expect "{report}" == "failed in 1 of 1 brick, by at least 0 (ranges not checked)"
}

// Two fingerprints, of either version, whose bricks differ by amounts of many sizes.
fn any_pair(edit rng: random.Rng) -> (Fingerprint, Fingerprint) {
  plan = any_plan(edit rng)
  reference = any_volume(edit rng, plan)
  share = rng.float().powi(3)
  candidate = reference.map(value => {
    change = (plan.tolerance * rng.normal()).ldexp(rng.below(12))
    if rng.chance(share) { value + change } else { value }
  })

  var a = Fingerprint.of(plan, reference), b = Fingerprint.of(plan, candidate)
  if rng.chance(0.3) { a = without_ranges(a) }
  if rng.chance(0.3) { b = without_ranges(b) }
  (a, b)
}

test "giving the saved tolerance changes nothing" (seed: u32) {
  var rng = random.new(seed)
  (a, b) = any_pair(edit rng)
  (plain, given) = (a.compare(b), a.compare_at(b, a.plan.tolerance))
  expect "{given}" == "{plain}" and given.suspects() == plain.suspects()
  expect given.size() == plain.size() and given.excused_count() == 0
}

test "loosening never marks another brick" (seed: u32) {
  var rng = random.new(seed)
  (a, b) = any_pair(edit rng)
  var before = a.compare(b)
  for _ in 0..12 {
    after = a.compare_at(b, before.tolerance * (1.0 + 3.0 * rng.float()))
    marked = before.suspects().map(suspect => suspect.origin)
    expect after.suspects().all(suspect => marked.has(suspect.origin))
    before = after
  }
}
