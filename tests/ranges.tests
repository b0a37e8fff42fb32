import codec
import forgiving { DifferentPlans, Fingerprint }
import random
import ./volumes { any_plan, any_volume, compare, cube_plan, in_one_brick, without_ranges }

fn checkerboard() -> List<F64> {
  List.filled_by(4096, i => if (i % 16 + i / 16 % 16 + i / 256) % 2 == 0 { 7.5 } else { -7.5 })
}

test "a checkerboard fails for its range" {
  report = compare(cube_plan(16), [0.0; 4096], checkerboard())
  expect "{report}" == "failed in 1 of 1 brick, by at least 7.5"
  expect report.ranges_checked and report.map_text() == "z = 0 to 15\n^\n"
  expect report.suspects() is [only] and only.reason == :range
  expect report.suspects()[0].reference_range == :between(0.0, 0.0)
  expect report.suspects()[0].candidate_range == :between(-7.5, 7.5)
}

test "an end may move by the tolerance and no more, in either direction" {
  sign = each(1.0, -1.0)
  is_swapped = each(false, true)
  cases: List<(List<F64>, List<F64>, forgiving.Reason?)> = [
    ([0.0, 1.0, 2.0, 3.0], [0.0, 1.0, 2.0, 4.0], none),
    ([0.0, 1.0, 2.0, 3.0], [0.0, 1.0, 2.0, 4.03125], :range),
    ([-5.0, -1e-30], [-5.0, 1.0], :range),
    ([-5.0, 1e-30], [-5.0, 1.0], none),
    ([F64.nan(), F64.infinity(), 3.0], [F64.nan(), F64.infinity(), 4.5], :range),
  ]

  for (first, second, reason) in cases {
    (a, b) = (first.map(value => sign * value), second.map(value => sign * value))
    report = if is_swapped { in_one_brick(b, a) } else { in_one_brick(a, b) }
    expect report.suspects().first()?.reason == reason
  }
}

test "a brick with no finite value has no range" {
  reference = [F64.nan(), F64.infinity()]
  expect in_one_brick(reference, reference).passed()

  report = in_one_brick(reference, [3.0, F64.infinity()])
  expect report.map_text() == "z = 0 to 0\n!\n"
  expect report.suspects() is [only] and only.reason == :non_finite_count
  expect report.suspects()[0].reference_range == :empty
  expect report.suspects()[0].candidate_range == :between(3.0, 3.0)
}

test "a small change inside the range still passes" {
  expect in_one_brick([-9.0, 9.0, 0.0, 0.0], [-9.0, 9.0, 3.0, 0.0]).passed()
}

// The package saved this for a cube of zeros, before it kept ranges.
fn old_zeros() -> List<u8> {
  codec.from_hex(
    "4647565301000000100000000000000010000000000000001000000000000000100000"
      + "001000000010000000000000000000f03f070000000000000000000000000000000000"
      + "0000000000000000000000000000000000000000000000000000000000000000000000"
      + "000000000000000000000000000000000000000000000000000000000000000daacf50"
  ) else panic("the text is hex")
}

test "an old fingerprint is compared without ranges, and says so" {
  reference = Fingerprint.decode(old_zeros())
  expect reference.encode() == old_zeros() and old_zeros().size == 140

  plan = each(reference.plan, cube_plan(16))
  candidate = Fingerprint.of(plan, checkerboard())
  expect candidate.has_ranges and candidate.encode().size == plan.encoded_size()
  for report in [reference.compare(candidate), candidate.compare(reference)] {
    expect "{report}" == "passed (ranges not checked)" and not report.ranges_checked
    expect report.size() == 0.0
  }

  shifted = reference.compare(Fingerprint.of(plan, [7.5; 4096]))
  expect "{shifted}" == "failed in 1 of 1 brick, by at least 1 (ranges not checked)"
  expect shifted.suspects() is [only] and only.reason == :sums
  expect shifted.suspects()[0].reference_range == :unknown
  expect shifted.suspects()[0].candidate_range == :between(7.5, 7.5)

  reseeded = Fingerprint.of(cube_plan(16, seed: 8), checkerboard())
  expect reference.compare(reseeded) fails DifferentPlans {}
}

test "without ranges on either side, the counts and sums give the same map" (seed: u32) {
  var rng = random.new(seed)
  plan = any_plan(edit rng)
  reference = any_volume(edit rng, plan)
  candidate = reference.map(value => {
    if rng.chance(0.01) { F64.nan() } else { value + 3.0 * rng.normal() * plan.tolerance }
  })

  (a, b) = (Fingerprint.of(plan, reference), Fingerprint.of(plan, candidate))
  (old_a, old_b) = (without_ranges(a), without_ranges(b))
  expected = a.compare(b).suspects().filter(suspect => suspect.reason != :range)
  for report in [old_a.compare(b), a.compare(old_b), old_a.compare(old_b)] {
    expect not report.ranges_checked
    for suspect in report.suspects() {
      expect suspect.size == if suspect.reason == :sums { plan.tolerance } else { F64.infinity() }
    }

    expect report.suspects().map(suspect => (suspect.origin, suspect.reason))
      == expected.map(suspect => (suspect.origin, suspect.reason))
  }
}
