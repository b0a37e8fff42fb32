import forgiving { Fingerprint, Plan }
import ./volumes { between_two_ends, compare, cube, cube_plan, in_one_brick, shape }

test "a size is how far an end of the range moved, on a pass too" {
  near = in_one_brick([0.0, 1.0, 2.0, 3.0], [0.0, 1.0, 2.0, 4.0])
  expect "{near}" == "passed" and near.size() == 1.0
  expect in_one_brick([0.0, 1.0, 2.0, 3.0], [0.0, 1.0, 2.0, 4.03125]).size() == 1.03125
  expect in_one_brick([-5.0, -1e-30], [-5.0, 1.0]).size() == 1.0

  zeros = in_one_brick([0.0, -0.0], [-0.0, 0.0])
  expect zeros.passed() and zeros.size() == 0.0
}

test "a shift inside the range is measured by the total" {
  report = cube(between_two_ends(0.0)).compare(cube(between_two_ends(8.0)))
  expect report.map_text() == "z = 0 to 3\n#\n" and 7.5 <= report.size() <= 8.0
  expect report.suspects() is [only] and only.reason == :sums and only.size == report.size()
  expect report.suspects()[0].reference_range == :between(-100.0, 100.0)
  expect report.suspects()[0].candidate_range == :between(-100.0, 100.0)
}

test "rounding doesn't inflate a size" {
  // A step is 1/16, so these round from 0.5 steps down to 0, and from 1.5 up to 2.
  expect in_one_brick([0.5 / 16.0], [1.5 / 16.0]).size() == 1.0 / 16.0
}

test "a size is infinite only if a count changed" {
  (nan, infinity) = (F64.nan(), F64.infinity())
  expect in_one_brick([nan, infinity], [nan, infinity]).size() == 0.0
  expect in_one_brick([nan, infinity], [3.0, infinity]).size() == infinity
  expect in_one_brick([nan, infinity], [infinity, nan]).size() == 1.0
}

test "the hashes of enormous values don't inflate a size" {
  (edge, middle) = (F64(1).ldexp(70), F64(1).ldexp(60))
  report = in_one_brick([-edge, middle, edge], [-edge, middle + 256.0, edge])
  expect report.suspects() is [only] and only.reason == :sums and 1.0 <= only.size <= 256.0

  // Here only one end of the range is enormous.
  for sign in [1.0, -1.0] {
    expect in_one_brick([0.0, sign * middle], [0.0, sign * (middle + 256.0)]).size() == 256.0
  }
}

test "beside a filler, a gross error's size is just the tolerance" {
  plan = cube_plan(16, 1e-6)
  reference = Fingerprint.of(plan, [1e30, 0.0] + List.filled(4094, 0.0))
  candidate = Fingerprint.of(plan, [1e30, 0.0] + List.filled(4094, 1000.0))
  expect "{reference.compare(candidate)}" == "failed in 1 of 1 brick, by at least 0.000001"
  expect "{reference.compare_at(candidate, 1e-5)}" == "passed (1 brick excused)"
}

test "a change that's too large for a float has the largest one as its size" {
  report = compare(Plan.new(shape(1, 1, 1), each(0.0, 1.0, 1e308), 7), [-1.7e308], [1.7e308])
  expect not report.passed() and report.size() == F64.max_value()
}

test "each suspect has its own size, and the report has the largest" {
  plan = Plan.new(shape(4, 1, 1), 1.0, 7, shape(1, 1, 1))
  report = compare(plan, [0.0; 4], [2.0, -5.0, 0.5, 3.0])
  expect report.suspects().map(suspect => suspect.size) == [2.0, 5.0, 3.0] and report.size() == 5.0
}
