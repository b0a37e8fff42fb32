// The line and the map are all that a log keeps, so they have to tell what came of every brick.

import forgiving { Fingerprint, Plan, Point, Report, Shape, Suspect }
import random
import ./volumes { cells, compare, row, shape, without_ranges }

test "a report, worked by hand" {
  plan = Plan.new(shape(5, 2, 5), 0.01, brick: shape(2, 1, 2))
  var candidate = [0.0; 50]
  candidate[12] = 1.0
  candidate[49] = F64.nan()
  report = compare(plan, [0.0; 50], candidate)

  expect "{report}" == "failed in 2 of 18 bricks, by at least Infinity"
  expect report.map_text() == "z = 0 to 1\n.#.\n...\nz = 4 to 4\n...\n..!\n"
  expect report.suspects() == [
    Suspect {
      origin: Point { x: 2, y: 0, z: 0 },
      shape: shape(2, 1, 2),
      reason: :sums,
      size: 1.0,
      reference_range: :between(0.0, 0.0),
      candidate_range: :between(0.0, 1.0),
    },
    Suspect {
      origin: Point { x: 4, y: 1, z: 4 },
      shape: shape(1, 1, 1),
      reason: :non_finite_count,
      size: F64.infinity(),
      reference_range: :between(0.0, 0.0),
      candidate_range: :empty,
    },
  ]

  same = compare(plan, candidate, candidate)
  expect "{same}" == "passed" and same.map_text() == "" and same.suspects().is_empty()
}

test "a failure's line groups the digits of both counts" {
  plan = Plan.new(shape(1200, 1, 1), 0.1, 7, shape(1, 1, 1))
  report = compare(plan, [0.0; 1200], [0.5; 1200])
  expect "{report}" == "failed in 1,200 of 1,200 bricks, by at least 0.5"
}

test "the size in a failure's line reads back as the same float" (value: F64) {
  report = compare(Plan.new(shape(1, 1, 1), 0.0), [0.0], [value])
  if value == 0.0 { return }

  line = "{report}"
  written = line.strip_prefix("failed in 1 of 1 brick, by at least ") else panic("it failed")
  expect (written.to_float() else written.to_inf_or_nan()) == report.size()
  expect report.size() == if value.is_finite() { value.abs() } else { F64.infinity() }
}

// The filler is hashed, so from 128 steps this change is excused.
const beside_a_filler: List<F64> = [0.0, 1.0, 1.0, 1e30]
const changed_beside_a_filler: List<F64> = [0.0, 500.0, 500.0, 1e30]

// Compares in bricks of 4 x 1 x 1, at about ten times the saved tolerance.
fn loosely(volume: Shape, reference: [F64], candidate: [F64]) -> Report {
  plan = Plan.new(volume, 1e-6, 7, shape(4, 1, 1))
  Fingerprint.of(plan, reference).compare_at(Fingerprint.of(plan, candidate), 1e-5)
}

test "an excused brick shows in the line and the map of a pass" {
  (reference, candidate) = (row(beside_a_filler, 1e-6), row(changed_beside_a_filler, 1e-6))
  judged = reference.compare_at(candidate, 4e-6)
  expect "{judged}" == "failed in 1 of 1 brick, by at least 0.000004"
  expect judged.map_text() == "z = 0 to 0\n#\n"

  excused = reference.compare_at(candidate, 1e-5)
  expect excused.passed() and excused.suspects().is_empty()
  expect "{excused}" == "passed (1 brick excused)" and excused.map_text() == "z = 0 to 0\n?\n"
}

test "an excused brick shows in the line and the map of a failure" {
  reference = beside_a_filler + List.filled(8, 0.0)
  candidate = changed_beside_a_filler + List.filled(4, 5.0) + List.filled(4, 0.0)
  report = loosely(shape(12, 1, 1), reference, candidate)
  expect "{report}" == "failed in 1 of 3 bricks, by at least 5 (1 brick excused)"
  expect report.map_text() == "z = 0 to 0\n?#.\n" and report.suspects().size == 1
}

test "the map draws just the layers that have an excused brick" {
  reference = List.filled_by(4004, i => beside_a_filler[i % 4])
  candidate = List.filled_by(4000, i => changed_beside_a_filler[i % 4]) + beside_a_filler
  report = loosely(shape(4, 1, 1001), reference, candidate)
  expect "{report}" == "passed (1,000 bricks excused)"
  expect report.map_text() == List.filled_by(1000, z => "z = {z} to {z}\n?\n").join("")
}

test "without ranges, the line gives both caveats in one pair of brackets" {
  reference = without_ranges(row([0.0, 1.0, 1.0, 9.0], 1e-6))
  excused = reference.compare_at(row([0.0, 1e11, 1.0, 9.0], 1e-6), 1e-5)
  expect "{excused}" == "passed (1 brick excused, ranges not checked)"

  judged = reference.compare_at(row([0.0, 1000.0, 1.0, 9.0], 1e-6), 1e-5)
  expect "{judged}" == "failed in 1 of 1 brick, by at least 0.00001 (ranges not checked)"
}

// Five bricks: one for each reason, one that a looser tolerance excuses, and one that's unchanged.
fn five_bricks() -> (Fingerprint, Fingerprint) {
  plan = Plan.new(shape(20, 1, 1), 1.0, 7, shape(4, 1, 1))
  zeros = List.filled(4, 0.0)
  reference = zeros + zeros + zeros + [0.0, 1.0, 1.0, 1e30] + zeros
  candidate = [F64.nan(), 0.0, 0.0, 0.0]
    + List.filled(4, 500.0)
    + [101.0, 0.0, 0.0, 0.0]
    + [0.0, 5000.0, 5000.0, 1e30]
    + zeros
  (Fingerprint.of(plan, reference), Fingerprint.of(plan, candidate))
}

test "every outcome shows in one line and one map" {
  (reference, candidate) = five_bricks()
  loose = reference.compare_at(candidate, 100.0)
  expect loose.map_text() == "z = 0 to 0\n!#^?.\n"
  expect "{loose}" == "failed in 3 of 5 bricks, by at least Infinity (1 brick excused)"

  saved = reference.compare(candidate)
  expect saved.map_text() == "z = 0 to 0\n!###.\n"
  expect "{saved}" == "failed in 4 of 5 bricks, by at least Infinity"
}

test "without ranges, a moved range doesn't show, and a failure's line has both caveats" {
  (reference, candidate) = five_bricks()
  report = without_ranges(reference).compare_at(candidate, 100.0)
  expect report.map_text() == "z = 0 to 0\n!#.?.\n"
  expect "{report}"
    == "failed in 2 of 5 bricks, by at least Infinity (1 brick excused, ranges not checked)"
}

// The rest is a slow model of the line and the map, and the test that compares the two.

fn brick_of(plan: Plan, index: Int) -> Int {
  (volume, brick, bricks) = (plan.shape(), plan.brick(), plan.bricks())
  (x, y, z) = (index % volume.x, index / volume.x % volume.y, index / volume.x / volume.y)
  (z / brick.z * bricks.y + y / brick.y) * bricks.x + x / brick.x
}

// What came of the only brick that changed, going by the calls that don't write text.
fn symbol_for(report: Report) -> Text {
  expect report.suspects().size + report.excused_count() <= 1
  match report.suspects().first()?.reason {
    none => if report.excused_count() == 1 { "?" } else { "." }
    some(:non_finite_count) => "!"
    some(:sums) => "#"
    some(:range) => "^"
  }
}

fn line_for(report: Report, symbols: [Text]) -> Text {
  failed = symbols.count(symbol => "!#^".contains(symbol))
  excused = symbols.count(symbol => symbol == "?")
  verdict = if failed == 0 {
    "passed"
  } else {
    "failed in {failed} of {symbols.size.with_noun("brick")}, by at least {report.size()}"
  }

  match (excused, report.ranges_checked) {
    (0, true) => verdict
    (0, false) => "{verdict} (ranges not checked)"
    (_, true) => "{verdict} ({excused.with_noun("brick")} excused)"
    (_, false) => "{verdict} ({excused.with_noun("brick")} excused, ranges not checked)"
  }
}

fn map_for(plan: Plan, symbols: [Text]) -> Text {
  var text = "", z = 0
  for layer in symbols.chunks(plan.bricks().x * plan.bricks().y) {
    next_z = min(z + plan.brick().z, plan.shape().z)
    if layer.any(symbol => symbol != ".") {
      text.add("z = {z} to {next_z - 1}\n")
      for row in layer.chunks(plan.bricks().x) { text.add(row.join("") + "\n") }
    }

    z = next_z
  }

  text
}

test "the line, the map and the count agree with each brick's own outcome" (seed: u32) {
  var rng = random.new(seed)
  volume = shape(rng.between(1, 9), rng.between(1, 3), rng.between(1, 4))
  brick = shape(rng.between(3, 5), rng.between(1, 2), rng.between(1, 2))
  plan = Plan.new(volume, [1.0, 1.0, 0.0][rng.below(3)], rng.next(), brick)
  tolerance = [plan.tolerance, 100.0, 100.0, 1e15][rng.below(4)]

  // These suit every outcome: some stay inside a range, and some move it a little or a lot.
  values = [0.0, 0.0, 150.0, 5000.0, 1e30, 1e30, F64.nan()]
  reference = List.filled_by(cells(plan.shape()), _ => values[rng.below(values.size)])
  share = rng.float().powi(2)
  candidate = reference.map(value => {
    if rng.chance(share) { values[rng.below(values.size)] } else { value }
  })

  var saved = Fingerprint.of(plan, reference)
  if rng.chance(0.3) { saved = without_ranges(saved) }
  symbols = List.filled_by(cells(plan.bricks()), number => {
    one_changed = List.filled_by(reference.size, index => {
      if brick_of(plan, index) == number { candidate[index] } else { reference[index] }
    })

    symbol_for(saved.compare_at(Fingerprint.of(plan, one_changed), tolerance))
  })

  report = saved.compare_at(Fingerprint.of(plan, candidate), tolerance)
  expect report.excused_count() == symbols.count(symbol => symbol == "?")
  expect report.passed() == symbols.all(symbol => ".?".contains(symbol))
  expect "{report}" == line_for(report, symbols)
  expect report.map_text() == map_for(plan, symbols)
}
