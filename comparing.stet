// Compares two fingerprints, and says which bricks are suspect. core/judging.stet has the rule for
// each brick.

part of forgiving

// Why a brick is suspect: the first that applies of `:non_finite_count`, `:sums` and `:range`.
pub type Reason = judging.Reason

// A brick's lowest and highest finite values. It's `:empty` if the brick has none, and `:unknown`
// in a fingerprint that was saved without ranges.
pub type Range = between(F64, F64) | empty | unknown

// A brick in which some value isn't within the tolerance. It covers `shape` voxels from `origin`.
pub data Suspect {
  origin: Point,
  shape: Shape,
  reason: Reason,
  // Some voxel of the brick differs by at least this much. It's infinite if a count changed.
  size: F64,
  reference_range: Range,
  candidate_range: Range,
}

// What a comparison found in one brick.
data Finding { outcome: Outcome, size: F64, reference_range: Range, candidate_range: Range }

// What a comparison found in every brick.
pub type Report {
  grid: Grid,
  findings: List<Finding>,
  // This is false if either fingerprint was saved without ranges.
  pub readonly ranges_checked: Bool,
  // The tolerance that the bricks were judged at.
  pub readonly tolerance: F64,
}
  claim @findings.size == @grid.brick_count, @tolerance.is_finite(), @tolerance >= 0.0

// Why the brick with this number is suspect, if it is.
internal spec fn Report.reason_for(self, brick: Int) -> Reason? {
  if 0 <= brick < @findings.size and @findings[brick].outcome is :suspect(reason) { return reason }
  none
}

internal spec fn Report.excuses(self, brick: Int) -> Bool {
  0 <= brick < @findings.size and @findings[brick].outcome is :excused
}

internal spec fn Report.size_for(self, brick: Int) -> F64 {
  if 0 <= brick < @findings.size { @findings[brick].size } else { 0.0 }
}

// Compares a new volume's fingerprint with this one, the reference, at the saved tolerance.
pub fn Fingerprint.compare(self, candidate: Fingerprint) -> Report fails DifferentPlans {
  claim fails == (@plan != candidate.plan)
  claim never panics
  claim if succeeds { identical(result.tolerance, @plan.tolerance) }
  claim if succeeds { result.is_between(self, candidate) }

  // A change in any brick's count of NaNs or of either infinity fails the comparison.
  claim if succeeds {
    every brick, mine in @tallies {
      if mine.non_finite != candidate.tallies[brick].non_finite { not result.passed() }
    }
  }

  if @plan != candidate.plan { fail DifferentPlans {} }

  @report(candidate, @plan.tolerance)
}

// A comparison was given a tolerance that's tighter than the saved one, infinite or NaN.
pub data BadTolerance { given: F64, saved: F64 }

BadTolerance is Shown {
  fn text(self) -> Text {
    "a comparison's tolerance has to be finite and at least the saved {@saved}, and not {@given}"
  }
}

internal spec fn Plan.allows(self, tolerance: F64) -> Bool {
  tolerance.is_finite() and tolerance >= @tolerance
}

// Compares at a tolerance that may be looser than the saved one. The candidate still has to be
// scanned with this fingerprint's plan.
pub fn Fingerprint.compare_at(self, candidate: Fingerprint, tolerance: F64) -> Report
    fails DifferentPlans | BadTolerance {
  claim (fails DifferentPlans) == (@plan != candidate.plan)
  claim succeeds == (@plan == candidate.plan and @plan.allows(tolerance))
  claim if fails BadTolerance { given, saved } {
    identical(given, tolerance) and identical(saved, @plan.tolerance)
  }

  claim never panics
  claim if succeeds { identical(result.tolerance, tolerance) }
  claim if succeeds { result.is_between(self, candidate) }

  // No tolerance forgives a change in a count.
  claim if succeeds {
    every brick, mine in @tallies {
      if mine.non_finite != candidate.tallies[brick].non_finite { not result.passed() }
    }
  }

  // An excused brick isn't suspect, and its sums differ.
  claim if succeeds {
    every brick, mine in @tallies {
      if result.excuses(brick) {
        result.reason_for(brick) is none and mine.sums != candidate.tallies[brick].sums
      }
    }
  }

  // However loose the tolerance, no sum moves by 2^56 steps without the report showing it.
  claim if succeeds and tolerance > @plan.tolerance {
    every brick, mine in @tallies {
      if result.reason_for(brick) is none and not result.excuses(brick) {
        every k in 0..sum_count {
          stored(k, candidate.tallies[brick].entry(k) - mine.entry(k)).abs() < 1 << 56
        }
      }
    }
  }

  if @plan != candidate.plan { fail DifferentPlans {} }
  if not tolerance.is_finite() or tolerance < @plan.tolerance {
    fail BadTolerance { given: tolerance, saved: @plan.tolerance }
  }

  @report(candidate, tolerance)
}

// The report has what was found in each brick of these two fingerprints, at its own tolerance.
internal spec fn Report.is_between(self, a: Fingerprint, b: Fingerprint) -> Bool {
  a.plan == b.plan
    and a.plan.allows(@tolerance)
    and @grid == a.plan.summer.grid
    and @ranges_checked == (a.has_ranges and b.has_ranges)
    and @findings.size == a.tallies.size
    and every brick, found in @findings { identical(found, a.finding(b, brick, @tolerance)) }
}

fn Fingerprint.report(self, candidate: Fingerprint, tolerance: F64) -> Report {
  proved require @plan == candidate.plan, @plan.allows(tolerance)

  claim identical(result.tolerance, tolerance), result.is_between(self, candidate)

  Report {
    grid: @plan.summer.grid,
    findings: List.filled_by(@tallies.size, brick => @finding(candidate, brick, tolerance)),
    ranges_checked: @has_ranges and candidate.has_ranges,
    tolerance,
  }
}

// Each brick is judged and measured by its own two tallies.
fn Fingerprint.finding(self, candidate: Fingerprint, brick: Size, tolerance: F64) -> Finding {
  proved require brick < @tallies.size, brick < candidate.tallies.size, @plan.allows(tolerance)

  // The counts and sums come first, and without ranges they're all that there is.
  spec counts_differ = @tallies[brick].non_finite != candidate.tallies[brick].non_finite
  spec sums_moved = sums_move_too_far(
    @tallies[brick],
    candidate.tallies[brick],
    @plan.summer.grid.voxels_in(brick),
    @plan.summer.fixed_point.slack(tolerance),
  )
  spec is_blind = @tallies[brick].sums != candidate.tallies[brick].sums
    and @plan.summer.grid.voxels_in(brick) * @plan.summer.fixed_point.slack(tolerance) >= 1 << 56
  claim match result.outcome {
    :suspect(:non_finite_count) => counts_differ
    :suspect(:sums) => not counts_differ and sums_moved
    :suspect(:range) => not (counts_differ or sums_moved) and @has_ranges and candidate.has_ranges
    :excused => not counts_differ and (sums_moved or is_blind) and tolerance > @plan.tolerance
    :clear => not (counts_differ or sums_moved)
  }

  (was, now) = (@tallies[brick], candidate.tallies[brick])
  voxels = @plan.summer.grid.voxels_in(brick)
  point = @plan.summer.fixed_point
  outcome = judge(was, now, voxels, point, tolerance, is_looser: tolerance > @plan.tolerance)
  measured = max(was.range.move_to(now.range), mean_change(was, now, voxels, point))
  Finding {
    outcome,
    size: size_of(outcome, measured, tolerance),
    reference_range: @range(brick),
    candidate_range: candidate.range(brick),
  }
}

// Being suspect can show that a brick's change is larger than what was measured of it.
fn size_of(outcome: Outcome, measured: F64, tolerance: F64) -> F64 {
  match outcome {
    :clear | :excused => measured
    :suspect(:sums | :range) => max(measured, tolerance)
    :suspect(:non_finite_count) => F64.infinity()
  }
}

fn Fingerprint.range(self, brick: Size) -> Range {
  proved require brick < @tallies.size

  if not @has_ranges { return :unknown }
  ends = @tallies[brick].range
  if ends.is_empty() { :empty } else { :between(value_at(ends.low), value_at(ends.high)) }
}

// The verdict. If it's false, some value certainly isn't within the tolerance. If it's true, no
// change was large enough to tell from rounding, though an excused brick may hide one.
pub fn Report.passed(self) -> Bool {
  claim result == every found in @findings { found.outcome is not :suspect(_) }
  claim result == every brick in 0..@findings.size { @reason_for(brick) is none }

  @findings.all(found => found.outcome is not :suspect(_))
}

// Some voxel differs by at least this much. It's the largest size of any brick, suspect or not, so
// on a pass it shows how near the volume came to failing.
pub fn Report.size(self) -> F64 {
  claim never panics
  claim any brick in 0..@findings.size { identical(result, @size_for(brick)) }
  claim every brick in 0..@findings.size { not (@size_for(brick) > result) }

  largest = @findings.max_by(found => found.size) else panic("every volume has a brick")
  largest.size
}

// How many bricks aren't suspect, but have sums that differ and can't be judged. Either values too
// large for the saved steps might explain them, or the allowance is 2^56 steps or more. Only a
// tolerance that's looser than the saved one excuses any.
pub fn Report.excused_count(self) -> Size {
  claim (result == 0) == every brick in 0..@findings.size { not @excuses(brick) }

  @findings.count(found => found.outcome is :excused)
}

spec fn Report.describes(self, brick: Int, suspect: Suspect) -> Bool {
  @reason_for(brick) == suspect.reason
    and identical(@findings[brick].size, suspect.size)
    and identical(@findings[brick].reference_range, suspect.reference_range)
    and identical(@findings[brick].candidate_range, suspect.candidate_range)
    and @grid.is_region_of(brick, grid.Region { origin: suspect.origin, shape: suspect.shape })
}

// Lists the suspect bricks, with x changing fastest and z slowest.
pub fn Report.suspects(self) -> List<Suspect> {
  spec marked = range_list(0, @findings.size).filter(brick => @reason_for(brick) is not none)
  claim result.size == marked.size, every i, suspect in result { @describes(marked[i], suspect) }

  var found = List<Suspect>()
  for brick, finding in @findings {
    spec done = range_list(0, brick).filter(each => @reason_for(each) is not none)

    invariant found.size == done.size, every i, suspect in found { @describes(done[i], suspect) }

    :suspect(reason) = finding.outcome else continue
    region = @grid.region(brick)
    found.push(Suspect {
      origin: region.origin,
      shape: region.shape,
      reason,
      size: finding.size,
      reference_range: finding.reference_range,
      candidate_range: finding.candidate_range,
    })
  }

  found
}

// Draws each layer of bricks that has a suspect or an excused one, with x across and y down. A
// brick is `#` if its sums moved, `!` if its count of NaNs or infinities changed, `^` if only its
// range moved, `?` if it's excused, and otherwise `.`.
pub fn Report.map_text(self) -> Text {
  claim result.is_empty() == (@passed() and @excused_count() == 0)

  var text = ""
  layer_size = @grid.bricks.x * @grid.bricks.y
  for first in 0..@findings.size by layer_size {
    layer = @findings[first..first + layer_size]
    if layer.all(found => found.outcome is :clear) { continue }

    region = @grid.region(first)
    text.add("z = {region.origin.z} to {region.origin.z + region.shape.z - 1}\n")
    for row in layer.chunks(@grid.bricks.x) {
      for found in row { text.add(symbol(found.outcome)) }
      text.add("\n")
    }
  }

  text
}

table symbol(outcome: Outcome) -> Str {
  :clear                      => "."
  :excused                    => "?"
  :suspect(:non_finite_count) => "!"
  :suspect(:sums)             => "#"
  :suspect(:range)            => "^"
}

Report is Shown {
  fn text(self) -> Text {
    // A bare "passed" means that no brick was excused, and that the ranges were compared.
    claim (result == "passed") == (@passed() and @excused_count() == 0 and @ranges_checked)

    if @passed() { return "passed{@caveats()}" }
    count = @findings.count(found => found.outcome is :suspect(_))
    bricks = @findings.size.with_noun("brick", "bricks")
    "failed in {count.with_commas()} of {bricks}, by at least {@size()}{@caveats()}"
  }
}

// The end of the line, which says what wasn't judged.
fn Report.caveats(self) -> Text {
  var caveats = List<Text>()
  excused = @excused_count()
  if excused > 0 {
    caveats.push("{excused.with_noun("brick", "bricks")} excused")
  }

  if not @ranges_checked { caveats.push("ranges not checked") }
  if caveats.is_empty() { "" } else { " ({caveats.join(", ")})" }
}
