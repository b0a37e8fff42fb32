// Compares two fingerprints, and says which bricks are suspect.

part of forgiving

// Why a brick is suspect: `:non_finite_count` or `:sums`.
pub type Reason = tally.Reason

// A brick in which some value isn't within the tolerance. It spans `shape` voxels from `origin`.
pub data Suspect { origin: Point, shape: Shape, reason: Reason }

// The outcome of a comparison.
pub type Report { grid: Grid, reasons: List<Reason?> }
  claim @reasons.size == @grid.brick_count

// Why the brick with this number is suspect, if it is.
internal spec fn Report.reason_for(self, brick: Int) -> Reason? {
  if 0 <= brick < @reasons.size { @reasons[brick] } else { none }
}

// Compares a new volume's fingerprint with this one, which is the reference.
pub fn Fingerprint.compare(self, candidate: Fingerprint) -> Report fails DifferentPlans {
  claim fails == (@plan != candidate.plan)
  claim never panics
  claim if succeeds { result.grid == @plan.summer.grid }

  // Each brick is judged by its own two tallies, with an allowance for all of its voxels.
  claim if succeeds {
    result.reasons.size == @tallies.size and every brick, reason in result.reasons {
      reason == suspicion(
        @tallies[brick],
        candidate.tallies[brick],
        @plan.summer.grid.voxels_in(brick),
        @plan.summer.fixed_point.slack,
      )
    }
  }

  // A change in any brick's count of NaNs or of either infinity fails the comparison.
  claim if succeeds {
    every brick, mine in @tallies {
      if mine.non_finite != candidate.tallies[brick].non_finite { not result.passed() }
    }
  }

  if @plan != candidate.plan { fail DifferentPlans {} }

  layout = @plan.summer.grid
  slack = @plan.summer.fixed_point.slack
  var reasons = List<Reason?>()
  for brick, mine in @tallies {
    reasons.push(suspicion(mine, candidate.tallies[brick], layout.voxels_in(brick), slack))
  }

  Report { grid: layout, reasons }
}

// The verdict. If it's false, some value certainly isn't within the tolerance. If it's true, no
// change was large enough to tell from rounding.
pub fn Report.passed(self) -> Bool {
  claim result == every reason in @reasons { reason is none }
  claim result == every brick in 0..@reasons.size { @reason_for(brick) is none }

  @reasons.all(reason => reason is none)
}

spec fn Report.describes(self, brick: Int, suspect: Suspect) -> Bool {
  @reason_for(brick) == suspect.reason
    and @grid.is_region_of(brick, grid.Region { origin: suspect.origin, shape: suspect.shape })
}

// Lists the suspect bricks, with x changing fastest and z slowest.
pub fn Report.suspects(self) -> List<Suspect> {
  spec marked = range_list(0, @reasons.size).filter(brick => @reason_for(brick) is not none)
  claim result.size == marked.size, every i, suspect in result { @describes(marked[i], suspect) }

  var found = List<Suspect>()
  for brick, verdict in @reasons {
    spec done = range_list(0, brick).filter(each => @reason_for(each) is not none)

    invariant found.size == done.size, every i, suspect in found { @describes(done[i], suspect) }

    reason = verdict else continue
    region = @grid.region(brick)
    found.push(Suspect { origin: region.origin, shape: region.shape, reason })
  }

  found
}

// Draws each layer of bricks that has a suspect, with x across and y down. A brick is `#` if its
// sums moved, `!` if its count of NaNs or infinities changed, and otherwise `.`.
pub fn Report.map_text(self) -> Text {
  var text = ""
  layer_size = @grid.bricks.x * @grid.bricks.y
  for first in 0..@reasons.size by layer_size {
    layer = @reasons[first..first + layer_size]
    if layer.all(reason => reason is none) { continue }

    region = @grid.region(first)
    text.add("z = {region.origin.z} to {region.origin.z + region.shape.z - 1}\n")
    for row in layer.chunks(@grid.bricks.x) {
      for reason in row { text.add(map_symbol(reason)) }
      text.add("\n")
    }
  }

  text
}

fn map_symbol(reason: Reason?) -> Str {
  match reason {
    none => "."
    some(:sums) => "#"
    some(:non_finite_count) => "!"
  }
}

Report is Shown {
  fn text(self) -> Text {
    if @passed() { return "passed" }
    count = @reasons.count(reason => reason is not none)
    "failed in {count} of {@reasons.size.with_noun("brick", "bricks")}"
  }
}
