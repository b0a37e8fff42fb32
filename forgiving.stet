// Fingerprints a volume of floats, so that a later one can be checked against it without keeping
// it. Differences within a tolerance are forgiven.
//
// A volume is a series of F32s or F64s, in which x changes fastest and z slowest. So the voxel at
// (x, y, z) has the index `(z * shape.y + y) * shape.x + x`.

pub module

part comparing, saving
part proofs/counting, proofs/loosening, proofs/ranges, proofs/saving, proofs/scanning
part proofs/sizes, proofs/trusted, proofs/verdicts

import crc
import ./core/coverage { Coverage }
import ./core/distance { distance_between, is_beyond }
import ./core/exact { grains, is_rounded_down, is_within }
import ./core/fixed_point { FixedPoint, is_ordinary }
import ./core/grid { Grid }
import ./core/judging { Outcome, judge, may_excuse_for_hashes, sums_move_too_far }
import ./core/range { RankRange, bits_at, value_at }
import ./core/signs { Patterns, usable_seed }
import ./core/summing { Sample, Summer }
import ./core/tally {
  NonFinite, Tally, entry_count, max_brick_voxels, mean_change, stored, sum_count,
}

pub type Shape = grid.Shape
pub type Point = grid.Point

// A saved brick is under 1/160 of the size of this many F32s. Saved fingerprints only match new
// plans while this stays the same.
const default_voxels_per_brick = 3800

pub type BadPlan = bad_shape(Shape) | bad_brick(Shape) | bad_tolerance(F64)

BadPlan is Shown {
  fn text(self) -> Text {
    match self {
      :bad_shape(shape) => "a volume needs positive edges and at most 2^56 voxels, and not {shape}"
      :bad_brick(brick) =>
        "a brick needs positive edges and at most {max_brick_voxels} voxels, and not {brick}"
      :bad_tolerance(tolerance) =>
        "a tolerance has to be finite and at least 0, and not {tolerance}"
    }
  }
}

// How a volume is fingerprinted. Only fingerprints with equal plans can be compared.
pub type Plan { pub readonly tolerance: F64, pub readonly seed: u64, summer: Summer }
  claim @tolerance.is_finite(), @tolerance >= 0.0, @summer.patterns == Patterns.new(@seed)
  claim FixedPoint.for_tolerance(@tolerance) is some(point)
    and identical(point, @summer.fixed_point)

pub Plan is Equal

// `tolerance` is the largest difference to forgive in any value, and `seed` picks the patterns of
// signs, with 0 standing for a fixed seed of the package's own. A smaller `brick` than the default
// sees smaller changes, and makes a larger fingerprint.
pub fn Plan.new(shape: Shape, tolerance: F64, seed: u64 = 0, brick: Shape? = none) -> Plan
    fails BadPlan {
  claim if succeeds {
    result.shape() == shape and identical(result.tolerance, tolerance)
  }

  claim if succeeds { result.seed != 0 and (result.seed == seed or seed == 0) }

  claim if brick is some(wanted) {
    succeeds
      == (shape.is_volume()
        and tolerance.is_finite()
        and tolerance >= 0.0
        and wanted.is_solid()
        and wanted.cut_to(shape).cells() <= max_brick_voxels)
  }

  claim if succeeds and brick is some(wanted) { result.brick() == wanted.cut_to(shape) }

  // The default brick suits every volume, and its fingerprint is at most 1/160 of the volume's size
  // as F32s, plus 160 bytes.
  claim if brick is none {
    succeeds == (shape.is_volume() and tolerance.is_finite() and tolerance >= 0.0)
  }

  claim if brick is none and succeeds { result.encoded_size() <= 4 * shape.cells() / 160 + 160 }

  fixed_point = FixedPoint.for_tolerance(tolerance) else fail :bad_tolerance(tolerance)
  layout = {
    if brick is some(wanted) {
      Grid.new(shape, wanted)
    } else {
      Grid.with_average(shape, default_voxels_per_brick)
    }
  } catch e {
    match e {
      :bad_shape(bad) => fail BadPlan.bad_shape(bad)
      :bad_brick(bad) => fail BadPlan.bad_brick(bad)
    }
  }

  chosen = usable_seed(seed)
  summer = Summer { grid: layout, fixed_point, patterns: Patterns.new(chosen) }
  Plan { tolerance, seed: chosen, summer }
}

// The same plan with just this seed, even if it's 0.
fn Plan.with_seed(self, seed: u64) -> Plan {
  Plan { ..self, seed, summer: Summer { ..@summer, patterns: Patterns.new(seed) } }
}

// The volume's size in voxels.
pub fn Plan.shape(self) -> Shape { @summer.grid.shape }

// The size of a brick in voxels. Those at the volume's far edges may be smaller.
pub fn Plan.brick(self) -> Shape { @summer.grid.brick }

// The volume's size in bricks.
pub fn Plan.bricks(self) -> Shape { @summer.grid.bricks }

// The number of the brick that has the voxel with this index.
internal spec fn Plan.brick_at(self, voxel: Int) -> Int { @summer.grid.brick_at(voxel) }

// How many voxels that brick has.
internal spec fn Plan.voxels_in(self, brick: Int) -> Int {
  @summer.grid.voxels_among(brick, @summer.grid.voxel_count)
}

// A scan wasn't given each of its volume's voxels exactly once.
pub type BadVolume = out_of_range(Int, Size) | missing(Point) | repeated(Point)

BadVolume is Shown {
  fn text(self) -> Text {
    match self {
      :out_of_range(start, count) => "{count} values from index {start} don't fit in the volume"
      :missing(voxel) => "the voxel at {voxel} was never given"
      :repeated(voxel) => "the voxel at {voxel} was given more than once"
    }
  }
}

pub type DifferentPlans {}

DifferentPlans is Shown {
  fn text(self) -> Text { "the two plans differ in shape, brick, tolerance or seed" }
}

// A fingerprint in the making. It keeps none of the values that it's given.
pub type Scan { pub readonly plan: Plan, tallies: List<Tally>, coverage: Coverage }
  claim @tallies.size == @plan.summer.grid.brick_count
  claim every voxel: Size {
    voxel < @plan.summer.grid.voxel_count or @coverage.times(voxel) == 0
  }
  claim counts_fit(@plan.summer.grid, @tallies, @coverage)

// How many times the scan has been given this voxel.
internal spec fn Scan.times(self, voxel: Int) -> Int { @coverage.times(voxel) }

pub fn Scan.new(plan: Plan) -> Scan {
  claim identical(result.plan, plan)
  claim every voxel: Size { result.times(voxel) == 0 }
  claim every mine in result.tallies { mine == Tally {} }

  tallies = List.filled(plan.summer.grid.brick_count, Tally {})
  unseen = Coverage.new()

  // This spares a user's release a long search.
  proof new_counts_fit(plan.summer.grid, tallies, unseen)
  Scan { plan, tallies, coverage: unseen }
}

internal spec fn Scan.follows_add<T: Sample>(self, before: Scan, start: Int, values: [T]) -> Bool {
  identical(@plan, before.plan)
    and @plan.summer.adds(before.tallies, @tallies, 0, start, values)
    and every voxel: Size {
      @times(voxel) == before.times(voxel) + Int(0 <= voxel - start < values.size)
    }
}

// Adds the values of the voxels from index `start` on. Runs can have any length, and come in any
// order. One that doesn't fit in the volume is refused, and changes nothing.
pub fn Scan.add<T: Sample>(edit self, start: Int, values: [T]) fails BadVolume {
  claim fails == (start < 0 or start + values.size > @plan.summer.grid.voxel_count)
  claim if fails { identical(self, old self) }
  claim if succeeds { @follows_add(old self, start, values) }

  if start < 0 or start > @plan.summer.grid.voxel_count - values.size {
    fail :out_of_range(start, values.size)
  }

  @plan.summer.add(edit @tallies, start, values)
  @coverage.add(start, start + values.size)
  proof added_counts_fit(old self, @tallies, @coverage, start, values)
}

internal spec fn Scan.follows_merge(self, before: Scan, other: Scan) -> Bool {
  identical(@plan, before.plan)
    and @tallies.size == before.tallies.size
    and @tallies.size == other.tallies.size
    and (every brick, mine in @tallies {
      mine.is_merger_of(before.tallies[brick], other.tallies[brick])
    })
    and every voxel: Size { @times(voxel) == before.times(voxel) + other.times(voxel) }
}

// Adds all that another scan was given, so that workers can each scan a part of one volume.
pub fn Scan.merge(edit self, other: Scan) fails DifferentPlans {
  claim fails == (@plan != other.plan)
  claim if fails { identical(self, old self) }
  claim if succeeds { @follows_merge(old self, other) }

  if @plan != other.plan { fail DifferentPlans {} }

  tally.merge_each(edit @tallies, other.tallies)
  @coverage.merge(other.coverage)
  proof merged_counts_fit(old self, other, @tallies, @coverage)
}

// Fails unless every voxel was given exactly once.
pub fn Scan.finish(take self) -> Fingerprint fails BadVolume {
  spec shape = (old @plan).shape()
  claim succeeds == every voxel in 0..shape.cells() { @times(voxel) == 1 }
  claim if succeeds { result.is_end_of(self) }
  claim never fails :out_of_range(_, _)
  claim if fails :missing(at) | :repeated(at) { shape.has(at.x, at.y, at.z) }
  claim if fails :missing(at) { @times(shape.index_of(at.x, at.y, at.z)) < 1 }
  claim if fails :repeated(at) { @times(shape.index_of(at.x, at.y, at.z)) > 1 }

  layout = @plan.summer.grid
  match @coverage.first_flaw(layout.voxel_count) {
    some(:missing(index)) => fail :missing(layout.voxel_at(index))
    some(:repeated(index)) => fail :repeated(layout.voxel_at(index))
    none => Fingerprint { plan: @plan, has_ranges: true, tallies: take @tallies }
  }
}

pub type Fingerprint {
  pub readonly plan: Plan,
  // This is only false for one that was saved in version 1 of the format.
  pub readonly has_ranges: Bool,
  tallies: List<Tally>,
}
  claim @tallies.size == @plan.summer.grid.brick_count
  claim every brick, mine in @tallies { mine.non_finite.total() <= @plan.voxels_in(brick) }
  claim every brick, mine in @tallies {
    mine.range.is_empty() == (not @has_ranges or mine.non_finite.total() == @plan.voxels_in(brick))
  }

pub Fingerprint is Equal

internal spec fn Fingerprint.is_end_of(self, scan: Scan) -> Bool {
  identical(@plan, scan.plan) and @has_ranges and @tallies == scan.tallies
}

// What a fingerprint means: each of a brick's sums and counts is the total over that brick's
// voxels, and its range, if it was kept, is that of their values.
internal spec fn Fingerprint.is_of<T: Sample>(self, volume: [T]) -> Bool {
  opaque
  volume.size == @plan.summer.grid.voxel_count and every brick in 0..@tallies.size {
    (not @has_ranges or @tallies[brick].range == @plan.summer.range_in(brick, 0, volume))
      and every k in 0..entry_count {
        @tallies[brick].entry(k) == stored(k, @plan.summer.total(brick, k, 0, volume))
      }
  }
}

// Fingerprints a volume that's all in memory.
pub fn Fingerprint.of<T: Sample>(plan: Plan, values: [T]) -> Fingerprint fails BadVolume {
  claim succeeds == (values.size == plan.shape().cells())
  claim if succeeds {
    identical(result.plan, plan) and result.has_ranges and result.is_of(values)
  }

  var scan = Scan.new(plan)
  scan.add(0, values)
  scan.finish()
}
