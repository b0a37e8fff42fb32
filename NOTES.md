# Notes

## Open questions
- **Is it enough that a fingerprint saved with seed 0 matches only under its own plan?** That seed
  can't see the first eight voxels change places, so `Plan.new` uses another in its place. Such a
  fingerprint works with `reference.plan`, and keeps that blind spot until it's made again. Against
  a plan from `Plan.new` it's refused with `DifferentPlans`. We chose that over a blind default.
- **How small a real change has to be caught?** SPEC.md only promises that a volume within the
  tolerance is never rejected. To keep that promise even when every voxel errs in the direction of
  its sign, a brick of n voxels must forgive n tolerances in each sum. So one voxel that changes by
  less than about 4,000 tolerances goes unseen with the usual bricks, and so does random noise of 16
  tolerances at every voxel, as from a loss of precision. A statistical limit would see about ten
  times finer, but would turn "never" into "almost never". We kept "never".
- **Must an enormous shift always be caught?** The sums wrap at 64 bits, so a shift of a whole brick
  whose values move by over 2^58 tolerances in all can be missed by a rare seed. We stated that
  limit in README.md and kept the sums, since wider ones would need a new version of the format.
- **Is the tolerance absolute or relative?** We took it as absolute, in the values' own unit, since
  that is what fixed point measures.
- **Must every sum have seeded signs?** Seven of a brick's eight do. The first has all plus signs,
  because random signs mostly cancel a shift of a whole region, which is a likely scanner bug.
- **How tiny is a tiny fraction?** We took 1/200 of the volume's size as 32-bit floats. A caller who
  asks for smaller bricks gets them, and a larger fingerprint.

## Rules that must always hold
1. If every value of my volume is within the tolerance of the reference, it's never rejected.
2. I get the same sums however I cut the volume up, and in whatever order I give the pieces.
3. If a brick's count of infinite or invalid values changes, the comparison fails.
4. A real change is reported, within the limits of README.md's table, and the map marks only bricks
   in which something really changed.
5. The fingerprint is a tiny fraction of my volume's size.
6. I never get a verdict from a volume that was only partly read, from a damaged fingerprint, or
   from two fingerprints that were made with different settings.

## Other rules
- Any NaN matches any other NaN, an infinity matches only itself, and -0 matches 0.
- NaNs, positive infinities and negative infinities are counted apart.
- A tolerance of 0 is allowed. It forgives no difference between values above about 1e-290.
- Seed 0, which is the default, stands for 0x9e3779b97f4a7c15. `plan.seed` and the saved bytes have
  that number.
- A brick that's longer than the volume is cut down to fit. A brick has at most 2^32 - 1 voxels,
  because its counts are saved in 32 bits, and a volume has at most 2^56.
- A run that doesn't fit in the volume is refused at once. A missing or repeated voxel is only
  reported when the scan is finished.
- Saved bytes count as damaged, even with a valid checksum, if their brick is longer than their
  volume, or a brick counts more NaNs and infinities than it has voxels.
- Fingerprints that were saved earlier have to keep matching, so a change to the rounding, the signs
  or the bytes needs a new version of the format.
