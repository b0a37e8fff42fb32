# Notes

## Open questions
None.

## Rules that must always hold
1. If every value of my volume is within the tolerance of the reference, it's never rejected.
2. I get the same bytes however I cut the volume up, order the pieces or share them among workers.
3. If a brick's count of infinite or invalid values changes, the comparison fails.
4. A real change is reported, within the limits of README.md's table, and the map marks only bricks
   in which something really changed.
5. The fingerprint is a tiny fraction of my volume's size.
6. I never get a verdict from a volume that was only partly read, from a damaged fingerprint, or
   from two fingerprints that were made with different settings.
7. A size is never overstated: some voxel of that brick really differs by at least that much,
   however large the values are.
8. When both fingerprints have ranges, a brick whose lowest or highest finite value moves by more
   than the tolerance is always suspect.
9. Given the saved tolerance, a comparison gives exactly the report that it gives without one.
10. Loosening the tolerance never makes a brick suspect that wasn't before.
11. A program that uses any of the package's calls can be released from its own project.
12. The line, the map and the count always agree on the excused bricks, and no brick is both suspect
    and excused.
13. No brick is excused at the saved tolerance, or when its sums are equal in both fingerprints.

In these, the tolerance is the one that the comparison was given, or else the saved one.

## Other rules
- Any NaN matches any other NaN, an infinity matches only itself, and -0 matches 0. A range
  gives -0 as 0.
- NaNs, positive infinities and negative infinities are counted apart.
- A tolerance of 0 is allowed. It forgives no difference between values above about 1e-290, and
  none at all in the ends of a range.
- Seed 0, which is the default, stands for 0x9e3779b97f4a7c15. `plan.seed` and the saved bytes have
  that number. A fingerprint that was saved with seed 0 itself matches only under `reference.plan`.
  It can't see the first eight voxels change places, and nor can one that's made with its plan.
- A brick that's longer than the volume is cut down to fit. A brick has at most 2^32 - 1 voxels,
  because its counts are saved in 32 bits, and a volume has at most 2^56.
- A run that doesn't fit in the volume is refused at once. A missing or repeated voxel is only
  reported when the scan is finished.
- Saved bytes count as damaged, even with a valid checksum, if their brick is longer than their
  volume, or a brick counts more NaNs and infinities than it has voxels. So they do if a range
  is backwards, isn't finite, ends in -0, or disagrees with the counts about whether the brick has a
  finite value.
- A fingerprint of version 1 opens, and saves to the same bytes. A scan with its plan keeps ranges,
  so `plan.encoded_size()` is always the size in version 2.
- When only one of two fingerprints has ranges, a suspect still gives that one's range.
- A size is finite unless a count changed, even if a NaN or an infinity moved within its brick.
- A size leaves out the mean change if either fingerprint has no ranges, or either volume's brick
  has a finite value of 2^60 steps or more, such as a filler. It also falls short of the mean if the
  change in the brick's total wraps, which it does once its values have moved by about 2^58 saved
  tolerances in all. A gross error's size can then be just the tolerance.
- An infinite size is written as `Infinity`, which `to_inf_or_nan` reads back.
- Fingerprints that were saved earlier have to keep matching, so a change to the rounding, the signs
  or the bytes needs a new version of the format.
