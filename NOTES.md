# Notes

## Open questions
None.

## Rules that must always hold
In these, the tolerance is the one that the comparison was given, or else the saved one.

1. A brick whose every value is within the tolerance of the reference is never suspect, so a volume
   of such bricks is never rejected.
2. A real change is reported, within the limits of README.md's table. A brick is always suspect if
   its count of NaNs or of either infinity changes. When both fingerprints have ranges, so is one
   whose lowest or highest finite value moves by more than the tolerance.
3. I get the same bytes however I cut the volume up, order the pieces or share them among workers.
4. The fingerprint is a tiny fraction of my volume's size.
5. I never get a verdict from a volume that was only partly read, from a damaged fingerprint, or
   from two fingerprints that were made with different settings.
6. A size is never overstated: some voxel of that brick really differs by at least that much,
   however large the values are.
7. Given the saved tolerance, a comparison gives exactly the report that it gives without one, and
   excuses no brick.
8. Loosening the tolerance never makes a brick suspect that wasn't before.
9. An excused brick is never suspect, and its sums always differ between the two fingerprints. The
   line, the map and the count agree on which bricks are excused.
10. A fingerprint that I saved keeps matching, so a change to the rounding, the signs or the bytes
    needs a new version of the format.
11. A program that uses any of the package's calls can be proved and released from its own project.

## Other rules
- Any NaN matches any other NaN, an infinity matches only itself, and -0 matches 0. A range
  gives -0 as 0.
- A tolerance of 0 forgives no difference between values above about 1e-290, and none at all in the
  ends of a range.
- Seed 0, which is the default, stands for 0x9e3779b97f4a7c15. `plan.seed` and the saved bytes have
  that number. A fingerprint that was saved with seed 0 itself matches only under `reference.plan`.
  It can't see the first eight voxels change places, and nor can one that's made with its plan.
- A brick that's longer than the volume is cut down to fit. A brick has at most 2^32 - 1 voxels,
  because its counts are saved in 32 bits, and a volume has at most 2^56.
- A run that doesn't fit in the volume is refused at once.
- Saved bytes count as damaged, even with a valid checksum, if their brick is longer than their
  volume, or a range ends in -0.
- A scan keeps ranges even if its plan came from a fingerprint of version 1, so
  `plan.encoded_size()` is always the size in version 2.
- When only one of two fingerprints has ranges, a suspect still gives that one's range.
- A size falls short of the mean change if the change in the brick's total wraps, which it does once
  its values have moved by about 2^58 saved tolerances in all. A gross error's size can then be just
  the tolerance.
- A line with both caveats has them in one pair of brackets, as in
  `passed (1 brick excused, ranges not checked)`.
- An infinite size is written as `Infinity`, which `to_inf_or_nan` reads back.
