# Reviews

## 2027-01-07, at f928d0e

One bug, and two gaps for the owner. In the examples, the volume is 16 x 16 x 16 F64s in one brick,
the seed is 7, and *the ramp* has the value i / 4096 at index i.

### Bug: with a saved tolerance of 0, a looser comparison can't judge the sums, and doesn't say so

**Input.** Fingerprint the ramp with a tolerance of 0. Scan the ramp in reverse order with the same
plan, so that voxels differ by up to 0.9998. Call `compare_at(candidate, 1e-6)`.

**The right answer.** The pass follows the ticket's allowance, but `excused_count()` should be 1, or
the caller should be warned in some other way. NOTES.md says that sums are excused where the ranges
can't rule out hashing, that "the report counts such bricks", and that this costs most "where the
saved tolerance is 0". README.md's example takes that count as the test of whether "some bricks'
sums couldn't be judged".

**What it did.** It gave `passed`, a size of 0 and an `excused_count()` of **0**. That's just what
two identical volumes give, so README.md's example prints no warning.

- It's worse if the reference is in version 1. Then even 1000 at every voxel gives
  `passed (ranges not checked)` at 1e-6, with a size of 0 and nothing excused.
- The reversed ramp also passes with nothing excused if the saved tolerance is 1e-300, 1e-30 or
  1e-20. At 1e-19 and 1e-18 the count is 1, and at 1e-15 the comparison fails.

### For the owner to decide

README.md or NOTES.md names both of these gaps, but they could hurt.

1. **An excused brick reads as a pass.** Only `excused_count()` shows it. `passed()`, the line, the
   size and the map don't, and nothing says which brick it was. Should it be refused, or shown in
   the line? With a saved tolerance of 1e-6, each of these fails at 7e-6, but passes at 8e-6 with a
   size of 0 and one brick excused:
   - The ramp in version 1, against a fresh scan in which voxel 100 has blown up to 1e11 or 1e30.
     A smaller error, such as 1000 or 1e10, fails. So README.md's advice to scan the new volume
     afresh doesn't catch the worst builds.
   - The ramp against 1000 everywhere, with both in version 1. The ticket says that a looser
     tolerance "works for fingerprints of either version".
   - In version 2, a ramp whose first voxel is a filler of 1e30 and whose last is 0, against the
     same filler and then only zeros.
2. **A change inside a brick's range can be thousands of tolerances, and pass.** At 1e-6, the ramp
   passes with 0.004 added to voxel 2000, and the size is 8.9e-7. It also passes, with a size of 0,
   if voxels 10 to 3999 move up and down in turn by 15 tolerances. The last two rows of README.md's
   table warn of this. Is the default brick small enough for your smallest real defect?

### What I tried, and found right

- 23,000 random pairs of volumes, through an optimized program that added the package, against a
  separate model in exact arithmetic. Each was cut up, shuffled, merged from three scans and saved,
  and compared at four tolerances in all four pairings of versions. They had F32s and F64s, NaNs
  with payloads, -0, rounding ties, values around 2^51 and 2^60 steps, and tolerances from 0 to the
  largest float. The bytes, reasons, lines and maps matched, and the sizes kept to their bounds.
- Fingerprints that the package really wrote in version 1, at 6af476f. They open, match a fresh scan
  and save to the same bytes.
- Every flipped bit and every cut of one saved fingerprint, and bad tolerances. All were refused.
- 2^24 voxels as cubes, sheets and lines, with odd bricks, shuffled runs and eight parallel workers.
  The fingerprints were equal, and no scan took a second. The largest brick, of 2^32 - 1 voxels,
  saves and compares too.
- README.md's first example, which prints what it shows, and the demo.
