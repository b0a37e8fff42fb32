# Reviews

## 2027-01-07, at f928d0e

One bug, and two gaps for the owner. In the examples, the volume is 16 x 16 x 16 F64s in one brick,
the seed is 7, and *the ramp* has the value i / 4096 at index i.

### Bug: with a saved tolerance of 0, a looser comparison can't judge the sums, and doesn't say so

**Input.** Fingerprint the ramp with a tolerance of 0. Scan the ramp in reverse order with the same
plan, so that voxels differ by up to 0.9998. Call `compare_at(candidate, 1e-6)`.

**The right answer.** The pass follows the ticket's allowance, but `excused_count()` should be 1, or
the caller should be warned in some other way. NOTES.md says that sums are excused where the ranges
can't rule out hashing, that "the report counts such bricks", and that this costs most "where the
saved tolerance is 0". README.md's example takes that count as the test of whether "some bricks'
sums couldn't be judged".

**What it did.** It gave `passed`, a size of 0 and an `excused_count()` of **0**. That's just what
two identical volumes give, so README.md's example prints no warning.

- It's worse if the reference is in version 1. Then even 1000 at every voxel gives
  `passed (ranges not checked)` at 1e-6, with a size of 0 and nothing excused.
- The reversed ramp also passes with nothing excused if the saved tolerance is 1e-300, 1e-30 or
  1e-20. At 1e-19 and 1e-18 the count is 1, and at 1e-15 the comparison fails.

### For the owner to decide

README.md or NOTES.md names both of these gaps, but they could hurt.

1. **An excused brick reads as a pass.** Only `excused_count()` shows it. `passed()`, the line, the
   size and the map don't, and nothing says which brick it was. Should it be refused, or shown in
   the line? With a saved tolerance of 1e-6, each of these fails at 7e-6, but passes at 8e-6 with a
   size of 0 and one brick excused:
   - The ramp in version 1, against a fresh scan in which voxel 100 has blown up to 1e11 or 1e30.
     A smaller error, such as 1000 or 1e10, fails. So README.md's advice to scan the new volume
     afresh doesn't catch the worst builds.
   - The ramp against 1000 everywhere, with both in version 1. The ticket says that a looser
     tolerance "works for fingerprints of either version".
   - In version 2, a ramp whose first voxel is a filler of 1e30 and whose last is 0, against the
     same filler and then only zeros.
2. **A change inside a brick's range can be thousands of tolerances, and pass.** At 1e-6, the ramp
   passes with 0.004 added to voxel 2000, and the size is 8.9e-7. It also passes, with a size of 0,
   if voxels 10 to 3999 move up and down in turn by 15 tolerances. The last two rows of README.md's
   table warn of this. Is the default brick small enough for your smallest real defect?

### What I tried, and found right

- 23,000 random pairs of volumes, through an optimized program that added the package, against a
  separate model in exact arithmetic. Each was cut up, shuffled, merged from three scans and saved,
  and compared at four tolerances in all four pairings of versions. They had F32s and F64s, NaNs
  with payloads, -0, rounding ties, values around 2^51 and 2^60 steps, and tolerances from 0 to the
  largest float. The bytes, reasons, lines and maps matched, and the sizes kept to their bounds.
- Fingerprints that the package really wrote in version 1, at 6af476f. They open, match a fresh scan
  and save to the same bytes.
- Every flipped bit and every cut of one saved fingerprint, and bad tolerances. All were refused.
- 2^24 voxels as cubes, sheets and lines, with odd bricks, shuffled runs and eight parallel workers.
  The fingerprints were equal, and no scan took a second. The largest brick, of 2^32 - 1 voxels,
  saves and compares too.
- README.md's first example, which prints what it shows, and the demo.

## 2027-01-07, a second review, at 526c8f1

One more bug, and two more gaps for the owner. I found no new wrong verdict. The code hasn't changed
since the review above, so its bug is still open. The toolchain was stet 20270105-b000e3838.

### Bug: a program that opens a saved fingerprint can't be released

**Input.** Make a project with `stet new user tool`, and empty its src/ and test/. Add the package
as README.md says, by `stet add PATH_TO_THIS_FOLDER scanner/forgiving`. Put README.md's first
example in src/main.stet, and run `stet release`.

**The right answer.** It should write out/main. SPEC.md asks for "a package that other programs
import", and a release is how a Stet program ships. The example has no claim or `must` line of its
own, and every user who keeps a fingerprint has to call `Fingerprint.decode`.

**What it did.** It exits with 1, and builds nothing:

```text
deps/scanner.forgiving/comparing.stet:128: not proved: the step on core/proofs/grid.stet:80 isn't proved. The search reached its limit at core/proofs/grid.stet:80.
  It couldn't prove `x * y * z <= 8 * grid.voxel_count` (core/proofs/grid.stet:80).
…
The release wasn't built.
release: FAILED: the claim at deps/scanner.forgiving/comparing.stet:128 isn't proved.
```

- The user's `stet prove` fails in the same way, with an exit code of 3.
- It failed every time. `--fresh` and `--thorough` don't help. Nor does running `stet prove deps`
  first, which passes, or copying this package's proofs/found/ into the user's project.
- Every program that I tried with `decode` in it failed: the demo with its import changed, one that
  passes its own `brick`, and one that only calls `decode`. The claim that's named varies. Programs
  that plan, scan, encode or compare without `decode` were released.
- `stet run` and `stet build` work, and print the right answer. Inside this repository,
  `stet release` passes for the package and for examples/demo.stet, so they don't show it.
- With the same toolchain, the example is released against the package at 6af476f, and fails against
  it at 0c87f5e.

### For the owner to decide

In these, the volume is 16 x 16 x 16 F64s in one brick, and the seed is 7.

1. **A feature that moves within its brick can pass, however bright it is.** README.md's table gives
   the odds for a swap, but a saved fingerprint has one seed, so the same places are blind on every
   run. Are eight sums enough for your tests of geometry?
   - At 1e-6, take zeros with a point of 1000 at (3, 7, 0), and move the point to (4, 7, 0). The two
     fingerprints are equal, so that gives `passed` with a size of 0. So do 43 of the 3,840 moves by
     one voxel along x, and 25 under the default seed. A point that's NaN or 1e30 does the same.
   - At 0.01, take a ball of ones in zeros, where (x - 6)² + (y - 7)² + (z - 8)² < 20, and move it
     by one voxel along x. That changes 122 voxels by 100 tolerances each, and gives `passed` with a
     size of 0. It passes for 998 of 1,000 seeds at 0.01, and for 1 at 0.001.
2. **Beside a filler, a gross error reads as a near miss.** At 1e-6, take zeros with 1e30 in voxel
   0, and change all but voxels 0 and 1 to 1000. The line is
   `failed in 1 of 1 brick, by at least 0.000001`, where a filler of 1e6 gives 999.5. That invites a
   slightly looser tolerance, and at 1e-5 the brick is excused and the line is `passed`. README.md
   only promises the mean for ordinary values. But NOTES.md says that "a size reaches the mean
   change" unless the total wraps, which is untrue here. Should a report say when its size couldn't
   use the mean?

### What I tried, and found right

- 1,500 random plans, each with three volumes compared at four tolerances, in six builds: optimized,
  `--dev`, `--min`, `--no-avx512`, JavaScript and Wasm. Their checksums, lines, sizes, maps and
  suspects were the same, with signaling NaNs, subnormals and tolerances from -0 to the largest
  float. Each failure's size read back as the same float, and a scan that mixed F32 and F64 runs
  matched an F32 one. Valgrind found nothing in the `--no-avx512` build. I couldn't build for ARM.
- Calls from another project's `stet test`, on cubes of up to 512 with NaN masks and fillers. The
  slowest test took under 6 seconds.
- A cube of 2,048, streamed in both directions, with changes at index 2^32 and in the last voxel.
  Just those two bricks were marked. One run of over 2^31 values matched the same in short runs.
- A cube of 256 given a voxel at a time in six orders, with up to 8 million gaps, and by eight
  tasks. All gave the same fingerprint. Bricks of one voxel work at that size too, and subnormal,
  enormous or hashed values don't slow a scan much.
- Carrying on after a refused run, a refused merge and a failed `finish`, and merging a worker twice.
- The default brick of every shape with edges under 200. The largest has 32,768 voxels.
