# Notes

## Open questions about the spec
None.

## Rules that must always hold
1. Every entry is rounded only once: it's the floor of my scale times my schedule's exact value at that step, times two to the number of fraction bits.
2. During a warmup, no entry is lower than the one before it.
3. No entry is above the peak that I declared, whatever the scale.
4. A schedule that overflows my format is rejected, and never wrapped or clamped.
5. The table has exactly one entry for each training step.
6. The report gives the table's real peak entry, and each phase begins where I said it does.
7. A rejected schedule leaves my files alone, and an output never overwrites my schedule, even through a link that's made while it compiles.
8. An accepted table has no step that's too coarse for my tolerance, and a step is called too coarse only if it really is.
9. A fitted format wastes no bit: with one more fraction bit some entry would overflow, unless it already has 64.
10. The report counts every step that was lost to 0, and no other.
11. With `--scale 1`, or with no scale, every answer is that of my schedule as it's written.
12. My schedule means the same with any mix of the three line endings.
13. If every run exits with 0, my listing describes the table beside it, even if the runs share their outputs.

## Other rules
- Overflow and the peak are judged on entries. So a value that's a little above the peak passes if its floor isn't, and the peak itself needn't fit the format or be reached.
- At one step, an overflow is reported before the peak, and the peak before the tolerance.
- The tolerance and underflow are judged on exact values. A step that `above` excuses still counts as an underflow if it's lost to 0.
- Fitting looks only at the steps that are run, so a warmup's `to` needn't fit. A schedule of zeros gets 64 fraction bits.
- Only the scaled entries are judged. So a schedule that overflows or exceeds its peak as it's written may pass when it's scaled down.
- A wrong `--scale` is reported before any file is looked at. If the option is repeated, only the last counts.
- A format's numbers may have leading zeros, as in `fit08` or `UQ-04.12`. `-00` is refused like `-0`.
- Phases may come in any order, and one needn't start at the value where the last ended.
- Every parameter of a piece is required, and an unknown or repeated one is rejected.
- `steps`, `every` and `power` are at most 2^48. A table that doesn't fit in memory ends the run before any file is written.
- The exponent in `3e-4` is from -9999 to 9999. A message says so only if nothing else is wrong with how the number is written, so `--scale 0e10000` is told to be greater than 0. A constant may have any number of digits.
- The schedule may be a pipe, such as /dev/stdin or `<(generate)`. An output is a regular file, or /dev/null to do without it. There's no report-only run, so they can't both be /dev/null.
- A schedule that's moved onto an output while it compiles is still the schedule, so that run exits with 2 as it would for a link.
- If the outputs turn out to be one file only once it exists, as through a dangling link, the run exits with 3 and that file holds the table.
- The report goes to standard output unchecked, so it's lost if that's redirected to one of the outputs.
- The listing is read back after it's saved, so a listing that the user may write but not read ends the run with 3.
- A killed run may leave a hidden `.saving~` file beside each output, which the next run to that output removes.
- Each output is replaced whole, and neither is until the disk holds all of both, so a full disk leaves the old pair. The listing is replaced first. A kill, a power cut or a disk error just after that can leave it beside the old table, so after a failed run, run it again.
