# Notes

## Rules that must always hold
1. Every entry is rounded only once: it's the floor of my scale, which is 1 if I give none, times my schedule's exact value at that step, times two to the number of fraction bits.
2. During a warmup, no entry is lower than the one before it.
3. No entry is above the peak that I declared, whatever the scale.
4. A schedule that overflows my format is rejected, and never wrapped or clamped.
5. An accepted table has no step that's too coarse for my tolerance, and a step is called too coarse only if it really is.
6. A fitted format wastes no bit: with one more fraction bit some entry would overflow, unless it already has 64.
7. The table has exactly one entry for each training step.
8. The report is true of my table: it gives the real peak entry, begins each phase where I said it does, and counts every step that was lost to 0, and no other.
9. My schedule means the same with any mix of the three line endings.
10. A rejected schedule leaves my files alone, and an output never overwrites my schedule, even through a link that's made while it compiles.
11. If every run exits with 0, my listing describes the table beside it, even if the runs share their outputs.

## Other rules

### The schedule and the scale
- Phases may come in any order, and one needn't start at the value where the last ended.
- `steps`, `every` and `power` are at most 2^48.
- A constant may have any number of digits, but its exponent is from -9999 to 9999. A message says so only if nothing else is wrong with the number, so `--scale 0e10000` is told to be greater than 0.
- A format's numbers may have leading zeros, as in `fit08` or `UQ-04.12`. `-0` and `-00` are refused.
- A wrong `--scale` is reported before any file is looked at. If the option is repeated, only the last counts.

### What's rejected
- Overflow and the peak are judged only on the entries, after scaling and rounding. Any value passes if its entry is within the peak, as 0.0078 does in UQ0.8 with `peak 1/256`, though it's nearly twice that. The peak itself needn't fit the format or be reached.
- At one step, an overflow is reported before the peak, and the peak before the tolerance.
- A step that `above` excuses still counts as an underflow if it's lost to 0.

### The files
- The schedule may be a pipe, such as /dev/stdin or `<(generate)`. An output is a regular file, or /dev/null to do without it. They can't both be /dev/null.
- A table that doesn't fit in memory ends the run before any file is written.
- Each output is replaced whole, and neither is until the disk holds all of both, so a full disk leaves the old pair. The listing is replaced first. A kill, a power cut or a disk error just after that can leave it beside the old table, so after a failed run, run it again.
- A killed run may leave a hidden `.saving~` file beside each output, which the next run to that output removes.
- If the outputs turn out to be one file only once it exists, as through a dangling link, the run exits with 3 and that file holds the table.
- A listing that the user may write but not read ends the run with 3.
- The report goes to standard output unchecked, so it's lost if that's redirected to one of the outputs.
