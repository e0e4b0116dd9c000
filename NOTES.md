# Notes

## Open questions about the spec
- **Does a warmup end on its target?** Here its first step is `from`, and it would reach `to` on the step after its last, where the next phase usually begins. Polynomial decay treats `to` the same way.
- **What happens to a schedule that rises above its declared peak?** It's rejected. Clamping it would break the rule that every entry is the exact floor.
- **Are formats signed?** No, since a learning rate is never negative. For a signed word, leave out the sign bit: UQ0.15 fills 16 bits, of which the top one is always 0.
- **Should there be a run that only checks and reports?** There's none: both outputs are required, and they can't both be /dev/null, since they'd be the same file. The alternative is to make each optional.

## Rules that must always hold
1. Every entry is the floor of my schedule's exact value at that step, times two to the number of fraction bits.
2. During a warmup, no entry is lower than the one before it.
3. No entry is above the peak that I declared.
4. A schedule that overflows my format is rejected, and never wrapped or clamped.
5. The table has exactly one entry for each training step.
6. The report gives the table's real peak entry, and each phase begins where I said it does.
7. A rejected schedule leaves my files alone, and an output never overwrites my schedule.

## Other rules
- Overflow and the peak are judged on entries. So a value that's a little above the peak passes if its floor isn't, and the peak itself needn't fit the format or be reached.
- An entry that both overflows and exceeds the peak is reported as an overflow.
- Phases may come in any order, and one needn't start at the value where the last ended.
- Every parameter of a piece is required, and an unknown or repeated one is rejected.
- `steps`, `every` and `power` are at most 2^48. A table that doesn't fit in memory ends the run before any file is written.
- The exponent in `3e-4` is from -9999 to 9999. A constant may have any number of digits.
- The schedule may be a pipe, such as /dev/stdin or `<(generate)`. An output is a regular file, or /dev/null to do without it.
- If the outputs turn out to be one file only once it exists, as through a dangling link, the run exits with 3 and that file holds the table.
- The report goes to standard output unchecked, so it's lost if that's redirected to one of the outputs.
- A killed run may leave a hidden `.saving~` file beside each output, which the next run to that output removes.
- Each output is replaced whole, and neither is until the disk holds all of both, so a full disk leaves the old pair. The listing is replaced first. A kill, a power cut or a disk error just after that can leave it beside the old table, so after a failed run, run it again.
