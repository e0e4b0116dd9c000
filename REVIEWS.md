# Reviews

## 2027-01-07, after `--scale` (8247c72)

**No bug found.**

### What was tried
- The cases in examples.jsonl and ticket.jsonl, and some 30 odd spellings of `--scale`.
- Odd schedules: CR LF, a byte order mark, tabs, other encodings, the same text twice, a file cut short or replaced during the run, numbers at and past each limit, and a constant of a million digits.
- 30 runs of up to a million steps, with powers up to 2^48, factors of 0 and 1, tight tolerances, fitting and scales. Also 200,000 phases, and 20 million steps. Sampled entries of two long scaled decays matched Python's exact arithmetic.
- Outputs that are folders, pipes, devices, links, the schedule or each other. A write that fails partway and a kill both left the old pair, and the next run removed the kill's hidden files.

### For the owner to decide
1. **A sweep can't go up if the schedule already reaches its peak.** examples/small.schedule with `--scale 2` exits with 1: "step 251, in phase 1 (warmup), exceeds the declared peak". That follows SPEC.md, but the ticket wants to sweep up without editing the schedule. The advice to declare `peak 12e-4` works, but then the peak no longer catches a rate that's up to four times too high in an unscaled run. Should the scale multiply the peak? This is also the open question in NOTES.md.
2. **Two runs at once can leave one's table beside the other's listing, and both exit with 0.** With `UQ0.32` and `constant steps=300000 value=1/4`, `--scale 1` and `--scale 2` were run together with the same outputs. In 10 of 40 tries, one file held 40000000 and the other 80000000. It takes a parallel sweep that forgets to vary its output names, but then the listing misleads whoever checks the table by it. NOTES.md warns of a mixed pair only after a failed run.
3. **A schedule that's cut short in its last line may be accepted.** Without its last two bytes, examples/small.schedule ends in `rate=1/10`, and its last entry is 000001a9 and not 00000f44. Asking for a final line break would catch that, but would refuse some files that are written by hand.
4. **Links that appear late get past the check that the files differ,** as README.md says. When `--table` became a link to the schedule during a run, the table replaced the schedule and the run exited with 0. When one output is a dangling link to the other, the listing is lost, with a message and exit code 3. Neither is likely by accident.
5. **An extreme scale can cost more than README.md says.** A million steps of `polynomial-decay from=3e-4 to=1e-5 power=1000` took 1.8 s unscaled, 3.8 s with a K of a thousand digits, and 13 s with 1e-9999 (one run each). README.md allows half a second more and about 3 more, which the other three schedules that were timed kept to, roughly. Scales such as 1/3 and 0.31622776601683794 cost next to nothing.
