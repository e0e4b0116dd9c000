# Reviews

## 2027-01-07, after `--scale` (8247c72)

**No bug found.**

### What was tried
- The cases in examples.jsonl and ticket.jsonl, and some 30 odd spellings of `--scale`.
- Odd schedules: CR LF, a byte order mark, tabs, other encodings, the same text twice, a file cut short or replaced during the run, numbers at and past each limit, and a constant of a million digits.
- 30 runs of up to a million steps, with powers up to 2^48, factors of 0 and 1, tight tolerances, fitting and scales. Also 200,000 phases, and 20 million steps. Sampled entries of two long scaled decays matched Python's exact arithmetic.
- Outputs that are folders, pipes, devices, links, the schedule or each other. A write that fails partway and a kill both left the old pair, and the next run removed the kill's hidden files.

### For the owner to decide
1. **A sweep can't go up if the schedule already reaches its peak.** examples/small.schedule with `--scale 2` exits with 1: "step 251, in phase 1 (warmup), exceeds the declared peak". That follows SPEC.md, but the ticket wants to sweep up without editing the schedule. The advice to declare `peak 12e-4` works, but then the peak no longer catches a rate that's up to four times too high in an unscaled run. Should the scale multiply the peak? This is also the open question in NOTES.md.
2. **Two runs at once can leave one's table beside the other's listing, and both exit with 0.** With `UQ0.32` and `constant steps=300000 value=1/4`, `--scale 1` and `--scale 2` were run together with the same outputs. In 10 of 40 tries, one file held 40000000 and the other 80000000. It takes a parallel sweep that forgets to vary its output names, but then the listing misleads whoever checks the table by it. NOTES.md warns of a mixed pair only after a failed run.
3. **A schedule that's cut short in its last line may be accepted.** Without its last two bytes, examples/small.schedule ends in `rate=1/10`, and its last entry is 000001a9 and not 00000f44. Asking for a final line break would catch that, but would refuse some files that are written by hand.
4. **Links that appear late get past the check that the files differ,** as README.md says. When `--table` became a link to the schedule during a run, the table replaced the schedule and the run exited with 0. When one output is a dangling link to the other, the listing is lost, with a message and exit code 3. Neither is likely by accident.
5. **An extreme scale can cost more than README.md says.** A million steps of `polynomial-decay from=3e-4 to=1e-5 power=1000` took 1.8 s unscaled, 3.8 s with a K of a thousand digits, and 13 s with 1e-9999 (one run each). README.md allows half a second more and about 3 more, which the other three schedules that were timed kept to, roughly. Scales such as 1/3 and 0.31622776601683794 cost next to nothing.

## 2027-01-07, a second look where the first review didn't (a5be102)

**No bug found.** The five points above are still open.

### What was tried
- 12,000 damaged schedules, against a separate parser and compiler in Python. They had stray characters, and words or lines that were moved or repeated. The two agreed on every verdict, every mistake's line, every rejection's step and every accepted table. test/reference.py also passed with another seed.
- Options in other orders and repeated. File names with wildcards, line breaks, invalid UTF-8 or 255 bytes, and paths through linked folders and `..`.
- 16 sweeps of 12 runs at once, each with its own outputs in one folder. Every file was right.
- SIGINT, SIGTERM and SIGHUP, while compiling and while saving. Each stopped the run at once and left the old pair. Also closed standard streams, slow and non-blocking pipes, and a schedule from a terminal or a named pipe.
- A table of 4.3 GB, with 270 million entries of 128 bits. It took 70 s and 32 bytes of memory a step, and some 21,000 sampled entries were exact, including those around 2 GiB and 4 GiB.
- A cosine written as a million one-step phases, which took 1.4 s. Some 20 long schedules meant to be slow, with values on or just beside an entry, a tolerance or `above`.

### For the owner to decide
6. **With `format fitW`, the ticket's sweep can give five identical tables.** Take examples/small.schedule with `format fit16` and `peak 12e-4`. The scales 1/4, 1/2, 1, 2 and 4 gave the same binary table, byte for byte. Only the format moved, from UQ-13.29 to UQ-9.25, and only the report and the listing's first line give that. With 1/3, the peak entry even rose, from 0x9d49 to 0xd1b7. This is just what the ticket asks for, but a trainer that's set up for one format would run the whole sweep at one rate, with no warning. README.md could say to read the format anew for each run, or to fit once at the top of the sweep and write that format down. This matters most.
7. **A lone carriage return doesn't end a comment, so it can hide the tolerance.** A schedule with `UQ0.4` and `constant steps=1 value=0.01` that ends in `# limit\rtolerance 0\n` exits with 0. With `\n` for that `\r`, it's rejected as too coarse. It takes a file with mixed line endings, in an editor that shows a lone CR as a line break. Any other line that was hidden this way would be missed, and the schedule rejected.
8. **An entry that's within the peak may stand for a value of nearly twice the peak.** With `UQ0.8` and `peak 1/256`, `value=0.0078` passes. That follows SPEC.md, and the table itself is safe. But NOTES.md says "a little above the peak", and in a coarse format the peak won't catch such a slip.
9. **Two rare cases are much slower than README.md says,** beyond point 5 (one run each).
   - A million steps of `step-decay from=3/4 factor=1 every=1` in UQ0.32 took 4.6 s with `--scale 1/3`, 19 s with 0.333… to a hundred digits, and **158 s** with a thousand. Those values lie just below an entry. Another K of a thousand digits took 3.6 s, and 16 threes took 4.4 s. It isn't listed as a bug, since a real sweep is unlikely to have such a K.
   - `tolerance 0` took an exact warmup of 2^24 steps from 2.6 s to 14 s, though a tolerance is said to add little.
