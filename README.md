# schedtab

Compiles a learning-rate schedule into a fixed-point table for an integer-only trainer. Each entry is the floor of the schedule's exact rational value at that step, times two to the number of fraction bits. No floating point is used.

    stet build
    tmp/main examples/small.schedule --table tmp/small.bin --listing tmp/small.hex

That saves the binary table and the hex listing, and prints a report:

    format UQ0.32, in 4-byte little-endian words
    10,000 entries
    peak entry 0x0013a92a = 0.0002999999560415744781494140625, first at step 500
    phase 1 begins at step 0: warmup, 500 steps
    phase 2 begins at step 500: constant, 1,500 steps
    phase 3 begins at step 2000: step-decay, 3,000 steps
    phase 4 begins at step 5000: polynomial-decay, 4,000 steps
    phase 5 begins at step 9000: inverse-time-decay, 1,000 steps

If some entries are 0 though their exact values aren't, one more line follows the peak entry's. That alone rejects nothing.

    underflow in 5,085 steps, first at step 1

It exits with 1 if the schedule is rejected, 2 for a wrong command line or a schedule that can't be read, 3 if an output can't be written, and 102 if the system refuses the memory for the table.

## Writing a schedule

    format UQ0.32   # no integer bits, and 32 fraction bits
    peak   3e-4
    steps  10000

    warmup              steps=500   from=0     to=3e-4
    constant            steps=1500  value=3e-4
    step-decay          steps=3000  from=3e-4  factor=2/3  every=1000
    polynomial-decay    steps=4000  from=1e-4  to=1e-5     power=2
    inverse-time-decay  steps=1000  from=1e-5  rate=1/100

- A line, and so a comment, ends at LF, at CR LF or at a lone CR, and at nothing else. They may be mixed, and the last line needn't have one.
- `format UQm.n` is unsigned, with m integer bits and n fraction bits. n is at most 64, and m + n is from 1 to 128. m may be negative: UQ-11.27 is a 16-bit format that holds values below 2^-11.
- `format fitW`, with W from 1 to 128, chooses the W-bit format with the most fraction bits, 64 at most, in which no entry overflows, or UQW.0 if there's none. Only the entries affect the choice, and all else is as if you had written that format.
- `peak` is the value that no entry may exceed.
- `steps` is the number of training steps. The phases, which run in the order written, have to add up to it.
- `tolerance 1/100`, or `tolerance 1/100 above=1e-6`, is optional. A step is *too coarse* if its exact value is greater than `above`, which is 0 by default, and its entry falls short of that value by more than this share of it. The share has to be below 1, and `tolerance 0` asks for exact entries.
- A constant is written as `2`, `1/3`, `0.001` or `3e-4`, and is read exactly. `steps`, `every` and `power` are whole numbers from 1 up.

In a phase of N steps, t counts from 0 to N - 1:

| Piece | Exact value | It needs |
|-|-|-|
| `warmup` | from + (to - from) × t/N | from ≤ to |
| `constant` | value | |
| `step-decay` | from × factor^⌊t/every⌋ | factor ≤ 1 |
| `polynomial-decay` | to + (from - to) × (1 - t/N)^power | to ≤ from |
| `inverse-time-decay` | from / (1 + rate × t) | |

A schedule is rejected if any entry would overflow the format, exceed the peak or be too coarse, and the message names the first such step. For the tolerance, it also gives the fewest fraction bits with which no step of the whole schedule is too coarse, whatever would then overflow or exceed the peak:

    step 2, in phase 1 (step-decay), is too coarse in UQ-11.19; the tolerance needs 23 fraction bits

## Scaling a schedule

`--scale K` multiplies the learning rate at every step by K, so one schedule serves a whole sweep:

    tmp/main examples/small.schedule --table tmp/half.bin --listing tmp/half.hex --scale 1/2

- K is written like any constant, and has to be greater than 0. It's 1 by default.
- Each `from`, `to` and `value` is multiplied exactly, so an entry is still rounded only once. A phase keeps its steps, and its `factor`, `every`, `power` or `rate`.
- A fitted format, the underflow line and the tolerance go by the scaled values. The outputs say nothing of the scale.
- `peak` and `above` stay as they're written. A scale that lifts an entry above the peak is rejected, so **declare a peak that's high enough for the top of your sweep.** To run the schedule above at up to four times its rate, that's `peak 12e-4`.

## The outputs

The **table** has no header. It's one little-endian word for each step, of the smallest size among 1, 2, 4, 8 and 16 bytes that holds the format. The **listing** has one entry on each line, with its step in a comment:

    // UQ0.32, 10,000 steps
    // phase 1 begins at step 0: warmup, 500 steps
    00000000  // 0
    00000a10  // 1

An output can't be the schedule, by any name or link. That's checked as a run starts, again as saving begins, and once more before the listing is written. If it is, the run exits with 2, and changes no file. What remains uncovered is a change during the save itself: a link that's made in the instant between a check and the opening of that output, or a schedule that's moved onto an output after the last check.

If runs share their outputs and all exit with 0, the table and the listing come from one of them. A run reads its listing back once it has saved the table. If another run's is there, it waits a moment and saves both again. After ten tries it exits with 3, and says that another run is writing its output. Read the pair only when every run has ended.

A million steps take about 0.3 seconds, or up to about 3 with large powers, such as a decay of 0.99999 at every step. Those take longer with entries of 128 bits (about 7 seconds) or a factor of many digits (about 17 for a hundred). A long run of one entry is worked out only once, whatever its piece and scale. The table is built in memory, at up to 32 bytes a step.

Fitting and an ordinary scale add little to those times, and so do most tolerances. These add more:
- A tolerance that has to be checked at every step, as `tolerance 0` does on a warmup, makes a run take about five times as long.
- A scale of very many digits costs what such constants do, at each step whose entry changes. For a million such steps, a thousand digits add about half a second, or up to 2 seconds in a polynomial decay. Ten thousand digits, which is what 1e-9999 has, add about 4 seconds, or up to 20 in a decay with a large power.

## What's proved, and what's tested

### Proved

**Reading the schedule**
- A schedule that's accepted has just the format, peak, step count, tolerance and phases that its lines give, in order, and each parameter has the value that's written for it. src/grammar.stet says where the lines end and what they mean.
- Every constant is read as exactly the number that it spells. src/notation.stet says how numbers are written.
- `--scale K` multiplies each `from`, `to` and `value` by exactly K. It changes nothing else, not even `peak` or `above`. No run succeeds unless K is a constant greater than 0. The rules below are about the scaled schedule.
- `fitW` gives the W-bit format with the most fraction bits, up to 64, in which no entry overflows. If there's none, it gives UQW.0, and the schedule is rejected.

**The entries**
- Every entry is its piece's formula times 2^n, rounded down. The formulas are stated in `Phase.exact_value`, in src/phase.stet.
- A scaled entry is rounded only once: it's the written formula times K times 2^n, rounded down. If K is 1, however it's written, every exact value and entry is as it would be unscaled.
- No entry in a warmup is lower than the one before it.
- No entry overflows the format, exceeds the declared peak or is too coarse for the tolerance. Each entry is checked as it's compiled, and those checks reject a schedule only if an entry really breaks one of these rules. "Too coarse" is stated in `Tolerance.is_too_coarse`, in src/tolerance.stet.
- That rejection names the first step that breaks a rule, its phase and the right reason. The fraction bits that it asks for are the fewest that meet the tolerance, and it says "more than 64" only if none up to 64 do.
- With a tolerance, no step whose value is greater than `above` has an entry of 0.
- There's exactly one entry for each step, and each phase begins when the earlier ones have had all their steps.

**The outputs**
- The binary table has one word for each step, which reads back as that step's entry.
- Apart from its comment lines, the listing has one line for each step, which reads back as that step's entry and names that step.
- The report gives the largest entry, exactly in both hex and decimal, and the first step that has it. Its format, its counts, and each phase's start, piece and length are the schedule's, as are those in the listing's comments. src/wording.stet has the text of both.
- The report counts every step that was lost to 0, and no other, and names the first. It has that line only if there's such a step.
- A run that succeeds prints that report, for your schedule at your scale, and nothing else on standard output.
- No file is saved but the two outputs. Neither is touched until the whole schedule has compiled, and the schedule and the outputs have since been checked to be three different files.

### Where the proofs stop

They assume the claims of Stet's own libraries, including its big integers. They don't show that a run finishes. These are only tested:
- That the command accepts every valid schedule and K. A command that refused them all would still pass the proofs.
- That an unknown or repeated parameter is rejected, and the messages for mistakes in a schedule's text.
- Reading the command line, including that the scale is 1 if it's left out.
- Saving the outputs. Their bytes are proved right, but not that they reach the files. Tests show that each file gets its own bytes and is replaced whole, and that a full disk leaves both as they were.
- That runs which share their outputs leave one run's pair. It's proved that a run succeeds only if it checked its listing after it last saved, but not that the check, which compares a 64-bit checksum, is enough. A simulation tries three runs in many orders, and test/parallel.py tries eight real ones.
- That a rejection's message is the one that's printed, and the exit codes.
- That a link or another spelling of a path is seen to be the same file, and that a schedule is still known if it's moved onto an output. The check misses a link to an output that doesn't exist yet, and the moment that "The outputs" describes.
- That no input causes a panic or a hang.

test/reference.py runs the built program on 2,600 random schedules, 600 of them with a scale, and compares every byte of the table, the listing, the report and any rejection with what Python's exact fractions give. It fails unless they've included each word size, formats with no fraction bits and with no or negative integer bits, entries of all 128 bits, fitted formats, underflows, a loss of exactly the tolerance, each piece being too coarse and being scaled up and down, and a scale that crosses the peak each way. test/long_run.py runs two million steps. It checks the report, the warmup and a sample of the decays' entries, and that the whole listing matches the table. test/long_decay.py fits a million steps of decay, and checks every entry under one tolerance and the rejection under another. It also gets the same outputs by scaling a higher decay. test/long_scale.py puts a million steps of each piece just above and just below an entry, with a scale of a thousand digits, and limits each run's time.
