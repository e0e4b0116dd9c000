# schedtab

A trainer that has only integers can't work out its learning rate from a formula, so it reads the rate from a table with one entry for each training step. schedtab makes that table. You write a schedule from pieces such as a warmup and a decay, and it saves a binary table for the trainer and a hex listing for you to read.

Each entry is the schedule's exact value at that step, times two to the number of fraction bits, rounded down. No floating point is used. A schedule that would overflow your format or exceed your peak is rejected.

## Running it

This is examples/small.schedule:

    format UQ0.32   # no integer bits, and 32 fraction bits
    peak   3e-4
    steps  10000

    warmup              steps=500   from=0     to=3e-4
    constant            steps=1500  value=3e-4
    step-decay          steps=3000  from=3e-4  factor=2/3  every=1000
    polynomial-decay    steps=4000  from=1e-4  to=1e-5     power=2
    inverse-time-decay  steps=1000  from=1e-5  rate=1/100

From the top of this project, build the program and compile that schedule:

    stet build
    tmp/main examples/small.schedule --table tmp/small.bin --listing tmp/small.hex

That saves the binary table and the hex listing, and prints a report:

    format UQ0.32, in 4-byte little-endian words
    10,000 entries
    peak entry 0x0013a92a = 0.0002999999560415744781494140625, first at step 500
    phase 1 begins at step 0: warmup, 500 steps
    phase 2 begins at step 500: constant, 1,500 steps
    phase 3 begins at step 2000: step-decay, 3,000 steps
    phase 4 begins at step 5000: polynomial-decay, 4,000 steps
    phase 5 begins at step 9000: inverse-time-decay, 1,000 steps

Some entries may be 0 though their exact values aren't. That alone rejects nothing, but a line such as `underflow in 5,085 steps, first at step 1` then follows the peak entry's.

The program exits with 0 if all went well, 1 if the schedule is rejected, 2 for a wrong command line or a schedule that can't be read, 3 if an output can't be written, and 102 if the system refuses the memory for the table.

## Writing a schedule

A schedule has a line for each setting, and a line for each phase. A `#` begins a comment.

- `format UQm.n` is unsigned, with m integer bits and n fraction bits. n is at most 64, and m + n is from 1 to 128. m may be negative: UQ-11.27 is a 16-bit format that holds values below 2^-11.
- `format fitW`, with W from 1 to 128, chooses the W-bit format with the most fraction bits, 64 at most, in which no entry overflows, or UQW.0 if there's none. Only the entries affect the choice, so the peak and a warmup's `to` needn't fit. All else is as if you had written that format.
- `peak` is the value that no entry may exceed.
- `steps` is the number of training steps. The phases, which run in the order written, have to add up to it.
- `tolerance 1/100`, or `tolerance 1/100 above=1e-6`, is optional. A step is *too coarse* if its exact value is greater than `above`, which is 0 by default, and its entry falls short of that value by more than this share of it. The share has to be below 1, and `tolerance 0` asks for exact entries.

A phase's line has a piece, `steps=N`, and each parameter in that piece's formula, just once and in any order. In the formulas, t counts from 0 to N - 1.

| Piece | Exact value | It needs |
|-|-|-|
| `warmup` | from + (to - from) × t/N | from ≤ to |
| `constant` | value | |
| `step-decay` | from × factor^⌊t/every⌋ | factor ≤ 1 |
| `polynomial-decay` | to + (from - to) × (1 - t/N)^power | to ≤ from |
| `inverse-time-decay` | from / (1 + rate × t) | |

A constant is written as `2`, `1/3`, `0.001` or `3e-4`, and is read exactly. `steps`, `every` and `power` are whole numbers from 1 up.

A line, and so a comment, ends at LF, at CR LF or at a lone CR, and at nothing else. They may be mixed, and the last line needn't have one.

### When a schedule is rejected

A schedule is rejected if any entry would overflow the format, exceed the peak or be too coarse, and the message names the first such step. For example, examples/coarse.schedule decays too far for 8 bits:

    format    fit8
    peak      3e-4
    steps     6
    tolerance 1/100

    step-decay  steps=6  from=3e-4  factor=1/10  every=2

Compile it:

    tmp/main examples/coarse.schedule --table tmp/coarse.bin --listing tmp/coarse.hex

That saves nothing, and exits with 1:

    schedtab: examples/coarse.schedule: step 2, in phase 1 (step-decay), is too coarse in UQ-11.19; the tolerance needs 23 fraction bits

Those are the fewest fraction bits with which no step of the whole schedule is too coarse, whatever would then overflow or exceed the peak.

## Scaling a schedule

`--scale K` multiplies the learning rate at every step by K, so one schedule serves a whole sweep:

    tmp/main examples/small.schedule --table tmp/half.bin --listing tmp/half.hex --scale 1/2

- K is written like any constant, and has to be greater than 0. It's 1 by default.
- Each `from`, `to` and `value` is multiplied exactly, so an entry is still rounded only once. A phase keeps its steps, and its `factor`, `every`, `power` or `rate`.
- A fitted format, the underflow line and the tolerance go by the scaled values. The outputs say nothing of the scale.
- `peak` and `above` stay as they're written. A scale that lifts an entry above the peak is rejected, so **declare a peak that's high enough for the top of your sweep.** To run examples/small.schedule at up to four times its rate, that's `peak 12e-4`.

### Don't sweep with `fitW`

With `fitW`, scales that differ by a power of two can give the very same bytes, and only the format moves. With `format fit16` and `peak 12e-4`, examples/small.schedule gives one binary table at the scales 1/4, 1/2, 1, 2 and 4, while its format goes from UQ-13.29 to UQ-9.25. A trainer that's set up for one format would run that whole sweep at one rate.

So **fit once at the top of the sweep, and write that format in the schedule.** Here the report for `--scale 4` gives UQ-9.25, so write `format UQ-9.25` in place of `format fit16`.

## The outputs

The **table** has no header. It's one little-endian word for each step, of the smallest size among 1, 2, 4, 8 and 16 bytes that holds the format. The **listing** has one entry on each line, with its step in a comment:

    // UQ0.32, 10,000 steps
    // phase 1 begins at step 0: warmup, 500 steps
    00000000  // 0
    00000a10  // 1

### An output can't be the schedule

The schedule and the two outputs have to be three different files, by any name or link. A schedule that's moved onto an output still counts as the schedule. That's checked as a run starts, again as saving begins, and once more before the listing is written. If a check fails, the run exits with 2, and changes no file.

The checks can't see a change during the save itself. That's a link that's made in the instant between a check and the opening of that output, or a schedule that's moved onto an output after the last check.

## Several runs at once

If runs share their outputs and all exit with 0, the table and the listing come from one of them. A run reads its listing back once it has saved the table. If another run's is there, it waits a moment and saves both again. After ten tries it exits with 3, and says that another run is writing its output. Read the pair only when every run has ended.

## Time and memory

A million steps take about 0.3 seconds, or up to about 3 with large powers, such as a decay of 0.99999 at every step. Those take longer with entries of 128 bits (about 7 seconds) or a factor of many digits (about 17 for a hundred). A long run of one entry is worked out only once, whatever its piece and scale. The table is built in memory, at up to 32 bytes a step.

Fitting and an ordinary scale add little to those times, and so do most tolerances. These add more:
- A tolerance that has to be checked at every step, as `tolerance 0` does on a warmup, makes a run take about five times as long.
- A scale of very many digits costs what such constants do, at each step whose entry changes. For a million such steps, a thousand digits add about half a second, or up to 2 seconds in a polynomial decay. Ten thousand digits, which is what 1e-9999 has, add about 4 seconds, or up to 20 in a decay with a large power.

## What's proved

`stet prove` proves these for every input. The proofs assume the claims of Stet's own libraries, including its big integers, and they don't show that a run finishes.

**Reading the schedule**
- A schedule that's accepted has just the format, peak, step count, tolerance and phases that its lines give, in order, and each parameter has the value that's written for it. src/grammar.stet says where the lines end and what they mean.
- Every constant is read as exactly the number that it spells. src/notation.stet says how numbers are written.
- `--scale K` multiplies each `from`, `to` and `value` by exactly K. It changes nothing else, not even `peak` or `above`. No run succeeds unless K is a constant greater than 0. The rules below are about the scaled schedule.
- `fitW` gives the W-bit format with the most fraction bits, up to 64, in which no entry overflows. If there's none, it gives UQW.0, and the schedule is rejected.

**The entries**
- Every entry is its piece's formula times 2^n, rounded down. The formulas are stated in `Phase.exact_value`, in src/phase.stet.
- A scaled entry is rounded only once: it's the written formula times K times 2^n, rounded down. If K is 1, however it's written, every exact value and entry is as it would be unscaled.
- No entry in a warmup is lower than the one before it.
- No entry overflows the format, exceeds the declared peak or is too coarse for the tolerance. Each entry is checked as it's compiled, and those checks reject a schedule only if an entry really breaks one of these rules. "Too coarse" is stated in `Tolerance.is_too_coarse`, in src/tolerance.stet.
- That rejection names the first step that breaks a rule, its phase and the right reason. The fraction bits that it asks for are the fewest that meet the tolerance, and it says "more than 64" only if none up to 64 do.
- With a tolerance, no step whose value is greater than `above` has an entry of 0.
- There's exactly one entry for each step, and each phase begins when the earlier ones have had all their steps.

**The outputs**
- The binary table has one word for each step, which reads back as that step's entry.
- Apart from its comment lines, the listing has one line for each step, which reads back as that step's entry and names that step.
- The report gives the largest entry, exactly in both hex and decimal, and the first step that has it. Its format, its counts, and each phase's start, piece and length are the schedule's, as are those in the listing's comments. src/wording.stet has the text of both.
- The report counts every step that was lost to 0, and no other, and names the first. It has that line only if there's such a step.
- A run that succeeds prints that report, for your schedule at your scale, and nothing else on standard output.
- No file is saved but the two outputs. Neither is touched until the whole schedule has compiled, and the schedule and the outputs have since been checked to be three different files.
- Unless an output is a device such as /dev/null, a run succeeds only if it checked its listing after it last saved.

## What's only tested

- The command accepts every valid schedule and K. A command that refused them all would still pass the proofs.
- An unknown or repeated parameter is rejected, and a mistake in a schedule's text gets the right message.
- The command line is read correctly, and the scale is 1 if it's left out.
- The outputs' bytes, which are proved right, reach the files. Each file gets its own bytes and is replaced whole, and a full disk leaves both as they were.
- Runs that share their outputs leave one run's pair. It isn't proved that checking the listing, by a 64-bit checksum, is enough for that.
- A rejection's message is the one that's printed, and the exit codes are right.
- A link or another spelling of a path is seen to be the same file, and a schedule is still known if it's moved onto an output. The check misses a link to an output that doesn't exist yet, and a change during the save itself.
- No input causes a panic or a hang.

`stet test --scripts` runs all of the tests. Those in src/*.tests try each module, and run the whole command on a simulated machine, where the disk can fail and three runs can race. The scripts run the built program:

| Script | What it does |
|-|-|
| test/reference.py | It compares every byte of the results of 2,600 random schedules with test/model.py, which uses Python's exact fractions. It fails unless they reach every case in test/cases.py. |
| test/long_run.py | It compiles two million steps, and checks the report, the listing, the warmup and a sample of the decays' entries. |
| test/long_decay.py | It fits a million steps of decay, checks every entry, and tries two tolerances and a scale. |
| test/long_scale.py | It times a million steps of each piece, which a scale of a thousand digits puts just beside an entry. |
| test/parallel.py | It starts eight runs at once, with their own outputs and with shared ones. |
| test/run.sh | It tries pipes, links, /dev/null, a table that's too large and wrong command lines. |
