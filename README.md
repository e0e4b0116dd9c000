# schedtab

Compiles a learning-rate schedule into a fixed-point table for an integer-only trainer. Each entry is the floor of the schedule's exact rational value at that step, times two to the number of fraction bits. No floating point is used.

    stet build
    tmp/main examples/small.schedule --table tmp/small.bin --listing tmp/small.hex

That saves the binary table and the hex listing, and prints a report:

    format UQ0.32, in 4-byte little-endian words
    10,000 entries
    peak entry 0x0013a92a = 0.0002999999560415744781494140625, first at step 500
    phase 1 begins at step 0: warmup, 500 steps
    phase 2 begins at step 500: constant, 1,500 steps
    phase 3 begins at step 2000: step-decay, 3,000 steps
    phase 4 begins at step 5000: polynomial-decay, 4,000 steps
    phase 5 begins at step 9000: inverse-time-decay, 1,000 steps

It exits with 1 if the schedule is rejected, 2 for a wrong command line or a schedule that can't be read, and 3 if an output can't be written.

## Writing a schedule

    format UQ0.32   # no integer bits, and 32 fraction bits
    peak   3e-4
    steps  10000

    warmup              steps=500   from=0     to=3e-4
    constant            steps=1500  value=3e-4
    step-decay          steps=3000  from=3e-4  factor=2/3  every=1000
    polynomial-decay    steps=4000  from=1e-4  to=1e-5     power=2
    inverse-time-decay  steps=1000  from=1e-5  rate=1/100

- `format UQm.n` is unsigned, with m integer bits and n fraction bits. n is at most 64, and m + n is from 1 to 128.
- `peak` is the value that no entry may exceed.
- `steps` is the number of training steps. The phases, which run in the order written, have to add up to it.
- A constant is written as `2`, `1/3`, `0.001` or `3e-4`, and is read exactly. `steps`, `every` and `power` are whole numbers from 1 up.

In a phase of N steps, t counts from 0 to N - 1:

| Piece | Exact value | It needs |
|-|-|-|
| `warmup` | from + (to - from) × t/N | from ≤ to |
| `constant` | value | |
| `step-decay` | from × factor^⌊t/every⌋ | factor ≤ 1 |
| `polynomial-decay` | to + (from - to) × (1 - t/N)^power | to ≤ from |
| `inverse-time-decay` | from / (1 + rate × t) | |

A schedule is rejected if any entry would overflow the format or exceed the peak, and the message names the first such step.

## The outputs

The **table** has no header. It's one little-endian word for each step, of the smallest size among 1, 2, 4, 8 and 16 bytes that holds the format. The **listing** has one entry on each line, with its step in a comment:

    // UQ0.32, 10,000 steps
    // phase 1 begins at step 0: warmup, 500 steps
    00000000  // 0
    00000a10  // 1

A million steps take about 0.3 seconds, or up to about 3 with large powers, such as a decay of 0.99999 at every step. The table is built in memory, at up to 32 bytes a step.

## What's proved, and what's tested

Proved, for every schedule once it has been parsed:
- Every entry is the floor of the formula above, times 2^n. The formulas are stated in `Phase.exact_value`, in src/phase.stet.
- No entry in a warmup is lower than the one before it.
- No entry overflows the format or exceeds the declared peak. Each is checked as it's compiled, and compiling refuses a schedule only if one really would.
- There's exactly one entry for each step, and each phase begins when the earlier ones have had all their steps.
- The step that's picked as the peak is the first that has the largest entry.
- The binary table's bytes are one word for each step, which reads back as that step's entry.
- No file is written unless the whole schedule has compiled.

Only tested:
- Parsing the schedule and its constants.
- The text of the listing, the report and the error messages, including the numbers in them.
- Saving the files, and refusing an output that is the schedule or the other output.
- That no input causes a panic or a hang.

test/reference.py runs the built program on 800 random schedules, and compares every byte of the table, the listing, the report and any rejection with what Python's exact fractions give. test/long_run.py checks a run of two million steps.
