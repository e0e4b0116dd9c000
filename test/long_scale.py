#!/usr/bin/env python3
"""Scales a million steps by a K of a thousand digits, which puts them just beside an entry.

It takes thousands of bits to tell which side such a value is on. That mustn't be paid at every step,
whichever piece stays there, and from whichever side.
"""
import math
import resource

import program
from program import TABLE

STEPS = 1_000_000
BELOW_A_THIRD, ABOVE_A_THIRD = "0." + "3" * 1000, "0." + "3" * 999 + "4"
CPU_SECONDS = 10  # A run should take about one. Time on the clock would depend on the other scripts.


def limit_cpu():
    resource.setrlimit(resource.RLIMIT_CPU, (CPU_SECONDS, CPU_SECONDS))


def table_of(phase, scale):
    schedule = f"format UQ0.32\npeak 1\nsteps {STEPS}\n{phase} steps={STEPS}\n"
    run = program.run(schedule, scale, text=True, preexec_fn=limit_cpu)
    assert run.returncode >= 0, f"{phase:.80} at {scale:.20} was stopped, with a limit of {CPU_SECONDS} s"
    assert run.returncode == 0, run.stderr
    return TABLE.read_bytes()


def words(entry, count):
    return entry.to_bytes(4, "little") * count


# Each of these stays at 3/4, which is scaled to nearly 1/4.
for phase in [
    "step-decay from=3/4 factor=1 every=1",
    "step-decay from=3/4 factor=7/7 every=3",
    "constant value=3/4",
    "warmup from=3/4 to=3/4",
    "polynomial-decay from=3/4 to=3/4 power=1000000",
    "inverse-time-decay from=3/4 rate=0",
]:
    assert table_of(phase, BELOW_A_THIRD) == words(0x3fffffff, STEPS), phase
    assert table_of(phase, ABOVE_A_THIRD) == words(0x40000000, STEPS), phase

# This one sinks toward 3/4. With w = (1 - t/N)^power, it's (3 + w)/4 times (1 - 10^-1000)/3, so it drops
# below 1/4 when w is below about 3 * 10^-1000. No step is close enough to that for a float to misjudge it.
for power in [10_000, 1_000_000, 2**48]:
    phase = f"polynomial-decay from=1 to=3/4 power={power}"
    drop = math.ceil(STEPS * -math.expm1((math.log(3) - 1000 * math.log(10)) / power))
    above, below = table_of(phase, ABOVE_A_THIRD), table_of(phase, BELOW_A_THIRD)
    assert above[4 * drop:] == words(0x40000000, STEPS - drop), phase
    assert below == above[:4 * drop] + words(0x3fffffff, STEPS - drop), phase
