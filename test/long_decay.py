#!/usr/bin/env python3
"""Fits a decay of 0.99999 at each of a million steps to 16 bits, and holds it to a tolerance.

The same decay, written at three times the rate and scaled by 1/3, has to give the same outputs.
"""
import program
from program import LISTING, TABLE

STEPS = 1_000_000
GUARD_BITS = 200


def run(tolerance, start="3e-4", scale=None):
    schedule = f"""
format fit16
peak 3e-4
steps {STEPS}
tolerance {tolerance}
step-decay steps={STEPS} from={start} factor=0.99999 every=1
"""
    return program.run(schedule, scale, text=True, timeout=60)


# Each value times 2^200. It's short by less than a million, which is far too little to matter here.
values = [(3 << GUARD_BITS) // 10_000]
while len(values) < STEPS:
    values.append(values[-1] * 99_999 // 100_000)


def first_coarse_step(bits):
    """Returns the first step that loses more than a hundredth, or None."""
    unit = 1 << GUARD_BITS - bits
    return next((step for step, value in enumerate(values) if value % unit * 100 > value), None)


accepted = run("1/100 above=1e-6")
assert accepted.stdout.splitlines() == [
    "format UQ-11.27, in 2-byte little-endian words",
    "1,000,000 entries",
    "peak entry 0x9d49 = 0.000299997627735137939453125, first at step 0",
    "phase 1 begins at step 0: step-decay, 1,000,000 steps",
], accepted
assert TABLE.read_bytes() == b"".join((value >> GUARD_BITS - 27).to_bytes(2, "little") for value in values)

outputs = TABLE.read_bytes(), LISTING.read_bytes()
TABLE.unlink()
LISTING.unlink()
scaled = run("1/100 above=1e-6", start="9e-4", scale="1/3")
assert scaled.stdout == accepted.stdout, scaled
assert (TABLE.read_bytes(), LISTING.read_bytes()) == outputs

needed = next(bits for bits in range(65) if first_coarse_step(bits) is None)
rejected = run("1/100")
assert (rejected.returncode, rejected.stderr) == (1, (
    f"schedtab: in: step {first_coarse_step(27)}, in phase 1 (step-decay), is too coarse in UQ-11.27; "
    f"the tolerance needs {needed} fraction bits\n"
)), rejected
