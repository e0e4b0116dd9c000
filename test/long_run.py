#!/usr/bin/env python3
"""Compiles two million steps with 64 fraction bits, with powers far too long to work out each time."""
import bisect

import program
from program import LISTING, TABLE

SCHEDULE = """
format UQ1.64
peak 1
steps 2000000
warmup steps=500000 from=0 to=1
step-decay steps=1000000 from=1 factor=0.99999 every=1
polynomial-decay steps=500000 from=1/3 to=0 power=1000
"""
report = program.run(SCHEDULE, check=True, text=True).stdout
headings = {
    0: "phase 1 begins at step 0: warmup, 500,000 steps",
    500_000: "phase 2 begins at step 500000: step-decay, 1,000,000 steps",
    1_500_000: "phase 3 begins at step 1500000: polynomial-decay, 500,000 steps",
}

# The polynomial decay is lost to 0 from the first step at which it's below 2^-64.
kept = bisect.bisect(range(500_000), False, key=lambda step: (500_000 - step)**1000 << 64 < 3 * 500_000**1000)
assert report.splitlines() == [
    "format UQ1.64, in 16-byte little-endian words",
    "2,000,000 entries",
    "peak entry 0x10000000000000000 = 1, first at step 500000",
    f"underflow in {500_000 - kept:,} steps, first at step {1_500_000 + kept}",
    *headings.values(),
], report

table = TABLE.read_bytes()
entries = [int.from_bytes(table[at:at + 16], "little") for at in range(0, len(table), 16)]
assert len(table) == 16 * 2_000_000
assert entries[:500_000] == [(step << 64) // 500_000 for step in range(500_000)]
for step in [0, 1, 120, 121, 122, 4096, 65_535, 999_999]:
    assert entries[500_000 + step] == (99_999**step << 64) // 100_000**step, step
for step in [0, 1, 777, 15_000, 499_999]:
    assert entries[1_500_000 + step] == ((500_000 - step)**1000 << 64) // (3 * 500_000**1000), step

with open(LISTING, newline="") as listing:
    assert next(listing) == "// UQ1.64, 2,000,000 steps\n"
    for step, entry in enumerate(entries):
        if step in headings:
            assert next(listing) == f"// {headings[step]}\n", step
        assert next(listing) == f"{entry:017x}  // {step}\n", step
    assert listing.read() == ""
