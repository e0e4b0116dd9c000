#!/usr/bin/env python3
"""Compares the built program, $PROGRAM, with Python's exact fractions on random schedules."""
import math
import os
import random
import subprocess
from fractions import Fraction
from pathlib import Path

rng = random.Random(1)


def constant(below):
    """Returns the text of a number from 0 up to `below`, in one of the ways to write it."""
    digits = rng.choice([1, 1, 2, 4, 19, 45])
    numerator = rng.randrange(below * 10**digits)
    denominator = rng.choice([1, 2, 3, 64, rng.randrange(1, 10**digits)])
    return rng.choice([
        f"{numerator}e-{digits}",
        f"{numerator // 10**digits}.{numerator % 10**digits:0{digits}}",
        f"{rng.randint(0, below * denominator)}/{denominator}",
    ])


def random_phase(below):
    """Returns a phase's keyword, its parameters, and its exact value at each step."""
    n = rng.choice([1, 2, 4, 16, rng.randint(1, 400)])
    low, high = sorted([constant(below), constant(below)], key=Fraction)
    factor, rate = constant(1), constant(5)
    every, power = rng.choice([1, 1, 2, 7, 500]), rng.choice([1, 2, 3, 10, 300])
    a, b = Fraction(low), Fraction(high)
    keyword, parameters, value = rng.choice([
        ("warmup", f"from={low} to={high}", lambda t: a + (b - a) * t / n),
        ("constant", f"value={high}", lambda t: b),
        ("step-decay", f"from={high} factor={factor} every={every}",
         lambda t: b * Fraction(factor) ** (t // every)),
        ("polynomial-decay", f"from={high} to={low} power={power}",
         lambda t: a + (b - a) * (1 - Fraction(t, n)) ** power),
        ("inverse-time-decay", f"from={high} rate={rate}", lambda t: b / (1 + Fraction(rate) * t)),
    ])
    return keyword, f"steps={n} {parameters}", [value(t) for t in range(n)]


def check_random_schedule():
    """Returns how the schedule was expected to end."""
    integer_bits, fraction_bits = rng.choice([0, 1, 2, 64]), rng.choice([1, 8, 15, 31, 32, 63, 64])
    bits, scale = integer_bits + fraction_bits, 2**fraction_bits
    below = rng.choice([1, 1, 3, 10**19])
    phases = [random_phase(below) for _ in range(rng.randint(1, 4))]
    values = [value for _, _, part in phases for value in part]
    entries = [math.floor(value * scale) for value in values]
    peak = rng.choice([max(values), max(values), constant(below)])
    lines = [f"format UQ{integer_bits}.{fraction_bits}", f"peak {peak}", f"steps {len(entries)}"]
    Path("in").write_text("\n".join(lines + [f"{word} {rest}" for word, rest, _ in phases]))
    command = [os.environ["PROGRAM"], "in", "--table", "bin", "--listing", "hex"]
    run = subprocess.run(command, capture_output=True, text=True)

    for step, entry in enumerate(entries):
        if entry >= 2**bits or Fraction(entry, scale) > Fraction(peak):
            problem = "overflows" if entry >= 2**bits else "exceeds"
            assert run.returncode == 1 and f"step {step}," in run.stderr and problem in run.stderr, run
            return problem

    assert run.returncode == 0, run
    width = next(size for size in [1, 2, 4, 8, 16] if bits <= 8 * size)
    assert Path("bin").read_bytes() == b"".join(entry.to_bytes(width, "little") for entry in entries)
    listed = [line for line in Path("hex").read_text().splitlines() if not line.startswith("//")]
    assert listed == [f"{entry:0{(bits + 3) // 4}x}  // {step}" for step, entry in enumerate(entries)]

    report = run.stdout.splitlines()
    _, _, peak_hex, _, peak_decimal, _, _, _, peak_step = report[2].replace(",", "").split()
    assert int(peak_hex, 16) == Fraction(peak_decimal) * scale == max(entries), run
    assert int(peak_step) == entries.index(max(entries)), run
    assert len(report) == 3 + len(phases), run
    start = 0
    for index, (keyword, _, part) in enumerate(phases):
        assert report[3 + index].startswith(f"phase {index + 1} begins at step {start}: {keyword},"), run
        start += len(part)
    return "compiles"


outcomes = set()
for _ in range(400):
    try:
        outcomes.add(check_random_schedule())
    except AssertionError:
        print(Path("in").read_text())
        raise
assert outcomes == {"compiles", "overflows", "exceeds"}, outcomes
