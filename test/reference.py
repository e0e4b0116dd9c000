#!/usr/bin/env python3
"""Compares the built program, $PROGRAM, with Python's exact fractions on random schedules.

Every byte counts: the table, the listing, the report, and the message for a rejected schedule.
"""
import math
import random
import sys
from collections import namedtuple
from decimal import Decimal, localcontext
from fractions import Fraction

import program
from program import LISTING, TABLE

Phase = namedtuple("Phase", "keyword parameters values")
Tolerance = namedtuple("Tolerance", "share above")
Outcome = namedtuple("Outcome", "exit_code stdout stderr table listing")
OLD_TABLE, OLD_LISTING = b"old table", b"old listing"

sys.set_int_max_str_digits(0)  # A tolerance may be the exact loss of a long power.
rng = random.Random(1)
reached = set()  # The cases that the random schedules have covered.


def constant(below):
    """Returns the text of a number from 0 up to `below`, in one of the ways to write it."""
    digits = rng.choice([1, 1, 2, 4, 19, 45])
    numerator = rng.randrange(below * 10**digits)
    denominator = rng.choice([1, 2, 3, 64, rng.randrange(1, 10**digits)])
    written = str(numerator)
    point = rng.randint(0, len(written))
    return rng.choice([
        f"{numerator // 10**digits}",
        f"{numerator}e-{digits}",
        f"{numerator // 10**digits}.{numerator % 10**digits:0{digits}}",
        f"{written[:point]}.{written[point:]}{rng.choice('eE')}{len(written) - point - digits:+}",
        f"{rng.randint(0, below * denominator)}/{denominator}",
    ])


def level(below, shrink):
    """Returns the text of a number from 0 up to `below` / 2^shrink."""
    text = constant(below)
    return str(Fraction(text) / 2**shrink) if shrink else text


def random_phase(below, shrink):
    n = rng.choice([1, 2, 4, 16, rng.randint(1, 400)])
    low, high = sorted([level(below, shrink), level(below, shrink)], key=Fraction)
    factor, rate = constant(1), constant(5)
    every, power = rng.choice([1, 1, 2, 7, 500]), rng.choice([1, 2, 3, 10, 300])
    a, b = Fraction(low), Fraction(high)
    keyword, parameters, value = rng.choice([
        ("warmup", f"from={low} to={high}", lambda t: a + (b - a) * t / n),
        ("constant", f"value={high}", lambda t: b),
        ("step-decay", f"from={high} factor={factor} every={every}",
         lambda t: b * Fraction(factor) ** (t // every)),
        ("polynomial-decay", f"from={high} to={low} power={power}",
         lambda t: a + (b - a) * (1 - Fraction(t, n)) ** power),
        ("inverse-time-decay", f"from={high} rate={rate}", lambda t: b / (1 + Fraction(rate) * t)),
    ])

    # Lengths are printed with commas. Python is too slow for this many steps of a power.
    if keyword in ["warmup", "constant", "inverse-time-decay"] and rng.random() < 0.1:
        n += 1000

    words = [f"steps={n}", *parameters.split()]
    rng.shuffle(words)
    return Phase(keyword, " ".join(words), [value(t) for t in range(n)])


def counted(count, singular, plural):
    return f"{count:,} {singular if count == 1 else plural}"


def exact_decimal(entry, one):
    with localcontext(prec=200):
        return f"{(Decimal(entry) / one).normalize():f}"


def shortfall(value, fraction_bits):
    return value - Fraction(math.floor(value * 2**fraction_bits), 2**fraction_bits)


def is_too_coarse(value, fraction_bits, tolerance):
    return value > tolerance.above and shortfall(value, fraction_bits) > tolerance.share * value


def needed_bits(phases, tolerance):
    for bits in range(65):
        if not any(is_too_coarse(value, bits, tolerance) for phase in phases for value in phase.values):
            reached.add("needs one bit" if bits == 1 else "needs several bits")
            return counted(bits, "fraction bit", "fraction bits")
    reached.add("needs too many bits")
    return "more than 64 fraction bits"


def expected_outcome(integer_bits, fraction_bits, peak, tolerance, phases):
    name = f"UQ{integer_bits}.{fraction_bits}"
    bits, one = integer_bits + fraction_bits, 2**fraction_bits
    hex_digits = (bits + 3) // 4
    entries, headings, listed, lost = [], [], [], []
    for number, (keyword, _, values) in enumerate(phases, 1):
        length = counted(len(values), "step", "steps")
        headings.append(f"phase {number} begins at step {len(entries)}: {keyword}, {length}")
        listed.append(f"// {headings[-1]}")
        for step_in_phase, value in enumerate(values):
            entry, step = math.floor(value * one), len(entries)
            problem = None
            if entry >= 2**bits:
                problem = f"overflows {name}, which holds values below 2^{integer_bits}"
            elif Fraction(entry, one) > peak:
                problem = "exceeds the declared peak"
            elif tolerance and is_too_coarse(value, fraction_bits, tolerance):
                problem = f"is too coarse in {name}; the tolerance needs {needed_bits(phases, tolerance)}"
                reached.add(f"a {keyword} that's too coarse")
            if problem:
                which, where = "later" if number > 1 else "first", "inside" if step_in_phase else "at"
                reached.add(f"{problem.split()[0]} {where} a {which} phase")
                message = f"schedtab: in: step {step}, in phase {number} ({keyword}), {problem}\n"
                return Outcome(1, b"", message.encode(), OLD_TABLE, OLD_LISTING)
            if entry == 0 and value != 0:
                lost.append(step)
            entries.append(entry)
            listed.append(f"{entry:0{hex_digits}x}  // {step}")

    width = next(size for size in [1, 2, 4, 8, 16] if bits <= 8 * size)
    top = max(entries)
    report = [
        f"format {name}, in {width}-byte little-endian words",
        counted(len(entries), "entry", "entries"),
        f"peak entry 0x{top:0{hex_digits}x} = {exact_decimal(top, one)}, first at step {entries.index(top)}",
        *([f"underflow in {counted(len(lost), 'step', 'steps')}, first at step {lost[0]}"] if lost else []),
        *headings,
    ]
    listing = [f"// {name}, {counted(len(entries), 'step', 'steps')}", *listed]
    reached.update(case for case, holds in {
        f"{width}-byte words": True,
        "no fraction bits": fraction_bits == 0 and top > 0,
        "no integer bits": integer_bits == 0 and top > 0,
        "negative integer bits": integer_bits < 0 and top > 0,
        "a value above 2^64": top > 2**64 * one,
        "an entry of 128 bits": top >= 2**127,
        "a peak of 0": top == 0,
        "one underflow": len(lost) == 1,
        "a thousand underflows": len(lost) >= 1000,
        "true zeros beside lost ones": 0 < len(lost) < entries.count(0),
        "a loss of exactly the share": tolerance and tolerance.share > 0 and any(
            value > tolerance.above and shortfall(value, fraction_bits) == tolerance.share * value
            for phase in phases for value in phase.values),
        "an excused underflow": tolerance and lost,
        "one entry": len(entries) == 1,
        "a long phase": any(len(phase.values) >= 1000 for phase in phases),
    }.items() if holds)
    table = b"".join(entry.to_bytes(width, "little") for entry in entries)
    return Outcome(0, lines_of(report), b"", table, lines_of(listing))


def fitted_fraction_bits(width, values):
    highest = max(values)
    fitting = [bits for bits in range(65) if math.floor(highest * 2**bits) < 2**width]
    reached.add("fitted to " + ("nothing" if not fitting else "64 bits" if 64 in fitting else "fewer bits"))
    return max(fitting, default=0)


def lines_of(lines):
    return "".join(f"{line}\n" for line in lines).encode()


def actual_outcome(schedule, scale):
    TABLE.write_bytes(OLD_TABLE)
    LISTING.write_bytes(OLD_LISTING)
    run = program.run(schedule, scale)
    return Outcome(run.returncode, run.stdout, run.stderr, TABLE.read_bytes(), LISTING.read_bytes())


def random_tolerance(values, fraction_bits):
    """Returns a tolerance and its line. It's often just what the values need, or just too tight."""
    hair = 1 - Fraction(1, 10**rng.choice([2, 60]))
    above = rng.choice([0, rng.choice(values), rng.choice(values) * hair, min(values), constant(1)])
    judged = [value for value in values if value > Fraction(above)]
    losses = [shortfall(value, fraction_bits) / value for value in judged]
    worst = max((loss for loss in losses if loss < 1), default=0)
    share = rng.choice([worst, worst, worst * hair, 0, "1/100", "0.5", "1e-9"])
    line = f"tolerance {share}" + (f" above={above}" if above else "")
    return Tolerance(Fraction(share), Fraction(above)), line


def random_scale():
    """Returns the text of a K for --scale."""
    text = rng.choice(["1", "1/4", "0.5", "2", "4", "1/3", "1e-2", "1e-30", constant(1), constant(3)])
    return text if Fraction(text) else random_scale()


def check_random_schedule(has_tolerance, scale=None):
    fraction_bits = rng.choice([0, 0, 1, 8, 15, 31, 32, 63, 64, rng.randint(0, 64)])
    fewest, most = 0 if fraction_bits else 1, 128 - fraction_bits
    integer_bits = rng.choice([fewest, fewest, 1, 2, 64, most, rng.randint(fewest, most)])
    if fraction_bits > 1 and rng.random() < 0.25:
        integer_bits = -rng.choice([1, fraction_bits - 1, rng.randrange(1, fraction_bits)])

    # Constants that fill the format, or are a little too large for it, as well as usual ones.
    below = rng.choice([1, 1, 3, 10**19, *(times << max(integer_bits, 0) for times in [1, 1, 2, 3])])
    shrink = max(-integer_bits, 0)
    phases = [random_phase(rng.choice([1, below]), shrink) for _ in range(rng.randint(1, 4))]
    written_highest = max(value for phase in phases for value in phase.values)
    if scale:
        phases = [phase._replace(values=[Fraction(scale) * value for value in phase.values]) for phase in phases]
    values = [value for phase in phases for value in phase.values]
    written_format = f"UQ{integer_bits}.{fraction_bits}"
    if rng.random() < 0.25:
        width = rng.choice([1, 8, 16, 128, integer_bits + fraction_bits])
        written_format, fraction_bits = f"fit{width}", fitted_fraction_bits(width, values)
        integer_bits = width - fraction_bits

    top, one = math.floor(max(values) * 2**fraction_bits), 2**fraction_bits
    just_enough, just_short = Fraction(top, one), Fraction(max(top * 1000 - 1, 0), one * 1000)
    peak = rng.choice([max(values), max(values), just_enough, just_short, level(below, shrink)])
    if scale and rng.random() < 0.2:
        peak = written_highest
    lines = [
        f"format {written_format}",
        f"peak {peak}",
        f"steps {len(values)}",
        *(f"{phase.keyword} {phase.parameters}" for phase in phases),
    ]
    tolerance = None
    if has_tolerance:
        tolerance, line = random_tolerance(values, fraction_bits)
        lines.insert(rng.randint(0, len(lines)), line)
    schedule = lines_of(lines).decode()

    expected = expected_outcome(integer_bits, fraction_bits, Fraction(peak), tolerance, phases)
    for part, got, wanted in zip(Outcome._fields, actual_outcome(schedule, scale), expected):
        assert got == wanted, f"At scale {scale}:\n{schedule}{part} is {got!r:.600}\nand not {wanted!r:.600}"

    if scale and Fraction(scale) != 1:
        way = "up" if Fraction(scale) > 1 else "down"
        if expected.exit_code == 0 and top > 0:
            reached.update(f"a {phase.keyword} scaled {way}" for phase in phases)
        reached.update(case for case, holds in {
            f"scaled {way} and fitted": written_format.startswith("fit") and expected.exit_code == 0,
            f"scaled {way} and too coarse": b"too coarse" in expected.stderr,
            "scaled past its peak": written_highest <= Fraction(peak) and b"exceeds" in expected.stderr,
            "scaled under its peak": written_highest > Fraction(peak) and expected.exit_code == 0,
        }.items() if holds)


for has_tolerance in [False] * 1300 + [True] * 700:
    check_random_schedule(has_tolerance)
for has_tolerance in [False, True] * 300:
    check_random_schedule(has_tolerance, random_scale())

keywords = ["warmup", "constant", "step-decay", "polynomial-decay", "inverse-time-decay"]
wanted_cases = {
    *(f"{width}-byte words" for width in [1, 2, 4, 8, 16]),
    *(f"{problem} {where} a {which} phase"
      for problem in ["overflows", "exceeds", "is"]
      for where in ["at", "inside"] for which in ["first", "later"]),
    "no fraction bits", "no integer bits", "a value above 2^64", "an entry of 128 bits",
    "a peak of 0", "one entry", "a long phase", "negative integer bits",
    "fitted to nothing", "fitted to 64 bits", "fitted to fewer bits",
    "one underflow", "a thousand underflows", "true zeros beside lost ones",
    *(f"a {keyword} that's too coarse" for keyword in keywords),
    "needs one bit", "needs several bits", "needs too many bits",
    "a loss of exactly the share", "an excused underflow",
    *(f"a {keyword} scaled {way}" for keyword in keywords for way in ["up", "down"]),
    *(f"scaled {way} and {what}" for way in ["up", "down"] for what in ["fitted", "too coarse"]),
    "scaled past its peak", "scaled under its peak",
}
assert reached == wanted_cases, f"no schedule had {wanted_cases - reached}"
