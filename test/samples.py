"""Draws random schedules, which are often just within a limit or just past it."""
import random
import sys
from collections import namedtuple
from fractions import Fraction

import model
from model import Format, Schedule, Tolerance

# The program is given `text` and `scale`, which may be None. The model is given `schedule`, which is
# scaled and fitted. `written_highest` is the highest value before scaling.
Sample = namedtuple("Sample", "text scale schedule is_fitted written_highest")

sys.set_int_max_str_digits(0)  # A tolerance may be the exact loss of a long power.
rng = random.Random(1)


def constant(below):
    """Returns the text of a number from 0 up to `below`, in one of the ways to write it."""
    digits = rng.choice([1, 1, 2, 4, 19, 45])
    numerator = rng.randrange(below * 10**digits)
    denominator = rng.choice([1, 2, 3, 64, rng.randrange(1, 10**digits)])
    written = str(numerator)
    point = rng.randint(0, len(written))
    return rng.choice([
        f"{numerator // 10**digits}",
        f"{numerator}e-{digits}",
        f"{numerator // 10**digits}.{numerator % 10**digits:0{digits}}",
        f"{written[:point]}.{written[point:]}{rng.choice('eE')}{len(written) - point - digits:+}",
        f"{rng.randint(0, below * denominator)}/{denominator}",
    ])


def level(below, shrink):
    """Returns the text of a number from 0 up to `below` / 2^shrink."""
    text = constant(below)
    return str(Fraction(text) / 2**shrink) if shrink else text


def random_phase(below, shrink):
    """Returns a phase and its line."""
    steps = rng.choice([1, 2, 4, 16, rng.randint(1, 400)])
    low, high = sorted([level(below, shrink), level(below, shrink)], key=Fraction)
    factor, rate = constant(1), constant(5)
    every, power = rng.choice([1, 1, 2, 7, 500]), rng.choice([1, 2, 3, 10, 300])
    keyword, parameters = rng.choice([
        ("warmup", {"from": low, "to": high}),
        ("constant", {"value": high}),
        ("step-decay", {"from": high, "factor": factor, "every": every}),
        ("polynomial-decay", {"from": high, "to": low, "power": power}),
        ("inverse-time-decay", {"from": high, "rate": rate}),
    ])

    # Lengths are printed with commas. Python is too slow for this many steps of a power.
    if keyword in ["warmup", "constant", "inverse-time-decay"] and rng.random() < 0.1:
        steps += 1000

    words = [f"steps={steps}", *(f"{name}={text}" for name, text in parameters.items())]
    rng.shuffle(words)
    return model.phase_of(keyword, steps, parameters), " ".join([keyword, *words])


def random_format():
    fraction_bits = rng.choice([0, 0, 1, 8, 15, 31, 32, 63, 64, rng.randint(0, 64)])
    fewest, most = 0 if fraction_bits else 1, 128 - fraction_bits
    integer_bits = rng.choice([fewest, fewest, 1, 2, 64, most, rng.randint(fewest, most)])
    if fraction_bits > 1 and rng.random() < 0.25:
        integer_bits = -rng.choice([1, fraction_bits - 1, rng.randrange(1, fraction_bits)])
    return Format(integer_bits, fraction_bits)


def random_tolerance(values, fraction_bits):
    """Returns a tolerance and its line. It's often just what the values need, or just too tight."""
    hair = 1 - Fraction(1, 10**rng.choice([2, 60]))
    above = rng.choice([0, rng.choice(values), rng.choice(values) * hair, min(values), constant(1)])
    judged = [value for value in values if value > Fraction(above)]
    losses = [model.shortfall(value, fraction_bits) / value for value in judged]
    worst = max((loss for loss in losses if loss < 1), default=0)
    share = rng.choice([worst, worst, worst * hair, 0, "1/100", "0.5", "1e-9"])
    line = f"tolerance {share}" + (f" above={above}" if above else "")
    return Tolerance(Fraction(share), Fraction(above)), line


def random_scale():
    """Returns the text of a K for --scale."""
    text = rng.choice(["1", "1/4", "0.5", "2", "4", "1/3", "1e-2", "1e-30", constant(1), constant(3)])
    return text if Fraction(text) else random_scale()


def random_sample(has_tolerance, scale=None):
    format = random_format()

    # Constants that fill the format, or are a little too large for it, as well as usual ones.
    below = rng.choice([1, 1, 3, 10**19, *(times << max(format.integer_bits, 0) for times in [1, 1, 2, 3])])
    shrink = max(-format.integer_bits, 0)
    written, phase_lines = zip(*(random_phase(rng.choice([1, below]), shrink) for _ in range(rng.randint(1, 4))))
    written_highest = max(model.values_of(written))
    phases = model.scaled(written, Fraction(scale)) if scale else written
    values = model.values_of(phases)

    is_fitted = rng.random() < 0.25
    if is_fitted:
        format = model.fitted_format(rng.choice([1, 8, 16, 128, format.bits()]), phases)

    top, one = model.entry_for(max(values), format.fraction_bits), 2**format.fraction_bits
    just_enough, just_short = Fraction(top, one), Fraction(max(top * 1000 - 1, 0), one * 1000)
    peak = rng.choice([max(values), max(values), just_enough, just_short, level(below, shrink)])
    if scale and rng.random() < 0.2:
        peak = written_highest

    format_text = f"fit{format.bits()}" if is_fitted else format.name()
    lines = [f"format {format_text}", f"peak {peak}", f"steps {len(values)}", *phase_lines]
    tolerance = None
    if has_tolerance:
        tolerance, line = random_tolerance(values, format.fraction_bits)
        lines.insert(rng.randint(0, len(lines)), line)

    schedule = Schedule(format, Fraction(peak), tolerance, phases)
    return Sample(model.text_of(lines), scale, schedule, is_fitted, written_highest)
