"""A slow model of the program, in Python's exact fractions. It works out every step by itself."""
from collections import namedtuple
from decimal import Decimal, localcontext
from fractions import Fraction

# `values` has the exact value at each of the phase's steps, and `tolerance` may be None.
Phase = namedtuple("Phase", "keyword values")
Tolerance = namedtuple("Tolerance", "share above")
Schedule = namedtuple("Schedule", "format peak tolerance phases")

# `problem` is "overflow", "peak" or "tolerance". Phases are numbered from 1, and steps from 0.
Fault = namedtuple("Fault", "problem step phase_number")

# `table` and `listing` are None if the run has to leave them alone.
Outcome = namedtuple("Outcome", "exit_code stdout stderr table listing")


class Format(namedtuple("Format", "integer_bits fraction_bits")):
    def name(self):
        return f"UQ{self.integer_bits}.{self.fraction_bits}"

    def bits(self):
        return self.integer_bits + self.fraction_bits

    def word_bytes(self):
        return next(size for size in [1, 2, 4, 8, 16] if self.bits() <= 8 * size)

    def hex(self, entry):
        return f"{entry:0{(self.bits() + 3) // 4}x}"

    def decimal(self, entry):
        with localcontext(prec=200):
            return f"{(Decimal(entry) / 2**self.fraction_bits).normalize():f}"


# Each piece's exact value at step t of n, given its parameters p.
FORMULAS = {
    "warmup": lambda p, t, n: p["from"] + (p["to"] - p["from"]) * t / n,
    "constant": lambda p, t, n: p["value"],
    "step-decay": lambda p, t, n: p["from"] * p["factor"] ** (t // p["every"]),
    "polynomial-decay": lambda p, t, n: p["to"] + (p["from"] - p["to"]) * (1 - Fraction(t, n)) ** p["power"],
    "inverse-time-decay": lambda p, t, n: p["from"] / (1 + p["rate"] * t),
}


def phase_of(keyword, steps, parameters):
    numbers = {name: Fraction(text) for name, text in parameters.items()}
    return Phase(keyword, [FORMULAS[keyword](numbers, t, steps) for t in range(steps)])


def scaled(phases, scale):
    return [Phase(keyword, [scale * value for value in values]) for keyword, values in phases]


def values_of(phases):
    return [value for phase in phases for value in phase.values]


def start_of(phases, number):
    return sum(len(phase.values) for phase in phases[:number - 1])


def entry_for(value, fraction_bits):
    return value.numerator * 2**fraction_bits // value.denominator


def entries_of(schedule):
    return [entry_for(value, schedule.format.fraction_bits) for value in values_of(schedule.phases)]


def lost_steps(schedule):
    return [step for step, value in enumerate(values_of(schedule.phases))
            if value != 0 and entry_for(value, schedule.format.fraction_bits) == 0]


def fitted_format(width, phases):
    highest = max(values_of(phases))
    fraction_bits = max((bits for bits in range(65) if entry_for(highest, bits) < 2**width), default=0)
    return Format(width - fraction_bits, fraction_bits)


def shortfall(value, fraction_bits):
    return value - Fraction(entry_for(value, fraction_bits), 2**fraction_bits)


def is_too_coarse(value, fraction_bits, tolerance):
    return value > tolerance.above and shortfall(value, fraction_bits) > tolerance.share * value


def needed_bits(schedule):
    """Returns the fewest fraction bits that meet the tolerance, or None if 64 won't do."""
    values = values_of(schedule.phases)
    return next((bits for bits in range(65)
                 if not any(is_too_coarse(value, bits, schedule.tolerance) for value in values)), None)


def first_fault(schedule):
    fraction_bits = schedule.format.fraction_bits
    for number, phase in enumerate(schedule.phases, 1):
        for step, value in enumerate(phase.values, start_of(schedule.phases, number)):
            entry = entry_for(value, fraction_bits)
            if entry >= 2**schedule.format.bits():
                return Fault("overflow", step, number)
            if Fraction(entry, 2**fraction_bits) > schedule.peak:
                return Fault("peak", step, number)
            if schedule.tolerance and is_too_coarse(value, fraction_bits, schedule.tolerance):
                return Fault("tolerance", step, number)
    return None


def counted(count, singular, plural):
    return f"{count:,} {singular if count == 1 else plural}"


def text_of(lines):
    return "".join(f"{line}\n" for line in lines)


def rejection(schedule, fault):
    format = schedule.format
    if fault.problem == "overflow":
        problem = f"overflows {format.name()}, which holds values below 2^{format.integer_bits}"
    elif fault.problem == "peak":
        problem = "exceeds the declared peak"
    else:
        bits = needed_bits(schedule)
        needed = "more than 64 fraction bits" if bits is None else counted(bits, "fraction bit", "fraction bits")
        problem = f"is too coarse in {format.name()}; the tolerance needs {needed}"
    keyword = schedule.phases[fault.phase_number - 1].keyword
    return f"step {fault.step}, in phase {fault.phase_number} ({keyword}), {problem}"


def heading(phases, number):
    keyword, values = phases[number - 1]
    length = counted(len(values), "step", "steps")
    return f"phase {number} begins at step {start_of(phases, number)}: {keyword}, {length}"


def report(schedule, entries):
    format, top, lost = schedule.format, max(entries), lost_steps(schedule)
    return text_of([
        f"format {format.name()}, in {format.word_bytes()}-byte little-endian words",
        counted(len(entries), "entry", "entries"),
        f"peak entry 0x{format.hex(top)} = {format.decimal(top)}, first at step {entries.index(top)}",
        *([f"underflow in {counted(len(lost), 'step', 'steps')}, first at step {lost[0]}"] if lost else []),
        *(heading(schedule.phases, number) for number in range(1, len(schedule.phases) + 1)),
    ])


def listing(schedule, entries):
    lines = [f"// {schedule.format.name()}, {counted(len(entries), 'step', 'steps')}"]
    for number, phase in enumerate(schedule.phases, 1):
        start = start_of(schedule.phases, number)
        lines.append(f"// {heading(schedule.phases, number)}")
        lines += [f"{schedule.format.hex(entries[step])}  // {step}"
                  for step in range(start, start + len(phase.values))]
    return text_of(lines)


def expected_outcome(schedule, file_name):
    if fault := first_fault(schedule):
        return Outcome(1, b"", f"schedtab: {file_name}: {rejection(schedule, fault)}\n".encode(), None, None)
    entries = entries_of(schedule)
    table = b"".join(entry.to_bytes(schedule.format.word_bytes(), "little") for entry in entries)
    return Outcome(0, report(schedule, entries).encode(), b"", table, listing(schedule, entries).encode())
