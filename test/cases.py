"""The cases that the random schedules have to reach, and which of them a sample does."""
from fractions import Fraction

import model

WANTED = {
    *(f"{width}-byte words" for width in [1, 2, 4, 8, 16]),
    *(f"{problem} fault {where} a {which} phase"
      for problem in ["overflow", "peak", "tolerance"]
      for where in ["at", "inside"] for which in ["first", "later"]),
    "no fraction bits", "no integer bits", "a value above 2^64", "an entry of 128 bits",
    "a peak of 0", "one entry", "a long phase", "negative integer bits",
    "fitted to nothing", "fitted to 64 bits", "fitted to fewer bits",
    "one underflow", "a thousand underflows", "true zeros beside lost ones",
    *(f"a {keyword} that's too coarse" for keyword in model.FORMULAS),
    "needs one bit", "needs several bits", "needs too many bits",
    "a loss of exactly the share", "an excused underflow",
    *(f"a {keyword} scaled {way}" for keyword in model.FORMULAS for way in ["up", "down"]),
    *(f"scaled {way} and {what}" for way in ["up", "down"] for what in ["fitted", "too coarse"]),
    "scaled past its peak", "scaled under its peak",
}


def reached_by(sample):
    fault = model.first_fault(sample.schedule)
    cases = rejected_cases(sample.schedule, fault) if fault else accepted_cases(sample.schedule)
    if sample.is_fitted:
        cases |= fitted_cases(sample.schedule)
    if sample.scale and Fraction(sample.scale) != 1:
        cases |= scaled_cases(sample, fault)
    return {case for case, holds in cases.items() if holds}


def rejected_cases(schedule, fault):
    where = "at" if fault.step == model.start_of(schedule.phases, fault.phase_number) else "inside"
    which = "first" if fault.phase_number == 1 else "later"
    cases = {f"{fault.problem} fault {where} a {which} phase": True}
    if fault.problem == "tolerance":
        needed = model.needed_bits(schedule)
        cases |= {
            f"a {schedule.phases[fault.phase_number - 1].keyword} that's too coarse": True,
            "needs one bit": needed == 1,
            "needs several bits": needed is not None and needed > 1,
            "needs too many bits": needed is None,
        }
    return cases


def accepted_cases(schedule):
    format, _, tolerance, phases = schedule
    entries, lost = model.entries_of(schedule), model.lost_steps(schedule)
    top = max(entries)
    return {
        f"{format.word_bytes()}-byte words": True,
        "no fraction bits": format.fraction_bits == 0 and top > 0,
        "no integer bits": format.integer_bits == 0 and top > 0,
        "negative integer bits": format.integer_bits < 0 and top > 0,
        "a value above 2^64": top > 2**64 * 2**format.fraction_bits,
        "an entry of 128 bits": top >= 2**127,
        "a peak of 0": top == 0,
        "one underflow": len(lost) == 1,
        "a thousand underflows": len(lost) >= 1000,
        "true zeros beside lost ones": 0 < len(lost) < entries.count(0),
        "a loss of exactly the share": tolerance and tolerance.share > 0 and any(
            value > tolerance.above and model.shortfall(value, format.fraction_bits) == tolerance.share * value
            for value in model.values_of(phases)),
        "an excused underflow": tolerance and lost,
        "one entry": len(entries) == 1,
        "a long phase": any(len(phase.values) >= 1000 for phase in phases),
    }


def fitted_cases(schedule):
    format = schedule.format
    fits = max(model.entries_of(schedule)) < 2**format.bits()
    return {
        "fitted to nothing": not fits,
        "fitted to 64 bits": format.fraction_bits == 64,
        "fitted to fewer bits": fits and format.fraction_bits < 64,
    }


def scaled_cases(sample, fault):
    schedule, problem = sample.schedule, fault and fault.problem
    way = "up" if Fraction(sample.scale) > 1 else "down"
    has_entries_above_0 = not fault and any(model.entries_of(schedule))
    return {
        **{f"a {phase.keyword} scaled {way}": has_entries_above_0 for phase in schedule.phases},
        f"scaled {way} and fitted": sample.is_fitted and not fault,
        f"scaled {way} and too coarse": problem == "tolerance",
        "scaled past its peak": sample.written_highest <= schedule.peak and problem == "peak",
        "scaled under its peak": sample.written_highest > schedule.peak and not fault,
    }
