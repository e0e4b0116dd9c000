#!/usr/bin/env python3
"""Compares the built program, $PROGRAM, with model.py on random schedules.

Every byte counts: the table, the listing, the report, and the message for a rejected schedule.
"""
import cases
import model
import program
from model import Outcome
from samples import random_sample, random_scale

OLD_TABLE, OLD_LISTING = b"old table", b"old listing"


def samples():
    for has_tolerance in [False] * 1300 + [True] * 700:
        yield random_sample(has_tolerance)
    for has_tolerance in [False, True] * 300:
        yield random_sample(has_tolerance, random_scale())


def actual_outcome(sample):
    program.TABLE.write_bytes(OLD_TABLE)
    program.LISTING.write_bytes(OLD_LISTING)
    run = program.run(sample.text, sample.scale)
    table, listing = program.TABLE.read_bytes(), program.LISTING.read_bytes()
    return Outcome(run.returncode, run.stdout, run.stderr,
                   None if table == OLD_TABLE else table, None if listing == OLD_LISTING else listing)


def check(sample):
    expected = model.expected_outcome(sample.schedule, program.SCHEDULE)
    for part, got, wanted in zip(Outcome._fields, actual_outcome(sample), expected):
        assert got == wanted, f"At scale {sample.scale}:\n{sample.text}{part} is {got!r:.600}\nand not {wanted!r:.600}"


reached = set()
for sample in samples():
    check(sample)
    reached |= cases.reached_by(sample)
assert reached == cases.WANTED, f"no schedule had {cases.WANTED - reached}"
