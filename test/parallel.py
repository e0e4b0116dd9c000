#!/usr/bin/env python3
"""Runs sweeps in parallel, with outputs of their own and with shared ones."""
import os
import subprocess
from pathlib import Path

import program

STEPS = 10_000
SCALES = range(1, 9)
program.SCHEDULE.write_text(f"format UQ0.8\npeak 1\nsteps {STEPS}\nconstant steps={STEPS} value=1/256\n")


def sweep(folder, name_for):
    """Runs every scale at once, in a folder that's then left with just their outputs."""
    folder.mkdir(exist_ok=True)
    commands = [program.command(scale, folder / f"{name_for(scale)}.bin", folder / f"{name_for(scale)}.hex")
                for scale in SCALES]
    runs = [subprocess.Popen(command, stdout=subprocess.DEVNULL) for command in commands]
    codes = [run.wait() for run in runs]
    assert set(os.listdir(folder)) == {f"{name_for(scale)}.{end}" for scale in SCALES for end in ["bin", "hex"]}
    return codes


def entry_of(folder, name):
    """Returns the one entry that fills both the table and the listing."""
    table = (folder / f"{name}.bin").read_bytes()
    listed = (folder / f"{name}.hex").read_text().splitlines()[2:]
    assert table == table[:1] * STEPS
    assert listed == [f"{table[0]:02x}  // {step}" for step in range(STEPS)], f"{table[0]} is beside {listed[0]}"
    return table[0]


# Each folder is used twice, so that the outputs are new and then old.
for attempt in range(20):
    own, shared = Path(f"own{attempt // 2}"), Path(f"shared{attempt // 2}")
    assert sweep(own, str) == [0] * len(SCALES)
    assert [entry_of(own, scale) for scale in SCALES] == list(SCALES)
    assert sweep(shared, lambda scale: "run") == [0] * len(SCALES)
    assert entry_of(shared, "run") in SCALES
