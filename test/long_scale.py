#!/usr/bin/env python3
"""Scales a million steps by a K of a thousand digits, which puts them just below an entry."""
import os
import resource
import subprocess
from pathlib import Path

STEPS = 1_000_000
THIRD = "0." + "3" * 1000
CPU_SECONDS = 10  # A run should take about one. Time on the clock would depend on the other scripts.


def table_of(phase, scale):
    Path("in").write_text(f"format UQ0.32\npeak 1\nsteps {STEPS}\n{phase} steps={STEPS}\n")
    command = [os.environ["PROGRAM"], "in", "--table", "bin", "--listing", "hex", "--scale", scale]
    run = subprocess.run(command, capture_output=True, text=True,
                         preexec_fn=lambda: resource.setrlimit(resource.RLIMIT_CPU, (CPU_SECONDS, CPU_SECONDS)))
    assert run.returncode >= 0, f"{phase:.80} at {scale:.20} was stopped, with a limit of {CPU_SECONDS} s"
    assert run.returncode == 0, run.stderr
    return Path("bin").read_bytes()


def words(entry, count):
    return entry.to_bytes(4, "little") * count


assert table_of("step-decay from=3/4 factor=1 every=1", THIRD) == words(0x3fffffff, STEPS)
