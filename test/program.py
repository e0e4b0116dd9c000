"""Runs the built program, $PROGRAM, for the scripts in this folder."""
import os
import subprocess
from pathlib import Path

SCHEDULE, TABLE, LISTING = Path("in"), Path("bin"), Path("hex")


def command(scale=None, table=TABLE, listing=LISTING):
    options = [] if scale is None else ["--scale", str(scale)]
    return [os.environ["PROGRAM"], SCHEDULE, "--table", table, "--listing", listing, *options]


def run(schedule, scale=None, **settings):
    """Compiles this text into TABLE and LISTING. The settings are those of `subprocess.run`."""
    SCHEDULE.write_text(schedule)
    return subprocess.run(command(scale), capture_output=True, **settings)
