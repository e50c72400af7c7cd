#!/usr/bin/env python3
"""Runs the built program on a real process that moves a buffer while its map is being read."""
import os
import re
import subprocess
from subprocess import PIPE

from helpers import compile_or_skip

compile_or_skip("mover")


def read(process):
    """Returns the warnings, and whether the report has the buffer just once."""
    command = [os.environ["PROGRAM"], "--pid", str(process.pid)]
    run = subprocess.run(command, capture_output=True, text=True, timeout=60, check=True)
    return run.stderr, bool(re.search(r" 6[4-9]\.\d MiB is in use", run.stdout))


with subprocess.Popen("./mover", stdin=PIPE, stdout=PIPE, text=True) as mover:
    mover.stdout.readline()

    # The delays are spread so that some fall inside the read, on a fast machine or a slow one.
    for delay in [1000 << doublings for doublings in range(9)]:
        for direction in ["up", "down"]:
            print(delay, file=mover.stdin, flush=True)
            outcome = read(mover)
            mover.stdout.readline()

            # It moves just once, so a later read holds still, and there's nothing to warn of.
            assert outcome == ("", True), f"{outcome} after a move {direction}"

# Moves that come faster than a look can spoil one look after another in the same way.
with subprocess.Popen(["./mover", "0"], stdout=PIPE) as mover:
    try:
        mover.stdout.readline()
        for _ in range(15):
            warnings, is_right = read(mover)
            assert is_right or "missed or counted twice" in warnings, "wrong, with no warning"
    finally:
        mover.kill()
