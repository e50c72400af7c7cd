#!/usr/bin/env python3
"""Runs the built program on a real process that moves a buffer while its map is being read."""
import os
import re
import shutil
import subprocess
import sys
from pathlib import Path
from subprocess import PIPE

if not shutil.which("cc"):
    Path(os.environ["SKIP_FILE"]).write_text("this needs a C compiler")
    sys.exit(0)

subprocess.check_call(["cc", "-o", "mover", Path(__file__).with_name("mover.c")])

with subprocess.Popen("./mover", stdin=PIPE, stdout=PIPE, text=True) as mover:
    mover.stdout.readline()

    # The delays are spread so that some fall inside the read, on a fast machine or a slow one.
    for delay in [1000 << doublings for doublings in range(9)]:
        for direction in ["up", "down"]:
            print(delay, file=mover.stdin, flush=True)
            command = [os.environ["PROGRAM"], "--pid", str(mover.pid)]
            run = subprocess.run(command, capture_output=True, text=True, timeout=60)
            mover.stdout.readline()

            # It moves just once, so a later read holds still, and there's nothing to warn of.
            assert (run.returncode, run.stderr) == (0, ""), run
            [in_use] = re.findall(r"([\d.]+ .iB) is in use", run.stdout)
            assert re.fullmatch(r"6[4-9]\.\d MiB", in_use), f"{in_use} after a move {direction}"
