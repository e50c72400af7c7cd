#!/usr/bin/env python3
"""Runs the built program on a real process that calls exec while its map is being read."""
import os
import re
import subprocess

from helpers import compile_or_skip

compile_or_skip("restarts")

# The delays are spread so that some fall inside the read, on a fast machine or a slow one.
for delay in [1000 << doublings for doublings in range(9)]:
    command = ["./restarts", str(delay)]
    with subprocess.Popen(command, stdin=subprocess.PIPE, stdout=subprocess.PIPE) as process:
        process.stdout.readline()
        command = [os.environ["PROGRAM"], "--pid", str(process.pid)]
        report = subprocess.check_output(command, text=True, timeout=60)

    # The report is of the whole old program, or of the new one.
    pieces = re.findall(r"^generated code +guess +(\S+)", report, re.MULTILINE)
    assert pieces in (["10,000"], []), report
