#!/usr/bin/env python3
"""Runs the built program on a map with as many regions as Linux allows by default.

Every stack in it is doubtful, which is the most work for the thread count and the rivals.
"""
import os
import subprocess
import sys

from helpers import MAX_REGIONS, Region, write_map

pairs = int(sys.argv[1]) if len(sys.argv) > 1 else MAX_REGIONS // 2
write_map("large.smaps", [Region(4, "---p"), Region(300, resident=8)] * pairs, first_page=1)

# Stacks come cheapest in twos here, so one of these counts needs the search for single close calls.
for threads in [pairs // 3, pairs // 3 + 1]:
    command = [os.environ["PROGRAM"], "large.smaps", "--threads", str(threads), "--regions"]
    report = subprocess.check_output(command, text=True, timeout=60).splitlines()
    summary = report[2 * pairs + 2 :]
    [total] = [line for line in summary if line.startswith("total")]
    assert total.split()[2:] == [f"{n * pairs:,}" for n in (2, 304, 296, 8, 0)], total
    stacks = f"{threads} (0 labeled, {threads} guessed)"
    assert f"Threads: {threads}. Stacks: {stacks}. They agree." in summary
    assert any(line.startswith("Close rivals") for line in summary)
