#!/usr/bin/env python3
"""Runs --csv on as many purposes as a map can have by default, and reads it with Python's reader."""
import csv
import io
import os
import subprocess

from helpers import MAX_REGIONS, Region, write_map

count = MAX_REGIONS
names = [f'[anon:pool {n}, the "hot" one]' for n in range(count)]

regions = [Region(1 << 20, resident=4 * n, swapped=8, label=name) for n, name in enumerate(names)]
write_map("named.smaps", regions)

output = subprocess.check_output([os.environ["PROGRAM"], "named.smaps", "--csv"], timeout=60)
assert b"\r" not in output and output.count(b"\n") == count + 1

heading, *rows = csv.reader(io.StringIO(output.decode()), strict=True)
assert len(heading) == 7, heading
for row, n in zip(rows, reversed(range(count))):
    numbers = [1, 1 << 20, (1 << 20) - 4 * n - 8, 4 * n, 8]
    assert row == [names[n], "kernel", *map(str, numbers)], row
assert len(rows) == count
