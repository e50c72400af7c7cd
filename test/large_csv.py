#!/usr/bin/env python3
"""Runs --csv on as many purposes as a map can have by default, and reads it with Python's reader."""
import csv
import io
import os
import subprocess

count = 65_530
names = [f'[anon:pool {n}, the "hot" one]' for n in range(count)]

with open("named.smaps", "w") as smaps:
    for n, name in enumerate(names):
        start = 0x1000_0000_0000 + (n << 30)
        smaps.write(f"{start:x}-{start + (1 << 30):x} rw-p 00000000 00:00 0    {name}\n")
        smaps.write(f"Rss: {4 * n} kB\nSwap: 8 kB\n")

output = subprocess.check_output([os.environ["PROGRAM"], "named.smaps", "--csv"], timeout=60)
assert b"\r" not in output and output.count(b"\n") == count + 1

heading, *rows = csv.reader(io.StringIO(output.decode()), strict=True)
assert len(heading) == 7, heading
for row, n in zip(rows, reversed(range(count))):
    numbers = [1, 1 << 20, (1 << 20) - 4 * n - 8, 4 * n, 8]
    assert row == [names[n], "kernel", *map(str, numbers)], row
assert len(rows) == count
