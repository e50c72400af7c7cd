#!/usr/bin/env python3
"""Runs the built program on stacks and arenas in as many pieces as Linux allows by default."""
import os
import subprocess

from helpers import MAX_REGIONS, Region, write_map

count = MAX_REGIONS


def rows(regions, threads):
    """Returns the first three fields of each row, for touching regions from a multiple of 64M."""
    write_map("pieces.smaps", regions)
    command = [os.environ["PROGRAM"], "pieces.smaps", "--csv", "--threads", str(threads)]
    run = subprocess.run(command, capture_output=True, text=True, timeout=20, check=True)
    assert run.stderr == "", run.stderr
    return sorted(line.rsplit(",", 4)[0] for line in run.stdout.splitlines()[1:])


def pieces(number, size, flag):
    """Every second piece is locked."""
    return [Region(size, flags=flag + " lo" * (at % 2)) for at in range(number)]


main = [Region(132, flags="gd", label="[stack]")]
main_row = "main stack,kernel,1"

found = rows(pieces(count // 2, 1028, "gd nh") + main + pieces(count // 2 - 1, 1028, "gd nh"), 1)
assert found == [f"main stack,guess,{count - 1}", main_row], found

found = rows([Region(4, "---p", flags="nh")] + pieces(count - 2, 16, "nh") + main, 2)
assert found == [main_row, f"thread stacks,guess,{count - 1}"], found

# The first has three arenas of single pages, and the second has arenas of two pieces each.
for number, size in [(3 * 16_384, 4), (count - 2, 32 << 10)]:
    found = rows(pieces(number, size, "nr") + main, 1)
    assert found == [f"allocator pools,guess,{number}", main_row], found
