#!/usr/bin/env python3
"""Runs the built program on stacks and arenas in as many pieces as Linux allows by default."""
import os
import subprocess

count = 65_530


def rows(regions, threads):
    """Returns the first three fields of each row, for touching regions from a multiple of 64M."""
    with open("pieces.smaps", "w") as smaps:
        address = 0x1000_0000_0000
        for permissions, size, flags, label in regions:
            end = address + size * 1024
            smaps.write(f"{address:x}-{end:x} {permissions} 00000000 00:00 0 {label}\n")
            smaps.write(f"Rss: 0 kB\nSwap: 0 kB\nVmFlags: mr mw me {flags}\n")
            address = end

    command = [os.environ["PROGRAM"], "pieces.smaps", "--csv", "--threads", str(threads)]
    run = subprocess.run(command, capture_output=True, text=True, timeout=20, check=True)
    assert run.stderr == "", run.stderr
    return sorted(line.rsplit(",", 4)[0] for line in run.stdout.splitlines()[1:])


def pieces(number, size, flag):
    """Every second piece is locked."""
    return [("rw-p", size, flag + " lo" * (at % 2), "") for at in range(number)]


main = [("rw-p", 132, "gd", "[stack]")]
main_row = "main stack,kernel,1"

found = rows(pieces(count // 2, 1028, "gd nh") + main + pieces(count // 2 - 1, 1028, "gd nh"), 1)
assert found == [f"main stack,guess,{count - 1}", main_row], found

found = rows([("---p", 4, "nh", "")] + pieces(count - 2, 16, "nh") + main, 2)
assert found == [main_row, f"thread stacks,guess,{count - 1}"], found

# The first has three arenas of single pages, and the second has arenas of two pieces each.
for number, size in [(3 * 16_384, 4), (count - 2, 32 << 10)]:
    found = rows(pieces(number, size, "nr") + main, 1)
    assert found == [f"allocator pools,guess,{number}", main_row], found
