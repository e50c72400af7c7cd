#!/usr/bin/env python3
"""Runs the built program on a real process that knows what its own memory is for."""
import os
import platform
import re
import subprocess
from pathlib import Path

from helpers import compile_or_skip, skip

if platform.libc_ver()[0] != "glibc":
    skip("this needs glibc")

compile_or_skip("laser", "-pthread")


def anonmap(*arguments):
    return subprocess.check_output([os.environ["PROGRAM"], *map(str, arguments)], text=True)


with subprocess.Popen("./laser", stdin=subprocess.PIPE, stdout=subprocess.PIPE, text=True) as laser:
    truth = []
    while (line := laser.stdout.readline()) != "ready\n":
        address, purpose = line.strip().split(" ", 1)
        truth.append((int(address, 16), purpose))

    report = anonmap("--pid", laser.pid, "--regions")
    Path("kept").write_text(anonmap("--pid", laser.pid, "--save"))
    saved = Path(f"/proc/{laser.pid}/smaps").read_text()

rows = [re.split(r"  +", line) for line in report.splitlines()]
regions = [row for row in rows if re.fullmatch(r"[0-9a-f]+-[0-9a-f]+", row[0])]
for address, purpose in truth:
    [row] = [r for r in regions if address in range(*(int(end, 16) for end in r[0].split("-")))]
    assert row[5] == purpose, f"{address:x} is in {purpose}:\n{report}"

assert re.search(r"Threads: 7\. Stacks: 7 .* They agree", report), report

# The saved map carries its own thread count.
assert re.search(r"Threads: 7\. Stacks: 7 .* They agree", anonmap("kept"))


def kernel_sum(field):
    return sum(map(int, re.findall(rf"^{field}: +(\d+) kB", saved, re.MULTILINE)))


# The totals are compared on the saved map, as pages may come and go between two reads.
Path("saved").write_text(saved)
[total] = [line for line in anonmap("saved").splitlines() if line.startswith("total")]
mapped, reserved, resident, swapped = (int(n.replace(",", "")) for n in total.split()[-4:])
assert (mapped, resident, swapped) == (kernel_sum("Size"), kernel_sum("Rss"), kernel_sum("Swap"))
assert mapped == reserved + resident + swapped
assert mapped > 4 << 20 and 40 << 10 <= resident + swapped < 100 << 10, total
