#!/usr/bin/env python3
"""Compares maps that each have as many regions as Linux allows by default."""
import os
import subprocess

count = 65_530


def write_map(name, first_page, resident, label):
    """Writes regions of two pages that touch. Each one's label is label(its position)."""
    with open(name, "w") as smaps:
        for at in range(count):
            start = 0x1000_0000_0000 + 4096 * (first_page + 2 * at)
            smaps.write(f"{start:x}-{start + 8192:x} rw-p 00000000 00:00 0 {label(at)}\n")
            smaps.write(f"Size: 8 kB\nRss: {resident} kB\n" + "Other:                 0 kB\n" * 21)
            smaps.write("Swap: 0 kB\nVmFlags: mr mw me\n")


def changes(old, new):
    """Returns the sections after the two reports, each as a list of rows of words."""
    command = [os.environ["PROGRAM"], "--since", old, new]
    report = subprocess.check_output(command, text=True, stderr=subprocess.DEVNULL, timeout=20)
    sections = report.split("Change by purpose:\n")[1].split("\n\n")
    return [[line.split() for line in section.splitlines()] for section in sections]


# Every region is a place and a purpose of its own, and all of them change.
write_map("old", 0, 4, lambda at: f"[anon:old{at}]")
write_map("new", 0, 8, lambda at: f"[anon:new{at}]")
purposes, places, pairs = changes("old", "new")
assert len(purposes) == 2 * count + 2 and purposes[-1][-1] == f"+{4 * count:,}", purposes[-1]
rest = count - 10
assert places[-1] == [f"{rest:,}", "more", f"{4 * rest:,}", f"{8 * rest:,}", f"+{4 * rest:,}"]
assert len(pairs) == count + 2

# Moved by a page, the regions form one chain.
write_map("new", 1, 8, lambda at: "[stack]")
_, places, pairs = changes("old", "new")
assert [row[-1] for row in places[2:]] == [f"+{4 * count:,}"], places
assert sum(int(row[-1]) for row in pairs[2:]) == 8 * count - 4

# No two of all these stacks share an address.
write_map("old", 2 * count + 1, 4, lambda at: "[stack]")
_, [verdict] = changes("old", "new")
assert " ".join(verdict) == "The maps are from different runs, so addresses aren't compared."
