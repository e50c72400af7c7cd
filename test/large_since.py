#!/usr/bin/env python3
"""Compares maps that each have as many regions as Linux allows by default."""
import os
import subprocess

from helpers import MAX_REGIONS, Region, write_map

count = MAX_REGIONS


def regions(resident, label):
    """Regions of two pages. Each one's label is label(its position)."""
    return [Region(8, resident=resident, label=label(at)) for at in range(count)]


def changes(old, new):
    """Returns the sections after the two reports, each as a list of rows of words."""
    command = [os.environ["PROGRAM"], "--since", old, new]
    report = subprocess.check_output(command, text=True, stderr=subprocess.DEVNULL, timeout=20)
    sections = report.split("Change by purpose:\n")[1].split("\n\n")
    return [[line.split() for line in section.splitlines()] for section in sections]


# Every region is a place and a purpose of its own, and all of them change.
write_map("old", regions(4, lambda at: f"[anon:old{at}]"))
write_map("new", regions(8, lambda at: f"[anon:new{at}]"))
purposes, places, pairs = changes("old", "new")
assert len(purposes) == 2 * count + 2 and purposes[-1][-1] == f"+{4 * count:,}", purposes[-1]
rest = count - 10
assert places[-1] == [f"{rest:,}", "more", f"{4 * rest:,}", f"{8 * rest:,}", f"+{4 * rest:,}"]
assert len(pairs) == count + 2

# Moved by a page, the regions form one chain.
write_map("new", regions(8, lambda at: "[stack]"), first_page=1)
_, places, pairs = changes("old", "new")
assert [row[-1] for row in places[2:]] == [f"+{4 * count:,}"], places
assert sum(int(row[-1]) for row in pairs[2:]) == 8 * count - 4

# No two of all these stacks share an address.
write_map("old", regions(4, lambda at: "[stack]"), first_page=2 * count + 1)
_, [verdict] = changes("old", "new")
assert " ".join(verdict) == "The maps are from different runs, so addresses aren't compared."
