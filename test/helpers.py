"""What the scripts in this folder share. This isn't a test itself."""
import os
import shutil
import subprocess
import sys
from pathlib import Path
from typing import NamedTuple

# As many regions as Linux allows a process by default.
MAX_REGIONS = 65_530


class Region(NamedTuple):
    """Amounts are in KiB."""

    size: int
    permissions: str = "rw-p"
    resident: int = 0
    swapped: int = 0
    flags: str = ""
    label: str = ""


def write_map(name, regions, first_page=0):
    """Writes regions that touch, from that many pages above a multiple of 64M.

    Each has as many lines as a kernel gives it, so that the file is of a real size.
    """
    with open(name, "w") as smaps:
        start = 0x1000_0000_0000 + 4096 * first_page
        for region in regions:
            end = start + 1024 * region.size
            smaps.write(f"{start:x}-{end:x} {region.permissions} 00000000 00:00 0 {region.label}\n")
            smaps.write(f"Size: {region.size} kB\nRss: {region.resident} kB\n")
            smaps.write("Other:                 0 kB\n" * 21)
            smaps.write(f"Swap: {region.swapped} kB\nVmFlags: mr mw me {region.flags}\n")
            start = end


def skip(reason):
    Path(os.environ["SKIP_FILE"]).write_text(reason)
    sys.exit(0)


def compile_or_skip(name, *options):
    """Builds NAME.c, from this folder, as ./NAME."""
    if not shutil.which("cc"):
        skip("this needs a C compiler")

    subprocess.check_call(["cc", *options, "-o", name, Path(__file__).with_name(f"{name}.c")])
