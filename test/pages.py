#!/usr/bin/env python3
"""The longest booklet reaches the printer byte for byte, and reads in order once it's folded."""
import os
import random
import re
from pathlib import Path
from harness import daemon, staff, submit, wait_until, write_printer

write_printer("""
mkdir "tray/$BOOKLET_SHEET" || exit 1
cp "$1" "tray/$BOOKLET_SHEET/front left"; cp "$2" "tray/$BOOKLET_SHEET/front right"
cp "$3" "tray/$BOOKLET_SHEET/back left"; cp "$4" "tray/$BOOKLET_SHEET/back right"
echo printed
""")
os.mkdir("tray")

# They aren't text, they have white space at their ends, and they only differ near the end.
start = b" \r\n\0" + random.Random(1).randbytes(100_000)
pages = [start + b"%d\r\n " % number for number in range(200)]
pages[7] = b"\n"
pages[100] = start * 30
for number, page in enumerate(pages):
    Path(f"page{number}").write_bytes(page)


def read_folded():
    """Turns the leaves inward to the middle of the nested sheets, and then outward."""
    inward = [f"{sheet}/{half}" for sheet in range(1, 51) for half in ["front right", "back left"]]
    outward = [f"{sheet}/{half}" for sheet in range(50, 0, -1) for half in ["back right", "front left"]]
    return [Path("tray", half).read_bytes() for half in inward + outward]


with daemon(printer="./press"):
    staff(*submit("moore", [f"page{number}" for number in range(200)], cover="white"))
    staff("load", "white")
    wait_until(lambda: "50/50   complete" in staff("status"))
    assert read_folded() == pages

    # One byte at the end of a large page reprints its sheet. The printer fails on any other.
    os.rename("tray/50", "bin")
    pages[100] = pages[100][:-1] + b"!"
    Path("fixed").write_bytes(pages[100])
    listed = "1: 1 copy of sheet 50 of moore (pages 99, 100, 101, 102 of 200, on white)"
    assert listed in staff("correct", "moore", "--page", "101", "fixed")
    staff("discarded", "1")
    wait_until(lambda: "50/50   complete" in staff("status"))
    assert read_folded() == pages

    # Every sheet is listed, however many there are.
    assert staff("cancel", "moore").splitlines()[-1].startswith("  51: 1 copy of sheet ")
    listed = re.findall(r"sheet (\d+) of moore \(pages (\d+), ", staff("status"))
    assert sorted((int(sheet), int(page)) for sheet, page in listed) == [(n, 2 * n - 1) for n in range(1, 51)]
