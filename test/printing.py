#!/usr/bin/env python3
"""Prints a booklet with a real printer command, through a jam, a kill and a correction."""
import os
import signal
import time
from harness import daemon, staff, submit, wait_until, write, write_printer

write_printer("""
if [ -e jam ]; then echo "paper jam" >&2; exit 1; fi
if [ -e hang ]; then (echo started > hung; sleep 2; echo ghost >> tray) & wait; fi
echo "$BOOKLET_NAME $BOOKLET_SHEET $BOOKLET_PAPER: $(cat "$1" "$2" "$3" "$4")" >> tray
echo printed
""")
for letter in "abcdefghX":
    write(letter, letter)


def wait_for_status(text):
    wait_until(lambda: text in staff("status"))


with daemon(printer="./press") as process:
    assert os.stat("spool").st_mode & 0o077 == 0
    staff(*submit("Ada $(Moore)", "abcdefgh", copies=2, cover="ivory card"))
    write("a", "edited after it was submitted")

    write("jam", "")
    staff("load", "white")
    wait_for_status("exited with 1: paper jam")
    os.rename("jam", "hang")
    staff("discarded", "1")
    staff("resume")

    # The command and all that it started die with the daemon, so no ghost reaches the tray.
    wait_until(lambda: os.path.exists("hung"))
    process.kill()
    time.sleep(2.5)
    os.remove("hang")

with daemon(printer="./press") as process:
    wait_for_status("the daemon ended during a sheet")
    staff("discarded", "2")
    staff("load", "white")
    staff("resume")
    wait_for_status("load ivory card")
    staff("load", "ivory card")
    wait_for_status("complete")

    assert "3: 2 copies of sheet 1" in staff("correct", "Ada $(Moore)", "--page", "1", "X")
    staff("discarded", "3")
    wait_for_status("complete")
    staff("collect", "Ada $(Moore)")
    assert os.listdir("spool/pages") == []
    process.send_signal(signal.SIGTERM)
    assert process.wait(30) == 0

assert open("tray").read().splitlines() == (
    ["Ada $(Moore) 2 white: fcde"] * 2
    + ["Ada $(Moore) 1 ivory card: habg"] * 2
    + ["Ada $(Moore) 1 ivory card: hXbg"] * 2
)

with daemon(printer="./absent"):
    staff(*submit("young", "bcde", cover="ivory card"))
    staff("load", "ivory card")
    wait_for_status("can't be started")
    assert "Throw away" not in staff("status")
