#!/usr/bin/env python3
"""A printer command that queues its job elsewhere, as `lp` does, leaves none behind."""
import os
import shutil
import signal
from pathlib import Path
from harness import daemon, run, staff, submit, wait_until, write, write_printer

# The queue outlives the command, and all of it comes out once the printer is online.
write_printer("""
trap '' PIPE
trap 'sleep 0.2; : > queue; exit 1' TERM
echo "$(cat "$1" "$2" "$3" "$4")" >> queue
until [ -e online ]; do sleep 0.05; done
cat queue >> tray; : > queue
echo printed
""")
for letter in "abcdX":
    write(letter, letter)
write("queue", "")


def queued():
    return Path("queue").read_text()


def signal_twice(process):
    process.send_signal(signal.SIGINT)
    process.send_signal(signal.SIGTERM)
    assert process.wait(30) == 0


def fail_to_save(process):
    os.remove("spool/state.json")
    os.mkdir("spool/state.json")
    assert run("pause").returncode == 3 and process.wait(30) == 3


def start_sheet():
    staff(*submit("moore", "abcd", copies=2))
    staff("load", "ivory")
    wait_until(queued)


# However the daemon gives up on a sheet, the command has time to cancel its job.
endings = {
    "a timeout": ("3s", lambda process: None),
    "a second signal": ("1h", signal_twice),
    "a failed save": ("1h", fail_to_save),
    "a kill": ("1h", lambda process: process.kill()),
    "a signal that it doesn't handle": ("1h", lambda process: process.send_signal(signal.SIGUSR2)),
}
for ending, (timeout, end) in endings.items():
    print(ending, flush=True)
    with daemon("--timeout", timeout, printer="./press") as process:
        start_sheet()
        end(process)
        wait_until(lambda: not queued())
    shutil.rmtree("spool")

# The sheet with the wrong name mustn't come out later, among the good ones.
with daemon(printer="./press") as process:
    start_sheet()
    signal_twice(process)

with daemon(printer="./press"):
    staff("correct", "moore", "--page", "1", "X")
    write("online", "")
    staff("discarded", "1")
    staff("load", "ivory")
    staff("resume")
    wait_until(lambda: "complete" in staff("status"))
    assert Path("tray").read_text().split() == ["dXbc", "dXbc"], Path("tray").read_text()
