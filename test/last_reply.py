#!/usr/bin/env python3
"""A request that's carried out as the daemon stops gets its reply."""
import fcntl
import json
import os
import shutil
import signal
import termios
from harness import connect, daemon, staff, wait_until


def is_all_read(connection):
    return fcntl.ioctl(connection, termios.TIOCOUTQ, bytes(4)) == bytes(4)


def is_asleep(process):
    with open(f"/proc/{process.pid}/stat") as stat:
        return stat.read().rpartition(") ")[2].startswith("S")


# A daemon that doesn't send its last replies is sometimes lucky, so this is tried several times.
for _ in range(5):
    with daemon() as process, connect() as caller:
        caller.sendall(b'{"load":')
        wait_until(lambda: is_all_read(caller) and is_asleep(process))

        # It wakes to find both the end of the request and the signal to stop.
        process.send_signal(signal.SIGSTOP)
        os.waitpid(process.pid, os.WUNTRACED)
        caller.sendall(b'"ivory"}\n')
        process.send_signal(signal.SIGTERM)
        process.send_signal(signal.SIGCONT)

        reply = caller.makefile().readline()
        assert reply, "there was no reply"
        assert "Paper: ivory" in json.loads(reply)["done"]
        assert process.wait(30) == 0

    with daemon():
        assert "Paper: ivory" in staff("status")
    shutil.rmtree("spool")
