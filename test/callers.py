#!/usr/bin/env python3
"""Callers that stall or talk nonsense hold up nobody, and change nothing."""
import time
from harness import ask, connect, daemon, run, send_raw, staff, submission

with daemon():
    stalled = connect()
    stalled.sendall(b'{"load":')
    assert "Paper: white" in send_raw(b'{"load":"white"}\n')["done"]

    for nonsense in [b"", b"\n", b"\xff\n", b'{"load":""}\n', b'{"load":"blue"}', b"[" * 99999 + b"\n"]:
        assert "refused" in send_raw(nonsense), nonsense
    assert "Paper: white" in staff("status")

    # A misspelled field would otherwise be a correction that's acknowledged and does nothing.
    assert "isn't valid" in send_raw(b'{"correct":{"name":"moore","inside":"blue"}}\n')["refused"]

    # It's the daemon that refuses an empty page, so other programs can't send one either.
    pages = ["" if number in (3, 6) else "Cg==" for number in range(1, 9)]
    assert "page 3 is empty" in ask({"submit": submission("moore", pages)})["refused"]

    # With 63 callers stalled, there's still room for one more.
    others = [connect() for _ in range(62)]
    started = time.monotonic()
    assert "Paper: white" in staff("status") and time.monotonic() - started < 20
    for other in others:
        other.sendall(b'"status"\n')
        assert "Paper: white" in other.makefile().readline()

    stalled.sendall(b'"ivory"}\n')
    assert "Paper: ivory" in stalled.makefile().readline()

    # A second daemon can't take the socket from the first.
    assert run("serve", "--spool", "other", "--printer", "false").returncode == 3
    assert "Paper: ivory" in staff("status")
