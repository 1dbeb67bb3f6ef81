#!/usr/bin/env python3
"""Another program takes a booklet from draft to collection, in JSON."""
from harness import ask, daemon, staff, submission, wait_until, write_printer


def sheets_printed():
    with open("tray") as tray:
        return len(tray.readlines())


write_printer("echo sheet >> tray && echo printed")
moore = submission("moore", ["Cg=="] * 4, copies=2, cover="white")

with daemon(printer="./press"):
    ask({"load": "white"})
    ask({"submit": {**moore, "draft": True}})
    wait_until(lambda: "1/3     proof 1 ready" in staff("status"))

    # Saying that it's not a draft doesn't approve it.
    assert "proof 1 ready" in ask({"correct": {"name": "moore", "draft": False}})["done"]
    assert "isn't valid" in ask({"approve": {"name": "moore"}})["refused"]
    assert "which is proof 1" in ask({"approve": {"name": "moore", "number": 2}})["refused"]
    assert sheets_printed() == 1

    assert "0/2     on time" in ask({"approve": {"name": "moore", "number": 1}})["done"]
    wait_until(lambda: "done" in ask({"collect": "moore"}))
    assert sheets_printed() == 3

    # A request that knows nothing of drafts is for an approved booklet.
    ask({"submit": moore})
    wait_until(lambda: "2/2     complete" in staff("status"))
    assert "2/3     proof 2 ready" in ask({"correct": {"name": "moore", "draft": True}})["done"]
