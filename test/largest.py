#!/usr/bin/env python3
"""The largest spool and the largest request that the limits allow."""
import datetime
import hashlib
import json
import os
import shutil
import time
from harness import connect, daemon, run, staff, submit, wait_until, write, write_printer

SLOWEST_PACE = ["--sheet-time", "1h", "--change-time", "240h"]
LARGEST_PAGES = [f"page{number}" for number in range(200)]
BLANK = hashlib.sha256(b"blank").hexdigest()


def timed(*arguments):
    started = time.monotonic()
    reply = staff(*arguments)
    print(f"{arguments[0]}: {time.monotonic() - started:.2f} s")
    return reply


def days_from_now(days):
    return (datetime.datetime.now(datetime.timezone.utc) + datetime.timedelta(days=days)).isoformat(timespec="seconds")


def booklet(number):
    """Each is due about when it can be ready, so that the schedule has hard choices."""
    pages = [hashlib.sha256(f"{number} {page}".encode()).hexdigest() for page in range(200)]
    design = {"cover_paper": f"card {number % 7}", "inside_paper": f"plain {number % 3}", "pages": pages}
    return {"service": days_from_now(58 * number + 120), "copies": 10000, "design": design}


def draft(number):
    return {**booklet(number), "proof_number": number + 1}


def draft_with_ready_proof(number):
    """Its pages are all blank, so that it has just two piles."""
    ready = draft(number)
    design = ready["design"]
    design["pages"] = [BLANK] * 200
    ready["piles"] = [[{"paper": design["cover_paper"], "pages": [BLANK] * 4}, 1],
                      [{"paper": design["inside_paper"], "pages": [BLANK] * 4}, 49]]
    return ready


def write_spool(booklets, **state):
    """Submitting them one by one would take minutes, so they're written as the daemon saves them."""
    shutil.rmtree("spool", ignore_errors=True)
    os.mkdir("spool", 0o700)
    write("spool/state.json", json.dumps({"booklets": {f"b{n}": one for n, one in enumerate(booklets)}, **state}))


def largest_booklet_fills_the_spool():
    def submit_soon(name, pages):
        return submit(name, pages, copies=10000, service=days_from_now(1))

    write_spool(map(booklet, range(499)))
    with daemon(printer="./press"):
        assert timed(*submit_soon("largest", LARGEST_PAGES)).count("/500000") == 500
        assert "already has 500" in run(*submit_soon("one more", LARGEST_PAGES[:4])).stderr
        assert "more than 128 MiB" in run(*submit_soon("larger", LARGEST_PAGES + ["page0"])).stderr
        timed("load", "white")
        wait_until(lambda: " 0/500000  LATE" not in staff("status").splitlines()[5])
        timed("pause")
        assert "from before a correction" in timed("correct", "largest", *LARGEST_PAGES[1:], "page0")
        timed("status")
        timed("show", "b498")
        renamed = timed("rename", "b250", "x" * 200)
        assert renamed.count("/500000") == 500 and "x" * 200 in renamed and "b250" not in renamed
        timed("cancel", "largest")

    # A restart can read all that was saved.
    with daemon():
        assert timed("status").count("/500000") == 499


def larger_request_is_refused():
    write_spool([])
    with daemon(), connect() as connection:
        for _ in range(193):
            try:
                connection.sendall(b" " * (1 << 20))
            except ConnectionError:
                break  # The daemon has heard enough.
        assert "too large" in connection.makefile().readline()


def last_booklet_is_28000_years_off():
    write_spool(map(booklet, range(499)))
    with daemon(*SLOWEST_PACE):
        assert "b498" in timed("status").split("LATE, not expected for thousands of years")[-2]


def first_draft_was_due_as_long_ago():
    write_spool([draft_with_ready_proof(0), *map(draft, range(1, 500))], last_proof=500)
    with daemon(*SLOWEST_PACE):
        assert "50/500050  AT RISK, proof 1 ready, approve by thousands of years ago" in timed("status")
        assert "0/500000" in timed("approve", "b0", "1")
        assert "proof 501 expected" in timed("correct", "b0", *LARGEST_PAGES, "--draft")


def work_brought_forward_allows_for_250_runs():
    write_spool([draft_with_ready_proof(n) if n % 2 else booklet(n) for n in range(500)], last_proof=500, hold="paused")
    with daemon():
        assert timed("load", "plain 1").count(" ready, approve by") == 250
        assert "49/500050" in timed("spoiled", "b499", "--page", "1")


write_printer("echo printed")
for page in LARGEST_PAGES:
    write(page, page.ljust((128 << 20) // 200))

# Each of these begins with a spool of its own.
largest_booklet_fills_the_spool()
larger_request_is_refused()
last_booklet_is_28000_years_off()
first_draft_was_due_as_long_ago()
work_brought_forward_allows_for_250_runs()
