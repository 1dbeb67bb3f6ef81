#!/usr/bin/env python3
"""The largest spool and the largest request that the limits allow."""
import datetime
import hashlib
import json
import os
import time
from harness import connect, daemon, run, staff, wait_until, write, write_printer


def timed(*arguments):
    started = time.monotonic()
    reply = staff(*arguments)
    print(f"{arguments[0]}: {time.monotonic() - started:.2f} s")
    return reply


def booklet(number):
    """Each is due about when it can be ready, so that the schedule has hard choices."""
    service = datetime.datetime.now(datetime.timezone.utc) + datetime.timedelta(days=58 * number + 120)
    pages = [hashlib.sha256(f"{number} {page}".encode()).hexdigest() for page in range(200)]
    design = {"cover_paper": f"card {number % 7}", "inside_paper": f"plain {number % 3}", "pages": pages}
    return {"service": service.isoformat(timespec="seconds"), "copies": 10000, "design": design}


# Submitting these one by one would take minutes, so they're written as the daemon saves them.
os.mkdir("spool", 0o700)
write("spool/state.json", json.dumps({"booklets": {f"b{n}": booklet(n) for n in range(499)}}))

write_printer("echo printed")
pages = [f"page{number}" for number in range(200)]
for page in pages:
    write(page, page.ljust((128 << 20) // 200))
soon = (datetime.datetime.now(datetime.timezone.utc) + datetime.timedelta(days=1)).isoformat()
options = ["--service", soon, "--copies", "10000", "--cover", "ivory", "--inside", "white"]

with daemon(printer="./press"):
    assert timed("submit", "largest", *pages, *options).count("/500000") == 500
    assert "already has 500" in run("submit", "one more", *pages[:4], *options).stderr
    assert "more than 128 MiB" in run("submit", "larger", *pages, "page0", *options).stderr
    timed("load", "white")
    wait_until(lambda: " 0/500000  LATE" not in staff("status").splitlines()[5])
    timed("pause")
    assert "from before a correction" in timed("correct", "largest", *pages[1:], pages[0])
    timed("status")
    timed("show", "b498")
    renamed = timed("rename", "b250", "x" * 200)
    assert renamed.count("/500000") == 500 and "x" * 200 in renamed and "b250" not in renamed
    timed("cancel", "largest")

    with connect() as connection:
        for _ in range(193):
            try:
                connection.sendall(b" " * (1 << 20))
            except ConnectionError:
                break  # The daemon has heard enough.
        assert "too large" in connection.makefile().readline()

# At the slowest pace that's allowed, the last of them is 28,000 years off.
with daemon("--sheet-time", "1h", "--change-time", "240h"):
    assert "b498" in timed("status").split("LATE, not expected for thousands of years")[-2]

# If they're all drafts, the first should have been approved about that long ago.
drafts = {f"b{n}": {**booklet(n), "proof_number": n + 1} for n in range(500)}
cover = {"paper": "card 0", "pages": [drafts["b0"]["design"]["pages"][at] for at in (199, 0, 1, 198)]}
blank = {"paper": "plain 0", "pages": [cover["pages"][0]] * 4}
drafts["b0"]["design"]["pages"][2:198] = blank["pages"] * 49
drafts["b0"]["piles"] = [[cover, 1], [blank, 49]]
write("spool/state.json", json.dumps({"booklets": drafts, "last_proof": 500}))
with daemon("--sheet-time", "1h", "--change-time", "240h"):
    assert "50/500050  AT RISK, proof 1 ready, approve by thousands of years ago" in timed("status")
    assert "0/500000" in timed("approve", "b0", "1")
    assert "proof 501 expected" in timed("correct", "b0", *pages, "--draft")

# Every other one is a draft with its proof ready, so what's brought forward has to allow for the runs.
mixed = {f"b{n}": booklet(n) for n in range(500)}
for n in range(1, 500, 2):
    design = mixed[f"b{n}"]["design"]
    design["pages"] = blank["pages"] * 50
    piles = [[{**blank, "paper": design["cover_paper"]}, 1], [{**blank, "paper": design["inside_paper"]}, 49]]
    mixed[f"b{n}"].update(proof_number=n, piles=piles)
write("spool/state.json", json.dumps({"booklets": mixed, "last_proof": 500, "hold": "paused"}))
with daemon():
    assert timed("load", "plain 1").count(" ready, approve by") == 250
    assert "49/500050" in timed("spoiled", "b499", "--page", "1")
