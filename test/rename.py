#!/usr/bin/env python3
"""Another program renames a complete booklet, in JSON, and the name outlasts a restart."""
from harness import daemon, run, send_raw, staff, submit, wait_until, write, write_printer

assert "rename NAME NEW-NAME" in staff("--help")

write_printer('echo "$BOOKLET_NAME" >> tray && echo printed')
for letter in "abcdefgh":
    write(letter, letter)

with daemon(printer="./press") as process:
    staff("load", "white")
    staff(*submit("more", "abcdefgh", copies=20))
    wait_until(lambda: "load ivory, for more" in staff("status"))
    staff("load", "ivory")
    wait_until(lambda: "complete" in staff("status"))

    assert "isn't valid" in send_raw(b'{"rename":{"name":"more","new_name":""}}\n')["refused"]
    assert "moore" in send_raw(b'{"rename":{"name":"more","new_name":"moore"}}\n')["done"]
    process.terminate()
    assert process.wait(30) == 0

with daemon(printer="./press"):
    assert "40/40   complete" in staff("show", "moore")
    assert run("collect", "more").returncode == 1
    staff("collect", "moore")

assert open("tray").read().splitlines() == ["more"] * 40
