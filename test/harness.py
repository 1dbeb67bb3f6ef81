"""Helpers for the scripts that run the built program."""
import contextlib
import json
import os
import socket
import subprocess
import time

PROGRAM = os.environ["PROGRAM"]
os.environ.update(BOOKLETS_SOCKET="socket", TZ="UTC")


def run(*arguments):
    return subprocess.run([PROGRAM, *arguments], capture_output=True, text=True, timeout=100)


def staff(*arguments):
    """Runs a command that has to succeed, and returns what it printed."""
    ran = run(*arguments)
    assert ran.returncode == 0, (arguments, ran)
    return ran.stdout


def submit(name, pages, copies=1, cover="ivory", inside="white", service="2999-01-01 10:00"):
    """Returns the arguments that submit a booklet with these page files."""
    return ["submit", name, *pages, "--service", service, "--copies", str(copies), "--cover", cover, "--inside", inside]


def submission(name, pages, copies=1, cover="ivory", inside="white"):
    """Returns the same as another program would send it. Each page is a file's contents, in base64."""
    return {"name": name, "service": "2999-01-01T10:00:00Z", "copies": copies,
            "cover_paper": cover, "inside_paper": inside, "pages": pages}


def wait_until(condition):
    deadline = time.monotonic() + 40
    while not condition():
        assert time.monotonic() < deadline, run("status")
        time.sleep(0.02)


@contextlib.contextmanager
def daemon(*options, printer="false"):
    with open("log", "a") as log:
        process = subprocess.Popen([PROGRAM, "serve", "--spool", "spool", "--printer", printer, *options], stderr=log)
    try:
        wait_until(lambda: run("status").returncode == 0)
        yield process
    finally:
        process.kill()
        process.wait()


def connect():
    connection = socket.socket(socket.AF_UNIX)
    connection.settimeout(100)
    connection.connect("socket")
    return connection


def send_raw(data):
    """Sends bytes straight to the socket, and returns the reply."""
    with connect() as connection:
        connection.sendall(data)
        connection.shutdown(socket.SHUT_WR)
        return json.loads(connection.makefile().readline())


def ask(request):
    return send_raw(json.dumps(request).encode() + b"\n")


def write(name, text):
    with open(name, "w") as file:
        file.write(text)


def write_printer(script):
    write("press", "#!/bin/sh\n" + script)
    os.chmod("press", 0o755)
