#!/usr/bin/env python3
# Has the built program, $PROGRAM, stop real alarm commands.
import contextlib, os, pty, signal, subprocess, sys, time
from concurrent.futures import ThreadPoolExecutor

sys.dont_write_bytecode = True
from boat import Boat, wait_for

HORNS = {
    "horn.sh": """
        trap 'sleep 0.1; echo off >> $BOAT.relay; exit' TERM
        echo on >> $BOAT.relay; sleep 20 & wait; echo off >> $BOAT.relay
    """,
    "horn": """
        for _ in $(seq 100); do date >> $BOAT.noise; sleep 0.1; done
    """,
}
KEYS = {"Enter": b"\r", "Ctrl-C": b"\x03"}
ENDINGS = [*KEYS, "turn"]

for name, script in HORNS.items():
    with open(name, "w") as file:
        file.write(f"#!/bin/sh{script}")
    os.chmod(name, 0o755)


@contextlib.contextmanager
def stopped(name, line, ending):
    """Has a watch on its own terminal start `line`, and yields its boat when that should be over."""
    boat = Boat(name)
    boat.is_dark = ending != "turn"
    command = boat.command[:1] + ["--alarm", line, "--test-for", "2s"] + boat.command[1:]
    command[command.index("--louder-after") + 1] = "1h"
    terminal, far = pty.openpty()
    app = subprocess.Popen(
        ["setsid", "--ctty"] + command, stdin=far, stdout=far, env={**os.environ, "BOAT": name}
    )
    try:
        if ending == "turn":
            os.write(terminal, b"test\r")
        wait_for(line, lambda: boat.read("relay") or boat.read("noise"))
        if ending == "turn":
            wait_for("the next command", lambda: boat.read("sounds"))
        else:
            os.write(terminal, KEYS[ending])
            time.sleep(1)
        yield boat
    finally:
        app.terminate()
        app.wait(20)
        os.close(terminal)
        os.close(far)


def switches_off(name, line, ending):
    with stopped(name, line, ending) as boat:
        assert boat.read("relay") == "on\noff\n", (line, ending, boat.read("relay"))


def falls_silent(name, line, ending):
    with stopped(name, line, ending) as boat:
        noise = boat.read("noise")
        time.sleep(0.5)
        assert boat.read("noise") == noise, (line, ending, "played on")


cases = [(switches_off, line) for line in ["./horn.sh", "cd . && ./horn.sh; true"]]
cases += [(falls_silent, line) for line in ["timeout 20 ./horn", "cd . && timeout 20 ./horn; true"]]
with ThreadPoolExecutor(16) as pool:
    runs = [
        pool.submit(check, f"stop{number}{ending}", line, ending)
        for number, (check, line) in enumerate(cases)
        for ending in ENDINGS
    ]
failures = [repr(run.exception()) for run in runs if run.exception()]
assert not failures, "\n".join(failures)
