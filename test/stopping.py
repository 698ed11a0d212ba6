#!/usr/bin/env python3
# Has the built program, $PROGRAM, stop real alarm commands.
import contextlib, os, sys, time
from concurrent.futures import ThreadPoolExecutor

sys.dont_write_bytecode = True
from boat import Boat, wait_for

HORNS = {
    "horn.sh": """
        trap 'sleep 0.1; echo off >> $BOAT.relay; exit' TERM
        echo on >> $BOAT.relay; sleep 20 & wait; echo off >> $BOAT.relay
    """,
    "horn": """
        for _ in $(seq 100); do date >> $BOAT.noise; sleep 0.1; done
    """,
    "stubborn": """
        trap '' TERM; exec ./horn
    """,
}
KEYS = {"Enter": b"\r", "Ctrl-C": b"\x03"}
ENDINGS = [*KEYS, "kill", "turn"]

for name, script in HORNS.items():
    with open(name, "w") as file:
        file.write(f"#!/bin/sh{script}")
    os.chmod(name, 0o755)


@contextlib.contextmanager
def stopped(name, line, ending):
    """Has a watch on its own terminal start `line`, and yields its boat when that should be over."""
    boat = Boat(name)
    boat.is_dark = ending != "turn"
    with boat.watch_on_terminal(quieter=[line], test_for="2s", louder_after="1h") as (app, terminal):
        if ending == "turn":
            os.write(terminal, b"test\r")
        wait_for(line, lambda: boat.read("relay") or boat.read("noise"))
        if ending == "turn":
            wait_for("the next command", lambda: boat.read("sounds"))
        else:
            app.kill() if ending == "kill" else os.write(terminal, KEYS[ending])
            time.sleep(1)
        yield boat


def switches_off(name, line, ending):
    with stopped(name, line, ending) as boat:
        assert boat.read("relay") == "on\noff\n", (line, ending, boat.read("relay"))


def falls_silent(name, line, ending):
    with stopped(name, line, ending) as boat:
        noise = boat.read("noise")
        time.sleep(0.5)
        assert boat.read("noise") == noise, (line, ending, "played on")


def is_heard_in_the_background():
    line = "date > $BOAT.noise; (sleep 2; echo heard >> $BOAT.log) &"
    with stopped("background", line, "turn") as boat:
        wait_for("its line", lambda: boat.read("log") == "heard\n")


# A horn may be the shell itself, or below one that exits or stays, in any group or session.
WAYS = [
    "{}",
    "exec {}",
    "cd . && {}; true",
    "{} | cat",
    "({} &); sleep 20",
    "timeout 20 {}",
    "cd . && timeout 20 {}; true",
    "trap : TERM; timeout 20 {}; true",
    "setsid --wait {}",
]
checks = [(switches_off, "./horn.sh"), (falls_silent, "./horn"), (falls_silent, "./stubborn")]
cases = [(check, way.format(horn)) for check, horn in checks for way in WAYS]
with ThreadPoolExecutor(24) as pool:
    runs = [
        pool.submit(check, f"stop{number}{ending}", line, ending)
        for number, (check, line) in enumerate(cases)
        for ending in ENDINGS
    ] + [pool.submit(is_heard_in_the_background)]
failures = [repr(run.exception()) for run in runs if run.exception()]
assert not failures, "\n".join(failures)
