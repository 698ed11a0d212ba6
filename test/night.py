#!/usr/bin/env python3
# Runs the built program, $PROGRAM, against real sockets, shells and signals.
import csv, os, signal, subprocess, sys, time

sys.dont_write_bytecode = True
from boat import Boat, sentence, stop, wait_for


def drags_and_is_silenced():
    boat = Boat("drag")
    with boat.watch(stdout=subprocess.PIPE) as app:
        boat.settle()
        boat.north = 55
        boat.wait_for_horn()
        assert boat.read("sounds").startswith("chime: outside the circle\n")
        app.stdin.write(b"\n")
        boat.wait_for_silence()
        assert stop(app, signal.SIGINT) == 0
        assert b"silenced for 300s, with the circle still at 49.0 m" in app.stdout.read()
        last = list(csv.DictReader(boat.read("csv").splitlines()))[-1]
        assert (last["distance_m"], last["radius_m"], last["fix"]) == ("55.0", "49.0", "outside")


def stands_in_for_a_command_that_crashes():
    boat = Boat("crash")
    with boat.watch(stdin=subprocess.DEVNULL, quieter=["kill -KILL $$"], louder_after="1h"):
        boat.is_dark = True
        wait_for("the next command", lambda: boat.read("sounds").startswith("chime"))


def loses_its_fixes_in_a_flood_with_a_stuck_screen():
    boat = Boat("flood")
    reader, writer = os.pipe()
    os.set_blocking(writer, False)
    os.write(writer, b"x" * (1 << 20))  # This fills the pipe, and nobody reads it.
    os.set_blocking(writer, True)
    with boat.watch(stdin=subprocess.DEVNULL, stdout=writer) as app:
        boat.settle()
        boat.is_flooding = True
        time.sleep(6)
        assert not boat.read("sounds"), "the flood shut out the fixes"
        boat.is_dark = True
        wait_for("the alarm", lambda: "no position" in boat.read("sounds"))
        assert time.monotonic() - boat.last_fix_at <= 5
        assert stop(app) == 0


def saves_a_whole_day_of_fixes():
    boat = Boat("day")
    clocks = (time.strftime("%H%M%S", time.gmtime(second)) for second in range(86400))
    day = b"".join(sentence(f"GPGGA,{clock},5000.02,N,00500.0,W,1,09") for clock in clocks)
    unsent, output = {"gps1": day, "gps2": day}, boat.output
    boat.output = lambda feed: unsent.pop(feed, b"") if "gps" in feed else output(feed)
    with boat.watch(stdin=subprocess.DEVNULL):
        wait_for("every row", lambda: boat.read("csv").count("\n") == 1 + 2 * 86400, seconds=50)
        assert ",outside," not in boat.read("csv")


drags_and_is_silenced()
stands_in_for_a_command_that_crashes()
loses_its_fixes_in_a_flood_with_a_stuck_screen()
saves_a_whole_day_of_fixes()
