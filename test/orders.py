#!/usr/bin/env python3
# Gives the built program, $PROGRAM, its orders down a real pipe.
import csv, signal, subprocess, sys, time

sys.dont_write_bytecode = True
from boat import Boat, flood_of, stop, wait_for


def takes_orders_down_a_pipe():
    boat = Boat("orders")
    with boat.watch(stdout=subprocess.PIPE, anchor="later") as app:
        wait_for("the first fixes", lambda: ",,,unmarked," in boat.read("csv"))
        app.stdin.write(b"anchor 45 at 180\nyes\nchain 400\n")
        app.stdin.write(b"x" * 10_000_000 + b"\nyes\n")
        app.stdin.write(b" CHAIN" + b" " * 10_000_000 + b"60\r\nyes\n")
        wait_for("the new circle", lambda: ",45.0,84.6,inside," in boat.read("csv"))
        assert stop(app, signal.SIGINT) == 0
        said = app.stdout.read()
        assert b"watching the anchor at 50.000000,-5.000000, on 60.0 m of chain" in said
        assert said.count(b"watching") == 3 and said.count(b"refused") == 2
        assert not boat.read("sounds")


def hears_its_feeds_in_a_flood_of_lines():
    boat = Boat("lines")
    with flood_of("chain 60") as lines, boat.watch(lines, subprocess.DEVNULL) as app:
        boat.settle()
        time.sleep(2)
        assert stop(app) == 0
        rows = list(csv.DictReader(boat.read("csv").splitlines()))
        assert len(rows) > 60 and (rows[-1]["radius_m"], rows[-1]["fix"]) == ("49.0", "inside")


takes_orders_down_a_pipe()
hears_its_feeds_in_a_flood_of_lines()
