#!/usr/bin/env python3
# Gives the built program, $PROGRAM, a real horn that hangs. Run it in an empty folder. It takes 80 s.
import os, subprocess, sys, time

sys.dont_write_bytecode = True
sys.path.insert(0, os.path.join(os.path.dirname(__file__), "..", "test"))
from boat import Boat, is_running, stop, wait_for

boat = Boat("hang")
boat.is_dark = True
with boat.watch(stdout=subprocess.PIPE) as app:
    boat.wait_for_horn()
    first_horn, chimes = boat.read("horn").strip(), boat.read("sounds").count("chime")
    wait_for("five more chimes", lambda: boat.read("sounds").count("chime") >= chimes + 5, seconds=67)
    assert not is_running(first_horn) and is_running(boat.read("horn").strip())

    app.stdin.write(b"\n")
    boat.wait_for_silence()
    sounds = boat.read("sounds")
    time.sleep(3)
    assert boat.read("sounds") == sounds

    assert stop(app) == 0
    assert app.stdout.read().count(b"alarm command 2 hasn't ended") == 1
