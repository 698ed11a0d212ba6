#!/usr/bin/env python3
# Gives the built program, $PROGRAM, a real horn that hangs. Run it in an empty folder. It takes 80 s.
import os, subprocess, sys, time

sys.dont_write_bytecode = True
sys.path.insert(0, os.path.join(os.path.dirname(__file__), "..", "test"))
from boat import Boat, is_running, wait_for

boat = Boat("hang")
boat.is_dark = True
command = [word.replace("sleep 60", "sleep 1000") for word in boat.command]
app = subprocess.Popen(command, stdin=subprocess.PIPE, stdout=subprocess.PIPE)
try:
    wait_for("the horn", lambda: boat.read("horn").endswith("\n"))
    first_horn, chimes = boat.read("horn").strip(), boat.read("sounds").count("chime")
    wait_for("five more chimes", lambda: boat.read("sounds").count("chime") >= chimes + 5, seconds=67)
    assert not is_running(first_horn) and is_running(boat.read("horn").strip())

    app.stdin.write(b"\n")
    app.stdin.flush()
    wait_for("silence", lambda: not is_running(boat.read("horn").strip()))
    sounds = boat.read("sounds")
    time.sleep(3)
    assert boat.read("sounds") == sounds

    app.terminate()
    assert app.wait(20) == 0
    assert app.stdout.read().count(b"alarm command 2 hasn't ended") == 1
finally:
    app.terminate()
