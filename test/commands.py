#!/usr/bin/env python3
# Has the built program, $PROGRAM, test real alarm commands.
import signal, subprocess, sys, time

sys.dont_write_bytecode = True
from boat import Boat, is_running, wait_for


def start(boat, louder=(), turn="1s", stdin=subprocess.PIPE):
    """The boat's own chime and horn come first, and then `louder`."""
    command = boat.command + ["--test-for", turn]
    for line in louder:
        command += ["--alarm", line]
    with open(f"{boat.name}.said", "w") as screen:
        return subprocess.Popen(command, stdin=stdin, stdout=screen, bufsize=0)


def counts_only_the_commands_that_fail():
    boat = Boat("count")
    stubborn = "trap '' TERM; sleep 60 & echo $! > count.stubborn; wait"
    complaining = "trap 'exit 1' TERM; sleep 60 & wait"  # A player may do this when it's stopped.
    app = start(boat, ["exit 3", stubborn, complaining, "no-such-player", "kill -KILL $$"])
    try:
        app.stdin.write(b" TEST \n")
        wait_for("the third turn", lambda: "3 of 7" in boat.read("said"))
        assert not is_running(boat.read("horn").strip())
        wait_for("the fifth turn", lambda: "5 of 7" in boat.read("said"))
        assert not is_running(boat.read("stubborn").strip())
        wait_for("the count", lambda: "test over" in boat.read("said"))
        said = [line[10:] for line in boat.read("said").splitlines() if "failed" in line]
        assert said == [
            "alarm command 3 failed: it exited with code 3",
            "alarm command 6 failed: it exited with code 127",
            "alarm command 7 failed: it was killed",
            "test over: 3 of 7 failed",
        ]
        assert boat.read("sounds") == "chime: test\n" and "\a" not in boat.read("said")
    finally:
        app.kill()


def is_stopped_by_a_signal():
    boat = Boat("enough")
    app = start(boat, turn="3s")
    try:
        app.stdin.write(b"test\n")
        wait_for("the horn", lambda: boat.read("horn").endswith("\n"))
        app.send_signal(signal.SIGUSR1)
        wait_for("silence", lambda: not is_running(boat.read("horn").strip()), seconds=2)
        wait_for("the message", lambda: "test stopped" in boat.read("said"))
    finally:
        app.kill()


def gives_way_to_the_alarm():
    boat = Boat("alarm")
    app = start(boat, turn="30s")
    try:
        app.stdin.write(b"test\n")
        wait_for("the test", lambda: boat.read("sounds"))
        boat.is_dark = True
        wait_for("the alarm", lambda: "no position" in boat.read("sounds"))
        assert time.monotonic() - boat.last_fix_at <= 5
        app.terminate()
        assert app.wait(20) == 0 and "test stopped" in boat.read("said")
    finally:
        app.kill()


def hears_its_feeds_in_a_flood_of_tests():
    boat = Boat("tests")
    flood = subprocess.Popen(["yes", "test"], stdout=subprocess.PIPE)
    app = start(boat, stdin=flood.stdout)
    try:
        wait_for("the fixes", lambda: boat.read("csv").count(",inside,") > 60)
        app.terminate()
        assert app.wait(20) == 0
        assert "ALARM" not in boat.read("said") and "failed" not in boat.read("said")
    finally:
        app.kill()
        flood.kill()


counts_only_the_commands_that_fail()
is_stopped_by_a_signal()
gives_way_to_the_alarm()
hears_its_feeds_in_a_flood_of_tests()
