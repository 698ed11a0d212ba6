#!/usr/bin/env python3
# Has the built program, $PROGRAM, test real alarm commands.
import signal, sys, time

sys.dont_write_bytecode = True
from boat import Boat, flood_of, is_running, stop, wait_for


def counts_only_the_commands_that_fail():
    boat = Boat("count")
    stubborn = "trap '' TERM; sleep 60 & echo $! > count.stubborn; wait"
    complaining = "trap 'exit 1' TERM; sleep 60 & wait"  # A player may do this when it's stopped.
    louder = ["exit 3", stubborn, complaining, "no-such-player", "kill -KILL $$"]
    with boat.watch(louder=louder, test_for="1s") as app:
        app.stdin.write(b" TEST \n")
        wait_for("the third turn", lambda: "3 of 7" in boat.read("said"))
        assert not is_running(boat.read("horn").strip())
        wait_for("the fifth turn", lambda: "5 of 7" in boat.read("said"))
        assert not is_running(boat.read("stubborn").strip())
        wait_for("the count", lambda: "test over" in boat.read("said"))
        said = [line[10:] for line in boat.read("said").splitlines() if "failed" in line]
        assert said == [
            "alarm command 3 failed: it exited with code 3",
            "alarm command 6 failed: it exited with code 127",
            "alarm command 7 failed: it was killed",
            "test over: 3 of 7 failed",
        ]
        assert boat.read("sounds") == "chime: test\n" and "\a" not in boat.read("said")


def is_stopped_by_a_signal():
    boat = Boat("enough")
    with boat.watch(test_for="3s") as app:
        app.stdin.write(b"test\n")
        boat.wait_for_horn()
        app.send_signal(signal.SIGUSR1)
        boat.wait_for_silence(seconds=2)
        wait_for("the message", lambda: "test stopped" in boat.read("said"))


def gives_way_to_the_alarm():
    boat = Boat("alarm")
    with boat.watch(test_for="30s") as app:
        app.stdin.write(b"test\n")
        wait_for("the test", lambda: boat.read("sounds"))
        boat.is_dark = True
        wait_for("the alarm", lambda: "no position" in boat.read("sounds"))
        assert time.monotonic() - boat.last_fix_at <= 5
        assert stop(app) == 0 and "test stopped" in boat.read("said")


def hears_its_feeds_in_a_flood_of_tests():
    boat = Boat("tests")
    with flood_of("test") as lines, boat.watch(stdin=lines, test_for="1s") as app:
        wait_for("the fixes", lambda: boat.read("csv").count(",inside,") > 60)
        assert stop(app) == 0
        assert "ALARM" not in boat.read("said") and "failed" not in boat.read("said")


counts_only_the_commands_that_fail()
is_stopped_by_a_signal()
gives_way_to_the_alarm()
hears_its_feeds_in_a_flood_of_tests()
