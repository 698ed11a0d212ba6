#!/usr/bin/env python3
# Runs the built program, $PROGRAM, on a real terminal.
import os, pty, shlex, signal, sys

sys.dont_write_bytecode = True
from boat import PROGRAM, Boat, is_running, wait_for


def is_silenced_from_its_terminal():
    boat = Boat("terminal")
    app, terminal = pty.fork()
    if app == 0:
        os.execv(PROGRAM, boat.command)
    try:
        boat.settle()
        os.write(terminal, b"\x1a\x13")  # Ctrl-Z and Ctrl-S would suspend or block most programs.
        boat.north = 55
        wait_for("the horn", lambda: boat.read("horn").endswith("\n"))
        os.write(terminal, b"\r")
        wait_for("silence", lambda: not is_running(boat.read("horn").strip()))
    finally:
        os.kill(app, signal.SIGKILL)


def runs_in_the_background_of_a_terminal():
    # A background job that reads its terminal is normally suspended, without a sound.
    boat = Boat("background")
    script = f"set -m; {shlex.join(boat.command)} & echo $! > background.pid; sleep 60"
    shell, terminal = pty.fork()
    if shell == 0:
        os.execvp("bash", ["bash", "-c", script])
    wait_for("the shell", lambda: boat.read("pid").endswith("\n"))
    try:
        os.write(terminal, b"typed at another program\n")
        boat.settle()
        boat.north = 55
        wait_for("the alarm", lambda: boat.read("sounds"))
    finally:
        os.kill(int(boat.read("pid")), signal.SIGKILL)
        os.close(terminal)  # This hangs up on the shell.


runs_in_the_background_of_a_terminal()
is_silenced_from_its_terminal()
