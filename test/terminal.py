#!/usr/bin/env python3
# Runs the built program, $PROGRAM, on a real terminal.
import os, pty, shlex, signal, subprocess, sys, time

sys.dont_write_bytecode = True
from boat import PROGRAM, Boat, is_running, wait_for


class Shell:
    """A shell that the crew type at. They keep the watch's long command in a script."""

    def __init__(self, boat, ending=""):
        self.boat, self.ending = boat, ending
        noted = ["sh", "-c", f'echo $$ > {boat.name}.pid; exec "$@"', "sh"] + boat.command
        with open(f"{boat.name}.sh", "w") as script:
            script.write(f"{shlex.join(noted)}\nexit\n")

    def __enter__(self):
        self.terminal, far = pty.openpty()
        self.process = subprocess.Popen(
            ["bash", "--norc", "+o", "history", "-i"],
            stdin=far, stdout=far, stderr=far, start_new_session=True,
        )
        os.close(far)
        self.type(f"bash {self.boat.name}.sh {self.ending}\r")
        wait_for("the watch to connect", lambda: self.boat.last_fix_at)
        return self

    def __exit__(self, *_):
        os.killpg(os.getpgid(int(self.boat.read("pid"))), signal.SIGKILL)
        self.process.kill()
        self.process.wait()
        os.close(self.terminal)

    def type(self, keys):
        os.write(self.terminal, keys.encode())
        time.sleep(0.3)

    def has_the_terminal(self):
        return os.tcgetpgrp(self.terminal) == self.process.pid

    def press_ctrl_z(self):
        self.type("\x1a")
        wait_for("the prompt", self.has_the_terminal)

    def type_ahead(self):
        """Leaves a line unread for a moment, as happens while any command is running."""
        self.type(f"sleep 0.5\rtouch {self.boat.name}.typed\r")
        wait_for("the commands", lambda: os.path.exists(f"{self.boat.name}.typed"))
        os.remove(f"{self.boat.name}.typed")


def is_silenced_from_its_terminal():
    boat = Boat("terminal")
    app, terminal = pty.fork()
    if app == 0:
        os.execv(PROGRAM, boat.command)
    try:
        boat.settle()
        os.write(terminal, b"\x1a\x13")  # Ctrl-Z and Ctrl-S would suspend or block most programs.
        boat.north = 55
        wait_for("the horn", lambda: boat.read("horn").endswith("\n"))
        os.write(terminal, b"\r")
        wait_for("silence", lambda: not is_running(boat.read("horn").strip()))
    finally:
        os.kill(app, signal.SIGKILL)


def runs_in_the_background_of_a_terminal():
    # A background job that reads its terminal is normally suspended, without a sound.
    boat = Boat("background")
    script = f"set -m; {shlex.join(boat.command)} & echo $! > background.pid; sleep 60"
    shell, terminal = pty.fork()
    if shell == 0:
        os.execvp("bash", ["bash", "-c", script])
    wait_for("the shell", lambda: boat.read("pid").endswith("\n"))
    try:
        os.write(terminal, b"typed at another program\n")
        boat.settle()
        boat.north = 55
        wait_for("the alarm", lambda: boat.read("sounds"))
    finally:
        os.kill(int(boat.read("pid")), signal.SIGKILL)
        os.close(terminal)  # This hangs up on the shell.


def outlasts_ctrl_z_in_a_script():
    # Ctrl-Z stops the script, so the shell takes the terminal back from the watch.
    boat = Boat("script")
    with Shell(boat) as shell:
        shell.press_ctrl_z()
        shell.type_ahead()
        boat.north = 55
        wait_for("the alarm after Ctrl-Z", lambda: boat.read("sounds"))


runs_in_the_background_of_a_terminal()
is_silenced_from_its_terminal()
outlasts_ctrl_z_in_a_script()
