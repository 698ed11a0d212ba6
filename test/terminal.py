#!/usr/bin/env python3
# Runs the built program, $PROGRAM, on a real terminal.
import os, pty, random, shlex, signal, subprocess, sys, time
from concurrent.futures import ThreadPoolExecutor

sys.dont_write_bytecode = True
from boat import Boat, wait_for


class Shell:
    """A shell that the crew type at. They keep the watch's long command in a script."""

    def __init__(self, boat, ending=""):
        self.boat, self.ending = boat, ending
        noted = ["sh", "-c", f'echo $$ > {boat.name}.pid; exec "$@"', "sh"] + boat.command()
        with open(f"{boat.name}.sh", "w") as script:
            script.write(f"{shlex.join(noted)}\nexit\n")

    def __enter__(self):
        self.terminal, far = pty.openpty()
        self.process = subprocess.Popen(
            ["bash", "--norc", "+o", "history", "-i"],
            stdin=far, stdout=far, stderr=far, start_new_session=True,
        )
        os.close(far)
        self.type(f"bash {self.boat.name}.sh {self.ending}\r")
        wait_for("the watch to connect", lambda: self.boat.last_fix_at)
        return self

    def __exit__(self, *_):
        os.killpg(os.getpgid(int(self.boat.read("pid"))), signal.SIGKILL)
        self.process.kill()
        self.process.wait()
        os.close(self.terminal)

    def type(self, keys):
        os.write(self.terminal, keys.encode())
        time.sleep(0.3)

    def has_the_terminal(self):
        return os.tcgetpgrp(self.terminal) == self.process.pid

    def press_ctrl_z(self):
        self.type("\x1a")
        wait_for("the prompt", self.has_the_terminal)

    def bring_forward(self):
        self.type("fg\r")
        wait_for("the job to come forward", lambda: not self.has_the_terminal())

    def run(self, command):
        """The next line is typed ahead, so it lies unread while the command runs."""
        self.type(f"{command}; sleep 0.3\r: > {self.boat.name}.done\r")
        wait_for(command, lambda: os.path.exists(f"{self.boat.name}.done"))
        os.remove(f"{self.boat.name}.done")


def is_silenced_from_its_terminal():
    boat = Boat("terminal")
    with boat.watch_on_terminal() as (_, terminal):
        boat.settle()
        os.write(terminal, b"\x1a\x13")  # Ctrl-Z and Ctrl-S would suspend or block most programs.
        boat.north = 55
        boat.wait_for_horn()
        os.write(terminal, b"\r")
        boat.wait_for_silence()


def runs_in_the_background_of_a_terminal():
    # A background job that reads its terminal is normally suspended, without a sound.
    boat = Boat("background")
    script = f"set -m; {shlex.join(boat.command())} & echo $! > background.pid; sleep 60"
    shell, terminal = pty.fork()
    if shell == 0:
        os.execvp("bash", ["bash", "-c", script])
    wait_for("the shell", lambda: boat.read("pid").endswith("\n"))
    try:
        os.write(terminal, b"typed at another program\n")
        boat.settle()
        boat.north = 55
        wait_for("the alarm", lambda: boat.read("sounds"))
    finally:
        os.kill(int(boat.read("pid")), signal.SIGKILL)
        os.close(terminal)  # This hangs up on the shell.


def outlasts_ctrl_z_in_a_script():
    # Ctrl-Z stops the script, so the shell takes the terminal back from the watch.
    boat = Boat("script")
    with Shell(boat) as shell:
        shell.press_ctrl_z()
        shell.run("ls")
        boat.north = 55
        wait_for("the alarm after Ctrl-Z", lambda: boat.read("sounds"))


def is_silenced_after_ctrl_d():
    boat = Boat("ctrl_d")
    with Shell(boat) as shell:
        shell.type("\x04")
        boat.north = 55
        boat.wait_for_horn()
        shell.type("\r")
        boat.wait_for_silence("silence after Ctrl-D")


def takes_an_order_as_it_was_corrected():
    boat = Boat("order")
    with Shell(boat) as shell:
        shell.type("chain 400")
        shell.type("\x7f\r")
        shell.type("yes\r")
        wait_for("the new circle", lambda: ",45.0,64.4,inside," in boat.read("csv"))


def is_not_silenced_by_an_earlier_enter():
    boat = Boat("held")
    with Shell(boat) as shell:
        shell.type("\r" * 100)  # The key was held down for a few seconds.
        boat.north = 55
        boat.wait_for_horn("the horn after a held Enter")


# This is every control key but those that stop or end a job: Ctrl-Z, Ctrl-C and Ctrl-\.
KEYS = [chr(code) for code in [*range(32), 127] if chr(code) not in "\x1a\x03\x1c"]
COMMANDS = ["ls", "bg", "stty tostop"]


def sounds_and_is_silenced_whatever_was_typed(seed):
    rng, boat = random.Random(seed), Boat(f"drawn{seed}")
    steps = [rng.choice(["", "&"])]
    is_forward = steps == [""]
    with Shell(boat, ending=steps[0]) as shell:
        for _ in range(6):
            if rng.random() < 0.3:
                steps.append("Ctrl-Z" if is_forward else "fg")
                shell.press_ctrl_z() if is_forward else shell.bring_forward()
                is_forward = not is_forward
            elif is_forward:
                steps.append("".join(f"{key}\r" for key in rng.sample(KEYS, 8)) + "hello\r")
                shell.type(steps[-1])
            else:
                steps.append(rng.choice(COMMANDS))
                shell.run(steps[-1])

        boat.north = 55
        boat.wait_for_horn(f"the horn after {steps}")
        if not is_forward:
            shell.bring_forward()
        shell.type("\r")
        boat.wait_for_silence(f"silence after {steps}")


runs_in_the_background_of_a_terminal()
is_silenced_from_its_terminal()
outlasts_ctrl_z_in_a_script()
is_not_silenced_by_an_earlier_enter()
is_silenced_after_ctrl_d()
takes_an_order_as_it_was_corrected()
with ThreadPoolExecutor(12) as pool:
    list(pool.map(sounds_and_is_silenced_whatever_was_typed, range(24)))
