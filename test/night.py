#!/usr/bin/env python3
# Runs the built program, $PROGRAM, against real sockets, shells, signals and a terminal.
import csv, functools, operator, os, pty, shlex, signal, socket, subprocess, threading, time

PROGRAM = os.environ["PROGRAM"]
FEEDS = ["gps1", "gps2", "depth", "wind"]


def sentence(body):
    return f"${body}*{functools.reduce(operator.xor, body.encode()):02X}\r\n".encode()


def wait_for(what, test, seconds=20):
    deadline = time.monotonic() + seconds
    while not test():
        assert time.monotonic() < deadline, f"still waiting for {what}"
        time.sleep(0.02)


class Boat:
    """Four instruments, whose clock runs ten times too fast. Each boat has its own files."""

    def __init__(self, name):
        self.name, self.north, self.is_dark, self.is_flooding = name, 45, False, False
        self.last_fix_at = None
        self.command = [PROGRAM, "--anchor", "50,-5", "--chain", "25", "--track", f"{name}.csv"]
        self.command += ["--lost-after", "5s", "--louder-after", "2s"]
        self.command += ["--alarm", f'echo "chime: $ANCHOR_ALARM" >> {name}.sounds']
        self.command += ["--alarm", f"sleep 60 & echo $! > {name}.horn; wait"]
        for feed in FEEDS:
            listener = socket.create_server(("127.0.0.1", 0))
            self.command += [f"--{feed}", f"127.0.0.1:{listener.getsockname()[1]}"]
            threading.Thread(target=self.serve, args=(feed, listener), daemon=True).start()

    def output(self, feed):
        if feed == "depth":
            return sentence("SDDPT,6.0,0.0") * (5000 if self.is_flooding else 1)
        if feed == "wind":
            return b"junk\n" * 50000 if self.is_flooding else sentence("WIMWD,180,T,,M,20,N,,M")
        if self.is_dark:
            return b""
        self.last_fix_at = time.monotonic()
        clock = time.strftime("%H%M%S", time.gmtime(time.monotonic() * 10))
        return sentence(f"GPGGA,{clock},{5000 + self.north / 111229 * 60:.5f},N,00500.0,W,1,09")

    def serve(self, feed, listener):
        while True:
            with listener.accept()[0] as connection:
                try:
                    while True:
                        connection.sendall(self.output(feed))
                        time.sleep(0 if self.is_flooding and feed in FEEDS[2:] else 0.1)
                except OSError:
                    pass

    def read(self, extension):
        path = f"{self.name}.{extension}"
        return open(path).read() if os.path.exists(path) else ""

    def settle(self):
        wait_for("the first fixes", lambda: "inside" in self.read("csv"))
        assert not self.read("sounds")


def is_running(pid):
    state = subprocess.run(["ps", "-o", "stat=", "-p", pid], capture_output=True, text=True).stdout
    return state.strip()[:1] not in ("", "Z")


def drags_and_is_silenced():
    boat = Boat("drag")
    app = subprocess.Popen(boat.command, stdin=subprocess.PIPE, stdout=subprocess.PIPE)
    try:
        boat.settle()
        boat.north = 55
        wait_for("the horn", lambda: boat.read("horn").endswith("\n"))
        assert boat.read("sounds").startswith("chime: outside the circle\n")
        app.stdin.write(b"\n")
        app.stdin.flush()
        wait_for("silence", lambda: not is_running(boat.read("horn").strip()))
        app.send_signal(signal.SIGINT)
        assert app.wait(20) == 0
        assert b"silenced for 300s, with the circle still at 49.0 m" in app.stdout.read()
        last = list(csv.DictReader(boat.read("csv").splitlines()))[-1]
        assert (last["distance_m"], last["radius_m"], last["fix"]) == ("55.0", "49.0", "outside")
    finally:
        app.kill()


def stands_in_for_a_command_that_crashes():
    boat = Boat("crash")
    command = boat.command[:1] + ["--alarm", "kill -KILL $$"] + boat.command[1:]
    command[command.index("--louder-after") + 1] = "1h"
    app = subprocess.Popen(command, stdin=subprocess.DEVNULL, stdout=subprocess.DEVNULL)
    try:
        boat.is_dark = True
        wait_for("the next command", lambda: boat.read("sounds").startswith("chime"))
    finally:
        app.kill()


def loses_its_fixes_in_a_flood_with_a_stuck_screen():
    boat = Boat("flood")
    reader, writer = os.pipe()
    os.set_blocking(writer, False)
    os.write(writer, b"x" * (1 << 20))  # This fills the pipe, and nobody reads it.
    os.set_blocking(writer, True)
    app = subprocess.Popen(boat.command, stdin=subprocess.DEVNULL, stdout=writer)
    try:
        boat.settle()
        boat.is_flooding = True
        time.sleep(6)
        assert not boat.read("sounds"), "the flood shut out the fixes"
        boat.is_dark = True
        wait_for("the alarm", lambda: "no position" in boat.read("sounds"))
        assert time.monotonic() - boat.last_fix_at <= 5
        app.terminate()
        assert app.wait(20) == 0
    finally:
        app.kill()


def saves_a_whole_day_of_fixes():
    boat = Boat("day")
    clocks = (time.strftime("%H%M%S", time.gmtime(second)) for second in range(86400))
    day = b"".join(sentence(f"GPGGA,{clock},5000.02,N,00500.0,W,1,09") for clock in clocks)
    unsent, output = {"gps1": day, "gps2": day}, boat.output
    boat.output = lambda feed: unsent.pop(feed, b"") if "gps" in feed else output(feed)
    app = subprocess.Popen(boat.command, stdin=subprocess.DEVNULL, stdout=subprocess.DEVNULL)
    try:
        wait_for("every row", lambda: boat.read("csv").count("\n") == 1 + 2 * 86400, seconds=50)
        assert ",outside," not in boat.read("csv")
    finally:
        app.kill()


def is_silenced_from_its_terminal():
    boat = Boat("terminal")
    app, terminal = pty.fork()
    if app == 0:
        os.execv(PROGRAM, boat.command)
    try:
        boat.settle()
        os.write(terminal, b"\x1a\x13")  # Ctrl-Z and Ctrl-S would suspend or block most programs.
        boat.north = 55
        wait_for("the horn", lambda: boat.read("horn").endswith("\n"))
        os.write(terminal, b"\r")
        wait_for("silence", lambda: not is_running(boat.read("horn").strip()))
    finally:
        os.kill(app, signal.SIGKILL)


def runs_in_the_background_of_a_terminal():
    # A background job that reads its terminal is normally suspended, without a sound.
    boat = Boat("background")
    script = f"set -m; {shlex.join(boat.command)} & echo $! > background.pid; sleep 60"
    shell, terminal = pty.fork()
    if shell == 0:
        os.execvp("bash", ["bash", "-c", script])
    wait_for("the shell", lambda: boat.read("pid").endswith("\n"))
    try:
        os.write(terminal, b"typed at another program\n")
        boat.settle()
        boat.north = 55
        wait_for("the alarm", lambda: boat.read("sounds"))
    finally:
        os.kill(int(boat.read("pid")), signal.SIGKILL)
        os.close(terminal)  # This hangs up on the shell.


runs_in_the_background_of_a_terminal()
is_silenced_from_its_terminal()
drags_and_is_silenced()
stands_in_for_a_command_that_crashes()
loses_its_fixes_in_a_flood_with_a_stuck_screen()
saves_a_whole_day_of_fixes()
