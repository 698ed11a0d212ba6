# A boat's instruments on real sockets, for the scripts that run the built program.
import functools, operator, os, socket, subprocess, threading, time

PROGRAM = os.environ["PROGRAM"]
FEEDS = ["gps1", "gps2", "depth", "wind"]


def sentence(body):
    return f"${body}*{functools.reduce(operator.xor, body.encode()):02X}\r\n".encode()


def wait_for(what, test, seconds=20):
    deadline = time.monotonic() + seconds
    while not test():
        assert time.monotonic() < deadline, f"still waiting for {what}"
        time.sleep(0.02)


class Boat:
    """Four instruments, whose clock runs ten times too fast. Each boat has its own files."""

    def __init__(self, name):
        self.name, self.north, self.is_dark, self.is_flooding = name, 45, False, False
        self.last_fix_at = None
        self.command = [PROGRAM, "--anchor", "50,-5", "--chain", "25", "--track", f"{name}.csv"]
        self.command += ["--lost-after", "5s", "--louder-after", "2s"]
        self.command += ["--alarm", f'echo "chime: $ANCHOR_ALARM" >> {name}.sounds']
        self.command += ["--alarm", f"sleep 60 & echo $! > {name}.horn; wait"]
        for feed in FEEDS:
            listener = socket.create_server(("127.0.0.1", 0))
            self.command += [f"--{feed}", f"127.0.0.1:{listener.getsockname()[1]}"]
            threading.Thread(target=self.serve, args=(feed, listener), daemon=True).start()

    def output(self, feed):
        if feed == "depth":
            return sentence("SDDPT,6.0,0.0") * (5000 if self.is_flooding else 1)
        if feed == "wind":
            return b"junk\n" * 50000 if self.is_flooding else sentence("WIMWD,180,T,,M,20,N,,M")
        if self.is_dark:
            return b""
        self.last_fix_at = time.monotonic()
        clock = time.strftime("%H%M%S", time.gmtime(time.monotonic() * 10))
        return sentence(f"GPGGA,{clock},{5000 + self.north / 111229 * 60:.5f},N,00500.0,W,1,09")

    def serve(self, feed, listener):
        while True:
            with listener.accept()[0] as connection:
                try:
                    while True:
                        connection.sendall(self.output(feed))
                        time.sleep(0 if self.is_flooding and feed in FEEDS[2:] else 0.1)
                except OSError:
                    pass

    def read(self, extension):
        path = f"{self.name}.{extension}"
        return open(path).read() if os.path.exists(path) else ""

    def settle(self):
        wait_for("the first fixes", lambda: "inside" in self.read("csv"))
        assert not self.read("sounds")


def is_running(pid):
    state = subprocess.run(["ps", "-o", "stat=", "-p", pid], capture_output=True, text=True).stdout
    return state.strip()[:1] not in ("", "Z")
