# A boat's instruments on real sockets, and the way to start the built program aboard her.
import contextlib, functools, operator, os, pty, signal, socket, subprocess, threading, time

PROGRAM = os.environ["PROGRAM"]
FEEDS = ["gps1", "gps2", "depth", "wind"]


def sentence(body):
    return f"${body}*{functools.reduce(operator.xor, body.encode()):02X}\r\n".encode()


def wait_for(what, test, seconds=20):
    deadline = time.monotonic() + seconds
    while not test():
        assert time.monotonic() < deadline, f"still waiting for {what}"
        time.sleep(0.02)


def stop(app, how=signal.SIGTERM):
    """Ends the watch, and returns its exit code."""
    app.send_signal(how)
    return app.wait(20)


@contextlib.contextmanager
def flood_of(line):
    """Yields a pipe that has this line over and over."""
    flood = subprocess.Popen(["yes", line], stdout=subprocess.PIPE)
    try:
        yield flood.stdout
    finally:
        flood.kill()


class Boat:
    """Four instruments, whose clock runs ten times too fast. Each boat has its own files."""

    def __init__(self, name):
        self.name, self.north, self.is_dark, self.is_flooding = name, 45, False, False
        self.last_fix_at = None
        self.chime = f'echo "chime: $ANCHOR_ALARM" >> {name}.sounds'
        self.horn = f"sleep 120 & echo $! > {name}.horn; wait"  # It outlasts its minute.
        self.options = {"anchor": "50,-5", "chain": "25", "track": f"{name}.csv"}
        self.options.update(lost_after="5s", louder_after="2s")
        for feed in FEEDS:
            listener = socket.create_server(("127.0.0.1", 0))
            self.options[feed] = f"127.0.0.1:{listener.getsockname()[1]}"
            threading.Thread(target=self.serve, args=(feed, listener), daemon=True).start()

    def command(self, quieter=(), louder=(), **options):
        """Her chime and horn come between `quieter` and `louder`. `options` add to or replace hers."""
        words = [PROGRAM]
        for name, value in {**self.options, **options}.items():
            words += ["--" + name.replace("_", "-"), value]
        for line in [*quieter, self.chime, self.horn, *louder]:
            words += ["--alarm", line]
        return words

    @contextlib.contextmanager
    def watch(self, stdin=subprocess.PIPE, stdout=None, launcher=(), **options):
        """Runs the watch until the block ends. Without a `stdout`, it prints to the file "said"."""
        with open(f"{self.name}.said", "w") as said:
            app = subprocess.Popen(
                [*launcher, *self.command(**options)],
                stdin=stdin, stdout=stdout or said, bufsize=0, env={**os.environ, "BOAT": self.name},
            )
        try:
            yield app
        finally:
            try:
                stop(app)
            finally:
                app.kill()

    @contextlib.contextmanager
    def watch_on_terminal(self, **options):
        """Runs the watch on a terminal of its own, and also yields the end that's typed at."""
        terminal, far = pty.openpty()
        try:
            with self.watch(far, far, launcher=["setsid", "--ctty"], **options) as app:
                yield app, terminal
        finally:
            os.close(terminal)
            os.close(far)

    def output(self, feed):
        if feed == "depth":
            return sentence("SDDPT,6.0,0.0") * (5000 if self.is_flooding else 1)
        if feed == "wind":
            return b"junk\n" * 50000 if self.is_flooding else sentence("WIMWD,180,T,,M,20,N,,M")
        if self.is_dark:
            return b""
        self.last_fix_at = time.monotonic()
        clock = time.strftime("%H%M%S", time.gmtime(time.monotonic() * 10))
        return sentence(f"GPGGA,{clock},{5000 + self.north / 111229 * 60:.5f},N,00500.0,W,1,09")

    def serve(self, feed, listener):
        while True:
            with listener.accept()[0] as connection:
                try:
                    while True:
                        connection.sendall(self.output(feed))
                        time.sleep(0 if self.is_flooding and feed in FEEDS[2:] else 0.1)
                except OSError:
                    pass

    def read(self, extension):
        path = f"{self.name}.{extension}"
        return open(path).read() if os.path.exists(path) else ""

    def settle(self):
        wait_for("the first fixes", lambda: "inside" in self.read("csv"))
        assert not self.read("sounds")

    def wait_for_horn(self, what="the horn"):
        wait_for(what, lambda: self.read("horn").endswith("\n"))

    def wait_for_silence(self, what="silence", seconds=20):
        wait_for(what, lambda: not is_running(self.read("horn").strip()), seconds)


def is_running(pid):
    state = subprocess.run(["ps", "-o", "stat=", "-p", pid], capture_output=True, text=True).stdout
    return state.strip()[:1] not in ("", "Z")
