"""Runs the built program on a terminal of its own, for the scripts beside this file."""
import fcntl, os, pty, select, struct, subprocess, termios, time, tty

PROGRAM = os.environ["PROGRAM"]


class Terminal:
    """Use it in a `with`, which ends the program. `time_limit` is in seconds, for the whole run."""

    def __init__(self, *arguments, columns=80, rows=24, time_limit=20, is_raw=False):
        self.near_end, self.far_end = pty.openpty()
        if is_raw:
            tty.setraw(self.far_end)
        fcntl.ioctl(self.near_end, termios.TIOCSWINSZ, struct.pack("HHHH", rows, columns, 0, 0))
        streams = dict(stdin=self.far_end, stdout=self.far_end, stderr=self.far_end)
        self.child = subprocess.Popen([PROGRAM, *arguments], **streams)
        self.deadline = time.time() + time_limit
        self.received = bytearray()
        self.typed_at = 0

    def __enter__(self):
        return self

    def __exit__(self, *_):
        self.child.kill()
        self.child.wait()
        os.close(self.near_end)
        os.close(self.far_end)

    def type(self, keys):
        self.typed_at = len(self.received)
        os.write(self.near_end, keys.encode())

    def output(self):
        return self.received.decode(errors="replace")

    def read_until(self, is_done):
        """Keeps reading as it waits, since the program stalls if the terminal's buffer fills."""
        while not is_done() or self.has_output(0):
            assert time.time() < self.deadline, f"{self.child.args} got stuck: {self.output()[-500:]!r}"
            if self.has_output(0.05):
                self.received.extend(os.read(self.near_end, 65536))

    def has_output(self, seconds):
        return bool(select.select([self.near_end], [], [], seconds)[0])

    def wait_for(self, words):
        """Waits until they've been written since the last keys were typed."""
        self.read_until(lambda: words.encode() in self.received[self.typed_at :])

    def wait_for_exit(self):
        self.read_until(lambda: self.child.poll() is not None)
        return self.child.returncode
