#!/usr/bin/env python3
"""Quits the built program after its file has been removed or replaced, on a real disk."""
import fcntl, json, os, pty, select, struct, subprocess, termios, time

TIME_LIMIT = 20  # seconds for each run


def quit_after(path, meddle):
    """Adds "mine", waits until it's saved, calls `meddle` and quits. Returns the code and output."""
    terminal, child_end = pty.openpty()
    fcntl.ioctl(terminal, termios.TIOCSWINSZ, struct.pack("HHHH", 24, 80, 0, 0))
    child = subprocess.Popen([os.environ["PROGRAM"], path], stdin=child_end, stdout=child_end, stderr=child_end)
    output, deadline = bytearray(), time.time() + TIME_LIMIT

    def read_until(is_done):
        while not is_done() or select.select([terminal], [], [], 0)[0]:
            assert time.time() < deadline, f"{path} got stuck"
            if select.select([terminal], [], [], 0.05)[0]:
                output.extend(os.read(terminal, 65536))

    try:
        read_until(lambda: b"Start" in output)
        os.write(terminal, b"amine\r")
        read_until(lambda: os.path.exists(path))

        # Keys aren't read during a save, so it's over once the help is shown.
        os.write(terminal, b"?")
        read_until(lambda: b"Keys" in output)
        os.remove(path)
        meddle(path)
        os.write(terminal, b"\x03q")
        read_until(lambda: child.poll() is not None)
        return child.returncode, output.decode()
    finally:
        child.kill()


def write_list(path):
    with open(path, "w") as file:
        file.write("shopping list")


code, output = quit_after("gone.json", lambda path: None)
with open("gone.json") as file:
    assert code == 0 and json.load(file)["boxes"][1]["label"] == "mine" and '"boxes"' not in output

for path, meddle in [("list.json", write_list), ("folder.json", os.mkdir), ("pipe.json", os.mkfifo)]:
    theirs = []
    code, output = quit_after(path, lambda path: (meddle(path), theirs.append(os.stat(path))))
    assert code == 1 and '"label":"mine"' in output, (path, code)
    now = os.stat(path)
    assert (now.st_ino, now.st_mtime_ns) == (theirs[0].st_ino, theirs[0].st_mtime_ns)
