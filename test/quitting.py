#!/usr/bin/env python3
"""Quits the built program after its file has been removed or replaced, on a real disk."""
import json, os
from terminal import Terminal


def quit_after(path, meddle):
    """Adds "mine", waits until it's saved, calls `meddle` and quits. Returns the code and output."""
    with Terminal(path) as editor:
        editor.wait_for("Start")
        editor.type("amine\r")
        editor.read_until(lambda: os.path.exists(path))

        # Keys aren't read during a save, so it's over once the help is shown.
        editor.type("?")
        editor.wait_for("Keys")
        os.remove(path)
        meddle(path)
        editor.type("\x03q")
        return editor.wait_for_exit(), editor.output()


def write_list(path):
    with open(path, "w") as file:
        file.write("shopping list")


code, output = quit_after("gone.json", lambda path: None)
with open("gone.json") as file:
    assert code == 0 and json.load(file)["boxes"][1]["label"] == "mine" and '"boxes"' not in output

for path, meddle in [("list.json", write_list), ("folder.json", os.mkdir), ("pipe.json", os.mkfifo)]:
    theirs = []
    code, output = quit_after(path, lambda path: (meddle(path), theirs.append(os.stat(path))))
    assert code == 1 and '"label":"mine"' in output, (path, code)
    now = os.stat(path)
    assert (now.st_ino, now.st_mtime_ns) == (theirs[0].st_ino, theirs[0].st_mtime_ns)
