#!/usr/bin/env python3
"""Draws README.md's first chart, and then runs each of its `$` examples and compares the output."""
import os, pathlib, re, subprocess, textwrap
from terminal import PROGRAM, Terminal

PROJECT = pathlib.Path(__file__).resolve().parent.parent
UP, RIGHT = "\x1b[A", "\x1b[C"

os.mkdir("tmp")
os.symlink(os.path.abspath(PROGRAM), "tmp/main")
os.symlink(PROJECT / "examples", "examples")

with Terminal("first.json") as editor:
    editor.wait_for("Start")
    editor.type(f"dtoo hot?\rablow on it\rc{UP}\rn{RIGHT}adrink it\rq")
    assert editor.wait_for_exit() == 0

readme = (PROJECT / "README.md").read_text(encoding="utf-8")
examples = re.findall(r"^    \$ .*\n(?:    .*\n)*", readme, re.MULTILINE)
assert examples
for example in examples:
    lines = textwrap.dedent(example).splitlines(keepends=True)
    commands = "".join(line[2:] for line in lines if line.startswith("$ "))
    shown = "".join(line for line in lines if not line.startswith("$ "))
    output = subprocess.check_output(["sh", "-ec", commands], stderr=subprocess.STDOUT, timeout=20)
    assert output.decode() == shown, (commands, output.decode())
