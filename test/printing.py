#!/usr/bin/env python3
"""Runs --steps in the built program, on real files, pipes and terminals."""
import json, os, subprocess
from terminal import PROGRAM, Terminal

TIME_LIMIT = 20  # seconds for each wait


def run(*arguments):
    """Its input never ends and it has no terminal, so it can't be waiting for keys."""
    keys, typist = os.pipe()
    done = subprocess.run(
        [PROGRAM, *arguments], stdin=keys, capture_output=True, start_new_session=True, timeout=TIME_LIMIT
    )
    os.close(keys)
    os.close(typist)
    return done.returncode, done.stdout.decode(), done.stderr.decode()


def state_of(path):
    found = os.stat(path)
    with open(path, "rb") as file:
        return file.read(), found.st_ino, found.st_mtime_ns, found.st_ctime_ns, sorted(os.listdir())


def expect_game_is_printed_and_untouched():
    before = state_of("game.json")
    code, steps, errors = run("--steps", "game.json")
    assert (code, errors, steps.count("\n")) == (0, "", 12)
    assert steps.startswith(" 1 repeat:\n") and steps.endswith("\n12 until “play again?” is no\n")
    assert state_of("game.json") == before


def a_file_that_is_open_or_read_only():
    with Terminal("game.json") as editor:
        editor.wait_for("Start")
        editor.type("2")
        editor.read_until(lambda: os.path.exists("game.json"))
        editor.type("aunfinished")
        editor.wait_for("unfinished")
        expect_game_is_printed_and_untouched()
        editor.type("\x03q")
        assert editor.wait_for_exit() == 0
    os.chmod("game.json", 0o444)
    expect_game_is_printed_and_untouched()


def a_step_that_is_longer_than_a_row_or_a_pipe():
    # The program enlarges its pipe, and would be right to succeed if it all fitted before that's closed.
    label = "word " * 250_000 + "end"
    start = {"kind": "start", "column": 0, "row": 0, "next": 1}
    with open("long.json", "w") as file:
        json.dump({"boxes": [start, {"kind": "action", "label": label, "column": 0, "row": 1}]}, file)
    assert run("long.json", "--steps") == (0, f"1 • {label}\n", "")

    with Terminal("--steps", "long.json", is_raw=True) as printer:
        assert printer.wait_for_exit() == 0 and printer.output() == f"1 • {label}\n"

    child = subprocess.Popen([PROGRAM, "--steps", "long.json"], stdout=subprocess.PIPE, stderr=subprocess.PIPE)
    child.stdout.close()
    assert child.wait(TIME_LIMIT) == 141 and child.stderr.read() == b""


def warnings_that_are_longer_than_a_pipe():
    labels = ["word " * 50_000 + "end"] + [f"box {at}" for at in range(2_000)]
    boxes = [{"kind": "start", "next": 1}, {"kind": "action", "label": "boil"}]
    boxes += [{"kind": "action", "label": label} for label in labels]
    with open("lost.json", "w") as file:
        json.dump({"boxes": [dict(box, column=0, row=row) for row, box in enumerate(boxes)]}, file)
    warnings = "".join(f"Unreachable: no path from Start leads to “{label}”.\n" for label in labels)
    assert run("--steps", "lost.json") == (0, "1 • boil\n", warnings)


def help_and_mistakes():
    code, words, _ = run("--help")
    assert code == 0 and "--steps" in words
    assert run("--steps")[:2] == (2, "")
    code, steps, errors = run("--steps", "none.json")
    assert (code, steps) == (1, "") and "no such file" in errors and not os.path.exists("none.json")


a_file_that_is_open_or_read_only()
a_step_that_is_longer_than_a_row_or_a_pipe()
warnings_that_are_longer_than_a_pipe()
help_and_mistakes()
