#!/usr/bin/env python3
"""Opens large charts in the built program, edits each, and checks that it's saved and printed."""
import json, random, re, subprocess, sys, time
from terminal import PROGRAM, Terminal

BOXES = int(sys.argv[1]) if len(sys.argv) > 1 else 500
TIME_LIMIT = 50  # seconds for each chart


def diamond(yes, no):
    return {"kind": "diamond", "yes": yes, "no": no}


def action(after):
    return {"kind": "action", "next": after}


def loops_in_a_row(at):
    return diamond(at + 1, min(at + 2, BOXES + 1)) if at % 2 else action(at - 1)


def nested_loops(at):
    return diamond(min(at + 1, BOXES), at - 1 if at > 1 else BOXES + 1)


def loops_with_one_head(at):
    return diamond(at + 1, 1) if at % 2 else action(at + 1)


def spaghetti(at):
    return diamond(at + 1, random.randint(1, BOXES)) if at % 3 else action(at + 1)


def cash_machines(at):
    menu = at - (at - 1) % 5
    ask, enough, pay, done, after = (min(menu + step, BOXES + 1) for step in range(1, 6))
    boxes = [action(ask), diamond(menu, enough), diamond(pay, ask), action(done), diamond(after, menu)]
    return boxes[at - menu]


def knot(at):
    first = at - (at - 1) % 5
    between, second, one, other, after = (min(first + step, BOXES + 1) for step in range(1, 6))
    boxes = [diamond(between, other), action(second), diamond(one, other), action(after), action(after)]
    return boxes[at - first]


def loops_then_knots(at):
    """Each knot could be written by leaving one of the loops, which makes for the longest search."""
    return diamond(at, at + 1) if at <= BOXES // 25 * 5 else knot(at)


def knots_in_loops_with_one_head(at):
    """Any of the knots could be written by leaving an inner loop, if that weren't plain."""
    return loops_with_one_head(at) if (at - 1) % 10 < 5 else knot(at)


def one_long_question(at):
    return diamond(at + 1, 1)


def deep_brackets(at):
    """This is "1 and (2 or (3 and ...", which can only be joined from its far end."""
    if at == BOXES:
        return action(at + 1)
    return diamond(at + 1, BOXES + 1) if (BOXES - at) % 2 else diamond(BOXES, at + 1)


def ladder(at):
    return diamond(at + 1, min(at + 2, BOXES + 1)) if at % 2 else action(BOXES + 1)


def write_chart(path, box_at):
    boxes = [{"kind": "start", "next": 1}]
    boxes += [dict(box_at(at), label=f"box {at}") for at in range(1, BOXES + 1)]
    boxes.append({"kind": "end"})
    for at, box in enumerate(boxes):
        box.update(column=at // 50, row=at % 50)
    with open(path, "w") as file:
        json.dump({"boxes": boxes}, file)


def edit_chart(path):
    start = time.time()
    with Terminal(path, columns=160, rows=50, time_limit=TIME_LIMIT) as editor:
        editor.wait_for("Start")
        opened = time.time()
        editor.type("a@")
        editor.wait_for("@")
        print(f"{path}: opened in {opened - start:.2f}s, two keys in {time.time() - opened:.2f}s")
        editor.type("\rq")
        assert editor.wait_for_exit() == 0


def print_steps(path):
    start = time.time()
    steps = subprocess.check_output([PROGRAM, "--steps", path], timeout=TIME_LIMIT).decode()
    print(f"{path}: printed in {time.time() - start:.2f}s")
    lines = steps.splitlines()
    assert [int(line.split()[0]) for line in lines] == list(range(1, len(lines) + 1))
    assert lines[0].endswith("1 • @")
    assert sorted(map(int, re.findall(r"box (\d+)", steps))) == list(range(1, BOXES + 1))


random.seed(1)
SHAPES = [
    loops_in_a_row,
    nested_loops,
    loops_with_one_head,
    spaghetti,
    cash_machines,
    loops_then_knots,
    knots_in_loops_with_one_head,
    one_long_question,
    deep_brackets,
    ladder,
]
for shape in SHAPES:
    path = f"{shape.__name__}.json"
    write_chart(path, shape)
    edit_chart(path)
    with open(path) as file:
        assert json.load(file)["boxes"][-1]["label"] == "@"
    print_steps(path)
