// What the keys do to a chart.
import ./chart_file
import ./drawing { Drawing }
import ./examples { Example }
import ./main { edit_in_turns, save_as, screen_text }
import ./problems
import ./samples { a_loop, a_tangle, actions_in_a_column }
import ./sketches { Scribble, at, drawn, scattered, scribbled }
import ./students { Student, down, left, right, step_rows, up }

test "a box that's added to another is connected to it, and its label shows as it's typed" {
  var student = Student.new()
  expect student.press("aquit x").contains("1 • quit x") and not student.session.has_quit()
  screen = student.press("\r" + "dmore?\r" + "ayes box\r" + up + "ano box\r")
  expect screen.contains("2 if “more?” is yes:") and screen.contains("5 │ • no box")
  expect student.drawing().spots[3..] == [at(0, 3), at(1, 3)]
}

test "a box that's added in the middle takes over the arrow, and deleting it gives that back" {
  var student = Student.new(actions_in_a_column(2))
  screen = student.press(down + "anew\r")
  expect screen.contains("2 • new") and screen.contains("3 • b2")
  expect student.press("x").contains("2 • b2")
}

test "Enter edits a label, and Escape puts it back" {
  var student = Student.new(actions_in_a_column(1))
  expect student.press(down + "\rxy").contains("• b1xy")
    and not student.press("\x1b").contains("xy")
  expect student.press("\r\x7f\x7f\r").contains("• (blank)")
}

test "Escape takes a new box away, and undo takes a box and its label together" {
  var student = Student.new()
  _ = student.press("aone\x1b")
  expect student.drawing() == Drawing.new() and student.screen.app.selected() == 0
  _ = student.press("atwo\rz")
  expect student.drawing() == Drawing.new() and student.press("Z").contains("• two")
}

test "a loop is drawn by connecting a box back to a diamond" {
  var student = Student.new()
  _ = student.press("dhot?\r" + "await\r")
  expect student.press("c").contains("the arrow from “wait” leads to")
  screen = student.press(up + "\r" + "n" + right + "adrink\r")
  expect screen.contains("1 while “hot?” is yes:") and screen.contains("3 • drink")
}

test "an arrow can be erased, but can't lead to Start or to an empty spot" {
  var student = Student.new(a_loop())
  expect student.press(down + "y" + up + "\r").contains("No arrow can lead to Start")
  expect student.press(left + "\r").contains("Move to a box") and student.drawing() == a_loop()
  expect student.press("x").contains("stuck: no arrow for yes")
}

test "a box hops over others as it's moved, and Escape puts it back" {
  var student = Student.new(a_loop())
  _ = student.press(down + "m" + down)
  expect student.drawing().spots[1] == at(0, 3)
  _ = student.press("\x1b")
  expect student.drawing() == a_loop() and student.screen.app.cursor == at(0, 1)
}

test "moving boxes never changes the steps on the screen" (
  scribbles: List<Scribble>,
  seed: u64,
  moves: List<u8>,
) {
  var student = Student.new(scattered(scribbled(scribbles.first_items(8)), seed), (80, 40))
  before = step_rows(student.press("\t"))
  for choice in moves.first_items(30) {
    _ = student.press([up, down, left, right, "m"][choice % 5])
  }

  expect step_rows(student.press("")) == before
}

test "the examples open one after another, but never over the student's own work" {
  var student = Student.new()
  expect student.press("1").contains("while “too hot?” is yes:")
    and student.press("").contains("Tidy")
  expect student.press("2").contains("until “play again?” is no")
    and student.press("").contains("Tidy")
  expect student.press("3").contains("1 tangle") and student.press("u").contains("Tidy")
  expect student.press("1").contains("only be opened in an empty chart")
}

test "a key that can't be used says why, and changes nothing" {
  (keys, reason) = each(
    ("x", "needs its Start"),
    ("\r", "have no label"),
    ("z", "nothing to undo"),
    ("e", "already leads on"),
    (down + "a", "already leads on"),
    (down + right + "d", "Nothing comes after"),
    (left + "x", "no box here"),
  )

  var student = Student.new(a_loop())
  expect student.press(keys).contains(reason) and student.drawing() == a_loop()
}

test "a key that can't be used on the tea example says why, and leaves its file alone" with main {
  run_as_written()
  save_as("chart.json", Example.tea.drawing())
  before = Fs.files["chart.json"]
  (keys, reason) = each(
    ("t", "Nothing is wrong with this chart."),
    ("u", "There's no tangle to untie."),
    ("Z", "There's nothing to redo."),
    ("y", "Only a diamond has yes and no. Press c to draw this box's arrow."),
    (down + down + "c", "A diamond has two arrows. Press y for its yes, or n for its no."),
    ("c" + down + "a", "Move to an empty spot for a new box, or press Enter to use this one."),
  )

  code =
    edit_in_turns([keys, "\x1b"], turn => if turn == 0 { expect screen_text().contains(reason) })

  expect code == 0 and Fs.files["chart.json"] == before
}

test "a label is trimmed, Delete deletes a box, and m drops the box that it picked up" with main {
  run_as_written()
  Stdin.after(1s, "a  one  \r" + "atwo\r" + "\x1b[3~" + up + "m" + right + "m" + "q")
  expect main.main() == 0
  expect chart_file.decode(Fs.files["chart.json"]) == drawn("one", [at(0, 0), at(1, 1)])
}

test "whatever keys are pressed, the screen counts what's wrong, and undo leads back" (
  choices: List<u8>,
) {
  keys = [
    up,
    down,
    left,
    right,
    "\r",
    "\r",
    "\x1b",
    "a",
    "d",
    "e",
    "c",
    "y",
    "n",
    "m",
    "x",
    "t",
    "u",
    "z",
    "Z",
    "é",
  ]
  var student = Student.new(a_tangle(), (80, 24))
  for choice in choices.first_items(60) {
    screen = student.press(keys[choice % keys.size])
    chart = student.drawing().chart
    gaps = chart.shapes.sum(shape => if shape.kind is :diamond {
      [shape.yes, shape.no].count(to => to is none)
    } else {
      0
    })

    lost = problems.unreachable_boxes(chart).size
    expect gaps == 0 or screen.contains("{gaps} missing exit")
    expect lost == 0 or screen.contains("{lost} unreachable box")
  }

  _ = student.press("\x1b")
  expect student.press("z".repeat(61)).contains("nothing to undo")
    and student.drawing() == a_tangle()
}
