// Which note is shown, and that it's true of the chart on the screen.
import random
import ./drawing { Drawing }
import ./programs { any_tidy_chart, with_knot, with_questions, with_stray_arrow }
import ./sketches { at, drawn, in_a_column, scattered }
import ./students { Student, down, home, left, note_on, right, true_notes, up }

// Joins a new diamond to the third example's first one, so that their tangle has two arrows.
fn in_a_hurry() -> Student {
  var student = Student.new(Drawing.new(), (80, 24))
  expect student.press("3din a hurry?\rn" + down.repeat(4) + "\r").contains("Tangle: 2 arrows")
  student
}

test "problems that are out of sight are counted, and t visits each in turn" {
  var student = Student.new(drawn("Q?-,- Lost", [at(0, 0), at(0, 50), at(90, 0)]))
  expect student.press("").contains("2 missing exits, 1 unreachable box")
  expect student.press("t").contains("“Q” has no arrow for yes")
    and student.press("").contains("yes→?")
  expect student.press("t").contains("“Q” has no arrow for no")
  expect student.press("t").contains("no path from Start leads to “Lost”")
  expect student.screen.app.selected() == 2 and student.press("t").contains("(note 1 of 3)")
}

test "t is hinted at only if there's a note, and notes aren't numbered in an edit" {
  expect not Student.new(in_a_column("A")).press("").contains("next note")
  var student = Student.new(in_a_column("A Lost Stray"))
  expect student.press("").contains("next note") and student.press("").contains("(note 1 of 2)")
  expect not student.press("c").contains("(note")
}

test "the note on a jump out of two loops says that it isn't to what follows the loop" {
  var drawing = in_a_column("P?Q,Z Q?R,B R?Z,A A>Q B>P Z>.")
  for at, label in ["P?", "Q?", "R?"] { drawing.relabel(at + 1, label) }
  note = note_on(Student.new(drawing, (80, 24)).press("")).first_items(2).join(" ")
  expect note
    == "Tangle: the yes arrow from “R?” jumps out of a loop to “Z”, which isn't what comes after that loop."
}

test "a tangle's note is shown with the cursor on any diamond that its arrows leave" {
  var student = Student.new(in_a_column("P?B,Q Q?B,W Lost W?A,. A>B B>W"))
  expect student.press(down.repeat(3)).contains("Unreachable: ")
  expect student.press(up).contains("Tangle: 2 arrows")
}

test "an arrow can be drawn to a new box, though that cuts off the tangle that's showing" {
  var student = in_a_hurry()
  (key, prompt, first) = each(("a", "What to do:", "1 • mix"), ("d", "question:", "1 if “mix” is"))
  asking = student.press(home + "c" + right + key)
  expect asking.contains(prompt) and not asking.lower_ascii().contains("tangle")
  expect student.press("mix\r").contains("6 unreachable boxes")
  expect if key == "a" { student.steps() == first } else { student.steps().starts_with(first) }
}

test "a note on a tangle that an unfinished edit has done away with isn't shown until it's canceled" {
  var student = in_a_hurry()
  before = student.press("")
  for keys in [home + down + "y" + right + "a", "m"] {
    screen = student.press(keys)
    expect screen.contains("What to do:") and not screen.lower_ascii().contains("tangle")
    expect not screen.contains("Press u") and not screen.contains("copy?")
  }

  after = student.press("\x1b")
  expect after.contains("1 tangle") and note_on(after) == note_on(before)
}

test "a note that's still true follows its label as that's typed, and names no key meanwhile" {
  var student = Student.new(in_a_column("A Lost"))
  fault = "Unreachable: no path from Start leads to “Lost"
  expect note_on(student.press("t\r")) == [fault + "”.", "", ""]
  expect note_on(student.press(" box")) == [fault + " box”.", "", ""]
  expect note_on(student.press("\r"))[1].starts_with("Draw an arrow to it")
}

test "in the middle of any edit, what a note says is true of the chart that's on the screen" {
  set_time_limit(120s)
  var shown = 0
  for seed in 0..120 {
    var rng = random.new(u64(seed))
    chart = with_questions(with_knot(any_tidy_chart(u64(seed), seed % 3), u64(seed)), u64(seed))
    var student = Student.new(scattered(with_stray_arrow(chart, u64(seed)), u64(seed)), (160, 16))
    for _ in 0..4 {
      _ = student.press(["t", "t", home, up, down, left, right][rng.below(7)])
      arrow = "cyn" + [up, down, left, right][rng.below(4)].repeat(6)
      _ = student.press([arrow + "a", arrow + "d", arrow, "a", "d", "\r", "m"][rng.below(7)])
      if student.screen.app.mode is :browsing { continue }

      screen = student.press("Z")
      [fault, advice, _] = note_on(screen) else panic("a note has three rows")
      if not fault.is_empty() {
        shown += 1
        expect true_notes(student.drawing()).any(note => {
          note[0] == fault and (advice.is_empty() or note[1] == advice)
        })
      }

      expect advice.starts_with("Press u") or not screen.contains("copy?")
      _ = student.press(["\r\x1b", "\x1b"][rng.below(2)])
    }
  }

  expect shown > 100
}
