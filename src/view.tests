import ./drawing { Drawing }
import ./samples { a_loop, actions_in_a_column }
import ./students { Student, down, left, right, up }

test "a new chart has only Start" {
  var student = Student.new()
  screen = student.press("")
  expect screen.contains("Start") and screen.contains("The steps will appear here")
}

test "the steps are beside the chart, and the cursor's box is picked out in both" {
  var student = Student.new(a_loop())
  frame = student.frame_after(down)
  expect frame.text().contains("1 while “Q” is yes:") and frame.text().contains("2 │ • A")
  expect ui.highlighted_text(frame).words().list().sorted() == ["Q", "is", "while", "yes:", "“Q”"]
}

test "both panels follow the cursor down a long chart" {
  var student = Student.new(actions_in_a_column(80))
  expect student.press("").contains("more ↓")
  screen = student.press(down.repeat(70))
  expect screen.contains("70 • b70") and screen.contains("─ 70 ─") and screen.contains("more ↑↓")
  expect student.press("\x1b[H").contains("Start")
}

test "Page Down scrolls the steps, and Tab gives them the whole screen" {
  var student = Student.new(actions_in_a_column(80))
  expect not student.press("").contains("• b50") and student.press("\x1b[6~").contains("• b50")
  expect not student.press("\t").contains("Chart") and student.press("\t").contains("Chart")
}

test "any size of screen will do" {
  var student = Student.new(a_loop(), (each(0, 1, 5, 20, 300), each(0, 1, 4, 100)))
  expect student.press(down + right + left + up) succeeds
}

test "help fits a small screen, and other keys do nothing while it's open" {
  var student = Student.new(Drawing.new(), (80, 24))
  screen = student.press("?a")
  expect screen.contains("move the cursor") and screen.contains("its line in the steps")
  expect screen.contains("from left to right, skipping") and screen.contains("change the outcome.")
  expect screen.contains("Keys") and screen.contains("close")
  expect not student.press("\x1b").contains("move the cursor")
    and student.drawing() == Drawing.new()
}

test "the README's first chart fits a screen of 80 by 24" {
  var student = Student.new(Drawing.new(), (80, 24))
  screen = student.press("dtoo hot?\rablow on it\rc" + up + "\rn" + right + "adrink it\r")
  expect screen.contains("1 while “too hot?” is yes:") and screen.contains("3 • drink it")
  expect screen.contains("└──┤   blow on it") and screen.contains("drink it     │")
}

test "the README's tangle reads as it's shown there, and u unties it" {
  var student = Student.new(Drawing.new(), (80, 24))
  _ = student.press("3")
  steps = """
    1 if “holding a dish?” is yes:
    2 │ go to step 5
    3 while “any dirty ones?” is yes:
    4 │ • pick one up
    5▸│ • wash it
    """
  expect student.steps() == steps and student.press("u").contains("Tidy")
  expect student.steps() == steps.replace("go to step 5", "• wash it").replace("▸", " ")
  _ = student.press("qy")
  expect student.session.has_quit()
}
