import ./drawing { Drawing }
import ./programs { any_tidy_chart, with_knot }
import ./samples { a_loop, a_tangle, actions_in_a_column }
import ./sketches { in_a_column, letters_and_digits, scattered }
import ./students { Student, down, left, note_on, right, up }

test "a new chart has only Start" {
  var student = Student.new()
  screen = student.press("")
  expect screen.contains("Start") and screen.contains("The steps will appear here")
}

test "the steps are beside the chart, and the cursor's box is picked out in both" {
  var student = Student.new(a_loop())
  frame = student.frame_after(down)
  expect frame.text().contains("1 while “Q” is yes:") and frame.text().contains("2 │ • A")
  expect ui.highlighted_text(frame).words().list().sorted() == ["Q", "is", "while", "yes:", "“Q”"]
}

test "both panels follow the cursor down a long chart" {
  var student = Student.new(actions_in_a_column(80))
  expect student.press("").contains("more ↓")
  screen = student.press(down.repeat(70))
  expect screen.contains("70 • b70") and screen.contains("─ 70 ─") and screen.contains("more ↑↓")
  expect student.press("\x1b[H").contains("Start")
}

test "Page Down scrolls the steps, and Tab gives them the whole screen" {
  var student = Student.new(actions_in_a_column(80))
  expect not student.press("").contains("• b50") and student.press("\x1b[6~").contains("• b50")
  expect not student.press("\t").contains("Chart") and student.press("\t").contains("Chart")
}

test "any size of screen will do" {
  var student = Student.new(a_loop(), (each(0, 1, 5, 20, 300), each(0, 1, 4, 100)))
  expect student.press(down + right + left + up) succeeds
}

test "a jump into a loop is explained, and u unties it" {
  var student = Student.new(a_tangle())
  tangled = student.press("")
  expect tangled.contains("the no arrow from “P” jumps into the middle of a loop, at “B”.")
  expect tangled.contains("Press u to untie it by copying “B”.") and tangled.contains("copy?")
  expect tangled.contains("go to step 5") and tangled.contains("5▸│ • B")

  untied = student.press("u")
  expect untied.contains("Tidy") and untied.count("• B") == 2 and not untied.contains("go to")
  expect student.press("z").contains("1 tangle") and student.drawing() == a_tangle()
}

test "a choice after a plain while is a tangle that u unties, and only the while is shaded" {
  text = "Hot?Blow,Drink Blow>Hot Drink>Rain Rain?Look,Coat Umbrella?Take,Coat Take>Out "
    + "Coat>Out Out>. Look>Umbrella"
  var student = Student.new(in_a_column(text))
  tangled = student.press("")
  expect tangled.contains("1 tangle") and tangled.contains("by copying “Coat”")

  before = copy student.screen.app.document.report.value
  expect before.line_of.keys().filter(id => before.shade_around(id) is some(:of_loop(_))) == [1, 2]

  untied = student.press("u")
  expect untied.contains("Tidy") and untied.count("• Coat") == 2
  expect student.screen.app.document.report.lines[..3] == before.lines[..3]
}

// The claims about untying would hold if no offer were ever taken.
test "u takes every offer that's shown, and leaves the other boxes where they were" {
  var taken = 0
  for seed in 0..60 {
    before = scattered(with_knot(any_tidy_chart(u64(seed), seed % 8), u64(seed)), u64(seed))
    var student = Student.new(before, (80, 24))
    if not student.press("").contains("Press u to untie") { continue }
    taken += 1
    expect student.press("u").contains("Tidy")
    expect student.drawing().spots[..student.drawing().spots.size - 1] == before.spots
  }

  expect taken > 30
}

test "u does nothing where one copy isn't enough" {
  knot = in_a_column("P?A,C A>B B>C C>D D>Q Q?A,.")
  var student = Student.new(knot)
  expect student.press("").contains("No single copy")
  expect student.press("u").contains("No copy is on offer") and student.drawing() == knot
}

test "help fits a small screen, and other keys do nothing while it's open" {
  var student = Student.new(Drawing.new(), (80, 24))
  screen = student.press("?a")
  expect screen.contains("move the cursor") and screen.contains("its line in the steps")
  expect screen.contains("from left to right, skipping") and screen.contains("change the outcome.")
  expect screen.contains("Keys") and screen.contains("close")
  expect not student.press("\x1b").contains("move the cursor")
    and student.drawing() == Drawing.new()
}

test "a line that's nested too deeply to indent shows its depth" {
  names = List.filled_by(30, id => "q{id}?{if id < 29 { "q{id + 1}" } else { "deepest" }},-")
  var student = Student.new(in_a_column(names.join(" ") + " deepest"))
  expect student.press(down.repeat(31)).contains("30» • deepest")
}

test "any label can be shown" (label: Text) {
  var drawing = a_loop()
  drawing.relabel(1, label)
  var student = Student.new(drawing, (60, 20))
  expect student.press(down + "\r\r").contains("Tidy")
}

test "the README's first chart fits a screen of 80 by 24" {
  var student = Student.new(Drawing.new(), (80, 24))
  screen = student.press("dtoo hot?\rablow on it\rc" + up + "\rn" + right + "adrink it\r")
  expect screen.contains("1 while “too hot?” is yes:") and screen.contains("3 • drink it")
  expect screen.contains("└──┤   blow on it") and screen.contains("drink it     │")
}

test "two arrows of a joined question are one tangle, and u moves them together" {
  drawing = in_a_column("Holding?Wash,Sink Sink?Wash,Left Left?Pick,. Pick>Wash Wash>Left")
  var student = Student.new(drawing, (80, 24))
  steps = """
    1 if “Holding” is yes or “Sink” is yes:
    2 │ go to step 5
    3 while “Left” is yes:
    4 │ • Pick
    5▸│ • Wash
    """
  expect student.steps() == steps and student.press("").contains("1 tangle")
  expect student.press("").contains("2 arrows from the diamonds of step 1 jump into the middle")
  expect student.press("u").contains("Tidy") and student.drawing().spots.size == 8
  expect student.steps() == steps.replace("go to step 5", "• Wash").replace("▸", " ")
}

test "while P and Q is a plain loop, and what follows it is neither written nor shaded in it" {
  text = "More?One,AB One?AB,Next Next>More AB?AC,BC AC?A,C BC?B,C A>Print B>Print C>Print Print>."
  var student = Student.new(in_a_column(text))
  expect student.steps() == """
    1 while “More” is yes and “One” is no:
    2 │ • Next
    3 if “AB” is yes:
    4 │ if “AC” is yes:
    5 │ │ • A
    6 │ otherwise:
    7▸│ │ • C
    8 otherwise:
    9 │ if “BC” is no:
    10 │ │ go to step 7
    11 │ • B
    12 • Print
    """
  expect student.press("").contains("1 tangle") and student.press("").contains("by copying “C”")
  report = student.screen.app.document.report.value
  expect report.line_of.keys().filter(id => report.shade_around(id) is some(:of_loop(_)))
    == [1, 2, 3]
}

const rain = "Rain?Umbrella,Coat Umbrella?Take,Coat Take>Out Coat>Out Out>."

test "two diamonds are one step, which the cursor marks from either" {
  var student = Student.new(in_a_column(rain + each("", " Old>Umbrella")), (160, 36))
  expect student.steps() == """
    1 if “Rain” is yes and “Umbrella” is yes:
    2 │ • Take
    3 otherwise:
    4 │ • Coat
    5 • Out
    """
  expect student.press("").count("─ 1 ─") == 2
  for _ in 0..2 {
    marked = ui.highlighted_text(student.frame_after(down))
    expect marked.contains("“Rain”") and marked.contains("“Umbrella”")
  }
}

test "diamonds come apart and join again as their arrows change" {
  var student = Student.new(in_a_column(rain))
  _ = student.press(down + down + "nx")
  expect student.steps().starts_with("1 if “Rain” is yes:\n2 │ if “Umbrella” is yes:")
  expect student.steps().contains("stuck")
  expect student.press("z").contains("Tidy") and student.steps().contains(" and ")
  expect student.drawing() == in_a_column(rain)

  _ = student.press("n" + right + "aCoat\rc" + left + down.repeat(3) + "\r")
  expect student.steps().count("• Coat") == 2 and not student.steps().contains(" and ")
}

test "a note shows all of a short label, wherever its rows break" {
  oddity = each("\u{2009}", "\u{3000}", "\u{ad}", "\t")
  label = "u{oddity}p to 180{oddity}deg"
  var drawing = in_a_column("A Lost")
  drawing.relabel(2, label)
  for columns in 44..72 {
    note = note_on(Student.new(drawing, (columns, 16)).press("")).join("")
    expect letters_and_digits(note).contains("upto180deg")
  }
}

test "an arrow that only leads on to the next step isn't a tangle" {
  var student = Student.new(in_a_column("P?C,Q Q?R,B R?A,D A>B B>C C>D D>."))
  expect student.steps() == """
    1 if “P” is no:
    2 │ if “Q” is yes:
    3 │ │ if “R” is no:
    4 │ │ │ go to step 8
    5 │ │ • A
    6 │ • B
    7 • C
    8▸• D
    """
  screen = student.press("")
  expect screen.contains("1 tangle") and screen.contains("Tangle: the no arrow from “R”")
  expect screen.contains("by copying “D”") and student.press("u").contains("Tidy")
}

test "a diamond whose answers both jump to one step is one tangle, and u moves them together" {
  var student = Student.new(in_a_column("P?W,M M>O O?W,Q Q?B,B W?A,. A>B B>W"))
  expect student.steps() == """
    1 if “P” is no:
    2 │ • M
    3 │ if “O” is no:
    4 │ │ if “Q” is yes:
    5 │ │ │ do nothing
    6 │ │ go to step 9
    7 while “W” is yes:
    8 │ • A
    9▸│ • B
    """
  screen = student.press("")
  expect screen.contains("1 tangle") and screen.contains("Tangle: 2 arrows from")
  expect student.press("u").contains("Tidy")
}
