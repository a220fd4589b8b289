// Whatever a label holds, it keeps its letters in a step, a box, a note and a printout.
import ./drawing { Drawing }
import ./layout { Layout }
import ./printout { printout }
import ./samples { a_loop }
import ./sketches { any_label, in_a_column, letters_and_digits, sketch }
import ./steps_panel { as_printed, shown_steps }
import ./students { Student, down, note_on, step_rows }

fn expect_whole_label(label: Str, columns: Int) {
  var drawing = in_a_column("Q?A,. A")
  for id in [1, 2] { drawing.relabel(id, label) }
  rows = Student.new(drawing, (columns, 120)).steps()
  wanted = letters_and_digits(label)
  expect letters_and_digits(rows) == "1if{wanted}isyes2{wanted}" and not rows.contains("…")
}

test "any label can be shown" (label: Text) {
  var drawing = a_loop()
  drawing.relabel(1, label)
  var student = Student.new(drawing, (60, 20))
  expect student.press(down + "\r\r").contains("Tidy")
}

test "a step shows all of a label that has an odd space or a soft hyphen" {
  label = each(
    "set oven dial up to 180\u{2009}degrees",
    "set tem\u{ad}perature to 1800 degrees",
    "お湯を入れてから3分待つ\u{3000}ふたを開ける",
  )

  screen = Student.new(Drawing.new(), (80, 24)).press("a{label}\r")
  panel = step_rows(screen).join("\n")
  expect letters_and_digits(panel) == "1" + letters_and_digits(label) and not panel.contains("…")
}

test "a step shows every letter and digit of its labels, wherever its rows break" {
  set_time_limit(120s)
  for seed in 0..400 {
    expect_whole_label(any_label(u64(seed), 1 + seed % 50), 26 + seed % 15)
  }
}

test "a step shows letters that have no width, or that are too many for one cell" {
  expect_whole_label(
    each(
      "a \u{1161} \u{11a8}",
      "\u{600}\u{1161}",
      "\u{11a8}\u{93e}",
      "ｶ" + "\u{ff9e}".repeat(30),
      "क्".repeat(30),
    ),
    30,
  )
}

test "a box shows every letter and digit of its label, until its third row is full" {
  for seed in 0..2000 {
    label = any_label(u64(seed), 1 + seed % 30)
    var drawing = in_a_column("A")
    drawing.relabel(1, label)
    rows = Layout.of(drawing).labels[1]
    (shown, wanted) = (letters_and_digits(rows.join("")), letters_and_digits(label))
    expect shown == wanted
      or (wanted.starts_with(shown) and rows is [_, _, last] and last.ends_with("…"))
    expect not rows.first_items(2).any(row => row.contains("…"))
  }
}

test "a note shows all of a short label, wherever its rows break" {
  oddity = each("\u{2009}", "\u{3000}", "\u{ad}", "\t")
  label = "u{oddity}p to 180{oddity}deg"
  var drawing = in_a_column("A Lost")
  drawing.relabel(2, label)
  for columns in 44..72 {
    note = note_on(Student.new(drawing, (columns, 16)).press("")).join("")
    expect letters_and_digits(note).contains("upto180deg")
  }
}

test "a character that isn't plain text is printed as the screen shows it" {
  for code in 0..=0x10ffff {
    char = Char.of(u32(code)) else continue
    if not char.is_unsafe_to_print() { continue }
    var drawing = in_a_column("A")
    drawing.relabel(1, "a{char}b")
    shown = as_printed(shown_steps(Student.new(drawing, (40, 24)).press("\t")))
    expect printout(drawing.chart) == shown
  }
}

test "a label can't break its line, forge a step or color the text" {
  var chart = sketch("Q?A,. A")
  chart.relabel(1, "one\ttwo\u{2028}\u{202e}three")
  chart.relabel(2, "\x1b[31mred\n3 • forged")
  expect printout(chart) == "1 if “one two three” is yes:\n2   • ?[31mred 3 • forged\n"
}

test "any other label is printed as it was typed" {
  label = each("two  spaces", "│ 3» ▸", "e\u{301}\u{a0}שלום", "👩\u{200d}🔬", `\n {x} "y"`)
  var chart = sketch("A")
  chart.relabel(1, label)
  expect printout(chart) == "1 • {label}\n"
}

test "a label that reads like part of a joined question is printed as it was typed" {
  var chart = sketch("Q?A,. A")
  chart.relabel(1, "a” is yes and “b")
  expect printout(chart) == "1 if “a” is yes and “b” is yes:\n2   • A\n"
}
