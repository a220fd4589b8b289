import ./chart { Arrow }
import ./examples { Example }
import ./sketches { sketch }

test "a chart with no steps prints none" {
  var chart = Chart.new()
  expect printout(chart) == ""

  chart.connect(Arrow { from: 0, exit: :next }, chart.add(:end, ""))
  expect printout(chart) == ""
}

test "joined questions, ladders and any label are printed in the editor's words" {
  var chart = sketch("C?H,S S?H,T T?F,B H>P F>P B>P P>.")
  labels = ["child?", "senior?", "student?", "half price", "café 茶", "", "pay"]
  for at, label in labels { chart.relabel(at + 1, label) }
  expect printout(chart) == """
    1 if “child?” is yes or “senior?” is yes:
    2   • half price
    3 otherwise if “student?” is yes:
    4   • café 茶
    5 otherwise:
    6   • (blank)
    7 • pay

    """
}

test "a label that reads like part of a joined question is printed as it was typed" {
  var chart = sketch("Q?A,. A")
  chart.relabel(1, "a” is yes and “b")
  expect printout(chart) == "1 if “a” is yes and “b” is yes:\n2   • A\n"
}

test "numbers are padded to the width of the last one" {
  (count, first) = each((9, "1"), (10, " 1"), (99, " 1"), (100, "  1"))
  names = List.filled_by(count, id => "b{id}>{if id + 1 < count { "b{id + 1}" } else { "." }}")
  text = printout(sketch(names.join(" ")))
  expect text.starts_with("{first} • b0\n") and text.ends_with("\n{count} • b{count - 1}\n")
}

test "a deep step has two spaces for every level" {
  names = List.filled_by(60, id => "q{id}?a{id},. a{id}>q{id + 1}")
  expect printout(sketch(names.join(" ") + " q60>.")).ends_with("\n121 {" ".repeat(120)}• q60\n")
}

test "tangles and missing exits are printed as steps, with no marks or notes" {
  expect printout(sketch("Q?A,- A U"))
    == "1 if “Q” is yes:\n2   • A\n3 otherwise:\n4   stuck: no arrow for no\n"
  expect printout(Example.dishes.drawing().chart) == """
    1 if “holding a dish?” is yes:
    2   go to step 5
    3 while “any dirty ones?” is yes:
    4   • pick one up
    5   • wash it

    """
}

test "a label can't break its line, forge a step or color the text" {
  var chart = sketch("Q?A,. A")
  chart.relabel(1, "one\ttwo\u{2028}\u{202e}three")
  chart.relabel(2, "\x1b[31mred\n3 • forged")
  expect printout(chart) == "1 if “one two three” is yes:\n2   • ?[31mred 3 • forged\n"
}

test "any other label is printed as it was typed" {
  label = each("two  spaces", "│ 3» ▸", "e\u{301}\u{a0}שלום", "👩\u{200d}🔬", `\n {x} "y"`)
  var chart = sketch("A")
  chart.relabel(1, label)
  expect printout(chart) == "1 • {label}\n"
}
