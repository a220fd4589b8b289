import ./chart { Arrow }
import ./examples { Example }
import ./sketches { sketch }

test "a chart with no steps prints none" {
  var chart = Chart.new()
  expect printout(chart) == ""

  chart.connect(Arrow { from: 0, exit: :next }, chart.add(:end, ""))
  expect printout(chart) == ""
}

test "joined questions, ladders and any label are printed in the editor's words" {
  var chart = sketch("C?H,S S?H,T T?F,B H>P F>P B>P P>.")
  labels = ["child?", "senior?", "student?", "half price", "café 茶", "", "pay"]
  for at, label in labels { chart.relabel(at + 1, label) }
  expect printout(chart) == """
    1 if “child?” is yes or “senior?” is yes:
    2   • half price
    3 otherwise if “student?” is yes:
    4   • café 茶
    5 otherwise:
    6   • (blank)
    7 • pay

    """
}

test "numbers are padded to the width of the last one" {
  (count, first) = each((9, "1"), (10, " 1"), (99, " 1"), (100, "  1"))
  names = List.filled_by(count, id => "b{id}>{if id + 1 < count { "b{id + 1}" } else { "." }}")
  text = printout(sketch(names.join(" ")))
  expect text.starts_with("{first} • b0\n") and text.ends_with("\n{count} • b{count - 1}\n")
}

test "a deep step has two spaces for every level" {
  names = List.filled_by(60, id => "q{id}?a{id},. a{id}>q{id + 1}")
  expect printout(sketch(names.join(" ") + " q60>.")).ends_with("\n121 {" ".repeat(120)}• q60\n")
}

test "tangles and missing exits are printed as steps, with no marks or notes" {
  expect printout(sketch("Q?A,- A U"))
    == "1 if “Q” is yes:\n2   • A\n3 otherwise:\n4   stuck: no arrow for no\n"
  expect printout(Example.dishes.drawing().chart) == """
    1 if “holding a dish?” is yes:
    2   go to step 5
    3 while “any dirty ones?” is yes:
    4   • pick one up
    5   • wash it

    """
}
