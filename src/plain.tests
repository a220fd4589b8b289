// What follows a plain loop is written and shaded after it, though other loops may hold more.
import ./arrangement { arrange }
import ./chart { Chart }
import ./parts { go_to_targets }
import ./programs { any_textbook_chart, any_tidy_chart, with_knot, with_plain_loop }
import ./report { Report }
import ./samples { tangled_rain }
import ./sketches { in_a_column }
import ./students { Student }
import ./writer { written }

fn with_plain_loops(original: Chart, seed: Int) -> Chart {
  var chart = copy original
  for count in 0..1 + seed % 4 { chart = with_plain_loop(chart, u64(4 * seed + count)) }
  chart
}

fn can_be_done_twice(id: Id, chart: Chart) -> Bool {
  arrows = chart.arrows()
  graph
    .reachable([id], from => arrows.filter(((arrow, _)) => arrow.from == from).map(((_, to)) => to))
    .any(last => arrows.any(((arrow, to)) => arrow.from == last and to == id))
}

test "what follows a plain while is written after it, though that costs a go to" {
  expect written("Hot?Blow,Drink Blow>Hot Drink>Rain {tangled_rain}") == """
    while “Hot” is yes:
      • Blow
    • Drink
    if “Rain” is no:
      go to step 10
    • Look
    if “Umbrella” is yes:
      • Take
    otherwise:
      • Coat
    • Out
    """
}

test "what follows a plain until is written after it, even in a loop that begins with it" {
  day = "Ask>Valid Valid?Sat,Ask Sat?Sleep,Look Look>Sun Sun?Sleep,Walk Sleep>Dinner Walk>Dinner"
  once = written("{day} Dinner>.")
  expect once.starts_with("repeat:\n  • Ask\nuntil “Valid” is yes\n") and once.count("go to") == 1

  daily = written("{day} Dinner>Again Again?Ask,.")
  expect daily.starts_with("repeat:\n  repeat:\n    • Ask\n  until “Valid” is yes\n")
  expect daily.count("go to") == 1
}

test "what follows one plain loop inside another is written after both" {
  expect written("Rows?Seats,Rain Seats?Check,Next Check>Seats Next>Rows {tangled_rain}") == """
    while “Rows” is yes:
      while “Seats” is yes:
        • Check
      • Next
    if “Rain” is no:
      go to step 11
    • Look
    if “Umbrella” is yes:
      • Take
    otherwise:
      • Coat
    • Out
    """
}

test "what follows a plain loop isn't drawn into it to save a go to in its body" {
  steps = written("W?X,Bye X?P,W P?M,B M>Q Q?A,B A>Z B>Z Z>W Bye>.")
  expect steps.starts_with("while “W” is yes:\n") and steps.ends_with("\n• Bye")
  expect steps.count("go to") == 1
}

test "a search with two ways out may hold steps that are done once" {
  search = "More?One,Missed One?Found,Next Next>More Found>Close Missed>Close"
  expect written("{search} Close>.") == """
    keep repeating:
      if “More” is no:
        • Missed
        leave the loop
      if “One” is yes:
        • Found
        leave the loop
      • Next
    • Close
    """
  expect written("{search} Close>Rain {tangled_rain}").count("go to") == 0
}

test "a search after a plain loop still saves a go to, and the plain loop is left alone" {
  steps = written("Hot?Blow,More Blow>Hot More?One,Rain One?.,More {tangled_rain}")
  expect steps.starts_with("while “Hot” is yes:\n  • Blow\nkeep repeating:\n")
  expect steps.count("go to") == 0
}

test "plain loops cost a tidy program no go to, and a knot among them costs at most its own" {
  set_time_limit(120s)
  for seed in 0..3000 {
    chart = with_plain_loops(any_tidy_chart(u64(seed), seed % 16), seed)
    expect go_to_targets(arrange(chart)) == []
    expect go_to_targets(arrange(with_knot(chart, u64(seed)))).size <= 1
  }
}

test "among plain whiles and untils, wherever knots are put, no step that's done once is in a loop" {
  set_time_limit(120s)
  for seed in 0..2000 {
    var chart = any_textbook_chart(u64(seed), 1 + seed % 10, uses_jumps: false)
    for count in 0..1 + seed % 3 { chart = with_knot(chart, u64(3 * seed + count)) }
    report = Report.of(chart)
    for id, _ in report.line_of {
      expect report.loops_of(id).is_empty() != can_be_done_twice(id, chart)
    }
  }
}

test "a choice after a plain while is a tangle that u unties, and only the while is shaded" {
  text = "Hot?Blow,Drink Blow>Hot Drink>Rain Rain?Look,Coat Umbrella?Take,Coat Take>Out "
    + "Coat>Out Out>. Look>Umbrella"
  var student = Student.new(in_a_column(text))
  tangled = student.press("")
  expect tangled.contains("1 tangle") and tangled.contains("by copying “Coat”")

  before = copy student.screen.app.document.report.value
  expect before.line_of.keys().filter(id => before.shade_around(id) is some(:of_loop(_))) == [1, 2]

  untied = student.press("u")
  expect untied.contains("Tidy") and untied.count("• Coat") == 2
  expect student.screen.app.document.report.lines[..3] == before.lines[..3]
}

test "while P and Q is a plain loop, and what follows it is neither written nor shaded in it" {
  text = "More?One,AB One?AB,Next Next>More AB?AC,BC AC?A,C BC?B,C A>Print B>Print C>Print Print>."
  var student = Student.new(in_a_column(text))
  expect student.steps() == """
    1 while “More” is yes and “One” is no:
    2 │ • Next
    3 if “AB” is yes:
    4 │ if “AC” is yes:
    5 │ │ • A
    6 │ otherwise:
    7▸│ │ • C
    8 otherwise:
    9 │ if “BC” is no:
    10 │ │ go to step 7
    11 │ • B
    12 • Print
    """
  expect student.press("").contains("1 tangle") and student.press("").contains("by copying “C”")
  report = student.screen.app.document.report.value
  expect report.line_of.keys().filter(id => report.shade_around(id) is some(:of_loop(_)))
    == [1, 2, 3]
}
