import graph
import random
import ./chart { Arrow }
import ./problems
import ./steps { parents }
import ./examples { Example }
import ./models { follow_chart, follow_text, has_needless_go_to }
import ./reading { next_lines }
import ./programs {
  any_chart_with_no_loop, any_nest_of_loops, any_tidy_chart, with_knot, with_questions,
  with_stray_arrow,
}
import ./sketches { Scribble, each_chart, question, scribbled, sketch }

fn text_of(chart: Chart) -> Text {
  write_steps(chart).map(line => "  ".repeat(line.depth) + line.step.words(chart)).join("\n")
}

fn written(drawn: Str) -> Text { text_of(sketch(drawn)) }

test "actions are written in the order of their arrows, and unreachable ones are left out" {
  expect written("") == ""
  expect written("A>C B>. C>B D>A") == "• A\n• C\n• B"
}

test "a choice's branches are indented, and what they share comes after them" {
  expect written("Q?A,B A>C B>C C") == "if “Q” is yes:\n  • A\notherwise:\n  • B\n• C"
  expect written("Q?C,B B>C C") == "if “Q” is no:\n  • B\n• C"
  expect written("Q?C,C C") == "if “Q” is yes:\n  do nothing\n• C"
}

test "a loop is worded by where its question is" {
  expect written("Q?B,A A>Q B") == "while “Q” is no:\n  • A\n• B"
  expect written("A>Q Q?B,A B") == "repeat:\n  • A\nuntil “Q” is yes\n• B"
  expect written("A>Q Q?C,B B>A C")
    == "keep repeating:\n  • A\n  if “Q” is yes:\n    leave the loop\n  • B\n• C"
  expect written("A>A") == "keep repeating:\n  • A"
  expect written("Q?Q,.") == "while “Q” is yes:\n  do nothing"
}

test "a loop that begins with another is written as two" {
  expect written("A>P P?B,A B>Q Q?A,.")
    == "repeat:\n  repeat:\n    • A\n  until “P” is yes\n  • B\nuntil “Q” is no"
}

test "a branch may stop early, or go back to the top of its loop" {
  expect written("P?Q,B Q?.,A A>B B") == "if “P” is yes:\n  if “Q” is yes:\n    stop\n  • A\n• B"
  expect written("W?P,. P?A,B A>Q Q?W,B B>W") == """
    while “W” is yes:
      if “P” is yes:
        • A
        if “Q” is yes:
          go back to the top of the loop
      • B
    """
}

test "a missing exit is written where it would be met" {
  expect written("Q?A,- A") == "if “Q” is yes:\n  • A\notherwise:\n  stuck: no arrow for no"
}

test "a jump into the middle of a loop is a go to" {
  expect written("P?A,B A>B B>Q Q?A,.")
    == "if “P” is no:\n  go to step 5\nrepeat:\n  • A\n  • B\nuntil “Q” is no"
}

fn expect_same_actions(chart: Chart, seed: u64, runs: Size) {
  text = text_of(chart)
  var rng = random.new(seed)
  for _ in 0..runs {
    answers = List.filled_by(25, _ => rng.below(2) == 0)
    expect follow_text(text, answers) == follow_chart(chart, answers)
  }
}

test "the text does what the chart does" (scribbles: List<Scribble>, seed: u64) {
  expect_same_actions(scribbled(scribbles), seed, 10)
}

test "the text does what the chart does, for every chart of three boxes" {
  set_time_limit(120s)
  each_chart(3, chart => expect_same_actions(chart, 1, 2))
}

fn expect_each_box_once(chart: Chart) {
  lost = problems.unreachable_boxes(chart)
  boxes = write_steps(chart).flat_map(line => line.step.boxes())
  for id, shape in chart.shapes {
    is_written = shape.kind is :action | :diamond and not lost.has(id)
    expect boxes.count(box => box == id) == if is_written { 1 } else { 0 }
  }
}

test "each box that can be reached is written once" (scribbles: List<Scribble>) {
  expect_each_box_once(scribbled(scribbles))
}

test "the text of a nearly tidy chart does what the chart does, and has each box once" {
  set_time_limit(120s)
  for seed in 0..500 {
    tidy = any_tidy_chart(u64(seed), 1 + seed % 20)
    for chart in [with_knot(tidy, u64(seed)), with_stray_arrow(tidy, u64(seed))] {
      expect_same_actions(chart, u64(seed), 2)
      expect_each_box_once(chart)
    }
  }
}

test "an inner loop may be left for the top of the loop around it" {
  expect written(
    "Menu>Ask Ask>Cancel Cancel?Menu,Enough Enough?Pay,Ask Pay>Done Done?Card,Menu Card>."
  ) == """
    keep repeating:
      • Menu
      keep repeating:
        • Ask
        if “Cancel” is yes:
          leave the loop
        if “Enough” is yes:
          • Pay
          if “Done” is no:
            leave the loop
          • Card
          stop
    """
}

const rain = "Rain?Look,Coat Look>Umbrella Umbrella?Take,Coat Take>Out Coat>Out Out>."

test "what follows a plain while is written after it, though that costs a go to" {
  expect written("Hot?Blow,Drink Blow>Hot Drink>Rain {rain}") == """
    while “Hot” is yes:
      • Blow
    • Drink
    if “Rain” is no:
      go to step 10
    • Look
    if “Umbrella” is yes:
      • Take
    otherwise:
      • Coat
    • Out
    """
}

test "what follows a plain until is written after it, even in a loop that begins with it" {
  day = "Ask>Valid Valid?Sat,Ask Sat?Sleep,Look Look>Sun Sun?Sleep,Walk Sleep>Dinner Walk>Dinner"
  once = written("{day} Dinner>.")
  expect once.starts_with("repeat:\n  • Ask\nuntil “Valid” is yes\n") and once.count("go to") == 1

  daily = written("{day} Dinner>Again Again?Ask,.")
  expect daily.starts_with("repeat:\n  repeat:\n    • Ask\n  until “Valid” is yes\n")
  expect daily.count("go to") == 1
}

test "what follows one plain loop inside another is written after both" {
  expect written("Rows?Seats,Rain Seats?Check,Next Check>Seats Next>Rows {rain}") == """
    while “Rows” is yes:
      while “Seats” is yes:
        • Check
      • Next
    if “Rain” is no:
      go to step 11
    • Look
    if “Umbrella” is yes:
      • Take
    otherwise:
      • Coat
    • Out
    """
}

test "what follows a plain loop isn't drawn into it to save a go to in its body" {
  steps = written("W?X,Bye X?P,W P?M,B M>Q Q?A,B A>Z B>Z Z>W Bye>.")
  expect steps.starts_with("while “W” is yes:\n") and steps.ends_with("\n• Bye")
  expect steps.count("go to") == 1
}

test "a search with two ways out may hold steps that are done once" {
  search = "More?One,Missed One?Found,Next Next>More Found>Close Missed>Close"
  expect written("{search} Close>.") == """
    keep repeating:
      if “More” is no:
        • Missed
        leave the loop
      if “One” is yes:
        • Found
        leave the loop
      • Next
    • Close
    """
  expect written("{search} Close>Rain {rain}").count("go to") == 0
}

test "a search after a plain loop still saves a go to, and the plain loop is left alone" {
  steps = written("Hot?Blow,More Blow>Hot More?One,Rain One?.,More {rain}")
  expect steps.starts_with("while “Hot” is yes:\n  • Blow\nkeep repeating:\n")
  expect steps.count("go to") == 0
}

test "the steps of the tidy examples" {
  expect text_of(Example.tea.drawing().chart) == """
    • brew the tea
    if “want milk?” is yes:
      • add milk
    otherwise:
      • add lemon
    while “too hot?” is yes:
      • blow on it
    • drink it
    """
  expect text_of(Example.guessing.drawing().chart) == """
    repeat:
      • pick a number
      keep repeating:
        • ask for a guess
        if “is it right?” is yes:
          leave the loop
        if “too high?” is yes:
          • say lower
        otherwise:
          • say higher
      • cheer
    until “play again?” is no
    """
}

test "the steps of the tangled example" {
  expect text_of(Example.dishes.drawing().chart) == """
    if “holding a dish?” is yes:
      go to step 5
    while “any dirty ones?” is yes:
      • pick one up
      • wash it
    """
}

test "a loop's only exit is written once, even if it's a stop from a loop inside" {
  expect written("A>B B>C C?A,D D?B,E E?C,F F?B,.").count("stop") == 1
}

test "a loop's only exit is written once, even if it's a go to from a loop inside" {
  chart = sketch("A>B B?L,C C?E,D D>I E>J F?C,G G?D,M H?D,B I?B,E J?I,K K?J,E L>F M>H")
  expect_same_actions(chart, 1, 20)
  expect write_steps(chart).count(line => line.step.arrows().has(Arrow { from: 9, exit: :yes }))
    == 1
}

// A reader who's sent to a choice's second branch passes over its "otherwise".
fn expect_every_step_is_reached(chart: Chart) {
  lines = write_steps(chart)
  next = next_lines(lines)
  reached = graph.reachable([Size(0)], at => next.get(at) else [])
  for at, line in lines { expect reached.has(at) or line.step is :otherwise }
}

test "some answers lead to every step" (scribbles: List<Scribble>) {
  expect_every_step_is_reached(scribbled(scribbles))
}

test "a nest of loops can be written, and some answers lead to every step of it" {
  set_time_limit(120s)
  for seed in 0..5000 {
    expect_every_step_is_reached(any_nest_of_loops(u64(seed), 4 + seed % 24))
  }
}

test "a joined question is one step, and its opposite swaps yes with no, and and with or" {
  var chart =
    sketch("By4?By100,Common By100?By400,Leap By400?Leap,Common Leap>Print Common>Print Print>.")
  expect text_of(chart) == """
    if “By4” is yes and (“By100” is no or “By400” is yes):
      • Leap
    otherwise:
      • Common
    • Print
    """
  chart.remove(4)
  expect text_of(chart) == """
    if “By4” is no or (“By100” is yes and “By400” is no):
      • Common
    • Print
    """
}

test "a range check is one loop" {
  expect written("Ask>Below Below?Ask,Above Above?Ask,Record Record>.")
    == "repeat:\n  • Ask\nuntil “Below” is no and “Above” is no\n• Record"
}

test "the text of a chart with joined questions does what the chart does, and has each box once" {
  set_time_limit(120s)
  for seed in 0..2000 {
    tidy = with_questions(any_tidy_chart(u64(seed), 1 + seed % 8), u64(seed))
    nest = with_questions(any_nest_of_loops(u64(seed), 3 + seed % 8), u64(seed))
    for chart in [tidy, nest, with_stray_arrow(tidy, u64(seed))] {
      expect_same_actions(chart, u64(seed), 4)
      expect_each_box_once(chart)
    }
  }
}

fn Step.outline(self, chart: Chart) -> Text {
  words = @words(chart)
  first = (@question() else return words).first()
  "{words.cut_text("“").0.cut('(').0}{first}"
}

test "making a diamond into a joined question changes only its own step, and not that step's yes" {
  set_time_limit(120s)
  for seed in 0..2000 {
    tidy = any_tidy_chart(u64(seed), 1 + seed % 8)
    for chart in [with_knot(tidy, u64(seed)), any_nest_of_loops(u64(seed), 3 + seed % 8)] {
      longer = with_questions(chart, u64(seed))
      expect write_steps(longer).map(line => (line.depth, line.step.outline(longer)))
        == write_steps(chart).map(line => (line.depth, line.step.outline(chart)))
    }
  }
}

test "a ladder of choices is written level" {
  expect written(
    "Child?Half,Senior Senior?Half,Student Student?Third,Member Member?Tenth,Full "
      + "Half>Pay Third>Pay Tenth>Pay Full>Pay Pay>."
  ) == """
    if “Child” is yes or “Senior” is yes:
      • Half
    otherwise if “Student” is yes:
      • Third
    otherwise if “Member” is yes:
      • Tenth
    otherwise:
      • Full
    • Pay
    """
}

test "a choice that a go to leads to isn't made an otherwise if" {
  steps = written("P?A,R A>Q Q?R,S R?B,S B>C C>. S?C,.")
  expect [4, 7, 8].map(number => steps.lines()[number - 1].trim())
    == ["go to step 8", "otherwise:", "if “S” is no:"]
}

test "an otherwise that holds more than a choice stays, and branches aren't swapped to save it" {
  steps = written(each("P?A,Q Q?B,C B>C A>Z C>Z Z", "P?Q,A Q?B,C A>Z B>Z C>Z Z"))
  expect steps.starts_with("if “P” is yes:") and not steps.contains("otherwise if")
}

test "an otherwise holds a lone choice exactly when a go to leads to that choice" {
  set_time_limit(120s)
  var kept = 0, leveled = 0
  for seed in 0..4000 {
    lines = write_steps(with_stray_arrow(any_tidy_chart(u64(seed), 1 + seed % 20), u64(seed)))
    targets = lines.filter_map(line => if line.step is :go_to(to, _) { to } else { none })
    above = parents(lines)
    for at, line in lines {
      if line.step is :otherwise_if(_) {
        expect not targets.has(at)
        leveled += 1
      }

      if line.step is not :otherwise or lines[at + 1].step is not :if_so(_) { continue }
      holds_more = any later in at + 2..lines.size {
        above[later] == at and lines[later].step is not :otherwise | :otherwise_if(_)
      }

      if holds_more { continue }
      expect targets.has(at + 1)
      kept += 1
    }
  }

  expect kept > 0 and leveled > 0
}

test "no go to leads just where the reader would go without it" {
  set_time_limit(120s)
  for seed in 0..2000 {
    crossed = any_chart_with_no_loop(u64(seed), 4 + seed % 12)
    strayed = with_stray_arrow(any_tidy_chart(u64(seed), 1 + seed % 12), u64(seed))
    nest = any_nest_of_loops(u64(seed), 3 + seed % 12)
    for chart in [
      crossed,
      with_stray_arrow(crossed, u64(seed)),
      with_questions(strayed, u64(seed)),
      nest,
    ] {
      expect not has_needless_go_to(text_of(chart))
    }
  }
}

test "no go to is needless in any chart" (scribbles: List<Scribble>) {
  expect not has_needless_go_to(text_of(scribbled(scribbles)))
}

test "two answers that lead to one step share a go to, even with steps after it" {
  chart = sketch(
    "b1?b3,b2 b2>b6 b3?b8,b4 b4?b7,b5 b5?b9,b6 b6>b11 b7?b2,b12 b8>b9 b9?b10,b10 b10?b11,b11 b11>b12 b12>."
  )
  expect not has_needless_go_to(text_of(chart))
  expect text_of(chart).contains("if “b10” is yes:\n  do nothing\ngo to step 19\n• b6")
}

test "a loop doesn't end by going to the top of one that begins with the same box" {
  chart = sketch(
    "b0>b6 b1?b12,b18 b2?b14,b1 b3>b6 b4?b11,b9 b5?b13,b8 b6?b3,b8 b8?b10,b18 b9?b13,b15 b10>b6 "
      + "b11>b1 b12?b8,b4 b13?b16,b17 b14?b13,b2 b15?b5,. b16>b13 b17>b14 b18>b5"
  )

  expect not has_needless_go_to(text_of(chart))
  expect_same_actions(chart, 1, 20)
}
