import graph
import random
import ./chart { Arrow }
import ./problems
import ./steps { parents }
import ./examples { Example }
import ./models { follow_chart, follow_text }
import ./reading { next_lines }
import ./programs { any_nest_of_loops, any_tidy_chart, with_knot, with_stray_arrow }
import ./sketches { Scribble, each_chart, scribbled, sketch }

pub fn text_of(chart: Chart) -> Text {
  write_steps(chart).map(line => "  ".repeat(line.depth) + line.step.words(chart)).join("\n")
}

pub fn written(drawn: Str) -> Text { text_of(sketch(drawn)) }

pub fn expect_same_actions(chart: Chart, seed: u64, runs: Size) {
  text = text_of(chart)
  var rng = random.new(seed)
  for _ in 0..runs {
    answers = List.filled_by(25, _ => rng.below(2) == 0)
    expect follow_text(text, answers) == follow_chart(chart, answers)
  }
}

pub fn expect_each_box_once(chart: Chart) {
  lost = problems.unreachable_boxes(chart)
  boxes = write_steps(chart).flat_map(line => line.step.boxes())
  for id, shape in chart.shapes {
    is_written = shape.kind is :action | :diamond and not lost.has(id)
    expect boxes.count(box => box == id) == if is_written { 1 } else { 0 }
  }
}

// A reader who's sent to a choice's second branch passes over its "otherwise".
fn expect_every_step_is_reached(chart: Chart) {
  lines = write_steps(chart)
  next = next_lines(lines)
  reached = graph.reachable([Size(0)], at => next.get(at) else [])
  for at, line in lines { expect reached.has(at) or line.step is :otherwise }
}

test "actions are written in the order of their arrows, and unreachable ones are left out" {
  expect written("") == ""
  expect written("A>C B>. C>B D>A") == "• A\n• C\n• B"
}

test "a choice's branches are indented, and what they share comes after them" {
  expect written("Q?A,B A>C B>C C") == "if “Q” is yes:\n  • A\notherwise:\n  • B\n• C"
  expect written("Q?C,B B>C C") == "if “Q” is no:\n  • B\n• C"
  expect written("Q?C,C C") == "if “Q” is yes:\n  do nothing\n• C"
}

test "a loop is worded by where its question is" {
  expect written("Q?B,A A>Q B") == "while “Q” is no:\n  • A\n• B"
  expect written("A>Q Q?B,A B") == "repeat:\n  • A\nuntil “Q” is yes\n• B"
  expect written("A>Q Q?C,B B>A C")
    == "keep repeating:\n  • A\n  if “Q” is yes:\n    leave the loop\n  • B\n• C"
  expect written("A>A") == "keep repeating:\n  • A"
  expect written("Q?Q,.") == "while “Q” is yes:\n  do nothing"
}

test "a loop that begins with another is written as two" {
  expect written("A>P P?B,A B>Q Q?A,.")
    == "repeat:\n  repeat:\n    • A\n  until “P” is yes\n  • B\nuntil “Q” is no"
}

test "a branch may stop early, or go back to the top of its loop" {
  expect written("P?Q,B Q?.,A A>B B") == "if “P” is yes:\n  if “Q” is yes:\n    stop\n  • A\n• B"
  expect written("W?P,. P?A,B A>Q Q?W,B B>W") == """
    while “W” is yes:
      if “P” is yes:
        • A
        if “Q” is yes:
          go back to the top of the loop
      • B
    """
}

test "a missing exit is written where it would be met" {
  expect written("Q?A,- A") == "if “Q” is yes:\n  • A\notherwise:\n  stuck: no arrow for no"
}

test "a jump into the middle of a loop is a go to" {
  expect written("P?A,B A>B B>Q Q?A,.")
    == "if “P” is no:\n  go to step 5\nrepeat:\n  • A\n  • B\nuntil “Q” is no"
}

test "the text does what the chart does" (scribbles: List<Scribble>, seed: u64) {
  expect_same_actions(scribbled(scribbles), seed, 10)
}

test "the text does what the chart does, for every chart of three boxes" {
  set_time_limit(120s)
  each_chart(3, chart => expect_same_actions(chart, 1, 2))
}

test "each box that can be reached is written once" (scribbles: List<Scribble>) {
  expect_each_box_once(scribbled(scribbles))
}

test "the text of a nearly tidy chart does what the chart does, and has each box once" {
  set_time_limit(120s)
  for seed in 0..500 {
    tidy = any_tidy_chart(u64(seed), 1 + seed % 20)
    for chart in [with_knot(tidy, u64(seed)), with_stray_arrow(tidy, u64(seed))] {
      expect_same_actions(chart, u64(seed), 2)
      expect_each_box_once(chart)
    }
  }
}

test "an inner loop may be left for the top of the loop around it" {
  expect written(
    "Menu>Ask Ask>Cancel Cancel?Menu,Enough Enough?Pay,Ask Pay>Done Done?Card,Menu Card>."
  ) == """
    keep repeating:
      • Menu
      keep repeating:
        • Ask
        if “Cancel” is yes:
          leave the loop
        if “Enough” is yes:
          • Pay
          if “Done” is no:
            leave the loop
          • Card
          stop
    """
}

test "the steps of the tidy examples" {
  expect text_of(Example.tea.drawing().chart) == """
    • brew the tea
    if “want milk?” is yes:
      • add milk
    otherwise:
      • add lemon
    while “too hot?” is yes:
      • blow on it
    • drink it
    """
  expect text_of(Example.guessing.drawing().chart) == """
    repeat:
      • pick a number
      keep repeating:
        • ask for a guess
        if “is it right?” is yes:
          leave the loop
        if “too high?” is yes:
          • say lower
        otherwise:
          • say higher
      • cheer
    until “play again?” is no
    """
}

test "the steps of the tangled example" {
  expect text_of(Example.dishes.drawing().chart) == """
    if “holding a dish?” is yes:
      go to step 5
    while “any dirty ones?” is yes:
      • pick one up
      • wash it
    """
}

test "a loop's only exit is written once, even if it's a stop from a loop inside" {
  expect written("A>B B>C C?A,D D?B,E E?C,F F?B,.").count("stop") == 1
}

test "a loop's only exit is written once, even if it's a go to from a loop inside" {
  chart = sketch("A>B B?L,C C?E,D D>I E>J F?C,G G?D,M H?D,B I?B,E J?I,K K?J,E L>F M>H")
  expect_same_actions(chart, 1, 20)
  expect write_steps(chart).count(line => line.step.arrows().has(Arrow { from: 9, exit: :yes }))
    == 1
}

test "some answers lead to every step" (scribbles: List<Scribble>) {
  expect_every_step_is_reached(scribbled(scribbles))
}

test "a nest of loops can be written, and some answers lead to every step of it" {
  set_time_limit(120s)
  for seed in 0..5000 {
    expect_every_step_is_reached(any_nest_of_loops(u64(seed), 4 + seed % 24))
  }
}

test "a ladder of choices is written level" {
  expect written(
    "Child?Half,Senior Senior?Half,Student Student?Third,Member Member?Tenth,Full "
      + "Half>Pay Third>Pay Tenth>Pay Full>Pay Pay>."
  ) == """
    if “Child” is yes or “Senior” is yes:
      • Half
    otherwise if “Student” is yes:
      • Third
    otherwise if “Member” is yes:
      • Tenth
    otherwise:
      • Full
    • Pay
    """
}

test "a choice that a go to leads to isn't made an otherwise if" {
  steps = written("P?A,R A>Q Q?R,S R?B,S B>C C>. S?C,.")
  expect [4, 7, 8].map(number => steps.lines()[number - 1].trim())
    == ["go to step 8", "otherwise:", "if “S” is no:"]
}

test "an otherwise that holds more than a choice stays, and branches aren't swapped to save it" {
  steps = written(each("P?A,Q Q?B,C B>C A>Z C>Z Z", "P?Q,A Q?B,C A>Z B>Z C>Z Z"))
  expect steps.starts_with("if “P” is yes:") and not steps.contains("otherwise if")
}

test "an otherwise holds a lone choice exactly when a go to leads to that choice" {
  set_time_limit(120s)
  var kept = 0, leveled = 0
  for seed in 0..4000 {
    lines = write_steps(with_stray_arrow(any_tidy_chart(u64(seed), 1 + seed % 20), u64(seed)))
    targets = lines.filter_map(line => if line.step is :go_to(to, _) { to } else { none })
    above = parents(lines)
    for at, line in lines {
      if line.step is :otherwise_if(_) {
        expect not targets.has(at)
        leveled += 1
      }

      if line.step is not :otherwise or lines[at + 1].step is not :if_so(_) { continue }
      holds_more = any later in at + 2..lines.size {
        above[later] == at and lines[later].step is not :otherwise | :otherwise_if(_)
      }

      if holds_more { continue }
      expect targets.has(at + 1)
      kept += 1
    }
  }

  expect kept > 0 and leveled > 0
}
