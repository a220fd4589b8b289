import random
import extra/term_ui as ui
import ./chart { Kind }
import ./programs { any_nest_of_loops, any_tidy_chart, with_knot, with_questions, with_stray_arrow }
import ./questions { Term }
import ./samples { joined_rain }
import ./sketches { Scribble, each_chart, in_a_column, question, scribbled, sketch }
import ./steps { Step }
import ./students { Student, down, left, right }
import ./writer { expect_each_box_once, expect_same_actions, text_of, write_steps, written }

// Returns what box 1 asks for its yes.
fn first_question(drawn: Str) -> Question {
  chart = sketch(drawn)
  Joins.of(chart).question(Test { diamond: 1, answer: true })
}

// A slow model of the rule. A group is a box, or diamonds in the order of asking, with an entry in
// `targets` for each of its arrows.
data Group { boxes: List<Id>, targets: List<Id> }

fn groups_by_the_rule(chart: Chart, seed: u64) -> List<Group> {
  lost = problems.unreachable_boxes(chart)
  var groups = List<Group>(), rng = random.new(seed)
  for id, shape in chart.shapes {
    targets = shape.kind.exits.filter_map(exit => shape.target(exit))
    if not lost.has(id) { groups.push(Group { boxes: [id], targets }) }
  }

  loop {
    var pairs = List<(Group, Group)>()
    for a in groups {
      for b in groups {
        if may_join(a, b, groups) { pairs.push((a, b)) }
      }
    }

    (a, b) = rng.choice(pairs) else return groups
    groups.retain(group => group != a and group != b)
    groups.push(Group { boxes: a.boxes + b.boxes, targets: b.targets })
  }
}

fn may_join(a: Group, b: Group, groups: [Group]) -> Bool {
  a != b
    and a.targets.has(b.boxes[0])
    and Set.of(a.targets).size == 2
    and Set.of(b.targets).size == 2
    and groups.sum(group => group.targets.count(to => to == b.boxes[0])) == 1
    and a.targets.any(to => to != b.boxes[0] and b.targets.has(to))
}

fn expect_joined_by_the_rule(chart: Chart, seed: u64) {
  joins = Joins.of(chart)
  found = joins.questions.values().map(asked => asked.parts().map(test => test.diamond))
  wanted = groups_by_the_rule(chart, seed).map(group => group.boxes).filter(boxes => boxes.size > 1)
  expect found.sorted() == wanted.sorted()
}

// Returns the first "and" or "or" after this position, or before it, that's at its own level.
fn word_beside(terms: [Term], from: Int, step: Int) -> Term? {
  var at = from + step, depth = 0
  while depth >= 0 and terms.get(at) is some(term) {
    if depth == 0 and term is :both | :either { return term }
    if term is :open { depth += step }
    if term is :close { depth -= step }
    at += step
  }

  none
}

fn Step.outline(self, chart: Chart) -> Text {
  words = @words(chart)
  first = (@question() else return words).first()
  "{words.cut_text("“").0.cut('(').0}{first}"
}

test "a diamond after a yes is joined by and, and one after a no by or" {
  expect first_question("P?Q,B Q?A,B A B") == question("1 and 2")
  expect first_question("P?Q,B Q?B,A A B") == question("1 and -2")
  expect first_question("P?A,Q Q?A,B A B") == question("1 or 2")
  expect first_question("P?A,Q Q?B,A A B") == question("1 or -2")
}

test "the box that they share may be an End, or the first diamond itself" {
  expect first_question(each("P?Q,. Q?A,. A", "P?Q,P Q?A,P A")) == question("1 and 2")
}

test "a pair is joined again on either side, with brackets only where the words differ" {
  expect first_question("P?Q,B Q?R,B R?A,B A B") == question("1 and 2 and 3")
  expect first_question("P?Q,B Q?R,A R?A,B A B") == question("1 and ( -2 or 3 )")
  expect first_question("P?R,Q Q?R,B R?A,B A B") == question("( 1 or 2 ) and 3")
  expect first_question("P?Q,R Q?A,R R?S,B S?A,B A B") == question("( 1 and 2 ) or ( 3 and 4 )")
}

test "a second arrow to a diamond keeps it apart, unless that's from an unreachable box" {
  expect first_question("P?Q,B Q?A,B A>Q B") == question("1")
  expect first_question("P?Q,B Q?A,B A B Lost>Q") == question("1 and 2")
}

test "a diamond isn't joined if it lacks an exit, leads to one box or can't be reached" {
  chart = sketch(
    each("P?Q,B Q?-,B B", "P?Q,- Q?A,- A", "P?Q,B Q?B,B B", "P?Q,Q Q?Q,B B", "A P?Q,B Q?A,B B")
  )

  expect Joins.of(chart).merged == chart
}

test "another End, or another box with the same words, won't do" {
  var chart = sketch("P?Q,- Q?A,- A")
  kind = each(Kind.end, Kind.action)
  for from in [1, 2] {
    to = chart.add(kind, "same")
    chart.connect(Arrow { from, exit: :no }, to)
  }

  expect Joins.of(chart).merged == chart
}

test "diamonds are joined as the rule joins them, in whatever order it's applied" (
  scribbles: List<Scribble>,
  seed: u64,
) {
  expect_joined_by_the_rule(with_questions(scribbled(scribbles.first_items(30)), seed), seed)
}

test "diamonds are joined by the rule in every chart of three boxes, and beside a stray arrow" {
  set_time_limit(120s)
  each_chart(3, chart => expect_joined_by_the_rule(chart, 1))
  for seed in 0..2000 {
    chart = with_questions(any_tidy_chart(u64(seed), 1 + seed % 6), u64(seed))
    expect_joined_by_the_rule(with_stray_arrow(chart, u64(seed)), u64(seed))
  }
}

test "brackets are only ever around an and inside an or, or the reverse" {
  for seed in 0..2000 {
    chart = with_questions(sketch("P?A,B A B"), u64(seed))
    terms = Joins.of(chart).question(Test { diamond: 1, answer: seed % 2 == 0 }).terms
    for at, term in terms {
      if term is not :open { continue }
      outside = word_beside(terms, at, -1) else word_beside(terms, at - 1, 1)
      expect (outside, word_beside(terms, at, 1)) is (some(:both), some(:either))
        | (some(:either), some(:both))
    }
  }
}

test "a joined question is one step, and its opposite swaps yes with no, and and with or" {
  var chart =
    sketch("By4?By100,Common By100?By400,Leap By400?Leap,Common Leap>Print Common>Print Print>.")
  expect text_of(chart) == """
    if “By4” is yes and (“By100” is no or “By400” is yes):
      • Leap
    otherwise:
      • Common
    • Print
    """
  chart.remove(4)
  expect text_of(chart) == """
    if “By4” is no or (“By100” is yes and “By400” is no):
      • Common
    • Print
    """
}

test "a range check is one loop" {
  expect written("Ask>Below Below?Ask,Above Above?Ask,Record Record>.")
    == "repeat:\n  • Ask\nuntil “Below” is no and “Above” is no\n• Record"
}

test "the text of a chart with joined questions does what the chart does, and has each box once" {
  set_time_limit(120s)
  for seed in 0..2000 {
    tidy = with_questions(any_tidy_chart(u64(seed), 1 + seed % 8), u64(seed))
    nest = with_questions(any_nest_of_loops(u64(seed), 3 + seed % 8), u64(seed))
    for chart in [tidy, nest, with_stray_arrow(tidy, u64(seed))] {
      expect_same_actions(chart, u64(seed), 4)
      expect_each_box_once(chart)
    }
  }
}

test "making a diamond into a joined question changes only its own step, and not that step's yes" {
  set_time_limit(120s)
  for seed in 0..2000 {
    tidy = any_tidy_chart(u64(seed), 1 + seed % 8)
    for chart in [with_knot(tidy, u64(seed)), any_nest_of_loops(u64(seed), 3 + seed % 8)] {
      longer = with_questions(chart, u64(seed))
      expect write_steps(longer).map(line => (line.depth, line.step.outline(longer)))
        == write_steps(chart).map(line => (line.depth, line.step.outline(chart)))
    }
  }
}

test "two diamonds are one step, which the cursor marks from either" {
  var student = Student.new(in_a_column(joined_rain + each("", " Old>Umbrella")), (160, 36))
  expect student.steps() == """
    1 if “Rain” is yes and “Umbrella” is yes:
    2 │ • Take
    3 otherwise:
    4 │ • Coat
    5 • Out
    """
  expect student.press("").count("─ 1 ─") == 2
  for _ in 0..2 {
    marked = ui.highlighted_text(student.frame_after(down))
    expect marked.contains("“Rain”") and marked.contains("“Umbrella”")
  }
}

test "diamonds come apart and join again as their arrows change" {
  var student = Student.new(in_a_column(joined_rain))
  _ = student.press(down + down + "nx")
  expect student.steps().starts_with("1 if “Rain” is yes:\n2 │ if “Umbrella” is yes:")
  expect student.steps().contains("stuck")
  expect student.press("z").contains("Tidy") and student.steps().contains(" and ")
  expect student.drawing() == in_a_column(joined_rain)

  _ = student.press("n" + right + "aCoat\rc" + left + down.repeat(3) + "\r")
  expect student.steps().count("• Coat") == 2 and not student.steps().contains(" and ")
}
