import random
import ./chart { Kind }
import ./programs { any_tidy_chart, with_questions, with_stray_arrow }
import ./questions { Term }
import ./sketches { Scribble, each_chart, question, scribbled, sketch }

// Returns what box 1 asks for its yes.
fn first_question(drawn: Str) -> Question {
  chart = sketch(drawn)
  Joins.of(chart).question(Test { diamond: 1, answer: true })
}

test "a diamond after a yes is joined by and, and one after a no by or" {
  expect first_question("P?Q,B Q?A,B A B") == question("1 and 2")
  expect first_question("P?Q,B Q?B,A A B") == question("1 and -2")
  expect first_question("P?A,Q Q?A,B A B") == question("1 or 2")
  expect first_question("P?A,Q Q?B,A A B") == question("1 or -2")
}

test "the box that they share may be an End, or the first diamond itself" {
  expect first_question(each("P?Q,. Q?A,. A", "P?Q,P Q?A,P A")) == question("1 and 2")
}

test "a pair is joined again on either side, with brackets only where the words differ" {
  expect first_question("P?Q,B Q?R,B R?A,B A B") == question("1 and 2 and 3")
  expect first_question("P?Q,B Q?R,A R?A,B A B") == question("1 and ( -2 or 3 )")
  expect first_question("P?R,Q Q?R,B R?A,B A B") == question("( 1 or 2 ) and 3")
  expect first_question("P?Q,R Q?A,R R?S,B S?A,B A B") == question("( 1 and 2 ) or ( 3 and 4 )")
}

test "a second arrow to a diamond keeps it apart, unless that's from an unreachable box" {
  expect first_question("P?Q,B Q?A,B A>Q B") == question("1")
  expect first_question("P?Q,B Q?A,B A B Lost>Q") == question("1 and 2")
}

test "a diamond isn't joined if it lacks an exit, leads to one box or can't be reached" {
  chart = sketch(
    each("P?Q,B Q?-,B B", "P?Q,- Q?A,- A", "P?Q,B Q?B,B B", "P?Q,Q Q?Q,B B", "A P?Q,B Q?A,B B")
  )

  expect Joins.of(chart).merged == chart
}

test "another End, or another box with the same words, won't do" {
  var chart = sketch("P?Q,- Q?A,- A")
  kind = each(Kind.end, Kind.action)
  for from in [1, 2] {
    to = chart.add(kind, "same")
    chart.connect(Arrow { from, exit: :no }, to)
  }

  expect Joins.of(chart).merged == chart
}

// A slow model of the rule. A group is a box, or diamonds in the order of asking, with an entry in
// `targets` for each of its arrows.
data Group { boxes: List<Id>, targets: List<Id> }

fn groups_by_the_rule(chart: Chart, seed: u64) -> List<Group> {
  lost = problems.unreachable_boxes(chart)
  var groups = List<Group>(), rng = random.new(seed)
  for id, shape in chart.shapes {
    targets = shape.kind.exits.filter_map(exit => shape.target(exit))
    if not lost.has(id) { groups.push(Group { boxes: [id], targets }) }
  }

  loop {
    var pairs = List<(Group, Group)>()
    for a in groups {
      for b in groups {
        if may_join(a, b, groups) { pairs.push((a, b)) }
      }
    }

    (a, b) = rng.choice(pairs) else return groups
    groups.retain(group => group != a and group != b)
    groups.push(Group { boxes: a.boxes + b.boxes, targets: b.targets })
  }
}

fn may_join(a: Group, b: Group, groups: [Group]) -> Bool {
  a != b
    and a.targets.has(b.boxes[0])
    and Set.of(a.targets).size == 2
    and Set.of(b.targets).size == 2
    and groups.sum(group => group.targets.count(to => to == b.boxes[0])) == 1
    and a.targets.any(to => to != b.boxes[0] and b.targets.has(to))
}

fn expect_joined_by_the_rule(chart: Chart, seed: u64) {
  joins = Joins.of(chart)
  found = joins.questions.values().map(asked => asked.parts().map(test => test.diamond))
  wanted = groups_by_the_rule(chart, seed).map(group => group.boxes).filter(boxes => boxes.size > 1)
  expect found.sorted() == wanted.sorted()
}

test "diamonds are joined as the rule joins them, in whatever order it's applied" (
  scribbles: List<Scribble>,
  seed: u64,
) {
  expect_joined_by_the_rule(with_questions(scribbled(scribbles.first_items(30)), seed), seed)
}

test "diamonds are joined by the rule in every chart of three boxes, and beside a stray arrow" {
  set_time_limit(120s)
  each_chart(3, chart => expect_joined_by_the_rule(chart, 1))
  for seed in 0..2000 {
    chart = with_questions(any_tidy_chart(u64(seed), 1 + seed % 6), u64(seed))
    expect_joined_by_the_rule(with_stray_arrow(chart, u64(seed)), u64(seed))
  }
}

// Returns the first "and" or "or" after this position, or before it, that's at its own level.
fn word_beside(terms: [Term], from: Int, step: Int) -> Term? {
  var at = from + step, depth = 0
  while depth >= 0 and terms.get(at) is some(term) {
    if depth == 0 and term is :both | :either { return term }
    if term is :open { depth += step }
    if term is :close { depth -= step }
    at += step
  }

  none
}

test "brackets are only ever around an and inside an or, or the reverse" {
  for seed in 0..2000 {
    chart = with_questions(sketch("P?A,B A B"), u64(seed))
    terms = Joins.of(chart).question(Test { diamond: 1, answer: seed % 2 == 0 }).terms
    for at, term in terms {
      if term is not :open { continue }
      outside = word_beside(terms, at, -1) else word_beside(terms, at - 1, 1)
      expect (outside, word_beside(terms, at, 1)) is (some(:both), some(:either))
        | (some(:either), some(:both))
    }
  }
}
