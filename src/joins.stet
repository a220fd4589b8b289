// Finds the diamonds that together ask one question, with "and" or "or" between its parts.
import ./chart { Arrow, Chart, Id, exit_for }
import ./problems
import ./questions { Question, Test }

pub type Joins {
  drawn: read Chart,

  // The chart with each joined question as one diamond, which is the one that it asks first. The
  // others are left with no arrows, so that every box keeps its id.
  pub readonly merged: Chart,

  // What each diamond of `merged` asks for its yes, if it stands for several.
  questions: Map<Id, Question> = Map(),

  // The diamond that each of the others was joined to.
  joined_to: Map<Id, Id> = Map(),
}

pub fn Joins.of(drawn: Chart) -> Joins {
  is_reached = problems.reached(drawn)
  var arrivals = List.filled(drawn.size(), 0)
  for (arrow, to) in drawn.arrows() {
    if is_reached[arrow.from] { arrivals[to] += 1 }
  }

  var joins = Joins { drawn, merged: drawn }
  loop {
    count = joins.joined_to.size
    for id in 0..drawn.size() {
      if not is_reached[id] { continue }
      for answer in [true, false] { joins.join_after(id, answer, edit arrivals) }
    }

    if joins.joined_to.size == count { return joins }
  }
}

// Returns the whole question that a test of the merged chart stands for.
pub fn Joins.question(self, test: Test) -> Question {
  for_yes = @questions.get(test.diamond) else return Question.of(test)
  if test.answer { for_yes } else { for_yes.opposite() }
}

// Returns the drawn arrows that an arrow of the merged chart stands for, in the order of asking.
pub fn Joins.drawn_arrows(self, arrow: Arrow) -> List<Arrow> {
  if not @questions.has(arrow.from) { return [arrow] }
  @question(Test { diamond: arrow.from, answer: arrow.exit is :yes })
    .parts()
    .map(test => Arrow { from: test.diamond, exit: exit_for(test.answer) })
    .filter(drawn => @drawn.target(drawn) == @merged.target(arrow))
}

// Returns the arrow of the merged chart that stands for this one, which has to leave its step.
pub fn Joins.merged_arrow(self, drawn: Arrow) -> Arrow {
  var from = drawn.from
  while @joined_to.get(from) is some(earlier) { from = earlier }
  if not @questions.has(from) { return drawn }
  Arrow { from, exit: exit_for(@merged.shapes[from].yes == @drawn.target(drawn)) }
}

// Joins the box that this answer leads to, if the rule allows it. `arrivals` counts the arrows that
// lead to each box from those that can be reached.
fn Joins.join_after(edit self, first: Id, answer: Bool, edit arrivals: List<Int>) {
  (yes, no) = two_targets(@merged, first) else return
  (second, shared) = if answer { (yes, no) } else { (no, yes) }
  (second_yes, second_no) = two_targets(@merged, second) else return
  if arrivals[second] != 1 or (shared != second_yes and shared != second_no) { return }

  onward = if shared == second_yes { second_no } else { second_yes }
  @merged.connect(Arrow { from: first, exit: exit_for(answer) }, onward)
  @merged.connect(Arrow { from: second, exit: :yes }, none)
  @merged.connect(Arrow { from: second, exit: :no }, none)
  arrivals[shared] -= 1

  opening = @question(Test { diamond: first, answer: true })
  ending = @question(Test { diamond: second, answer: @merged.shapes[first].yes == second_yes })
  @questions[first] = opening.joined(if answer { :both } else { :either }, ending)
  _ = @questions.swap_remove(second)
  @joined_to[second] = first
}

// Returns where a diamond's yes and no lead, if that's to two different boxes.
fn two_targets(chart: Chart, id: Id) -> (Id, Id)? {
  shape = chart.shapes[id]
  if shape.kind is not :diamond or shape.yes == shape.no { return none }
  (try shape.yes, try shape.no)
}
