// Rewrites a chart as indented steps.
import ./behavior { behave_alike }
import ./chart { Chart }
import ./flow { Node }
import ./joins { Joins }
import ./outline { Part, go_to_targets }
import ./questions { Question, Test }
import ./reading { described_chart, is_faithful, names_right_arrows }
import ./rounds { loops_can_go_round, loops_go_round, plain_loops_repeat_all }
import ./steps { Line, Step }

pub fn write_steps(chart: Chart) -> List<Line> {
  claim described_chart(result, chart) is some(described) and behave_alike(described, chart)
  claim loops_can_go_round(result)
  claim plain_loops_repeat_all(result, chart)
  claim names_right_arrows(result)

  joins = Joins.of(chart)
  lines = lines_of(outline.outline(joins.merged))
    .map(line => Line { ..line, step: in_full(line.step, joins) })
  if not is_faithful(lines, chart) { panic("the steps don't do what the chart does") }
  if not loops_go_round(lines) { panic("the steps have a loop that can't go round") }
  if not plain_loops_repeat_all(lines, chart) { panic("a plain loop holds too much") }
  if not names_right_arrows(lines) { panic("the steps blame the wrong arrow") }
  lines
}

// Takes a step of the merged chart, and puts in all the diamonds or arrows that it stands for.
fn in_full(step: Step, joins: Joins) -> Step {
  match step {
    :if_so(question) => :if_so(joins.question(question.first()))
    :otherwise_if(question) => :otherwise_if(joins.question(question.first()))
    :while_so(question) => :while_so(joins.question(question.first()))
    :until(question) => :until(joins.question(question.first()))
    :go_to(line, arrows) => :go_to(line, arrows.flat_map(arrow => joins.drawn_arrows(arrow)))
    else => step
  }
}

// `line_of` has the line on which each node was written.
type Page { jumped_to: Set<Node>, lines: List<Line> = [], line_of: Map<Node, Size> = Map() }

pub fn lines_of(parts: [Part]) -> List<Line> {
  var page = Page { jumped_to: Set.of(go_to_targets(parts)) }
  for part in parts { page.add_part(part, 0) }

  // Until now a "go to" has held its node, since that may be written further down.
  page.lines.map(line => match line.step {
    :go_to(node, arrows) => Line { ..line, step: :go_to(page.line_of[node], arrows) }
    else => line
  })
}

fn Page.add(edit self, step: Step, depth: Size) {
  if step.first_box() is some(id) { @line_of[id] = @lines.size }
  @lines.push(Line { depth, step })
}

fn Page.add_block(edit self, opening: Step, parts: [Part], depth: Size) {
  @add(opening, depth)
  if parts.is_empty() { @add(:nothing, depth + 1) }
  for part in parts { @add_part(part, depth + 1) }
}

fn Page.add_part(edit self, part: Part, depth: Size) {
  match part {
    :act(id) => @add(:act(id), depth)
    :choice(test, if_so, if_not) => {
      @add_block(:if_so(Question.of(test)), if_so, depth)
      @add_otherwise(if_not, depth)
    }
    :repetition(top, body) => {
      @line_of[top] = @lines.size
      @add_loop(body, depth)
    }
    :jump(:leave_loop) => @add(:leave_loop, depth)
    :jump(:restart_loop) => @add(:restart_loop, depth)
    :jump(:stop) => @add(:stop, depth)
    :jump(:go_to(node, arrows)) => @add(:go_to(node, arrows), depth)
    :missing(arrow) => @add(:missing(arrow), depth)
  }
}

fn Page.add_otherwise(edit self, parts: [Part], depth: Size) {
  if parts is [:choice(test, if_so, if_not)] and not @jumped_to.has(test.diamond) {
    @add_block(:otherwise_if(Question.of(test)), if_so, depth)
    @add_otherwise(if_not, depth)
  } else if not parts.is_empty() {
    @add_block(:otherwise, parts, depth)
  }
}

fn Page.add_loop(edit self, body: [Part], depth: Size) {
  if body is [first, ..] and leaving_test(first) is some(test) {
    @add_block(:while_so(Question.of(Test { ..test, answer: not test.answer })), body[1..], depth)
  } else if body is [.., last] and leaving_test(last) is some(test) {
    @add_block(:repeat, body[..body.size - 1], depth)
    @add(:until(Question.of(test)), depth)
  } else {
    @add_block(:forever, body, depth)
  }
}

// Returns the test of a choice that does nothing but leave the loop.
fn leaving_test(part: Part) -> Test? {
  if part is :choice(test, [:jump(:leave_loop)], []) { test } else { none }
}
