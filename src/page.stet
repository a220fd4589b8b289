// Puts arranged parts on indented lines, and chooses each line's keyword.
import ./chart { Arrow }
import ./flow { Node }
import ./parts { Part, go_to_targets }
import ./questions { Question, Test }
import ./steps { Line, Step }

// A "go to" may lead further down, so its line isn't known until the page is full.
type Draft = finished(Step) | go_to_node(Node, List<Arrow>)

// Each draft comes with its depth. `line_of` has the line on which each node was written.
type Page {
  jumped_to: Set<Node>,
  drafts: List<(Size, Draft)> = [],
  line_of: Map<Node, Size> = Map(),
}

pub fn lines_of(parts: [Part]) -> List<Line> {
  var page = Page { jumped_to: Set.of(go_to_targets(parts)) }
  for part in parts { page.add_part(part, 0) }

  page.drafts.map(((depth, draft)) => match draft {
    :finished(step) => Line { depth, step }
    :go_to_node(node, arrows) => Line { depth, step: :go_to(page.line_of[node], arrows) }
  })
}

fn Page.add(edit self, step: Step, depth: Size) {
  if step.first_box() is some(id) { @line_of[id] = @drafts.size }
  @drafts.push((depth, :finished(step)))
}

fn Page.add_block(edit self, opening: Step, parts: [Part], depth: Size) {
  @add(opening, depth)
  if parts.is_empty() { @add(:nothing, depth + 1) }
  for part in parts { @add_part(part, depth + 1) }
}

fn Page.add_part(edit self, part: Part, depth: Size) {
  match part {
    :act(id) => @add(:act(id), depth)
    :choice(test, if_so, if_not) => {
      @add_block(:if_so(Question.of(test)), if_so, depth)
      @add_otherwise(if_not, depth)
    }
    :repetition(top, body) => {
      @line_of[top] = @drafts.size
      @add_loop(body, depth)
    }
    :jump(:leave_loop) => @add(:leave_loop, depth)
    :jump(:restart_loop) => @add(:restart_loop, depth)
    :jump(:stop) => @add(:stop, depth)
    :jump(:go_to(node, arrows)) => @drafts.push((depth, :go_to_node(node, arrows)))
    :missing(arrow) => @add(:missing(arrow), depth)
  }
}

fn Page.add_otherwise(edit self, parts: [Part], depth: Size) {
  if parts is [:choice(test, if_so, if_not)] and not @jumped_to.has(test.diamond) {
    @add_block(:otherwise_if(Question.of(test)), if_so, depth)
    @add_otherwise(if_not, depth)
  } else if not parts.is_empty() {
    @add_block(:otherwise, parts, depth)
  }
}

fn Page.add_loop(edit self, body: [Part], depth: Size) {
  if body is [first, ..] and leaving_test(first) is some(test) {
    @add_block(:while_so(Question.of(Test { ..test, answer: not test.answer })), body[1..], depth)
  } else if body is [.., last] and leaving_test(last) is some(test) {
    @add_block(:repeat, body[..body.size - 1], depth)
    @add(:until(Question.of(test)), depth)
  } else {
    @add_block(:forever, body, depth)
  }
}

// Returns the test of a choice that does nothing but leave the loop.
fn leaving_test(part: Part) -> Test? {
  if part is :choice(test, [:jump(:leave_loop)], []) { test } else { none }
}
