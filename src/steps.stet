// Written steps: numbered, indented lines, and their wording.
import ./chart { Arrow, Chart, Id }
import ./sense { labels_read_back, numbers_read_back, reads_as }

// Holds when the diamond's question gets this answer.
pub data Test { diamond: Id, answer: Bool }

pub type Step =
  | act(Id)
  | if_so(Test)
  | otherwise
  | while_so(Test)
  | repeat  // An `until` ends its block.
  | until(Test)
  | forever
  | leave_loop
  | restart_loop
  | go_to(line: Size, arrows: List<Arrow>)
  | stop
  | nothing  // It fills a block that would be empty.
  | missing(Arrow)

pub data Line { depth: Size, step: Step }

// A line's words, in pieces that the screen styles differently.
pub type Phrase = keyword(Text) | label(Text) | warning(Text)

// The box that a step does or asks.
pub fn Step.box(self) -> Id? {
  match self {
    :act(id) => id
    :if_so(test) | :while_so(test) | :until(test) => test.diamond
    else => none
  }
}

// The arrows that a step blames, or says are missing.
pub fn Step.arrows(self) -> List<Arrow> {
  match self {
    :go_to(_, arrows) => arrows
    :missing(arrow) => [arrow]
    else => []
  }
}

pub fn Step.opens_loop(self) -> Bool { self is :while_so(_) | :repeat | :forever }

pub fn Step.opens_block(self) -> Bool { @opens_loop() or self is :if_so(_) | :otherwise }

pub fn Phrase.text(self) -> Str {
  match self {
    :keyword(text) | :label(text) | :warning(text) => text
  }
}

pub spec fn spelled(phrases: [Phrase]) -> [u8] { phrases.flat_map(phrase => phrase.text().bytes) }

// An action has a bullet, so that one labeled "stop" can't be taken for the keyword.
pub fn Step.phrases(self, chart: Chart) -> List<Phrase> {
  claim reads_as(spelled(result), self, chart) by {
    cases self
    if @box() is some(id) { labels_read_back(chart.shapes[id].title().bytes) }
    if self is :missing(arrow) { labels_read_back(arrow.exit.name.bytes) }
    if self is :go_to(line, _) { numbers_read_back(line + 1) }
  }

  match self {
    :act(id) => [:keyword("• "), :label(chart.shapes[id].title())]
    :if_so(test) => test.phrases(chart, "if", ":")
    :otherwise => [:keyword("otherwise:")]
    :while_so(test) => test.phrases(chart, "while", ":")
    :repeat => [:keyword("repeat:")]
    :until(test) => test.phrases(chart, "until", "")
    :forever => [:keyword("keep repeating:")]
    :leave_loop => [:keyword("leave the loop")]
    :restart_loop => [:keyword("go back to the top of the loop")]
    :go_to(line, _) => [:warning("go to step {line + 1}")]
    :stop => [:keyword("stop")]
    :nothing => [:keyword("do nothing")]
    :missing(arrow) => [:warning("stuck: no arrow for {arrow.exit.name}")]
  }
}

fn Test.phrases(self, chart: Chart, opening: Str, closing: Str) -> List<Phrase> {
  claim spelled(result)
    == opening
      + " “"
      + chart.shapes[@diamond].title()
      + (if @answer { "” is yes" } else { "” is no" })
      + closing

  answer = if @answer { "yes" } else { "no" }
  question = chart.shapes[@diamond].title()
  [:keyword("{opening} "), :label("“{question}”"), :keyword(" is {answer}{closing}")]
}

// Returns, for each line, the line that opens the block that it's indented under.
pub fn parents(lines: [Line]) -> List<Size?> {
  var found = List<Size?>(), open = List<Size>()
  for at, line in lines {
    while open.last() is some(top) and lines[top].depth >= line.depth { _ = open.pop() }
    found.push(open.last())
    open.push(at)
  }

  found
}
