// Written steps: numbered, indented lines, and their wording.
import ./chart { Arrow, Chart, Id }
import ./questions { Question, Term }
import ./sense {
  labels_read_back, numbers_read_back, question_reads_as, questions_read_back, reads_as, term_words,
  terms_words,
}

pub type Step =
  | act(Id)
  | if_so(Question)
  | otherwise_if(Question)
  | otherwise
  | while_so(Question)
  | repeat  // An `until` ends its block.
  | until(Question)
  | forever
  | leave_loop
  | restart_loop
  | go_to(line: Size, arrows: List<Arrow>)
  | stop
  | nothing  // It fills a block that would be empty.
  | missing(Arrow)

pub data Line { depth: Size, step: Step }

// A line's words, in pieces that the screen styles differently.
pub type Phrase = keyword(Text) | label(Text) | warning(Text)

pub fn Step.question(self) -> read Question? {
  if self is :if_so(question) | :otherwise_if(question) | :while_so(question) | :until(question) {
    question
  } else {
    none
  }
}

// The boxes that a step does or asks.
pub fn Step.boxes(self) -> List<Id> {
  if self is :act(id) { return [id] }
  (@question() else return []).parts().map(test => test.diamond)
}

pub fn Step.first_box(self) -> Id? {
  if self is :act(id) { id } else { (try @question()).first().diamond }
}

// The arrows that a step blames, or says are missing.
pub fn Step.arrows(self) -> List<Arrow> {
  match self {
    :go_to(_, arrows) => arrows
    :missing(arrow) => [arrow]
    else => []
  }
}

pub fn Step.opens_loop(self) -> Bool { self is :while_so(_) | :repeat | :forever }

pub fn Step.is_choice(self) -> Bool { self is :if_so(_) | :otherwise_if(_) }

pub fn Step.opens_block(self) -> Bool { @opens_loop() or @is_choice() or self is :otherwise }

pub fn Phrase.text(self) -> Str {
  match self {
    :keyword(text) | :label(text) | :warning(text) => text
  }
}

pub spec fn spelled(phrases: [Phrase]) -> [u8] { phrases.flat_map(phrase => phrase.text().bytes) }

// An action has a bullet, so that one labeled "stop" can't be taken for the keyword.
pub fn Step.phrases(self, chart: Chart) -> List<Phrase> {
  claim reads_as(spelled(result), self, chart) by {
    cases self
    if self is :act(id) { labels_read_back(chart.shapes[id].title().bytes) }
    if @question() is some(question) {
      labels_read_back(spelled(question_phrases(question, chart)))
    }

    if self is :missing(arrow) { labels_read_back(arrow.exit.name.bytes) }
    if self is :go_to(line, _) { numbers_read_back(line + 1) }
  }

  match self {
    :act(id) => [:keyword("• "), :label(chart.shapes[id].title())]
    :if_so(question) => framed("if ", question_phrases(question, chart), ":")
    :otherwise_if(question) => framed("otherwise if ", question_phrases(question, chart), ":")
    :otherwise => [:keyword("otherwise:")]
    :while_so(question) => framed("while ", question_phrases(question, chart), ":")
    :repeat => [:keyword("repeat:")]
    :until(question) => framed("until ", question_phrases(question, chart), "")
    :forever => [:keyword("keep repeating:")]
    :leave_loop => [:keyword("leave the loop")]
    :restart_loop => [:keyword("go back to the top of the loop")]
    :go_to(line, _) => [:warning("go to step {line + 1}")]
    :stop => [:keyword("stop")]
    :nothing => [:keyword("do nothing")]
    :missing(arrow) => [:warning("stuck: no arrow for {arrow.exit.name}")]
  }
}

pub fn Step.words(self, chart: Chart) -> Text {
  claim result == spelled(@phrases(chart)) and reads_as(result.bytes, self, chart)

  var words = ""
  phrases = @phrases(chart)
  for at, phrase in phrases {
    invariant words == spelled(phrases[..at])

    words.add(phrase.text())
  }

  words
}

fn framed(opening: Str, middle: [Phrase], closing: Str) -> List<Phrase> {
  claim spelled(result) == opening + spelled(middle) + closing

  [Phrase.keyword(opening)] + middle + [Phrase.keyword(closing)]
}

fn question_phrases(question: Question, chart: Chart) -> List<Phrase> {
  claim question_reads_as(spelled(result), question, chart)

  var phrases = List<Phrase>()
  for at, term in question.terms {
    invariant spelled(phrases) == terms_words(question.terms[..at], chart)

    phrases.append(term_phrases(term, chart))
  }

  proof questions_read_back(question, chart)
  phrases
}

fn term_phrases(term: Term, chart: Chart) -> List<Phrase> {
  claim spelled(result) == term_words(term, chart)

  match term {
    :part(test) => [
      :label("“{chart.shapes[test.diamond].title()}”"),
      :keyword(if test.answer { " is yes" } else { " is no" }),
    ]
    :both => [:keyword(" and ")]
    :either => [:keyword(" or ")]
    :open => [:keyword("(")]
    :close => [:keyword(")")]
  }
}

// Returns, for each line, the line that opens the block that it's indented under.
pub fn parents(lines: [Line]) -> List<Size?> {
  var found = List<Size?>(), open = List<Size>()
  for at, line in lines {
    while open.last() is some(top) and lines[top].depth >= line.depth { _ = open.pop() }
    found.push(open.last())
    open.push(at)
  }

  found
}
