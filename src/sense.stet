// What the words of a step tell a reader. Only claims use this, and it shares nothing with the code
// that chooses those words.
part proofs/sense

import ./chart { Chart, Id }
import ./questions { Question, Term }
import ./steps { Step }

// A step, with labels in place of boxes. It has all that src/reading.stet goes by.
pub spec type Sense =
  | act(label: [u8])
  | if_so(question: [u8])
  | otherwise_if(question: [u8])
  | otherwise
  | while_so(question: [u8])
  | repeat
  | until(question: [u8])
  | forever
  | leave_loop
  | restart_loop
  | go_to(number: Int)
  | stop
  | nothing
  | missing(answer: [u8])

// Says that someone who sees only these words would take them for this step.
pub spec fn reads_as(words: [u8], step: Step, chart: Chart) -> Bool {
  sense = sense_of_words(words) else return false
  asked = match sense {
    :if_so(middle) | :otherwise_if(middle) | :while_so(middle) | :until(middle) => middle
    else => []
  }

  sense == sense_of_step(step, asked, chart)
    and if step.question() is some(question) { question_reads_as(asked, question, chart) }
}

spec type TermSense = part(label: [u8], answer: Bool) | both | either | open | close

const label_end = "” is "

// A label that has `label_end` in it could be taken for several parts. A question of one part still
// reads back then, to someone who knows that it has just one.
pub spec fn question_reads_as(words: [u8], question: Question, chart: Chart) -> Bool {
  terms = question.terms.map(term => sense_of_term(term, chart))
  (if terms is [only] and only is :part(_, _) { lone_part(words) == only })
    and (terms.any(term => can_mislead(term)) or terms_in(words) == terms)
}

spec fn can_mislead(term: TermSense) -> Bool {
  term is :part(label, _) and label.contains(label_end)
}

spec fn lone_part(words: [u8]) -> TermSense? {
  if between(words, "“", "” is yes") is some(label) { return :part(label, true) }
  if between(words, "“", "” is no") is some(label) { return :part(label, false) }
  none
}

spec fn terms_in(words: [u8]) -> [TermSense]? {
  if words.is_empty() { return [] }
  (term, rest) = try first_term(words)
  [term] + (try terms_in(rest))
}

// Returns the term that the words begin with, and the words after it.
spec fn first_term(words: [u8]) -> (TermSense, [u8])? {
  claim if result is some((_, rest)) { rest.size < words.size }

  if between(words, " and ", "") is some(rest) { return (:both, rest) }
  if between(words, " or ", "") is some(rest) { return (:either, rest) }
  if between(words, "(", "") is some(rest) { return (:open, rest) }
  if between(words, ")", "") is some(rest) { return (:close, rest) }
  quoted = try between(words, "“", "")
  end = try quoted.find_bytes(label_end)
  if between(quoted[end..], "” is yes", "") is some(rest) {
    return (:part(quoted[..end], true), rest)
  }

  (:part(quoted[..end], false), try between(quoted[end..], "” is no", ""))
}

spec fn sense_of_words(words: [u8]) -> Sense? {
  opaque

  if between(words, "• ", "") is some(label) { return :act(label) }
  if between(words, "if ", ":") is some(question) { return :if_so(question) }
  if between(words, "otherwise if ", ":") is some(question) { return :otherwise_if(question) }
  if between(words, "while ", ":") is some(question) { return :while_so(question) }
  if between(words, "until ", "") is some(question) { return :until(question) }
  if between(words, "go to step ", "") is some(digits) { return :go_to(try parsed_int(digits)) }
  if between(words, "stuck: no arrow for ", "") is some(answer) { return :missing(answer) }
  if words == "otherwise:" { return :otherwise }
  if words == "repeat:" { return :repeat }
  if words == "keep repeating:" { return :forever }
  if words == "leave the loop" { return :leave_loop }
  if words == "go back to the top of the loop" { return :restart_loop }
  if words == "stop" { return :stop }
  if words == "do nothing" { return :nothing }
  none
}

spec fn between(words: [u8], first: [u8], last: [u8]) -> [u8]? {
  if words.size < first.size + last.size { return none }
  if not (words.starts_with(first) and words.ends_with(last)) { return none }
  words[first.size..words.size - last.size]
}

// Steps are numbered from 1. `asked` is the words of the step's question.
spec fn sense_of_step(step: Step, asked: [u8], chart: Chart) -> Sense {
  match step {
    :act(id) => :act(label_of(chart, id))
    :if_so(_) => :if_so(asked)
    :otherwise_if(_) => :otherwise_if(asked)
    :otherwise => :otherwise
    :while_so(_) => :while_so(asked)
    :repeat => :repeat
    :until(_) => :until(asked)
    :forever => :forever
    :leave_loop => :leave_loop
    :restart_loop => :restart_loop
    :go_to(line, _) => :go_to(line + 1)
    :stop => :stop
    :nothing => :nothing
    :missing(arrow) => :missing(arrow.exit.name.bytes)
  }
}

spec fn sense_of_term(term: Term, chart: Chart) -> TermSense {
  match term {
    :part(test) => :part(label_of(chart, test.diamond), test.answer)
    :both => :both
    :either => :either
    :open => :open
    :close => :close
  }
}

spec fn label_of(chart: Chart, id: Id) -> [u8] {
  if chart.shapes.get(id) is some(shape) { shape.title().bytes } else { [] }
}

// No label or question can be mistaken for the words around it, whatever it holds.
pub proof fn labels_read_back(label: [u8]) {
  claim sense_of_words("• " + label) == Sense.act(label)
  claim sense_of_words("if " + label + ":") == Sense.if_so(label)
  claim sense_of_words("otherwise if " + label + ":") == Sense.otherwise_if(label)
  claim sense_of_words("while " + label + ":") == Sense.while_so(label)
  claim sense_of_words("until " + label) == Sense.until(label)
  claim sense_of_words("stuck: no arrow for " + label) == Sense.missing(label)
}

pub proof fn numbers_read_back(number: Int) {
  claim sense_of_words("go to step " + signed_decimal(number)) == Sense.go_to(number)
}
