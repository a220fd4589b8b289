// What the words of a step tell a reader. Only claims use this, and it shares nothing with the code
// that chooses those words.
import ./chart { Chart, Id }
import ./steps { Step }

// A step, with labels in place of boxes. It has all that src/reading.stet goes by.
pub spec type Sense =
  | act(label: [u8])
  | if_so(question: [u8], answer: Bool)
  | otherwise
  | while_so(question: [u8], answer: Bool)
  | repeat
  | until(question: [u8], answer: Bool)
  | forever
  | leave_loop
  | restart_loop
  | go_to(number: Int)
  | stop
  | nothing
  | missing(answer: [u8])

// Says that someone who sees only these words would take them for this step.
pub spec fn reads_as(words: [u8], step: Step, chart: Chart) -> Bool {
  sense_of_words(words) == sense_of_step(step, chart)
}

spec fn sense_of_words(words: [u8]) -> Sense? {
  opaque

  if between(words, "• ", "") is some(label) { return :act(label) }
  if between(words, "if “", "” is yes:") is some(question) { return :if_so(question, true) }
  if between(words, "if “", "” is no:") is some(question) { return :if_so(question, false) }
  if between(words, "while “", "” is yes:") is some(question) { return :while_so(question, true) }
  if between(words, "while “", "” is no:") is some(question) { return :while_so(question, false) }
  if between(words, "until “", "” is yes") is some(question) { return :until(question, true) }
  if between(words, "until “", "” is no") is some(question) { return :until(question, false) }
  if between(words, "go to step ", "") is some(digits) { return :go_to(try parsed_int(digits)) }
  if between(words, "stuck: no arrow for ", "") is some(answer) { return :missing(answer) }
  if words == "otherwise:" { return :otherwise }
  if words == "repeat:" { return :repeat }
  if words == "keep repeating:" { return :forever }
  if words == "leave the loop" { return :leave_loop }
  if words == "go back to the top of the loop" { return :restart_loop }
  if words == "stop" { return :stop }
  if words == "do nothing" { return :nothing }
  none
}

spec fn between(words: [u8], first: [u8], last: [u8]) -> [u8]? {
  if words.size < first.size + last.size { return none }
  if not (words.starts_with(first) and words.ends_with(last)) { return none }
  words[first.size..words.size - last.size]
}

// Steps are numbered from 1.
spec fn sense_of_step(step: Step, chart: Chart) -> Sense {
  match step {
    :act(id) => :act(label_of(chart, id))
    :if_so(test) => :if_so(label_of(chart, test.diamond), test.answer)
    :otherwise => :otherwise
    :while_so(test) => :while_so(label_of(chart, test.diamond), test.answer)
    :repeat => :repeat
    :until(test) => :until(label_of(chart, test.diamond), test.answer)
    :forever => :forever
    :leave_loop => :leave_loop
    :restart_loop => :restart_loop
    :go_to(line, _) => :go_to(line + 1)
    :stop => :stop
    :nothing => :nothing
    :missing(arrow) => :missing(arrow.exit.name.bytes)
  }
}

spec fn label_of(chart: Chart, id: Id) -> [u8] {
  if chart.shapes.get(id) is some(shape) { shape.title().bytes } else { [] }
}

// No label can be mistaken for the words around it, whatever it holds.
pub proof fn labels_read_back(label: [u8]) {
  claim sense_of_words("• " + label) == Sense.act(label)
  claim sense_of_words("if “" + label + "” is yes:") == Sense.if_so(label, true)
  claim sense_of_words("if “" + label + "” is no:") == Sense.if_so(label, false)
  claim sense_of_words("while “" + label + "” is yes:") == Sense.while_so(label, true)
  claim sense_of_words("while “" + label + "” is no:") == Sense.while_so(label, false)
  claim sense_of_words("until “" + label + "” is yes") == Sense.until(label, true)
  claim sense_of_words("until “" + label + "” is no") == Sense.until(label, false)
  claim sense_of_words("stuck: no arrow for " + label) == Sense.missing(label)
}

pub proof fn numbers_read_back(number: Int) {
  claim sense_of_words("go to step " + signed_decimal(number)) == Sense.go_to(number)
}
