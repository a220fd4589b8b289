// Plain ways to follow a chart, and the text of its steps, written from SPEC.md. Each returns the
// labels that it passed, until it ended, ran out of answers or had passed `limit` of them.
import ./chart { Chart }

const limit = 60

pub fn follow_chart(chart: Chart, answers: [Bool]) -> List<Text> {
  var seen = List<Text>(), at = chart.shapes[0].next, asked = 0
  while seen.size < limit {
    shape = chart.shapes[at else return seen + ["stop"]]
    if shape.kind is :end { return seen + ["stop"] }
    seen.push(shape.label)
    at = shape.next
    if shape.kind is :diamond {
      at = if (answers.get(asked) else return seen) { shape.yes } else { shape.no }
      asked += 1
      if at is none and seen.size < limit { return seen + ["stuck"] }
    }
  }

  seen
}

// This knows only the words and the indentation, two spaces to a level.
pub fn follow_text(text: Str, answers: [Bool]) -> List<Text> {
  lines = text.lines()
  var seen = List<Text>(), at = 0, asked = 0
  while seen.size < limit {
    words = (lines.get(at) else return seen + ["stop"]).trim()
    if words.strip_prefix("• ") is some(label) {
      seen.push(label)
      at = line_after(lines, at)
    } else if words.contains("“") {
      keyword = words.cut_text("“").0.cut('(').0
      var asker = Asker { rest: words[keyword.size..], answers: answers[asked..] }
      holds = asker.read_question(is_skipped: false)
      seen.extend(asker.labels.first_items(limit - seen.size))
      asked += asker.labels.size
      at = line_after_test(lines, at, keyword.trim(), holds else return seen)
    } else if words.starts_with("stuck") {
      return seen + ["stuck"]
    } else {
      at = line_led_to(lines, at)
    }
  }

  seen
}

// Returns whether some "go to" could be passed over, and the same thing be done or asked next.
pub fn has_needless_go_to(text: Str) -> Bool {
  lines = text.lines()
  any at, line in lines {
    line.trim().starts_with("go to step ")
      and next_deed(lines, at) == next_deed(lines, line_after(lines, at))
  }
}

// Reads on from a line to the first that does or asks something, is stuck, or is past the end.
fn next_deed(lines: [Str], first: Int) -> Int {
  var at = first
  while lines.get(at) is some(line) and not ["•", "“", "stuck"].any(sign => line.contains(sign)) {
    at = line_led_to(lines, at)
  }

  at
}

// Follows a line that neither does nor asks anything.
fn line_led_to(lines: [Str], at: Int) -> Int {
  words = lines[at].trim()
  if words.strip_prefix("go to step ") is some(number) {
    return (number.to_int() else panic("{number} isn't a number")) - 1
  }

  match words {
    "stop" => lines.size
    "repeat:" | "keep repeating:" => at + 1
    "otherwise:" | "do nothing" => line_after(lines, at)
    "go back to the top of the loop" => loop_above(lines, at)
    "leave the loop" => {
      top = loop_above(lines, at)
      line_after(lines, if lines[top].trim() == "repeat:" { block_end(lines, top) } else { top })
    }
    else => panic("{words} isn't a step")
  }
}

// `labels` are those of the parts that have been asked.
type Asker { rest: Text, answers: [Bool], labels: List<Text> = [] }

fn Asker.passes(edit self, words: Str) -> Bool {
  @rest = @rest.strip_prefix(words) else return false
  true
}

// These two return none if the answers run out.
fn Asker.read_question(edit self, is_skipped: Bool) -> Bool? {
  var holds = try @read_part(is_skipped)
  is_or = @rest.starts_with(" or ")
  while @passes(if is_or { " or " } else { " and " }) {
    is_settled = holds == is_or
    next = try @read_part(is_skipped or is_settled)
    if not is_settled { holds = next }
  }

  expect @rest is "" | ":" or @passes(")")
  holds
}

fn Asker.read_part(edit self, is_skipped: Bool) -> Bool? {
  if @passes("(") { return @read_question(is_skipped) }
  label: Text = @rest.trim_prefix("“").cut_text("” is ").0
  is_yes = @passes("“{label}” is yes")
  expect is_yes or @passes("“{label}” is no")
  if is_skipped { return false }
  @labels.push(label)
  (try @answers.get(@labels.size - 1)) == is_yes
}

fn indent(line: Str) -> Int { line.size - line.trim_start().size }

fn is_loop(line: Str) -> Bool {
  ["while", "repeat", "keep"].any(word => line.trim().starts_with(word))
}

fn block_end(lines: [Str], at: Int) -> Int {
  var end = at + 1
  while end < lines.size and indent(lines[end]) > indent(lines[at]) { end += 1 }
  end
}

// Returns whether the next line of this one's block begins with these words.
fn is_followed_by(lines: [Str], at: Int, words: Str) -> Bool {
  lines.get(block_end(lines, at)) is some(next)
    and next.starts_with(" ".repeat(indent(lines[at])) + words)
}

fn line_above(lines: [Str], at: Int) -> Int? {
  lines[..at].find_last_where(line => indent(line) < indent(lines[at]))
}

fn loop_above(lines: [Str], at: Int) -> Int {
  above = line_above(lines, at) else panic("line {at} isn't in a loop")
  if is_loop(lines[above]) { above } else { loop_above(lines, above) }
}

fn line_after(lines: [Str], at: Int) -> Int {
  end = block_end(lines, at)
  if is_followed_by(lines, at, "otherwise if ") { return line_after(lines, end) }
  above = line_above(lines, at) else return end
  if end < block_end(lines, above) or lines[above].trim() == "repeat:" { return end }
  if is_loop(lines[above]) { above } else { line_after(lines, above) }
}

fn line_after_test(lines: [Str], at: Int, keyword: Str, holds: Bool) -> Int {
  if keyword == "until" {
    return if holds {
      line_after(lines, at)
    } else {
      lines[..at].find_last_where(line => indent(line) == indent(lines[at])) else panic("no repeat")
    }
  }

  if holds { return at + 1 }
  if keyword is "if" | "otherwise if" {
    if is_followed_by(lines, at, "otherwise if ") { return block_end(lines, at) }
    if is_followed_by(lines, at, "otherwise:") { return block_end(lines, at) + 1 }
  }

  line_after(lines, at)
}
