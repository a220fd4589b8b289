// The steps as plain text, to hand in, and warnings of what's unfinished in them.
import ./chart { Arrow, Chart, Id }
import ./problems {
  is_reachable, missing_count, missing_exits, unreachable_boxes, unreachable_count,
}
import ./steps { Line }
import ./wording { cannot_be_reached, lacks_exit }
import ./writer { write_steps }

pub fn printout(chart: Chart) -> Text {
  spec steps = write_steps(chart)
  claim result == listing(steps, steps.size, chart)

  // Whatever the labels hold, each step is one line, and there are no codes for a terminal.
  claim result.bytes.count(byte => byte == '\n') == steps.size
  claim every byte in result.bytes { byte >= ' ' or byte == '\n' }

  lines = write_steps(chart)
  number_width = "{lines.size}".size
  var text = ""
  for at, line in lines {
    invariant text == listing(lines[..at], lines.size, chart)
    invariant text.bytes.count(byte => byte == '\n') == at
    invariant every byte in text.bytes { byte >= ' ' or byte == '\n' }

    number = "{at + 1}".pad_start(number_width)
    row = "{number} {"  ".repeat(line.depth)}{plain(line.step.words(chart))}"
    prove every byte in row.bytes { byte >= ' ' }
    prove row.bytes.count(byte => byte == '\n') == 0
    text.add("{row}\n")
  }

  text
}

// The first lines of a printout that has `count` in all.
spec fn listing(lines: [Line], count: Int, chart: Chart) -> [u8] {
  last = lines.last() else return []
  listing(lines[..lines.size - 1], count, chart)
    + signed_decimal(lines.size).pad_start(signed_decimal(count).size, ' ')
    + " "
    + "  ".bytes.repeat(last.depth)
    + plain(last.step.words(chart)).bytes
    + "\n"
}

// Returns a line for each missing exit, and then for each unreachable box, as in the editor.
pub fn warnings(chart: Chart) -> List<Text> {
  claim every arrow in missing_exits(chart) { result.has(exit_warning(chart, arrow)) }
  claim every id in 0..chart.shapes.size {
    is_reachable(chart, id) or result.has(box_warning(chart, id))
  }

  // There are no others, and each is one line.
  claim result.size == missing_count(chart) + unreachable_count(chart)
  claim every line in result {
    every byte in line.bytes { byte >= ' ' }
  }

  missing_exits(chart).map(arrow => exit_warning(chart, arrow))
    + unreachable_boxes(chart).map(id => box_warning(chart, id))
}

fn exit_warning(chart: Chart, arrow: Arrow) -> Text {
  plain(lacks_exit(full_name(chart, arrow.from), arrow.exit))
}

fn box_warning(chart: Chart, id: Id) -> Text { plain(cannot_be_reached(full_name(chart, id))) }

fn full_name(chart: Chart, id: Id) -> Text { "“{chart.shapes[id].title()}”" }

// A label may hold anything, but mustn't break its line or send codes to a terminal. This leaves
// the words that the screen shows for it.
fn plain(words: Str) -> Text {
  claim every byte in result.bytes { byte >= ' ' }
  claim result == words or words.chars.remaining().any(char => char.is_unsafe_to_print())

  var text = ""
  for char in words.chars {
    invariant words.chars.remaining().any(each => each.is_unsafe_to_print())
      or (text.bytes + _rest.bytes == words.bytes)

    if not char.is_unsafe_to_print() {
      text.push_char(char)
    } else if char.is_space() {
      text.push(' ')
    } else if not is_direction_mark(char) {
      text.push('?')
    }
  }

  text
}

fn is_direction_mark(char: Char) -> Bool {
  Int(char) is 0x61c | 0x200e | 0x200f | 0x202a..=0x202e | 0x2066..=0x2069
}
