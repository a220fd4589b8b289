// The steps as plain text, to hand in.
import ./chart { Chart }
import ./writer { write_steps }

pub fn printout(chart: Chart) -> Text {
  lines = write_steps(chart)
  number_width = "{lines.size}".size
  var text = ""
  for at, line in lines {
    number = "{at + 1}".pad_start(number_width)
    text.add("{number} {"  ".repeat(line.depth)}{plain(line.step.words(chart))}\n")
  }

  text
}

// A label may hold anything, but mustn't break its line or send codes to a terminal. This leaves
// the words that the screen shows for it.
fn plain(words: Str) -> Text {
  var text = ""
  for char in words.chars {
    if not char.is_unsafe_to_print() {
      text.push_char(char)
    } else if char.is_space() {
      text.push(' ')
    } else if not is_direction_mark(char) {
      text.push('?')
    }
  }

  text
}

fn is_direction_mark(char: Char) -> Bool {
  Int(char) is 0x61c | 0x200e | 0x200f | 0x202a..=0x202e | 0x2066..=0x2069
}
