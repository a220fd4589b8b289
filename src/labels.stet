// Makes labels fit to show. A label may hold any characters at all, so never wrap, cut or print one
// except by way of these, or it may lose letters or garble the terminal:
//
//   Where it goes                    What to call
//   on the screen, in full           wrap
//   in a box                         box_rows
//   in a sentence on the screen      short_name
//   in a sentence that's printed     printed_name
//   in any other printed line        printable
import unicode
import extra/tui { Run }
import ./chart { Shape }

// A longer name is cut short, so that the rest of its sentence stays on the screen.
const max_name_width = 24

// A row never breaks inside a grapheme, and a cell keeps only 16 of its characters. No real word or
// emoji has one that's larger than this.
const max_grapheme_chars = 12
const max_grapheme_width = 8

const soft_hyphen = "\u{ad}"
const zero_width_space = "\u{200b}"

// A Korean vowel or final has no width, so one that's by itself needs this to be drawn on.
const blank_syllable = "\u{115f}\u{1160}"

// Returns rows that have no line break or space at their ends, since those may pass the edge. With
// `max_rows`, the last row holds all that's left, however wide that is.
pub fn wrap(runs: [Run], columns: Size, max_rows: Size? = none) -> List<List<Run>> {
  var rows = tui.wrap(runs.map(run => Run { ..run, text: measurable(run.text) }), columns)
  if max_rows is some(most) and rows.size > most {
    rows.push(rows.split_off(most - 1).flat_map(row => row))
  }

  for edit row in rows {
    for edit run in reverse row {
      run.text = unicode.split_suffix_where(run.text, char => char.is_space()).0
      if not run.text.is_empty() { break }
    }
  }

  rows
}

// The rows get centered, so they have no space at either end. The last is cut short if it has to
// be.
pub fn box_rows(shape: Shape, columns: Size, max_rows: Size) -> List<Text> {
  wrap([Run { text: shape.title() }], columns, max_rows).map(row => {
    text = row.map(run => run.text).join("")
    tui.truncate(unicode.split_prefix_where(text, char => char.is_space()).1, columns)
  })
}

pub fn short_name(shape: Shape) -> Text {
  quoted(tui.truncate(measurable(shape.title()), max_name_width))
}

pub fn printed_name(shape: Shape) -> Text {
  claim every byte in result.bytes { byte >= ' ' }

  quoted(printable(shape.title()))
}

// A label may hold anything, but mustn't break its line or send codes to a terminal. This leaves
// the words that the screen shows for it.
pub fn printable(words: Str) -> Text {
  claim every byte in result.bytes { byte >= ' ' }
  claim result == words or words.chars.remaining().any(char => char.is_unsafe_to_print())

  var text = ""
  for char in words.chars {
    invariant words.chars.remaining().any(each => each.is_unsafe_to_print())
      or (text.bytes + _rest.bytes == words.bytes)

    if not char.is_unsafe_to_print() {
      text.push_char(char)
    } else if char.is_space() {
      text.push(' ')
    } else if not is_direction_mark(char) {
      text.push('?')
    }
  }

  text
}

fn quoted(title: Str) -> Text { "“{title}”" }

fn is_direction_mark(char: Char) -> Bool {
  Int(char) is 0x61c | 0x200e | 0x200f | 0x202a..=0x202e | 0x2066..=0x2069
}

// Returns text that reads the same, and is as wide when it's wrapped as when it's drawn. The
// library doesn't always measure those alike, and a row that turns out too wide loses its last
// letters.
fn measurable(text: Str) -> Text {
  spaced = text.replace(soft_hyphen, "").replace("\t", " ")
  if spaced.is_ascii() { return spaced }

  var fitted = ""
  for grapheme in unicode.graphemes(spaced) {
    if can_be_drawn(grapheme) { fitted.add(grapheme) } else { fitted.add(taken_apart(grapheme)) }
  }

  fitted
}

fn can_be_drawn(grapheme: Str) -> Bool {
  chars = grapheme.char_list()
  unicode.char_width(chars[0]) > 0
    and chars.size <= max_grapheme_chars
    and tui.display_width(grapheme) <= max_grapheme_width
}

// Gives each of a grapheme's letters a cell of its own.
fn taken_apart(grapheme: Str) -> Text {
  var parts = ""
  for char in grapheme.chars {
    if unicode.char_width(char) > 0 {
      parts.add(zero_width_space)
    } else if unicode.is_letter(char) {
      parts.add(zero_width_space + blank_syllable)
    }

    parts.push_char(char)
  }

  parts
}
