// Wraps labels into rows that fit. The library doesn't always measure text the same way when it
// wraps it as when it draws it, and a row that turns out too wide loses its last letters.
import unicode
import extra/tui { Run }

// A row never breaks inside a grapheme, and a cell keeps only 16 of its characters. No real word or
// emoji has one that's larger than this.
const max_grapheme_chars = 12
const max_grapheme_width = 8

const soft_hyphen = "\u{ad}"
const zero_width_space = "\u{200b}"

// A Korean vowel or final has no width, so one that's by itself needs this to be drawn on.
const blank_syllable = "\u{115f}\u{1160}"

// Returns text that reads the same, and is as wide when it's wrapped as when it's drawn.
pub fn measurable(text: Str) -> Text {
  spaced = text.replace(soft_hyphen, "").replace("\t", " ")
  if spaced.is_ascii() { return spaced }

  var fitted = ""
  for grapheme in unicode.graphemes(spaced) {
    if can_be_drawn(grapheme) { fitted.add(grapheme) } else { fitted.add(taken_apart(grapheme)) }
  }

  fitted
}

fn can_be_drawn(grapheme: Str) -> Bool {
  chars = grapheme.char_list()
  unicode.char_width(chars[0]) > 0
    and chars.size <= max_grapheme_chars
    and tui.display_width(grapheme) <= max_grapheme_width
}

// Gives each of a grapheme's letters a cell of its own.
fn taken_apart(grapheme: Str) -> Text {
  var parts = ""
  for char in grapheme.chars {
    if unicode.char_width(char) > 0 {
      parts.add(zero_width_space)
    } else if unicode.is_letter(char) {
      parts.add(zero_width_space + blank_syllable)
    }

    parts.push_char(char)
  }

  parts
}

// Returns rows that have no line break or space at their ends, since those may pass the edge.
pub fn wrap(runs: [Run], columns: Size) -> List<List<Run>> {
  var rows = tui.wrap(runs.map(run => Run { ..run, text: measurable(run.text) }), columns)
  for edit row in rows {
    for edit run in reverse row {
      run.text = unicode.split_suffix_where(run.text, char => char.is_space()).0
      if not run.text.is_empty() { break }
    }
  }

  rows
}
