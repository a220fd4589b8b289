// The steps as plain text, to hand in, and warnings of what's unfinished in them.
import ./chart { Arrow, Chart, Id }
import ./labels { printable, printed_name }
import ./problems {
  is_reachable, missing_count, missing_exits, unreachable_boxes, unreachable_count,
}
import ./steps { Line }
import ./wording { cannot_be_reached, lacks_exit }
import ./writer { write_steps }

pub fn printout(chart: Chart) -> Text {
  spec steps = write_steps(chart)
  claim result == listing(steps, steps.size, chart)

  // Whatever the labels hold, each step is one line, and there are no codes for a terminal.
  claim result.bytes.count(byte => byte == '\n') == steps.size
  claim every byte in result.bytes { byte >= ' ' or byte == '\n' }

  lines = write_steps(chart)
  number_width = "{lines.size}".size
  var text = ""
  for at, line in lines {
    invariant text == listing(lines[..at], lines.size, chart)
    invariant text.bytes.count(byte => byte == '\n') == at
    invariant every byte in text.bytes { byte >= ' ' or byte == '\n' }

    number = "{at + 1}".pad_start(number_width)
    row = "{number} {"  ".repeat(line.depth)}{printable(line.step.words(chart))}"
    prove every byte in row.bytes { byte >= ' ' }
    prove row.bytes.count(byte => byte == '\n') == 0
    text.add("{row}\n")
  }

  text
}

// The first lines of a printout that has `count` in all.
spec fn listing(lines: [Line], count: Int, chart: Chart) -> [u8] {
  last = lines.last() else return []
  listing(lines[..lines.size - 1], count, chart)
    + signed_decimal(lines.size).pad_start(signed_decimal(count).size, ' ')
    + " "
    + "  ".bytes.repeat(last.depth)
    + printable(last.step.words(chart)).bytes
    + "\n"
}

// Returns a line for each missing exit, and then for each unreachable box, as in the editor.
pub fn warnings(chart: Chart) -> List<Text> {
  claim every arrow in missing_exits(chart) { result.has(exit_warning(chart, arrow)) }
  claim every id in 0..chart.shapes.size {
    is_reachable(chart, id) or result.has(box_warning(chart, id))
  }

  // There are no others, and each is one line.
  claim result.size == missing_count(chart) + unreachable_count(chart)
  claim every line in result {
    every byte in line.bytes { byte >= ' ' }
  }

  missing_exits(chart).map(arrow => exit_warning(chart, arrow))
    + unreachable_boxes(chart).map(id => box_warning(chart, id))
}

fn exit_warning(chart: Chart, arrow: Arrow) -> Text {
  lacks_exit(printed_name(chart.shapes[arrow.from]), arrow.exit)
}

fn box_warning(chart: Chart, id: Id) -> Text { cannot_be_reached(printed_name(chart.shapes[id])) }
