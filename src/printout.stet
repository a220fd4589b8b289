// The steps as plain text, to hand in.
import ./chart { Chart }
import ./writer { write_steps }

pub fn printout(chart: Chart) -> Text {
  lines = write_steps(chart)
  number_width = "{lines.size}".size
  var text = ""
  for at, line in lines {
    number = "{at + 1}".pad_start(number_width)
    text.add("{number} {"  ".repeat(line.depth)}{line.step.words(chart)}\n")
  }

  text
}
