// Sentences about a chart's boxes and arrows.
import extra/tui
import ./chart { Arrow, Chart, Id }

// A longer label is cut short, so that the rest of its sentence stays on the screen.
const max_name_width = 24

pub fn box_name(chart: Chart, id: Id) -> Text {
  "“{tui.truncate(chart.shapes[id].title(), max_name_width)}”"
}

pub fn arrow_name(chart: Chart, arrow: Arrow) -> Text {
  kind = if arrow.exit is :next { "arrow" } else { "{arrow.exit.name} arrow" }
  "the {kind} from {box_name(chart, arrow.from)}"
}
