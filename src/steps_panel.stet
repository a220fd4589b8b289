// Shows the written steps, in the same shades as the chart.
import extra/term_ui as ui
import extra/tui { Run, Style }
import ./chart { Chart }
import ./palette { muted_style, shaded, tangle_badge, tangle_style, warning_badge }
import ./report { Report }

const indent_width = 2

// A line that's nested too deeply to leave this much room shows its depth as a number.
const min_text_width = 16

// The panel scrolls to the `selected` line whenever that changes.
pub fn show(chart: Chart, report: Report, selected: Size?) {
  if report.lines.is_empty() {
    return ui.text("The steps will appear here as you draw.", style: muted_style)
  }

  ui.with_size(
    (columns, _) => ui.scroll_list("steps", report.lines.size, takes_focus: false, at => {
      // The last column is left for the scrollbar.
      rows = rows_of(chart, report, at, selected == at, columns - 1)
      ui.column(() => for row in rows { ui.styled_text(row, wraps: false) })
    })
  )

  if ui.has_changed("selected", "{selected else -1}") and selected is some(at) {
    (first, end) = ui.visible_items("steps")
    if at < first or at + 1 >= end { ui.scroll_to("steps", max(at - (end - first) / 2, 0)) }
  }
}

fn rows_of(
  chart: Chart,
  report: Report,
  at: Size,
  is_selected: Bool,
  columns: Int,
) -> List<List<Run>> {
  number_width = "{report.lines.size}".size
  indent = indent_of(report, at, columns - number_width - 1 - min_text_width)
  room = max(columns - number_width - 1 - tui.row_width(indent), 1)
  shade = report.blocks[at].last().map(block => report.shades[block])
  words = words_of(chart, report, at).map(run => {
    Run { ..run, style: shaded(Style { ..run.style, reverse: is_selected }, shade) }
  })

  is_jumped_to =
    report.tangles.any(tangle => report.lines[tangle.line].step is :go_to(to, _) and to == at)
  var rows = List<List<Run>>()
  for index, wrapped in tui.wrap(words, room) {
    var row = copy wrapped
    tui.trim_row_end(edit row)
    number = if index == 0 { "{at + 1}" } else { "" }
    mark = if index == 0 and is_jumped_to { "▸" } else { " " }
    label = Run {
      text: number.pad_start(number_width) + mark,
      style: if is_jumped_to { tangle_style } else { muted_style },
    }

    padding = Run {
      text: " ".repeat(max(room - tui.row_width(row), 0)),
      style: shaded(Style {}, shade),
    }

    rows.push([label] + indent + row + [padding])
  }

  rows
}

fn indent_of(report: Report, at: Size, room: Int) -> List<Run> {
  depth = report.lines[at].depth
  stripes = report.blocks[at][..depth].map(block => {
    Run { text: "│ ", style: shaded(muted_style, report.shades[block]) }
  })

  if depth * indent_width <= room or depth <= 2 { return stripes }
  stripes[..max(room / indent_width - 2, 0)]
    + [Run { text: "{depth}» ".pad_start(4), style: muted_style }]
}

fn words_of(chart: Chart, report: Report, at: Size) -> List<Run> {
  step = report.lines[at].step
  step.phrases(chart).map(phrase => match phrase {
    :keyword(text) => Run { text, style: Style { bold: true } }
    :label(text) => Run { text }
    :warning(text) => Run {
      text,
      style: if step is :missing(_) { warning_badge } else { tangle_badge },
    }
  })
}
