// Shows the written steps, in the same shades as the chart.
import extra/term_ui as ui
import extra/tui { Run, Style }
import ./chart { Chart, Id }
import ./labels
import ./palette { muted_style, shaded, tangle_badge, tangle_style, warning_badge }
import ./report { Report }
import ./sense { reads_as }
import ./steps { Phrase, spelled }

const indent_width = 2

// A line that's nested too deeply to leave this much room shows its depth as a number.
const min_text_width = 16

// The panel scrolls to keep the line of `box`, which is under the cursor, in sight.
pub fn show(chart: Chart, report: Report, box: Id?) {
  if report.lines.is_empty() {
    return ui.text("The steps will appear here as you draw.", style: muted_style)
  }

  selected = if box is some(id) { report.line_of.get(id) } else { none }
  ui.with_size((columns, height) => {
    // The last column is left for the scrollbar.
    width = columns - 1
    ui.scroll_list("steps", report.lines.size, takes_focus: false, at => {
      rows = rows_of(chart, report, at, selected == at, width)
      ui.column(() => for row in rows { ui.styled_text(row, wraps: false) })
    })

    follow(box, selected, width, height, at => rows_of(chart, report, at, false, width).size)
  })
}

// Scrolls a line to the middle, unless all of it is in sight. It does so only if the box, its line
// or the panel has changed, so that the student can page away. Lines wrap, so this counts rows.
fn follow(box: Id?, selected: Size?, width: Int, height: Int, row_count: fn(Size) -> Int) {
  shown = selected.map(at => "{at} {row_count(at)} {width} {height}") else ""
  is_new_line = ui.has_changed("selected", shown)
  is_new_box = ui.has_changed("box", box.map(id => "{id}") else "")
  if not (is_new_line or is_new_box) { return }
  at = selected else return

  // The first line that's showing may be partly hidden.
  (first, _) = ui.visible_items("steps")
  spare = height - row_count(at)
  if highest_line(at, spare, row_count) <= first < at { return }

  // The student may be partway through reading a joined question that's too tall to fit.
  if not is_new_line and spare < 0 and first == at { return }
  ui.scroll_to("steps", highest_line(at, spare / 2, row_count))
}

// Returns the first of the lines before `at` that fit in so many rows, or `at` if none does.
fn highest_line(at: Size, rows: Int, row_count: fn(Size) -> Int) -> Size {
  var line = at, left = rows
  while line > 0 and row_count(line - 1) <= left {
    line -= 1
    left -= row_count(line)
  }

  line
}

fn rows_of(
  chart: Chart,
  report: Report,
  at: Size,
  is_selected: Bool,
  columns: Int,
) -> List<List<Run>> {
  // The step's words are wrapped into rows, of which only the first has its number.
  claim before labels.wrap(runs, _, _) { reads_as(text_of(runs), report.lines[at].step, chart) }
  claim every index, row in result {
    row.size > 0
      and number_in(row[0].text.bytes) == if index == 0 { signed_decimal(at + 1) } else { [] }
  }

  // Every row has the step's own indent, straight after its number.
  claim any indent_of(of, line, _) returned stripes {
    identical(of, report)
      and line == at
      and every row in result { row.size > 0 and stripes.is_prefix_of(row[1..]) }
  }

  number_width = "{report.lines.size}".size
  indent = indent_of(report, at, columns - number_width - 1 - min_text_width)
  room = max(columns - number_width - 1 - tui.row_width(indent), 1)
  shade = report.blocks[at].last().map(block => report.shades[block])
  words = words_of(chart, report, at).map(run => {
    Run { ..run, style: shaded(Style { ..run.style, reverse: is_selected }, shade) }
  })

  is_jumped_to =
    report.tangles.any(tangle => report.lines[tangle.line].step is :go_to(to, _) and to == at)
  var rows = List<List<Run>>()
  for index, row in labels.wrap(words, room) {
    number = if index == 0 { "{at + 1}" } else { "" }
    mark = if index == 0 and is_jumped_to { "▸" } else { " " }
    label = Run {
      text: number.pad_start(number_width) + mark,
      style: if is_jumped_to { tangle_style } else { muted_style },
    }

    padding = Run {
      text: " ".repeat(max(room - tui.row_width(row), 0)),
      style: shaded(Style {}, shade),
    }

    rows.push([label] + indent + row + [padding])
  }

  rows
}

spec fn text_of(runs: [Run]) -> [u8] { runs.flat_map(run => run.text.bytes) }

spec fn number_in(text: [u8]) -> [u8] { text.filter(byte => byte.is_digit()) }

fn indent_of(report: Report, at: Size, room: Int) -> List<Run> {
  // It has a stripe for each level, or else ends by giving their number.
  spec levels = report.lines[at].depth
  claim (result.size == levels and result.all(run => run.text == "│ "))
    or (result.last() is some(last) and last.text == "{levels}» ".pad_start(4))

  depth = report.lines[at].depth
  stripes = report.blocks[at][..depth].map(block => {
    Run { text: "│ ", style: shaded(muted_style, report.shades[block]) }
  })

  if depth * indent_width <= room or depth <= 2 { return stripes }
  stripes[..max(room / indent_width - 2, 0)]
    + [Run { text: "{depth}» ".pad_start(4), style: muted_style }]
}

fn words_of(chart: Chart, report: Report, at: Size) -> List<Run> {
  claim reads_as(text_of(result), report.lines[at].step, chart)

  step = report.lines[at].step
  phrases = step.phrases(chart)
  runs = phrases.map(phrase => match phrase {
    :keyword(text) => Run { text, style: Style { bold: true } }
    :label(text) => Run { text }
    :warning(text) => Run {
      text,
      style: if step is :missing(_) { warning_badge } else { tangle_badge },
    }
  })

  proof same_text(runs, phrases)
  runs
}

proof fn same_text(runs: [Run], phrases: [Phrase]) {
  require runs.size == phrases.size, every at, run in runs { run.text == phrases[at].text() }
  claim text_of(runs) == spelled(phrases)

  if runs.size > 0 { same_text(runs[..runs.size - 1], phrases[..runs.size - 1]) }
}
