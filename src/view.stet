// The whole screen: the chart, its steps beside it, what's wrong with it, and the keys.
import extra/term_ui as ui
import extra/tui { Run }
import ./app { App }
import ./chart { Id }
import ./chart_panel
import ./examples { Example }
import ./help
import ./keys
import ./palette { accent_style, muted_style, tangle_style, warning_style }
import ./picture { Marks }
import ./saver { Saving }
import ./screen { Screen }
import ./steps_panel
import ./wording { arrow_name, summary, what_is_wrong, what_to_do }

// This runs again after every key, so it changes the editor only inside a handler.
pub fn show(edit screen: Screen, saving: Saving) {
  keys.take_ctrl_c(edit screen, saving)
  ui.row(height: :fill, () => {
    if not screen.hides_chart {
      ui.panel(
        if saving is :off { "Chart (not being saved)" } else { "Chart" },
        width: :weighted(5),
        () => {
          chart_panel.show(screen.app.document, marks_of(screen.app), edit screen.origin)
        },
      )
    }

    ui.panel("Steps", width: :weighted(3), () => show_steps(screen.app))
  })

  show_notes(screen.app)
  if saving is :failed(reason) { ui.label("Not saved: {reason}", style: tangle_style) }
  show_prompt(edit screen.app, edit screen.draft)
  keys.take_others(edit screen, saving)

  // The keys on offer change with the cursor, and a fixed height keeps the panels from jumping.
  ui.column(height: :fixed(2), () => ui.key_help())
  if screen.shows_help and help.show() { screen.shows_help = false }
  if screen.is_leaving { ask_before_leaving(edit screen) }
}

fn ask_before_leaving(edit screen: Screen) {
  ui.dialog("leave", "Quit?", () => {
    ui.text(
      "This chart will be lost. To keep a chart, give a file's name when you start flowsteps."
    )
    if ui.is_pressed(:char('y'), help: "quit") { ui.quit() }
    if ui.is_pressed(:char('n'), help: "keep drawing") or ui.is_pressed(:escape) {
      screen.is_leaving = false
    }

    ui.key_help()
  })
}

fn marks_of(app: App) -> Marks {
  Marks {
    cursor: app.cursor,
    to_copy: app.advice()?.offer?.box,
    source: if app.mode is :linking(arrow) { arrow.from } else { none },
  }
}

fn show_notes(app: App) {
  // Whatever is said is about the chart that's on the screen, even in the middle of an edit.
  spec shown = app.document.drawing.chart
  claim before what_is_wrong(note, chart, of) {
    chart == shown and of.is_about(shown) and of.notes().has(note)
  }

  claim before what_to_do(focus) { focus.chart.value == shown }

  report = app.document.report.value
  count = report.note_count()
  place = if count > 1 and app.note_position() is some(position) {
    " (note {position + 1} of {count})"
  } else {
    ""
  }

  ui.panel(summary(report) + place, height: :fixed(5), padding: (1, 0), () => {
    note = app.note() else return ui.text(welcome(app), style: muted_style)
    style = if note is :tangle(_) { tangle_style } else { warning_style }
    ui.styled_text([Run { text: what_is_wrong(note, app.document.drawing.chart, report), style }])
    if app.advice() is some(focus) { ui.text(what_to_do(focus)) }
  })
}

fn welcome(app: App) -> Text {
  if app.mode is not :browsing { return "" }
  if app.document.drawing.spots.size > 1 {
    return "Every box can be reached, and every arrow fits a loop or a choice."
  }

  examples = Example.all.map(example => "{example.key} for {example.title}").join(", ")
  "Press a to add an action after Start, or d to add a yes-or-no diamond.\nOr open an example: {examples}."
}

fn show_prompt(edit app: App, edit draft: Text) {
  if not app.message.is_empty() { return ui.label(app.message, style: warning_style) }
  match app.mode {
    :browsing => ui.label("")
    :labeling(id) => label_input(edit app, id, edit draft)
    :linking(arrow) => ui.label(
      "Move to the box that {arrow_name(app.document.drawing.chart, arrow)} leads to.",
      style: accent_style,
    )
    :moving(_) =>
      ui.label("Carry the box with the arrow keys. The steps won't change.", style: accent_style)
  }
}

fn label_input(edit app: App, id: Id, edit draft: Text) {
  ui.row(gap: 1, () => {
    ui.label(if app.shape(id).kind is :diamond { "Yes-or-no question:" } else { "What to do:" })
    is_done = ui.text_input("label", edit draft, placeholder: "type, and then press Enter")
    if ui.has_changed("draft", draft) { app.run(:type_label(draft)) }
    if is_done { app.run(:confirm) }
  })
}

fn show_steps(app: App) {
  steps_panel.show(app.document.drawing.chart, app.document.report.value, app.selected())
}
