// The whole screen: the chart, its steps beside it, and the keys.
import extra/term_ui as ui
import ./app { App }
import ./chart_panel
import ./keys { bindings }
import ./layout { Point }
import ./picture { Marks }
import ./steps_panel

// The editor, and how it's being looked at.
pub data Screen { app: App, origin: Point? = none, hides_chart: Bool = false }

// This runs again after every key, so it changes the editor only inside a handler.
pub fn show(edit screen: Screen) {
  ui.row(height: :fill, () => {
    if not screen.hides_chart {
      ui.panel("Chart", width: :weighted(3), () => {
        chart_panel.show(
          screen.app.document,
          Marks { cursor: screen.app.cursor },
          edit screen.origin,
        )
      })
    }

    ui.panel("Steps", width: :weighted(2), () => show_steps(screen.app))
  })

  for binding in bindings(screen.app) {
    if ui.is_pressed(binding.key, help: binding.hint) { screen.app.run(binding.command) }
  }

  if ui.is_pressed(:tab) { screen.hides_chart = not screen.hides_chart }
  if ui.is_pressed(:char('q'), help: "quit") { ui.quit() }
  ui.key_help()
}

fn show_steps(app: App) {
  report = app.document.report.value
  line = if app.selected() is some(id) { report.line_of.get(id) } else { none }
  steps_panel.show(app.document.drawing.chart, report, line)
}
