// Runs the view with no terminal, for tests that press keys and look at the screen.
import extra/term_ui as ui
import extra/tui
import ./app { App }
import ./drawing { Drawing }
import ./saver { Saving }
import ./screen { Screen }
import ./view { show }

pub const up = "\x1b[A"
pub const down = "\x1b[B"
pub const right = "\x1b[C"
pub const left = "\x1b[D"
pub const home = "\x1b[H"
pub const ctrl_c = "\x03"

pub data Student { screen: Screen, session: ui.Session, saving: Saving = :off }

pub fn Student.new(take drawing: Drawing = Drawing.new(), size: (Int, Int) = (100, 36)) -> Student {
  Student { screen: Screen { app: App.new(drawing) }, session: ui.Session.new(size) }
}

pub fn Student.frame_after(edit self, keys: Str) -> tui.Frame {
  @session.send_keys(keys, uses_alt: false)
  @session.render((edit provider) => with ui.View = edit provider { show(edit @screen, @saving) })
}

// Returns the text on the screen after these keys are typed.
pub fn Student.press(edit self, keys: Str) -> Text { @frame_after(keys).text() }

pub fn Student.drawing(self) -> Drawing { @screen.app.document.drawing.value }

// Returns the rows inside the steps' panel, whether or not the chart is beside it.
pub fn step_rows(screen: Str) -> List<Text> {
  rows = screen.cut_text("\n╰").0.lines()
  border = rows[0].char_list().find_last_where(char => char == '╭') else panic("there's no panel")
  rows[1..].map(row => {
    // The chart's panel may have letters of any width.
    var rest = row
    while tui.display_width(row[..row.size - rest.size]) <= border {
      rest = rest.cut_text("│").1 else panic("the panel has no border")
    }

    Text(rest.trim_suffix("│"))
  })
}

// Returns the steps as they're shown with the whole screen to themselves.
pub fn Student.steps(edit self) -> Text {
  rows = step_rows(@press("\t"))
  _ = @press("\t")
  rows.map(row => row.trim()).join("\n").trim()
}

// Returns the three rows of the notes' panel, which is the last one on the screen.
pub fn note_on(screen: Str) -> List<Text> {
  rows = screen.lines()
  top = rows.find_last_where(row => row.starts_with("╭")) else panic("there's no panel")
  rows[top + 1..top + 4].map(row => Text(row.trim_prefix("│").trim_suffix("│").trim()))
}

// Returns every note that a student would be shown on opening this drawing afresh, in order.
pub fn true_notes(drawing: Drawing) -> List<List<Text>> {
  var student = Student.new(drawing, (160, 16))
  count = student.screen.app.document.report.notes().size
  List.filled_by(count, _ => note_on(student.press("t")))
}
