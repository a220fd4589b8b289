// The state of the whole screen, and the changes that a key can make to it.
import extra/term_ui as ui
import ./app { App, Command }
import ./examples { is_replaceable }
import ./layout { Point }
import ./saver { Saving }

// The editor, and how it's being looked at. `draft` is a label as it's typed, with any spaces at
// its ends.
pub data Screen {
  app: App,
  origin: Point? = none,
  hides_chart: Bool = false,
  draft: Text = "",
  is_leaving: Bool = false,
  shows_help: Bool = false,
}

pub fn Screen.run(edit self, command: Command) {
  @app.run(command)
  if @app.mode is :labeling(id) { @draft = @app.shape(id).label }
}

// Asks first if a chart would be lost.
pub fn Screen.leave(edit self, saving: Saving) {
  if saving is :off and not is_replaceable(@app.document.kept.value) {
    @is_leaving = true
  } else {
    ui.quit()
  }
}

// Closes the help, cancels an edit, or else leaves. It never answers the question about leaving.
pub fn Screen.back_out(edit self, saving: Saving) {
  if @is_leaving { return }
  if @shows_help {
    @shows_help = false
  } else if @app.mode is not :browsing {
    @run(:cancel)
  } else {
    @leave(saving)
  }
}
