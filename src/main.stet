// flowsteps [FILE]
// flowsteps --steps FILE
//
// Lets a student draw a flowchart, and rewrites it as indented steps.
import cli
import io
import screen_io { ScreenIo }
import terminal
import extra/term_ui as ui
import ./app { App }
import ./chart_file
import ./drawing { Drawing }
import ./printout { printout, warnings }
import ./saver { Saver }
import ./screen { Screen }
import ./view

// Draws a flowchart, and rewrites it as indented steps. With a FILE, the chart is kept there.
data Options {
  file: cli.File?,
  steps: Bool,  // print the steps of the chart in FILE, without opening the editor
} where not steps or file is not none, "--steps needs a FILE"

Options is cli.Cli { file as "FILE" }

// How long the program has to finish after a signal such as SIGTERM.
const time_to_stop = 5s

// A scratch chart has no saver.
type State { screen: Screen, saver: Saver? }

// Takes over the terminal, runs the view until it ends, and then puts the terminal back.
fn run_on_screen(edit state: State) -> ui.Ending {
  // With the mouse off, the steps can be selected and copied.
  ui_options = ui.Options { uses_mouse: false, uses_alt: false }
  (ending, received) = terminal.full_screen(time_to_stop, screen => with ScreenIo = screen.io() {
    ui.run(edit state, ui_options, (edit draft, edit provider) => with ui.View = edit provider {
      if edit draft.saver is some(saver) { saver.autosave(draft.screen.app.document) }
      view.show(edit draft.screen, draft.saver.map(saver => saver.status()) else :off)
    })
  })

  // If a signal stopped the program, it exits by that signal once main has returned.
  if received is some(signal) { Signals.exit_with_signal(signal) }
  ending
}

fn exit_code(ending: ui.Ending) -> u8 {
  match ending {
    :quit => 0
    :interrupted => 130  // The input ended, or a signal came.
  }
}

fn open_editor(path: Path?) -> State {
  named = path else return State { screen: Screen { app: App.new(Drawing.new()) }, saver: none }
  (saver, drawing) = Saver.open(named)
  State { screen: Screen { app: App.new(drawing) }, saver }
}

fn run_editor(path: Path?) -> u8 {
  var state = open_editor(path) catch e {
    return io.report(1, "flowsteps: can't open the chart: {e}")
  }

  var code = (exit_code(run_on_screen(edit state))) catch e {
    io.report(1, "flowsteps: can't use the terminal: {e}")
  }

  // The student's finished work is saved however the screen ended.
  document = state.screen.app.document
  if edit state.saver is some(saver) {
    saver.save_at_end(document) catch e {
      Console.print(chart_file.encode(document.kept.value))
      code = io.report(1, "flowsteps: can't save the chart, so it's printed above: {e}")
    }
  }

  code
}

// Unlike the editor, this doesn't take a missing file for a new chart.
fn print_steps(path: Path) -> u8 {
  claim never uses files except [files.read]
  claim never uses programs
  claim (io.write_stdout called) == (chart_file.decode returned _)
  claim (result == 0) == (io.write_stdout returned _)
  claim if result == 0 {
    any io.read(from, _) returned contents {
      from == path and any chart_file.decode(decoded) returned drawing {
        decoded == contents and io.printed() == printout(drawing.chart).bytes
      }
    }
  }

  // The warnings are those of the same chart, and there are no others.
  claim after chart_file.decode(_) returned drawing {
    result != 0 or print_warnings(lines: warnings(drawing.chart)) called
  }

  claim before io.print_error(line) {
    any chart_file.decode(_) returned drawing { warnings(drawing.chart).has(line) }
  }

  drawing = chart_file.decode(io.read(path)) catch e {
    return io.report(1, "flowsteps: can't open the chart: {e}")
  }

  io.write_stdout(printout(drawing.chart)) catch e {
    if e.reason is :closed { return 141 }  // The reader has had enough, as with `| head`.
    return io.report(1, "flowsteps: can't print the steps: {e}")
  }

  // On a terminal, these come last so that a long printout can't scroll them away.
  print_warnings(warnings(drawing.chart))
  0
}

fn print_warnings(lines: [Text]) {
  claim every line in lines { io.print_error(text: line) called }

  for line in lines { io.print_error(line) }
}

fn main() -> u8 {
  // With --steps, nothing is called that could write a file.
  claim never uses files except [files.read, run_editor]
  claim before run_editor(_) {
    any cli.read<Options> returned asked { not asked.steps }
  }

  options = cli.read<Options>("flowsteps") catch e { return cli.report(e) }
  path = options.file?.path()
  if options.steps and path is some(named) { print_steps(named) } else { run_editor(path) }
}
