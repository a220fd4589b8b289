// What each key does in the editor. A dialog has the keys that close it, and the library's widgets
// have those that edit a label and that scroll the steps.
import extra/term_ui as ui
import extra/tui { Key }
import ./app { App, Command }
import ./examples { Example }
import ./saver { Saving }
import ./screen { Screen }

// A key with a `hint` is listed at the foot of the screen.
data Binding { key: Key, command: Command, hint: Text = "" }

const movement: List<Binding> = [
  Binding { key: :left, command: :step(-1, 0) },
  Binding { key: :right, command: :step(1, 0) },
  Binding { key: :up, command: :step(0, -1) },
  Binding { key: :down, command: :step(0, 1) },
]

const new_boxes: List<Binding> = [
  letter('a', :add(:action), "action"),
  letter('d', :add(:diamond), "diamond"),
  letter('e', :add(:end), "end"),
]

const cancel = Binding { key: :escape, command: :cancel, hint: "cancel" }

// The library quits at any Ctrl-C that isn't taken, so call this ahead of every dialog and input.
pub fn take_ctrl_c(edit screen: Screen, saving: Saving) {
  ui.intercept_keys(event => {
    is_ctrl_c = event is :key(:char('c'), :ctrl)
    if is_ctrl_c { screen.back_out(saving) }
    is_ctrl_c
  })
}

// The hints are listed in the order that their keys are asked about.
pub fn take_others(edit screen: Screen, saving: Saving) {
  if screen.app.mode is :browsing and ui.is_pressed(:char('?'), help: "help") {
    screen.shows_help = true
  }

  for binding in bindings(screen.app) {
    if ui.is_pressed(binding.key, help: binding.hint) { screen.run(binding.command) }
  }

  if ui.is_pressed(:tab) { screen.hides_chart = not screen.hides_chart }
  if screen.app.mode is :browsing and ui.is_pressed(:char('q'), help: "quit") {
    screen.leave(saving)
  }
}

// The keys that act on the chart.
fn bindings(app: App) -> List<Binding> {
  // `t` and `u` are there whenever no edit is under way, and never while the notes stand still.
  claim if app.mode is :browsing {
    result.any(binding => binding.key == :char('t') and binding.command is :next_note)
      and result.any(binding => binding.key == :char('u') and binding.command is :untie)
  } else {
    result.all(binding => binding.command is not :next_note | :untie)
  }

  match app.mode {
    :browsing => movement + new_boxes + browsing(app)
    :labeling(_) => [cancel]
    :linking(_) => movement + new_boxes + [
      Binding { key: :enter, command: :confirm, hint: "join" },
      letter('x', :erase_arrow, "erase the arrow"),
      cancel,
    ]
    :moving(_) => movement + [
      Binding { key: :enter, command: :confirm, hint: "drop" },
      letter('m', :confirm, ""),
      cancel,
    ]
  }
}

// A key that doesn't suit the box under the cursor has no hint, but still says why it can't be
// used.
fn browsing(app: App) -> List<Binding> {
  kind = app.selected().map(id => app.shape(id).kind)
  [
    letter('c', :link(:next), hint_if(kind is some(:start | :action), "connect")),
    letter('y', :link(:yes), hint_if(kind == :diamond, "yes")),
    letter('n', :link(:no), hint_if(kind == :diamond, "no")),
    letter('m', :pick_up, hint_if(kind is not none, "move")),
    Binding {
      key: :enter,
      command: :relabel,
      hint: hint_if(kind is some(:action | :diamond), "label"),
    },
    letter('x', :delete, hint_if(kind is some(:action | :diamond | :end), "delete")),
    Binding { key: :delete, command: :delete },
    letter('t', :next_note, hint_if(app.document.report.note_count() > 0, "next note")),
    letter('u', :untie, hint_if(app.advice()?.offer is not none, "untie")),
    letter('z', :undo, "undo"),
    letter('Z', :redo, ""),
    Binding { key: :home, command: :go_to_start },
  ] + Example.all.map(example => letter(example.key, :open(example), ""))
}

fn letter(char: Char, take command: Command, hint: Str) -> Binding {
  Binding { key: :char(char), command, hint }
}

fn hint_if(is_useful: Bool, hint: Str) -> Str {
  if is_useful { hint } else { "" }
}
