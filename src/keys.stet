// What each key does.
import extra/tui { Key }
import ./app { App, Command }

// A key with a `hint` is listed at the foot of the screen.
pub data Binding { key: Key, command: Command, hint: Text = "" }

const movement: List<Binding> = [
  Binding { key: :left, command: :step(-1, 0) },
  Binding { key: :right, command: :step(1, 0) },
  Binding { key: :up, command: :step(0, -1) },
  Binding { key: :down, command: :step(0, 1) },
]

const cancel = Binding { key: :escape, command: :cancel, hint: "cancel" }

pub fn bindings(app: App) -> List<Binding> {
  match app.mode {
    :browsing => movement + browsing(app)
    :labeling(_) => [cancel]
  }
}

// A key that doesn't suit the box under the cursor has no hint, but still says why it can't be
// used.
fn browsing(app: App) -> List<Binding> {
  kind = app.selected().map(id => app.shape(id).kind)
  [
    letter('a', :add(:action), "action"),
    letter('d', :add(:diamond), "diamond"),
    letter('e', :add(:end), "end"),
    Binding {
      key: :enter,
      command: :relabel,
      hint: hint_if(kind is some(:action | :diamond), "label"),
    },
    letter('x', :delete, hint_if(kind is some(:action | :diamond | :end), "delete")),
    Binding { key: :delete, command: :delete },
    letter('z', :undo, "undo"),
    letter('Z', :redo, ""),
    Binding { key: :home, command: :go_to_start },
  ]
}

fn letter(char: Char, take command: Command, hint: Str) -> Binding {
  Binding { key: :char(char), command, hint }
}

fn hint_if(is_useful: Bool, hint: Str) -> Str {
  if is_useful { hint } else { "" }
}
