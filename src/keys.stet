// What each key does.
import extra/tui { Key }
import ./app { App, Command }

// A key with a `hint` is listed at the foot of the screen.
pub data Binding { key: Key, command: Command, hint: Text = "" }

const movement: List<Binding> = [
  Binding { key: :left, command: :step(-1, 0) },
  Binding { key: :right, command: :step(1, 0) },
  Binding { key: :up, command: :step(0, -1) },
  Binding { key: :down, command: :step(0, 1) },
]

pub fn bindings(_app: App) -> List<Binding> {
  movement + [Binding { key: :home, command: :go_to_start }]
}
