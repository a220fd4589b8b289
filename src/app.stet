// The editor's state, and what each command does to it. This module knows nothing about keys.
import ./chart { Id, start_id }
import ./document { Document }
import ./drawing { Drawing, OffTheCanvas, Spot }

pub type Command = step(columns: Int, rows: Int) | go_to_start

// `message` answers the last command, if that couldn't be done.
pub type App {
  pub readonly document: Document,
  pub readonly cursor: Spot,
  pub readonly message: Text = "",
}

pub fn App.new(take drawing: Drawing) -> App {
  App { cursor: drawing.spots[start_id], document: Document.new(drawing) }
}

// The box under the cursor.
pub fn App.selected(self) -> Id? { @document.drawing.box_at(@cursor) }

pub fn App.run(edit self, command: Command) {
  @message = ""
  @perform(command) catch OffTheCanvas {} { @message = "That's the edge of the canvas." }
}

fn App.perform(edit self, command: Command) {
  match command {
    :step(columns, rows) => @cursor = @cursor.shifted(columns, rows)
    :go_to_start => @cursor = @document.drawing.spots[start_id]
  }
}
