// The list of keys, and what the marks on the chart mean.
import extra/term_ui as ui
import extra/tui { Run, Style }
import ./palette { shaded, tangle_style }

const keys: List<(Str, Str)> = [
  ("arrows", "move the cursor; Home goes back to Start"),
  ("a  d  e", "add an action, a diamond or an End, here or after this box"),
  ("c", "draw this box's arrow: move to its target, and press Enter"),
  ("y  n", "draw a diamond's yes or no arrow in the same way"),
  ("", "(while drawing an arrow, x erases it)"),
  ("Enter", "change this box's label"),
  ("m  x", "move this box, or delete it"),
  ("t", "go to the next tangle, missing exit or unreachable box"),
  ("u", "untie a tangle by copying the box marked “copy?”"),
  ("z  Z", "undo, or redo"),
  ("Tab", "show only the steps; Page Up and Page Down scroll them"),
  ("1  2  3", "open an example, if the chart is empty"),
  ("q", "quit"),
]

// Returns true when it's closed.
pub fn show() -> Bool {
  var is_closed = false
  ui.dialog("help", "Keys", width: :fixed(74), () => {
    for (key, effect) in keys {
      ui.styled_text([
        Run { text: key.pad_end(9), style: Style { bold: true } },
        Run { text: effect },
      ])
    }

    ui.separator()
    ui.styled_text([
      Run { text: " loop ", style: shaded(Style {}, :of_loop(0)) },
      Run { text: " yes branch ", style: shaded(Style {}, :of_branch(true, false)) },
      Run { text: " no branch ", style: shaded(Style {}, :of_branch(false, false)) },
      Run { text: "  ━━ tangle", style: tangle_style },
    ])

    ui.text("The number on a box is its line in the steps.")
    ui.text("A question with “and” or “or” is read from left to right, skipping")
    ui.text("any part that can no longer change the outcome.")
    is_closed = ui.is_pressed(:escape, help: "close")
      or ui.is_pressed(:char('?'))
      or ui.is_pressed(:char('q'))
    ui.key_help()
  })

  is_closed
}
