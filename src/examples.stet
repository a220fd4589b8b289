// Charts for a student to start from.
import ./chart_file
import ./drawing { Drawing }

pub table Example | key: Char | title: Str {
  tea             | '1'       | "making tea"
  guessing        | '2'       | "a guessing game"
  dishes          | '3'       | "a tangle"
}

const tea_file: [u8] = embed "../examples/tea.json"
const guessing_file: [u8] = embed "../examples/guessing.json"
const dishes_file: [u8] = embed "../examples/dishes.json"

pub fn Example.drawing(self) -> Drawing {
  contents = match self {
    :tea => tea_file
    :guessing => guessing_file
    :dishes => dishes_file
  }

  chart_file.decode(contents) catch _ { panic("an example is a sound chart") }
}

// An example may only replace a drawing that has none of the student's own work in it.
pub fn is_replaceable(drawing: Drawing) -> Bool {
  drawing.spots.size == 1 or Example.all.any(example => example.drawing() == drawing)
}
