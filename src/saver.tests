// These call a Saver directly. src/saving.tests runs the whole program.
import tasks
import ./main { saved_labels }

with main

// Returns whether it was saved.
fn add_and_save(take saver: Saver, label: Str) -> Bool {
  var drawing = Drawing.new(), mine = saver
  drawing.relabel(drawing.add(:action, drawing.spots[0].shifted(0, 1)), label)
  mine.save(Frozen.of(drawing)) catch _ { return false }
  true
}

test "of two programs that save one file at once, one is refused" {
  run_as_written()
  saver = Saver.open("chart.json").0
  labels = ["one", "two"]
  are_saved = tasks.map(labels, label => add_and_save(saver, label))
  expect are_saved.count(is_saved => is_saved) == 1
  expect saved_labels() == [labels[if are_saved[0] { 0 } else { 1 }]]
}

test "a save that's tried again after a failing disk isn't taken for someone else's" {
  var saver = Saver.open("chart.json").0, drawing = Drawing.new()
  id = drawing.add(:action, drawing.spots[0].shifted(0, 1))
  simulate(
    () => for label in ["one", "two"] {
      drawing.relabel(id, label)
      saver.save(Frozen.of(drawing)) catch io.Error(_) {}
    }
  )

  drawing.relabel(id, "three")
  saver.save(Frozen.of(drawing))
  expect saved_labels() == ["three"]
}

test "whenever a save succeeds, the file holds that drawing, whatever failed before" {
  var saver = Saver.open("chart.json").0, drawing = Drawing.new()
  id = drawing.add(:action, drawing.spots[0].shifted(0, 1))
  labels = List.filled_by(4, _ => each("one", "two"))
  simulate(
    () => for label in labels {
      drawing.relabel(id, label)
      saver.save(Frozen.of(drawing)) catch io.Error(_) { continue }
      expect Fs.files["chart.json"] == encode(drawing)
    }
  )
}
