import tasks
import ./main { saved_labels }
import ./sketches { Scribble, scattered, scribbled }

with main

// Returns whether it was saved.
fn add_and_save(take file: ChartFile, label: Str) -> Bool {
  var drawing = Drawing.new(), mine = file
  drawing.relabel(drawing.add(:action, drawing.spots[0].shifted(0, 1)), label)
  mine.save(Frozen.of(drawing)) catch _ { return false }
  true
}

test "a drawing reads back as it was written" (scribbles: List<Scribble>, seed: u64, label: Text) {
  var drawing = scattered(scribbled(scribbles), seed)
  drawing.relabel(scribbles.size, label)
  expect decode(encode(drawing)) == drawing
}

test "a file that isn't a sound chart is refused" {
  start = `{"kind":"start","column":0,"row":0}`
  expect decode(`{"boxes":[]}`) fails Problem.bad_boxes
  expect decode(`{"boxes":[{"kind":"start","column":0,"row":0,"next":7}]}`) fails Problem.bad_boxes
  expect decode(`{"boxes":[` + start + `,{"kind":"end","column":0,"row":0}]}`) fails Problem.overlap
  expect decode(`{"boxes":[{"kind":"start","column":9000000000,"row":0}]}`) fails json.Error { .. }
  expect decode("shopping list") fails json.Error { .. }
}

test "of two programs that save one file at once, one is refused" {
  run_as_written()
  file = ChartFile.open("chart.json")
  labels = ["one", "two"]
  are_saved = tasks.map(labels, label => add_and_save(file, label))
  expect are_saved.count(is_saved => is_saved) == 1
  expect saved_labels() == [labels[if are_saved[0] { 0 } else { 1 }]]
}

test "a save that's tried again after a failing disk isn't taken for someone else's" {
  var file = ChartFile.open("chart.json"), drawing = Drawing.new()
  id = drawing.add(:action, drawing.spots[0].shifted(0, 1))
  simulate(
    () => for label in ["one", "two"] {
      drawing.relabel(id, label)
      file.save(Frozen.of(drawing)) catch io.Error(_) {}
    }
  )

  drawing.relabel(id, "three")
  file.save(Frozen.of(drawing))
  expect saved_labels() == ["three"]
}

test "whenever a save succeeds, the file holds that drawing, whatever failed before" {
  var file = ChartFile.open("chart.json"), drawing = Drawing.new()
  id = drawing.add(:action, drawing.spots[0].shifted(0, 1))
  labels = List.filled_by(4, _ => each("one", "two"))
  simulate(
    () => for label in labels {
      drawing.relabel(id, label)
      file.save(Frozen.of(drawing)) catch io.Error(_) { continue }
      expect Fs.files["chart.json"] == encode(drawing)
    }
  )
}
