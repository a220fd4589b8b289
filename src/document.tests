import ./sketches { at, drawn, in_a_column }

fn one_box() -> Drawing { in_a_column("A") }

test "several moves that are kept together are undone and redone together" {
  var document = Document.new(one_box())
  document.show_moved(1, at(1, 1))
  document.show_moved(1, at(2, 1))
  document.keep()
  expect document.undo() and document.drawing.value == one_box() and not document.undo()
  expect document.redo() and document.drawing.spots[1] == at(2, 1) and not document.redo()
}

test "an edit that's discarded, or that changes nothing, leaves the history alone" {
  var document = Document.new(Drawing.new())
  document.show(one_box())
  document.keep()
  expect document.undo() and document.report.lines == []

  document.show(drawn("B", [at(0, 0), at(5, 5)]))
  document.discard()
  document.keep()
  expect document.redo() and document.drawing.value == one_box() and document.report.lines.size == 1
}

test "a new edit forgets what was undone" {
  var document = Document.new(one_box())
  for column in [1, 2] {
    _ = document.undo()
    document.show_moved(1, at(column, 1))
    document.keep()
  }

  expect not document.redo()
}
