// The JSON in a chart's file. src/saver.stet decides when that's written.
import json { Json }
import ./chart { Chart, Id, Kind, Shape }
import ./drawing { Coordinate, Drawing, Spot }

// An arrow is the position of its target in `boxes`.
data SavedChart { boxes: List<SavedBox> }

data SavedBox {
  kind: Kind,
  label: Text = "",
  column: Coordinate,
  row: Coordinate,
  next: Id? = none,
  yes: Id? = none,
  no: Id? = none,
}

SavedChart is Json { is_saved = true }
SavedBox is Json

pub table Problem | message: LogLine {
  bad_boxes       | "Start has to be first and alone, and every arrow has to lead to another box"
  overlap         | "two boxes are on the same spot"
}

Problem is Shown {
  fn text(self) -> LogLine { @message }
}

// Writes a box to a line.
pub fn encode(drawing: Drawing) -> Text {
  lines = List.filled_by(drawing.spots.size, id => {
    Shape { kind, label, next, yes, no } = drawing.chart.shapes[id]
    Spot { column, row } = drawing.spots[id]
    json.encode(SavedBox { kind, label, column, row, next, yes, no })
  })

  "\{\"boxes\": [\n  {lines.join(",\n  ")}\n]}\n"
}

pub fn decode(contents: [u8]) -> Drawing {
  boxes = json.decode_saved<SavedChart>(contents).boxes
  shapes = boxes.map(box => Shape {
    kind: box.kind,
    label: box.label,
    next: box.next,
    yes: box.yes,
    no: box.no,
  })

  chart = Chart.of(shapes) else fail Problem.bad_boxes
  Drawing.of(chart, boxes.map(box => Spot { column: box.column, row: box.row }))
    else fail Problem.overlap
}
