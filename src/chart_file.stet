// Keeps a drawing in a JSON file.
import io
import json { Json }
import ./chart { Chart, Id, Kind, Shape }
import ./drawing { Coordinate, Drawing, Spot }

// An arrow is the position of its target in `boxes`.
data SavedChart { boxes: List<SavedBox> }

data SavedBox {
  kind: Kind,
  label: Text = "",
  column: Coordinate,
  row: Coordinate,
  next: Id? = none,
  yes: Id? = none,
  no: Id? = none,
}

SavedChart is Json { is_saved = true }
SavedBox is Json

pub table Problem | message: LogLine {
  bad_boxes       | "Start has to be first and alone, and every arrow has to lead to another box"
  overlap         | "two boxes are on the same spot"
  changed         | "another program has changed the file"
}

Problem is Shown {
  fn text(self) -> LogLine { @message }
}

// `saved` is the drawing that this program last read or wrote. `known` has the bytes of that, and
// anything that it has tried to write since, which may have arrived despite an error.
pub type ChartFile {
  path: Path,
  pub readonly saved: Frozen<Drawing>,
  known: List<List<u8>>,

  // A write has begun and not succeeded, so the file may no longer hold `saved`.
  is_in_doubt: Bool = false,
}

// A file that's missing holds a new drawing, and is created at the first change.
pub fn ChartFile.open(take path: Path) -> ChartFile {
  contents = io.read(path) catch io.Error { reason: :missing, .. } {
    return ChartFile { path, saved: Frozen.of(Drawing.new()), known: [] }
  }

  ChartFile { path, saved: Frozen.of(decode(contents)), known: [contents] }
}

// Returns whether the file was missing when it was opened, has never been saved, and still is
// missing.
pub fn ChartFile.is_unmade(self) -> Bool { @known.is_empty() and not io.exists(@path) }

// If this succeeds, the file has just been seen to hold the drawing, or been given it. It fails
// instead of overwriting what someone else has saved.
pub fn ChartFile.save(edit self, drawing: Frozen<Drawing>) {
  contents = encode(drawing.value).into_bytes()
  _ = @known.push_unique(contents)

  // Looking first spares a file that can't be written, or that was laid out by hand.
  if not @is_in_doubt and @holds(drawing.value) {
    @saved = drawing
    return
  }

  io.update(@path, found => {
    if found is some(bytes) and not @known.any(known => known == bytes) { fail Problem.changed }
    @is_in_doubt = true
    contents
  })

  (@saved, @known, @is_in_doubt) = (drawing, [contents], false)
}

// Whatever can't be read as a chart is left for the update to report. A pipe isn't read, since that
// could wait for ever.
fn ChartFile.holds(self, drawing: Drawing) -> Bool {
  (io.stat(@path)?.kind == :file and decode(io.read(@path)) == drawing) catch _ { false }
}

// Writes a box to a line.
pub fn encode(drawing: Drawing) -> Text {
  lines = List.filled_by(drawing.spots.size, id => {
    Shape { kind, label, next, yes, no } = drawing.chart.shapes[id]
    Spot { column, row } = drawing.spots[id]
    json.encode(SavedBox { kind, label, column, row, next, yes, no })
  })

  "\{\"boxes\": [\n  {lines.join(",\n  ")}\n]}\n"
}

pub fn decode(contents: [u8]) -> Drawing {
  boxes = json.decode_saved<SavedChart>(contents).boxes
  shapes = boxes.map(box => Shape {
    kind: box.kind,
    label: box.label,
    next: box.next,
    yes: box.yes,
    no: box.no,
  })

  chart = Chart.of(shapes) else fail Problem.bad_boxes
  Drawing.of(chart, boxes.map(box => Spot { column: box.column, row: box.row }))
    else fail Problem.overlap
}
