// The drawing that's being edited, with its history and with all that's worked out from it.
import ./chart { Id }
import ./drawing { Drawing, Spot }
import ./layout { Layout }
import ./report { Report }

// An edit is first shown, perhaps many times as a label is typed, and then kept or discarded.
// `kept` is the drawing as it was before that.
pub type Document {
  pub readonly drawing: Frozen<Drawing>,
  pub readonly report: Frozen<Report>,
  pub readonly layout: Frozen<Layout>,
  pub readonly kept: Frozen<Drawing>,
  past: List<Frozen<Drawing>> = [],
  future: List<Frozen<Drawing>> = [],
}
  // The report is never out of date, and it depends on nothing but the chart.
  claim @report.value.is_about(@drawing.chart)

  // Nor is the layout.
  claim identical(@layout.value, Layout.of(@drawing.value))

pub fn Document.new(take first: Drawing) -> Document {
  drawing = Frozen.of(first)
  Document {
    drawing,
    report: Frozen.of(Report.of(drawing.chart)),
    layout: Frozen.of(Layout.of(drawing.value)),
    kept: drawing,
  }
}

pub fn Document.show(edit self, take drawing: Drawing) {
  claim @drawing.value == old drawing

  @show_shared(Frozen.of(drawing))
}

fn Document.show_shared(edit self, take drawing: Frozen<Drawing>) {
  claim if drawing.chart == old @drawing.chart { identical(@report, old @report) }

  if drawing.chart != @drawing.chart { @report = Frozen.of(Report.of(drawing.chart)) }
  @layout = Frozen.of(Layout.of(drawing.value))
  @drawing = drawing
}

pub fn Document.show_moved(edit self, id: Id, to: Spot) {
  claim identical(@report, old @report)

  var moved = copy @drawing.value

  // allow(slow-guard): it looks at each spot once for each key, which the layout does too
  moved.move_box(id, to)
  @show(moved)
}

// Makes what's shown one step of the history.
pub fn Document.keep(edit self) {
  if @drawing == @kept { return }
  @past.push(@kept)
  @future.clear()
  @kept = @drawing
}

pub fn Document.discard(edit self) { @show_shared(@kept) }

// Returns whether no edit has been kept, not even one that was then undone.
pub fn Document.is_untouched(self) -> Bool { @past.is_empty() and @future.is_empty() }

// These return false if there's no step to take.
pub fn Document.undo(edit self) -> Bool {
  earlier = @past.pop() else return false
  @future.push(replace(edit @kept, earlier))
  @discard()
  true
}

pub fn Document.redo(edit self) -> Bool {
  later = @future.pop() else return false
  @past.push(replace(edit @kept, later))
  @discard()
  true
}
