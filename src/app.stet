// The editor's state, and what each command does to it. This module knows nothing about keys.
import ./chart { Arrow, Exit, Id, Kind, Shape, is_connected, keeps_others, start_id }
import ./document { Document }
import ./drawing { Drawing, OffTheCanvas, Spot, is_untied }
import ./examples { Example, is_replaceable }
import ./focus { Focus, focus_on, refocus }
import ./report { Note }

pub type Command =
  | step(columns: Int, rows: Int)
  | go_to_start
  | add(Kind)
  | relabel
  | type_label(Text)
  | link(Exit)
  | erase_arrow
  | pick_up
  | delete
  | next_note
  | untie
  | open(Example)
  | undo
  | redo
  | confirm
  | cancel

// Every mode but `browsing` is in the middle of an edit, which ends by `confirm` or `cancel`.
pub type Mode = browsing | labeling(Id) | linking(Arrow) | moving(Id)

pub type App {
  pub readonly document: Document,
  pub readonly cursor: Spot,
  pub readonly mode: Mode = :browsing,

  // The note that's spelled out. It stands still in the middle of an edit, which may make it false,
  // so it's only given out by `note`, `note_position` and `advice`.
  focus: Focus? = none,

  // Says why the last command couldn't be done.
  pub readonly message: Text = "",

  // Where the cursor goes back to if the edit is canceled.
  cursor_before: Spot,
}
  claim every pub method { @mode is not :browsing or @is_settled() }

data Refusal { reason: Text }

pub fn App.new(take drawing: Drawing) -> App {
  claim result.is_settled()

  cursor = drawing.spots[start_id]
  var app = App { document: Document.new(drawing), cursor, cursor_before: cursor }
  app.settle()
  app
}

// Says that no edit is under way, and that a note on this very chart is showing, if it has any.
spec fn App.is_settled(self) -> Bool {
  @mode is :browsing
    and if @focus is some(focus) {
      focus.chart.value == @document.drawing.chart
    } else {
      @document.report.notes().is_empty()
    }
}

// The box under the cursor.
pub fn App.selected(self) -> Id? { @document.drawing.box_at(@cursor) }

pub fn App.shape(self, id: Id) -> read Shape { @document.drawing.chart.shapes[id] }

// The note to show. An unfinished edit keeps the one that was showing, for as long as that's true.
pub fn App.note(self) -> read Note? {
  claim if result is some(note) { @document.report.notes().has(note) }

  focus = try @focus
  if @document.report.notes().has(focus.note) { focus.note } else { none }
}

// Where that note is among the chart's notes. They aren't numbered in the middle of an edit.
pub fn App.note_position(self) -> Size? {
  if @mode is :browsing { @focus?.position } else { none }
}

// What to do about the note, with any copy that's on offer. There's none if the chart has changed
// under the note, or if the keys that it names would type a label.
pub fn App.advice(self) -> read Focus? {
  claim if result is some(focus) { focus.chart.value == @document.drawing.chart }
  claim if @is_settled() { identical(result, @focus) }

  focus = try @focus
  if @mode is not :labeling(_) and focus.chart.value == @document.drawing.chart {
    focus
  } else {
    none
  }
}

pub fn App.run(edit self, command: Command) {
  // Untying takes the offer that's showing, and leaves fewer tangles and no more unreachable boxes,
  // or else changes nothing.
  claim if command is :untie and (old self).is_settled() {
    took_offer(self, old self) or @document.drawing == old @document.drawing
  }

  claim if command is :next_note and (old self).is_settled() { went_to_note(self, old self) }

  // An arrow that's being drawn is connected to the box under the cursor.
  claim if command is :confirm { connected_arrow(self, old self) }

  // The drawing that gets saved never takes in an edit that's under way or canceled.
  claim if command is :cancel or (@mode is not :browsing and command is not :undo | :redo) {
    @document.kept == old @document.kept
  }

  // Moving a box or the cursor never changes the steps.
  claim if command is :step(_, _) | :pick_up { identical(@document.report, old @document.report) }

  @message = ""
  if @mode is :browsing { @cursor_before = @cursor }
  @perform(command) catch e {
    @message = match e {
      Refusal(refusal) => refusal.reason
      OffTheCanvas(_) => "That's the edge of the canvas."
    }
  }

  if @mode is :browsing { @settle() }
}

spec fn took_offer(after: App, before: App) -> Bool {
  before.focus?.offer is some(offer)
    and is_untied(after.document.drawing.value, before.document.drawing.value, offer.box)
    and after.document.report.tangles.size < before.document.report.tangles.size
    and after.document.report.unreachable.size <= before.document.report.unreachable.size
}

// Says that the cursor went to the box of the note that was showing, or if it was already there, to
// that of the next note round. So doing it again and again comes to every note.
spec fn went_to_note(after: App, before: App) -> Bool {
  was = before.focus else return true
  now = after.focus else return false
  step = if before.selected() == was.note.box() { 1 } else { 0 }
  after.is_settled()
    and after.document.drawing == before.document.drawing
    and after.selected() == now.note.box()
    and now.position == (was.position + step) % before.document.report.notes().size
}

spec fn connected_arrow(after: App, before: App) -> Bool {
  (:linking(arrow), some(to)) = (before.mode, before.selected()) else return true
  to == start_id
    or is_connected(after.document.drawing.chart, before.document.drawing.chart, arrow, to)
}

fn App.settle(edit self) {
  claim if (old self).is_settled()
      and old @focus is some(focus)
      and focus.note.box() == @selected() {
    identical(@focus, old @focus)
  }

  claim @mode is not :browsing or @is_settled()
  claim identical(self, App { ..old self, document: @document, focus: @focus })
  claim @document.drawing == old @document.drawing
    and identical(@document.report, old @document.report)

  @document.keep()
  @focus = refocus(@focus, @document.drawing.chart, @document.report.value, @selected())
}

fn App.perform(edit self, command: Command) {
  claim if command is :confirm { connected_arrow(self, old self) }
  claim if command is :next_note and (old self).is_settled() { went_to_note(self, old self) }
  claim if command is :step(_, _) | :pick_up { identical(@document.report, old @document.report) }
  claim if command is :untie and (old self).is_settled() {
    if succeeds {
      took_offer(self, old self) and @message == old @message
    } else {
      identical(self, old self)
    }
  }

  match command {
    :step(columns, rows) => @step(columns, rows)
    :go_to_start => @cursor = @document.drawing.spots[start_id]
    :add(kind) => @add(kind)
    :relabel => @begin_labeling()
    :type_label(label) => if @mode is :labeling(id) {
      @change(drawing => drawing.relabel(id, label.trim()))
    }
    :link(exit) => @begin_linking(exit)
    :erase_arrow => @finish_linking(none)
    :pick_up => @mode = :moving(@selected() else return refuse("There's no box here to move."))
    :delete => @delete()
    :next_note => @go_to_next_note()
    :untie => @untie()
    :open(example) => @open(example)
    :undo => if not @document.undo() { refuse("There's nothing to undo.") }
    :redo => if not @document.redo() { refuse("There's nothing to redo.") }
    :confirm => @confirm()
    :cancel => {
      @document.discard()
      (@mode, @cursor) = (:browsing, @cursor_before)
    }
  }
}

fn refuse(reason: Str) { fail Refusal { reason } }

fn App.change(edit self, change: fn(edit Drawing)) {
  var drawing = copy @document.drawing.value
  change(edit drawing)
  @document.show(drawing)
}

// A box that's being moved hops over any that are in its way.
fn App.step(edit self, columns: Int, rows: Int) {
  if @mode is :moving(id) {
    @cursor = @document.drawing.free_spot(@cursor, columns, rows)
    @document.show_moved(id, @cursor)
  } else {
    @cursor = @cursor.shifted(columns, rows)
  }
}

fn App.confirm(edit self) {
  claim connected_arrow(self, old self)

  if @mode is :linking(_) {
    to = @selected() else return refuse("Move to a box, or press a, d or e to put a new one here.")
    if to == start_id { refuse("No arrow can lead to Start. Pick the box after it.") }
    @finish_linking(to)
  }

  @mode = :browsing
}

// On an empty spot, the new box goes there, and takes any arrow that's being drawn. On a box, it
// goes below and is connected to that box.
fn App.add(edit self, kind: Kind) {
  if @mode is :linking(_) and @selected() is not none {
    refuse("Move to an empty spot for a new box, or press Enter to use this one.")
  }

  var drawing = copy @document.drawing.value
  id = if @selected() is some(from) {
    add_after(edit drawing, @exit_for_new_box(from, kind), kind)
  } else {
    // allow(slow-guard): it looks at each spot once for each new box
    drawing.add(kind, @cursor)
  }

  if @mode is :linking(arrow) { drawing.connect(arrow, id) }
  @cursor = drawing.spots[id]
  @mode = if kind is :end { :browsing } else { :labeling(id) }
  @document.show(drawing)
}

fn App.exit_for_new_box(self, from: Id, kind: Kind) -> Arrow {
  shape = @shape(from)
  if shape.kind is :end {
    refuse("Nothing comes after an End. Move to an empty spot first.")
  }

  if shape.kind.exits.first_where(exit => shape.target(exit) is none) is some(exit) {
    return Arrow { from, exit }
  }

  if shape.kind is :diamond or kind is :end {
    refuse("This box already leads on. Move to an empty spot first.")
  }

  Arrow { from, exit: :next }
}

// If the arrow already led somewhere, the new box leads there instead.
fn add_after(edit drawing: Drawing, arrow: Arrow, kind: Kind) -> Id {
  from = drawing.spots[arrow.from]
  shape = drawing.chart.shapes[arrow.from]
  is_below_in_use = shape.kind is :diamond
    and (shape.yes else shape.no) is some(other)
    and drawing.spots[other].column == from.column
    and drawing.spots[other].row > from.row
  spot = from.shifted(if is_below_in_use { 1 } else { 0 }, 1)
  drawing.make_room(spot)

  id = drawing.add(kind, spot)
  if drawing.chart.target(arrow) is some(after) {
    drawing.connect(Arrow { from: id, exit: kind.exits[0] }, after)
  }

  drawing.connect(arrow, id)
  id
}

fn App.begin_labeling(edit self) {
  id = @selected()
    else return refuse("There's no box here. Press a for an action, or d for a diamond.")
  if @shape(id).kind is :start | :end { refuse("Start and End have no label.") }
  @mode = :labeling(id)
}

fn App.begin_linking(edit self, exit: Exit) {
  from = @selected() else return refuse("Move to the box that the arrow starts from.")
  kind = @shape(from).kind
  if kind.exits.has(exit) {
    @mode = :linking(Arrow { from, exit })
    return
  }

  refuse(match kind {
    :start | :action => "Only a diamond has yes and no. Press c to draw this box's arrow."
    :diamond => "A diamond has two arrows. Press y for its yes, or n for its no."
    :end => "Nothing comes after an End."
  })
}

fn App.finish_linking(edit self, to: Id?) {
  :linking(arrow) = @mode else return
  @change(drawing => drawing.connect(arrow, to))
  @mode = :browsing
}

fn App.delete(edit self) {
  claim if succeeds {
    (old self).selected() is some(id)
      and keeps_others(@document.drawing.chart, old @document.drawing.chart, id)
  }

  id = @selected() else return refuse("There's no box here to delete.")
  if id == start_id { refuse("Every chart needs its Start.") }
  @change(drawing => drawing.remove(id))
}

// Goes to the box of the note that's showing, or if the cursor is already there, to the next one's.
fn App.go_to_next_note(edit self) {
  claim if (old self).is_settled() { went_to_note(self, old self) }

  focus = @focus else return refuse("Nothing is wrong with this chart.")
  report = @document.report.value
  position =
    (focus.position + if focus.note.box() == @selected() { 1 } else { 0 }) % report.notes().size
  next = focus_on(@document.drawing.chart, report, position)
  @cursor = @document.drawing.spots[next.note.box()]
  @focus = next
}

fn App.untie(edit self) {
  claim if fails { identical(self, old self) }
  claim @message == old @message
  claim if succeeds and (old self).is_settled() { took_offer(self, old self) }

  if @document.report.tangles.is_empty() { refuse("There's no tangle to untie.") }
  offer = @focus?.offer else return refuse("No copy is on offer here. Press t for the next note.")
  var drawing = copy @document.drawing.value
  twin = drawing.untie(offer)
  @cursor = drawing.spots[twin]
  @document.show(drawing)
}

fn App.open(edit self, example: Example) {
  if not is_replaceable(@document.drawing.value) {
    refuse("An example can only be opened in an empty chart.")
  }

  @document.show(example.drawing())
  @cursor = @document.drawing.spots[start_id]
}
