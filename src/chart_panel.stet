// Shows the part of the canvas that the cursor is on.
import extra/term_ui as ui
import extra/tui { Frame }
import ./document { Document }
import ./layout { Point, Rect }
import ./palette { muted_style }
import ./picture { Marks, Picture }
import ./sheet { Sheet }

// `origin` is the canvas cell at the panel's top left, and is none until the first frame.
pub fn show(document: Document, marks: Marks, edit origin: Point?) {
  ui.canvas((edit frame) => {
    if frame.columns == 0 or frame.rows == 0 { return }
    layout = document.layout.value
    corner = scrolled(origin, layout.area_at(marks.cursor), bounds(document, marks), frame)
    origin = corner

    var sheet = Sheet.new(corner, frame.columns, frame.rows)
    Picture { drawing: document.drawing.value, layout, report: document.report.value, marks }.draw(
      edit sheet
    )
    sheet.paint(edit frame)
    point_to_hidden_boxes(edit frame, sheet.view, layout.boxes)
  })
}

// The cells of every box's spot, and of the cursor's.
fn bounds(document: Document, marks: Marks) -> Rect {
  var all = document.layout.area_at(marks.cursor)
  for spot in document.drawing.spots { all = all.with_rect(document.layout.area_at(spot)) }
  all
}

fn scrolled(origin: Point?, cursor: Rect, all: Rect, frame: Frame) -> Point {
  Point {
    x: scroll_along(
      origin?.x else all.left,
      frame.columns,
      (cursor.left, cursor.right),
      (all.left, all.right),
    ),
    y: scroll_along(
      origin?.y else all.top,
      frame.rows,
      (cursor.top, cursor.bottom),
      (all.top, all.bottom),
    ),
  }
}

// Scrolls as little as it can to show the whole chart, or if that's too large, to show the cursor
// and a little of what's around it.
fn scroll_along(first: Int, size: Int, cursor: (Int, Int), all: (Int, Int)) -> Int {
  spare = max(size - (cursor.1 - cursor.0 + 1), 0) / 4
  (low, high) = if all.1 - all.0 < size {
    all
  } else {
    (max(cursor.0 - spare, all.0), min(cursor.1 + spare, all.1))
  }

  min(max(first, high - size + 1), low)
}

fn point_to_hidden_boxes(edit frame: Frame, view: Rect, boxes: [Rect]) {
  var arrows = ""
  if boxes.any(box => box.right < view.left) { arrows.add("←") }
  if boxes.any(box => box.bottom < view.top) { arrows.add("↑") }
  if boxes.any(box => box.top > view.bottom) { arrows.add("↓") }
  if boxes.any(box => box.left > view.right) { arrows.add("→") }
  if arrows.is_empty() { return }
  frame.put(frame.columns - 6 - arrows.char_count(), frame.rows - 1, " more {arrows}", muted_style)
}
