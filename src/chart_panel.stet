// Shows the part of the canvas that the cursor is on.
import extra/term_ui as ui
import extra/tui { Frame }
import ./document { Document }
import ./layout { Point, Rect }
import ./palette { muted_style }
import ./picture { Marks, Picture }
import ./sheet { Sheet }

// `origin` is the canvas cell at the panel's top left, and is none until the first frame.
pub fn show(document: Document, marks: Marks, edit origin: Point?) {
  ui.canvas((edit frame) => {
    if frame.columns == 0 or frame.rows == 0 { return }
    layout = document.layout.value
    selected = layout.box_at(marks.cursor)
    near = scrolled(origin, layout.area_at(marks.cursor), bounds(document, marks), frame)
    corner = showing(selected, near, frame.columns, frame.rows)
    origin = corner

    var sheet = Sheet.new(corner, frame.columns, frame.rows)
    Picture { drawing: document.drawing.value, layout, report: document.report.value, marks }.draw(
      edit sheet
    )
    sheet.paint(edit frame)
    point_to_hidden_boxes(edit frame, sheet.view, layout.boxes, selected)
  })
}

// The cells of every box's spot, and of the cursor's.
fn bounds(document: Document, marks: Marks) -> Rect {
  var all = document.layout.area_at(marks.cursor)
  for spot in document.drawing.spots { all = all.with_rect(document.layout.area_at(spot)) }
  all
}

fn scrolled(origin: Point?, cursor: Rect, all: Rect, frame: Frame) -> Point {
  Point {
    x: scroll_along(
      origin?.x else all.left,
      frame.columns,
      (cursor.left, cursor.right),
      (all.left, all.right),
    ),
    y: scroll_along(
      origin?.y else all.top,
      frame.rows,
      (cursor.top, cursor.bottom),
      (all.top, all.bottom),
    ),
  }
}

// Scrolls as little as it can to show the whole chart, or if that's too large, to show the cursor
// and a little of what's around it.
fn scroll_along(first: Int, size: Int, cursor: (Int, Int), all: (Int, Int)) -> Int {
  spare = max(size - (cursor.1 - cursor.0 + 1), 0) / 4
  (low, high) = if all.1 - all.0 < size {
    all
  } else {
    (max(cursor.0 - spare, all.0), min(cursor.1 + spare, all.1))
  }

  min(max(first, high - size + 1), low)
}

// The lanes beside a box, or above it, may fill the panel, and the box matters more than they do.
fn showing(box: Rect, origin: Point, columns: Size, rows: Size) -> Point {
  claim if box.right - box.left < columns {
    result.x <= box.left and box.right < result.x + columns
  }

  claim if box.bottom - box.top < rows { result.y <= box.top and box.bottom < result.y + rows }

  Point {
    x: min(max(origin.x, box.right - columns + 1), box.left),
    y: min(max(origin.y, box.bottom - rows + 1), box.top),
  }
}

// This goes in the bottom right corner, unless it would hide part of the selected box there.
fn point_to_hidden_boxes(edit frame: Frame, view: Rect, boxes: [Rect], selected: Rect) {
  var arrows = ""
  if boxes.any(box => box.right < view.left) { arrows.add("←") }
  if boxes.any(box => box.bottom < view.top) { arrows.add("↑") }
  if boxes.any(box => box.top > view.bottom) { arrows.add("↓") }
  if boxes.any(box => box.left > view.right) { arrows.add("→") }
  if arrows.is_empty() { return }

  hint = " more {arrows}"
  corner = Rect { ..view, left: view.right + 1 - hint.char_count(), top: view.bottom }
  column = if corner.overlaps(selected) { 0 } else { corner.left - view.left }
  frame.put(column, frame.rows - 1, hint, muted_style)
}
