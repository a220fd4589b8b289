// The part of the canvas that's on the screen. It takes the canvas's own coordinates, leaves out
// what's out of sight, and merges lines where they meet.
import extra/tui { Frame, Style }
import ./layout { Point, Rect }
import ./palette { shaded }
import ./report { Shade }

pub type Sheet {
  pub readonly view: Rect,
  shades: List<Shade?>,
  strokes: Map<Point, Stroke> = Map(),
  words: List<(Point, Text, Style)> = [],
}

// Lines of one `group` merge where they meet, and others cross. A heavy one stands out with no
// color.
pub data Pen { group: Int, style: Style, is_heavy: Bool = false }

// The directions in which a line leaves a cell, as a sum of these bits.
type Stroke { arms: u8, pen: Pen }

const up: u8 = 1
const down: u8 = 2
const left: u8 = 4
const right: u8 = 8

const light_glyphs: List<Char> = " │││─┘┐┤─└┌├─┴┬┼".char_list()
const heavy_glyphs: List<Char> = " ┃┃┃━┛┓┫━┗┏┣━┻┳╋".char_list()

pub fn Sheet.new(origin: Point, columns: Size, rows: Size) -> Sheet {
  view = Rect {
    left: origin.x,
    top: origin.y,
    right: origin.x + columns - 1,
    bottom: origin.y + rows - 1,
  }

  Sheet { view, shades: List.filled(columns * rows, none) }
}

pub fn Sheet.shade(edit self, rect: Rect, shade: Shade?) {
  for point in @visible_cells(rect) { @shades[@index(point)] = shade }
}

pub fn Sheet.put(edit self, x: Int, y: Int, text: Str, style: Style) {
  if @view.top <= y <= @view.bottom { @words.push((Point { x, y }, text, style)) }
}

// Draws a line that turns at each point. Its first and last cells are left for a border and a head.
pub fn Sheet.draw_line(edit self, points: [Point], pen: Pen) {
  var arms = Map<Point, u8>()
  for at in 1..points.size {
    rect = Rect.between(points[at - 1], points[at])
    for cell in @visible_cells(rect) {
      edit found = arms.get_or_insert(cell, 0)
      if cell.y > rect.top { found |= up }
      if cell.y < rect.bottom { found |= down }
      if cell.x > rect.left { found |= left }
      if cell.x < rect.right { found |= right }
    }
  }

  for cell, found in arms {
    if cell == points[0] or cell == points[points.size - 1] { continue }
    stroke = Stroke { arms: found, pen }
    @strokes[cell] = if @strokes.get(cell) is some(under) { overlay(under, stroke) } else { stroke }
  }
}

// Where lines cross, the upright one is whole and the other has a gap.
fn overlay(under: Stroke, over: Stroke) -> Stroke {
  if under.pen.group != over.pen.group {
    return if over.arms == (up | down) { over } else { under }
  }

  Stroke {
    arms: under.arms | over.arms,
    pen: if under.pen.is_heavy { under.pen } else { over.pen },
  }
}

// Text takes the shade of the cell that it starts in.
pub fn Sheet.paint(self, edit frame: Frame) {
  for cell in @visible_cells(@view) {
    if @shades[@index(cell)] is not none { @paint_text(edit frame, cell, " ", Style {}) }
  }

  for cell, stroke in @strokes {
    glyph = (if stroke.pen.is_heavy { heavy_glyphs } else { light_glyphs })[stroke.arms]
    @paint_text(edit frame, cell, "{glyph}", stroke.pen.style)
  }

  for (start, text, style) in @words { @paint_text(edit frame, start, text, style) }
}

fn Sheet.paint_text(self, edit frame: Frame, start: Point, text: Str, style: Style) {
  first_seen = Point { ..start, x: max(start.x, @view.left) }
  if first_seen.x > @view.right { return }
  frame.put(
    start.x - @view.left,
    start.y - @view.top,
    text,
    shaded(style, @shades[@index(first_seen)]),
  )
}

fn Sheet.index(self, cell: Point) -> Int {
  (cell.y - @view.top) * (@view.right - @view.left + 1) + cell.x - @view.left
}

fn Sheet.visible_cells(self, rect: Rect) -> List<Point> {
  var cells = List<Point>()
  for y in max(rect.top, @view.top)..=min(rect.bottom, @view.bottom) {
    for x in max(rect.left, @view.left)..=min(rect.right, @view.right) {
      cells.push(Point { x, y })
    }
  }

  cells
}
