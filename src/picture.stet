// Draws a chart: its shading, its arrows, its boxes and the marks on whatever is wrong.
import extra/tui { Style }
import ./chart { Arrow, Id, Kind }
import ./drawing { Drawing, Spot }
import ./layout { Layout, Rect, Wire }
import ./palette { accent_style, shaded, tangle_badge, tangle_style, warning_badge }
import ./report { Report }
import ./sheet { Pen, Sheet }

// `source` is a box that an arrow is being drawn from, and `to_copy` is one that's offered for
// copying.
pub data Marks { cursor: Spot, source: Id? = none, to_copy: Id? = none }

pub data Picture { drawing: read Drawing, layout: read Layout, report: read Report, marks: Marks }

type Warning = unreachable | lacks_yes | lacks_no

const rising = "\u{2571}"
const falling = "\u{2572}"

const selected_style = Style { bold: true, reverse: true }

pub fn Picture.draw(self, edit sheet: Sheet) {
  // Each box that's in sight gets the warnings that the report has for it, and no box gets another.
  claim every id, rect in @layout.boxes {
    if rect.overlaps(sheet.view) { @has_warned_of(id, rect) }
  }

  claim before draw_warning(_, rect, warning) {
    any id, box in @layout.boxes { box == rect and @calls_for(warning, id) }
  }

  // Every arrow is drawn, and is heavy exactly if it's in a tangle.
  claim every wire in @layout.wires {
    any Sheet.draw_line(_, points, pen) returned _ {
      points == wire.points
        and pen.is_heavy == @report.tangles.any(tangle => tangle.arrows.has(wire.arrow))
    }
  }

  for wire in @layout.wires { @shade_wire(edit sheet, wire) }
  for id, spot in @drawing.spots { @shade_spot(edit sheet, id, spot) }
  if @drawing.box_at(@marks.cursor) is none { @draw_cursor(edit sheet) }
  for id, rect in @layout.boxes {
    if rect.overlaps(sheet.view) { @draw_box(edit sheet, id, rect) }
  }

  // Tangles go last, so that their heads are on top.
  tangled = Set.of(@report.tangles.flat_map(tangle => tangle.arrows))
  for wire in @layout.wires.sorted_by(wire => tangled.has(wire.arrow)) {
    @draw_wire(edit sheet, wire, tangled.has(wire.arrow))
  }
}

spec fn Picture.has_warned_of(self, id: Id, rect: Rect) -> Bool {
  every wanted: Warning {
    if @calls_for(wanted, id) { draw_warning(rect: rect, warning: wanted) called }
  }
}

spec fn Picture.calls_for(self, warning: Warning, id: Id) -> Bool {
  match warning {
    :unreachable => @report.unreachable.has(id)
    :lacks_yes => @report.missing.has(Arrow { from: id, exit: :yes })
    :lacks_no => @report.missing.has(Arrow { from: id, exit: :no })
  }
}

fn Picture.shade_spot(self, edit sheet: Sheet, id: Id, spot: Spot) {
  area = @layout.area_at(spot)
  if not area.overlaps(sheet.view) { return }
  sheet.shade(area, @report.shade_around(id))

  // A side has a stripe for each outer loop, unless the next loop in carries on past that side.
  loops = @report.loops_of(id)
  for (step, edge) in [(-1, area.left), (1, area.right)] {
    neighbor = @drawing.spots.find_where(
      other => other.row == spot.row and other.column == spot.column + step
    )
    shared = if neighbor is some(other) { @report.loops_of(other) } else { [] }
    var x = edge
    for level, shade in @report.rim_shades(id) {
      if shared.has(loops[level + 1]) { continue }
      if x == area.middle().x { break }
      sheet.shade(Rect { ..area, left: x, right: x }, shade)
      x -= step
    }
  }
}

// An arrow between two boxes of a loop carries the loop's shade across any empty space.
fn Picture.shade_wire(self, edit sheet: Sheet, wire: Wire) {
  stretches =
    List.filled_by(wire.points.size - 1, at => Rect.between(wire.points[at], wire.points[at + 1]))
  if not stretches.any(stretch => stretch.overlaps(sheet.view)) { return }
  inside = Set.of(@report.loops_of(wire.target))
  block = @report.loops_of(wire.arrow.from).last_where(block => inside.has(block)) else return
  for stretch in stretches { sheet.shade(stretch, @report.shades[block]) }
}

fn Picture.draw_cursor(self, edit sheet: Sheet) {
  rect = @layout.box_at(@marks.cursor)
  sheet.put(rect.left, rect.top, "┏╸", accent_style)
  sheet.put(rect.right - 1, rect.top, "╺┓", accent_style)
  sheet.put(rect.left, rect.bottom, "┗╸", accent_style)
  sheet.put(rect.right - 1, rect.bottom, "╺┛", accent_style)
}

fn Picture.draw_box(self, edit sheet: Sheet, id: Id, rect: Rect) {
  kind = @drawing.chart.shapes[id].kind
  is_lost = @report.unreachable.has(id)
  style = if @marks.source == id { accent_style } else { Style { dim: is_lost } }
  sheet.shade(rect, @report.shade_inside(id))
  for y in rect.top..=rect.bottom {
    (left, right) = border_ends(kind, y - rect.top, rect.bottom - y)
    fill = if y == rect.top or y == rect.bottom { "─" } else { " " }
    width = rect.right - rect.left + 1 - left.char_count() - right.char_count()
    sheet.put(rect.left, y, "{left}{fill.repeat(width)}{right}", style)
  }

  is_selected = @drawing.spots[id] == @marks.cursor
  if is_selected {
    blank = " ".repeat(rect.right - rect.left - 1)
    for y in rect.top + 1..rect.bottom { sheet.put(rect.left + 1, y, blank, selected_style) }
  }

  rows = @layout.labels[id]
  for at, row in rows {
    y = rect.middle().y - (rows.size - 1) / 2 + at
    put_centered(edit sheet, rect, y, row, if is_selected { selected_style } else { style })
  }

  @draw_tags(edit sheet, id, rect)
}

// Returns both ends of a row of a box that has so many rows above it and below it.
fn border_ends(kind: Kind, above: Int, below: Int) -> (Text, Text) {
  match kind {
    :diamond if above == 0 => (" {rising}", "{falling} ")
    :diamond if below == 0 => (" {falling}", "{rising} ")
    :diamond if above == below => ("<", ">")
    :diamond => if above < below { (rising, falling) } else { (falling, rising) }
    _ if above > 0 and below > 0 => ("│", "│")
    :action => if above == 0 { ("┌", "┐") } else { ("└", "┘") }
    :start | :end => if above == 0 { ("╭", "╮") } else { ("╰", "╯") }
  }
}

// Tags go on a box's border, in words, so that they can be read with no color.
fn Picture.draw_tags(self, edit sheet: Sheet, id: Id, rect: Rect) {
  if @report.line_of.get(id) is some(line) {
    sheet.put(rect.left + 3, rect.top, " {line + 1} ", Style {})
  }

  if @report.unreachable.has(id) { draw_warning(edit sheet, rect, :unreachable) }
  if @marks.to_copy == id { sheet.put(rect.right - 8, rect.top, " copy? ", tangle_badge) }
  if @report.missing.has(Arrow { from: id, exit: :yes }) {
    draw_warning(edit sheet, rect, :lacks_yes)
  }

  if @report.missing.has(Arrow { from: id, exit: :no }) {
    draw_warning(edit sheet, rect, :lacks_no)
  }
}

fn draw_warning(edit sheet: Sheet, rect: Rect, warning: Warning) {
  match warning {
    :unreachable => put_centered(edit sheet, rect, rect.top, "unreachable", warning_badge)
    :lacks_yes => sheet.put(rect.left + 2, rect.bottom, " yes→? ", warning_badge)
    :lacks_no => sheet.put(rect.right - 7, rect.bottom, " no→? ", warning_badge)
  }
}

fn Picture.draw_wire(self, edit sheet: Sheet, wire: Wire, is_tangled: Bool) {
  ([start, second, ..], [.., before, head]) =
    (wire.points, wire.points) else panic("a wire has two ends")
  style = if is_tangled { tangle_style } else { Style {} }
  sheet.draw_line(wire.points, Pen { group: wire.target, style, is_heavy: is_tangled })
  tip = if head.x == before.x { "▼" } else if head.x > before.x { "▶" } else { "◀" }
  sheet.put(head.x, head.y, tip, style)

  // An arrow to the box just below has no line between its ends, so its start has to be heavy.
  if second.x == start.x {
    sheet.put(start.x, start.y, if is_tangled { "┰" } else { "┬" }, style)
  }

  if wire.arrow.exit is :next {
    if second.x != start.x {
      sheet.put(start.x, start.y, if second.x > start.x { "├" } else { "┤" }, style)
    }

    return
  }

  answer = wire.arrow.exit.name
  top = @layout.boxes[wire.arrow.from].top
  (x, y) = match (second.x - start.x).sign() {
    0 => (start.x + 2, start.y + 1)
    1 => (start.x, top)
    else => (start.x + 1 - answer.size, top)
  }

  // This shows a branch's shade even if it has no box, as when it only leaves a loop.
  label_style = if is_tangled {
    tangle_badge
  } else {
    shaded(style, @report.shade_of_answer(wire.arrow))
  }

  sheet.put(x, y, answer, label_style)
}

fn put_centered(edit sheet: Sheet, rect: Rect, y: Int, text: Str, style: Style) {
  sheet.put(rect.middle().x - tui.display_width(text) / 2, y, text, style)
}
