// Reads the chart off the screen, by following its lines from glyph to glyph as an eye would.
import ./chart { Arrow, Exit, Id, Kind }
import ./drawing { Drawing }
import ./programs { any_tidy_chart, with_knot, with_questions, with_stray_arrow }
import ./report { Note }
import ./sketches { Scribble, at, drawn, in_a_column, scattered, scribbled }
import ./students { Student }

// `glyphs` are those from which a line leaves in that direction.
table Heading | x: Int | y: Int | glyphs: Str {
  up          | 0      | -1     | "│┘┤└├┴┼┃┛┫┗┣┻╋"
  down        | 0      | 1      | "│┐┤┌├┬┼┃┓┫┏┣┳╋"
  left        | -1     | 0      | "─┘┐┤┴┬┼━┛┓┫┻┳╋"
  right       | 1      | 0      | "─└┌├┴┬┼━┗┏┣┻┳╋"
}

fn Heading.opposite(self) -> Heading { [Heading.down, :up, :right, :left][Int(self)] }

fn Point.moved(self, heading: Heading) -> Point { Point { x: @x + heading.x, y: @y + heading.y } }

// The screen's cells, and where the layout says that each box is among them.
type Sight { cells: List<List<Char>>, boxes: List<Rect> }

fn Student.look(edit self, keys: Str) -> Sight {
  cells = @press(keys).lines().map(row => row.char_list())
  origin = @screen.origin else panic("the chart wasn't shown")
  (x, y) = (1 - origin.x, 1 - origin.y)
  boxes = @screen.app.document.layout.boxes.map(box => Rect {
    left: box.left + x,
    top: box.top + y,
    right: box.right + x,
    bottom: box.bottom + y,
  })

  Sight { cells, boxes }
}

fn Sight.glyph(self, point: Point) -> Text { "{@cells.get(point.y)?.get(point.x) else ' '}" }

fn Sight.text(self, left: Int, right: Int, y: Int) -> Text {
  List.filled_by(right - left + 1, at => @glyph(Point { x: left + at, y })).join("")
}

fn Sight.box_at(self, point: Point) -> Id? {
  @boxes.find_where(box => box.overlaps(Rect.between(point, point)))
}

// Returns each box that's pointed at by the line from here, or by any line that merges with it.
fn Sight.boxes_pointed_at(self, start: Point, first: Heading) -> Set<Id> {
  var found = Set<Id>(), seen = Set<Point>(), waiting: List<(Point, Heading)> = [(start, first)]
  while waiting.pop() is some((from, heading)) {
    var here = from.moved(heading)

    // A line has a gap where an upright one crosses it.
    while heading.y == 0 and @glyph(here) is "│" | "┃" and @box_at(here) is none {
      here = here.moved(heading)
    }

    if @box_at(here) is not none or not seen.add(here) { continue }

    glyph = @glyph(here)
    if glyph == ["▲", "▼", "◀", "▶"][Int(heading)] {
      _ = found.add(@box_at(here.moved(heading)) else panic("an arrow points at nothing"))
      continue
    }

    expect heading.opposite().glyphs.contains(glyph)
    for next in Heading.all {
      if next != heading.opposite() and next.glyphs.contains(glyph) { waiting.push((here, next)) }
    }
  }

  found
}

data ShownArrow { arrow: Arrow, targets: Set<Id>, is_heavy: Bool }

fn Sight.arrows_from(self, from: Id, kind: Kind) -> List<ShownArrow> {
  box = @boxes[from]
  middle = box.middle()
  ways = [
    (
      Heading.down,
      Point { ..middle, y: box.bottom },
      @text(middle.x + 2, middle.x + 4, box.bottom + 1),
    ),
    (Heading.left, Point { ..middle, x: box.left }, @text(box.left - 2, box.left, box.top)),
    (Heading.right, Point { ..middle, x: box.right }, @text(box.right, box.right + 2, box.top)),
  ]

  ways.filter_map(((heading, start, answer)) => {
    glyph = @glyph(if heading is :down { start } else { start.moved(heading) })
    if glyph is not "┬" | "┰" and (heading is :down or glyph is not "─" | "━") { return none }
    exit = if kind is :diamond { Exit.from_name(answer.trim()) } else { some(Exit.next) }
    ShownArrow {
      arrow: Arrow { from, exit: exit else panic("a diamond's arrow has no answer") },
      targets: @boxes_pointed_at(start, heading),
      is_heavy: glyph is "┰" | "━",
    }
  })
}

fn Sight.warnings_on(self, id: Id) -> List<Note> {
  box = @boxes[id]
  var found = List<Note>()
  for exit in [Exit.yes, :no] {
    if @text(box.left, box.right, box.bottom).contains(" {exit.name}→? ") {
      found.push(:missing_exit(Arrow { from: id, exit }))
    }
  }

  if @text(box.left, box.right, box.top).contains("unreachable") { found.push(:unreachable(id)) }
  found
}

fn expect_shown_chart_matches(drawing: Drawing) {
  var student = Student.new(drawing, (340, 70))
  sight = student.look("")
  (chart, report) = (drawing.chart, student.screen.app.document.report.value)
  var arrows = List<ShownArrow>(), warnings = List<Note>()
  for id, box in sight.boxes {
    shape = chart.shapes[id]
    expect sight.text(box.left + 1, box.right - 1, box.top + 1).trim() == shape.title()
    number = sight.text(box.left, box.right, box.top).words().filter_map(word => word.to_int())
    expect number
      == [report.lines.find_where(line => line.step.boxes().has(id))].filter_map(at => (try at) + 1)
    arrows.append(sight.arrows_from(id, shape.kind))
    warnings.append(sight.warnings_on(id))
  }

  expect arrows.size == chart.arrows().size
  for (arrow, to) in chart.arrows() {
    is_heavy = report.lines.any(line => line.step is :go_to(_, blamed) and blamed.has(arrow))
    expect arrows.first_where(shown => shown.arrow == arrow)
      == ShownArrow { arrow, targets: Set.of([to]), is_heavy }
  }

  expected = report.notes().filter(note => note is not :tangle(_))
  expect warnings.size == expected.size and expected.all(note => warnings.has(note))
}

// The screen is the smallest that README.md allows.
fn expect_t_shows_every_note(take drawing: Drawing) {
  var student = Student.new(drawing, (80, 24)), seen = Set<Size>()
  notes = student.screen.app.document.report.notes()
  for _ in notes {
    sight = student.look("t")
    position = student.screen.app.note_position() else panic("no note is showing")
    (note, screen) = (notes[position], student.press(""))
    expect seen.add(position)
    expect notes.size == 1 or screen.contains("(note {position + 1} of {notes.size})")
    if note is :tangle(tangle) {
      expect screen.contains("Tangle: ") and sight.has_whole_box(tangle.arrows[0].from)
    } else {
      expect sight.has_whole_box(note.box()) and sight.warnings_on(note.box()).has(note)
    }
  }
}

fn Sight.has_whole_box(self, id: Id) -> Bool {
  box = @boxes[id]
  (right, bottom) = (@cells[0].find('╮') else 0, @cells.find_where(row => row[0] == '╰') else 0)
  0 < box.left and box.right < right and 0 < box.top and box.bottom < bottom
}

test "the screen shows each arrow, step number and problem, and no others" (
  scribbles: List<Scribble>,
  seed: u64,
) {
  expect_shown_chart_matches(scattered(scribbled(scribbles.first_items(12)), seed))
}

test "the screen shows each arrow and tangle of a nearly tidy chart" {
  set_time_limit(120s)
  for seed in 0..100 {
    chart = with_stray_arrow(with_knot(any_tidy_chart(u64(seed), seed % 5), u64(seed)), u64(seed))
    expect_shown_chart_matches(scattered(chart, u64(seed)))
  }
}

test "the screen shows a joined question's number on each diamond, and all of a tangle's arrows" {
  set_time_limit(120s)
  for seed in 0..100 {
    chart = with_questions(with_knot(any_tidy_chart(u64(seed), seed % 3), u64(seed)), u64(seed))
    expect_shown_chart_matches(scattered(chart, u64(seed)))
    expect_t_shows_every_note(scattered(with_stray_arrow(chart, u64(seed)), u64(seed)))
  }
}

test "both arrows from a joined question into a loop are heavy" {
  chart = in_a_column("P?B,Q Q?B,W W?A,. A>B B>W")
  var student = Student.new(chart, (100, 50))
  sight = student.look("")
  heavy = [1, 2, 3].flat_map(id => sight.arrows_from(id, :diamond)).filter(shown => shown.is_heavy)
  expect heavy.map(shown => (shown.arrow.from, shown.arrow.exit)) == [(1, :yes), (2, :yes)]
}

test "a tangle is heavy even if its target is just below it" {
  spots = [at(0, 0), at(0, 1), at(1, 2), at(1, 3), at(0, 2), at(0, 3), at(1, 1)]
  var student = Student.new(drawn("P?M,B Q?A,B A>Z B>Z Z M>Q", spots))
  screen = student.press("")
  expect screen.contains("1 tangle") and screen.chars.any(glyph => glyph is '┰' | '┃' | '━')
}

test "t brings each problem's mark into sight" (scribbles: List<Scribble>, seed: u64) {
  expect_t_shows_every_note(scattered(scribbled(scribbles.first_items(20)), seed))
}

test "t shows a mark in the corner that says where more boxes are" {
  expect_t_shows_every_note(drawn("Q?-,-", [at(0, 0), at(9, 9)]))
}

test "t shows a box that has more arrows beside it or above it than the screen has room for" {
  // Each of 60 actions leads to one of 60 others.
  names = List.filled_by(60, id => "a{id}>b{id}") + List.filled_by(60, id => "b{id}")
  in_one_column = List.filled_by(121, id => at(0, -id))
  in_two_rows = List.filled_by(121, id => at(id, if id > 60 { 1 } else { 0 }))
  expect_t_shows_every_note(drawn(names.join(" "), each(in_one_column, in_two_rows)))
}
