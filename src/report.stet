// All that the program works out from a chart: its steps, its shading and what's wrong with it.
import ./asking { outcomes }
import ./behavior { behave_alike }
import ./blocks { blocks_around }
import ./chart { Arrow, Chart, Id }
import ./problems {
  is_reachable, missing_count, missing_exits, unreachable_boxes, unreachable_count,
}
import ./reading { described_chart, names_right_arrows }
import ./rounds { loops_can_go_round, plain_loops_repeat_all }
import ./steps { Line }
import ./tangles { Tangle, find_tangles, go_to_count }
import ./writer { write_steps }

pub type LoopTone = Int where 0 <= it < 3

// A block's color. One block inside another of the same kind has a different tone.
pub type Shade = of_loop(LoopTone) | of_branch(answer: Bool, is_light: Bool)

pub type Note = tangle(Tangle) | missing_exit(Arrow) | unreachable(Id)

pub data Report {
  lines: List<Line>,
  tangles: List<Tangle>,
  missing: List<Arrow>,
  unreachable: List<Id>,

  // The blocks around each line, and the shade of each line that opens one.
  blocks: List<List<Size>>,
  shades: Map<Size, Shade>,

  // The line on which each box is written.
  line_of: Map<Id, Size>,

  // For each arrow that settles a written question, whether that question then holds.
  holds_after: Map<Arrow, Bool>,
}

pub fn Report.of(chart: Chart) -> Report {
  claim result.lines == write_steps(chart)
  claim has_lines_of_boxes(result.line_of, result.lines)
  claim described_chart(result.lines, chart) is some(described) and behave_alike(described, chart)
  claim loops_can_go_round(result.lines)
  claim plain_loops_repeat_all(result.lines, chart)
  claim names_right_arrows(result.lines)
  claim every id in 0..chart.shapes.size {
    result.unreachable.has(id) == not is_reachable(chart, id)
  }

  claim result.missing == missing_exits(chart)
  claim identical(result.tangles, find_tangles(chart, result.lines))

  // No list has an entry twice, or a stray one, so its size is the number of such problems.
  claim result.tangles.size == go_to_count(result.lines)
  claim result.missing.size == missing_count(chart)
  claim result.unreachable.size == unreachable_count(chart)

  lines = write_steps(chart)
  blocks = blocks_around(lines)
  Report {
    lines,
    tangles: find_tangles(chart, lines),
    missing: missing_exits(chart),
    unreachable: unreachable_boxes(chart),
    blocks,
    shades: choose_shades(lines, blocks),
    line_of: lines_by_box(lines),
    holds_after: Map.of_pairs(
      lines.flat_map(line => outcomes(line.step.question() else return []))
    ),
  }
}

// Says that this is the chart's own report. The other parts follow from the first, but a proof
// can only see that where `Report.of` has just returned.
pub spec fn Report.is_about(self, chart: Chart) -> Bool {
  identical(self, Report.of(chart))
    and @lines == write_steps(chart)
    and @tangles.size == go_to_count(@lines)
    and @unreachable.size == unreachable_count(chart)
}

pub fn Report.notes(self) -> List<Note> {
  claim result.size == @tangles.size + @missing.size + @unreachable.size
  claim every tangle in @tangles { result.has(Note.tangle(tangle)) }
  claim every arrow in @missing { result.has(Note.missing_exit(arrow)) }
  claim every id in @unreachable { result.has(Note.unreachable(id)) }

  @tangles.map(tangle => Note.tangle(tangle))
    + @missing.map(arrow => Note.missing_exit(arrow))
    + @unreachable.map(id => Note.unreachable(id))
}

pub fn Report.note_count(self) -> Int {
  claim result == @notes().size

  @tangles.size + @missing.size + @unreachable.size
}

// The box that a note is about, or the first of them.
pub fn Note.box(self) -> Id {
  match self {
    :tangle(tangle) => tangle.arrows[0].from
    :missing_exit(arrow) => arrow.from
    :unreachable(id) => id
  }
}

pub fn Note.is_about(self, id: Id?) -> Bool {
  @box() == id or (self is :tangle(tangle) and tangle.arrows.any(arrow => arrow.from == id))
}

// Returns the loops that a box is written in, the outermost first.
pub fn Report.loops_of(self, id: Id) -> List<Size> {
  @blocks[@line_of.get(id) else return []].filter(block => @lines[block].step.opens_loop())
}

pub fn Report.branches_of(self, id: Id) -> List<Size> {
  @blocks[@line_of.get(id) else return []].filter(block => not @lines[block].step.opens_loop())
}

// The space around a box has its innermost loop's shade, and the box itself has its innermost
// branch's. The rim of that space shows the loops further out, which may have no box of their own.
pub fn Report.shade_around(self, id: Id) -> Shade? {
  @shades[try (@loops_of(id).last() else @branches_of(id).first())]
}

// The shades of the loops further out, the outermost first.
pub fn Report.rim_shades(self, id: Id) -> List<Shade> {
  loops = @loops_of(id)
  if loops.is_empty() { [] } else { loops[..loops.size - 1].map(block => @shades[block]) }
}

pub fn Report.shade_inside(self, id: Id) -> Shade? {
  @shades[try (@branches_of(id).last() else @loops_of(id).last())]
}

// Returns the shade of the branch that a diamond's arrow leads into, if it leads into one.
pub fn Report.shade_of_answer(self, arrow: Arrow) -> Shade? {
  at = try @line_of.get(arrow.from)
  if not @lines[at].step.is_choice() { return none }
  if try @holds_after.get(arrow) { return @shades[at] }
  next = at + 1 + (try @lines[at + 1..].find_where(line => line.depth <= @lines[at].depth))
  if @lines[next] == Line { ..@lines[at], step: :otherwise } { @shades[next] } else { none }
}

// Says that each box that's written has a line, and that this is a line on which it's written.
spec fn has_lines_of_boxes(line_of: Map<Id, Size>, lines: [Line]) -> Bool {
  (every id, at in line_of { at < lines.size and lines[at].step.boxes().has(id) })
    and every line in lines {
      every id in line.step.boxes() { line_of.has(id) }
    }
}

fn lines_by_box(lines: [Line]) -> Map<Id, Size> {
  claim has_lines_of_boxes(result, lines)

  var found = Map<Id, Size>()
  for at, line in lines {
    for id in line.step.boxes() { found[id] = at }
  }

  found
}

fn choose_shades(lines: [Line], blocks: [List<Size>]) -> Map<Size, Shade> {
  var shades = Map<Size, Shade>(), tone: LoopTone = 0
  for at, line in lines {
    outer = blocks[at].filter_map(block => shades.get(block))
    if line.step.opens_loop() {
      // Taking the tones in turn also tells apart two loops that are side by side.
      if outer.last_where(shade => shade is :of_loop(_)) == Shade.of_loop(tone) {
        tone = (tone + 1) % 3
      }

      shades[at] = :of_loop(tone)
      tone = (tone + 1) % 3
    } else if line.step.opens_block() {
      answer = line.step.question() is some(question) and question.first().answer
      shades[at] = :of_branch(answer, outer.count(shade => shade is :of_branch(_, _)) % 2 == 1)
    }
  }

  shades
}
