// Checks that every loop in the written steps can go round, and that a plain one holds only what it
// repeats. It reads them as src/reading.stet does, and uses none of the code that writes them.
// src/writer.stet has it pass the finished steps, and src/arrangement.stet asks it which outlines
// would pass. So neither would notice a mistake here, which is why this has claims and tests.
import ./chart { Chart, Id }
import ./reading { next_lines }
import ./steps { Line }

// Says that for each loop, some answers lead a reader from the first step to the loop's top, and
// from there back to its top without leaving it. Coming back by way of an outer loop doesn't count.
pub spec fn loops_can_go_round(lines: [Line]) -> Bool {
  every top, line in lines {
    if line.step.opens_loop() {
      can_walk(next_lines(lines), 0, lines.size, top)
        and can_return(next_lines(lines), top, loop_end(lines, top))
    }
  }
}

pub fn loops_go_round(lines: [Line]) -> Bool {
  claim if result { loops_can_go_round(lines) }

  if lines.is_empty() { return true }
  next = next_lines(lines)
  is_read = walk(next, 0, lines.size)
  for top, line in lines {
    if not line.step.opens_loop() { continue }
    if not (is_read[top] and returns_to_top(next, top, loop_end(lines, top))) { return false }
  }

  true
}

// Returns whether each plain loop holds only boxes that it can repeat. A loop is plain if just one
// arrow leads out of the boxes that it repeats, and every loop among those is plain too.
pub fn plain_loops_repeat_all(lines: [Line], chart: Chart) -> Bool {
  (next, arrows) = (next_lines(lines), arrows_between_steps(lines, chart))
  var earlier = List.filled(lines.size, List<Size>())
  for from, targets in next {
    for to in targets { earlier[to].push(from) }
  }

  // A loop is looked at after those inside it.
  var not_plain = List<Size>()
  for top, line in reverse lines {
    if not line.step.opens_loop() { continue }
    end = loop_end(lines, top)
    (is_read, leads_back) = (walk(next, top, end), walk(earlier, top, end))
    if not_plain.any(inner => inner < end and is_read[inner - top] and leads_back[inner - top]) {
      not_plain.push(top)
      continue
    }

    var is_repeated = List.filled(chart.size(), false), holds_more = false
    for at, held in lines[top..end] {
      id = held.step.first_box() else continue
      if is_read[at] and leads_back[at] { is_repeated[id] = true } else { holds_more = true }
    }

    if arrows.count(((from, to)) => is_repeated[from] and not is_repeated[to]) != 1 {
      not_plain.push(top)
    } else if holds_more {
      return false
    }
  }

  true
}

// Returns the two ends of each arrow. A joined question counts as its first diamond, and its arrows
// to one box as one arrow.
fn arrows_between_steps(lines: [Line], chart: Chart) -> List<(Id, Id)> {
  var counts_as = List.filled_by(chart.size(), id => Id(id))
  for line in lines {
    boxes = line.step.boxes()
    for id in boxes { counts_as[id] = boxes[0] }
  }

  Set.of(chart.arrows().map(((arrow, to)) => (counts_as[arrow.from], counts_as[to]))).keys()
}

// Returns the first line past a loop. A `repeat` has its `until` in it.
fn loop_end(lines: [Line], top: Size) -> Size {
  var end = top + 1
  while end < lines.size and lines[end].depth > lines[top].depth { end += 1 }
  if end < lines.size and lines[top].step is :repeat { end + 1 } else { end }
}

fn returns_to_top(next: [List<Size>], top: Size, end: Size) -> Bool {
  require top < end <= next.size
  claim if result { can_return(next, top, end) }

  is_read = walk(next, top, end)
  for at in top..end {
    if is_read[at - top] and next[at].has(top) { return true }
  }

  false
}

// Returns, for each line from `first` up to `end`, whether `first` leads to it by those lines
// alone.
fn walk(next: [List<Size>], first: Size, end: Size) -> List<Bool> {
  require first < end <= next.size
  claim result.size == end - first
  claim every at in first..end {
    if result[at - first] { can_walk(next, first, end, at) }
  }

  var is_read = List.filled(end - first, false), waiting: List<Size> = [first]
  while waiting.pop() is some(at) {
    // Only lines that a reader can get to are marked.
    invariant every other in first..end {
      if is_read[other - first] { can_walk(next, first, end, other) }
    }

    if not (first <= at < end) or is_read[at - first] { continue }
    is_read[at - first] = true
    proof walk_goes_on(next, first, end, at)
    waiting.extend(next[at])
  }

  is_read
}

spec fn can_return(next: [List<Size>], top: Int, end: Int) -> Bool {
  any last in 0..next.size {
    top <= last < end and can_walk(next, top, end, last) and any to in next[last] { to == top }
  }
}

spec data WalkLength { lines: Int }

// Says that a reader can get from `first` to `to`, passing only lines from `first` up to `end`.
spec fn can_walk(next: [List<Size>], first: Int, end: Int, to: Int) -> Bool {
  any length: WalkLength { can_walk_in(next, first, end, to, length.lines) }
}

spec fn can_walk_in(next: [List<Size>], first: Int, end: Int, to: Int, lines: Int) -> Bool {
  if lines <= 0 { return to == first }
  any from in 0..next.size {
    first <= from < end
      and (any after in next[from] { after == to })
      and can_walk_in(next, first, end, from, lines - 1)
  }
}

proof fn walk_shows_way(next: [List<Size>], first: Int, end: Int, to: Int, length: WalkLength) {
  require can_walk_in(next, first, end, to, length.lines)
  claim can_walk(next, first, end, to)
}

proof fn walk_goes_on(next: [List<Size>], first: Int, end: Int, from: Int) {
  require 0 <= first <= from < end <= next.size, can_walk(next, first, end, from)
  claim every to in next[from] { can_walk(next, first, end, to) } by {
    prove every length: WalkLength {
      if can_walk_in(next, first, end, from, length.lines) { can_walk(next, first, end, to) }
    } by {
      prove can_walk_in(next, first, end, from, max(length.lines, 0))
      walk_shows_way(next, first, end, to, WalkLength { lines: max(length.lines, 0) + 1 })
    }
  }
}
