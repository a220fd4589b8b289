// Finds what's unfinished in a chart: boxes that no path leads to, and diamonds that lack an exit.
import ./chart { Arrow, Chart, Id, Shape, start_id }

// Returns the boxes that no path of arrows from Start leads to.
pub fn unreachable_boxes(chart: Chart) -> List<Id> {
  claim every id in 0..chart.shapes.size { result.has(id) == not is_reachable(chart, id) }
  claim result.size == unreachable_count(chart)

  is_reached = reached(chart)
  var lost = List<Id>()
  for id in 0..chart.size() {
    if not is_reached[id] { lost.push(id) }
  }

  lost
}

// Returns the exits that diamonds lack, even where the diamond can't be reached.
pub fn missing_exits(chart: Chart) -> List<Arrow> {
  claim every id, shape in chart.shapes {
    result.has(Arrow { from: id, exit: :yes }) == (shape.kind is :diamond and shape.yes is none)
      and result.has(Arrow { from: id, exit: :no }) == (shape.kind is :diamond and shape.no is none)
  }

  claim result.size == missing_count(chart)

  var missing = List<Arrow>()
  for from, shape in chart.shapes {
    if shape.kind is not :diamond { continue }
    if shape.yes is none { missing.push(Arrow { from, exit: :yes }) }
    if shape.no is none { missing.push(Arrow { from, exit: :no }) }
  }

  missing
}

// Returns, for each box, whether a path of arrows leads to it from Start.
pub fn reached(chart: Chart) -> List<Bool> {
  claim result.size == chart.shapes.size
  claim every id in 0..result.size { result[id] == is_reachable(chart, id) }

  var is_reached = List.filled(chart.size(), false), waiting: List<Id> = [start_id]
  while waiting.pop() is some(id) {
    // Nothing is marked wrongly.
    invariant every other in 0..is_reached.size {
      if is_reached[other] { is_reachable(chart, other) }
    }

    // Nothing is overlooked: Start, and whatever a marked box leads to, is marked or waiting.
    invariant is_reached[0] or waiting.has(0)
    invariant every from in 0..is_reached.size {
      every to in 0..is_reached.size {
        if is_reached[from] and leads_to(chart.shapes[from], to) {
          is_reached[to] or waiting.has(to)
        }
      }
    }

    if is_reached[id] { continue }
    is_reached[id] = true
    proof targets_are_reachable(chart, id)
    waiting.append(targets(chart.shapes[id]))
  }

  proof closed_marks_are_complete(chart, is_reached)
  is_reached
}

fn targets(shape: Shape) -> List<Id> {
  claim every to: Id { result.has(to) == leads_to(shape, to) }

  var found = List<Id>()
  if shape.kind is :start | :action and shape.next is some(to) { found.push(to) }
  if shape.kind is :diamond and shape.yes is some(to) { found.push(to) }
  if shape.kind is :diamond and shape.no is some(to) { found.push(to) }
  found
}

pub spec fn unreachable_count(chart: Chart) -> Int {
  range_list(0, chart.shapes.size).count(id => not is_reachable(chart, id))
}

pub spec fn missing_count(chart: Chart) -> Int {
  chart.shapes.count(shape => shape.kind is :diamond and shape.yes is none)
    + chart.shapes.count(shape => shape.kind is :diamond and shape.no is none)
}

spec data PathLength { arrows: Int }

// Says that some path of arrows leads from Start to the box.
pub spec fn is_reachable(chart: Chart, id: Int) -> Bool {
  any length: PathLength { is_reached_in(chart, id, length.arrows) }
}

spec fn is_reached_in(chart: Chart, id: Int, arrows: Int) -> Bool {
  if arrows <= 0 { return id == 0 }
  any from in 0..chart.shapes.size {
    leads_to(chart.shapes[from], id) and is_reached_in(chart, from, arrows - 1)
  }
}

spec fn leads_to(shape: Shape, id: Int) -> Bool {
  match shape.kind {
    :start | :action => shape.next is some(to) and to == id
    :diamond => (shape.yes is some(to) and to == id) or (shape.no is some(to) and to == id)
    :end => false
  }
}

proof fn path_shows_reachable(chart: Chart, id: Int, length: PathLength) {
  require is_reached_in(chart, id, length.arrows)
  claim is_reachable(chart, id)
}

proof fn targets_are_reachable(chart: Chart, from: Int) {
  require 0 <= from < chart.shapes.size, is_reachable(chart, from)
  claim every to in 0..chart.shapes.size {
    if leads_to(chart.shapes[from], to) { is_reachable(chart, to) }
  } by {
    prove every length: PathLength {
      if is_reached_in(chart, from, length.arrows) { is_reachable(chart, to) }
    } by {
      prove is_reached_in(chart, from, max(length.arrows, 0))
      path_shows_reachable(chart, to, PathLength { arrows: max(length.arrows, 0) + 1 })
    }
  }
}

// Says that Start is marked, and that no arrow leads from a marked box to one that isn't.
spec fn is_closed(chart: Chart, marks: [Bool]) -> Bool {
  marks.size == chart.shapes.size and marks[0] and every from in 0..marks.size {
    every to in 0..marks.size {
      if marks[from] and leads_to(chart.shapes[from], to) { marks[to] }
    }
  }
}

proof fn closed_marks_cover_paths(chart: Chart, marks: [Bool], arrows: Int) {
  require is_closed(chart, marks)
  claim every id in 0..marks.size {
    if is_reached_in(chart, id, arrows) { marks[id] }
  }

  if arrows > 0 { closed_marks_cover_paths(chart, marks, arrows - 1) }
}

proof fn closed_marks_are_complete(chart: Chart, marks: [Bool]) {
  require is_closed(chart, marks)
  claim every id in 0..marks.size {
    if is_reachable(chart, id) { marks[id] }
  } by {
    prove every length: PathLength {
      if is_reached_in(chart, id, length.arrows) { marks[id] }
    } by {
      closed_marks_cover_paths(chart, marks, length.arrows)
    }
  }
}
