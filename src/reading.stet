// What written steps mean. This follows them as a person would, by their keywords and indentation
// alone, and draws the chart that they describe. It shares nothing with the code that writes them.
import ./asking { Lead, forks, is_well_formed, outcomes }
import ./behavior { behave_alike, is_unfolding }
import ./chart { Arrow, Chart, Id, Shape, exit_for, start_id }
import ./steps { Line, parents }

// Returns whether the lines do just what the chart does.
pub fn is_faithful(lines: [Line], chart: Chart) -> Bool {
  claim if result {
    described_chart(lines, chart) is some(described) and behave_alike(described, chart)
  }

  described = described_chart(lines, chart) else return false
  var origins: List<Id?> = [start_id]
  for id in lines.flat_map(line => line.step.boxes()) { origins.push(id) }
  origins.push(none)
  is_unfolding(described, chart, origins)
}

// Returns a chart that has Start, then each box that's written, and then an End. Only labels are
// taken from `source`. It's none if the lines make no sense, as when one leaves a loop that it
// isn't in.
pub fn described_chart(lines: [Line], source: Chart) -> Chart? {
  if not is_well_indented(lines) { return none }
  if lines.any(line => line.step.question() is some(asked) and not is_well_formed(asked)) {
    return none
  }

  reader = Reader.new(lines)
  var shapes: List<Shape> = [Shape { kind: :start, next: try reader.next_box(:at(0)) }]
  for at in 0..lines.size { shapes.append(try reader.shapes_of(at, source)) }
  shapes.push(Shape { kind: :end })
  Chart.of(shapes)
}

// Returns, for each line, the lines that may be read straight after it.
pub fn next_lines(lines: [Line]) -> List<List<Size>> {
  claim result.size == lines.size

  reader = Reader.new(lines)
  List.filled_by(lines.size, at => {
    places: [Place?; 2] = match reader.branches(at) {
      some((if_so, if_not)) => [if_so, if_not]
      none => [reader.onward(at), none]
    }

    places.filter_map(place => reader.line_at(try place))
  })
}

// Returns whether each "go to" and each "stuck" names just the arrows by which it's reached, in the
// order that their boxes are written.
pub fn names_right_arrows(lines: [Line]) -> Bool {
  reader = Reader.new(lines)
  var met_by = List.filled(lines.size, List<Arrow>())
  for (arrow, start) in reader.arrows() {
    var next = reader.line_at(start)
    for _ in 0..lines.size {
      at = next else break
      if lines[at].step.first_box() is not none { break }
      met_by[at].push(arrow)
      next = reader.line_at(reader.onward(at) else break)
    }
  }

  every at, line in lines {
    line.step is not :go_to(_, _) | :missing(_)
      or (not met_by[at].is_empty() and met_by[at] == line.step.arrows())
  }
}

// A block is indented one level further than the line that opens it, and is never empty.
fn is_well_indented(lines: [Line]) -> Bool {
  var deepest = 0, must_indent = false
  for line in lines {
    if line.depth > deepest or (must_indent and line.depth < deepest) { return false }
    must_indent = line.step.opens_block()
    deepest = line.depth + if must_indent { 1 } else { 0 }
  }

  not must_indent
}

// Where a reader's finger is: on a line, or done with a line and with the block under it.
type Place = at(Size) | after(Size)

type Arrival = box(Id) | stuck

// `siblings` has the next line of the same block, for each line. `first_ids` has where each line's
// boxes begin in the chart that's described, and then its End.
type Reader { lines: [Line], parents: List<Size?>, siblings: List<Size?>, first_ids: List<Id> }

fn Reader.new(lines: [Line]) -> Reader {
  var siblings = List<Size?>.filled(lines.size, none), latest = List<Size>()
  var first_ids: List<Id> = [start_id + 1]
  for at, line in lines {
    first_ids.push(first_ids[at] + line.step.boxes().size)
    if latest.get(line.depth) is some(previous) { siblings[previous] = at }
    latest.truncate(line.depth)
    latest.push(at)
  }

  Reader { lines, parents: parents(lines), siblings, first_ids }
}

fn Reader.shapes_of(self, at: Size, source: Chart) -> List<Shape>? {
  if @lines[at].step is :act(id) {
    label = (try source.shapes.get(id)).label
    return [Shape { kind: :action, label, next: try @next_box(:after(at)) }]
  }

  var diamonds = List<Shape>()
  for fork in forks(@lines[at].step.question() else return diamonds) {
    label = (try source.shapes.get(fork.test.diamond)).label
    yes = try @arrival_by(if fork.test.answer { fork.if_so } else { fork.if_not }, at)
    no = try @arrival_by(if fork.test.answer { fork.if_not } else { fork.if_so }, at)
    diamonds.push(Shape { kind: :diamond, label, yes: yes.target(), no: no.target() })
  }

  diamonds
}

// Returns where a line that asks leads if its test holds, and where if it doesn't.
fn Reader.branches(self, at: Size) -> (Place, Place)? {
  match @lines[at].step {
    :if_so(_) | :otherwise_if(_) => (:at(at + 1), @other_branch(at) else :after(at))
    :while_so(_) => (:at(at + 1), :after(at))
    :until(_) => {
      opening = try @siblings[..at].find_last_where(sibling => sibling == at)
      if @lines[opening].step is not :repeat { return none }
      (:after(at), :at(opening))
    }
    else => none
  }
}

fn Reader.other_branch(self, choice: Size) -> Place? {
  next = try @siblings[choice]
  match @lines[next].step {
    :otherwise_if(_) => :at(next)
    :otherwise => :at(next + 1)
    else => none
  }
}

// Returns where a line that doesn't ask leads, unless the steps end there.
fn Reader.onward(self, at: Size) -> Place? {
  match @lines[at].step {
    :act(_) | :otherwise | :nothing => :after(at)
    :repeat | :forever => :at(at + 1)
    :restart_loop => :at(try @loop_around(at))
    :leave_loop => :after(try @last_of_loop(try @loop_around(at)))
    :go_to(line, _) => :at(line)
    :if_so(_) | :otherwise_if(_) | :while_so(_) | :until(_) | :stop | :missing(_) => none
  }
}

// Returns each arrow that leaves Start or a step, and where a reader who takes it is put.
fn Reader.arrows(self) -> List<(Arrow, Place)> {
  var found: List<(Arrow, Place)> = [(Arrow { from: start_id, exit: :next }, :at(0))]
  for at, line in @lines {
    if line.step is :act(from) { found.push((Arrow { from, exit: :next }, :after(at))) }
    (if_so, if_not) = @branches(at) else continue
    for (arrow, holds) in outcomes(line.step.question() else panic("a line with branches asks")) {
      found.push((arrow, if holds { if_so } else { if_not }))
    }
  }

  found
}

// Follows an answer to a part of this line's question.
fn Reader.arrival_by(self, lead: Lead, at: Size) -> Arrival? {
  (if_so, if_not) = try @branches(at)
  match lead {
    :part(position) => :box(@first_ids[at] + position)
    :outcome(holds) => @arrival(if holds { if_so } else { if_not })
  }
}

fn Arrival.target(self) -> Id? {
  if self is :box(id) { id } else { none }
}

fn Reader.next_box(self, from: Place) -> Id? { (try @arrival(from)).target() }

// Reads on to the next line that acts, asks or ends the steps.
fn Reader.arrival(self, from: Place) -> Arrival? {
  end = Arrival.box(@first_ids[@lines.size])
  var place = from

  // A reader who takes more turns than there are places is going round in a circle.
  for _ in 0..=2 * @lines.size {
    place = match place {
      :at(at) if at == @lines.size => return end
      :at(at) => match (try @lines.get(at)).step {
        :act(_) | :if_so(_) | :otherwise_if(_) | :while_so(_) | :until(_) =>
          return :box(@first_ids[at])
        :stop => return end
        :missing(_) => return :stuck
        else => try @onward(at)
      }
      :after(at) => try @place_after(at)
    }
  }

  none
}

// Returns the line that's read next from a place, or none past the last.
fn Reader.line_at(self, from: Place) -> Size? {
  var place = from
  loop {
    match place {
      :at(at) => return if at < @lines.size { at } else { none }
      :after(at) => place = try @place_after(at)
    }
  }
}

fn Reader.place_after(self, at: Size) -> Place? {
  if @siblings[at] is some(next) {
    // Once one branch is done, the questions of the others aren't asked.
    return if @lines[next].step is :otherwise_if(_) { :after(next) } else { :at(next) }
  }

  parent = @parents[at] else return :at(@lines.size)
  if @lines[parent].step.opens_loop() { :at(try @last_of_loop(parent)) } else { :after(parent) }
}

fn Reader.loop_around(self, at: Size) -> Size? {
  var parent = try @parents[at]
  while not @lines[parent].step.opens_loop() { parent = try @parents[parent] }
  parent
}

// Returns a `repeat`'s `until`, or for any other loop, the line that opens it.
fn Reader.last_of_loop(self, opening: Size) -> Size? {
  if @lines[opening].step is not :repeat { return opening }
  until = try @siblings[opening]
  if @lines[until].step is :until(_) { until } else { none }
}
