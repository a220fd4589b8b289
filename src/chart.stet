// A flowchart's boxes and arrows. Where the boxes are drawn is no part of a Chart, so nothing
// that's worked out from one can depend on that.

// A box's position in `Chart.shapes`.
pub type Id = Size

pub const start_id: Id = 0

pub type Exit = next | yes | no

pub table Kind | exits: [Exit] {
  start        | [:next]
  action       | [:next]
  diamond      | [:yes, :no]
  end          | []
}

// A box, with the arrows that leave it. Only the exits that its kind has mean anything.
pub data Shape { kind: Kind, label: Text = "", next: Id? = none, yes: Id? = none, no: Id? = none }

// An arrow is known by where it starts.
pub data Arrow { from: Id, exit: Exit }

pub type Chart { pub readonly shapes: List<Shape> }
  claim @shapes.size > 0 and @shapes[0].kind is :start, "the first box has to be Start"
  claim every id in 1..@shapes.size { @shapes[id].kind is not :start }, "there's a second Start"
  claim every shape in @shapes { shape.points_within(@shapes.size) }, "an arrow leads nowhere"

pub fn exit_for(answer: Bool) -> Exit {
  if answer { :yes } else { :no }
}

pub fn Shape.target(self, exit: Exit) -> Id? {
  match exit {
    :next => @next
    :yes => @yes
    :no => @no
  }
}

// What to call the box on the screen.
pub fn Shape.title(self) -> Str {
  claim if @kind is :action | :diamond and not @label.is_empty() { result == @label }

  match @kind {
    :start => "Start"
    :end => "End"
    :action | :diamond => if @label.is_empty() { "(blank)" } else { @label }
  }
}

// An arrow may lead to any box but Start.
fn is_within(target: Id?, count: Size) -> Bool {
  if target is some(id) { start_id < id < count } else { true }
}

pub fn Shape.points_within(self, count: Size) -> Bool {
  is_within(@next, count) and is_within(@yes, count) and is_within(@no, count)
}

pub fn Chart.new() -> Chart { Chart { shapes: [Shape { kind: :start }] } }

// Returns none unless Start is first and alone, and every arrow leads to another box.
pub fn Chart.of(take shapes: List<Shape>) -> Chart? {
  claim if result is some(chart) { chart.shapes == old shapes }

  if shapes.is_empty() or shapes[0].kind is not :start { return none }
  if shapes[1..].any(shape => shape.kind is :start) { return none }
  if not shapes.all(shape => shape.points_within(shapes.size)) { return none }
  Chart { shapes }
}

pub fn Chart.size(self) -> Size { @shapes.size }

pub fn Chart.target(self, arrow: Arrow) -> Id? { @shapes[arrow.from].target(arrow.exit) }

// Says that this arrow has been drawn, and leads to this box.
pub spec fn Chart.connects(self, arrow: Arrow, to: Id) -> Bool {
  @shapes.get(arrow.from) is some(shape)
    and shape.kind.exits.has(arrow.exit)
    and shape.target(arrow.exit) == to
}

// Returns every arrow that has been drawn, and the box that it leads to.
pub fn Chart.arrows(self) -> List<(Arrow, Id)> {
  claim every found in result { @connects(found.0, found.1) }
  claim every arrow: Arrow {
    every to: Id {
      if @connects(arrow, to) { result.has((arrow, to)) }
    }
  }

  var arrows = List<(Arrow, Id)>()
  for from, shape in @shapes {
    for at, exit in shape.kind.exits {
      invariant every arrow: Arrow {
        every to: Id {
          is_done =
            arrow.from < from or (arrow.from == from and shape.kind.exits[..at].has(arrow.exit))
          if @connects(arrow, to) and is_done { arrows.has((arrow, to)) }
        }
      }

      if shape.target(exit) is some(to) { arrows.push((Arrow { from, exit }, to)) }
    }
  }

  arrows
}

pub fn Chart.add(edit self, kind: Kind, label: Str) -> Id {
  require kind is not :start
  claim result == (old @shapes).size and @shapes.size == result + 1
  claim (old @shapes).is_prefix_of(@shapes)

  @shapes.push(Shape { kind, label })
  @shapes.size - 1
}

pub fn Chart.relabel(edit self, id: Id, label: Str) {
  claim @shapes.size == (old @shapes).size
  claim @shapes == (old @shapes).with_item_at(id, Shape { ..(old @shapes)[id], label })

  @shapes[id].label = label
}

// Points the arrow at a box, or erases it if `to` is none.
pub fn Chart.connect(edit self, arrow: Arrow, to: Id?) {
  require is_within(to, @shapes.size)
  claim @shapes.size == (old @shapes).size
  claim is_connected(self, old self, arrow, to)

  match arrow.exit {
    :next => @shapes[arrow.from].next = to
    :yes => @shapes[arrow.from].yes = to
    :no => @shapes[arrow.from].no = to
  }
}

// Says that the arrow leads to `to`, and that nothing else has changed.
pub spec fn is_connected(after: Chart, before: Chart, arrow: Arrow, to: Id?) -> Bool {
  after.shapes.size == before.shapes.size and every from, was in before.shapes {
    after.shapes[from].kind == was.kind
      and after.shapes[from].label == was.label
      and every exit: Exit {
        after.shapes[from].target(exit)
          == if arrow.from == from and arrow.exit == exit { to } else { was.target(exit) }
      }
  }
}

// Adds a twin of a box, with the same label and exits, and moves these arrows from the box to it.
pub fn Chart.copy_box(edit self, id: Id, arrows: [Arrow]) {
  require start_id < id < @shapes.size
  claim has_twin(self, old self, id)

  twin = @shapes.size
  var shapes = List<Shape>()
  for from, shape in @shapes {
    invariant shapes.size == from
    invariant every done in 0..from { is_alike(shapes[done], @shapes[done], id, twin) }

    var moved = copy shape
    if shape.next == id and arrows.has(Arrow { from, exit: :next }) { moved.next = twin }
    if shape.yes == id and arrows.has(Arrow { from, exit: :yes }) { moved.yes = twin }
    if shape.no == id and arrows.has(Arrow { from, exit: :no }) { moved.no = twin }
    shapes.push(moved)
  }

  shapes.push(@shapes[id])
  @shapes = shapes
}

// Says that `after` is `before` with one more box, a twin of `id`, which some arrows lead to
// instead.
pub spec fn has_twin(after: Chart, before: Chart, id: Int) -> Bool {
  twin = before.shapes.size
  0 < id < twin
    and after.shapes.size == twin + 1
    and after.shapes[twin] == before.shapes[id]
    and every other in 0..twin {
      is_alike(after.shapes[other], before.shapes[other], id, twin)
    }
}

spec fn is_alike(after: Shape, before: Shape, id: Int, twin: Int) -> Bool {
  after.kind == before.kind
    and after.label == before.label
    and is_same_or_twin(after.next, before.next, id, twin)
    and is_same_or_twin(after.yes, before.yes, id, twin)
    and is_same_or_twin(after.no, before.no, id, twin)
}

pub spec fn is_same_or_twin(after: Id?, before: Id?, id: Int, twin: Int) -> Bool {
  after == before or (after is some(to) and to == twin and before is some(was) and was == id)
}

// Removes a box, and renumbers those after it. If it's an action, the arrows that led to it go on
// to the box that followed it. Otherwise they're erased.
pub fn Chart.remove(edit self, id: Id) {
  require start_id < id < @shapes.size
  claim @shapes.size == (old @shapes).size - 1
  claim keeps_others(self, old self, id)

  heir = if @shapes[id].kind is :action { @shapes[id].next } else { none }
  var shapes = @shapes.map(shape => Shape {
    ..shape,
    next: after_removal(shape.next, id, heir),
    yes: after_removal(shape.yes, id, heir),
    no: after_removal(shape.no, id, heir),
  })

  _ = shapes.remove(id)
  @shapes = shapes
}

// Says that the other boxes, and the arrows between them, have only changed their numbers.
pub spec fn keeps_others(after: Chart, before: Chart, removed: Int) -> Bool {
  every from, was in before.shapes {
    from == removed
      or (after.shapes.get(renumbered(from, removed)) is some(now)
        and is_renumbered(now, was, removed))
  }
}

spec fn renumbered(id: Int, removed: Int) -> Int {
  if id > removed { id - 1 } else { id }
}

spec fn is_renumbered(after: Shape, before: Shape, removed: Int) -> Bool {
  after.kind == before.kind and after.label == before.label and every exit: Exit {
    match before.target(exit) {
      some(was) =>
        was == removed or (after.target(exit) is some(to) and to == renumbered(was, removed))
      none => after.target(exit) is none
    }
  }
}

fn after_removal(target: Id?, removed: Id, heir: Id?) -> Id? {
  id = try if target == removed { heir } else { target }
  if id == removed { none } else if id > removed { id - 1 } else { id }
}
