// Draws random charts for tests: those of tidy programs, and those with something wrong.
import random
import ./chart { Arrow, Chart, Id, exit_for, start_id }

// Draws a tidy program of any form that NOTES.md allows, with its boxes in a random order. Any
// block may end by leaving its loop, restarting it or stopping, and a while or an until is a case
// of that. About one in 7,000 isn't tidy after all, since it relies on a plain loop's holding what
// follows it.
pub fn any_tidy_chart(seed: u64, size: Int) -> Chart {
  var programmer = Programmer.new(seed)
  first = programmer.block(size, Targets { next: programmer.end }, [])
  chart = programmer.finish(first)
  shuffled(chart, edit programmer.rng)
}

// Draws a program in which every loop is a while or an until. `any_tidy_chart` seldom does that, so
// it can't show that such a program comes back with no jumps, and with nothing extra in its loops.
// With `uses_jumps`, a branch may also leave its loop, restart it or stop.
pub fn any_textbook_chart(seed: u64, size: Int, uses_jumps: Bool) -> Chart {
  var programmer = Programmer.new(seed)
  first = programmer.textbook_block(size, Targets { next: programmer.end }, uses_jumps)
  programmer.finish(first)
}

// Returns a chart of the same shape, with other lengths of paths, other sides for yes and no, and
// another order of drawing.
pub fn redrawn(original: Chart, seed: u64) -> Chart {
  var chart = copy original, rng = random.new(seed)
  for from, shape in original.shapes {
    if shape.kind is not :diamond or rng.below(2) == 0 { continue }
    chart.connect(Arrow { from, exit: :yes }, shape.no)
    chart.connect(Arrow { from, exit: :no }, shape.yes)
  }

  for _ in 0..rng.below(12) {
    (arrow, to) = rng.choice(chart.arrows()) else panic("Start has an arrow")
    from = chart.add(:action, "b{chart.size()}")
    chart.connect(arrow, from)
    chart.connect(Arrow { from, exit: :next }, to)
  }

  shuffled(chart, edit rng)
}

// Puts "if P, do M, and then if Q, do A; if either says no, do B; then do Z" on one of a chart's
// arrows. One "go to" is enough to write that.
pub fn with_knot(original: Chart, seed: u64) -> Chart {
  var chart = copy original, rng = random.new(seed)
  (arrow, to) = rng.choice(original.arrows()) else panic("Start has an arrow")
  (p, q) = (chart.add(:diamond, "P"), chart.add(:diamond, "Q"))
  (a, b, z) = (chart.add(:action, "A"), chart.add(:action, "B"), chart.add(:action, "Z"))
  m = chart.add(:action, "M")
  chart.connect(arrow, p)
  for (from, yes) in [(p, m), (q, a)] {
    chart.connect(Arrow { from, exit: :yes }, yes)
    chart.connect(Arrow { from, exit: :no }, b)
  }

  for (from, next) in [(m, q), (a, z), (b, z), (z, to)] {
    chart.connect(Arrow { from, exit: :next }, next)
  }

  chart
}

// Turns some of a chart's diamonds into several that ask one question, of any form.
pub fn with_questions(original: Chart, seed: u64) -> Chart {
  var chart = copy original, rng = random.new(seed)
  for _ in 0..1 + rng.below(8) {
    answers = chart.arrows().filter(((arrow, _)) => arrow.exit is not :next)
    (arrow, _) = rng.choice(answers) else break
    (yes, no) = (chart.shapes[arrow.from].yes, chart.shapes[arrow.from].no)
    if yes is none or no is none or yes == no { continue }
    (from, answer) = (chart.add(:diamond, "b{chart.size()}"), rng.below(2) == 0)
    chart.connect(arrow, from)
    chart.connect(Arrow { from, exit: exit_for(answer) }, yes)
    chart.connect(Arrow { from, exit: exit_for(not answer) }, no)
  }

  chart
}

// Puts a while or an until on one of a chart's arrows.
pub fn with_plain_loop(original: Chart, seed: u64) -> Chart {
  var chart = copy original, rng = random.new(seed)
  (arrow, to) = rng.choice(original.arrows()) else panic("Start has an arrow")
  (question, body) = (chart.add(:diamond, "W"), chart.add(:action, "X"))
  chart.connect(arrow, if rng.below(2) == 0 { question } else { body })
  chart.connect(Arrow { from: question, exit: :yes }, body)
  chart.connect(Arrow { from: question, exit: :no }, to)
  chart.connect(Arrow { from: body, exit: :next }, question)
  chart
}

// Points one of a chart's arrows at any box.
pub fn with_stray_arrow(original: Chart, seed: u64) -> Chart {
  var chart = copy original, rng = random.new(seed)
  (arrow, _) = rng.choice(original.arrows()) else panic("Start has an arrow")
  chart.connect(arrow, 1 + rng.below(chart.size() - 1))
  chart
}

// Draws a column of boxes, most of them diamonds with an arrow back up, so that loops nest deeply
// and are left for the tops of those around them. Few of these charts are tidy.
pub fn any_nest_of_loops(seed: u64, size: Int) -> Chart {
  var chart = Chart.new(), rng = random.new(seed)
  for id in 1..=size {
    _ = chart.add(if rng.below(3) == 0 { :action } else { :diamond }, "b{id}")
  }

  end = chart.add(:end, "")
  for from in start_id..end {
    exits = chart.shapes[from].kind.exits
    onward = if from == end - 1 and rng.below(2) == 0 { 1 + rng.below(size) } else { from + 1 }
    chart.connect(Arrow { from, exit: exits[0] }, onward)
    if exits is [_, exit] {
      chart.connect(Arrow { from, exit }, 1 + rng.below(if rng.below(4) == 0 { end } else { from }))
    }
  }

  redrawn(chart, seed)
}

// Draws a column of boxes whose arrows all lead down, most of them not far, so that branches cross.
pub fn any_chart_with_no_loop(seed: u64, size: Int) -> Chart {
  var chart = Chart.new(), rng = random.new(seed)
  for id in 1..=size {
    _ = chart.add(if rng.below(2) == 0 { :action } else { :diamond }, "b{id}")
  }

  end = chart.add(:end, "")
  for from in start_id..end {
    for at, exit in copy chart.shapes[from].kind.exits {
      reach = if at == 0 and rng.below(4) > 0 { 1 } else { 1 + rng.below(6) }
      chart.connect(Arrow { from, exit }, min(from + reach, end))
    }
  }

  redrawn(chart, seed)
}

fn shuffled(chart: Chart, edit rng: random.Rng) -> Chart {
  var ids = List.filled_by(chart.size(), id => Id(id)), shapes = copy chart.shapes
  rng.shuffle(edit ids[1..])
  for id, shape in chart.shapes {
    edit moved = shapes[ids[id]]
    moved = shape
    moved.next = shape.next.map(to => ids[to])
    moved.yes = shape.yes.map(to => ids[to])
    moved.no = shape.no.map(to => ids[to])
  }

  Chart.of(shapes) else panic("Start is still first")
}

// Where a block can lead: on to what follows it, to its loop's top, and out of that loop.
data Targets { next: Id, top: Id? = none, exit: Id? = none }

// `tops` are blank boxes that stand for the tops of loops until the chart is finished, so that a
// loop may begin with another loop.
type Programmer { chart: Chart, rng: random.Rng, end: Id, tops: List<Id> = [] }

fn Programmer.new(seed: u64) -> Programmer {
  var chart = Chart.new()
  end = chart.add(:end, "")
  Programmer { chart, rng: random.new(seed), end }
}

fn Programmer.finish(edit self, first: Id) -> Chart {
  @chart.connect(Arrow { from: start_id, exit: :next }, first)
  for top in reverse @tops.sorted() { @chart.remove(top) }
  @chart
}

fn Programmer.action(edit self, next: Id) -> Id {
  id = @chart.add(:action, "b{@chart.size()}")
  @chart.connect(Arrow { from: id, exit: :next }, next)
  id
}

fn Programmer.diamond(edit self) -> Id { @chart.add(:diamond, "b{@chart.size()}") }

fn Programmer.top(edit self) -> Id {
  top = @chart.add(:action, "")
  @tops.push(top)
  top
}

// Draws at least `size` steps, and returns the first box. They lead to each of `owed`, which is how
// every box comes to be reached, and every loop to go round.
fn Programmer.block(edit self, size: Int, targets: Targets, owed: [Id]) -> Id {
  if size == 0 {
    if owed.size > 1 { return @choice(0, targets, owed[..1], owed[1..]) }
    ends = [targets.next, targets.next, targets.top, targets.exit, targets.exit, @end]
    return owed.first() else ends[@rng.below(ends.size)] else targets.next
  }

  form = @rng.below(5)
  if form == 0 { return @action(@block(size - 1, targets, owed)) }

  // Half of all loops and choices come last in their block, so that they lead where it does.
  inside = if @rng.below(2) == 0 { size - 1 } else { @rng.below(size) }
  if form <= 2 {
    return @repetition(inside, @block(size - 1 - inside, targets, owed))
  }

  // A jump may be made by either branch, or by what follows them.
  var shares = List.filled(3, List<Id>())
  for id in owed {
    shares[if id == targets.next { 2 } else { @rng.below(3) }].push(id)
  }

  next = @block(size - 1 - inside, targets, shares[2])
  shares[@rng.below(2)].push(next)
  @choice(inside, Targets { ..targets, next }, shares[0], shares[1])
}

fn Programmer.choice(edit self, size: Int, targets: Targets, one: [Id], other: [Id]) -> Id {
  from = @diamond()
  (half, answer) = (@rng.below(size + 1), @rng.below(2) == 0)
  @chart.connect(Arrow { from, exit: exit_for(answer) }, @block(half, targets, one))
  @chart.connect(Arrow { from, exit: exit_for(not answer) }, @block(size - half, targets, other))
  from
}

fn Programmer.repetition(edit self, size: Int, exit: Id) -> Id {
  top = @top()
  var owed: List<Id> = [top, exit, @end, exit]
  owed.truncate(2 + @rng.below(3))
  @rng.shuffle(edit owed)
  first = @block(size, Targets { next: top, top, exit }, owed)
  @chart.connect(Arrow { from: top, exit: :next }, first)
  top
}

// Draws `size` steps, and returns the first box.
fn Programmer.textbook_block(edit self, size: Int, targets: Targets, uses_jumps: Bool) -> Id {
  if size == 0 { return targets.next }
  inside = @rng.below(size)
  rest = @textbook_block(size - 1 - inside, targets, uses_jumps)
  onward = Targets { ..targets, next: rest }
  form = @rng.below(if uses_jumps { 6 } else { 4 })
  if form == 0 { return @action(@textbook_block(inside, onward, uses_jumps)) }

  diamond = @diamond()
  match form {
    1 => {
      half = @rng.below(inside + 1)
      one = @textbook_block(half, onward, uses_jumps)
      @branch(diamond, one, @textbook_block(inside - half, onward, uses_jumps))
    }
    2 => {
      in_while = Targets { next: diamond, top: diamond, exit: rest }
      @branch(diamond, @textbook_block(inside, in_while, uses_jumps), rest)
    }
    3 => {
      top = @top()
      body = @textbook_block(inside, Targets { next: diamond, top, exit: rest }, uses_jumps)
      @chart.connect(Arrow { from: top, exit: :next }, body)
      @branch(diamond, top, rest)
      return top
    }
    else => {
      jumps = [targets.top, targets.exit, Id.of(@end)].filter_map(target => target)
      var jump = jumps[@rng.below(jumps.size)]
      for _ in 0..@rng.below(3) { jump = @action(jump) }
      @branch(diamond, jump, @textbook_block(inside, onward, uses_jumps))
    }
  }

  diamond
}

// Either box may be the one that yes leads to.
fn Programmer.branch(edit self, from: Id, one: Id, other: Id) {
  is_swapped = @rng.below(2) == 0
  @chart.connect(Arrow { from, exit: :yes }, if is_swapped { other } else { one })
  @chart.connect(Arrow { from, exit: :no }, if is_swapped { one } else { other })
}
