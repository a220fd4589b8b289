// Draws the charts of random tidy programs, and expects to get tidy programs back.
import random
import ./sketches { sketch }

data Targets { end: Id, top: Id? = none, exit: Id? = none }

type Author { chart: Chart, rng: random.Rng, uses_jumps: Bool }

fn Author.action(edit self, next: Id) -> Id {
  id = @chart.add(:action, "b{@chart.size()}")
  @chart.connect(Arrow { from: id, exit: :next }, next)
  id
}

fn Author.diamond(edit self) -> Id { @chart.add(:diamond, "b{@chart.size()}") }

fn Author.branch(edit self, from: Id, one: Id, other: Id) {
  is_swapped = @rng.below(2) == 0
  @chart.connect(Arrow { from, exit: :yes }, if is_swapped { other } else { one })
  @chart.connect(Arrow { from, exit: :no }, if is_swapped { one } else { other })
}

// Draws `size` steps that lead to `next`, and returns the first box.
fn Author.steps(edit self, size: Int, next: Id, targets: Targets) -> Id {
  if size == 0 { return next }
  inside = @rng.below(size)
  rest = @steps(size - 1 - inside, next, targets)
  form = @rng.below(if @uses_jumps { 6 } else { 4 })
  if form == 0 { return @action(@steps(inside, rest, targets)) }

  diamond = @diamond()
  match form {
    1 => {
      half = @rng.below(inside + 1)
      @branch(diamond, @steps(half, rest, targets), @steps(inside - half, rest, targets))
    }
    2 => @branch(
      diamond,
      @steps(inside, diamond, Targets { ..targets, top: diamond, exit: rest }),
      rest,
    )
    3 => {
      // This blank box is removed at the end, so that the loop may begin with another loop.
      top = @chart.add(:action, "")
      body = @steps(inside, diamond, Targets { ..targets, top, exit: rest })
      @chart.connect(Arrow { from: top, exit: :next }, body)
      @branch(diamond, top, rest)
      return top
    }
    else => {
      jumps = [targets.top, targets.exit, Id.of(targets.end)].filter_map(target => target)
      var jump = jumps[@rng.below(jumps.size)]
      for _ in 0..@rng.below(3) { jump = @action(jump) }
      @branch(diamond, jump, @steps(inside, rest, targets))
    }
  }

  diamond
}

fn tidy_chart(seed: u64, size: Int, uses_jumps: Bool) -> Chart {
  var author = Author { chart: Chart.new(), rng: random.new(seed), uses_jumps }
  end = author.chart.add(:end, "")
  first = author.steps(size, end, Targets { end })
  author.chart.connect(Arrow { from: 0, exit: :next }, first)
  while author.chart.shapes.find_where(shape => shape.kind is :action and shape.label == "")
      is some(blank) {
    author.chart.remove(blank)
  }

  author.chart
}

// A loop's own test becomes its "while" or its "until", so it doesn't count as a jump.
fn without_loop_test(body: [Part]) -> [Part] {
  match body {
    [:choice(_, [:jump(:leave_loop)], []), ..] => body[1..]
    [.., :choice(_, [:jump(:leave_loop)], [])] => body[..body.size - 1]
    else => body
  }
}

fn jumps_in(parts: [Part]) -> List<Jump> {
  parts.flat_map(part => match part {
    :choice(_, if_so, if_not) => jumps_in(if_so) + jumps_in(if_not)
    :repetition(_, body) => jumps_in(without_loop_test(body))
    :jump(jump) => [jump]
    :act(_) | :missing(_) => []
  })
}

fn has_go_to(chart: Chart) -> Bool { jumps_in(outline(chart)).any(jump => jump is :go_to(_, _)) }

test "a chart of plain choices, whiles and untils is written with no jumps at all" {
  for seed in 0..3000 {
    expect jumps_in(outline(tidy_chart(u64(seed), seed % 30, uses_jumps: false))) == []
  }
}

test "a chart that also leaves loops, restarts them and stops early needs no go to" {
  for seed in 0..9000 {
    expect not has_go_to(tidy_chart(u64(seed), seed % 30, uses_jumps: true))
  }
}

test "the exit that carries on is written after the loop, even if it isn't the first" {
  expect not has_go_to(sketch("O?P,Z P?Fail,Q Q?P,Z Fail Z"))
  expect not has_go_to(sketch("O?P,Z P?A,Q Q?P,B A>Z B>Z Z"))
}
