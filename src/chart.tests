import ./sketches { Scribble, scribbled, sketch }

test "arrows are listed with the boxes that they lead to" {
  expect sketch("A>Q Q?A,-").arrows() == [
    (Arrow { from: 0, exit: :next }, 1),
    (Arrow { from: 1, exit: :next }, 2),
    (Arrow { from: 2, exit: :yes }, 1),
  ]
}

test "removing an action closes the gap" {
  var chart = sketch("Q?A,A A>B B>Q")
  chart.remove(2)
  expect chart == sketch("Q?B,B B>Q")
}

test "removing a diamond, or an action that leads to itself, erases the arrows into it" {
  var chart = sketch(each("A>Q Q?B,B B", "A>X X>X B"))
  chart.remove(2)
  expect chart == sketch("A B")
}

test "a removal leaves the other arrows on the same boxes" (scribbles: List<Scribble>, pick: u8) {
  if scribbles.is_empty() { return }
  before = scribbled(scribbles)
  removed = 1 + Int(pick) % scribbles.size
  var after = copy before
  after.remove(removed)
  for (arrow, to) in before.arrows() {
    if arrow.from == removed or to == removed { continue }
    from = if arrow.from > removed { arrow.from - 1 } else { arrow.from }
    kept = after.target(Arrow { from, exit: arrow.exit }) else panic("an arrow was lost")
    expect after.shapes[kept].label == before.shapes[to].label
  }
}

test "a list of shapes is a chart only if it's well formed" {
  start = Shape { kind: :start }
  expect Chart.of([start]) == Chart.new()
  expect Chart.of([]) is none and Chart.of([Shape { kind: :end }]) is none
  expect Chart.of([start, start]) is none
  expect Chart.of([Shape { ..start, next: each(0, 1) }]) is none
}
