import ./chart { Arrow }
import ./sketches { indented, question, sketch, yes }
import ./steps { Step }

fn go_to(line: Size) -> Step { :go_to(line, [Arrow { from: 1, exit: :yes }]) }

test "a loop goes round by its end, by a restart or by a go to, and in no other way" {
  (last, goes_round) = each(
    (Step.nothing, true),
    (Step.restart_loop, true),
    (go_to(0), true),
    (go_to(1), false),
    (Step.leave_loop, false),
    (Step.stop, false),
    (Step.missing(Arrow { from: 1, exit: :yes }), false),
  )

  opening = each(Step.forever, Step.while_so(yes(1)))
  expect loops_go_round(indented([(0, opening), (1, :act(2)), (1, last)])) == goes_round
}

test "a repeat goes round only if its until can be reached" {
  (last, goes_round) = each((Step.act(1), true), (Step.leave_loop, false))
  expect loops_go_round(indented([(0, :repeat), (1, last), (0, :until(yes(2)))])) == goes_round
}

test "one branch is enough to go round by" {
  (other, goes_round) = each((Step.act(2), true), (Step.stop, false))
  lines =
    indented([(0, :forever), (1, :if_so(yes(1))), (2, :leave_loop), (1, :otherwise), (2, other)])
  expect loops_go_round(lines) == goes_round
}

test "an inner loop doesn't go round by way of the outer one, nor the outer by the inner" {
  (last, goes_round) = each((Step.act(2), true), (Step.leave_loop, false))
  expect loops_go_round(indented([
    (0, :forever),
    (1, :forever),
    (2, :if_so(yes(1))),
    (3, :leave_loop),
    (2, last),
  ])) == goes_round
  expect not loops_go_round(indented([(0, :forever), (1, :forever), (2, :act(1))]))
}

test "a loop doesn't go round by a go to that's after it" {
  expect not loops_go_round(indented([
    (0, :forever),
    (1, :act(1)),
    (1, :leave_loop),
    (0, go_to(0)),
  ]))
}

test "a loop that no reader gets to can't go round" {
  (first, goes_round) = each((Step.act(1), true), (Step.stop, false))
  expect loops_go_round(indented([(0, first), (0, :forever), (1, :act(2))])) == goes_round
}

test "a loop with one way out can't hold what follows it" {
  chart = sketch("Q?B,A A>Q B")
  inside: List<(Size, Step)> = [
    (0, :forever),
    (1, :if_so(yes(1))),
    (2, :act(3)),
    (2, :stop),
    (1, :act(2)),
  ]
  after: List<(Size, Step)> = [
    (0, :forever),
    (1, :if_so(yes(1))),
    (2, :leave_loop),
    (1, :act(2)),
    (0, :act(3)),
  ]
  expect not plain_loops_repeat_all(indented(inside), chart)
  expect plain_loops_repeat_all(indented(after), chart)
}

test "an arrow to an End is a second way out, but a missing exit isn't" {
  (drawn, other, may_hold) = each(
    ("Q?B,R R?.,Q B", Step.stop, true),
    ("Q?B,R R?-,Q B", Step.missing(Arrow { from: 2, exit: :yes }), false),
  )

  lines = indented([
    (0, :forever),
    (1, :if_so(yes(1))),
    (2, :act(3)),
    (2, :stop),
    (1, :if_so(yes(2))),
    (2, other),
  ])

  expect plain_loops_repeat_all(lines, sketch(drawn)) == may_hold
}

// In each chart, the loop at Q has one way out, and the loop at R has two.
test "a loop isn't plain if it repeats one that isn't, but merely holding one is no excuse" {
  search: List<(Size, Step)> = [(2, :while_so(yes(2))), (3, :if_so(yes(3))), (4, :leave_loop)]
  opening: List<(Size, Step)> = [(0, :forever), (1, :if_so(yes(1)))]
  repeating = opening + search + [(2, :restart_loop), (1, :act(4)), (1, :stop)]
  holding = opening + search + [(2, :act(4)), (2, :stop)]
  expect plain_loops_repeat_all(indented(repeating), sketch("Q?R,B R?S,Q S?Q,R B"))
  expect not plain_loops_repeat_all(indented(holding), sketch("Q?R,Q R?S,B S?B,R B"))
}

test "an inner loop can't hold a box that only the outer one repeats" {
  lines = indented([
    (0, :while_so(yes(1))),
    (1, :forever),
    (2, :if_so(yes(2))),
    (3, :act(3)),
    (3, :leave_loop),
  ])

  expect not plain_loops_repeat_all(lines, sketch("P?Q,. Q?A,Q A>P"))
}

test "a joined question's arrows to one box are one way out" {
  lines = indented([(0, :forever), (1, :if_so(question("1 or 2"))), (2, :act(3)), (2, :stop)])
  expect not plain_loops_repeat_all(lines, sketch("P?B,Q Q?B,P B"))
}
