import ./chart { Arrow }
import ./sketches { indented, yes }
import ./steps { Step }

fn go_to(line: Size) -> Step { :go_to(line, Arrow { from: 1, exit: :yes }) }

test "a loop goes round by its end, by a restart or by a go to, and in no other way" {
  (last, goes_round) = each(
    (Step.nothing, true),
    (Step.restart_loop, true),
    (go_to(0), true),
    (go_to(1), false),
    (Step.leave_loop, false),
    (Step.stop, false),
    (Step.missing(Arrow { from: 1, exit: :yes }), false),
  )

  opening = each(Step.forever, Step.while_so(yes(1)))
  expect loops_go_round(indented([(0, opening), (1, :act(2)), (1, last)])) == goes_round
}

test "a repeat goes round only if its until can be reached" {
  (last, goes_round) = each((Step.act(1), true), (Step.leave_loop, false))
  expect loops_go_round(indented([(0, :repeat), (1, last), (0, :until(yes(2)))])) == goes_round
}

test "one branch is enough to go round by" {
  (other, goes_round) = each((Step.act(2), true), (Step.stop, false))
  lines =
    indented([(0, :forever), (1, :if_so(yes(1))), (2, :leave_loop), (1, :otherwise), (2, other)])
  expect loops_go_round(lines) == goes_round
}

test "an inner loop doesn't go round by way of the outer one, nor the outer by the inner" {
  (last, goes_round) = each((Step.act(2), true), (Step.leave_loop, false))
  expect loops_go_round(indented([
    (0, :forever),
    (1, :forever),
    (2, :if_so(yes(1))),
    (3, :leave_loop),
    (2, last),
  ])) == goes_round
  expect not loops_go_round(indented([(0, :forever), (1, :forever), (2, :act(1))]))
}

test "a loop doesn't go round by a go to that's after it" {
  expect not loops_go_round(indented([
    (0, :forever),
    (1, :act(1)),
    (1, :leave_loop),
    (0, go_to(0)),
  ]))
}

test "a loop that no reader gets to can't go round" {
  (first, goes_round) = each((Step.act(1), true), (Step.stop, false))
  expect loops_go_round(indented([(0, first), (0, :forever), (1, :act(2))])) == goes_round
}
