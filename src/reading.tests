import ./chart { Arrow }
import ./sketches { indented, question, sketch, yes }
import ./steps { Step }

test "no lines describe an empty chart" {
  expect is_faithful([], sketch("")) and not is_faithful([], sketch("A"))
}

test "both branches of a choice carry on below it" {
  lines = indented([(0, :if_so(yes(1))), (1, :act(2)), (0, :otherwise), (1, :act(3)), (0, :act(4))])
  expect is_faithful(lines, sketch("Q?A,B A>C B>C C"))
  expect not is_faithful(lines, sketch(each("Q?B,A A>C B>C C", "Q?A,B A>B B>C C")))
}

test "while asks first, and until asks last" {
  asks_first = indented([(0, :while_so(yes(1))), (1, :act(2))])
  expect is_faithful(asks_first, sketch("Q?A,. A>Q"))
  expect not is_faithful(asks_first, sketch("Q?A,. A"))

  asks_last = indented([(0, :repeat), (1, :act(1)), (0, :until(yes(2)))])
  expect is_faithful(asks_last, sketch("A>Q Q?.,A"))
  expect not is_faithful(asks_last, sketch("A>Q Q?A,."))
}

test "each kind of jump lands where its words say" {
  (jump, lands_on) = each(
    (Step.leave_loop, "B"),
    (Step.restart_loop, "A"),
    (Step.nothing, "Q"),
    (Step.stop, "."),
    (Step.go_to(2, [Arrow { from: 2, exit: :yes }]), "P"),
    (Step.missing(Arrow { from: 2, exit: :yes }), "-"),
  )

  lines = indented([
    (0, :repeat),
    (1, :act(1)),
    (1, :if_so(yes(2))),
    (2, jump),
    (0, :until(yes(3))),
    (0, :act(4)),
  ])

  for target in ["A", "P", "Q", "B", ".", "-"] {
    expect is_faithful(lines, sketch("A>P P?{target},Q Q?B,A B")) == (target == lands_on)
  }
}

test "lines that make no sense describe no chart" {
  source = sketch("A>Q Q?.,A")
  expect described_chart(indented([(1, :act(1))]), source) is none
  expect described_chart(indented([(0, :if_so(yes(2)))]), source) is none
  expect described_chart(indented([(0, :leave_loop)]), source) is none
  expect described_chart(indented([(0, :repeat), (1, :act(1))]), source) is none
  expect described_chart(indented([(0, :act(1)), (0, :until(yes(2)))]), source) is none
  expect described_chart(indented([(0, :forever), (1, :nothing)]), source) is none
}

test "a go to or a stuck has to name the arrow that leads to it" {
  named = Arrow { from: each(0, 1, 2), exit: each(:next, :yes, :no) }
  jump = each(Step.go_to(0, [named]), Step.missing(named))
  lines = indented([(0, :if_so(yes(1))), (1, :act(2)), (0, :otherwise), (1, jump)])
  expect names_right_arrows(lines) == (named == Arrow { from: 1, exit: :no })
}

test "a go to that names one arrow can't stand for two, or for none" {
  jump = Step.go_to(0, [Arrow { from: 2, exit: :next }])
  expect names_right_arrows(indented([(0, :if_so(yes(1))), (1, :act(2)), (1, jump)]))
  expect not names_right_arrows(indented([(0, :if_so(yes(1))), (1, :act(2)), (0, jump)]))
  expect not names_right_arrows(indented([(0, :act(2)), (0, :stop), (0, jump)]))
}

test "a go to can't name an arrow that doesn't lead to it, or none at all" {
  (right, wrong) = (Arrow { from: 2, exit: :next }, Arrow { from: 1, exit: :no })
  named: List<List<Arrow>> = [[], [right, wrong], [right, right]]
  for arrows in named {
    lines = indented([(0, :if_so(yes(1))), (1, :act(2)), (1, :go_to(0, arrows))])
    expect not names_right_arrows(lines)
  }
}

test "a joined question has to ask just what the chart asks, in its order" {
  asked = each("1 and -2", "1 and 2", "-2 and 1", "1 or -2", "1", "1 -2", "1 and -2 and -2")
  lines = indented([(0, :if_so(question(asked))), (1, :act(3))])
  expect is_faithful(lines, sketch("P?Q,. Q?.,A A")) == (asked == "1 and -2")
}

test "a go to under a joined question has to name all of its arrows" {
  (first, second) = (Arrow { from: 1, exit: :yes }, Arrow { from: 2, exit: :no })
  choices: List<List<Arrow>> = [[first], [second], [first, second]]
  (asked, right) = each(("1 and -2", 1), ("1 or -2", 2))
  for at, arrows in choices {
    lines = indented([(0, :if_so(question(asked))), (1, :go_to(0, arrows))])
    expect names_right_arrows(lines) == (at == right)
  }
}

test "an otherwise if is asked only when the branch before it wasn't taken" {
  lines = indented([(0, :if_so(yes(1))), (1, :act(2)), (0, :otherwise_if(yes(3))), (1, :act(4))])
  expect is_faithful(lines, sketch("P?A,Q A>. Q?B,. B"))
  expect not is_faithful(lines, sketch(each("P?A,Q A>Q Q?B,. B", "P?A,B A>. Q?B,. B")))
}
