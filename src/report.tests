import ./chart { exit_for }
import ./sketches { Scribble, scribbled, sketch }

fn Report.answer_shades(self, from: Id) -> (Shade?, Shade?) {
  (@shade_of_answer(Arrow { from, exit: :yes }), @shade_of_answer(Arrow { from, exit: :no }))
}

const yes_shade = some(Shade.of_branch(true, false))
const no_shade = some(Shade.of_branch(false, false))

test "tangles come first among the notes, then missing exits, then unreachable boxes" {
  notes = Report.of(sketch("P?A,B A>B B>Q Q?A,- Lost")).notes()
  expect notes is [:tangle(_), :missing_exit(_), :unreachable(_)]
  expect notes.map(note => note.box()) == [1, 4, 5]
}

test "a branch inside a loop shows both shades" {
  report = Report.of(sketch("W?Q,Z Q?A,B A>W B>W Z"))
  expect [1, 2, 3, 4].all(id => report.shade_around(id) == :of_loop(0))
  expect report.shade_inside(3) == :of_branch(true, false)
  expect report.shade_inside(4) == :of_branch(false, false)
  expect report.shade_around(5) is none and report.shade_inside(5) is none
}

test "an until's diamond is shaded with its loop" {
  expect Report.of(sketch("A>Q Q?A,.")).shade_around(2) == :of_loop(0)
}

test "an inner loop has the outer one's shade on its rim" {
  report = Report.of(sketch("P?Q,. Q?A,P A>Q"))
  expect report.shade_around(3) == :of_loop(1) and report.rim_shades(3) == [:of_loop(0)]
  expect report.rim_shades(1) == []
}

test "every loop is shaded around some box or on its rim, and unlike the loop around it" (
  scribbles: List<Scribble>,
) {
  report = Report.of(scribbled(scribbles))
  for at, line in report.lines {
    if not line.step.opens_loop() { continue }
    expect report.line_of.keys().any(id => {
      level = report.loops_of(id).find(at) else return false
      (report.rim_shades(id).get(level) else report.shade_around(id)) == report.shades[at]
    })

    outer =
      report.blocks[at].last_where(block => block != at and report.lines[block].step.opens_loop())
    if outer is some(block) { expect report.shades[block] != report.shades[at] }
  }
}

test "an answer has its branch's shade, even if that branch has no box" {
  report = Report.of(sketch("A>P P?.,Q Q?B,C B>A C>A"))
  shades = [2, 3].flat_map(from => [true, false].map(answer => report.shade_of_answer(Arrow {
    from,
    exit: exit_for(answer),
  })))

  expect shades == [
    Shade.of_branch(true, false),
    none,
    Shade.of_branch(true, false),
    Shade.of_branch(false, false),
  ]
}

test "in a joined question, an answer has the shade of the branch that it settles on, if any" {
  report = Report.of(sketch("P?Q,B Q?B,A A>Z B>Z Z"))
  expect report.shade_inside(3) == yes_shade and report.shade_inside(4) == no_shade
  expect report.answer_shades(1) == (none, no_shade)
  expect report.answer_shades(2) == (no_shade, yes_shade)
}

test "every diamond of a joined until is shaded with its loop" {
  report = Report.of(sketch("A>P P?A,Q Q?A,."))
  expect [2, 3].all(id => report.shade_around(id) == :of_loop(0))
}

test "a ladder's diamonds have their steps' numbers, and its branches are all shaded as outermost" {
  report = Report.of(sketch("P?A,Q Q?A,R R?B,S S?C,D A>Z B>Z C>Z D>Z Z"))
  expect [1, 2, 3, 4].map(id => report.line_of[id] + 1) == [1, 1, 3, 5]
  expect [1, 2, 3, 4].all(id => report.shade_inside(id) is none and report.shade_around(id) is none)
  expect [5, 6, 7, 8].map(id => report.shade_inside(id))
    == [yes_shade, yes_shade, yes_shade, no_shade]
  expect report.answer_shades(3) == (yes_shade, none)
  expect report.answer_shades(4) == (yes_shade, no_shade)
}
