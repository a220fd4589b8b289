import ./sketches { sketch }
import ./writer { write_steps }

// Returns each tangle's arrows as "box exit", with its fault.
fn tangles_of(drawn: Str) -> List<(Text, Fault)> {
  chart = sketch(drawn)
  find_tangles(chart, write_steps(chart)).map(tangle => {
    names = tangle.arrows.map(arrow => "{chart.shapes[arrow.from].label} {arrow.exit.name}")
    (names.join(", "), tangle.fault)
  })
}

pub fn tangles_in(chart: Chart) -> List<Tangle> { find_tangles(chart, write_steps(chart)) }

test "a tidy chart has no tangles" { expect tangles_of("P?A,Q A>Q Q?P,.") == [] }

test "an arrow into the middle of a loop is picked out" {
  entered = Loop { head: 2, members: Set.of([2, 3, 4]) }
  expect tangles_of("P?A,B A>B B>Q Q?A,.") == [("P no", :enters_loop(entered))]
  expect tangles_of("P?A,Q A>B B>Q Q?A,.") == [("P no", :enters_loop(entered))]
}

test "an arrow out of two loops at once is picked out" {
  expect tangles_of("P?Q,Z Q?R,B R?Z,A A>Q B>P Z") == [("R yes", :leaves_loop)]
}

test "where two branches share some actions, an arrow into those is blamed" {
  expect tangles_of("P?M,B M>Q Q?A,B A>Z B>Z Z") == [("P no", :crosses_branches)]
  expect tangles_of("P?A,M M>Q Q?A,B A>C C>Z B>Z Z") == [("Q yes", :crosses_branches)]
}

test "an arrow that skips over a choice is blamed itself" {
  expect tangles_of("P?M,R M>Q Q?Z,R R?A,B A>Z B>Z Z") == [("Q yes", :crosses_branches)]
}

test "a joined question's arrows to one box are one tangle" {
  entered = Loop { head: 3, members: Set.of([3, 4, 5]) }
  expect tangles_of("P?B,Q Q?W,B W?A,. A>B B>W") == [("P yes, Q no", :enters_loop(entered))]
  expect tangles_of("P?Q,W Q?W,B W?A,. A>B B>W") == [("Q no", :enters_loop(entered))]
}
