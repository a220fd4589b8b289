import ./sketches { Scribble, scribbled, sketch }

// Returns each loop's head and members, the outermost first.
fn loops_of(text: Str) -> List<(Id, List<Id>)> {
  Flow.of(sketch(text)).loops.map(found => (found.head, found.members.keys().sorted()))
}

fn side_entries(text: Str) -> List<Arrow> {
  edges = Flow.of(sketch(text)).edges.flat_map(leaving => leaving)
  edges.filter(edge => edge.link is :into_middle(_, _)).map(edge => edge.arrow)
}

test "choices, and cycles that can't be reached, aren't loops" {
  expect loops_of("Q?A,B A>C B>C C X>Y Y>X") == []
}

test "a box that leads to itself is a loop" { expect loops_of("A>B B>B") == [(2, [2])] }

test "loops nest" {
  expect loops_of("P?Q,. Q?A,B A>Q B>P") == [(1, [1, 2, 3, 4]), (2, [2, 3])]
}

test "a loop may begin with another loop" {
  expect loops_of("A>P P?B,A B>Q Q?.,A") == [(1, [1, 2, 3, 4]), (1, [1, 2])]
}

test "two branches that both go back make one loop" {
  expect loops_of("P?Q,. Q?A,B A>P B>P") == [(1, [1, 2, 3, 4])]
}

test "a second way into a loop is a jump into its middle" {
  expect side_entries("P?A,B A>B B>Q Q?A,.") == [Arrow { from: 1, exit: :no }]
  expect side_entries("P?B,A B>Q A>B Q?A,.") == [Arrow { from: 1, exit: :yes }]
}

test "forward links always lead to a higher rank" (scribbles: List<Scribble>) {
  flow = Flow.of(scribbled(scribbles))
  for node in 0..flow.edges.size {
    expect flow.successors(node).all(next => flow.ranks[next] > flow.ranks[node])
  }
}
