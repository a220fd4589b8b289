import ./sketches { at, drawn }

// Returns the course of each arrow but the one from Start, in the order of their boxes.
fn courses(text: Str, spots: [Spot]) -> List<Course> {
  routes = plan_routes(drawn(text, [at(0, -1)] + spots)).filter(route => route.arrow.from > 0)
  routes.sorted_by(route => (route.arrow.from, Int(route.arrow.exit))).map(route => route.course)
}

test "a choice fans out by a corner, and meets again from below" {
  expect courses("Q?A,B A>C B>C C", [at(0, 0), at(0, 1), at(1, 1), at(0, 2)])
    == [:down, :corner(:right), :down, :down]
}

test "a loop goes back on the side that its exit doesn't use" {
  expect courses("Q?A,B A>Q B", [at(0, 0), at(0, 1), at(1, 0)])
    == [:down, :across(:right), :around(:left)]
  expect courses("Q?A,B A>Q B", [at(0, 0), at(0, 1), at(-1, 0)])
    == [:down, :across(:left), :around(:right)]
}

test "an arrow goes around a box that's in its way" {
  expect courses("A>C B C", [at(0, 0), at(0, 1), at(0, 2)]) == [:around(:right)]
}

test "a diamond isn't entered from the side if it needs both sides for its own arrows" {
  expect courses("A>Q Q?Q,Q", [at(0, 0), at(1, 0)]).all(course => course is :around(_))
}
