import ./sketches { sketch }

test "a finished chart has no problems" {
  finished = sketch(each("", "A", "A>Q Q?A,."))
  expect unreachable_boxes(finished) == [] and missing_exits(finished) == []
}

test "boxes that only lead to each other, or into the chart, are unreachable" {
  expect unreachable_boxes(sketch("A B>C C>B D>A")) == [2, 3, 4]
}

test "a missing exit is found even on a diamond that can't be reached" {
  expect missing_exits(sketch("P?A,- A Q?-,-"))
    == [Arrow { from: 1, exit: :no }, Arrow { from: 3, exit: :yes }, Arrow { from: 3, exit: :no }]
}
