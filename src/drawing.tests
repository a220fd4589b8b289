import ./sketches { at, drawn, sketch }

test "every box needs a spot of its own" {
  expect Drawing.of(sketch("A"), [at(0, 0)]) is none
  expect Drawing.of(sketch("A"), [at(0, 0), at(0, 0)]) is none
}

test "making room pushes the lower rows down, but only if the spot is in use" {
  var drawing = drawn("A B", [at(0, 0), at(0, 1), at(1, 2)])
  drawing.make_room(at(1, 1))
  expect drawing.spots == [at(0, 0), at(0, 1), at(1, 2)]
  drawing.make_room(at(0, 1))
  expect drawing.spots == [at(0, 0), at(0, 2), at(1, 3)]
}

test "the search for a free spot passes over boxes" {
  expect drawn("A", [at(0, 0), at(0, 1)]).free_spot(at(0, -1), 0, 1) == at(0, 2)
}

test "nothing is pushed off the edge" {
  var drawing = drawn("A", [at(0, 0), at(0, 1_000_000_000)])
  expect drawing.make_room(at(0, 0)) fails OffTheCanvas {}
  expect drawing.free_spot(at(0, 999_999_999), 0, 1) fails OffTheCanvas {}
}

test "a removed box takes its spot with it" {
  var drawing = drawn("A>B B", [at(0, 0), at(0, 1), at(0, 2)])
  drawing.remove(1)
  expect drawing == drawn("B", [at(0, 0), at(0, 2)])
}

test "a copy goes beside the box that leads to it, toward the original" {
  var drawing = drawn("Q?A,A A", [at(0, 0), at(0, 1), at(1, 2)])
  twin = drawing.untie(Offer { box: 2, arrows: [Arrow { from: 1, exit: :no }] })
  expect drawing.spots[twin] == at(1, 1) and drawing.chart.shapes[1].no == twin
}
