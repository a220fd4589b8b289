import ./sketches { sketch }

test "a chart is an unfolding of one that shares a box" {
  expect is_unfolding(sketch("Q?A,- A>Q"), sketch("Q?A,- A>Q"), [0, 1, 2])

  var unshared = sketch("Q?A,B A B")
  unshared.relabel(3, "A")
  expect is_unfolding(unshared, sketch("Q?A,A A"), [0, 1, 2, 2])
}

test "an action with no arrow is like one that leads to End" {
  expect is_unfolding(sketch("A>."), sketch("A"), [0, 1, none])
}

test "a swapped answer, another label, a missing exit or a lost arrow is noticed" {
  other = sketch(each("Q?.,A A>Q", "Q?B,. B>Q", "Q?A,- A>Q", "Q?A,. A"))
  origins = [Id.of(0), 1, 2, none]
  expect not is_unfolding(other, sketch("Q?A,. A>Q"), origins[..other.size()])
}

test "a box that's reached has to have an origin" {
  expect not is_unfolding(sketch("A"), sketch("B"), [0, none])
  expect not is_unfolding(sketch("A"), sketch("B"), [none, none])
}
