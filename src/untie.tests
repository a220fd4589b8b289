import random
import ./examples { Example }
import ./models { follow_chart }
import ./programs { any_nest_of_loops, any_tidy_chart, with_knot, with_questions, with_stray_arrow }
import ./samples { a_tangle, cash_machine_that_may_refuse, tangled_rain }
import ./sketches { Scribble, any_scribbles, in_a_column, scattered, scribbled, sketch }
import ./students { Student }
import ./tangles { tangles_in }

// Returns the label of the box that's offered for the chart's first tangle.
fn offered(drawn: Str) -> Text? {
  chart = sketch(drawn)
  offer = try offer_for(chart, write_steps(chart), tangles_in(chart)[0])
  expect tangles_in(untied(chart, offer)) == []
  chart.shapes[offer.box].label
}

// Returns the chart with each box copied in turn, for every choice of the arrows that lead to it.
fn every_copy(chart: Chart) -> List<Chart> {
  var copies = List<Chart>()
  for box in 1..chart.size() {
    entering = chart.arrows().filter(((_, to)) => to == box).map(((arrow, _)) => arrow)
    for choice in 1..(1 << entering.size) {
      var arrows = List<Arrow>()
      for at, arrow in entering {
        if ((choice >> at) & 1) == 1 { arrows.push(arrow) }
      }

      copies.push(untied(chart, Offer { box, arrows }))
    }
  }

  copies
}

fn can_one_copy_tidy(chart: Chart) -> Bool {
  every_copy(chart).any(after => tangles_in(after).is_empty())
}

// A copy whose own arrow is a tangle has only moved the trouble along, and one that leaves its
// original out of reach has only replaced that.
fn expect_offer_wherever_a_copy_helps(chart: Chart) {
  tangles = tangles_in(chart)
  is_crowded = chart.arrows().group_by(((_, to)) => to).any((_, arrows) => arrows.size > 6)
  if tangles.is_empty() or is_crowded { return }

  lost = problems.unreachable_boxes(chart)
  outcomes = every_copy(chart)
    .filter(after => problems.unreachable_boxes(after) == lost)
    .map(after => tangles_in(after))
    .filter(left => left.size < tangles.size)
    .map(left => left.flat_map(tangle => tangle.arrows))
    .filter(left => left.all(arrow => arrow.from < chart.size()))
  for tangle in tangles {
    expect (offer_for(chart, write_steps(chart), tangle) is not none)
      == outcomes.any(left => not left.any(arrow => tangle.arrows.has(arrow)))
  }
}

test "a jump to a loop's last box is untied by copying that box" {
  expect offered("P?Q,B Q?A,. A>B B>Q") == "B"
}

test "a jump past a loop's first box is untied by copying the box that it skips" {
  expect offered("P?A,B A>B B>C C>Q Q?A,.") == "A"
}

test "two jumps to the same box share one copy" {
  expect offered("N?O,M M?Q,Q O?X,Y X>B Y>B Q?A,. A>B B>Q") == "B"
}

test "an action that two branches share is copied" {
  expect offered("P?M,B M>Q Q?A,B A>Z B>Z Z") == "B"
  expect offered(tangled_rain) == "Coat"
}

test "a cash machine's way back to its menu is untied by copying the menu" {
  expect offered(cash_machine_that_may_refuse) == "Menu"
}

test "a branch that skips two shared actions is given its own copy of the last box" {
  expect offered("P?M,A M>Q Q?A,Z A>B B>Z Z") == "Z"
}

test "a jump into a loop may be untied by a copy that another arrow leads to" {
  chart = sketch("P?A,B A?Q,B B>Q Q?A,B")
  tangle = tangles_in(chart)[0]
  expect tangle.fault is :enters_loop(_)
  expect offer_for(chart, write_steps(chart), tangle) is not none
}

test "nothing is offered where one copy isn't enough" {
  expect offered("P?A,C A>B B>C C>D D>Q Q?A,.") is none
}

test "a copy isn't offered if it would take every arrow from its original" {
  chart = sketch("A?.,I B?F,C C?I,I D?K,B E>L F>D H>O I?M,F K?N,I L?N,N M?K,H N?.,. O?P,E P>M")

  for tangle in tangles_in(chart) {
    after = untied(chart, offer_for(chart, write_steps(chart), tangle) else continue)
    expect problems.unreachable_boxes(after) == problems.unreachable_boxes(chart)
  }
}

test "taking an offer leaves fewer tangles and the same actions" (
  scribbles: List<Scribble>,
  answers: List<Bool>,
) {
  chart = scribbled(scribbles.first_items(30))
  lines = write_steps(chart)
  tangles = find_tangles(chart, lines)
  for tangle in tangles {
    after = untied(chart, offer_for(chart, lines, tangle) else continue)
    expect tangles_in(after).size < tangles.size
    expect follow_chart(after, answers) == follow_chart(chart, answers)
  }
}

test "in a small chart, any tangle gets an offer exactly when one copy would untie it" {
  set_time_limit(120s)
  for seed in 0..400 {
    tidy = any_tidy_chart(u64(seed), 1 + seed % 6)
    charts = [
      with_stray_arrow(with_knot(tidy, u64(seed)), u64(seed)),
      with_stray_arrow(with_stray_arrow(tidy, u64(seed)), u64(seed + 1)),
      any_nest_of_loops(u64(seed), 3 + seed % 10),
      with_questions(with_stray_arrow(with_knot(tidy, u64(seed)), u64(seed)), u64(seed)),
    ]

    for chart in charts {
      if chart.size() <= 25 { expect_offer_wherever_a_copy_helps(chart) }
    }
  }
}

test "a lone jump into a loop gets an offer whenever any one copy would make the chart tidy" {
  var rng = random.new(7), tried = 0
  for round in 0..20_000 {
    chart = scribbled(any_scribbles(edit rng, 3 + round % 6))
    [tangle] = tangles_in(chart) else continue
    if tangle.fault is not :enters_loop(_) { continue }
    tried += 1
    expect (offer_for(chart, write_steps(chart), tangle) is not none) == can_one_copy_tidy(chart)
  }

  expect tried > 500
}

test "the third example has one tangle, which a copy unties" {
  chart = Example.dishes.drawing().chart
  [tangle] = tangles_in(chart) else panic("it should have one tangle")
  offer = offer_for(chart, write_steps(chart), tangle) else panic("it should have an offer")
  expect chart.shapes[offer.box].label == "wash it" and tangles_in(untied(chart, offer)) == []
}

test "a loop's first box is copied for all the arrows from outside, and none from inside" {
  expect offered("P?A,Q Q?A,B A>B B>C C>R R?A,S S?A,.") == "A"
}

test "a joined question isn't copied, though one diamond in its place would be" {
  expect offered("P?A,Q A>B B>C C>Q Q?A,.") == "Q"
  expect offered("P?A,Q A>B B>C C>Q Q?R,. R?A,.") is none
}

test "no copy parts a joined question's arrows, which would spoil a plain loop" {
  drawn = "P?Q,D Q?A,D A>P D>R R?M,B M>S S?T,B T>U U>Y B>C C>Y Y>Z Z"
  expect can_one_copy_tidy(sketch(drawn)) and offered(drawn) is none
}

test "an offer moves all of a tangle's arrows, or none of them" {
  set_time_limit(120s)
  var several = 0
  for seed in 0..1000 {
    knotted = with_knot(any_tidy_chart(u64(seed), seed % 5), u64(seed))
    chart = with_questions(with_stray_arrow(knotted, u64(seed)), u64(seed))
    tangles = tangles_in(chart)
    for offer in tangles.filter_map(tangle => offer_for(chart, write_steps(chart), tangle)) {
      for tangle in tangles {
        moved = tangle.arrows.count(arrow => offer.arrows.has(arrow))
        expect moved == 0 or moved == tangle.arrows.size
        if moved > 1 { several += 1 }
      }
    }
  }

  expect several > 50
}

test "a jump into a loop is explained, and u unties it" {
  var student = Student.new(a_tangle())
  tangled = student.press("")
  expect tangled.contains("the no arrow from “P” jumps into the middle of a loop, at “B”.")
  expect tangled.contains("Press u to untie it by copying “B”.") and tangled.contains("copy?")
  expect tangled.contains("go to step 5") and tangled.contains("5▸│ • B")

  untied = student.press("u")
  expect untied.contains("Tidy") and untied.count("• B") == 2 and not untied.contains("go to")
  expect student.press("z").contains("1 tangle") and student.drawing() == a_tangle()
}

// The claims about untying would hold if no offer were ever taken.
test "u takes every offer that's shown, and leaves the other boxes where they were" {
  var taken = 0
  for seed in 0..60 {
    before = scattered(with_knot(any_tidy_chart(u64(seed), seed % 8), u64(seed)), u64(seed))
    var student = Student.new(before, (80, 24))
    if not student.press("").contains("Press u to untie") { continue }
    taken += 1
    expect student.press("u").contains("Tidy")
    expect student.drawing().spots[..student.drawing().spots.size - 1] == before.spots
  }

  expect taken > 30
}

test "u does nothing where one copy isn't enough" {
  knot = in_a_column("P?A,C A>B B>C C>D D>Q Q?A,.")
  var student = Student.new(knot)
  expect student.press("").contains("No single copy")
  expect student.press("u").contains("No copy is on offer") and student.drawing() == knot
}

test "two arrows of a joined question are one tangle, and u moves them together" {
  drawing = in_a_column("Holding?Wash,Sink Sink?Wash,Left Left?Pick,. Pick>Wash Wash>Left")
  var student = Student.new(drawing, (80, 24))
  steps = """
    1 if “Holding” is yes or “Sink” is yes:
    2 │ go to step 5
    3 while “Left” is yes:
    4 │ • Pick
    5▸│ • Wash
    """
  expect student.steps() == steps and student.press("").contains("1 tangle")
  expect student.press("").contains("2 arrows from the diamonds of step 1 jump into the middle")
  expect student.press("u").contains("Tidy") and student.drawing().spots.size == 8
  expect student.steps() == steps.replace("go to step 5", "• Wash").replace("▸", " ")
}
