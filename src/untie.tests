import random
import ./models { follow_chart }
import ./sketches { Scribble, scribbled, sketch }

fn tangles_in(chart: Chart) -> List<Tangle> { find_tangles(chart, write_steps(chart)) }

// Returns the label of the box that's offered for the chart's first tangle.
fn offered(drawn: Str) -> Text? {
  chart = sketch(drawn)
  offer = try offer_for(chart, write_steps(chart), tangles_in(chart)[0])
  expect tangles_in(untied(chart, offer)) == []
  chart.shapes[offer.box].label
}

test "a jump to a loop's last box is untied by copying that box" {
  expect offered("P?Q,B Q?A,. A>B B>Q") == "B"
}

test "a jump past a loop's first box is untied by copying the box that it skips" {
  expect offered("P?A,B A>B B>C C>Q Q?A,.") == "A"
}

test "two jumps to the same box share one copy" {
  expect offered("N?O,M M?Q,Q O?X,Y X>B Y>B Q?A,. A>B B>Q") == "B"
}

test "an action that two branches share is copied" {
  expect offered("P?Q,B Q?A,B A>Z B>Z Z") == "B"
}

test "nothing is offered where one copy isn't enough" {
  expect offered("P?A,C A>B B>C C>D D>Q Q?A,.") is none
}

test "taking an offer leaves fewer tangles and the same actions" (
  scribbles: List<Scribble>,
  answers: List<Bool>,
) {
  chart = scribbled(scribbles.first_items(30))
  lines = write_steps(chart)
  tangles = find_tangles(chart, lines)
  for tangle in tangles {
    after = untied(chart, offer_for(chart, lines, tangle) else continue)
    expect tangles_in(after).size < tangles.size
    expect follow_chart(after, answers) == follow_chart(chart, answers)
  }
}

// Tries every box, with every choice of the arrows that lead to it.
fn can_one_copy_tidy(chart: Chart) -> Bool {
  for box in 1..chart.size() {
    entering = chart.arrows().filter(((_, to)) => to == box).map(((arrow, _)) => arrow)
    for choice in 1..(1 << entering.size) {
      var arrows = List<Arrow>()
      for at, arrow in entering {
        if ((choice >> at) & 1) == 1 { arrows.push(arrow) }
      }

      if tangles_in(untied(chart, Offer { box, arrows })).is_empty() { return true }
    }
  }

  false
}

test "a lone jump into a loop gets an offer whenever any one copy would make the chart tidy" {
  var rng = random.new(7), tried = 0
  for round in 0..20_000 {
    chart = scribbled(List.filled_by(3 + round % 6, _ => Scribble {
      kind: u8(rng.below(256)),
      first: u8(rng.below(256)),
      second: u8(rng.below(256)),
    }))

    [tangle] = tangles_in(chart) else continue
    if tangle.fault is not :enters_loop(_) { continue }
    tried += 1
    expect (offer_for(chart, write_steps(chart), tangle) is not none) == can_one_copy_tidy(chart)
  }

  expect tried > 500
}
