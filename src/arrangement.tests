// Draws the charts of random tidy programs, and expects to get tidy programs back.
import ./flow { Node }
import ./parts { Jump }
import ./programs { any_textbook_chart, any_tidy_chart, redrawn, with_knot, with_stray_arrow }
import ./samples { cash_machine_that_may_refuse, tangled_rain }
import ./sketches { Scribble, scribbled, sketch }
import ./tangles { tangles_in }
import ./writer { write_steps }

// A loop's own test becomes its "while" or its "until", so it doesn't count as a jump.
fn without_loop_test(body: [Part]) -> [Part] {
  match body {
    [:choice(_, [:jump(:leave_loop)], []), ..] => body[1..]
    [.., :choice(_, [:jump(:leave_loop)], [])] => body[..body.size - 1]
    else => body
  }
}

fn jumps_in(parts: [Part]) -> List<Jump> {
  parts.flat_map(part => match part {
    :choice(_, if_so, if_not) => jumps_in(if_so) + jumps_in(if_not)
    :repetition(_, body) => jumps_in(without_loop_test(body))
    :jump(jump) => [jump]
    :act(_) | :missing(_) => []
  })
}

fn has_go_to(chart: Chart) -> Bool { jumps_in(arrange(chart)).any(jump => jump is :go_to(_, _)) }

// Returns each loop's top and body.
fn loops_in(parts: [Part]) -> List<(Node, List<Part>)> {
  parts.flat_map(part => match part {
    :choice(_, if_so, if_not) => loops_in(if_so) + loops_in(if_not)
    :repetition(top, body) => [(top, body)] + loops_in(body)
    :act(_) | :jump(_) | :missing(_) => []
  })
}

// Returns whether these steps take the jump, other than in a loop of their own. It needn't be their
// last step, since a "go to" may lead to those after it.
fn takes(parts: [Part], jump: Jump) -> Bool {
  parts.any(
    part => part is :choice(_, if_so, if_not) and (takes(if_so, jump) or takes(if_not, jump))
  ) or any at, part in parts { part == Part.jump(jump) and can_finish(parts[..at]) }
}

fn can_finish(parts: [Part]) -> Bool {
  match parts {
    [] | [.., :act(_)] => true
    [.., :choice(_, if_so, if_not)] => can_finish(if_so) or can_finish(if_not)
    [.., :repetition(_, body)] => takes(body, :leave_loop)
    else => false
  }
}

fn expect_loops_go_round(chart: Chart) {
  for (top, body) in loops_in(arrange(chart)) {
    expect can_finish(body) or takes(body, :restart_loop) or go_to_targets(body).has(top)
  }
}

fn loop_count(chart: Chart) -> Int { write_steps(chart).count(line => line.step.opens_loop()) }

test "a chart of plain choices, whiles and untils is written with no jumps at all" {
  for seed in 0..3000 {
    expect jumps_in(arrange(any_textbook_chart(u64(seed), seed % 30, uses_jumps: false))) == []
  }
}

test "a chart that also leaves loops, restarts them and stops early needs no go to" {
  for seed in 0..9000 {
    expect not has_go_to(any_textbook_chart(u64(seed), seed % 30, uses_jumps: true))
  }
}

test "the exit that carries on is written after the loop, even if it isn't the first" {
  expect not has_go_to(sketch("O?P,Z P?Fail,Q Q?P,Z Fail Z"))
  expect not has_go_to(sketch("O?P,Z P?A,Q Q?P,B A>Z B>Z Z"))
}

test "the chart of any tidy program needs no go to" {
  set_time_limit(120s)
  for seed in 0..6000 { expect not has_go_to(any_tidy_chart(u64(seed), seed % 30)) }
}

test "a knot in any tidy program costs at most its own go to" {
  set_time_limit(120s)
  for seed in 0..3000 {
    chart = with_knot(any_tidy_chart(u64(seed), seed % 20), u64(seed))
    expect go_to_targets(arrange(chart)).size <= 1
  }
}

// The cancel is asked about first, last, or at the inner loop's top. In the last two, the inner
// loop has two cancels, or is in a third loop.
test "an inner loop may lead back to the top of the outer one, however it's drawn" {
  (loops, drawn) = each(
    (2, "Menu>Ask Ask>Cancel Cancel?Menu,Enough Enough?Done,Ask Done?.,Menu"),
    (2, "Menu>Ask Ask>Enough Enough?Done,Cancel Cancel?Menu,Ask Done?.,Menu"),
    (2, "Menu>Cancel Cancel?Menu,Enough Enough?Done,Cancel Done?.,Menu"),
    (2, "Menu>Cancel Cancel?Menu,Help Help?Menu,Enough Enough?Done,Cancel Done?.,Menu"),
    (3, "On?Menu,. Menu>Cancel Cancel?Back,Enough Enough?Done,Cancel Done?.,Back Back?On,Menu"),
  )

  for seed in 0..200 {
    parts = arrange(redrawn(sketch(drawn), u64(seed)))
    expect go_to_targets(parts) == [] and loops_in(parts).size == loops
  }
}

// The box after the outer loop is also reached from before it, or leads round to the beginning.
test "where such a chart needs a go to, that's the only one, and it's the way back" {
  (loops, drawn) = each(
    (
      2,
      "Ok?Menu,Card Menu>Ask Ask>Cancel Cancel?Menu,Enough Enough?Done,Ask Done?Card,Menu Card>.",
    ),
    (
      2,
      "Ok?Menu,Card Menu>Ask Ask>Enough Enough?Done,Cancel Cancel?Menu,Ask Done?Card,Menu Card>.",
    ),
    (3, "Wait>Menu Menu>Cancel Cancel?Menu,Enough Enough?Done,Cancel Done?Card,Menu Card>Wait"),
  )

  for seed in 0..200 {
    parts = arrange(redrawn(sketch(drawn), u64(seed)))
    [target] = go_to_targets(parts) else panic("seed {seed} doesn't have one go to")
    expect loops_in(parts).size == loops and loops_in(parts).any(((top, _)) => top == target)
  }
}

test "every loop can go round" (scribbles: List<Scribble>) {
  expect_loops_go_round(scribbled(scribbles))
}

test "a loop can go round by a jump that has more steps after it" {
  expect_loops_go_round(sketch("A?B,G B?A,C C?D,F D?B,E E?B,C F?G,H G>H H>."))
}

test "every loop can go round, in a chart that's nearly tidy" {
  set_time_limit(120s)
  for seed in 0..2000 {
    tidy = any_tidy_chart(u64(seed), 1 + seed % 20)
    expect_loops_go_round(with_knot(tidy, u64(seed)))
    expect_loops_go_round(with_stray_arrow(tidy, u64(seed)))
  }
}

test "a cash machine with a cancel, or a game that can be restarted, is tidy and has two loops" {
  chart = sketch(
    each(
      "Menu>Ask Ask>Cancel Cancel?Menu,Enough Enough?Pay,Ask Pay>Done Done?Card,Menu Card>.",
      "Menu>Ask Ask>Cancel Cancel?Menu,Enough Enough?Pay,Ask Pay>Done Done?.,Menu",
      "Menu>Ask Ask>Cancel Cancel?Say,Enough Say>Menu Enough?Pay,Ask Pay>Done Done?Card,Menu Card>.",
      "Pick>Ask Ask>New New?Pick,Right Right?Cheer,Ask Cheer>Again Again?Pick,.",
    )
  )

  expect (tangles_in(chart).size, loop_count(chart)) == (0, 2)
}

test "a cash machine that may also refuse the card has one tangle, which isn't its ordinary exit" {
  chart = sketch(cash_machine_that_may_refuse)
  blamed = tangles_in(chart).flat_map(tangle => tangle.arrows)
  expect blamed.map(arrow => chart.shapes[arrow.from].label) == ["Cancel"]
  expect loop_count(chart) == 2
}

test "no loop is made up to avoid a tangle" {
  chart = sketch(tangled_rain)
  expect tangles_in(chart).size == 1 and loop_count(chart) == 0
}
