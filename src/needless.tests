import ./models { has_needless_go_to }
import ./programs {
  any_chart_with_no_loop, any_nest_of_loops, any_tidy_chart, with_questions, with_stray_arrow,
}
import ./sketches { Scribble, in_a_column, scribbled, sketch }
import ./students { Student }
import ./writer { expect_same_actions, text_of }

test "no go to leads just where the reader would go without it" {
  set_time_limit(120s)
  for seed in 0..2000 {
    crossed = any_chart_with_no_loop(u64(seed), 4 + seed % 12)
    strayed = with_stray_arrow(any_tidy_chart(u64(seed), 1 + seed % 12), u64(seed))
    nest = any_nest_of_loops(u64(seed), 3 + seed % 12)
    for chart in [
      crossed,
      with_stray_arrow(crossed, u64(seed)),
      with_questions(strayed, u64(seed)),
      nest,
    ] {
      expect not has_needless_go_to(text_of(chart))
    }
  }
}

test "no go to is needless in any chart" (scribbles: List<Scribble>) {
  expect not has_needless_go_to(text_of(scribbled(scribbles)))
}

test "two answers that lead to one step share a go to, even with steps after it" {
  chart = sketch(
    "b1?b3,b2 b2>b6 b3?b8,b4 b4?b7,b5 b5?b9,b6 b6>b11 b7?b2,b12 b8>b9 b9?b10,b10 b10?b11,b11 b11>b12 b12>."
  )
  expect not has_needless_go_to(text_of(chart))
  expect text_of(chart).contains("if “b10” is yes:\n  do nothing\ngo to step 19\n• b6")
}

test "a loop doesn't end by going to the top of one that begins with the same box" {
  chart = sketch(
    "b0>b6 b1?b12,b18 b2?b14,b1 b3>b6 b4?b11,b9 b5?b13,b8 b6?b3,b8 b8?b10,b18 b9?b13,b15 b10>b6 "
      + "b11>b1 b12?b8,b4 b13?b16,b17 b14?b13,b2 b15?b5,. b16>b13 b17>b14 b18>b5"
  )

  expect not has_needless_go_to(text_of(chart))
  expect_same_actions(chart, 1, 20)
}

test "an arrow that only leads on to the next step isn't a tangle" {
  var student = Student.new(in_a_column("P?C,Q Q?R,B R?A,D A>B B>C C>D D>."))
  expect student.steps() == """
    1 if “P” is no:
    2 │ if “Q” is yes:
    3 │ │ if “R” is no:
    4 │ │ │ go to step 8
    5 │ │ • A
    6 │ • B
    7 • C
    8▸• D
    """
  screen = student.press("")
  expect screen.contains("1 tangle") and screen.contains("Tangle: the no arrow from “R”")
  expect screen.contains("by copying “D”") and student.press("u").contains("Tidy")
}

test "a diamond whose answers both jump to one step is one tangle, and u moves them together" {
  var student = Student.new(in_a_column("P?W,M M>O O?W,Q Q?B,B W?A,. A>B B>W"))
  expect student.steps() == """
    1 if “P” is no:
    2 │ • M
    3 │ if “O” is no:
    4 │ │ if “Q” is yes:
    5 │ │ │ do nothing
    6 │ │ go to step 9
    7 while “W” is yes:
    8 │ • A
    9▸│ • B
    """
  screen = student.press("")
  expect screen.contains("1 tangle") and screen.contains("Tangle: 2 arrows from")
  expect student.press("u").contains("Tidy")
}
