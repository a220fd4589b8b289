// Reads the steps off the screen, with their numbers, their stripes and their wrapped rows.
import random
import ./models { follow_chart, follow_text }
import ./printout { printout }
import ./programs { any_tidy_chart, with_knot, with_questions, with_stray_arrow }
import ./drawing { Drawing }
import ./samples { a_question_of_200_parts }
import ./sketches { Scribble, in_a_column, scattered, scribbled }
import ./students { Student, down, step_rows, up }

pub data ShownStep { depth: Int, words: Text, is_jumped_to: Bool }

pub fn shown_steps(screen: Str) -> List<ShownStep> {
  var steps = List<ShownStep>()
  rows = step_rows(screen)
  for row in rows[..rows.find_where(row => row.is_blank()) else rows.size] {
    digits = rows[0].find('1') else panic("the first step has no number")
    number = row[..digits + 1].trim()
    is_jumped_to = row[digits + 1..].starts_with("▸")
    var rest = row[digits + 1..].trim_prefix(if is_jumped_to { "▸" } else { " " }), depth = 0
    while rest.strip_prefix("│ ") is some(inner) { (rest, depth) = (inner, depth + 1) }
    if rest.cut_text("» ") is (levels, some(words)) {
      (rest, depth) = (words, levels.trim().to_int() else panic("{levels} isn't a depth"))
    }

    if number.is_empty() {
      edit last = steps[steps.size - 1]
      expect depth == last.depth and not is_jumped_to
      last.words.add(" {rest.trim()}")
    } else {
      expect number == "{steps.size + 1}"
      steps.push(ShownStep { depth, words: rest.trim(), is_jumped_to })
    }
  }

  steps
}

// Lays out what's on the screen as `--steps` should print it.
pub fn as_printed(steps: [ShownStep]) -> Text {
  var text = ""
  for at, step in steps {
    var number = "{at + 1}"
    while number.size < "{steps.size}".size { number = " " + number }
    text.add(number + " " + "  ".repeat(step.depth) + step.words + "\n")
  }

  text
}

// Labels are made long enough to wrap, and some of them read like steps.
fn expect_shown_steps_match(take chart: Chart, seed: u64) {
  var wordy = chart, rng = random.new(seed)
  endings = ["", " stop", " go to step 1", " put the kettle on and then wait for it"]
  for id in 1..wordy.size() { wordy.relabel(id, "b{id}{endings[rng.below(endings.size)]}") }
  if Report.of(wordy).lines.is_empty() { return }

  var student = Student.new(scattered(wordy, seed), ([28, 40, 100][rng.below(3)], 250))
  steps = shown_steps(student.press("\t"))
  text = steps.map(step => "  ".repeat(step.depth) + step.words).join("\n")
  for _ in 0..10 {
    answers = List.filled_by(25, _ => rng.below(2) == 0)
    expect follow_text(text, answers) == follow_chart(wordy, answers)
  }

  for at, step in steps {
    expect step.is_jumped_to == steps.any(other => other.words == "go to step {at + 1}")
  }

  expect printout(wordy) == as_printed(steps)
}

// A column of actions that ends in a diamond with a missing exit, which is where `t` goes. Each
// label has so many words between a first and a last one of its own.
fn a_wordy_column(word_counts: [Int]) -> Drawing {
  count = word_counts.size
  names = List.filled_by(count, id => if id + 1 < count { "b{id}>b{id + 1}" } else { "b{id}?.,-" })
  var drawing = in_a_column(names.join(" "))
  for index, words in word_counts {
    drawing.relabel(index + 1, "first{index + 1}. {"word ".repeat(words)}last{index + 1}.")
  }

  drawing
}

fn shows_whole_step(screen: Str, id: Int) -> Bool {
  panel = step_rows(screen).join("\n")
  panel.contains("first{id}.") and panel.contains("last{id}.")
}

test "the steps on the screen do what the chart does, and are what's printed" (
  scribbles: List<Scribble>,
  seed: u64,
) {
  expect_shown_steps_match(scribbled(scribbles.first_items(20)), seed)
}

test "the steps on the screen do what a nearly tidy chart does, and are what's printed" {
  set_time_limit(120s)
  for seed in 0..100 {
    tidy = any_tidy_chart(u64(seed), 1 + seed % 14)
    expect_shown_steps_match(with_stray_arrow(with_knot(tidy, u64(seed)), u64(seed)), u64(seed))
    expect_shown_steps_match(with_questions(any_tidy_chart(u64(seed), 3), u64(seed)), u64(seed))
  }
}

test "t brings its box's step into sight, even if the steps above that one are wrapped" {
  word_counts = List.filled(15, 0) + List.filled(16, 8)
  var student = Student.new(a_wordy_column(word_counts), (80, 24))
  expect shows_whole_step(student.press("t"), 31)
}

test "the cursor's step is wholly in sight, wherever the cursor goes and whatever is typed" {
  set_time_limit(120s)
  for seed in 0..40 {
    var rng = random.new(u64(seed))
    word_counts = List.filled_by(10 + seed, _ => if rng.below(3) == 0 { rng.below(25) } else { 0 })
    var student = Student.new(a_wordy_column(word_counts), (80, 24 + seed % 4))
    _ = student.press("")
    for _ in 0..30 {
      keys = [up, down, down, "\x1b[6~" + up, "\x1b[5~" + down, "t", "\x1b[H", "\t"]
      screen = student.press(keys[rng.below(keys.size)])
      id = student.screen.app.selected() else continue
      if not (1 <= id <= word_counts.size) { continue }
      expect shows_whole_step(screen, id)

      // Ctrl-W takes the label's last word off.
      longer = student.press("\r\x17{"word ".repeat(rng.below(3))}last{id}.\r")
      expect shows_whole_step(longer, id)
    }
  }
}

test "a question of 200 parts is one step, and all of it can be read by paging" {
  steps = shown_steps(Student.new(a_question_of_200_parts(), (100, 250)).press("\t"))
  parts = List.filled_by(200, id => "“q{id + 1}” is yes")
  expect steps.map(step => step.words) == ["if {parts.join(" or ")}:", "• match", "• done"]

  var student = Student.new(a_question_of_200_parts(), (80, 24))
  var pages = student.press(each("", down, down + "\t"))
  for _ in 0..20 { pages.add(student.press("\x1b[6~")) }
  for id in 1..=200 { expect pages.contains("“q{id}”") }
  expect pages.contains("Tidy") and pages.contains("3 • done")
}

test "moving to another diamond of a question brings its step back, if that was paged away" {
  names = List.filled_by(40, id => "b{id}>b{id + 1}")
  drawing = in_a_column("P?Q,. Q?b0,. {names.join(" ")} b40")
  var student = Student.new(drawing, (80, 24))
  expect not student.press(down + "\x1b[6~").contains("“Q”")
  expect student.press(down).contains("“Q”")
}

test "moving among the diamonds of a question that's taller than the panel keeps one's place in it" {
  var student = Student.new(a_question_of_200_parts(), (80, 24))
  expect student.press(down + "\x1b[6~").contains("“q30”")
  expect student.press(down).contains("“q30”")
}

test "a line that's nested too deeply to indent shows its depth" {
  names = List.filled_by(30, id => "q{id}?{if id < 29 { "q{id + 1}" } else { "deepest" }},-")
  var student = Student.new(in_a_column(names.join(" ") + " deepest"))
  expect student.press(down.repeat(31)).contains("30» • deepest")
}
