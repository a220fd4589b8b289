// What `--steps` prints, and how it exits. src/printout.tests has the layout of single steps.
import random
import tasks
import ./chart { Arrow }
import ./drawing { Drawing }
import ./examples { Example }
import ./main { print_steps_of, run_command, save_as, save_morning, saved_labels }
import ./samples { a_question_of_200_parts }
import ./saver { Saver }
import ./sketches { any_scribbles, at, in_a_column, scattered, scribbled }
import ./students { Student, note_on, true_notes }

with main

// Start leads to "boil". Each argument is the box that an arrow leads to, or a dash.
fn save_sweet_tea(after_boil: Str, if_not_sweet: Str) {
  text = "boil>{after_boil} sweet?sugar,{if_not_sweet} sugar>drink drink>."
  var drawing = in_a_column(text)
  drawing.relabel(2, "sweet?")
  save_as("tea.json", drawing)
}

const missing_no = "Missing exit: “sweet?” has no arrow for no.\n"

test "--steps prints the steps that were drawn, with no terminal, before or after the file" {
  run_as_written()
  Env.arguments = ["tea.json"]
  Stdin.after(1s, "1q")
  expect main.main() == 0

  Terminal.attached = false
  expect run_command(each("--steps tea.json", "tea.json --steps")) == 0 and Log.lines == []
  expect Stdout.out == """
    1 • brew the tea
    2 if “want milk?” is yes:
    3   • add milk
    4 otherwise:
    5   • add lemon
    6 while “too hot?” is yes:
    7   • blow on it
    8 • drink it

    """
}

test "--steps lines up numbers of two digits" {
  run_as_written()
  save_as("game.json", Example.guessing.drawing())
  expect run_command("--steps game.json") == 0
  expect Stdout.out == """
     1 repeat:
     2   • pick a number
     3   keep repeating:
     4     • ask for a guess
     5     if “is it right?” is yes:
     6       leave the loop
     7     if “too high?” is yes:
     8       • say lower
     9     otherwise:
    10       • say higher
    11   • cheer
    12 until “play again?” is no

    """
}

test "--steps prints a question of 200 parts as one line, even on a terminal of 80 columns" {
  run_as_written()
  var drawing = a_question_of_200_parts()
  for id in 1..=200 { drawing.relabel(id, "q{id}?") }
  save_as("long.json", drawing)
  Terminal.columns = 80
  parts = List.filled_by(200, id => "“q{id + 1}?” is yes")
  expect run_command("--steps long.json") == 0
  expect Stdout.out == "1 if {parts.join(" or ")}:\n2   • match\n3 • done\n"
}

test "--steps prints nothing for a chart that's only Start and End" {
  run_as_written()
  var drawing = Drawing.new()
  drawing.connect(Arrow { from: 0, exit: :next }, drawing.add(:end, at(0, 1)))
  save_as("empty.json", drawing)
  expect run_command("--steps empty.json") == 0 and Stdout.out == "" and Log.lines == []
}

test "--steps points out missing exits and unreachable boxes on standard error" {
  run_as_written()
  (if_not_sweet, first) = each(("-", missing_no), ("drink", ""))
  save_sweet_tea("-", if_not_sweet)
  expect run_command("--steps tea.json") == 0 and Stdout.out == "1 • boil\n" and Log.lines == []
  expect Stderr.bytes == first + """
    Unreachable: no path from Start leads to “sweet?”.
    Unreachable: no path from Start leads to “sugar”.
    Unreachable: no path from Start leads to “drink”.
    Unreachable: no path from Start leads to “End”.

    """
}

test "--steps points out a missing exit that its steps show too" {
  run_as_written()
  save_sweet_tea("sweet", "-")
  expect run_command("--steps tea.json") == 0 and Stderr.bytes == missing_no
  expect Stdout.out == """
    1 • boil
    2 if “sweet?” is yes:
    3   • sugar
    4   • drink
    5 otherwise:
    6   stuck: no arrow for no

    """
}

test "--steps points out nothing in a finished chart, even a tangled one" {
  run_as_written()
  save_sweet_tea("sweet", "drink")
  for example in Example.all { save_as("{example.name}_example.json", example.drawing()) }
  for name in Fs.files.keys() {
    expect run_command("--steps {name}") == 0 and Stderr.bytes == "" and Log.lines == []
  }
}

test "--steps points out just what the editor does, in its order, apart from tangles" {
  run_as_written()
  set_time_limit(120s)
  for seed in 0..150 {
    var rng = random.new(u64(seed))
    drawing = scattered(scribbled(any_scribbles(edit rng, seed % 10)), u64(seed))
    save_as("chart.json", drawing)
    notes =
      true_notes(drawing).map(rows => rows[0] + "\n").filter(note => not note.starts_with("Tangle"))
    expect run_command("--steps chart.json") == 0 and Stderr.bytes == notes.join("")
  }
}

test "--steps names a box in full, as its steps would, whatever the label holds" {
  run_as_written()
  label =
    each("", "word ".repeat(500), "one\ttwo\n\u{202e}three", "\x1b[31mred", `\n "café" 茶. {x}`)
  var drawing = in_a_column("A Q?.,-")
  for id in [1, 2] { drawing.relabel(id, label) }
  save_as("chart.json", drawing)
  expect run_command("--steps chart.json") == 0
  name = Stdout.out.utf8_lossy().trim_prefix("1 • ").trim_suffix("\n")
  expect Stderr.bytes == """
    Missing exit: “{name}” has no arrow for no.
    Unreachable: no path from Start leads to “{name}”.
    Unreachable: no path from Start leads to “End”.

    """
}

test "--steps names a box in full, though the editor's note cuts it short" {
  run_as_written()
  drawing = in_a_column("boil>. abcdefghijklmnopqrstuvwxyz")
  expect note_on(Student.new(drawing, (80, 24)).press(""))[0]
    == "Unreachable: no path from Start leads to “abcdefghijklmnopqrstuvw…”."

  save_as("chart.json", drawing)
  expect run_command("--steps chart.json") == 0 and Stdout.out == "1 • boil\n"
  expect Stderr.bytes == "Unreachable: no path from Start leads to “abcdefghijklmnopqrstuvwxyz”.\n"
}

test "--steps says why if the file is missing, can't be read or isn't a chart" {
  run_as_written()
  Fs.files["hi.json"] = copy "hi".bytes
  Fs.files["charts/no_start.json"] = copy `{"boxes": []}`.bytes
  save_as("secret.json", Example.tea.drawing())
  Fs.denied = ["secret.json"]
  (name, reason) = each(
    ("none.json", "no such file"),
    ("secret.json", "denied"),
    ("charts", "it's a folder"),
    ("hi.json", "must be JSON"),
    ("charts/no_start.json", "Start has to be first"),
  )

  expect run_command("--steps {name}") == 1 and Stdout.out == ""
  expect Log.lines is [line] and line.contains("can't open the chart") and line.contains(reason)
}

test "--steps with no file is a wrong command line" {
  run_as_written()
  expect run_command("--steps") == 2 and Stdout.out == ""
  expect Log.lines.any(line => line.contains("--steps needs a FILE"))
}

test "it isn't a success if the steps can't be written out" {
  run_as_written()
  _ = save_morning()
  Stdout.write_unbuffered.answer_next(:failed(:closed))
  expect run_command("--steps chart.json") == 141 and Log.lines == []

  Stdout.write_unbuffered.answer_next(:failed(:full))
  expect run_command("--steps chart.json") == 1
  expect Log.lines is [line] and line.contains("can't print the steps")
}

test "whatever fails, --steps prints all of the steps or says why not, and changes no file" {
  _ = save_morning()
  simulate(() => if run_command("--steps chart.json") == 0 {
    expect Stdout.out == "1 • wake up\n2 • eat\n"
  } else {
    expect Log.lines.any(line => line.contains("flowsteps: can't"))
  })
}

test "steps that are printed while the editor saves are those of one whole chart" {
  _ = save_morning()
  saver = Saver.open("chart.json").0
  simulate(only: [], () => {
    _ = tasks.map([true, false, false], is_editor => if is_editor {
      var mine = copy saver
      mine.save(Frozen.of(in_a_column("walk")))
    } else {
      expect print_steps_of("chart.json") == 0
    })
  })

  (before, after) = ("1 • wake up\n2 • eat\n", "1 • walk\n")
  expect [before + before, before + after, after + before, after + after].any(
    both => Stdout.out == both
  )
  expect saved_labels() == ["walk"]
}
