// However the editor ends, and whatever other programs do, a chart is in its file or is printed.
import io
import random
import unix { SignalKind }
import ./chart_file
import ./drawing { Drawing }
import ./examples { Example }
import ./main {
  edit_in_turns, labels_of, run_command, save_as, save_morning, saved_labels, screen_text,
}
import ./sketches { in_a_column }
import ./students { Student, ctrl_c, down, left, right, up }

with main

fn remove_chart() {
  io.remove("chart.json") catch e { panic("{e}") }
}

fn chart_bytes() -> List<u8>? { Fs.files.get("chart.json") }

fn is_in_file(drawing: Drawing) -> Bool {
  (chart_file.decode(chart_bytes() else return false) == drawing) catch _ { false }
}

fn printed_chart() -> Drawing? {
  chart_file.decode(Stdout.out[try Stdout.out.find_bytes(`{"boxes"`)..]) catch _ { return none }
}

fn is_warning_shown() -> Bool { screen_text().contains("Not saved") }

// A turn's keys are pressed by the student, and the rest is done by another program.
table Turn     | keys: Str {
  add          | "aone\r"
  add_and_undo | "atwo\rz"
  undo         | "z"
  redo         | "Z"
  remove       | ""
  copy_other   | ""
  copy_junk    | ""
  copy_mine    | ""
  fill_disk    | ""
  free_disk    | ""
}

// Returns the bytes that it put in the file, if any.
fn play_other_program(turn: Turn, mine: Drawing) -> List<u8>? {
  if turn is :remove { remove_chart() }
  if turn is :fill_disk { Fs.free_bytes = 0 }
  if turn is :free_disk { Fs.free_bytes = 1_000_000 }
  contents: Text = match turn {
    :copy_other => chart_file.encode(Example.tea.drawing())
    :copy_junk => "shopping list"
    :copy_mine => chart_file.encode(mine) + "\n"
    else => return none
  }

  Fs.files["chart.json"] = contents.into_bytes()
  chart_bytes()
}

// With no signal, it's the input that ends.
fn expect_only_finished_edits_are_kept(keys: [Str], signal: SignalKind?, is_disk_full: Bool) {
  before = save_morning()
  var student = Student.new(chart_file.decode(before))
  for index, key in keys {
    Stdin.after(100ms * (index + 1), key)
    _ = student.press(key)
  }

  _ = student.press("\x1b")
  finished = chart_file.encode(student.drawing())
  if is_disk_full { Fs.free_bytes = 0 }
  Stdin.stays_open = signal is not none
  if signal is some(kind) { Signals.after(100ms * (keys.size + 1), kind) }
  _ = main.main()
  if is_disk_full {
    expect Fs.files["chart.json"] == before
    expect Stdout.out.contains(finished) == (before != finished)
    expect Stdout.out.contains(`"boxes"`) == (before != finished)
  } else {
    expect Fs.files["chart.json"] == finished
  }
}

// Saves "mine", begins to type "half", and then meddles with the file and sends SIGTERM.
fn terminate_in_an_edit(meddle: fn()) {
  Signals.after(2050ms, :term)
  _ = edit_in_turns(["amine\r", "ahalf"], turn => if turn == 1 {
    expect saved_labels() == ["mine"] and screen_text().contains("half")
    meddle()
  })

  expect Signals.exit_signal == :term
}

test "a chart is saved, and opens again" {
  run_as_written()
  Stdin.after(1s, "aone\rq")
  expect main.main() == 0 and saved_labels() == ["one"]

  Stdin.after(1s, "atwo\rq")
  expect main.main() == 0 and saved_labels() == ["one", "two"]
}

test "a file that isn't a chart is left alone" {
  run_as_written()
  Fs.files["chart.json"] = copy "shopping list".bytes
  expect main.main() == 1 and Fs.files["chart.json"] == "shopping list"
  expect Log.lines.any(line => line.contains("can't open the chart"))
}

test "an untouched empty chart makes no file" {
  run_as_written()
  Env.arguments = [each("b.json", "no-such-folder/b.json")]
  Stdin.after(1s, "q")
  expect main.main() == 0 and Fs.files.is_empty() and Fs.changes_tried == 0
}

test "a signal in the middle of an edit leaves the file as it was" {
  run_as_written()
  before = save_morning()
  signal: SignalKind = each(:hup, :term)
  Stdin.after(1s, down + down + each("\r\x7f\x7f\x7f", "m" + right, "awal"))
  Signals.after(2s, signal)
  _ = main.main()
  expect Signals.exit_signal == signal and Fs.files["chart.json"] == before
}

test "an edit that's finished just before a signal is saved" {
  run_as_written()
  _ = save_morning()
  Stdin.after(1s, down + down + "awalk\r")
  Signals.after(1001ms, :term)
  _ = main.main()
  expect Signals.exit_signal == :term and saved_labels() == ["wake up", "eat", "walk"]
}

test "however the program ends, the chart that's saved or printed is the one that Esc would leave" (
  choices: List<u8>,
  ending: u8,
  is_disk_full: Bool,
) {
  run_as_written()
  keys =
    [up, down, down, left, right, "\r", "\r", "\x1b", "\x7f"] + "a d e c y m x z Z".words().list()
  signals: [SignalKind?; 5] = [:hup, :term, :int, :quit, none]
  expect_only_finished_edits_are_kept(
    choices.first_items(25).map(choice => keys[choice % keys.size]),
    signals[ending % signals.size],
    is_disk_full,
  )
}

test "a chart that can't be saved is printed at the end" {
  run_as_written()
  Fs.free_bytes = 0
  Stdin.after(1s, "aone\r")
  Stdin.after(2s, each("q", ctrl_c))
  expect main.main() == 1
  expect Stdout.out.contains("Not saved") and Stdout.out.contains(`"label":"one"`)
}

test "a chart is printed at the end if a failed save has left an undone edit in its file" {
  run_as_written()
  Stdin.after(1s, "aone\rq")
  expect main.main() == 0

  // The new file is synced and takes the old one's place, and then every sync fails.
  Fs.syncs_before_failure = 1
  Stdin.after(1s, "\x1b[Bx")
  Stdin.after(2s, "z")
  Stdin.after(3s, "q")
  code = main.main()
  expect saved_labels() == []
  expect code == 1 and Stdout.out.contains(`"label":"one"`)
}

test "a chart whose file has gone is saved there again at the end" {
  run_as_written()
  expect edit_in_turns(["amine\r"], _ => remove_chart()) == 0
  expect run_command("--steps chart.json") == 0 and Stdout.out == "1 • mine\n"
}

test "a chart whose file was replaced is printed at the end, and z leaves the warning up" {
  run_as_written()
  turns: List<Str> = ["amine\r", "amore\r", "z"]
  code = edit_in_turns(turns[..each(1, 3)], turn => {
    expect is_warning_shown() == (turn > 0)
    if turn == 0 { save_as("chart.json", Example.tea.drawing()) }
  })

  expect code == 1 and printed_chart() is some(printed) and labels_of(printed) == ["mine"]
  expect Fs.files["chart.json"] == chart_file.encode(Example.tea.drawing())
}

test "a signal in the middle of an edit saves the finished chart again if its file has gone" {
  run_as_written()
  terminate_in_an_edit(() => remove_chart())
  expect run_command("--steps chart.json") == 0 and Stdout.out == "1 • mine\n"
}

test "a signal in the middle of an edit prints the finished chart if its file was replaced" {
  run_as_written()
  terminate_in_an_edit(() => save_as("chart.json", Example.tea.drawing()))
  expect printed_chart() is some(printed) and labels_of(printed) == ["mine"]
  expect Fs.files["chart.json"] == chart_file.encode(Example.tea.drawing())
}

test "a version of my chart that couldn't be saved is still mine, whoever puts it in the file" {
  run_as_written()
  code = edit_in_turns(["aone\r", "atwo\r", "athree\r", ""], turn => {
    expect is_warning_shown() == (turn is 1 | 2)
    if turn == 0 { save_as("chart.json", Example.tea.drawing()) }
    if turn == 2 { save_as("chart.json", in_a_column("one>two two")) }
  })

  expect code == 0 and saved_labels() == ["one", "two", "three"]
}

test "a file that holds my chart is neither written nor locked at the end, however it's laid out" {
  run_as_written()
  by_hand = save_morning() + "\n\n".bytes
  Fs.files["chart.json"] = by_hand
  expect edit_in_turns([each("", "aone\rz")], _ => {}) == 0
  expect Fs.files["chart.json"] == by_hand and Fs.changes_tried == 0
}

test "the warning goes once the file holds my chart again" {
  run_as_written()
  before = save_morning()
  is_put_back = each(false, true)
  code = edit_in_turns(["", "aone\r", "z", ""], turn => {
    expect is_warning_shown() == (turn is 1 | 2)
    if turn == 0 { save_as("chart.json", Example.tea.drawing()) }
    if turn == 2 {
      if is_put_back { Fs.files["chart.json"] = before } else { remove_chart() }
    }
  })

  expect code == 0 and Fs.files["chart.json"] == before
}

test "whatever other programs do, my chart ends up in its file or printed, and theirs is left alone" {
  run_as_written()
  set_time_limit(120s)
  seed = each(0..150)
  var rng = random.new(u64(seed))
  has_file = rng.below(2) == 0
  turns = List.filled_by(1 + seed % 8, _ => Turn.all[rng.below(Turn.all.size)])
  var student =
    Student.new(if has_file { chart_file.decode(save_morning()) } else { Drawing.new() })
  var charts = List<Drawing>()
  for turn in turns {
    _ = student.press(turn.keys)
    charts.push(student.drawing())
  }

  var theirs: List<u8>? = none, was_warned = false, is_disk_full = false
  code = edit_in_turns(turns.map(turn => turn.keys), at => {
    // The warning goes when the file holds my chart, and not before.
    if was_warned and not is_warning_shown() { expect is_in_file(charts[at]) }
    if is_warning_shown() and theirs is none { expect is_disk_full }
    was_warned = is_warning_shown()

    expect theirs is none or chart_bytes() == theirs
    if turns[at] is :remove { theirs = none }
    if turns[at] is :fill_disk | :free_disk { is_disk_full = turns[at] is :fill_disk }
    theirs = play_other_program(turns[at], charts[at]) else theirs
  })

  mine = student.drawing()
  is_untouched = not has_file and turns.all(turn => turn is not :add | :add_and_undo)
  if is_untouched and theirs is none {
    expect code == 0 and chart_bytes() is none and printed_chart() is none
  } else if code == 0 {
    expect is_in_file(mine) and printed_chart() is none
  } else {
    expect code == 1 and printed_chart() == mine
    expect is_disk_full or (theirs is not none and not is_in_file(mine))
  }

  expect theirs is none or chart_bytes() == theirs
}
