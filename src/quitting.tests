// What `q` and Ctrl-C do, and that neither loses a scratch chart without asking.
import ./drawing { Drawing }
import ./main { save_morning }
import ./samples { a_loop, actions_in_a_column }
import ./students { Student, ctrl_c, down, right, up }

with main

test "q quits, and the terminal is put back" {
  // If the q were lost, the program would rightly keep running.
  run_as_written()
  Stdin.after(2s, "q")
  expect main.main() == 0 and Terminal.mode is :normal
  expect Stdout.out.contains("Start")
}

test "q asks first if a chart would be lost" {
  var student = Student.new(a_loop())
  expect student.press("q").contains("will be lost")
    and not student.press("n").contains("will be lost")
  expect not student.session.has_quit()
  _ = student.press("qy")
  expect student.session.has_quit()
}

test "q closes the help without asking about quitting, and Esc dismisses that question" {
  var student = Student.new(Drawing.new(), (80, 24))
  chart = student.press("aone\r")
  expect chart.contains("Chart (not being saved)") and chart.contains("1 • one")
  for key in ["q", "?"] {
    expect student.press("?").contains("move the cursor") and student.press(key) == chart
  }

  expect student.press("q").contains("Quit?") and student.press("\x1b") == chart
  expect not student.session.has_quit()
}

// The chart is put in each state that a key can meet, and the signal ends a run that goes on.
test "no key but y at the question ends the program while a scratch chart would be lost" {
  run_as_written()
  set_time_limit(120s)
  Env.arguments = []
  state = each("", "\r", "a", "c", "m", "?", "q")
  key = Char(u8(each(0..128)))
  Stdin.after(1s, "aone\r{state}")
  Stdin.after(2s, "{key}".repeat(each(1, 3)))
  Signals.after(3s, :term)
  _ = main.main()
  expect (Signals.exit_signal is none) == (state == "q" and key == 'y')
}

test "Ctrl-C quits at once where q would" {
  run_as_written()
  Env.arguments = []
  Stdin.after(1s, each("", "1", "3") + ctrl_c)
  expect main.main() == 0 and not Stdout.out.contains("Quit?")
}

test "Ctrl-C asks before it loses a scratch chart" {
  run_as_written()
  Env.arguments = []
  Stdin.after(1s, "awake up\raea" + ctrl_c.repeat(4))
  Stdin.after(2s, "n" + ctrl_c)
  Stdin.after(3s, "y")
  expect main.main() == 0 and Stdout.out.contains("Quit?") and Stdin.scheduled == []
}

test "with a file, Ctrl-C cancels an edit, closes the help, and then quits" {
  run_as_written()
  before = save_morning()
  Stdin.after(1s, down + down + "\r\x7f\x7f\x7f" + ctrl_c)
  Stdin.after(2s, "?" + ctrl_c)
  Stdin.after(3s, ctrl_c)
  expect main.main() == 0 and Stdin.scheduled == [] and Fs.files["chart.json"] == before
}

test "Ctrl-C cancels a new box, and however long it's held, it only asks about quitting" {
  var student = Student.new()
  screen = student.press("awake up\raea" + ctrl_c)
  expect screen.contains("1 • wake up") and screen.count("•") == 1 and not screen.contains("Quit?")
  expect student.press(ctrl_c.repeat(3)).contains("Quit?")

  kept = student.press("n")
  expect kept.contains("1 • wake up") and not kept.contains("Quit?")
  expect not student.session.has_quit()
  _ = student.press(ctrl_c + "y")
  expect student.session.has_quit()
}

test "Ctrl-C puts a label back, and closes the help" {
  var student = Student.new(actions_in_a_column(2))
  expect student.press(down + down + "\r\x7f\x7f").contains("2 • (blank)")
  expect student.press(ctrl_c).contains("2 • b2")
  expect student.press("?").contains("move the cursor")
  screen = student.press(ctrl_c)
  expect not screen.contains("move the cursor") and not screen.contains("Quit?")
}

test "Ctrl-C is Esc in an edit or the help, nothing at the question, and otherwise q" (
  choices: List<u8>,
  has_file: Bool,
) {
  keys =
    [up, down, right, "\r", "\x1b", "\t", ctrl_c, ctrl_c] + "a d c n m x z 1 ? q".words().list()
  var student = Student.new(Drawing.new(), (80, 24)), other = Student.new(Drawing.new(), (80, 24))
  if has_file { (student.saving, other.saving) = (:on, :on) }

  var screen = other.press("")
  for choice in choices.first_items(40) {
    key = keys[choice % keys.size]
    is_busy = screen.contains("move the cursor") or other.screen.app.mode is not :browsing
    in_its_place = if screen.contains("Quit?") { "" } else if is_busy { "\x1b" } else { "q" }
    screen = other.press(if key == ctrl_c { in_its_place } else { key })
    expect student.press(key) == screen and student.drawing() == other.drawing()
    expect student.session.has_quit() == other.session.has_quit()
    if other.session.has_quit() { break }
  }
}
