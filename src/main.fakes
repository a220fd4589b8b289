// A fake machine for tests that run the real main. A file of tests gets it by `with main`. Time is
// simulated, so waiting takes no time.
import sockets { FakeSignals }
import system { FakeDisk, FakeEnv, FakeLog, FakeStdin, FakeStdout }
import tasks
import unix { FakeStderr, FakeTerminal }
import extra/tui
import ./sketches { in_a_column }

with Env = FakeEnv { vars: Map(), arguments: ["chart.json"] },
  Fs, Disk, FileInfo, FileControl = FakeDisk.new(),
  Log = FakeLog.new(),
  Signals = FakeSignals.new(),
  Stderr = FakeStderr.new(),
  Stdin = FakeStdin { input: [], stays_open: true },
  Stdout, Console = FakeStdout.new(),
  Terminal = FakeTerminal.new()

pub fn save_as(name: Str, drawing: Drawing) {
  Fs.files[name] = chart_file.encode(drawing).into_bytes()
}

// Puts "wake up" and then "eat" in the file, and returns its bytes.
pub fn save_morning() -> List<u8> {
  var morning = in_a_column("A>eat eat")
  morning.relabel(1, "wake up")
  Fs.files["chart.json"] = chart_file.encode(morning).into_bytes()
  Fs.files["chart.json"]
}

pub fn labels_of(drawing: Drawing) -> List<Text> {
  drawing.chart.shapes[1..].map(shape => shape.label)
}

pub fn saved_labels() -> List<Text> { labels_of(Saver.open("chart.json").1) }

// Runs a command line, and expects it to leave the disk, the keys and the terminal alone.
pub fn run_command(line: Str) -> u8 {
  (files, changes, keys) = (copy Fs.files, Fs.changes_tried, Stdin.read.calls.size)
  Env.arguments = line.words().map(word => copy word)
  (Stdout.out, Stderr.bytes) = ([], [])
  Terminal.has_set_mode = false
  code = main()
  expect Fs.files == files and Fs.changes_tried == changes
  expect Stdin.read.calls.size == keys and not Terminal.has_set_mode
  code
}

// Types each turn's keys, a second apart, and then q. Once a turn has had time to be saved,
// `after_turn` may look at the screen, or play another program.
pub fn edit_in_turns(turns: [Str], after_turn: fn(Size)) -> u8 {
  for turn, keys in turns + ["q"] {
    if not keys.is_empty() { Stdin.after(1s * turn + 100ms, keys) }
  }

  (_, code) = tasks.all(
    () => for turn in 0..turns.size {
      _ = tasks.sleep(1s)
      after_turn(turn)
    },
    () => main(),
  )

  code
}

// The text on the terminal now. Once the editor has ended, that's no longer its screen.
pub fn screen_text() -> Text {
  var screen = tui.Pane.new(80, 24, 0)
  _ = screen.push(Stdout.out)
  screen.frame(0).text()
}

// Does what `--steps` does, without the command line that tasks would have to share.
pub fn print_steps_of(path: Path) -> u8 { print_steps(path) }
