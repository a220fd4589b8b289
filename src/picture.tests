import ./layout { Point }
import ./sketches { at, drawn }

fn picture_of(text: Str, spots: [Spot]) -> tui.Frame {
  drawing = drawn(text, [at(0, 0)] + spots)
  (layout, report) = (Layout.of(drawing), Report.of(drawing.chart))
  var sheet = Sheet.new(Point { x: 0, y: 0 }, 60, 24), frame = tui.Frame.new((60, 24))
  Picture { drawing, layout, report, marks: Marks { cursor: at(0, 0) } }.draw(edit sheet)
  sheet.paint(edit frame)
  frame
}

// Returns the background of the first run of text that has these words.
fn background_of(frame: tui.Frame, words: Str) -> tui.Color {
  runs = frame.runs().flat_map(row => row)
  (runs.first_where(run => run.text.contains(words))
    else panic("{words} isn't drawn")).style.background
}

test "a loop is drawn with its answers, its step numbers and its arrow back" {
  drawing = picture_of("Q?A,. A>Q", [at(0, 1), at(0, 2), at(1, 1)]).text()
  expect drawing.replace(rising, "/").replace(falling, "\\").trim() == """
    ╭─────────╮
            │  Start  │
            ╰────┬────╯
     ┌───────────┤
     │           ▼
     │   /─ 1 ───────────\\no       ╭─────────╮
     │  <        Q        >───────▶│   End   │
     │   \\───────┬───────/         ╰─────────╯
     │           ▼ yes
     │  ┌── 2 ────────────┐
     └──┤        A        │
        └─────────────────┘
    """
}

test "loops and branches are shaded, and the rest isn't" {
  frame = picture_of("W?Q,Z Q?A,B A>W B>W Z", [at(0, 1), at(0, 2), at(0, 3), at(1, 3), at(1, 1)])
  expect background_of(frame, "W") == background_of(frame, "Q")
  expect Set.of(["Q", "A", "B", "Z"].map(label => background_of(frame, label))).size == 4
  expect background_of(frame, "Z") is :usual
}

test "a tangle's line is heavy, and problems are named on their boxes" {
  spots = [at(0, 1), at(0, 2), at(0, 3), at(0, 4), at(1, 1)]
  drawing = picture_of("P?A,B A>B B>Q Q?A,- L?-,A", spots).text()
  expect drawing.contains("┣━━━━━━━━━━━┛") and drawing.count("unreachable") == 1
  expect drawing.count("yes→?") == 1 and drawing.count("no→?") == 1
}

test "where arrows cross, they don't merge" {
  drawing = picture_of("A>D B>C C D", [at(0, 1), at(1, 1), at(0, 2), at(1, 2)]).text()
  expect drawing.contains("─│─") and not drawing.contains("┼")
}
