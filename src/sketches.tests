// Short ways for tests to make charts and steps.
import random
import unicode
import ./chart { Arrow, Chart, Id, Kind }
import ./drawing { Coordinate, Drawing, Spot }
import ./questions { Question, Term, Test }
import ./steps { Line, Step }

// Reads a chart such as "A>Q Q?A,. " in which the action A leads to the diamond Q, whose yes leads
// back to A and whose no leads to an End box, which is written as a dot. A missing arrow is a dash.
// Start leads to the first box, and the boxes are numbered from 1.
pub fn sketch(text: Str) -> Chart {
  var chart = Chart.new(), ids = Map<Text, Size>(), wanted = List<(Arrow, Text)>()
  for word in text.words() {
    kind: Kind = if word.has('?') { :diamond } else { :action }
    (name, targets) = word.cut(if kind is :diamond { '?' } else { '>' })
    from = chart.add(kind, name)
    ids[name] = from
    for at, target in (targets else "-").split(',').list() {
      if target != "-" { wanted.push((Arrow { from, exit: kind.exits[at] }, target)) }
    }
  }

  if chart.size() > 1 { chart.connect(Arrow { from: 0, exit: :next }, 1) }
  if text.has('.') { ids["."] = chart.add(:end, "") }
  for (arrow, name) in wanted {
    chart.connect(arrow, ids.get(name) else panic("no box is {name}"))
  }

  chart
}

pub data Scribble { kind: u8, first: u8, second: u8 }

// For a test that draws its own values.
pub fn any_scribbles(edit rng: random.Rng, count: Size) -> List<Scribble> {
  List.filled_by(count, _ => {
    Scribble { kind: u8(rng.below(256)), first: u8(rng.below(256)), second: u8(rng.below(256)) }
  })
}

// Makes any chart at all from generated values. A box's first arrow often leads to the next box, so
// that most boxes can be reached.
pub fn scribbled(scribbles: [Scribble]) -> Chart {
  var chart = Chart.new()
  for at, scribble in scribbles {
    kind: Kind = match scribble.kind % 8 {
      0..=3 => :diamond
      4..=6 => :action
      else => :end
    }

    _ = chart.add(kind, if kind is :end { "" } else { "b{at + 1}" })
  }

  count = scribbles.size
  if count > 0 { chart.connect(Arrow { from: 0, exit: :next }, 1) }
  for at, scribble in scribbles {
    first = if scribble.first % 2 == 0 { at + 2 } else { Int(scribble.first / 2) }
    targets = [first % (count + 1), Int(scribble.second) % (count + 1)]
    var exits = copy chart.shapes[at + 1].kind.exits
    if scribble.kind >= 128 { exits.reverse() }
    for index, exit in exits {
      if targets[index] > 0 { chart.connect(Arrow { from: at + 1, exit }, targets[index]) }
    }
  }

  chart
}

// Calls `visit` with every chart of so many actions and diamonds, and an End.
pub fn each_chart(count: Size, visit: fn(Chart)) {
  // An arrow leads to one of the boxes or to End, and a diamond's may be missing.
  targets = count + 1
  shapes = targets + (targets + 1) * (targets + 1)
  for number in 0..shapes.pow(count) {
    var chart = Chart.new()
    forms = List.filled_by(count, at => number / shapes.pow(at) % shapes)
    for at, form in forms {
      _ = chart.add(if form < targets { :action } else { :diamond }, "b{at}")
    }

    _ = chart.add(:end, "")
    chart.connect(Arrow { from: 0, exit: :next }, 1)
    for at, form in forms {
      if form < targets {
        chart.connect(Arrow { from: at + 1, exit: :next }, form + 1)
        continue
      }

      (yes, no) = ((form - targets) / (targets + 1), (form - targets) % (targets + 1))
      if yes > 0 { chart.connect(Arrow { from: at + 1, exit: :yes }, yes) }
      if no > 0 { chart.connect(Arrow { from: at + 1, exit: :no }, no) }
    }

    visit(chart)
  }
}

pub fn at(column: Coordinate, row: Coordinate) -> Spot { Spot { column, row } }

pub fn drawn(text: Str, take spots: List<Spot>) -> Drawing {
  Drawing.of(sketch(text), spots) else panic("each box needs a spot")
}

// Draws a sketch with each box below the one before.
pub fn in_a_column(text: Str) -> Drawing {
  drawn(text, List.filled_by(sketch(text).size(), row => at(0, row)))
}

// Scatters a chart's boxes over a grid that's only a little larger than they need.
pub fn scattered(take chart: Chart, seed: u64) -> Drawing {
  var rng = random.new(seed)
  side = chart.size().isqrt() + 1 + rng.below(3)
  var spots = List.filled_by(side * side, index => at(index % side - 1, index / side - 1))
  rng.shuffle(edit spots)
  spots.truncate(chart.size())
  Drawing.of(chart, spots) else panic("the spots differ")
}

pub fn indented(steps: [(Size, Step)]) -> List<Line> {
  steps.map(((depth, step)) => Line { depth, step })
}

pub fn yes(diamond: Id) -> Question { Question.of(Test { diamond, answer: true }) }

// Reads a question such as "1 and ( -2 or 3 )", in which -2 says that box 2 is no.
pub fn question(text: Str) -> Question { Question { terms: text.words().map(word => term(word)) } }

fn term(word: Str) -> Term {
  match word {
    "and" => :both
    "or" => :either
    "(" => :open
    ")" => :close
    else => {
      number = word.to_int() else panic("{word} isn't a term")
      :part(Test { diamond: number.abs(), answer: number > 0 })
    }
  }
}

// Letters of several widths and scripts, then spaces, breaks, marks, controls, emoji and
// punctuation.
const letters = "a b W 1 8 0 é 湯 つ ｶ 한 ש क".words().list()

const oddities: List<Char> = (
  "    \u{a0}\u{1680}\u{2003}\u{2007}\u{2009}\u{202f}\u{205f}\u{3000}"
    + "\u{ad}\u{ad}\u{200b}\u{2060}\u{feff}\t\t\n\r\u{b}\u{85}\u{2028}"
    + "\u{301}\u{94d}\u{93e}\u{ff9e}\u{1161}\u{11a8}\u{600}\u{200d}\u{fe0f}\u{20e3}\u{200e}\u{202e}\x1b\x00"
    + "👩🔬❤🇳-/.。(”"
).char_list()

// Makes a label of so many pieces, some of which are runs of one character.
pub fn any_label(seed: u64, pieces: Size) -> Text {
  var rng = random.new(seed), label = ""
  for _ in 0..pieces {
    piece: Text = if rng.below(3) == 0 {
      "{oddities[rng.below(oddities.size)]}"
    } else {
      letters[rng.below(letters.size)]
    }

    label.add(piece.repeat(if rng.below(12) == 0 { 1 + rng.below(30) } else { 1 }))
  }

  label
}

pub fn letters_and_digits(text: Str) -> Text {
  kept = text.char_list().filter(
    char => (unicode.is_letter(char) or unicode.is_digit(char))
      and not unicode.is_default_ignorable(char)
  )
  kept.map(char => "{char}").join("")
}
