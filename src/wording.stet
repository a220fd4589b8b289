// Sentences about a chart's boxes and arrows, and about what's wrong with them.
import ./chart { Arrow, Chart, Exit }
import ./focus { Focus }
import ./labels { short_name }
import ./report { Note, Report }

pub fn arrow_name(chart: Chart, arrow: Arrow) -> Text {
  kind = if arrow.exit is :next { "arrow" } else { "{arrow.exit.name} arrow" }
  "the {kind} from {short_name(chart.shapes[arrow.from])}"
}

// Counts each kind of note, so that none is overlooked while another is spelled out.
pub fn summary(report: Report) -> Text {
  spec listed = tally(report.tangles.size, "tangle", "tangles")
    + tally(report.missing.size, "missing exit", "missing exits")
    + tally(report.unreachable.size, "unreachable box", "unreachable boxes")
  claim if listed.is_empty() { result == "Tidy" } else { ", " + result == listed }

  counts = [
    (report.tangles.size, "tangle", "tangles"),
    (report.missing.size, "missing exit", "missing exits"),
    (report.unreachable.size, "unreachable box", "unreachable boxes"),
  ]

  found = counts.filter_map(((count, one, many)) => if count > 0 {
    count.with_noun(one, many)
  } else {
    none
  })

  if found.is_empty() { "Tidy" } else { found.join(", ") }
}

// A count as it's written after another, which is not at all if it's 0.
spec fn tally(count: Int, one: [u8], many: [u8]) -> [u8] {
  if count == 0 { return [] }
  ", " + decimal_with_commas(count) + " " + if count == 1 { one } else { many }
}

pub fn what_is_wrong(note: Note, chart: Chart, report: Report) -> Text {
  match note {
    :tangle(tangle) => {
      first = tangle.arrows[0]
      target = chart.target(first) else panic("a tangled arrow leads somewhere")
      to = short_name(chart.shapes[target])
      count = tangle.arrows.size
      (jump, cut) = if count == 1 { ("jumps", "cuts") } else { ("jump", "cut") }
      fault = match tangle.fault {
        :enters_loop(_) => "{jump} into the middle of a loop, at {to}"
        :leaves_loop => "{jump} out of a loop to {to}, which isn't what comes after that loop"
        :crosses_branches => "{cut} across to {to}, which belongs to another branch"
      }

      if count == 1 { return "Tangle: {arrow_name(chart, first)} {fault}." }
      "Tangle: {count} arrows from the diamonds of step {report.line_of[first.from] + 1} {fault}."
    }
    :missing_exit(arrow) => lacks_exit(short_name(chart.shapes[arrow.from]), arrow.exit)
    :unreachable(id) => cannot_be_reached(short_name(chart.shapes[id]))
  }
}

pub fn lacks_exit(name: Str, exit: Exit) -> Text {
  "Missing exit: {name} has no arrow for {exit.name}."
}

pub fn cannot_be_reached(name: Str) -> Text { "Unreachable: no path from Start leads to {name}." }

pub fn what_to_do(focus: Focus) -> Text {
  match (focus.note, focus.offer) {
    (_, some(offer)) =>
      "Press u to untie it by copying {short_name(focus.chart.shapes[offer.box])}."
    (:tangle(_), none) => "No single copy was found that unties it, so it's written as a “go to”."
    (:missing_exit(arrow), none) =>
      "Press {if arrow.exit is :yes { "y" } else { "n" }} on that diamond to draw one."
    (:unreachable(_), none) =>
      "Draw an arrow to it, or delete it. Until then it isn't in the steps."
  }
}
