// Chooses the one note that's spelled out on the screen.
import ./chart { Chart, Id }
import ./report { Note, Report }
import ./untie { Offer, helps, offer_for }

// Looking for an offer rewrites the chart several times, so it's done for this note alone, and kept
// for as long as `chart` is the same.
pub type Focus {
  pub readonly chart: Frozen<Chart>,
  pub readonly note: Note,
  pub readonly position: Size,
  pub readonly offer: Offer?,
}
  claim Report.of(@chart.value).notes().get(@position) == @note
  claim if @offer is some(offer) {
    @note is :tangle(tangle) and helps(offer, @chart.value, tangle.arrows)
  }

// Prefers a note about the selected box, then the note that was already showing, and then the
// first.
pub fn refocus(earlier: Focus?, chart: Chart, report: Report, selected: Id?) -> Focus? {
  proved require report.is_about(chart)
  claim if result is some(focus) { focus.chart.value == chart } else { report.notes().is_empty() }

  notes = report.notes()
  if notes.is_empty() { return none }

  same = if earlier is some(focus) and focus.chart.value == chart { focus } else { none }
  here = notes.find_where(note => note.is_about(selected))
  if same is some(focus) and (here is none or focus.note.is_about(selected)) { return focus }
  focus_on(chart, report, here else 0)
}

pub fn focus_on(chart: Chart, report: Report, position: Size) -> Focus {
  proved require report.is_about(chart)
  claim result.chart.value == chart and result.position == position

  note = report.notes()[position]
  offer = if note is :tangle(tangle) { offer_for(chart, report.lines, tangle) } else { none }
  Focus { chart: Frozen.of(chart), note, position, offer }
}
