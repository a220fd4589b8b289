// Looks for one box whose copy would undo a tangle.
import ./behavior { behave_alike, events }
import ./chart { Arrow, Chart, Id, has_twin, is_same_or_twin, start_id }
import ./steps { Line }
import ./tangles { Tangle, find_tangles, go_to_count }
import ./writer { write_steps }

// A box to copy, and the arrows that will lead to the copy instead.
pub data Offer { box: Id, arrows: List<Arrow> }

// Returns an offer only if it undoes this tangle and leaves fewer in all. `lines` are the chart's
// steps.
pub fn offer_for(chart: Chart, lines: [Line], tangle: Tangle) -> Offer? {
  proved require lines == write_steps(chart)
  claim if result is some(offer) { helps(offer, chart, tangle.arrow) }

  tangled = find_tangles(chart, lines).map(other => other.arrow)
  var best: Offer? = none, fewest = tangled.size
  for offer in candidates(chart, tangle, tangled) {
    invariant fewest <= go_to_count(lines)
    invariant if best is some(found) { helps(found, chart, tangle.arrow) }

    after = untied(chart, offer)
    left = find_tangles(after, write_steps(after)).map(other => other.arrow)
    is_undone = not left.any(arrow => arrow == tangle.arrow or arrow.from == chart.size())
    if is_undone and left.size < fewest { (best, fewest) = (offer, left.size) }
  }

  best
}

// Says that taking the offer leaves fewer tangles, and that `arrow` is no longer one.
pub spec fn helps(offer: Offer, chart: Chart, arrow: Arrow) -> Bool {
  if not (0 < offer.box < chart.shapes.size) { return false }
  after = untied(chart, offer)
  tangle_count(after) < tangle_count(chart) and every line in write_steps(after) {
    if line.step is :go_to(_, blamed) { blamed != arrow }
  }
}

spec fn tangle_count(chart: Chart) -> Int { go_to_count(write_steps(chart)) }

// The copy is the last box.
pub fn untied(chart: Chart, offer: Offer) -> Chart {
  require start_id < offer.box < chart.shapes.size
  claim has_twin(result, chart, offer.box)
  claim behave_alike(result, chart)

  var after = copy chart
  after.copy_box(offer.box, offer.arrows)
  proof twin_behaves_alike(after, chart, offer.box)
  after
}

fn candidates(chart: Chart, tangle: Tangle, tangled: [Arrow]) -> List<Offer> {
  target = chart.target(tangle.arrow) else panic("a tangled arrow leads somewhere")
  var offers: List<Offer> = [Offer { box: target, arrows: [tangle.arrow] }]
  _ = offers.push_unique(Offer {
    box: target,
    arrows: tangled.filter(arrow => chart.target(arrow) == target),
  })

  // With its first box copied in front of it, a loop can begin at the middle that's jumped to.
  if tangle.fault is :enters_loop(entered) {
    arrows = chart.arrows().filter_map(((arrow, to)) => {
      if to == entered.head and not entered.members.has(arrow.from) { arrow } else { none }
    })

    offers.push(Offer { box: entered.head, arrows })
  }

  offers
}

proof fn twin_behaves_alike(after: Chart, before: Chart, id: Int) {
  require has_twin(after, before, id)
  claim behave_alike(after, before)

  prove every answers: [Bool] {
    every limit: Int {
      events(after, 0, answers, limit) == events(before, 0, answers, limit)
    }
  } by {
    twin_events_match(after, before, id, 0, 0, answers, limit)
  }
}

proof fn twin_events_match(
  after: Chart,
  before: Chart,
  id: Int,
  at: Id?,
  was: Id?,
  answers: [Bool],
  limit: Int,
) {
  require has_twin(after, before, id), is_same_or_twin(at, was, id, before.shapes.size)
  require if was is some(box) { box < before.shapes.size }
  claim events(after, at, answers, limit) == events(before, was, answers, limit)
  decreases limit

  if limit <= 0 { return }
  (some(box), some(origin)) = (at, was) else return
  (shape, other) = (after.shapes[box], before.shapes[origin])
  twin_events_match(after, before, id, shape.next, other.next, answers, limit - 1)
  if answers.size > 0 {
    twin_events_match(after, before, id, shape.yes, other.yes, answers[1..], limit - 1)
    twin_events_match(after, before, id, shape.no, other.no, answers[1..], limit - 1)
  }
}
