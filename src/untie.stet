// Looks for one box whose copy would undo a tangle.
import graph
import ./behavior { behave_alike, events }
import ./chart { Arrow, Chart, Id, has_twin, is_same_or_twin, start_id }
import ./joins { Joins }
import ./problems { unreachable_boxes, unreachable_count }
import ./steps { Line }
import ./tangles { Tangle, find_tangles, go_to_count }
import ./writer { write_steps }

// Trying a copy rewrites the whole chart, in a time that grows as the square of its size. This much
// work takes about a tenth of a second, and is enough to try every copy in a chart of 25 boxes.
const search_work = 400_000

// If more arrows than this lead to a box, they're only tried one at a time.
const max_shared_arrows = 6

// A box to copy, and the arrows that will lead to the copy instead.
pub data Offer { box: Id, arrows: List<Arrow> }

// Returns an offer only if it undoes this tangle and leaves fewer in all. `lines` are the chart's
// steps.
pub fn offer_for(chart: Chart, lines: [Line], tangle: Tangle) -> Offer? {
  proved require lines == write_steps(chart)
  claim if result is some(offer) { helps(offer, chart, tangle.arrows) }

  tangled = find_tangles(chart, lines).flat_map(other => other.arrows)
  joins = Joins.of(chart)
  best_of(likely_copies(chart, joins, tangle, tangled), chart, lines, tangle)
    else best_of(nearby_copies(joins, joins.merged_arrow(tangle.arrows[0])), chart, lines, tangle)
}

// Returns the first of the offers that leave the fewest tangles, of those that undo this one.
fn best_of(offers: [Offer], chart: Chart, lines: [Line], tangle: Tangle) -> Offer? {
  proved require lines == write_steps(chart)
  claim if result is some(offer) { helps(offer, chart, tangle.arrows) }

  var best: Offer? = none, fewest = lines.count(line => line.step is :go_to(_, _))
  for offer in offers {
    invariant fewest <= go_to_count(lines)
    invariant if best is some(found) { helps(found, chart, tangle.arrows) }

    after = untied(chart, offer)
    if unreachable_boxes(after).size > unreachable_boxes(chart).size { continue }
    left = find_tangles(after, write_steps(after))
    is_undone = left.all(other => {
      other.arrows.all(arrow => not tangle.arrows.has(arrow) and arrow.from != chart.size())
    })

    if is_undone and left.size < fewest { (best, fewest) = (offer, left.size) }
  }

  best
}

// Says that taking the offer leaves fewer tangles and no more unreachable boxes, and that none of
// `arrows` is in a tangle any longer.
pub spec fn helps(offer: Offer, chart: Chart, arrows: [Arrow]) -> Bool {
  if not (0 < offer.box < chart.shapes.size) { return false }
  after = untied(chart, offer)
  tangle_count(after) < tangle_count(chart)
    and unreachable_count(after) <= unreachable_count(chart)
    and every line in write_steps(after) {
      if line.step is :go_to(_, blamed) {
        every arrow in blamed { not arrows.has(arrow) }
      }
    }
}

spec fn tangle_count(chart: Chart) -> Int { go_to_count(write_steps(chart)) }

// The copy is the last box.
pub fn untied(chart: Chart, offer: Offer) -> Chart {
  require start_id < offer.box < chart.shapes.size
  claim has_twin(result, chart, offer.box)
  claim behave_alike(result, chart)

  var after = copy chart
  after.copy_box(offer.box, offer.arrows)
  proof twin_behaves_alike(after, chart, offer.box)
  after
}

// Returns the copies that a student would expect, of the box that's jumped to or jumped over.
fn likely_copies(chart: Chart, joins: Joins, tangle: Tangle, tangled: [Arrow]) -> List<Offer> {
  target = chart.target(tangle.arrows[0]) else panic("a tangled arrow leads somewhere")
  var offers: List<Offer> = [Offer { box: target, arrows: tangle.arrows }]
  _ = offers.push_unique(Offer {
    box: target,
    arrows: tangled.filter(arrow => chart.target(arrow) == target),
  })

  // With its first box copied in front of it, a loop can begin at the middle that's jumped to.
  if tangle.fault is :enters_loop(entered) {
    arrows = joins.merged.arrows()
      .filter(((arrow, to)) => to == entered.head and not entered.members.has(arrow.from))
      .flat_map(((arrow, _)) => joins.drawn_arrows(arrow))
    offers.push(Offer { box: entered.head, arrows })
  }

  offers
}

// Returns each way to share a box's arrows with a copy of it, beginning with the boxes nearest to
// the tangle, for as many as there's time to try. A joined question's arrows to a box stay
// together.
fn nearby_copies(joins: Joins, tangle: Arrow) -> List<Offer> {
  chart = joins.merged
  is_reached = problems.reached(chart)
  var entering = List.filled(chart.size(), List<Arrow>())
  var neighbors = List.filled(chart.size(), List<Id>())
  for (arrow, to) in chart.arrows() {
    if not is_reached[arrow.from] or chart.shapes[to].kind is :end { continue }
    entering[to].push(arrow)
    neighbors[arrow.from].push(to)
    neighbors[to].push(arrow.from)
  }

  var offers = graph
    .reachable([tangle.from], id => neighbors[id])
    .keys()
    .flat_map(box => shares_of(entering[box]).map(arrows => Offer { box, arrows }))
  offers.truncate(search_work / chart.size() / chart.size())
  for edit offer in offers {
    offer.arrows = offer.arrows.flat_map(arrow => joins.drawn_arrows(arrow))
  }

  offers
}

// Returns the ways to choose some of the arrows, but not all.
fn shares_of(arrows: [Arrow]) -> List<List<Arrow>> {
  if arrows.size > max_shared_arrows { return arrows.map(arrow => [arrow]) }
  var shares: List<List<Arrow>> = [[]]
  for arrow in arrows { shares.append(shares.map(share => share + [arrow])) }
  shares.filter(share => 0 < share.size < arrows.size)
}

proof fn twin_behaves_alike(after: Chart, before: Chart, id: Int) {
  require has_twin(after, before, id)
  claim behave_alike(after, before)

  prove every answers: [Bool] {
    every limit: Int {
      events(after, 0, answers, limit) == events(before, 0, answers, limit)
    }
  } by {
    twin_events_match(after, before, id, 0, 0, answers, limit)
  }
}

proof fn twin_events_match(
  after: Chart,
  before: Chart,
  id: Int,
  at: Id?,
  was: Id?,
  answers: [Bool],
  limit: Int,
) {
  require has_twin(after, before, id), is_same_or_twin(at, was, id, before.shapes.size)
  require if was is some(box) { box < before.shapes.size }
  claim events(after, at, answers, limit) == events(before, was, answers, limit)
  decreases limit

  if limit <= 0 { return }
  (some(box), some(origin)) = (at, was) else return
  (shape, other) = (after.shapes[box], before.shapes[origin])
  twin_events_match(after, before, id, shape.next, other.next, answers, limit - 1)
  if answers.size > 0 {
    twin_events_match(after, before, id, shape.yes, other.yes, answers[1..], limit - 1)
    twin_events_match(after, before, id, shape.no, other.no, answers[1..], limit - 1)
  }
}
