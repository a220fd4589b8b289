// Chooses the outline of a chart that gets written. These are tried in turn, for as long as a
// "go to" is left, and each takes the place of the one before only if it has fewer:
//
// 1. Rules of thumb. They give the plainest steps, and are all that a chart with no loop can use.
// 2. The same, with each loop split where a "go to" lands. That may be how an inner loop is left,
//    if it begins with the same box as the outer one.
// 3. A free search for where each loop ends, which finds tidy versions that those two miss. It pays
//    no heed to plain loops, since whether a loop is plain may depend on how it's split.
// 4. A careful search, which ends each plain loop at its own exit. It's only for when the best so
//    far holds too much in a plain loop, and it competes with the best that doesn't.
//
// The winner then loses any "go to" that does nothing.
import ./chart { Chart }
import ./flow { Flow }
import ./needless { without_needless_go_tos }
import ./outline { outline_by_rules, outline_by_search }
import ./page { lines_of }
import ./parts { Part, go_to_targets }
import ./plain { PlainLoops }
import ./rounds { loops_go_round, plain_loops_repeat_all }

pub fn arrange(chart: Chart) -> List<Part> {
  winner = least_tangled(chart)
  if go_to_targets(winner).is_empty() { return winner }
  trimmed = without_needless_go_tos(winner)
  if trimmed == winner { return winner }

  // If a loop was split in two, the outer one may only have gone round by a needless "go to". The
  // search never writes a "go to" from one to another of the loops that it splits.
  lines = lines_of(trimmed)
  if loops_go_round(lines) and plain_loops_repeat_all(lines, chart) { return trimmed }
  without_needless_go_tos(by_careful_search(chart))
}

fn least_tangled(chart: Chart) -> List<Part> {
  flow = Flow.of(chart)
  usual = outline_by_rules(flow)
  landings = go_to_targets(usual).map(node => flow.first_box(node))
  if landings.is_empty() or flow.loops.is_empty() { return usual }

  var leaders = Leaders { best: usual }
  leaders.challenge(() => outline_by_rules(Flow.of(chart, gates: Set.of(landings))))
  leaders.challenge(() => by_free_search(chart))
  if not keeps_plain_loops(leaders.best, chart, flow) {
    leaders.fall_back_to(parts => keeps_plain_loops(parts, chart, flow))
    leaders.challenge(() => by_careful_search(chart))
  }

  take leaders.best
}

fn by_free_search(chart: Chart) -> List<Part> {
  outline_by_search(Flow.of(chart, may_split: false), plain: none)
}

fn by_careful_search(chart: Chart) -> List<Part> {
  whole = Flow.of(chart, may_split: false)
  outline_by_search(whole, PlainLoops.of(whole))
}

// Returns whether no plain loop holds a box that it can't repeat. That goes for the loops as they
// were drawn, and not just as they're written, since making up an inner loop with two ways out is
// no excuse.
fn keeps_plain_loops(parts: [Part], chart: Chart, drawn: Flow) -> Bool {
  PlainLoops.of(drawn).are_kept_by(parts) and plain_loops_repeat_all(lines_of(parts), chart)
}

// The best outline so far, and those whose place it took, the earliest first.
type Leaders { best: List<Part>, beaten: List<List<Part>> = [] }

// The challenger is only made if there's a "go to" for it to save.
fn Leaders.challenge(edit self, make_challenger: fn() -> List<Part>) {
  to_beat = go_to_targets(@best).size
  if to_beat == 0 { return }
  challenger = make_challenger()
  if go_to_targets(challenger).size < to_beat { @beaten.push(replace(edit @best, challenger)) }
}

// Goes back to the latest of the earlier leaders that's allowed, or else to the first.
fn Leaders.fall_back_to(edit self, is_allowed: fn([Part]) -> Bool) {
  while @beaten.pop() is some(earlier) {
    @best = earlier
    if @beaten.is_empty() or is_allowed(@best) { return }
  }
}
