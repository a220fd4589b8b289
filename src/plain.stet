// Keeps what follows a plain loop out of it. A loop is plain if just one arrow leads out of the
// boxes that it repeats, and every loop among those is plain too.
part of outline

// Returns whether no plain loop holds a box that it can't repeat. That goes for the loops as
// they're written, and for those of `flow` too, since making up an inner loop with two ways out is
// no excuse.
fn keeps_plain_loops(parts: [Part], chart: Chart, flow: Flow) -> Bool {
  lines = lines_of(parts)
  plain = PlainLoops.of(flow)
  for at, line in lines {
    if not line.step.opens_loop() { continue }
    held = lines[at..loop_end(lines, at)].filter_map(inside => inside.step.first_box())
    top = flow.top_before(held[0])
    if plain.exits.has(top) and not held.all(id => flow.members(top).has(id)) { return false }
  }

  plain_loops_repeat_all(lines, chart)
}

// `exits` has the one way out of each plain loop, and `sources` the boxes that lead to each box.
type PlainLoops { flow: read Flow, exits: Map<Node, Link> = Map(), sources: List<List<Id>> }

fn PlainLoops.of(flow: Flow) -> PlainLoops {
  var sources = List.filled(flow.edges.size, List<Id>())
  for from, edges in flow.edges {
    if flow.loop_at(from) is not none { break }
    for edge in edges { sources[flow.box_after(edge.link) else continue].push(from) }
  }

  // A loop is looked at after those inside it.
  var plain = PlainLoops { flow, sources }
  for top in reverse 0..flow.edges.size {
    found = flow.loop_at(top) else break
    plain.exits[top] = plain.exit_from(found.members, top) else continue
  }

  plain
}

// Takes an inner loop that begins with the one at `top`, and holds the boxes that `is_held` picks.
// Returns its one way out, or none if it isn't plain.
fn PlainLoops.inner_exit_of(self, top: Node, is_held: fn(Id) -> Bool) -> Link? {
  members = @flow.members(top)
  repeated = graph.reachable([@flow.first_box(top)], id => {
    @sources[id].filter(from => members.has(from) and is_held(from))
  })

  @exit_from(repeated, top)
}

fn PlainLoops.exit_from(self, repeated: Set<Id>, top: Node) -> Link? {
  for inner in top + 1..@flow.edges.size {
    if not @exits.has(inner) and repeated.has(@flow.first_box(inner)) { return none }
  }

  if @flow.exits_from(repeated, top) is [exit] { exit.link } else { none }
}
