// Finds a chart's plain loops, so that what follows one can be kept out of it. A loop is plain if
// just one arrow leads out of the boxes that it repeats, and every loop among those is plain too.
import graph
import ./chart { Id }
import ./flow { Flow, Link, Node }
import ./parts { Part, boxes_in }

// `exits` has the one way out of each plain loop, and `sources` the boxes that lead to each box.
pub type PlainLoops {
  flow: read Flow,
  pub readonly exits: Map<Node, Link> = Map(),
  sources: List<List<Id>>,
}

pub fn PlainLoops.of(flow: Flow) -> PlainLoops {
  var sources = List.filled(flow.edges.size, List<Id>())
  for from, edges in flow.edges {
    if flow.loop_at(from) is not none { break }
    for edge in edges { sources[flow.box_after(edge.link) else continue].push(from) }
  }

  // A loop is looked at after those inside it.
  var plain = PlainLoops { flow, sources }
  for top in reverse 0..flow.edges.size {
    found = flow.loop_at(top) else break
    plain.exits[top] = plain.exit_from(found.members, top) else continue
  }

  plain
}

// Returns whether each of these loops is written with none but its own boxes in it.
pub fn PlainLoops.are_kept_by(self, parts: [Part]) -> Bool {
  parts.all(part => match part {
    :choice(_, if_so, if_not) => @are_kept_by(if_so) and @are_kept_by(if_not)
    :repetition(_, body) => @may_hold(boxes_in(body)) and @are_kept_by(body)
    :act(_) | :jump(_) | :missing(_) => true
  })
}

// Returns whether the loop that begins with the first of these boxes may hold them all.
fn PlainLoops.may_hold(self, boxes: [Id]) -> Bool {
  top = @flow.top_before(boxes[0])
  not @exits.has(top) or boxes.all(id => @flow.members(top).has(id))
}

// Takes an inner loop that begins with the one at `top`, and holds the boxes that `is_held` picks.
// Returns its one way out, or none if it isn't plain.
pub fn PlainLoops.inner_exit_of(self, top: Node, is_held: fn(Id) -> Bool) -> Link? {
  members = @flow.members(top)
  repeated = graph.reachable([@flow.first_box(top)], id => {
    @sources[id].filter(from => members.has(from) and is_held(from))
  })

  @exit_from(repeated, top)
}

fn PlainLoops.exit_from(self, repeated: Set<Id>, top: Node) -> Link? {
  for inner in top + 1..@flow.edges.size {
    if not @exits.has(inner) and repeated.has(@flow.first_box(inner)) { return none }
  }

  if @flow.exits_from(repeated, top) is [exit] { exit.link } else { none }
}
