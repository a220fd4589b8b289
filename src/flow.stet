// Finds a chart's loops, and sorts its arrows into those that go forward, those that go back to the
// top of a loop, and those that jump into the middle of one. The forward ones never form a cycle.
import graph
import ./chart { Arrow, Chart, Id, start_id }
import ./problems

// A box's id, or past those, the top of a loop. A top comes just before the loop's first box, so
// that two loops which begin with the same box can be told apart.
pub type Node = Size

pub type Link =
  | to(Node)
  | back(Node)
  | into_middle(box: Id, head: Id)  // `head` is the box that the loop is meant to be entered by.
  | stop
  | missing

pub data Edge { arrow: Arrow, link: Link }

// `members` has every box that lies on the loop, even those of the loops inside it.
pub data Loop { head: Id, members: Set<Id> }

pub type Flow {
  box_count: Size,
  gates: Set<Id>,
  may_split: Bool,

  // What leaves each node. A diamond's yes comes before its no. Unreachable boxes have nothing.
  pub readonly edges: List<List<Edge>>,
  pub readonly loops: List<Loop> = [],

  // Every forward link leads to a node of a higher rank.
  pub readonly ranks: List<Size> = [],
}

// A loop that holds one of `gates` is split in two there, if it can be. See `inner_loop_at`.
// Without `may_split`, no two loops begin with the same box.
pub fn Flow.of(chart: Chart, gates: Set<Id> = Set(), may_split: Bool = true) -> Flow {
  is_reached = problems.reached(chart)
  edges =
    List.filled_by(chart.size(), id => if is_reached[id] { edges_from(chart, id) } else { [] })
  var flow = Flow { box_count: chart.size(), gates, may_split, edges }
  flow.find_loops(Set.of(List.filled_by(chart.size(), id => Id(id))))
  flow.rank_nodes()
  flow
}

pub fn Flow.first_edge(self) -> Edge { @edges[start_id][0] }

// Returns the loop that this node is the top of.
pub fn Flow.loop_at(self, node: Node) -> read Loop? { @loops.get(node - @box_count) }

pub fn Flow.members(self, top: Node) -> read Set<Id> {
  (@loop_at(top) else panic("the node is the top of a loop")).members
}

// Returns the top of the outermost loop that begins with this box.
pub fn Flow.top_before(self, head: Id) -> Node {
  @box_count + (@loops.find_where(found => found.head == head) else panic("a loop begins there"))
}

// Returns the box that's done first on arriving at a node.
pub fn Flow.first_box(self, node: Node) -> Id { @loop_at(node)?.head else node }

// Returns the box that a link leads to, unless it ends the chart.
pub fn Flow.box_after(self, link: Link) -> Id? {
  match link {
    :to(node) | :back(node) => @first_box(node)
    :into_middle(box, _) => box
    :stop | :missing => none
  }
}

// Returns the outermost loop that this arrow jumps into the middle of.
pub fn Flow.loop_jumped_into(self, arrow: Arrow) -> read Loop? {
  edge = try @edges[arrow.from].first_where(edge => edge.arrow == arrow)
  :into_middle(_, head) = edge.link else return none
  @loops.first_where(found => found.head == head)
}

// Returns the edges that lead out of a loop. A missing exit leads nowhere, so it isn't one.
pub fn Flow.exits(self, top: Node) -> List<Edge> { @exits_from(@members(top), top) }

// Returns the edges that would lead out of a loop if it had only these of its boxes.
pub fn Flow.exits_from(self, boxes: Set<Id>, top: Node) -> List<Edge> {
  boxes.keys().sorted().flat_map(id => @edges[id].filter(edge => {
    // The top of an enclosing loop has a lower number.
    if edge.link is :back(other) { other < top } else { @leaves(edge.link, boxes) }
  }))
}

// Returns whether a box of this loop also lies on a loop inside it.
pub fn Flow.is_in_inner_loop(self, id: Id, top: Node) -> Bool {
  @loops[top - @box_count + 1..].any(later => later.members.has(id))
}

pub fn Flow.successors(self, node: Node) -> List<Node> { @successors_where(node, _ => true) }

pub fn Flow.successors_where(self, node: Node, is_wanted: fn(Node) -> Bool) -> List<Node> {
  @edges[node].filter_map(edge => if edge.link is :to(next) and is_wanted(next) {
    next
  } else {
    none
  })
}

fn edges_from(chart: Chart, from: Id) -> List<Edge> {
  shape = chart.shapes[from]
  shape.kind.exits.map(exit => {
    link: Link = match shape.target(exit) {
      some(id) => if chart.shapes[id].kind is :end { :stop } else { :to(id) }
      none => if shape.kind is :diamond { :missing } else { :stop }
    }

    Edge { arrow: Arrow { from, exit }, link }
  })
}

fn Flow.leaves(self, link: Link, members: Set<Id>) -> Bool {
  if @box_after(link) is some(id) { not members.has(id) } else { link is :stop }
}

fn Flow.has_exit(self, id: Id, members: Set<Id>) -> Bool {
  @edges[id].any(edge => edge.link is :back(_) or @leaves(edge.link, members))
}

fn Flow.successors_in(self, id: Id, region: Set<Id>) -> List<Id> {
  @successors_where(id, next => region.has(next))
}

// Each group of boxes that can all reach each other is a loop. Once the arrows back to its head are
// set aside, the groups that remain are the loops inside it.
fn Flow.find_loops(edit self, region: Set<Id>) {
  pairs = region.keys().flat_map(id => @successors_in(id, region).map(next => (id, next)))
  for group in graph.strongly_connected_components(region.keys(), pairs) {
    if group.size == 1 and not @successors(group[0]).has(group[0]) { continue }
    members = Set.of(group.sorted())
    head = @choose_head(members)
    top = @add_loop(head, members)
    for id in 0..@box_count {
      if members.has(id) { continue }
      for edit edge in @edges[id] {
        :to(entry) = edge.link else continue
        if not members.has(entry) { continue }
        edge.link = if entry == head { :to(top) } else { :into_middle(entry, head) }
      }
    }

    @find_loops(members)
  }
}

// Of the boxes by which a loop is entered, this picks the one that leaves the fewest arrows jumping
// into its middle, then one that puts its question at the top or the bottom, and then the oldest.
fn Flow.choose_head(self, members: Set<Id>) -> Id {
  var entries = Map<Id, Int>()
  for id in 0..@box_count {
    if members.has(id) { continue }
    for entry in @successors_in(id, members) { entries.increment(entry) }
  }

  var is_neat = Set<Id>()
  for id in members {
    if @has_exit(id, members) { is_neat.extend([id] + @successors(id)) }
  }

  head = entries.keys().min_by(id => (-entries[id], not is_neat.has(id), id))
  head else panic("a loop of reachable boxes has a way in")
}

// Returns the new loop's top.
fn Flow.add_loop(edit self, head: Id, members: Set<Id>) -> Node {
  inner = @inner_loop_at(head, members)
  top = @edges.size
  @loops.push(Loop { head, members })
  @edges.push([])
  for id in members {
    if inner is some(inside) and inside.has(id) { continue }
    for edit edge in @edges[id] {
      if edge.link == :to(head) { edge.link = :back(top) }
    }
  }

  first = if inner is some(inside) { @add_loop(head, inside) } else { head }

  // No arrow was drawn here, and this edge is never written as a jump.
  @edges[top].push(Edge { arrow: Arrow { from: head, exit: :next }, link: :to(first) })
  top
}

// A loop may begin with another loop, as when a game begins by asking until the reply is valid. The
// arrows that go back to the head before some box, the gate, then belong to the inner loop. This
// returns the boxes of that inner loop.
fn Flow.inner_loop_at(self, head: Id, members: Set<Id>) -> Set<Id>? {
  returning = members.keys().filter(id => @successors(id).has(head))
  if not @may_split or returning.size < 2 { return none }

  // Only the last of the given gates is tried, since trying each takes cubic time on a tangled
  // chart.
  nearest_first = @boxes_after(head, head, members).keys().filter(id => id != head)
  given = nearest_first.last_where(id => @gates.has(id))
  var latches = List<Id>()
  for gate in [given, @last_gate(head, members, nearest_first)].filter_map(gate => gate) {
    after = @boxes_after(gate, head, members)
    early = returning.filter(id => not after.has(id))
    if early.size > latches.size { latches = early }
  }

  if latches.is_empty() { return none }
  var earlier = Map.of(members.keys(), id => (id, List<Id>()))
  for id in members {
    for next in @successors_in(id, members) {
      if next != head { earlier[next].push(id) }
    }
  }

  graph.reachable(latches, id => earlier[id])
}

// Returns the last box that's on every way from the head to an exit, and that parts the loop in
// two, so that no box can be reached both before it and after it.
fn Flow.last_gate(self, head: Id, members: Set<Id>, nearest_first: [Id]) -> Id? {
  exiting = Set.of(members.keys().filter(id => @has_exit(id, members)))
  if exiting.is_empty() { return none }

  nearest_first.last_where(gate => {
    before = @boxes_before(gate, head, members, exiting) else return false
    not @boxes_after(gate, head, members).has_any(before)
  })
}

// Returns the gate, and the boxes that it leads to without going back to the head.
fn Flow.boxes_after(self, gate: Id, head: Id, members: Set<Id>) -> Set<Id> {
  graph.reachable([gate], id => @successors_where(id, next => next != head and members.has(next)))
}

// Returns the boxes that the head leads to without passing the gate, unless one of them has an
// exit.
fn Flow.boxes_before(self, gate: Id, head: Id, members: Set<Id>, exiting: Set<Id>) -> Set<Id>? {
  var before = Set.of([head]), waiting: List<Id> = [head]
  while waiting.pop() is some(id) {
    if exiting.has(id) { return none }
    for next in @successors_in(id, members) {
      if next == gate or before.has(next) { continue }
      _ = before.add(next)
      waiting.push(next)
    }
  }

  before
}

fn Flow.rank_nodes(edit self) {
  forward = graph.Graph.filled_by(@edges.size, (edit links, node) => {
    for next in @successors(Node(node)) { links.add(next) }
  })

  order = forward.reverse_toposort() catch _ { panic("every cycle has a link that goes back") }
  @ranks = List.filled(@edges.size, 0)
  for at, node in order { @ranks[node] = order.size - at }
}
