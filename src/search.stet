// Searches for the way to end each loop that needs the fewest "go to"s. Unlike `way_out`, it counts
// what a choice costs the loops inside, and it may end a loop at any node.
//
// A node dominates those that can only be reached through it, which are said to be under it. Tidy
// steps write those together, so all that's left to choose is where each loop ends. A price counts
// "go to"s. One of 0 is exact, and any other is an estimate, since `meeting_of` places the blame.
part of outline

// In a tie, an arrow back to the top of an outer loop is blamed, and not that loop's own exit.
const backward_price = 100
const forward_price = 101

// A loop may be written as several that begin together. Each inner one is left for its gate, the
// innermost first, and the outermost for `exit`.
data Ending { gates: List<Node> = [], exit: Link?, price: Int }

type Search {
  flow: read Flow,
  dominators: graph.Dominators,

  // If it has these, each of them ends at its own exit, whatever that costs.
  plain: PlainLoops?,

  // For each node, where the links lead that leave the nodes under it.
  frontiers: List<List<u32>>,

  // How many forward links lead to each node, and which boxes go back to each top.
  arrivals: List<Int>,
  latches: List<List<Id>>,

  // The answers so far of `ending_from`, `body_ending` and `nodes_beyond`.
  endings: Map<(Node, Scope), Ending> = Map(),
  bodies: Map<(Node, Link?), Ending> = Map(),
  beyond: Map<Node, List<Node>> = Map(),
}

fn Search.new(flow: Flow, take plain: PlainLoops?) -> Search {
  var arrivals = List.filled(flow.edges.size, 0), latches = List.filled(flow.edges.size, List<Id>())
  var links = graph.Graph.new()
  for from, edges in flow.edges {
    for edge in edges {
      if edge.link is :to(node) { arrivals[node] += 1 }
      if edge.link is :back(top) { latches[top].push(from) }
      if edge.link is :to(node) | :back(node) { links.add(node) }
    }

    links.end_node()
  }

  dominators = links.dominators(start_id)
  Search { flow, dominators, plain, frontiers: dominators.frontiers(), arrivals, latches }
}

// The price covers the loop and what follows it. A tie goes to the fewest gates, then `preferred`.
fn Search.best_ending(edit self, top: Node, scope: Scope, preferred: Link?) -> Ending {
  // A scope has three links, so a loop that leads to more places is tangled however it ends. It's
  // left as it is, since searching a nest of such loops takes cubic time.
  if @exit_under(top, scope) is none and @frontiers[top].count(next => next != top) > 3 {
    return Ending { exit: preferred, price: forward_price }
  }

  if @plain is some(plain) and plain.exits.get(top) is some(exit) {
    body = @body_ending(top, exit)
    after = @price_after(top, exit, scope) else price_of_jump(exit)
    return Ending { ..body, price: body.price + after }
  }

  var exits: List<Link?> = [preferred, none, scope.follow, scope.top, scope.exit]
  for node in @places_to_end(top, @nodes_beyond(top), scope) { exits.push(:to(node)) }

  var best: Ending? = none
  for exit in exits {
    after = @price_after(top, exit, scope) else continue
    if not is_better(Ending { exit, price: after }, best) { continue }
    body = @body_ending(top, exit)
    ending = Ending { ..body, price: body.price + after }
    if is_better(ending, best) { best = ending }
  }

  best else panic("a loop can always end where the scope does, or nowhere")
}

fn is_better(ending: Ending, best: read Ending?) -> Bool {
  other = best else return true
  (ending.price, ending.gates.size) < (other.price, other.gates.size)
}

// Returns the price of what follows a loop, or none if the loop can't be left for this exit.
fn Search.price_after(edit self, top: Node, exit: Link?, scope: Scope) -> Int? {
  if exit == scope.exit { return 0 }
  if exit is some(:to(node)) and @dominators.dominates(top, node) {
    return if @can_end_at(node, top, scope) { @price(node, scope) } else { none }
  }

  if @exit_under(top, scope) is not none { return none }
  if exit is some(link) and link is not :stop and not scope.allows(link) { none } else { 0 }
}

// The price covers only what's written inside the loop.
fn Search.body_ending(edit self, top: Node, exit: Link?) -> Ending {
  if @bodies.get((top, exit)) is some(known) { return known }
  scope = Scope.of_loop(top, exit)
  first = @flow.successors(top)[0]
  var best = Ending { exit, price: @price(first, scope) }
  if best.price > 0 and @latches[top].size > 1 {
    for gate in @places_to_end(top, [first], scope) {
      after = @price(gate, scope)
      if after >= best.price or not @can_split(top, gate, scope) { continue }
      inner = @body_ending(top, :to(gate))
      ending = Ending { gates: inner.gates + [gate], exit, price: inner.price + after }
      if is_better(ending, best) { best = ending }
    }
  }

  @bodies[(top, exit)] = best
  best
}

// Both loops have to be able to go round, and the gate mustn't lead into the inner one.
fn Search.can_split(self, top: Node, gate: Node, scope: Scope) -> Bool {
  exit = @exit_under(top, scope)
  later = @latches[top].filter(id => @dominators.dominates(gate, id))
  later.size < @latches[top].size
    and later.any(id => not (exit is some(node) and @dominators.dominates(node, id)))
    and @frontiers[gate].all(next => next == top or next == gate or not @is_on_loop(next, top))
    and not @is_past_plain_exit(gate, top)
}

// Returns whether an inner loop that ended at this gate would be plain, and hold too much.
fn Search.is_past_plain_exit(self, gate: Node, top: Node) -> Bool {
  plain = @plain else return false
  exit = plain.inner_exit_of(top, id => not @dominators.dominates(gate, id)) else return false
  exit != Link.to(gate)
}

// Returns the nodes at which it's worth ending a loop. Those are `firsts`, and each node under them
// that has a lower price than any on the way to it.
fn Search.places_to_end(edit self, top: Node, firsts: [Node], scope: Scope) -> List<Node> {
  var found = List<Node>(), waiting = firsts.map(node => (node, Int.max_value()))
  while waiting.pop() is some((node, lowest)) {
    if not @can_end_at(node, top, scope) { continue }
    price = @price(node, scope)
    if price < lowest { found.push(node) }
    if price == 0 or (price < lowest < Int.max_value() and @is_past_tangle(node, top)) { continue }
    for next in @next_places(node, scope) { waiting.push((next, min(price, lowest))) }
  }

  found
}

// Returns whether a loop that ended at this node would hold a tangle that no later exit can mend.
fn Search.is_past_tangle(edit self, node: Node, top: Node) -> Bool {
  leads_back = @frontiers[node].any(next => next != node and @dominators.dominates(top, next))
  not leads_back and @body_ending(top, :to(node)).price > 0
}

// A loop can't end in the middle of another, and gains nothing from the part of one that's tidy.
fn Search.next_places(edit self, node: Node, scope: Scope) -> List<Node> {
  if @flow.loop_at(node) is none { return @children(node) }
  exit = @ending_from(node, scope).exit
  if exit is some(:to(next))
      and @dominators.dominates(node, next)
      and @body_ending(node, exit).price == 0 {
    return [next]
  }

  @nodes_beyond(node)
}

// Returns the price of writing a node and those under it, up to the scope's exit.
fn Search.price(edit self, node: Node, scope: Scope) -> Int { @ending_from(node, scope).price }

// Only a loop's Ending has more than a price.
fn Search.ending_from(edit self, node: Node, wider: Scope) -> Ending {
  // Forgetting the links that the node has no use for lets many scopes share one answer.
  scope = Scope {
    follow: if @is_used(wider.follow, node) { wider.follow } else { :stop },
    top: if @is_used(wider.top, node) { wider.top } else { none },
    exit: if @is_used(wider.exit, node) { wider.exit } else { none },
  }

  if @endings.get((node, scope)) is some(known) { return known }
  ending = if @flow.loop_at(node) is none {
    Ending { exit: none, price: @box_price(node, scope) }
  } else {
    @best_ending(node, scope, none)
  }

  @endings[(node, scope)] = ending
  ending
}

// The nodes where a diamond's branches meet are written after it, one after another.
fn Search.box_price(edit self, node: Node, scope: Scope) -> Int {
  meetings = @children(node).filter(child => @arrivals[child] > 1 and scope.exit != Link.to(child))
  var price = 0, inner = scope
  for meeting in reverse meetings.sorted_by(meeting => @flow.ranks[meeting]) {
    price += @price(meeting, inner)
    inner.follow = :to(meeting)
  }

  for edge in @flow.edges[node] {
    if inner.allows(edge.link) { continue }
    price += match edge.link {
      :to(next) if @arrivals[next] == 1 => @price(next, inner)
      else => price_of_jump(edge.link)
    }
  }

  price
}

// Returns the price of a link that its scope doesn't allow.
fn price_of_jump(link: Link) -> Int {
  match link {
    :to(_) => forward_price
    :back(_) => backward_price

    // A jump into a loop is a "go to" wherever the loops end.
    :into_middle(_, _) | :stop | :missing => 0
  }
}

// Returns the nodes that are off a loop, and whose nearest dominator is on it.
fn Search.nodes_beyond(edit self, top: Node) -> List<Node> {
  if @beyond.get(top) is some(known) { return known }
  found = @flow.members(top)
    .keys()
    .flat_map(id => @children(id))
    .filter(node => not @is_on_loop(node, top))
  @beyond[top] = found
  found
}

// If the scope's exit is only reached through a loop, that loop has to end on the way there.
fn Search.can_end_at(self, node: Node, top: Node, scope: Scope) -> Bool {
  exit = @exit_under(top, scope) else return true
  node != exit and @dominators.dominates(node, exit)
}

fn Search.exit_under(self, top: Node, scope: Scope) -> Node? {
  if scope.exit is some(:to(exit)) and @dominators.dominates(top, exit) { exit } else { none }
}

// Returns whether the link is taken by this node or by any under it.
fn Search.is_used(self, link: Link?, node: Node) -> Bool {
  match link {
    some(:to(next)) => @dominators.dominates(node, next) or @frontiers[node].has(u32(next))
    some(:back(top)) => @frontiers[node].has(u32(top))
    else => false
  }
}

fn Search.is_on_loop(self, node: Node, top: Node) -> Bool {
  @flow.members(top).has(@flow.first_box(node))
}

fn Search.children(self, node: Node) -> List<Node> {
  @dominators.tree.successors(node).map(child => Node(child))
}
