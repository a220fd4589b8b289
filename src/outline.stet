// Outlines a chart's boxes as nested choices and loops, with each box in one place. A chart may be
// outlined several times over, and src/arrangement.stet chooses among the results.
//
// It follows the arrows from Start. At a diamond it picks the node where the branches meet again,
// and at a loop the node that comes after it. That node, and all that it leads to, are reserved
// while the branches or the loop are arranged. An arrow to a node that's reserved or already placed
// becomes a jump.
part way_out, search

import graph
import ./chart { Id, start_id }
import ./flow { Edge, Flow, Link, Node }
import ./parts { Part }
import ./plain { PlainLoops }
import ./questions { Test }

// Ends each loop by the rules of thumb in src/way_out.stet.
pub fn outline_by_rules(flow: Flow) -> List<Part> { build(flow, search: none) }

// Ends each loop where src/search.stet finds the fewest "go to"s, but each of `plain` at its own
// exit. The search splits loops itself, so those of `flow` should be whole.
pub fn outline_by_search(flow: Flow, take plain: PlainLoops?) -> List<Part> {
  build(flow, Search.new(flow, plain))
}

fn build(flow: Flow, take search: Search?) -> List<Part> {
  var builder = Builder { flow, search, is_taken: List.filled(flow.edges.size, false) }
  builder.block(flow.first_edge(), Scope { follow: :stop })
}

type Builder {
  flow: read Flow,
  search: Search?,

  // The nodes that are placed or reserved.
  is_taken: List<Bool>,

  // A loop that has gates is written as several, and a "go to" has to tell their tops apart. This
  // names the one that's being written: the outermost by its top, and the others past all nodes.
  names: Map<Node, Node> = Map(),
}

// Where a block's steps can go with no "go to": off its end, back to the top of the innermost loop,
// or out of that loop.
data Scope { follow: Link, top: Link? = none, exit: Link? = none }

fn Scope.of_loop(top: Node, exit: Link?) -> Scope {
  Scope { follow: :back(top), top: :back(top), exit }
}

fn Scope.allows(self, link: Link) -> Bool { link == @follow or link == @top or link == @exit }

fn Builder.block(edit self, first: Edge, scope: Scope) -> List<Part> {
  var parts = List<Part>(), next: Edge? = first
  while next is some(edge) and edge.link != scope.follow {
    if @jump_along(edge, scope) is some(jump) {
      parts.push(jump)
      break
    }

    :to(node) = edge.link else panic("any other link is a jump")
    @is_taken[node] = true
    next = if @flow.loop_at(node) is not none {
      @add_loop(edit parts, node, scope)
    } else if @flow.edges[node] is [yes, no] {
      @add_choice(edit parts, yes, no, scope)
    } else {
      parts.push(:act(node))
      @flow.edges[node][0]
    }
  }

  parts
}

// Returns none if the edge's node can be placed right here.
fn Builder.jump_along(self, edge: Edge, scope: Scope) -> Part? {
  if edge.link == scope.exit { return :jump(:leave_loop) }
  if edge.link == scope.top { return :jump(:restart_loop) }
  match edge.link {
    :to(node) => if @is_taken[node] { :jump(:go_to(node, [edge.arrow])) } else { none }
    :back(top) => :jump(:go_to(@names[top], [edge.arrow]))
    :into_middle(node, _) => :jump(:go_to(node, [edge.arrow]))
    :stop => :jump(:stop)
    :missing => :missing(edge.arrow)
  }
}

// Returns the edge to carry on along, or none if the choice ends its block.
fn Builder.add_choice(
  edit self,
  edit parts: List<Part>,
  yes: Edge,
  no: Edge,
  scope: Scope,
) -> Edge? {
  meeting = @meeting_of(yes, no, scope)
  reserved = @reserve(meeting)
  inner = Scope { ..scope, follow: meeting else scope.follow }
  if_yes = @block(yes, inner)
  if_no = @block(no, inner)
  @release(reserved)
  parts.append(choice_parts(yes.arrow.from, if_yes, if_no))
  Edge { ..yes, link: try meeting }
}

// Returns the first free node that both branches lead to, unless it begins a run of actions that
// they only sometimes share, as in "if P and Q, do A, and otherwise B". Meeting after such a run
// puts the blame on an arrow into B, and not on the harmless one that leads on from A.
fn Builder.meeting_of(self, yes: Edge, no: Edge, scope: Scope) -> Link? {
  (after_yes, after_no) = (@free_after(yes.link), @free_after(no.link))
  first = try after_yes.intersection(after_no).keys().min_by(node => @flow.ranks[node])
  before = after_yes.union(after_no).difference(@free_after(:to(first)))
  links = ([yes, no] + before.keys().flat_map(node => @flow.edges[node])).map(edge => edge.link)
  arrivals = links.count(link => link == :to(first))

  var node = first
  while @flow.loop_at(node) is none and @flow.edges[node] is [edge] {
    jump = @jump_along(edge, scope)
    is_worth_it = links.count(link => link == edge.link) >= arrivals - 1
    if edge.link == scope.follow and jump is some(:jump(:go_to(_, _))) and is_worth_it {
      return none
    }

    (none, :to(next)) = (jump, edge.link) else break
    if is_worth_it { return edge.link }
    node = next
  }

  :to(first)
}

// Returns the edge to carry on along, or none if the loop is never left.
fn Builder.add_loop(edit self, edit parts: List<Part>, top: Node, scope: Scope) -> Edge? {
  (gates, exit) = @ending_of(top, scope)
  var written = List<Part>(), first = copy @flow.edges[top][0]
  for at in 0..=gates.size {
    gate = gates.get(at)
    after = if gate is some(node) { some(Link.to(node)) } else { exit?.link }
    @names[top] = if gate is some(node) { @flow.edges.size + node } else { top }
    reserved = @reserve(after)
    body = written + @block(first, Scope.of_loop(top, after))
    @release(reserved)
    written = [:repetition(@names[top], body)]
    if gate is some(node) { first.link = :to(node) }
  }

  // Every way out may have been written in an inner loop, as a jump of its own. Then nobody would
  // come to a jump after this loop, though a "go to" still leads to any box that's there.
  is_left = written is [:repetition(_, body)] and leaves_loop(body)
  parts.append(written)
  if is_left or @jump_along(try exit, scope) is none { exit } else { none }
}

// Returns whether these steps leave the loop that they're in.
fn leaves_loop(parts: [Part]) -> Bool {
  parts.any(part => match part {
    :choice(_, if_so, if_not) => leaves_loop(if_so) or leaves_loop(if_not)
    :jump(:leave_loop) => true
    :act(_) | :repetition(_, _) | :jump(_) | :missing(_) => false
  })
}

// Returns a loop's gates, as in an Ending, and its exit.
fn Builder.ending_of(edit self, top: Node, scope: Scope) -> (List<Node>, Edge?) {
  usual = @way_out(top, scope)
  edit search = @search else return ([], usual)
  ending = search.best_ending(top, scope, usual?.link)
  if ending.exit == usual?.link { return (ending.gates, usual) }
  link = ending.exit else return (ending.gates, none)

  // In a tangled chart, a node may have been taken sooner than the search supposed.
  if link is :to(node) and @is_taken[node] and not scope.allows(link) { return ([], usual) }
  (ending.gates, Edge { ..@flow.edges[top][0], link })
}

// Returns the nodes that a link leads on to, as far as those that are taken.
fn Builder.free_after(self, link: Link) -> Set<Node> {
  :to(first) = link else return Set()
  if @is_taken[first] { return Set() }
  graph.reachable([first], node => @flow.successors_where(node, next => not @is_taken[next]))
}

fn Builder.reserve(edit self, link: Link?) -> Set<Node> {
  nodes = @free_after(link else return Set())
  for node in nodes { @is_taken[node] = true }
  nodes
}

fn Builder.release(edit self, nodes: Set<Node>) {
  for node in nodes { @is_taken[node] = false }
}

// A branch that ends in a jump needs no "otherwise", since the other can simply come after it.
fn choice_parts(diamond: Id, take if_yes: List<Part>, take if_no: List<Part>) -> List<Part> {
  yes = Test { diamond, answer: true }
  no = Test { diamond, answer: false }
  if if_yes is [:missing(_)] or if_no is [:missing(_)] { return [:choice(yes, if_yes, if_no)] }

  match (guard_rank(if_yes), guard_rank(if_no)) {
    (some(a), some(b)) if b < a => [Part.choice(no, if_no, [])] + if_yes
    (some(_), _) => [Part.choice(yes, if_yes, [])] + if_no
    (none, some(_)) => [Part.choice(no, if_no, [])] + if_yes
    (none, none) if if_yes.is_empty() and not if_no.is_empty() => [:choice(no, if_no, [])]
    (none, none) => [:choice(yes, if_yes, if_no)]
  }
}

// If both branches end in jumps, the one with the lower rank is indented. That's the shorter one,
// or one that only leaves the loop, which may then be written as "while" or "until".
fn guard_rank(branch: [Part]) -> Size? {
  match branch {
    [:jump(:leave_loop)] => 0
    [.., :jump(_)] => branch.size
    else => none
  }
}
