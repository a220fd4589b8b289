// Chooses what comes after a loop that has several exits. What the other exits lead to is written
// inside the loop, and ends by leaving it or by stopping.
part of outline

// An edge that may have to be written as a "go to". One that only leads to another exit's boxes
// isn't certain to be, since the two may meet after a choice inside the loop.
data Clash { edge: Edge, is_certain: Bool }

// Returns none if the loop is best written with nothing after it.
fn Builder.way_out(edit self, top: Node, scope: Scope) -> Edge? {
  exits = @flow.exits(top)
  direct = exits.filter(exit => not @flow.is_in_inner_loop(exit.arrow.from, top))
  if exits.size == 1 and direct.size == 1 { return direct[0] }

  // The exits that would make a "while" or an "until" are tried first. The last to be tried are the
  // places where the paths from two exits meet.
  clashes = @clashes(top, exits, none)
  candidates = direct.sorted_by(exit => {
    from = exit.arrow.from
    goes_back = @flow.edges[from].any(edge => edge.link == :back(top))
    (from != @flow.first_box(top), not goes_back, -@flow.ranks[from])
  }) + clashes.map(clash => clash.edge)

  var best: Edge? = none, lowest = cost(clashes) + 1
  for candidate in candidates {
    needs_go_to = @jump_along(candidate, scope) is some(:jump(:go_to(_, _)))
    if needs_go_to and candidate.link != scope.follow { continue }
    price = cost(@clashes(top, exits, candidate.link))
    if price < lowest { (best, lowest) = (candidate, price) }
    if lowest == 0 { break }
  }

  best
}

fn cost(clashes: [Clash]) -> Int {
  clashes.sum(clash => if clash.is_certain { 2 } else { 1 })
}

// Follows each exit in turn, supposing that `after` is written after the loop.
fn Builder.clashes(edit self, top: Node, exits: [Edge], after: Link?) -> List<Clash> {
  reserved = @reserve(after)
  var found = List<Clash>(), owners = Map<Node, Size>()

  // "Leave the loop" only leaves the innermost one.
  can_leave = exits.map(exit => not @flow.is_in_inner_loop(exit.arrow.from, top))
  for owner, exit in exits {
    var waiting: List<Edge> = [exit]
    while waiting.pop() is some(edge) {
      if edge.link == after and can_leave[owner] { continue }
      match edge.link {
        :to(node) if @is_taken[node] => found.push(Clash { edge, is_certain: true })
        :to(node) if owners.get(node) is some(first) => {
          is_certain = not (can_leave[first] and can_leave[owner])
          if first != owner { found.push(Clash { edge, is_certain }) }
        }
        :to(node) => {
          owners[node] = owner
          waiting.extend(@flow.edges[node])
        }
        :back(node) => if not owners.has(node) { found.push(Clash { edge, is_certain: true }) }
        :into_middle(_, _) | :stop | :missing => {}
      }
    }
  }

  @release(reserved)
  found
}
