// Takes out each "go to" that leads just where the reader would go without it. That depends on what
// comes to be written next, so it's only known once the steps have been arranged.
import ./flow { Node }
import ./parts { Part }

// `after` has the nodes that begin where a reader goes off the end of these parts, and `tops` those
// of the loops around them that begin where they do.
pub fn without_needless_go_tos(parts: [Part], after: [Node] = [], tops: [Node] = []) -> List<Part> {
  // This works from the end, so `kept` is backward until it's returned.
  var kept = List<Part>(), next = copy after
  for at, part in reverse parts {
    match part {
      :jump(:go_to(node, _)) if next.has(node) => continue
      :choice(test, [:jump(:go_to(node, arrows))], [])
          if edit kept is [.., :jump(:go_to(same, shared))] and same == node => {
        // Both answers lead to one place, so they share a "go to".
        shared = arrows + shared
        kept.push(:choice(test, [], []))
      }
      :choice(test, if_so, if_not) => kept.push(
        :choice(test, without_needless_go_tos(if_so, next), without_needless_go_tos(if_not, next))
      )
      :repetition(top, body) => {
        together = if at == 0 { tops + [top] } else { [top] }
        kept.push(
          :repetition(top, without_needless_go_tos(body, together + first_nodes(part), together))
        )
      }
      :act(_) | :jump(_) | :missing(_) => kept.push(part)
    }

    next = first_nodes(part)
  }

  kept.reversed()
}

// Returns the box that a part begins with, and then the tops of any loops that begin with it.
fn first_nodes(part: Part) -> List<Node> {
  match part {
    :act(id) => [id]
    :choice(test, _, _) => [test.diamond]
    :repetition(top, body) => {
      var nodes = first_nodes(body[0])
      nodes.push(top)
      nodes
    }
    :jump(_) | :missing(_) => []
  }
}
