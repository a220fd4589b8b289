// A chart's boxes, arranged as nested choices and loops, before they're put on lines.
import ./chart { Arrow, Id }
import ./flow { Node }
import ./questions { Test }

pub type Part =
  | act(Id)
  | choice(Test, if_so: List<Part>, if_not: List<Part>)
  | repetition(top: Node, body: List<Part>)
  | jump(Jump)
  | missing(Arrow)

pub type Jump = leave_loop | restart_loop | stop | go_to(Node, List<Arrow>)

pub fn go_to_targets(parts: [Part]) -> List<Node> {
  parts.flat_map(part => match part {
    :choice(_, if_so, if_not) => go_to_targets(if_so) + go_to_targets(if_not)
    :repetition(_, body) => go_to_targets(body)
    :jump(:go_to(node, _)) => [node]
    :act(_) | :jump(_) | :missing(_) => []
  })
}

// Returns the boxes in the order that they're written.
pub fn boxes_in(parts: [Part]) -> List<Id> {
  var boxes = List<Id>()
  add_boxes(edit boxes, parts)
  boxes
}

fn add_boxes(edit boxes: List<Id>, parts: [Part]) {
  for part in parts {
    match part {
      :act(id) => boxes.push(id)
      :choice(test, if_so, if_not) => {
        boxes.push(test.diamond)
        add_boxes(edit boxes, if_so)
        add_boxes(edit boxes, if_not)
      }
      :repetition(_, body) => add_boxes(edit boxes, body)
      :jump(_) | :missing(_) => {}
    }
  }
}
