// Picks out the arrows that prevent a tidy version: those that had to be written as "go to".
import ./blocks { blocks_around }
import ./chart { Arrow, Id }
import ./steps { Line }

// A loop is known by the line that opens it.
pub type Fault = enters_loop(Size) | leaves_loop(Size) | crosses_branches

// `line` is the "go to".
pub data Tangle { arrow: Arrow, line: Size, fault: Fault }

pub fn find_tangles(lines: [Line]) -> List<Tangle> {
  claim every at, line in lines {
    if line.step is :go_to(_, arrow) {
      any tangle in result { tangle.line == at and tangle.arrow == arrow }
    }
  }

  claim every tangle in result { lines.get(tangle.line)?.step is some(:go_to(_, _)) }

  blocks = blocks_around(lines)
  var found = List<Tangle>()
  for at, line in lines {
    if line.step is :go_to(target, arrow) {
      found.push(Tangle { arrow, line: at, fault: fault_of(lines, blocks, at, target) })
    }
  }

  found
}

fn fault_of(lines: [Line], blocks: [List<Size>], from: Size, to: Size) -> Fault {
  loops_left =
    blocks[from].filter(block => lines[block].step.opens_loop() and not blocks[to].has(block))
  entered = blocks[to].first_where(block => {
    lines[block].step.opens_loop() and block != to and not blocks[from].has(block)
  })

  if entered is some(opening) { return :enters_loop(opening) }
  if loops_left.last() is some(opening) { :leaves_loop(opening) } else { :crosses_branches }
}

// Returns the boxes that are written inside a loop. The first is the one that it begins with.
pub fn boxes_of_loop(lines: [Line], opening: Size) -> List<Id> {
  var boxes = List<Id>()
  for at, blocks in blocks_around(lines) {
    if blocks.has(opening) and lines[at].step.box() is some(id) { boxes.push(id) }
  }

  boxes
}
