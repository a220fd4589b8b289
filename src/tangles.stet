// Picks out the arrows that prevent a tidy version: those that had to be written as "go to".
import ./blocks { blocks_around }
import ./chart { Arrow, Chart }
import ./flow { Flow, Loop }
import ./joins { Joins }
import ./steps { Line }

// The Loop is one of the merged chart's, so a joined question is in it by its first diamond.
pub type Fault = enters_loop(Loop) | leaves_loop | crosses_branches

// `line` is the "go to", and `arrows` are those that it stands for. They all lead to one box.
pub data Tangle { arrows: List<Arrow>, line: Size, fault: Fault }

// `lines` are the chart's steps.
pub fn find_tangles(chart: Chart, lines: [Line]) -> List<Tangle> {
  claim every at, line in lines {
    if line.step is :go_to(_, arrows) {
      any tangle in result { tangle.line == at and tangle.arrows == arrows }
    }
  }

  claim every tangle in result {
    lines.get(tangle.line)?.step is some(:go_to(_, arrows)) and arrows == tangle.arrows
  }

  claim result.size == go_to_count(lines)

  joins = Joins.of(chart)
  flow = Flow.of(joins.merged)
  blocks = blocks_around(lines)
  var found = List<Tangle>()
  for at, line in lines {
    if line.step is :go_to(target, arrows) {
      fault: Fault = match flow.loop_jumped_into(joins.merged_arrow(arrows[0])) {
        some(entered) => :enters_loop(entered)
        none => fault_of(lines, blocks, at, target)
      }

      found.push(Tangle { arrows, line: at, fault })
    }
  }

  found
}

pub spec fn go_to_count(lines: [Line]) -> Int { lines.count(line => line.step is :go_to(_, _)) }

fn fault_of(lines: [Line], blocks: [List<Size>], from: Size, to: Size) -> Fault {
  leaves = blocks[from].any(block => lines[block].step.opens_loop() and not blocks[to].has(block))
  if leaves { :leaves_loop } else { :crosses_branches }
}
