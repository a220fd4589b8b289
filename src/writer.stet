// Rewrites a chart as indented steps.
import ./arrangement { arrange }
import ./behavior { behave_alike }
import ./chart { Chart }
import ./joins { Joins }
import ./page { lines_of }
import ./reading { described_chart, is_faithful, names_right_arrows }
import ./rounds { loops_can_go_round, loops_go_round, plain_loops_repeat_all }
import ./steps { Line, Step }

pub fn write_steps(chart: Chart) -> List<Line> {
  claim described_chart(result, chart) is some(described) and behave_alike(described, chart)
  claim loops_can_go_round(result)
  claim plain_loops_repeat_all(result, chart)
  claim names_right_arrows(result)

  joins = Joins.of(chart)
  lines =
    lines_of(arrange(joins.merged)).map(line => Line { ..line, step: in_full(line.step, joins) })
  if not is_faithful(lines, chart) { panic("the steps don't do what the chart does") }
  if not loops_go_round(lines) { panic("the steps have a loop that can't go round") }
  if not plain_loops_repeat_all(lines, chart) { panic("a plain loop holds too much") }
  if not names_right_arrows(lines) { panic("the steps blame the wrong arrow") }
  lines
}

// Takes a step of the merged chart, and puts in all the diamonds or arrows that it stands for.
fn in_full(step: Step, joins: Joins) -> Step {
  match step {
    :if_so(question) => :if_so(joins.question(question.first()))
    :otherwise_if(question) => :otherwise_if(joins.question(question.first()))
    :while_so(question) => :while_so(joins.question(question.first()))
    :until(question) => :until(joins.question(question.first()))
    :go_to(line, arrows) => :go_to(line, arrows.flat_map(arrow => joins.drawn_arrows(arrow)))
    else => step
  }
}
