# Notes

## Open questions
- Is a loop still plain if it could be written around a made-up inner loop with two ways out? Take
  a "while" whose body is "if X", with a "P and Q" inside that, and then one last step. Two "keep
  repeating"s would need no "go to", and neither is plain as written, but they'd hold that last
  step. I count the loop that the student drew as plain, so it stays a "while" and has a tangle.
  The alternative is to judge only the loops as they're written, and call that chart tidy.

## Rules that must always hold
1. The written steps do the same things as my chart, in the same order, whatever I answer.
2. Moving a box never changes the text.
3. Every box that can't be reached, and every diamond that lacks an exit, is pointed out, and
   nothing else is accused of that.
4. Every arrow that's written as a "go to" is picked out, and a tidy chart has none.
5. Untying copies one box, leaves fewer tangles and no more unreachable boxes, moves no other box,
   and never changes what my chart does.
6. An arrow on the screen leads to the box that I joined it to, and no box hides another.
7. The steps show no loop that can never go round.
8. A plain loop holds no box that it can't repeat, in the steps or in the shading.
9. An unfinished edit never reaches my file.
10. No key loses a scratch chart that `q` would ask about, until I answer `y`.

## Other rules
- A loop is plain if just one arrow leads out of the boxes that it repeats, and the same is true of
  every loop among those boxes. An arrow to an End counts, and a missing exit doesn't. What follows a
  plain loop is written after it, even if that costs a tangle. Making up an inner loop that begins
  with the same box doesn't let a plain loop hold more.
- A chart is tidy if it can be written with choices, loops, leaving or restarting the innermost
  loop, and stopping early, with every box written once, and with rules 7 and 8 kept. Any arrow that
  needs a "go to" is a tangle, whether or not it enters a loop. So "if P and Q, do A, and otherwise
  B" is a tangle when more steps follow it, and is untied by copying B, unless leaving a loop can
  skip B.
- Steps that aren't repeated are written and shaded inside a loop that isn't plain, where that saves
  a tangle. That goes for "pay out" in a cash machine with a cancel, and for a "P and Q" that comes
  after a search with two ways out.
- Where either an inner loop's way back to the outer one's top or the outer one's exit needs a
  "go to", the way back is blamed. If there are several ways back, the one exit is blamed instead.
- A chart has one Start, which can't be deleted, and which no arrow may lead to.
- An action with no arrow ends the procedure, as an End does. A diamond's missing exit is written as
  "stuck". An unreachable box isn't written at all.
- The loop's first box is the one that the most arrows enter it by. In a tie it's one that gives a
  "while" or an "until", and then the one that was drawn first. Arrows to its other boxes are blamed.
- A copy is offered for any kind of tangle, if it undoes that tangle, leaves fewer in all, and has
  no tangle of its own. A copy of the box that's jumped to or over is preferred.
- Every copy is tried in a chart of up to 25 boxes, unless more than six arrows lead to one box. In
  a larger chart, those nearest to the tangle are tried, and the larger it is, the fewer.
- A box that's added on an action takes over that action's arrow, and pushes the rows below down if
  it needs their room. On a diamond it takes the first exit that's missing.
- Deleting an action passes the arrows that led to it on to the next box. Deleting any other box
  erases them.
- A box shows three rows of its label, and the steps show all of it. An empty label reads "(blank)".
- A box that's being moved hops over other boxes.
- The cursor's box is kept in sight, even if the arrows around it don't fit. The hint that there are
  more boxes moves to the other corner if it would cover that box.
- The steps scroll to show the whole of the cursor's step, until you page away from it.
- A file is touched only if one is named on the command line.
- With no file, `q` asks before it loses a chart, unless that's empty or an unchanged example.
- Ctrl-C does what Esc does in the middle of an edit or in the help, and nothing at the "Quit?"
  question. At any other time it does what `q` does, with the same exit code.
- A file is saved soon after each finished edit, and at the end. It's left alone if it isn't a chart,
  or if another program has changed it. A chart that can't be saved at the end is printed as JSON,
  and the exit code is 1.
- However the program ends, what's saved or printed is the chart as of the last finished edit, undo
  or redo. A signal ends it without asking.
