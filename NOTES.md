# Notes

## Open questions
None.

## Rules that must always hold
1. The written steps do the same things as my chart, in the same order, whatever I answer. A joined
   question asks nothing that my chart would skip.
2. Moving a box never changes the text.
3. Every box that can't be reached, and every diamond that lacks an exit, is pointed out, in the
   editor and when printing, and nothing else is accused of that.
4. Every arrow that a "go to" stands for is picked out, and no other. A tidy chart has none.
   No "go to" leads just where the reader would go without it.
5. Untying copies one box, leaves fewer tangles and no more unreachable boxes, moves no other box,
   and never changes what my chart does.
6. An arrow on the screen leads to the box that I joined it to, and no box hides another.
7. The steps show no loop that can never go round.
8. A plain loop holds no box that it can't repeat, in the steps or in the shading.
9. An unfinished edit never reaches my file.
10. No key loses a scratch chart that `q` would ask about, until I answer `y`.
11. Diamonds are joined exactly when the rule below says so, and each reachable diamond is written
    once.
12. The printed steps are those that the editor shows for that file, with the same numbers, levels
    and words.
13. Printing never creates or changes my chart's file.
14. When I quit, a chart that has a file is in that file, or else it's printed and the exit code is 1.
15. A note is true of the chart that's on the screen, even in the middle of an edit.

## Other rules
- Diamond B is joined to diamond A if the only arrow to B from a reachable box is one of A's, and
  A's other arrow leads to the very same box as one of B's. A diamond that's unreachable, lacks an
  exit or has both arrows leading to one box is never joined. A joined pair can be joined again.
- A joined question counts as one diamond, and its arrows to one box as one arrow: in joining, in
  judging what's tidy or plain, in counting tangles, and in sharing arrows with a copy. It's as old
  as the diamond that it asks first.
- A joined question's yes is the outcome whose first part says "is yes". There's no "not", and
  brackets go only around an "and" inside an "or", or the reverse.
- Each diamond of a joined question has that step's number and shade, and marks that step. An answer
  that only leads on to another of them has no branch's shade.
- A diamond whose yes and no both jump to one step has one "go to" after it, and they're one tangle.
- The note on a tangle of several arrows gives their number and their step. It's shown with the
  cursor on any diamond that they leave, and `t` goes to the first.
- In the middle of an edit, the note that was showing stays for as long as it's true, and no other
  takes its place. While a label is typed, it leaves out what to do, and no box is marked "copy?".
- An "otherwise" that would hold nothing but one choice is written as "otherwise if", unless a
  "go to" leads to that choice. Branches are never swapped to bring that about. Its diamonds are
  shaded as the first "if" is, so the answer that leads to them has no branch's shade.
- A loop is plain if just one arrow leads out of the boxes that it repeats, and the same is true of
  every loop among those boxes. An arrow to an End counts, and a missing exit doesn't. What follows a
  plain loop is written after it, even if that costs a tangle. Making up an inner loop that begins
  with the same box doesn't let a plain loop hold more: the loop that was drawn is what counts.
- A chart is tidy if it can be written with choices, loops, leaving or restarting the innermost
  loop, and stopping early, with every box written once, and with rules 7 and 8 kept. Any arrow that
  needs a "go to" is a tangle, whether or not it enters a loop. So an action B that's shared by
  branches of two diamonds that aren't joined is a tangle when more steps follow it, and is untied
  by copying B, unless leaving a loop can skip B.
- Steps that aren't repeated are written and shaded inside a loop that isn't plain, where that saves
  a tangle. That goes for "pay out" in a cash machine with a cancel, and for such a shared B that comes
  after a search with two ways out.
- Where either an inner loop's way back to the outer one's top or the outer one's exit needs a
  "go to", the way back is blamed. If there are several ways back, the one exit is blamed instead.
- A chart has one Start, which can't be deleted, and which no arrow may lead to.
- An action with no arrow ends the procedure, as an End does. A diamond's missing exit is written as
  "stuck". An unreachable box isn't written at all.
- The loop's first box is the one that the most arrows enter it by. In a tie it's one that gives a
  "while" or an "until", and then the one that was drawn first. Arrows to its other boxes are blamed.
- A copy is offered for any kind of tangle, if it undoes that tangle, leaves fewer in all, and has
  no tangle of its own. A copy of the box that's jumped to or over is preferred.
- `u` may copy the first diamond of a joined question by itself, though the question then comes apart.
- Every copy is tried in a chart of up to 25 boxes, unless more than six arrows lead to one box. In
  a larger chart, those nearest to the tangle are tried, and the larger it is, the fewer.
- A box that's added on an action takes over that action's arrow, and pushes the rows below down if
  it needs their room. On a diamond it takes the first exit that's missing.
- Deleting an action passes the arrows that led to it on to the next box. Deleting any other box
  erases them.
- A box shows three rows of its label, and the steps show all of it. An empty label reads "(blank)".
- A step shows every letter and digit of its labels, whatever else they hold and wherever its rows
  break. The screen leaves out a soft hyphen, which `--steps` prints as it is.
- A label that reads like part of a joined question, as `a” is yes and “b` does, is shown and printed
  as it was typed.
- A label that was pasted, or written into the file by hand, can hold characters that aren't plain
  text. They're printed much as the editor shows them: a tab or a line break's character as a space,
  a mark that sets the direction of text not at all, and any other control character as `?`.
- `--steps` prints a tangled or unfinished chart as the editor writes it, with its "go to" and "stuck"
  steps, and exits with 0. It prints no `▸` on a step that's jumped to. A level is always two spaces,
  however deep it is.
- Once its steps are out, `--steps` writes a line on standard error for each missing exit, and then
  for each unreachable box. Each is the first sentence of the editor's note, with its label in full,
  as in the printed steps. A tangle gets no line.
- If the steps can't be written out, `--steps` says why and exits with 1. If their reader has gone,
  as after `| head`, it exits quietly with 141, as other commands do.
- A box that's being moved hops over other boxes.
- The cursor's box is kept in sight, even if the arrows around it don't fit. The hint that there are
  more boxes moves to the other corner if it would cover that box.
- The steps scroll to show the whole of the cursor's step, until you page away from it.
- A file is touched only if one is named on the command line.
- With no file, `q` asks before it loses a chart, unless that's empty or an unchanged example.
- Ctrl-C does what Esc does in the middle of an edit or in the help, and nothing at the "Quit?"
  question. At any other time it does what `q` does, with the same exit code.
- A file is saved soon after each finished edit, and at the end. It's left alone if it isn't a chart,
  or if another program has changed it. A chart that can't be saved at the end is printed as JSON,
  and the exit code is 1.
- The file is looked at again at the end, even if I made no edit. If it has gone, it's saved again.
  If it holds the same chart, however that's laid out, it's left as it is. If anything else is in its
  place, the chart can't be saved.
- A chart that had no file yet, and in which no edit was finished, makes no file. It's still printed
  if another program has taken its name. An empty chart that did have a file gets that file back.
- Once "Not saved" is shown, it stays until the file holds my chart, whatever I undo.
- However the program ends, what's saved or printed is the chart as of the last finished edit, undo
  or redo. A signal ends it without asking.
