# Notes

## Open questions
None.

## Rules that must always hold
1. The written steps do and ask the same things as my chart, in the same order, whatever I answer. So
   a joined question asks nothing that my chart would skip.
2. Moving a box never changes the text.
3. Every box that can't be reached, and every diamond that lacks an exit, is pointed out, in the
   editor and when printing, and nothing else is accused of that.
4. Every arrow that a "go to" stands for is picked out, and no other. A tidy chart has none.
   No "go to" leads just where the reader would go without it.
5. Untying copies one box, leaves fewer tangles and no more unreachable boxes, moves no other box,
   and never changes what my chart does.
6. An arrow on the screen leads to the box that I connected it to, and no box hides another.
7. The steps show no loop that can never go round.
8. A plain loop holds no box that it can't repeat, in the steps or in the shading.
9. Diamonds are joined exactly when the rule below says so, and each reachable diamond is written
   once.
10. When I quit, a chart that has a file is in that file, or else it's printed and the exit code is 1.
    An unfinished edit never reaches either.
11. No key loses a scratch chart that `q` would ask about, until I answer `y`.
12. `--steps` prints the steps that the editor shows for that file, with the same numbers, levels and
    words, and never creates or changes the file.
13. A note is true of the chart that's on the screen, even in the middle of an edit.

## Other rules

### Writing the steps
- **Where they end.** An action with no arrow ends the procedure, as an End does. A diamond's missing
  exit is written as "stuck".
- **Which diamonds are joined.** B is joined to A if the only arrow to B from a reachable box is one
  of A's, and A's other arrow leads to the very same box as one of B's. A joined pair can be joined
  again. A diamond that's unreachable, lacks an exit or has both arrows to one box is never joined.
- **A joined question is one diamond** in every rule, as old as its first, and its arrows to one box
  are one arrow. Only `u` may part it, by copying that first diamond. Its yes is the outcome whose
  first part says "is yes". It has no "not", and brackets go only around an "and" inside an "or", or
  the reverse. Each of its diamonds has the step's number and shade, and marks that step. An answer
  that only leads on to another of them has no branch's shade.
- **"Otherwise if"** replaces an "otherwise" that would hold nothing but one choice, unless a "go to"
  leads to that choice. Branches are never swapped to bring that about. Its diamonds are shaded as
  the first "if" is, so the answer that leads to them has no branch's shade.
- **A loop's first box** is the one that the most arrows enter it by. In a tie it's one that gives a
  "while" or an "until", and then the one that was drawn first.
- **A loop is plain** if just one arrow leads out of the boxes that it repeats, and the same is true
  of every loop among those boxes. An arrow to an End counts, and a missing exit doesn't. What follows
  a plain loop is written after it, even if that costs a tangle, and making up an inner loop that
  begins with the same box is no excuse. Any other loop may hold steps that aren't repeated, in the
  text and in the shading, where that saves a tangle, as with "pay out" in a cash machine with a cancel.

### Tangles
- **A chart is tidy** if it can be written with choices, loops, leaving or restarting the innermost
  loop, and stopping early, with every box written once, and with rules 7 and 8 kept. So an action
  that's shared by branches of two diamonds that aren't joined is a tangle when more steps follow it,
  unless leaving a loop can skip it, as after a search with two ways out.
- **Which arrow is blamed.** An arrow into a loop is blamed unless it leads to the loop's first box.
  Where either an inner loop's way back to the outer one's top or the outer one's exit needs a
  "go to", the way back is blamed. If there are several ways back, the one exit is blamed instead.
- **Several arrows may be one tangle.** A diamond whose yes and no both jump to one step has one
  "go to" after it. The note on any tangle of several arrows gives their number and their step. It's
  shown with the cursor on any diamond that they leave, and `t` goes to the first.
- **A copy is offered** for any kind of tangle, if it undoes that tangle, leaves fewer in all, and has
  no tangle of its own. A copy of the box that's jumped to or over is preferred. Every copy is tried
  in a chart of up to 25 boxes, unless more than six arrows lead to one box. In a larger chart, those
  nearest to the tangle are tried, and the larger it is, the fewer.

### Editing
- **Start.** A chart has one, which can't be deleted, and which no arrow may lead to.
- **Adding.** A box that's added on an action takes over that action's arrow, and pushes the rows
  below down if it needs their room. On a diamond it takes the first exit that's missing.
- **Deleting** an action passes the arrows that led to it on to the next box. Deleting any other box
  erases them.
- **Moving.** A box that's being moved hops over other boxes.
- **Scrolling.** The cursor's box is kept in sight, even if the arrows around it don't fit, and so is
  the whole of its step, until I page away from it. The hint that there are more boxes moves to the
  other corner if it would cover that box.
- **In the middle of an edit,** the note that was showing stays for as long as it's true, and no other
  takes its place. While a label is typed, it leaves out what to do, and no box is marked "copy?".
- **Labels** lose any spaces at their ends as they're typed, and an empty one reads "(blank)". A box
  shows three rows of its label, and a note 24 columns. A step or a printed warning shows every letter
  and digit, even if they read like part of a question. In print, much as on the screen, a tab or a
  line break's character is a space, a mark that sets the direction of text is left out, and any other
  control character is `?`. Only the screen leaves out a soft hyphen.

### Files and quitting
- **Saving.** A file is touched only if it's named on the command line. It's saved soon after each
  finished edit, undo or redo, and again however the program ends, even if I made no edit. A file that
  has gone is made again, and one that holds the same chart, however that's laid out, is left as it
  is. One that isn't a chart, or that another program has changed, is left alone, and my chart can't
  be saved. Once "Not saved" is shown, it stays until the file holds my chart, whatever I undo.
- **A new chart** in which no edit was finished makes no file, though it's printed if another program
  has taken its name. An empty chart that did have a file gets that file back.
- **Quitting.** With no file, `q` asks first, unless the chart is empty or an unchanged example.
  Ctrl-C does nothing at that question. A signal ends the program without asking.
- **`--steps`** indents each level by two spaces, however deep it is, and prints no `▸`. Its warnings
  follow the steps, with missing exits first. Each is the first sentence of the editor's note, and a
  tangle gets none. If the steps can't be written out, it says why and exits with 1, but if their
  reader has gone, as after `| head`, it exits quietly with 141.
