# Notes

## Open questions
- **What counts as tidy?** SPEC.md doesn't say. Here it means choices, loops, leaving or restarting
  the innermost loop, and stopping early, with every box written once. Any arrow that needs a
  "go to" is a tangle, whether or not it enters a loop.

## Rules that must always hold
1. The written steps do the same things as my chart, in the same order, whatever I answer.
2. Moving a box never changes the text.
3. Every box that can't be reached, and every diamond that lacks an exit, is pointed out, and
   nothing else is accused of that.
4. Every arrow that's written as a "go to" is picked out, and a chart that's drawn from plain loops
   and choices has none.
5. Untying copies one box, leaves fewer tangles, and never changes what my chart does.
6. An arrow on the screen leads to the box that I joined it to, and no box hides another.
