# Reviews

## 2027-01-09, of c198d99
I ran the built program, and found two bugs. Neither is in how a chart becomes steps.

### What I tried
- 200,000 random charts, tidy, tangled and unfinished, through `--steps`. A separate reader of the
  printed text found each one to do what its chart does, with every reachable box written once.
- The charts of 200,000 random programs with no "go to". 123 were given a tangle, and each of those
  programs had a loop that can't go round, or a loop with one way out that held a box it can't repeat.
- 1,200 random charts of 500 boxes. The slowest printed in 0.35 s.
- Several hundred sessions of random keys on terminals of many sizes, typed slowly and all at once.
  None panicked, and both speeds saved the same file.
- Labels in many scripts, with emoji, odd spaces and control characters, and one of 100,000 letters.
  Boxes a billion spots apart, a question of 200 parts, and keys pressed under the help and "Quit?".
- Files that were empty, cut short, linked, in a missing folder, or replaced or removed while open,
  and `--steps` on pipes, on a full disk and on its own output.

### Bugs
**1. A chart is lost with no warning if its file is removed or replaced while it's open.**
- Input: run `flowsteps a.json`, press `a`, type `mine`, press Enter and wait a second. In another
  shell, run `rm a.json` or `cp examples/tea.json a.json`. Then press `q`.
- Right answer: the chart is saved, or else it's printed as JSON and the exit code is 1. NOTES.md
  says that a file is saved "at the end", and that a chart which can't be is printed. README.md says
  "However the program ends, it saves or prints the chart".
- What it did: it showed no warning, printed nothing and exited with 0. The chart was in no file.
- It does so even once it has noticed. After the `cp`, add another box, and "Not saved: another
  program has changed the file" appears. Press `z`, and that warning goes, though the screen shows
  "mine" and the file holds the tea chart. `q` then prints nothing and exits with 0.

**2. The steps on the screen drop letters and digits from some labels.**
- Input: in an empty chart at 80 by 24, add an action with one of these labels. The first has the
  full-width space that a Japanese or Chinese keyboard types. The others can come with pasted text.

  | Label | The step's two rows |
  |-|-|
  | `お湯を入れてから3分待つ<U+3000>ふたを開ける` | `• お湯を入れてから3分待…` and `ふたを開ける` |
  | `set oven dial up to 180<U+2009>degrees` (a thin space) | `• set oven dial up to 18…` and `degrees` |
  | `set tem<U+00AD>perature to 1800 degrees` (a soft hyphen) | `• set temperature to 18…` and `degrees` |

- Right answer: the whole label, as with an ordinary space. NOTES.md says that "the steps show all
  of it", and its rule 12 that the printed steps have the same words as the editor's.
- What it did: the end of the first row became `…`, and what that replaced is on neither row, so 180
  and 1800 both read "18…". `--steps` prints such labels whole. Of 60 random labels with full-width
  spaces, 13 lost letters.

### Gaps for the owner to decide
- **A chart that can't be saved is only printed.** With `flowsteps no-such-folder/a.json`, the screen
  says "Not saved", but `q` and Ctrl-C quit without the question that a scratch chart gets. The
  student has to copy JSON off the terminal, and has nothing if the terminal was closed instead.
- **Printing onto the chart destroys it.** `flowsteps --steps a.json > a.json` leaves an empty file,
  which is the shell's doing. With `>>` the program appends the steps and exits with 0, and the file
  no longer opens.
- **A printout hides unreachable boxes.** They're left out with no word, even on standard error, and
  the exit code is 0. SPEC.md says that they're "always pointed out", and a teacher won't see them.
- **A label can pass for part of a question.** A diamond labeled `a” is yes or “b`, joined by "and" to
  `c`, prints as `if “a” is yes or “b” is yes and “c” is yes:`. The ticket chose this.
- **A large chart misses a copy that's enough.** Take P (yes to M, no to A), M → Q (yes to A, no to Z)
  and A → B → Z → End. Copying Z is offered with 300 actions in a line before P, but with 400 the
  note says "No single copy was found".

## 2027-01-09, of a9ee769
A second review of the same code, so the two bugs above are still open. I ran the built program, looked
mostly at the notes, the offers and the shading, and found two more.

### What I tried
- 7,400 notes on tangles, in 5,800 random charts, read off the screen and compared with the steps.
  Where a lone tangle had no offer (1,680 times), I tried every copy of each box that has up to six
  arrows to it, and none made the chart tidy.
- The shade in and around 15,500 boxes, in 2,700 charts, against the shade of their steps, and that
  each diamond shows its yes and its no. All matched.
- 450,000 random charts, for a "go to" that the steps would do without.
- 766 sessions of random edits, unties, undos and resizes, begun on random charts, with no panic. By
  hand, edits that change the chart under the note that's showing.
- Charts of 25, 60 and 120 boxes, changed step by step to be slow. Each opened in under 0.2 s.
- Pasting several lines, the label's editing keys, Tab in an edit, long labels in notes at 80 by 24,
  closing the terminal in an edit, hard and dangling links, and long or odd file names.
- I didn't try saving to a file that the user may not write, since I ran as root.

### Bugs
**1. Drawing an arrow to a new box panics, if that cuts off a joined question whose tangle is showing.**
- Input: run `flowsteps p.json` with no such file. Press `3` and `d`, type `in a hurry?` and press
  Enter. Press `n`, Down four times and Enter. The note now reads "2 arrows from the diamonds of step 1
  jump into the middle of a loop". Press Home, `c`, Right and `a`.
- Right answer: Start leads to a new action, which asks for its label, and the old boxes are marked
  unreachable. README.md says that while drawing an arrow you may "add a new box", and `e` there works.
- What it did: it added no box, and the last row said "A bug stopped the last change". On quitting it
  printed `task stopped: MissingKey at src/wording.stet:62` and a trace. `d` in place of `a` fails too.
- The arrow is still being drawn, so a label that's typed next is taken as commands. Typing `mix`
  erased Start's arrow, and that was saved: `--steps p.json` then printed nothing. `z` brings it back.

**2. An arrow that just leads on to the next step is written as a "go to", and blamed as a tangle.**
- Input: Start → P (yes to C, no to Q), Q (yes to R, no to B), R (yes to A, no to D), and the actions
  A → B → C → D → End.
- What it did: it counted "2 tangles", and wrote these steps. The second note says "the arrow from “B”
  cuts across to “C”, which belongs to another branch", and offers to copy C.

      1 if “P” is no:
      2   if “Q” is yes:
      3     if “R” is no:
      4       go to step 9
      5     • A
      6   • B
      7   go to step 8
      8 • C
      9 • D

- Right answer: the same steps without step 7, and one tangle, R's no. Step 7 goes where the reader
  would go anyway, so B's arrow prevents nothing. SPEC.md picks out "the arrows that prevent a tidy
  version", and NOTES.md calls an arrow a tangle when it "needs" a "go to". README.md does allow more
  tangles than the fewest, but this isn't a worse arrangement: it's a step that does nothing.
- It's rare: 25 of 288,000 random charts with no loops and up to 11 actions and diamonds.

### Gaps for the owner to decide
- **A note can name a branch that isn't there.** In bug 2's chart, R's no "cuts across to “D”, which
  belongs to another branch", though D is in no branch, and the arrow only skips some steps. About one
  note in ten on random charts said this of a box that's in no other branch.
- **A signal loses a scratch chart without printing it.** Run `flowsteps`, add a box, and send SIGTERM
  or close the terminal. NOTES.md allows it, but README.md's "However the program ends, it saves or
  prints the chart" comes straight after a sentence on scratch charts, and seems to cover them.
- **A note stays up during an edit that has made it false.** In bug 1's chart, press Home, Down, `y`,
  Right and `a`. Until the label is entered, "1 unreachable box" heads a note on a tangle that's gone,
  which says "Press u", though `u` then types a letter.
- **Saving parts a chart from its hard links.** The other name keeps the old chart, with no word.
