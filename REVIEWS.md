# Reviews

## 2027-01-09, of c198d99
I ran the built program, and found two bugs. Neither is in how a chart becomes steps.

### What I tried
- 200,000 random charts, tidy, tangled and unfinished, through `--steps`. A separate reader of the
  printed text found each one to do what its chart does, with every reachable box written once.
- The charts of 200,000 random programs with no "go to". 123 were given a tangle, and each of those
  programs had a loop that can't go round, or a loop with one way out that held a box it can't repeat.
- 1,200 random charts of 500 boxes. The slowest printed in 0.35 s.
- Several hundred sessions of random keys on terminals of many sizes, typed slowly and all at once.
  None panicked, and both speeds saved the same file.
- Labels in many scripts, with emoji, odd spaces and control characters, and one of 100,000 letters.
  Boxes a billion spots apart, a question of 200 parts, and keys pressed under the help and "Quit?".
- Files that were empty, cut short, linked, in a missing folder, or replaced or removed while open,
  and `--steps` on pipes, on a full disk and on its own output.

### Bugs
**1. A chart is lost with no warning if its file is removed or replaced while it's open.**
- Input: run `flowsteps a.json`, press `a`, type `mine`, press Enter and wait a second. In another
  shell, run `rm a.json` or `cp examples/tea.json a.json`. Then press `q`.
- Right answer: the chart is saved, or else it's printed as JSON and the exit code is 1. NOTES.md
  says that a file is saved "at the end", and that a chart which can't be is printed. README.md says
  "However the program ends, it saves or prints the chart".
- What it did: it showed no warning, printed nothing and exited with 0. The chart was in no file.
- It does so even once it has noticed. After the `cp`, add another box, and "Not saved: another
  program has changed the file" appears. Press `z`, and that warning goes, though the screen shows
  "mine" and the file holds the tea chart. `q` then prints nothing and exits with 0.

**2. The steps on the screen drop letters and digits from some labels.**
- Input: in an empty chart at 80 by 24, add an action with one of these labels. The first has the
  full-width space that a Japanese or Chinese keyboard types. The others can come with pasted text.

  | Label | The step's two rows |
  |-|-|
  | `お湯を入れてから3分待つ<U+3000>ふたを開ける` | `• お湯を入れてから3分待…` and `ふたを開ける` |
  | `set oven dial up to 180<U+2009>degrees` (a thin space) | `• set oven dial up to 18…` and `degrees` |
  | `set tem<U+00AD>perature to 1800 degrees` (a soft hyphen) | `• set temperature to 18…` and `degrees` |

- Right answer: the whole label, as with an ordinary space. NOTES.md says that "the steps show all
  of it", and its rule 12 that the printed steps have the same words as the editor's.
- What it did: the end of the first row became `…`, and what that replaced is on neither row, so 180
  and 1800 both read "18…". `--steps` prints such labels whole. Of 60 random labels with full-width
  spaces, 13 lost letters.

### Gaps for the owner to decide
- **A chart that can't be saved is only printed.** With `flowsteps no-such-folder/a.json`, the screen
  says "Not saved", but `q` and Ctrl-C quit without the question that a scratch chart gets. The
  student has to copy JSON off the terminal, and has nothing if the terminal was closed instead.
- **Printing onto the chart destroys it.** `flowsteps --steps a.json > a.json` leaves an empty file,
  which is the shell's doing. With `>>` the program appends the steps and exits with 0, and the file
  no longer opens.
- **A printout hides unreachable boxes.** They're left out with no word, even on standard error, and
  the exit code is 0. SPEC.md says that they're "always pointed out", and a teacher won't see them.
- **A label can pass for part of a question.** A diamond labeled `a” is yes or “b`, joined by "and" to
  `c`, prints as `if “a” is yes or “b” is yes and “c” is yes:`. The ticket chose this.
- **A large chart misses a copy that's enough.** Take P (yes to M, no to A), M → Q (yes to A, no to Z)
  and A → B → Z → End. Copying Z is offered with 300 actions in a line before P, but with 400 the
  note says "No single copy was found".
