# Reviews

## 2027-01-08, at 6644073

Read the code, and typed into the built program on a terminal. Tried:

- The eight cases for Ctrl-A. Then saving twice, two editors at once, files that change or go on
  disk, links, odd and long names, keys during a question, tiny windows and signals.
- Bounds at 2^63, the order of operators, `#` in letters and quotes, CR LF, empty lists and words,
  and counts as lines are added, split, joined, pasted and given other tags.
- 200,000 edges, a million equal values, a number of a million digits, a grid of 3000 by 3000 and a
  paste of 20 MB.
- About 1,200 runs of random keys, each followed by Ctrl-A and a full undo, against a separate
  validator.

Found no wrong verdict and no panic, and Ctrl-A wrote no test that was invalid under the description
in force. Found three bugs.

### Bugs, worst first

**1. A signal or a closed terminal loses all unsaved work if the editor is busy.** The description:

    n: 1..2*10^5
    repeat n - 1 {
      u: 1..n, v: 1..n, w: -10^30..10^30
    }
    promise tree u v on 1..n
    promise distinct w

A large test is `199999`, and then the line `v-1 v 10^30-v` for each v from 2 to 199999.

- Input A: 1.in is `1`, and 2.in is large. Add the line `1 2 3` to 1.in. Open 2.in, and at its end
  type `1 200000 ` and 30 digits, at about seven keys a second. The screen falls behind. A second
  later, close the terminal or send SIGTERM.
- Input B: paste `1 200000 0` at the end of each of 15 large tests, and press Ctrl-A. A second
  later, close the terminal or send SIGTERM.
- Right: each file's unsaved changes are in NAME.unsaved, by rule 7 and the last line of NOTES.md.
  That does happen if the editor is idle.
- Seen: it ends after 5 seconds, and leaves no .unsaved file. In A, even the change to the small
  1.in is lost. In B, one test is saved and the changes to 14 are lost. After SIGTERM it prints
  `stopped: the grace period after a signal ran out`, and doesn't say that work was lost. With 10
  large tests this happened in one run of two, and with 6 it didn't.

**2. Typing a new line in front of an old one, and then Enter, leaves a wrong count.** `/` parts the
lines.

- Input A: the description is `m: 1..9` / `repeat m {` / `k: 0..20, b[k]: 0..99` / `}`, and the test
  is `1` / `2 5 6`. At the start of line 2, type `3 7 8 9` and Enter.
- Right: `2` / `3 7 8 9` / `2 5 6`, as when that line is pasted there. Counts are to be kept in step
  (SPEC.md), and the 3 that was typed is the right count (rule 4).
- Seen: `2` / `5 7 8 9` / `2 5 6`.
- Input B: the description is `n: 1..9, m: 1..9` / `repeat n {` / `row: word [#.] m` / `}`, and the
  test is `2 2` / `##` / `..`. At the start of line 2, type `#.` and Enter.
- Right: line 1 is `3 2`, since there are three rows of two letters.
- Seen: line 1 is `3 4`, and all three rows are marked as too short.

Both tests get ✗, so the wrong count doesn't go unnoticed, but it has to be mended by hand.

**3. The Files panel shows no `*` for an unsaved test whose name has 19 characters or more.**

- Input: the description is `n: 1..3` / `a[n]: 0..9`. The tests 01-all-equal-max.in,
  02-all-equal-min.in, 03-all-equal-mid.in and 04-all-equal-ab.in are each `1` / `5`. Change each 5
  to 50, and press Ctrl-A, at 80 columns.
- Right: all four have a `*`. The ticket says that a file that isn't saved keeps it, and so does
  rule 13. A new name may have 100 characters.
- Seen: only 04 has one. The others read like `✗ 03-all-equal-mid.in…`, even at 200 columns. The
  bottom line is cut after the second name, so nothing on the screen says that 03 wasn't saved.
  Ctrl-O's list does show the `*`, and Ctrl-Q still asks.

### For the owner to decide

Each of these was tried, and none breaks a rule in README.md or NOTES.md.

- **Ctrl-A doesn't notice that another program has changed format.txt.** With `n: 1..3` changed on
  disk to `n: 1..1`, it writes `2` / `5 1`, shows ✓ and says `Saved 1 file.` Should it warn?
- **Ctrl-A's report is cut at the screen's edge,** though the ticket has it name every file that
  wasn't saved. With the names in bug 3, only the first reason can be read. Should it wrap?
- **Ctrl-O silently takes in a saved test that a generator has overwritten,** and Ctrl-Z can't bring
  the handmade text back, though the editor had the last copy. Should that be undoable?
- **A test that's deleted on disk keeps its ✓ until the folder is read again.** Ctrl-A says `Nothing
  to save.`, and Ctrl-Q quits without asking, so the last copy goes. Should either warn?
- **The next start doesn't mention NAME.unsaved.** After a closed terminal, nothing tells the user
  that it's there, and README.md doesn't name it.
- **Two descriptions allow more than a setter may mean.** With n = 5, `x: -n/2..n/2` marks -3 as
  valid, since division rounds down. `word [*+-/]` allows a comma, since `+-/` is a range.
