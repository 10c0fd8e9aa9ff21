# Reviews

## 2027-01-08, at 6644073

Read the code, and typed into the built program on a terminal. Tried:

- The eight cases for Ctrl-A. Then saving twice, two editors at once, files that change or go on
  disk, links, odd and long names, keys during a question, tiny windows and signals.
- Bounds at 2^63, the order of operators, `#` in letters and quotes, CR LF, empty lists and words,
  and counts as lines are added, split, joined, pasted and given other tags.
- 200,000 edges, a million equal values, a number of a million digits, a grid of 3000 by 3000 and a
  paste of 20 MB.
- About 1,200 runs of random keys, each followed by Ctrl-A and a full undo, against a separate
  validator.

Found no wrong verdict and no panic, and Ctrl-A wrote no test that was invalid under the description
in force. Found three bugs.

### Bugs, worst first

**1. A signal or a closed terminal loses all unsaved work if the editor is busy.** The description:

    n: 1..2*10^5
    repeat n - 1 {
      u: 1..n, v: 1..n, w: -10^30..10^30
    }
    promise tree u v on 1..n
    promise distinct w

A large test is `199999`, and then the line `v-1 v 10^30-v` for each v from 2 to 199999.

- Input A: 1.in is `1`, and 2.in is large. Add the line `1 2 3` to 1.in. Open 2.in, and at its end
  type `1 200000 ` and 30 digits, at about seven keys a second. The screen falls behind. A second
  later, close the terminal or send SIGTERM.
- Input B: paste `1 200000 0` at the end of each of 15 large tests, and press Ctrl-A. A second
  later, close the terminal or send SIGTERM.
- Right: each file's unsaved changes are in NAME.unsaved, by rule 7 and the last line of NOTES.md.
  That does happen if the editor is idle.
- Seen: it ends after 5 seconds, and leaves no .unsaved file. In A, even the change to the small
  1.in is lost. In B, one test is saved and the changes to 14 are lost. After SIGTERM it prints
  `stopped: the grace period after a signal ran out`, and doesn't say that work was lost. With 10
  large tests this happened in one run of two, and with 6 it didn't.

**2. Typing a new line in front of an old one, and then Enter, leaves a wrong count.** `/` parts the
lines.

- Input A: the description is `m: 1..9` / `repeat m {` / `k: 0..20, b[k]: 0..99` / `}`, and the test
  is `1` / `2 5 6`. At the start of line 2, type `3 7 8 9` and Enter.
- Right: `2` / `3 7 8 9` / `2 5 6`, as when that line is pasted there. Counts are to be kept in step
  (SPEC.md), and the 3 that was typed is the right count (rule 4).
- Seen: `2` / `5 7 8 9` / `2 5 6`.
- Input B: the description is `n: 1..9, m: 1..9` / `repeat n {` / `row: word [#.] m` / `}`, and the
  test is `2 2` / `##` / `..`. At the start of line 2, type `#.` and Enter.
- Right: line 1 is `3 2`, since there are three rows of two letters.
- Seen: line 1 is `3 4`, and all three rows are marked as too short.

Both tests get ✗, so the wrong count doesn't go unnoticed, but it has to be mended by hand.

**3. The Files panel shows no `*` for an unsaved test whose name has 19 characters or more.**

- Input: the description is `n: 1..3` / `a[n]: 0..9`. The tests 01-all-equal-max.in,
  02-all-equal-min.in, 03-all-equal-mid.in and 04-all-equal-ab.in are each `1` / `5`. Change each 5
  to 50, and press Ctrl-A, at 80 columns.
- Right: all four have a `*`. The ticket says that a file that isn't saved keeps it, and so does
  rule 13. A new name may have 100 characters.
- Seen: only 04 has one. The others read like `✗ 03-all-equal-mid.in…`, even at 200 columns. The
  bottom line is cut after the second name, so nothing on the screen says that 03 wasn't saved.
  Ctrl-O's list does show the `*`, and Ctrl-Q still asks.

### For the owner to decide

Each of these was tried, and none breaks a rule in README.md or NOTES.md.

- **Ctrl-A doesn't notice that another program has changed format.txt.** With `n: 1..3` changed on
  disk to `n: 1..1`, it writes `2` / `5 1`, shows ✓ and says `Saved 1 file.` Should it warn?
- **Ctrl-A's report is cut at the screen's edge,** though the ticket has it name every file that
  wasn't saved. With the names in bug 3, only the first reason can be read. Should it wrap?
- **Ctrl-O silently takes in a saved test that a generator has overwritten,** and Ctrl-Z can't bring
  the handmade text back, though the editor had the last copy. Should that be undoable?
- **A test that's deleted on disk keeps its ✓ until the folder is read again.** Ctrl-A says `Nothing
  to save.`, and Ctrl-Q quits without asking, so the last copy goes. Should either warn?
- **The next start doesn't mention NAME.unsaved.** After a closed terminal, nothing tells the user
  that it's there, and README.md doesn't name it.
- **Two descriptions allow more than a setter may mean.** With n = 5, `x: -n/2..n/2` marks -3 as
  valid, since division rounds down. `word [*+-/]` allows a comma, since `+-/` is a range.

## 2027-01-08, a second look, at 29b6dfe

Read the code, and typed into the built program on a terminal, looking where the review above
didn't. Its bugs weren't tried again. Tried:

- Tests with several cases, under five descriptions: adding and removing the first, middle and last
  case in six ways. Then 200 random edits whose right answer was known beforehand, such as retyping
  a line, or joining two lines and parting them again.
- The folder given as `.`, `..`, a link or a file, and removed, replaced or relinked while in use.
  Names that aren't UTF-8, a read-only test with a hard link, a write that fails for its size,
  SIGINT and SIGQUIT.
- Ctrl-T with 30 limits and with none, Ctrl-O with 3,000 tests, the mouse, and control codes in a
  test and a description.
- A directed cycle and a star of 200,000 vertices, multiples of 2^32 and 2^64 as vertices, 100,000
  cases, lines of a million values, huge bounds, and memory over a long edit.

Found no wrong verdict, no panic and no lost file. Found five bugs, four of them in keeping counts.

### Bugs, worst first

`/` parts the lines. Bugs 1, 2 and 4 each start from the valid test `2` / `4 1` / `2 4` / `3 1` /
`1 3`, which has two cases of one edge each, under this description:

    t: 1..9
    repeat t as case {
      n: 1..9, m: 0..9
      repeat m as edge {
        u: 1..n, v: 1..n
      }
    }

**1. Backspace and then Enter at the start of a case merges it into the case before, and the test
can still have ✓.**

- Input: at the start of line 4, press Backspace, and then Enter to put the line break back.
- Right: the test as it was, since the two keys cancel out. Between two edges they do.
- Seen: `1` / `4 3` / `2 4` / `3 1` / `1 3`, which is one case of three edges. It has ✓, and Ctrl-A
  writes it over the handmade test. The bottom line says `Updated the count on line 2.` by then,
  though line 1 has changed too. Two undos mend it, if the setter notices.

**2. Raising the count of cases and pasting a case between two others spoils a count that was
right.**

- Input: change line 1 to `3`. At the start of line 4, paste `5 1` / `4 5`, with its last line break.
- Right: `3` / `4 1` / `2 4` / `5 1` / `4 5` / `3 1` / `1 3`. That's just what was entered, and it's
  valid, so rule 4 lets no count change. NOTES.md gives raising the count as the way to add a case,
  and it works before the first case and after the last.
- Seen: line 2 becomes `4 3`, and the test gets ✗ with three problems.
- Typing the case goes wrong too, even under the sample description. In `2` / `1` / `5` / `1` / `6`,
  change line 1 to `3`, and at the end of line 3 press Enter and type `1` / `7`. Line 2 becomes `3`.

**3. Erasing a row of a grid with Backspace or Delete sets the grid's width to 0.**

- Input: the description is `n: 1..9, m: 1..9` / `repeat n {` / `row: word [#.] m` / `}`, and the
  test is `3 2` / `##` / `..` / `#.`. At the end of line 4, press Backspace three times.
- Right: `2 2` / `##` / `..`, as Ctrl-K gives. Counts are to be kept in step (SPEC.md), and every
  row that's left has two letters.
- Seen: line 1 is `2 0`, and every row is marked. The same comes of typing a new row and erasing it
  again, and of erasing a row of numbers, `a[m]`.

**4. Erasing the first case with Delete doesn't lower the count of cases.**

- Input: at the start of line 2, press Delete eight times.
- Right: `1` / `3 1` / `1 3`, since README.md says that a count that was right follows. Erasing the
  same text with Backspace gives that.
- Seen: `2` / `3 1` / `1 3`, with ✗.

**5. A long test name hides the limits that it reaches in Ctrl-T's list.**

- Input: the sample description, and the test `1` / `1` / `1000000000000000000` under the name
  07-single-city-with-the-largest-population-allowed.in. Press Ctrl-T.
- Right: the list shows that it reaches `t = 1`, `n = 1` and `a = 10^18`. The name has 53
  characters, and a new name may have 100.
- Seen: those rows begin `t =…`, `n =…` and `a =…`, even at 200 columns. With a name of 66
  characters, only `…` is left. The limits that aren't reached can still be read.

### For the owner to decide

Each of these was tried, and none breaks a rule in README.md or NOTES.md.

- **A case that's pasted without raising the count can become edges, with ✓.** Pasting `2 1` / `1 2`
  at the end of the test above leaves two cases, and gives the last one three edges. NOTES.md has new
  lines join the innermost repeat. Should the editor warn when they'd also fit as a case?
- **One blank line at the end of a loaded test turns counts off, and nothing says so.** Ctrl-K on a
  case's first line then removes just that line. README.md's list of what has to be mended first
  doesn't name a blank line.
- **A huge bound on every line can take minutes.** README.md says only "longer". Under
  `n: 1..10^5, q: 1..2*10^5` / `repeat q {` / `x: 0..10^n` / `}`, a test of 1.2 MB with n = 100,000
  and 200,000 lines of `12345` took 4 minutes to open. With 10,000 lines, a key takes 3 seconds.
- **Memory grows with each key in a large test whose count is wrong.** With 199,000 edges and the
  count raised by 50 first, typing 49 edges took the editor from 60 MB to 1.3 GB.
- **Backspace does nothing on a terminal that sends it as Ctrl-H.** Nor does a line break that's
  sent as Ctrl-J.
