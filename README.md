# casepad

casepad is a terminal editor for the test inputs that a contest's problem setter writes by hand.
It's easy to break your own input rules in such a file, so you first describe the format in a few
lines. The editor then names the value under the caret, keeps counts in step as you add values and
lines, and marks whatever breaks the rules. It saves clean files, and lists the stated limits that
no test reaches yet.

## A first test

Build the program, and start it on a folder that's empty or doesn't exist yet:

    stet build
    tmp/main my-problem

A problem's folder holds its description, `format.txt`, and its tests, whose names end in `.in`.

1. The editor opens a sample description, in which each test case is a tree of cities. Press Ctrl-S
   to save it.
2. Press Ctrl-N to add a test, and Enter to accept the name `01`.
3. Type `1`, Enter, `1`, Enter and `0 7`. That's one case, with one city. But you've given two
   populations, so the editor changes line 2 to `2`, and says that a road is missing.
4. Press Enter, and type `1 2`. The screen now says `✓ Valid`.
5. Press Ctrl-S. `my-problem/01.in` now has this text:

       1
       2
       0 7
       1 2

6. The panel called Not reached lists the seven limits that still need a test. It's shown if the
   terminal has at least 60 columns. Press Ctrl-T to see all eleven:

       t = 1                  01.in
       t = 10^4         not reached
       n = 1            not reached
       n = 2*10^5       not reached
       a = 0                  01.in
       a = 10^18        not reached
       u = 1                  01.in
       u = n            not reached
       v = 1            not reached
       v = n                  01.in
       sum(n) = 2*10^5  not reached

7. Press Enter to close that list, and Ctrl-Q to quit.

## Writing a description

For a problem of your own, open `format.txt` with Ctrl-O and replace the sample. A description takes
effect when you save it, and you can't save one that has a mistake. This is the sample:

    t "test cases": 1..10^4
    repeat t as case {
      n "cities": 1..2*10^5
      a[n] "population": 0..10^18
      promise distinct a
      repeat n - 1 as road {
        u: 1..n, v: 1..n
      }
      promise tree u v on 1..n
    }
    promise sum(n) <= 2*10^5

| Line | Meaning |
|-|-|
| `n "cities": 1..10^5, k: 0..n` | A line with two numbers. The words in quotes are optional |
| `a[n]: -10^30..10^30` | `n` numbers. A list is last on its line |
| `s: word [a-z] 1..n` | A word, with its letters and its length. A grid's row is `row: word [.#] m` |
| `repeat n - 1 as road {` | The lines up to `}`, that many times. It has to begin with a line of values or a `choose` |
| `choose op {` | One line, of one of several kinds. See below |
| `promise distinct a` | No two are equal. `distinct x y` is about pairs from one line |
| `promise sorted a` | None is below the one before. `increasing a` allows no tie |
| `promise tree u v on 1..n` | The edges form a tree. `connected u v on 1..n` allows cycles |
| `promise simple u v` | No loop, and no edge twice in either direction |
| `promise acyclic u v` | No cycle, with each edge leading from `u` to `v` |
| `promise l <= r` | Also `<`, `=`, `!=`, `>=` and `>`. Here a formula may use `sum(a)` |

Formulas have `+ - * / ^`, parentheses, `min(a, b)`, `max(a, b)`, numbers such as `2e5` or `200_000`,
and the names of earlier values. Division rounds down. Each name is declared once, even that of a
`choose`. A promise inside a repeat covers one time through it, and a promise after it covers them
all. `#` begins a comment.

A description can't have decimal fractions, or choose a line's kind by anything but its first word.
It can't give a tree as a list of parents, use a value's position in a bound, sum the lengths of
words, or let an empty word share a line. You have to check those some other way.

### Queries of several kinds

    n: 1..5, q: 1..4
    repeat q as query {
      choose op {
        when 1 "set" {
          i: 1..n, x: 0..9
        }
        when ? "ask" {
          l: 1..n, r: l..n
        }
        when pop {
        }
      }
    }

A `choose` is one line of a test, such as `1 2 9`, `? 1 3` or `pop`, and can stand wherever a line
of values can. The line begins with a tag, which selects its kind.

- A tag is any run of visible ASCII characters other than `"`, `#`, `{` and `}`. It's matched
  exactly, so `01` isn't `1`. The words in quotes are optional, and are shown with the kind's values.
- A kind has at most one line of values, and then any promises, which cover that one line. A word
  there can't be empty.
- Kinds of one `choose` can share a name, each with its own range, if it's the same sort in each:
  number or word, list or not.
- Outside its kind, a name is like one from inside a repeat. A promise or a sum there covers, in
  order, the lines whose kind has all of its names, so `tree u v` needs a kind that has both. No
  formula or promise can use `op`.
- An unknown or missing tag is one problem. The line still counts as a query, and its values aren't
  judged. Changing a tag changes no other value.
- Each tag is a limit, such as `op = pop`, and each kind has its own, such as `x = 9 (op 1)`.

## Editing a test

The Files panel lists a valid test with ✓, and an invalid one with ✗. A file that's unsaved has a
`*`. A test that can't be read, such as a link that leads nowhere, has `?` and reaches no limit.
Choose it with Ctrl-O to see why.

| Key | What it does |
|-|-|
| Ctrl-N, Ctrl-O | Add a test, or open a test or the description |
| Tab, Shift-Tab | Go to the next or the previous value |
| Ctrl-E | Go to the next problem |
| Ctrl-K, Ctrl-D | Remove or duplicate the line. On the first line of a case, they act on the whole case |
| Ctrl-Z, Ctrl-Y | Undo or redo |
| Ctrl-T | Show which valid test, saved or not, reaches each limit |
| Ctrl-S, Ctrl-A | Save the open file, or every unsaved file |
| Ctrl-R | Read the folder again |
| Ctrl-G, Ctrl-Q | Show the help, or quit |

### How counts follow

When you add or remove values, letters or lines, the editor updates their count. One undo takes back
both your edit and the new count.

- A count follows if it's one value give or take a constant, such as `n` or `n - 1`, and it was
  right before the edit. So you can also type a count first, and then fill in its values.
- A test that's loaded with a wrong count, an unknown tag or a line of the wrong length has to be
  mended by hand before any count follows.
- Some keys count as one edit, once the last of them is pressed. Removing a line break and at once
  pressing Enter leaves the test as it was. Typing a line in front of another, and then Enter, is
  like pasting it there. Erasing one of several rows and its line break is like Ctrl-K.

### Adding a line or a case

A new line first fills a place where one is missing. While a repeat's count is ahead of its items,
a new line between two of them, or after the last, begins a missing one. With no count ahead, a new
line joins the innermost repeat there.

So to add a case, raise the count of cases first, or duplicate one with Ctrl-D. **A case that's
added without raising the count may be taken for edges** of the case before, with no warning, and
the test may keep its ✓.

## Saving

Ctrl-S cleans the open test's spacing and saves it. If the test is still invalid, or the file has
changed on disk, it asks first.

Ctrl-A saves each file that has a `*`, and asks no questions. The description goes first, so the
tests are judged under it, and each test is written with clean spacing. A description with a
mistake, a test that would still be invalid, and a file that has changed on disk or can't be written
are left just as they are, and the bottom line names them:

    Saved 1 file. Not saved: format.txt (has a mistake), 1.in (not valid).

## Files that change on disk

The folder is read at the start, at Ctrl-R, and before Ctrl-O and Ctrl-T show their lists. **Nothing
is read at other times,** so press Ctrl-R after you rerun a generator. A save only checks that it
won't overwrite a text that the editor hasn't taken in.

A changed file takes the disk's text, with a new undo history. New tests are listed, and those that
are gone leave the list. A file that has unsaved changes, or was never saved, keeps its text, and
the bottom line names it if the disk has changed under it. A changed description takes effect for
every test. If it has a mistake, is gone or can't be read, the one in force stays.

## Unsaved work after a signal

If a signal stops the editor or its terminal is closed, each edited file's text goes beside it, in
`NAME.unsaved`, such as `1.in.unsaved`. That has every change that the screen had shown, however
busy the editor was. Keys that it hadn't shown yet may be dropped. Rename the file to get the work
back, since the next start doesn't look for it.

Nothing is overwritten. If the name is taken, the work goes to `NAME.unsaved2`, and so on. If it
would be too long, NAME is cut short and numbered, as in `NA~1.unsaved`. The editor prints the names
that it used as it ends. No program can catch SIGKILL, so that still loses unsaved work.

## Known limits

- The Files panel cuts the `*` off a name of 19 characters or more, and a name of about 50 hides its
  limits in Ctrl-T.
- Erasing the first case with Delete doesn't lower its count. Erasing part of a row and then
  pressing Ctrl-K leaves the width lowered.
- A line that's pasted with its line break onto an empty list fills that list, and the blank line
  that's left over counts as new.
- A blank line at the end of a loaded test keeps counts from following.
- Ctrl-A and Ctrl-Q don't read the folder, so they can miss a changed `format.txt` or a deleted
  test.
- A bound such as `10^n`, with a large `n`, on every line can take minutes to check. Memory grows
  with each key in a large test whose count is wrong.
- Ctrl-H isn't Backspace, and Ctrl-J isn't Enter.

The whole test is checked at each key. With 200,000 lines that takes from 0.1 to about 1 second, and
saving such a test takes up to about a second. Reading the folder again takes about 0.3 seconds for
30 of them (270 MB), and holds a second copy meanwhile. Only the tests that changed are checked
again, unless the description did.

## What's proved, and what's only tested

The compiler proves some of the editor's rules for every input. The rest are only tested. To check
both, run `stet prove --thorough` and `stet test --thorough --scripts`.

All of the proofs stop short in three places:

- They start from the description in force. Reading it rightly, refusing one with a mistake and
  putting the saved one in force are only tested.
- They end before the screen. Showing each ✓, ✗, `*`, limit and message is only tested.
- They don't cover a panic, or the editor being stopped partway. Nothing proves that it can't panic.

### Checking a test

These are proved:

- Promises aside, a test passes if and only if its spacing, lines, tags, counts, ranges, letters and
  spelling of numbers all fit the description. src/judge.stet says what fitting means.
- Numbers are exact at any size, though a power of millions of digits is refused.
- A test's verdict always agrees with a fresh check of its text, however you typed that. Only a test
  that couldn't be read has no verdict, and it can't be opened.
- A limit counts as reached if and only if a fresh check finds a valid test in the editor that
  reaches it.
- The searches behind most promises find only real offenders, and find one if there is any. They
  look for repeated values, values out of order, loops, repeated edges, edges that close a cycle in
  a tree, and vertices and edges that are cut off.

**That a valid test keeps every promise is only tested.** That includes giving those searches the
right values, marking what they find, `acyclic`, tracing a cycle, comparisons and sums. Listing the
limits, and noticing which ones a value or a tag reaches, are also only tested.

### Keeping counts in step

These are proved:

- Besides what you typed, an edit changes only earlier values that the editor took for counts, and
  that were right. One undo takes it all back.
- Each new count is the old one, plus or minus the items that the editor finds have come or gone.
- Where several keys count as one edit, the last may also write back values that the editor replaced
  during the others. Any other count that it changes was right before the first of them.

It's only tested that a count does follow when it should, and that changing a tag moves none. So are
what each key types, what a new line is taken for, finding the items and their count, finding the
keys that count as one, and where the values go back.

### Saving

These are proved:

- A saved test has clean spacing, and the values that were in the editor, each whole and on the same
  line. Apart from spacing, only a byte order mark and blank lines at the end can go.
- What's in the editor after a save is what was written.
- Ctrl-A writes only unsaved files, and a test only if it's valid under the description in force
  afterward. Each file that it doesn't write stays exactly as it was in the editor, and the open
  file stays open.
- Unless you say yes, a save goes ahead only if the disk still has the text that was last read or
  saved. It looks just before it writes, so another program's change in that instant can be lost.
- Files are only listed, read, created or replaced.

It's only tested that the right path is written, that Ctrl-A saves every file that it may, and that
a saved test keeps its undo history. So is keeping a last blank line that's an empty list or word.

### Keeping your work

These are proved:

- If any file has been edited, the editor quits only after a yes. A new test that's still empty, or
  the untouched sample description, doesn't count as edited.
- Your edits count as saved only once they've been written.
- No edit or save changes the text of a file that isn't open, except that Ctrl-A cleans the tests
  that it writes.
- Reading the folder again writes nothing, and leaves each unsaved file exactly as it was.
- After that reading, every test that was found is listed. Each one with nothing unsaved has the
  text that was read, or is known to be unreadable. An unchanged one keeps its caret and history.
- Keeping your work after a signal overwrites nothing.

It's only tested that your work is kept after a signal or a closed terminal. So are which key means
yes, which keys read the folder, finding and reading the files, the order of the list, and which
file is open afterward.

### How it's tested

- Verdicts, the values that each promise marks, limits, names and counts are compared with a slow
  model, on made-up descriptions with every sort of value, query and promise.
- Random edits on those descriptions try misspelled values, tags, the keys that count as one, adding
  an item anywhere, undo, redo and looking at another file.
- The checker is compared with a validator written by hand, on every one-byte slip in some sample
  tests. Each graph search is compared with a slow one.
- The editor is compared with a simulated disk, through outside changes, races and power cuts.
  Ctrl-A is compared with pressing Ctrl-S on each test.
- The built program runs the first test above, and the largest tests. It's also stopped by signals
  and a closed terminal while it's idle, lagging, in a long check, saving, or stuck on its terminal.
