# casepad

A terminal editor for handmade contest test inputs. You describe the input format in a few lines. It
then names the value under the caret, keeps counts in step as you add values and lines, marks what
breaks the rules, saves clean files, and lists the stated limits that no test reaches yet.

    stet build
    tmp/main my-problem

The folder holds the description, `format.txt`, and the tests, `*.in`. A new folder starts with the
sample below. Press Ctrl-S to save it, Ctrl-N and Enter to add a test, and type `1`, `1` and `0 7`
on three lines. The `n` on line 2 becomes 2, and the editor asks for a road. Type `1 2` on the next
line, and the test is valid.

A valid test is listed with ✓, and an invalid one with ✗. One that can't be read, such as a link that
leads nowhere, has `?` and reaches no limit. Choose it with Ctrl-O to see why.

| Key | |
|-|-|
| Ctrl-S | Clean the spacing and save |
| Ctrl-A | Save every unsaved file, with no questions |
| Ctrl-N, Ctrl-O | Add a test; open a test or the description |
| Ctrl-E | Go to the next problem |
| Ctrl-T | Show which test reaches each limit |
| Ctrl-R | Read the folder again |
| Tab, Shift-Tab | Go to the next or the previous value |
| Ctrl-K, Ctrl-D | Remove or duplicate the line. On the first line of a case, the whole case |
| Ctrl-Z, Ctrl-Y | Undo, redo |
| Ctrl-G, Ctrl-Q | Help, quit |

## Saving everything

Ctrl-A saves each file that has a `*`. The description goes first, so the tests are judged under it,
and each test is written with clean spacing. A description with a mistake, a test that would still
be invalid, and a file that has changed on disk or can't be written are left just as they are, and
the bottom line names them:

    Saved 1 file. Not saved: format.txt (has a mistake), 1.in (not valid).

To save an invalid test, or to overwrite a change on disk, open the file and press Ctrl-S.

## Files that change on disk

The folder is read at the start, at Ctrl-R, and before Ctrl-O and Ctrl-T show their lists. **Nothing
is read at other times,** so press Ctrl-R after you rerun a generator. A save only checks that it
won't overwrite a text that the editor hasn't taken in. If it would, Ctrl-S asks first, and Ctrl-A
leaves the file unsaved.

A changed file takes the disk's text, with a new undo history. New tests are listed, and those that
are gone leave the list. A file that has unsaved changes, or was never saved, keeps its text, and
the bottom line names it if the disk has changed under it. A changed description takes effect for
every test. If it has a mistake, is gone or can't be read, the one in force stays.

## Unsaved work after a signal

If a signal stops the editor or its terminal is closed, each file's unsaved text goes beside it, in
`NAME.unsaved`, such as `1.in.unsaved`. That has every change that the screen had shown, however
busy the editor was. Keys that it hadn't shown yet may be dropped. Rename the file to get the work
back, since the next start doesn't look for it.

Nothing is overwritten. If the name is taken, the work goes to `NAME.unsaved2`, and so on. If it
would be too long, NAME is cut short and numbered, as in `NA~1.unsaved`. The editor prints the names
that it used as it ends. No program can catch SIGKILL, so that still loses unsaved work.

## Describing a format

    t "test cases": 1..10^4
    repeat t as case {
      n "cities": 1..2*10^5
      a[n] "population": 0..10^18
      promise distinct a
      repeat n - 1 as road {
        u: 1..n, v: 1..n
      }
      promise tree u v on 1..n
    }
    promise sum(n) <= 2*10^5

| Line | Meaning |
|-|-|
| `n "cities": 1..10^5, k: 0..n` | A line with two numbers. The words in quotes are optional |
| `a[n]: -10^30..10^30` | `n` numbers. A list is last on its line |
| `s: word [a-z] 1..n` | A word, with its letters and its length. A grid's row is `row: word [.#] m` |
| `repeat n - 1 as road {` | The lines up to `}`, that many times. It has to begin with a line of values or a `choose` |
| `choose op {` | One line, of one of several kinds. See below |
| `promise distinct a` | No two are equal. `distinct x y` is about pairs from one line |
| `promise sorted a` | None is below the one before. `increasing a` allows no tie |
| `promise tree u v on 1..n` | The edges form a tree. `connected u v on 1..n` allows cycles |
| `promise simple u v` | No loop, and no edge twice in either direction |
| `promise acyclic u v` | No cycle, with each edge leading from `u` to `v` |
| `promise l <= r` | Also `<`, `=`, `!=`, `>=` and `>`. Here a formula may use `sum(a)` |

Formulas have `+ - * / ^`, parentheses, `min(a, b)`, `max(a, b)`, numbers such as `2e5` or `200_000`,
and the names of earlier values. Division rounds down. Each name is declared once. A promise inside a
repeat covers one time through it, and a promise after it covers them all. `#` begins a comment.

A description can't have decimal fractions, or choose a line's kind by anything but its first word.
It can't give a tree as a list of parents, use a value's position in a bound, sum the lengths of
words, or let an empty word share a line. You have to check those some other way.

A count follows your edits if it's one value give or take a constant, such as `n` or `n - 1`, and it
was right before the edit. So you can also type a count first, and then fill in its values. A test
that's loaded with a wrong count, an unknown tag or a line of the wrong length has to be mended by
hand first.

Some keys count as one edit, once the last of them is pressed. Removing a line break and at once
pressing Enter leaves the test as it was. Typing a line in front of another, and then Enter, is like
pasting it there. Erasing one of several rows and its line break is like Ctrl-K.

A new line first fills a place where one is missing. While a repeat's count is ahead of its items,
a new line between two of them, or after the last, begins a missing one. With no count ahead, a new
line joins the innermost repeat there. So to add a case, raise the count of cases first, or
duplicate one with Ctrl-D. **A case that's added without raising the count may be taken for edges**
of the case before, with no warning, and the test may keep its ✓.

### Queries of several kinds

    n: 1..5, q: 1..4
    repeat q as query {
      choose op {
        when 1 "set" {
          i: 1..n, x: 0..9
        }
        when ? "ask" {
          l: 1..n, r: l..n
        }
        when pop {
        }
      }
    }

A `choose` is one line of a test, such as `1 2 9`, `? 1 3` or `pop`, and can stand wherever a line
of values can. The line begins with a tag, which selects its kind.

- A tag is any run of visible ASCII characters other than `"`, `#`, `{` and `}`. It's matched
  exactly, so `01` isn't `1`. The words in quotes are optional, and are shown with the kind's values.
- A kind has at most one line of values, and then any promises, which cover that one line. A word
  there can't be empty.
- Kinds of one `choose` can share a name, each with its own range, if it's the same sort in each:
  number or word, list or not.
- Outside its kind, a name is like one from inside a repeat. A promise or a sum there covers, in
  order, the lines whose kind has all of its names, so `tree u v` needs a kind that has both. No
  formula or promise can use `op`.
- An unknown or missing tag is one problem. The line still counts as a query, and its values aren't
  judged. Changing a tag changes no other value.
- Each tag is a limit, such as `op = pop`, and each kind has its own, such as `x = 9 (op 1)`.

## What's proved

All of these proofs share three gaps. They start from the description in force, as the program has
read it: reading it rightly, refusing one with a mistake, and putting the saved one in force are
only tested. They stop short of the screen: showing each ✓, ✗, `*`, limit and message is only
tested. And they don't cover a panic, or the editor being stopped partway.

- **Valid tests.** Promises aside, a test passes the check if and only if its spacing, lines, tags,
  counts, ranges, letters and spelling of numbers all fit the description. A `choose` line fits if
  it begins with a kind's exact tag, and the rest fits that kind. src/judge.stet says what fitting
  means. Numbers, counts and bounds are exact at any size, though a power of millions of digits is
  refused.
- **Promises.** That a test is valid only if it keeps every promise is only tested. What's proved
  is the searches that most promises use: for repeated values, values out of order, loops, repeated
  edges, edges that close a cycle in a tree, and vertices and edges that are cut off. Each finds
  only real offenders, and finds one if there is any. Giving them the right values and marking what
  they find are only tested. So are `acyclic`, tracing a cycle, and comparisons and sums.
- **Marks.** A test's verdict, valid or not, always agrees with a fresh check of its text in the
  editor, however that text was typed. Only a test that couldn't be read has no verdict, and it
  can't be opened.
- **Reading again.** Every test that was found is listed. Each one with nothing unsaved has the text
  that was read, or is known to be unreadable, and an unchanged one keeps its caret and history. A
  file with unsaved work is left exactly as it was. Reading writes nothing. Finding and reading the
  files, which keys do it, the order of the list and which file is open afterward are only tested.
- **Counts.** Besides what you typed, an edit changes only earlier values that the editor took for
  counts and that were right, and one undo takes it all back. Each new count is worked out as the
  old one, plus or minus the items that the editor finds have come or gone. Where several keys count
  as one edit, the last may also write back values that the editor replaced during the others, and
  any other count that it changes was right before the first. Finding such keys, and where those
  values go back, are only tested. So are finding the items and their count, what each key types,
  what a new line is taken for, that a count does follow when it should, and that changing a tag
  moves none.
- **Saving.** A saved test has clean spacing, and the values that were in the editor, each whole and
  on the same line. Apart from spacing, only a byte order mark and blank lines at the end can go.
  What's in the editor afterward is what was written. That a blank line at the end stays if it's an
  empty list or word is only tested.
- **Saving everything.** Ctrl-A writes only files that have something unsaved, and a test only if
  it's valid under the description in force afterward. In the editor, each file either stays
  exactly as it was, or has been written and has the text that was written. The open file stays
  open. That Ctrl-A does save every file that it may, and that a saved test keeps its undo history,
  are only tested.
- **Limits.** A limit counts as reached if and only if a fresh check finds a valid test in the
  editor, saved or not, that reaches it. Listing a description's limits, and noticing which ones a
  value or a tag reaches, are only tested.
- **Your work.** The editor quits only after a yes if any file's text has changed since it was read,
  saved or added. A new test that's still empty, or the untouched sample description, doesn't count
  as changed. Your changes count as saved only once they've been written. No edit or save changes
  the text of a file that isn't open, except that Ctrl-A cleans the tests that it writes. Which key
  means yes is only tested. So is keeping unsaved work after a signal or a closed terminal, except
  that it's proved to overwrite nothing.
- **Other people's work.** Unless you say yes, a save goes ahead only if the disk still has the text
  that was last read or saved. It looks just before it writes, so another program's change in that
  instant can still be lost. Files are only listed, read, created or replaced. That the right path
  is written is only tested.

## What's only tested

Verdicts, the values that each promise marks, the limits that are reached, the names of values and
the counts that follow an edit are compared with a slow model, on made-up descriptions with every
sort of value, query and promise. On those it's also tested that a misspelled value breaks no
promise, that an unknown tag adds just one problem, that changing a tag changes nothing else, and
that undo, redo, opening another file and reading the folder again don't change what the next keys
do. There it's tested too that a line break can be put back, that typing in front of a line is like
a paste, that erasing a row is like Ctrl-K, and that an item can be added anywhere once its count is
raised. The checker is compared with a validator written by hand, on every one-byte slip in some
sample tests, and each graph search with a slow one. The editor is compared with the disk on made-up
runs of keys and outside changes, and Ctrl-A with pressing Ctrl-S on each test. Reading
descriptions, new names, links, the screen, and saving through races and power cuts have tests too.
The built program is stopped by signals and a closed terminal while it's idle, lagging, in a long
check, saving, or stuck on its terminal. Nothing proves that the program can't panic.

The whole test is checked at each key. With 200,000 lines that takes from 0.1 to about 1 second,
whether they're plain lines or queries, and longer if each line has a bound of many thousands of
digits. Ctrl-A takes about a second for each such test that's unsaved, as Ctrl-S does for one.

Reading the folder again takes about 0.3 seconds for 30 such tests (270 MB), and holds a second copy
of them meanwhile. Only the tests that changed are checked again, unless the description did.
