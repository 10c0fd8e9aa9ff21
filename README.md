# casepad

A terminal editor for handmade contest test inputs. You describe the input format in a few lines. It
then names the value under the caret, keeps counts in step as you add values and lines, marks what
breaks the rules, saves clean files, and lists the stated limits that no test reaches yet.

    stet build
    tmp/main my-problem

The folder holds the description, `format.txt`, and the tests, `*.in`. A new folder starts with the
sample below. Press Ctrl-S to save it, Ctrl-N and Enter to add a test, and type `1`, `1` and `0 7`
on three lines. The `n` on line 2 becomes 2, and the editor asks for a road. Type `1 2` on the next
line, and the test is valid.

| Key | |
|-|-|
| Ctrl-S | Clean the spacing and save |
| Ctrl-N, Ctrl-O | Add a test; open a test or the description |
| Ctrl-E | Go to the next problem |
| Ctrl-T | Show which test reaches each limit |
| Tab, Shift-Tab | Go to the next or the previous value |
| Ctrl-K, Ctrl-D | Remove or duplicate the line. On the first line of a case, the whole case |
| Ctrl-Z, Ctrl-Y | Undo, redo |
| Ctrl-G, Ctrl-Q | Help, quit |

## Describing a format

    t "test cases": 1..10^4
    repeat t as case {
      n "cities": 1..2*10^5
      a[n] "population": 0..10^18
      promise distinct a
      repeat n - 1 as road {
        u: 1..n, v: 1..n
      }
      promise tree u v on 1..n
    }
    promise sum(n) <= 2*10^5

| Line | Meaning |
|-|-|
| `n "cities": 1..10^5, k: 0..n` | A line with two numbers. The words in quotes are optional |
| `a[n]: -10^30..10^30` | `n` numbers. A list is last on its line |
| `s: word [a-z] 1..n` | A word, with its letters and its length. A grid's row is `row: word [.#] m` |
| `repeat n - 1 as road {` | The lines up to `}`, that many times. It has to begin with a line of values |
| `promise distinct a` | No two are equal. `distinct x y` is about pairs from one line |
| `promise sorted a` | None is below the one before. `increasing a` allows no tie |
| `promise tree u v on 1..n` | The edges form a tree. `connected u v on 1..n` allows cycles |
| `promise simple u v` | No loop, and no edge twice in either direction |
| `promise acyclic u v` | No cycle, with each edge leading from `u` to `v` |
| `promise l <= r` | Also `<`, `=`, `!=`, `>=` and `>`. Here a formula may use `sum(a)` |

Formulas have `+ - * / ^`, parentheses, `min(a, b)`, `max(a, b)`, numbers such as `2e5` or `200_000`,
and the names of earlier values. Division rounds down. Each name is declared once. A promise inside a
repeat covers one time through it, and a promise after it covers them all. `#` begins a comment.

A count follows your edits if it's one value give or take a constant, such as `n` or `n - 1`, and it
was right before the edit. So you can also type a count first, and then fill in its values.

## What's proved

- A word is accepted as a number just if it's plainly spelled, and it's then placed below, inside or
  above its bounds exactly, at any size. Adding, subtracting, multiplying and comparing are exact.
  Division, powers and working out each value's bounds from its formulas are only tested.
- A test that's marked valid has no tab, carriage return or stray space, and its last line is ended.
- The mark beside each test always agrees with a fresh check of its text under the description in
  force, however that text was typed.
- The searches behind `distinct`, `sorted` and `increasing` blame only items that really clash, and
  find a clash if there is one. Gathering those items from the test is only tested.
- The function that saves a test writes only clean spacing, and cleaning keeps all the other bytes
  in order. That it never joins or splits values is only tested.
- A limit is credited only to a test that has no problems. Noticing that a value is at a limit is
  only tested.
- The program reaches files only through calls that list, read, create or replace them.

## What's only tested

That the checker walks a test's lines and counts correctly is tested against a validator written by
hand, on every one-byte slip in some sample tests. The graph promises are tested against slow
searches. Reading descriptions, naming values, updating counts, undo, the screen, and saving through
races and power cuts have tests too.

The whole test is checked at each key. With 200,000 lines that takes from 0.1 to about 1 second.
