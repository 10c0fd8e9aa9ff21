KEYS
Ctrl-S  save this file    Ctrl-A  save all files  Ctrl-Q  quit
Ctrl-N  new test          Ctrl-O  open a file     Ctrl-T  limits
Ctrl-Z  undo              Ctrl-Y  redo            Ctrl-E  next problem
Ctrl-R  read the folder again, as Ctrl-O and Ctrl-T also do
Ctrl-K  remove the line   Ctrl-D  duplicate it    Tab     next value
On the first line of a case, Ctrl-K and Ctrl-D act on the whole case.
A count that's right follows as you add or remove values and lines.

THE DESCRIPTION (format.txt)
n "cities": 1..10^5, k: 0..n    a line with two numbers
a[n]: -10^30..10^30             a line with n numbers
s: word [a-z] 1..n              a word, its letters and its length
repeat n - 1 as road {          the lines up to }, n - 1 times
choose op {                     one line, whose tag selects its kind
  when ? "ask" {                a kind, with its tag. Up to its }, the
    l: 1..n, r: l..n            values after the tag, then any promises
promise distinct a              or: distinct x y, sorted a, increasing a
promise tree u v on 1..n        or: connected u v on 1..n
promise simple u v              or: acyclic u v
promise sum(n) <= 2*10^5        or any other comparison, such as l < r
Formulas have + - * / ^ min(a, b) max(a, b). A comment begins with #.
