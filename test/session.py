#!/usr/bin/env python3
"""Runs the built program, $PROGRAM, on the largest tests, real links and a terminal that hangs up."""
import os
from pathlib import Path

from editor import BACKSPACE, DOWN, END, ENTER, NEW, OPEN, QUIT, REREAD, SAVE, SAVE_ALL, UNDO, UP
from editor import LARGE_EDGES, LARGE_TREE, TREE, Editor, pasted

GRID = """n: 1..2*10^5, m: 1..3000
repeat n {
  row: word [#.] m
}
"""

QUERIES = """n: 1..2*10^5, q: 1..2*10^5
repeat q as query {
  choose op {
    when + {
      u: 1..n, v: 1..n
    }
    when ? {
      u: 1..n, k: 0..3, b[k]: 1..10^30
      promise increasing b
    }
    when pop {
    }
  }
}
promise tree u v on 1..n
"""


def largest_test():
    editor = Editor("large", LARGE_TREE)
    editor.press("", "Valid")

    # This edge makes the last one close a cycle through every vertex.
    editor.press(END + pasted("\n1 199999 0"), "edge 199998 199999 closes a cycle")
    editor.press(UNDO + pasted("\n1 200000 0"), "Valid")
    editor.quit_after(SAVE)
    assert Path("large/1.in").read_text() == "200000\n1 200000 0\n" + LARGE_EDGES


def keys_that_count_as_one():
    rows = ("#." * 1500 + "\n") * 3000
    editor = Editor("grid", "2999 3000\n" + rows[3001:], GRID)
    editor.press("", "Valid")
    editor.press(DOWN + pasted("#." * 1500), "Updated")
    editor.press(ENTER, "Valid")
    editor.press(BACKSPACE, "problem")
    editor.press(ENTER, "Valid")
    editor.quit_after(SAVE)
    assert Path("grid/1.in").read_text() == "3000 3000\n" + rows

    editor = Editor("narrow", "200000 2\n" + "#.\n" * 200_000, GRID)
    editor.press("", "Valid")
    editor.quit_after(DOWN + END + BACKSPACE * 3 + SAVE)
    assert Path("narrow/1.in").read_text() == "199999 2\n" + "#.\n" * 199_999


def most_queries():
    queries = "".join(f"+ {v - 1} {v}\n? {v} 2 1 {v}\n" for v in range(2, 100_001))
    editor = Editor("queries", "100000 199999\n" + queries + "pop\n", QUERIES)
    editor.press("", "Valid")
    editor.press(END + ENTER, "+, ? or pop")
    editor.press(pasted("+ 1 100000"), "edge 99999 100000")
    editor.press(UNDO + pasted("? 1 0") + pasted(" 7"), "Updated")
    editor.quit_after(SAVE)
    assert Path("queries/1.in").read_text() == "100000 200000\n? 1 1 7\n" + queries + "pop\n"


def everything_at_once():
    editor = Editor("all", LARGE_TREE)
    editor.press("", "Valid")
    editor.press(END + pasted("\n1 200000 0 "), "Updated")
    editor.press(NEW + ENTER + pasted("1\n") + OPEN + UP + UP + ENTER + pasted("# New.\n"), "New.")
    editor.press(SAVE_ALL, "Saved 3 files.")
    editor.quit_after()
    assert Path("all/format.txt").read_text() == "# New.\n" + TREE
    assert Path("all/1.in").read_text() == "200000\n1 200000 0\n" + LARGE_EDGES
    assert Path("all/02.in").read_text() == "1\n"


def regenerated():
    edges = "".join(f"{v - 1} {v} {v}\n" for v in range(2, 200_001))
    editor = Editor("again", "200000\n" + edges)
    editor.press("", "Valid")
    test = Path("again/1.in")
    before = test.stat()
    test.write_text("200000\n2" + edges[1:])
    os.utime(test, ns=(before.st_atime_ns, before.st_mtime_ns))
    editor.press(REREAD, "edge 2 2")

    Path("outside.in").write_text("1\n")
    os.symlink("../outside.in", "again/2.in")
    editor.press(REREAD, "? 2.in")
    os.mkfifo("again/3.in")
    editor.press(REREAD, "? 3.in")
    editor.quit_after()


def hangup():
    editor = Editor("hangup", "1\n")
    editor.press("", "Valid")
    editor.press(f"{END}{ENTER}1 2 3{NEW}{ENTER}1", "02.in")
    editor.press(QUIT, "lose the changes")
    os.close(editor.keyboard)
    assert editor.program.wait(60) != 0
    assert Path("hangup/1.in").read_text() == "1\n"
    assert Path("hangup/1.in.unsaved").read_text() == "2\n1 2 3\n"
    assert Path("hangup/02.in.unsaved").read_text() == "1\n"


largest_test()
keys_that_count_as_one()
most_queries()
everything_at_once()
regenerated()
hangup()
