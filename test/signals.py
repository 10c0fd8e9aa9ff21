#!/usr/bin/env python3
"""Stops the built program while it's busy, and looks for the work that it had shown."""
import signal
import time
from pathlib import Path

from editor import DOWN, END, LARGE_TREE, OPEN, TEXT_END, Editor, pasted


def while_the_screen_lags():
    editor = Editor("lag", "1\n", later_tests=[LARGE_TREE])
    editor.press("", "Valid")
    editor.press(END + pasted("\n1 2 3"), "Updated")
    editor.press(OPEN + DOWN + "\r" + TEXT_END + "1", "Updated")
    rest = " 200000 " + "1" * 30
    editor.press(rest, "")
    time.sleep(1)
    editor.program.terminate()
    assert "1.in.unsaved" in editor.rest_of_output()
    assert editor.program.wait(60) == -signal.SIGTERM
    assert Path("lag/1.in").read_text() == "1\n" and Path("lag/2.in").read_text() == LARGE_TREE
    assert Path("lag/1.in.unsaved").read_text() == "2\n1 2 3\n"
    shown = LARGE_TREE.replace("199999", "200000", 1) + "1"
    kept = Path("lag/2.in.unsaved").read_text()
    assert any(kept == f"{shown}{rest[:size]}\n" for size in range(len(rest) + 1))


while_the_screen_lags()
