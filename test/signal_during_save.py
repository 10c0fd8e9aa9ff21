#!/usr/bin/env python3
"""Sends SIGTERM during Ctrl-A on 15 of the largest tests."""
import signal
import time
from pathlib import Path

from editor import DOWN, ENTER, LARGE_TREE, OPEN, SAVE_ALL, TEXT_END, Editor, pasted

editor = Editor("all", LARGE_TREE, later_tests=[LARGE_TREE] * 14)
editor.press("", "Valid")
for number in range(1, 16):
    if number > 1:
        editor.press(OPEN + DOWN + ENTER, "^G help")
    editor.press(TEXT_END + pasted("1 200000 0"), "Updated")

editor.press(SAVE_ALL, "")
time.sleep(1)
editor.program.terminate()

# Keeping this much takes a while, and a second signal mustn't cut it short.
time.sleep(0.25)
editor.program.send_signal(signal.SIGINT)
editor.rest_of_output()
assert editor.program.wait(60) == -signal.SIGTERM

new = LARGE_TREE.replace("199999", "200000", 1) + "1 200000 0\n"
for number in range(1, 16):
    test = Path(f"all/{number}.in").read_text()
    assert test in (LARGE_TREE, new)
    assert test == new or Path(f"all/{number}.in.unsaved").read_text() == new
