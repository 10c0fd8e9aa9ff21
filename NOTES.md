# Notes

## Open questions
None.

## Rules that must always hold
1. A test is marked valid if and only if every tag, value, space and line break in it fits the description and every promise is kept. A number is checked against its range exactly, however many digits it has.
2. A line is judged, is named and reaches limits only by the kind that its own tag selects.
3. A broken promise points at values that really break it.
4. A limit is shown as reached only if a valid test reaches it.
5. The editor changes no value that I typed, except a count that was right and that my edit would have made wrong. Undo takes both back. Removing a line break and at once putting it back leaves the test as it was.
6. A saved test has clean spacing, and the same values that I saw.
7. I don't lose work without being asked, whether it's in the editor or was saved by someone else. So reading the folder again keeps unsaved work and writes no file, and no save overwrites, unasked, text that the editor hasn't taken in. A signal or a closed terminal loses no change that I've seen on the screen, so long as the folder can be written.
8. After the folder is read again, each test with no unsaved changes that was ever on disk has the disk's text and that text's mark, or `?` if it can't be read.
9. Ctrl-A never writes an invalid test, or a file that has nothing unsaved, and a file loses its `*` by Ctrl-A only if it was written.

## Other rules

### Descriptions
- A value may be named `choose` or `when`.
- In a word's letters, `a-z` is a range, and a backslash makes the next character a plain one. `^` is a plain letter.
- A kind's formulas can use earlier values from outside it, but its promises and sums can't cover them. Neither can use a name that only another kind has.
- Each end of a range is a limit, and so is each part of a `min` or a `max` there that uses a value, and each promise with `<`, `<=`, `>=` or `>`. `|s|` is a word's length. A `choose` lists its tags first, and then each kind's own limits.

### Checking a test
- A number has no plus sign and no leading zero, and isn't `-0`. An empty list or word is an empty line, and a word in a list can't be empty.
- One byte order mark may begin a description, and saving keeps it. In a test it's a problem, and saving drops it.
- A line's tag is its first word, even after a stray space. If it's unknown or missing, the problem lists the allowed tags, and the line's spacing is still checked. To a promise or a sum, that line has a misspelled value for every name in its `choose`.
- A formula that divides by zero, or has a negative exponent or a power of millions of digits, is a problem in the test that leads to it. One with a value in an exponent isn't worked out until that value is in its range.
- A sum that's too large is blamed on the first value that takes the total past its limit, if it's written as `sum(a) < …` or `sum(a) <= …` and some value does. Any other comparison is blamed on the last value that it uses.
- While a value is misspelled, a comparison that uses it isn't checked. If it's the count of a repeat, and the lines after it can't be placed, no later promise is.

### The screen
- The margin shows the name of the `choose`, and then those of the line's kind. A value is named with its kind's quoted words, as in `r (ask)`, or else its tag, as in `x (op +)`.
- The allowed tags are shown on a tag, on a blank line that needs one, and below the last line if a `choose` is missing there.
- A character that isn't one column wide is shown as `?`. So is a byte order mark.
- The bottom line is cut at the edge of the screen, even if it's Ctrl-A's report.

### Counts
- No count follows while a test still has a wrong count, an unknown or missing tag, or a line of the wrong length, from when it was pasted whole or the description changed. That's as for a test that's loaded with one. Undo, redo and opening another file don't change what follows.
- When one count has two uses, it follows the one that was edited, and the other is marked until it catches up.
- An edit in or before a line's tag moves no count of that line's values or letters.
- Several lines that are pasted at once are counted as what they fit best, except between two items of a repeat whose count is ahead.
- A test that still lacks lines may fit its counts another way by chance, and is then shown that way, even with ✓. If I go on to add the lines where they're missing, no count moves.
- A line break is put back at once if no other edit has come between, however the caret has moved meanwhile. The two keys are still two steps to undo.
- While a line is typed in front of another, or a row is erased by Backspace or Delete, counts follow each key. The last key puts them back, and they then follow the edit as a whole. A count that I've edited meanwhile stays.
- A row is a line that's a whole item of a repeat with several, or whose length has the same count as another line's. Erasing any other line leaves the count where it had got to.

### Saving
- Saving drops blank lines after the end of the test, if the counts can be read to say where that is. Other blank lines are marked, not removed.
- An invalid test that's saved stays marked as invalid.
- To Ctrl-A, a file that has come or gone on disk has also `changed on disk`. A write that fails has the system's reason. A file that it doesn't save keeps even its spacing and its caret.
- No link is followed out of the folder, or saved through. A link to a file in the folder can be read.
- After a signal, the edits are written first, however long that takes, and further signals are ignored meanwhile. The editor then has five seconds to end. A terminal is shown only the first 4 KB of the names that were used. A test that Ctrl-A was saving may be both saved and kept in NAME.unsaved.

### The folder
- A file whose name begins with a dot isn't a test.
- A new test's name has at most 100 characters, counting `.in`. A test that's already on disk may have a longer one.
- The name of a test that can't be read is taken. If the open test can no longer be read, another file opens as if it had gone.
- A description that can't be read stops the start. Later, one that's gone or can't be read keeps its text, and Ctrl-S asks before saving it where it's gone. One that has a mistake on disk is taken into the editor, to be mended there.
- If the folder is gone, so are its files. If it can't be listed, the bottom line says so, and only the files already known are read.
- Each reading repeats the warnings that still hold. They share the bottom line, with the description's first.
- In Ctrl-R's counts, the description is a file, and a test that becomes readable or unreadable has changed.
- Reading again puts every test in order, even one that was never saved: by the number that its name begins with, and then by name.
- If I undo all my changes to a file that has changed on disk, it takes the disk's text at the next reading.
