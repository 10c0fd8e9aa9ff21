import ./typing {
  graphs, grid, list, lists, matrix, opened, text_of, type_keys, typed, valid_after, with_caret,
}

// A line break that is removed and put back.

test "two cases that are joined and at once parted are still two cases" {
  (start, keys) = each(("2\n4 1\n2 4\n|3 1\n1 3\n", "B\n"), ("2\n4 1\n2 4|\n3 1\n1 3\n", "X\n"))
  expect valid_after(graphs, start, keys) == "2\n4 1\n2 4\n3 1\n1 3\n"
  expect valid_after(graphs, start, "{keys}K") == "1\n4 1\n2 4\n"
}

test "a line break is put back even if the caret has moved, and that's two steps to undo" {
  start = "2\n4 1\n2 4\n3 1\n1 3\n"
  var sheet = opened(graphs, "2\n4 1\n2 4\n|3 1\n1 3\n")
  type_keys(edit sheet, "B")
  joined = text_of(sheet)
  sheet.move(:left)
  sheet.move(:right)
  for (key, wanted) in [("\n", start), ("U", joined[..]), ("U", start)] {
    type_keys(edit sheet, key)
    expect text_of(sheet) == wanted
  }
}

// A line that is typed in front of another.

test "a line that's typed in front of another is counted as itself" {
  expect valid_after(lists, "1\n|2 5 6\n", "3 7 8 9\n") == "2\n3 7 8 9\n2 5 6\n"
  expect valid_after(grid, "3 2\n|##\n..\n#.\n", "#.\n") == "4 2\n#.\n##\n..\n#.\n"
  expect valid_after(matrix, "2 2\n|1 2\n3 4\n", "5 6\n") == "3 2\n5 6\n1 2\n3 4\n"
}

test "a count that's retyped in such a line is the user's, even if it's wrong" {
  var sheet = opened(lists, "1\n|2 5 6\n")
  type_keys(edit sheet, "3 7 8 9")
  sheet.place_caret(2)
  type_keys(edit sheet, each("X4", "4X"))
  sheet.place_caret(9)
  type_keys(edit sheet, "\n")
  expect with_caret(sheet) == "2\n4 7 8 9\n|2 5 6\n"
}

test "a value that's typed in front of others, with no Enter, still moves its count" {
  expect valid_after(list, "1\n|5\n", "7 ") == "2\n7 5\n"
}

test "a case can be typed in front of another once its count is raised" {
  var sheet = opened(graphs, "|2\n4 1\n2 4\n3 2\n1 1\n1 1\n")
  type_keys(edit sheet, "X3")
  sheet.place_caret(sheet.buffer.row_start(3))
  type_keys(edit sheet, "5 1\n4 5\n")
  expect with_caret(sheet) == "3\n4 1\n2 4\n5 1\n4 5\n|3 2\n1 1\n1 1\n"
}

// A row that is erased.

test "erasing a row and its line break leaves the width as it was" {
  expect valid_after(grid, "3 2\n##\n..\n#.|\n", "BBB") == "2 2\n##\n..\n"
  expect valid_after(grid, "3 2\n|##\n..\n#.\n", "XXX") == "2 2\n..\n#.\n"
  expect valid_after(matrix, "2 2\n1 2\n3 4|\n", "BBBB") == "1 2\n1 2\n"
  expect valid_after(grid, "2 2\n##|\n..\n", "\n#.BBB") == "2 2\n##\n..\n"
}

test "a width that's typed ahead stays when a row is erased, even if the row has it on the way" {
  width = each("5", "1")
  expect typed(grid, "3 2|\n##\n..\n#.\n", "B{width}DDDEBBB") == "2 {width}\n##\n..|\n"
  expect typed(grid, "3 2|\n##\n..\n#.\n", "B3DEXXX") == "2 3\n##|\n#.\n"
}

test "a grid can be widened or narrowed row by row" {
  expect valid_after(grid, "2 2\n##|\n..\n", "#DE.") == "2 3\n###\n...\n"
  expect valid_after(grid, "2 2\n##|\n..\n", "BDEB") == "2 1\n#\n.\n"
}

test "a row is erased whole even if it lacks a line break, or has that put back on the way" {
  expect valid_after(grid, "2 2\n##\n..|", "BB") == "1 2\n##\n"
  expect valid_after(grid, "2 2\n##\n..|\n", "BBB\nB") == "1 2\n##\n"
  expect valid_after(grid, "4 2\n##\n..\n|#.\n.#\n", each("BBBXXX", "XXXBBB")) == "2 2\n##\n.#\n"
}

test "a line that shares its count with another is a row too, but one that's alone isn't" {
  expect typed("{list}\nb[n]: 1..9", "2\n5 6\n7 8|\n", "BBBB") == "2\n5 6|\n"
  expect typed(list, "2\n5 6|\n", "BBBB") == "0|\n"
}
