import random
import ./description
import ./queries { add_remove_all, set_ask_pop }
import ./sheet { Sheet }
import ./typing {
  cases, graphs, list, messages, opened, paste, pasted, sample, text_of, type_keys, typed,
  valid_after, weighted, with_caret,
}

// What a new line is taken for.

test "a new line joins its own case, even where the next case looks the same" {
  expect typed(cases, "2\n2 0\n1 2|\n1 0\n", "\n2 3") == "2\n3 0\n1 2\n2 3|\n1 0\n"
  expect typed(cases, "2\n1 0|\n1 0\n", "\n1 2") == "2\n2 0\n1 2|\n1 0\n"
  expect typed(cases, "1\n2 0\n1 2|\n", "\n2 3\n") == "1\n3 0\n1 2\n2 3\n|"
}

test "between two repeats, a new line joins the one that the caret is in" {
  two = "n: 0..9, m: 0..9\nrepeat n \{\nx: 1..9\n}\nrepeat m \{\ny: 1..9\n}"
  expect typed(two, "1 1\n5|\n6\n", "\n") == "2 1\n5\n|\n6\n"
  expect typed(two, "1 1\n5\n|6\n", "\n") == "1 2\n5\n\n|6\n"
}

test "pasted lines are counted as what they fit" {
  expect pasted(cases, "1\n1 0\n|", "1 2\n1 3\n") == "1\n3 0\n1 2\n1 3\n|"
  nested = "t: 1..9\nrepeat t \{\nn: 0..9\nrepeat n \{\nx: 1, y: 1\n}\n}"
  expect pasted(nested, "1\n0\n|", "1\n1 1\n0\n") == "3\n0\n1\n1 1\n0\n|"
}

// New lines while a count is ahead.

test "a case that's pasted or typed between two others is the one that the count waits for" {
  var sheet = opened(graphs, "|2\n4 1\n2 4\n3 1\n1 3\n")
  if each(true, false) {
    type_keys(edit sheet, "X3DDE\n5 1\n4 5")
  } else {
    type_keys(edit sheet, "X3")
    sheet.place_caret(sheet.buffer.row_start(3))
    paste(edit sheet, "5 1\n4 5\n")
  }

  expect sheet.buffer.bytes() == "3\n4 1\n2 4\n5 1\n4 5\n3 1\n1 3\n" and sheet.reading().is_valid()
  expect valid_after(sample, "|2\n1\n5\n1\n6\n", "X3DDE\n1\n7") == "3\n1\n5\n1\n7\n1\n6\n"
}

test "a new line between two cases is an edge if one is missing there, or if no case is" {
  start = "|2\n4 1\n2 4\n3 1\n1 3\n"
  expect valid_after(graphs, start, "DDE\n1 2") == "2\n4 2\n2 4\n1 2\n3 1\n1 3\n"
  expect valid_after(graphs, start, "X3DEB2DE\n1 2\n5 0") == "3\n4 2\n2 4\n1 2\n5 0\n3 1\n1 3\n"
}

test "a case can be added after one whose count can't be read, and keeps those after it" {
  expect typed(graphs, "|2\n4 1\n2 4\n3 1\n1 3\n", "X3DE?DE\n5 0DDE\n1 2")
    == "3\n4 1?\n2 4\n5 0\n3 2\n1 3\n1 2|\n"
}

test "more cases than the count waits for are still cases, and it's left to be raised" {
  var sheet = opened(graphs, "|2\n4 1\n2 4\n3 1\n1 3\n")
  type_keys(edit sheet, "X3{each("DD", "DDDD")}E")
  expect sheet.press(:insert(copy "\n5 0\n6 0".bytes)).is_empty()
  expect messages(sheet) == ["case should appear t = 3 times, not 4"]
}

fn new_graph(edit rng: random.Rng) -> List<Text> {
  (n, m) = (rng.between(1, 5), rng.below(4))
  edges = List.filled_by(m, _ => "{rng.between(1, n)} {rng.between(1, n)}\n")
  ["{n} {m}\n"] + edges
}

// A case's first line looks like an edge, so the test is often valid by chance on the way.
test "a case can be typed between any two, after any edges that are missing there" (seed: u64) {
  var rng = random.new(seed)
  for _ in 0..10 {
    graphs_wanted = List.filled_by(rng.between(3, 4), _ => new_graph(edit rng))
    at = rng.between(1, graphs_wanted.size - 2)
    (previous, t) = (graphs_wanted[at - 1], graphs_wanted.size)
    kept = rng.between(1, previous.size)
    top = "{t - 1}\n{graphs_wanted[..at - 1].flatten().join("")}{previous[0][..2]}"
    edges = previous[1..kept].join("")
    var sheet =
      opened(graphs, "|{top}{kept - 1}\n{edges}{graphs_wanted[at + 1..].flatten().join("")}")
    type_keys(edit sheet, "X{t}")
    sheet.place_caret(top.size)
    type_keys(edit sheet, "X{previous.size - 1}{"D".repeat(kept - 1)}E")
    for line in previous[kept..] + graphs_wanted[at] { type_keys(edit sheet, "\n{line.trim()}") }
    expect text_of(sheet) == "{t}\n{graphs_wanted.flatten().join("")}"
  }
}

// Roles that win over the counts, and how long they last.

test "a count that has just followed isn't then marked as wrong" {
  var sheet = opened("t: 1..9\nrepeat t \{\nx: 1..9\ny: 1..9\n}", "1\n5\n|6\n")
  type_keys(edit sheet, "KBC")
  expect with_caret(sheet) == "2\n5\n|5\n"
  expect messages(sheet) == ["the line with y is missing", "the line with y is missing"]
}

test "lines keep their roles when a count can't follow, though they'd line up another way" {
  var sheet = opened("repeat 1 \{\nx: 1..9\n}\nn: 1\nrepeat n \{\ny: 7..9\n}", "|2\n1\n7\n")
  type_keys(edit sheet, "C")
  expect checker.check(sheet.layout.format.value, sheet.buffer.bytes()).is_lined_up()
  expect messages(sheet) == ["item should appear 1 time, not 2"]
}

test "a line that a paste has pushed past the end is still marked after an undo and a redo" {
  var sheet = opened("n: 0..9\nk: 1..9\nrepeat n \{\nx: 1..9\n}", "|0\n3\n")
  type_keys(edit sheet, "K")
  paste(edit sheet, "?\n1\n")
  type_keys(edit sheet, each("", "UR"))
  expect messages(sheet)
    == ["n should be a plain whole number, not ?", "the test should end here, but has 1 line more"]
}

test "the roles from another description aren't used" {
  var sheet = opened(cases, "2\n2 0\n1 2|\n1 0\n")
  type_keys(edit sheet, "BB")
  other = Frozen.of(description.parse(list))
  reopened = Sheet.new(other, sheet.buffer)
  expect reopened.reading() == checker.check(other.value, sheet.buffer.bytes())
  expect sheet.layout.is_trusted and not reopened.layout.is_trusted
}

// Tests whose counts can't be trusted.

test "a test that was opened out of line is left to be mended by hand" {
  expect typed(cases, "2\n3 0\n1 2|\n1 0\n", "\n1 3") == "2\n3 0\n1 2\n1 3|\n1 0\n"
  expect typed(cases, "2\n3 0\n1 2|\n1 0\n", "\n1 3\n1 4") == "2\n4 0\n1 2\n1 3\n1 4|\n1 0\n"
}

test "a test that's pasted whole with a wrong count is left to be mended by hand" {
  var sheet = opened(weighted, "|")
  paste(edit sheet, "1\n5\n2\n7\n")
  sheet.place_caret(3)
  type_keys(edit sheet, " 6")
  expect with_caret(sheet) == "1\n5 6|\n2\n7\n"
}

test "a test that's loaded with an unknown tag holds counts back until that's mended" {
  tag = each("7", "")
  expect typed(set_ask_pop, "3 2\n{tag}\n|pop\n", "C") == "3 2\n{tag}\npop\n|pop\n"
  expect typed(add_remove_all, "2\n{tag}\nall 0|\n", " 5") == "2\n{tag}\nall 0 5|\n"
  expect typed(set_ask_pop, "3 2\npo|\npop\n", "pC") == "3 3\npop\n|pop\npop\n"
}

test "an unknown tag that was typed here holds nothing back, and counts as a query" {
  expect typed(set_ask_pop, "3 1\npop|\n", "sC") == "3 2\npops\n|pops\n"
  expect typed(set_ask_pop, "3 2\npop|\npop\n", "sK") == "3 1\n|pop\n"
}
