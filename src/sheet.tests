import random
import ./description
import ./model
import ./queries { add_remove_all, choose, set_ask_pop }
import ./samples
import ./typing {
  cases, graphs, grid, list, lists, matrix, messages, opened, paste, pasted, sample, text_of,
  type_keys, typed, valid_after, weighted, with_caret,
}

test "a list's count follows its values, and the caret stays with its text" {
  expect typed(list, "9\n1 2 3 4 5 6 7 8 9|\n", " 10") == "10\n1 2 3 4 5 6 7 8 9 10|\n"
  expect typed(list, "1\n5|\n", "B") == "0\n|\n"
  expect typed(list, "2\n5| 6\n", "B7") == "2\n7| 6\n"
  expect typed("k: 0..9, a[k]: 1..9", "0|\n", " 4 5") == "2 4 5|\n"
}

test "a word's length follows its letters" {
  expect typed("n: 1..9\ns: word [a-z] n", "1\na|\n", "bc") == "3\nabc|\n"
  expect typed("n: 1..9\ns: word [a-z] n", "1\na|\n", "Bb") == "1\nb|\n"
}

test "a new line joins its own case, even where the next case looks the same" {
  expect typed(cases, "2\n2 0\n1 2|\n1 0\n", "\n2 3") == "2\n3 0\n1 2\n2 3|\n1 0\n"
  expect typed(cases, "2\n1 0|\n1 0\n", "\n1 2") == "2\n2 0\n1 2|\n1 0\n"
  expect typed(cases, "1\n2 0\n1 2|\n", "\n2 3\n") == "1\n3 0\n1 2\n2 3\n|"
}

test "a line that's removed lowers its count" {
  expect typed(cases, "2\n3 0\n1 2\n2 |3\n1 0\n", "K") == "2\n2 0\n1 2\n|1 0\n"
  expect typed(cases, "2\n3 0\n1 2\n2 3|\n1 0\n", "BBBB") == "2\n2 0\n1 2|\n1 0\n"

  // Without its new count, this would happen to line up as three other cases.
  expect typed(cases, "3\n2 0\n|1 2\n2 0\n1 1\n1 0\n", "K") == "3\n1 0\n|2 0\n1 1\n1 0\n"
}

test "the first line of a case stands for the whole case" {
  expect typed(cases, "2\n|2 0\n1 2\n1 5\n", "K") == "1\n|1 5\n"
  expect typed(cases, "2\n|2 0\n1 2\n1 5\n", "C") == "3\n2 0\n1 2\n|2 0\n1 2\n1 5\n"
}

test "a count that has just followed isn't then marked as wrong" {
  var sheet = opened("t: 1..9\nrepeat t \{\nx: 1..9\ny: 1..9\n}", "1\n5\n|6\n")
  type_keys(edit sheet, "KBC")
  expect with_caret(sheet) == "2\n5\n|5\n"
  expect messages(sheet) == ["the line with y is missing", "the line with y is missing"]
}

test "between two repeats, a new line joins the one that the caret is in" {
  two = "n: 0..9, m: 0..9\nrepeat n \{\nx: 1..9\n}\nrepeat m \{\ny: 1..9\n}"
  expect typed(two, "1 1\n5|\n6\n", "\n") == "2 1\n5\n|\n6\n"
  expect typed(two, "1 1\n5\n|6\n", "\n") == "1 2\n5\n\n|6\n"
}

test "a count that's typed first waits for its values" {
  expect typed(cases, "|", "2\n3 0\n1 2\n1 3\n1 0\n") == "2\n3 0\n1 2\n1 3\n1 0\n|"
  expect typed(list, "|1\n5\n", "X3DE 6 7") == "3\n5 6 7|\n"
  expect typed(cases, "2\n|2 0\n1 2\n1 0\n", "X3DE\n1 3") == "2\n3 0\n1 2\n1 3|\n1 0\n"
}

test "a count of two things changes once, and the other is marked until it catches up" {
  var sheet = opened(weighted, "2\n5 5|\n1 2\n1\n7\n")
  type_keys(edit sheet, " 5")
  expect messages(sheet) == ["item should appear n - 1 = 2 times, not 1"]
  type_keys(edit sheet, "DE\n1 3")
  expect with_caret(sheet) == "3\n5 5 5\n1 2\n1 3|\n1\n7\n" and sheet.reading().is_valid()
}

test "splitting a list's line or editing a count changes no count" {
  expect typed(list, "2\n5| 6\n", "\n") == "2\n5\n| 6\n"
  expect typed(list, "2\n|5 6\n", "\n") == "2\n\n|5 6\n"
  expect typed("k: 0..9, a[k]: 1..9", "|1 1\n", "X") == "| 1\n"
}

test "a test that was opened out of line is left to be mended by hand" {
  expect typed(cases, "2\n3 0\n1 2|\n1 0\n", "\n1 3") == "2\n3 0\n1 2\n1 3|\n1 0\n"
  expect typed(cases, "2\n3 0\n1 2|\n1 0\n", "\n1 3\n1 4") == "2\n4 0\n1 2\n1 3\n1 4|\n1 0\n"
}

test "pasted lines are counted as what they fit" {
  expect pasted(cases, "1\n1 0\n|", "1 2\n1 3\n") == "1\n3 0\n1 2\n1 3\n|"
  nested = "t: 1..9\nrepeat t \{\nn: 0..9\nrepeat n \{\nx: 1, y: 1\n}\n}"
  expect pasted(nested, "1\n0\n|", "1\n1 1\n0\n") == "3\n0\n1\n1 1\n0\n|"
}

test "a count that's more than a value and a constant doesn't follow" {
  count = each("n*2", "2*n", "n + n", "3 - n", "2/n", "2^n", "max(n, 2)")
  expect typed("n: 1..9\na[{count}]: 1..9", "1\n5 6|\n", " 7") == "1\n5 6 7|\n"
}

test "lines keep their roles when a count can't follow, though they'd line up another way" {
  var sheet = opened("repeat 1 \{\nx: 1..9\n}\nn: 1\nrepeat n \{\ny: 7..9\n}", "|2\n1\n7\n")
  type_keys(edit sheet, "C")
  expect checker.check(sheet.layout.format.value, sheet.buffer.bytes()).is_lined_up()
  expect messages(sheet) == ["item should appear 1 time, not 2"]
}

test "a test that's pasted whole with a wrong count is left to be mended by hand" {
  var sheet = opened(weighted, "|")
  paste(edit sheet, "1\n5\n2\n7\n")
  sheet.place_caret(3)
  type_keys(edit sheet, " 6")
  expect with_caret(sheet) == "1\n5 6|\n2\n7\n"
}

test "one key can change two counts, even if the first loses a digit" {
  rest = "1 0\n".repeat(8)
  expect typed(cases, "10\n1 0\n2 0|\n1 2\n{rest}", "BBBB") == "9\n2 0|\n1 2\n{rest}"
}

test "one undo takes back an edit and its count" {
  expect typed(list, "9\n1 2 3 4 5 6 7 8 9 |\n", "1U") == "9\n1 2 3 4 5 6 7 8 9 |\n"
  expect typed(list, "9\n1 2 3 4 5 6 7 8 9 |\n", "1UR") == "10\n1 2 3 4 5 6 7 8 9 1|\n"
}

test "a line that a paste has pushed past the end is still marked after an undo and a redo" {
  var sheet = opened("n: 0..9\nk: 1..9\nrepeat n \{\nx: 1..9\n}", "|0\n3\n")
  type_keys(edit sheet, "K")
  paste(edit sheet, "?\n1\n")
  type_keys(edit sheet, each("", "UR"))
  expect messages(sheet)
    == ["n should be a plain whole number, not ?", "the test should end here, but has 1 line more"]
}

test "the roles from another description aren't used" {
  var sheet = opened(cases, "2\n2 0\n1 2|\n1 0\n")
  type_keys(edit sheet, "BB")
  other = Frozen.of(description.parse(list))
  reopened = Sheet.new(other, sheet.buffer)
  expect reopened.reading() == checker.check(other.value, sheet.buffer.bytes())
  expect sheet.layout.is_trusted and not reopened.layout.is_trusted
}

test "a query of any kind moves its count, and undo leads back" {
  var sheet = opened(set_ask_pop, "3 3\n1 2 9\n? 1 3\n|pop\n")
  type_keys(edit sheet, "C")
  expect with_caret(sheet) == "3 4\n1 2 9\n? 1 3\npop\n|pop\n"
  sheet.move(:rows(-3))
  type_keys(edit sheet, "K")
  expect with_caret(sheet) == "3 3\n|? 1 3\npop\npop\n"
  type_keys(edit sheet, "E\n1 1 0")
  expect with_caret(sheet) == "3 4\n? 1 3\n1 1 0|\npop\npop\n" and sheet.reading().is_valid()
  type_keys(edit sheet, "U".repeat(8))
  expect with_caret(sheet) == "3 3\n1 2 9\n? 1 3\n|pop\n"
}

test "a list's count follows inside a kind, but not when the tag changes" {
  expect typed(add_remove_all, "1\nall 1 5|\n", " 7") == "1\nall 2 5 7|\n"
  var sheet = opened(add_remove_all, "1\n|+ 2\n")
  type_keys(edit sheet, "Xall")
  expect with_caret(sheet) == "1\nall| 2\n" and not sheet.reading().is_valid()
  type_keys(edit sheet, "E 5 7")
  expect with_caret(sheet) == "1\nall 2 5 7|\n" and sheet.reading().is_valid()
}

test "changing a tag moves no count, even while a value stands in for the tag" {
  tagged = "n: 0..9\n" + choose([("1", "a[n]: 1..9"), ("2", "x: 1..9, y: 1..9")])
  expect typed(tagged, "2\n|1 1 5\n", "X2") == "2\n2| 1 5\n"
  expect typed(tagged, "1\n2| 1 5\n", "B1") == "1\n1| 1 5\n"
  expect pasted(tagged, "0\n1|\n", " 5") == "1\n1 5|\n"
  words = "n: 1..9\n" + choose([("a", "s: word [ab] n, t: word [ab] 1..9"), ("b", "")])
  expect typed(words, "1\n|a a bb\n", "Xb") == "1\nb| a bb\n"
}

test "a test that's loaded with an unknown tag holds counts back until that's mended" {
  tag = each("7", "")
  expect typed(set_ask_pop, "3 2\n{tag}\n|pop\n", "C") == "3 2\n{tag}\npop\n|pop\n"
  expect typed(add_remove_all, "2\n{tag}\nall 0|\n", " 5") == "2\n{tag}\nall 0 5|\n"
  expect typed(set_ask_pop, "3 2\npo|\npop\n", "pC") == "3 3\npop\n|pop\npop\n"
}

test "an unknown tag that was typed here holds nothing back, and counts as a query" {
  expect typed(set_ask_pop, "3 1\npop|\n", "sC") == "3 2\npops\n|pops\n"
  expect typed(set_ask_pop, "3 2\npop|\npop\n", "sK") == "3 1\n|pop\n"
}

test "two cases that are joined and at once parted are still two cases" {
  (start, keys) = each(("2\n4 1\n2 4\n|3 1\n1 3\n", "B\n"), ("2\n4 1\n2 4|\n3 1\n1 3\n", "X\n"))
  expect valid_after(graphs, start, keys) == "2\n4 1\n2 4\n3 1\n1 3\n"
  expect valid_after(graphs, start, "{keys}K") == "1\n4 1\n2 4\n"
}

test "a line break is put back even if the caret has moved, and that's two steps to undo" {
  start = "2\n4 1\n2 4\n3 1\n1 3\n"
  var sheet = opened(graphs, "2\n4 1\n2 4\n|3 1\n1 3\n")
  type_keys(edit sheet, "B")
  joined = text_of(sheet)
  sheet.move(:left)
  sheet.move(:right)
  for (key, wanted) in [("\n", start), ("U", joined[..]), ("U", start)] {
    type_keys(edit sheet, key)
    expect text_of(sheet) == wanted
  }
}

test "a case that's pasted or typed between two others is the one that the count waits for" {
  var sheet = opened(graphs, "|2\n4 1\n2 4\n3 1\n1 3\n")
  if each(true, false) {
    type_keys(edit sheet, "X3DDE\n5 1\n4 5")
  } else {
    type_keys(edit sheet, "X3")
    sheet.place_caret(sheet.buffer.row_start(3))
    paste(edit sheet, "5 1\n4 5\n")
  }

  expect sheet.buffer.bytes() == "3\n4 1\n2 4\n5 1\n4 5\n3 1\n1 3\n" and sheet.reading().is_valid()
  expect valid_after(sample, "|2\n1\n5\n1\n6\n", "X3DDE\n1\n7") == "3\n1\n5\n1\n7\n1\n6\n"
}

test "a new line between two cases is an edge if one is missing there, or if no case is" {
  start = "|2\n4 1\n2 4\n3 1\n1 3\n"
  expect valid_after(graphs, start, "DDE\n1 2") == "2\n4 2\n2 4\n1 2\n3 1\n1 3\n"
  expect valid_after(graphs, start, "X3DEB2DE\n1 2\n5 0") == "3\n4 2\n2 4\n1 2\n5 0\n3 1\n1 3\n"
}

test "a case can be added after one whose count can't be read, and keeps those after it" {
  expect typed(graphs, "|2\n4 1\n2 4\n3 1\n1 3\n", "X3DE?DE\n5 0DDE\n1 2")
    == "3\n4 1?\n2 4\n5 0\n3 2\n1 3\n1 2|\n"
}

test "more cases than the count waits for are still cases, and it's left to be raised" {
  var sheet = opened(graphs, "|2\n4 1\n2 4\n3 1\n1 3\n")
  type_keys(edit sheet, "X3{each("DD", "DDDD")}E")
  expect sheet.press(:insert(copy "\n5 0\n6 0".bytes)).is_empty()
  expect messages(sheet) == ["case should appear t = 3 times, not 4"]
}

fn new_graph(edit rng: random.Rng) -> List<Text> {
  (n, m) = (rng.between(1, 5), rng.below(4))
  edges = List.filled_by(m, _ => "{rng.between(1, n)} {rng.between(1, n)}\n")
  ["{n} {m}\n"] + edges
}

// A case's first line looks like an edge, so the test is often valid by chance on the way.
test "a case can be typed between any two, after any edges that are missing there" (seed: u64) {
  var rng = random.new(seed)
  for _ in 0..10 {
    graphs_wanted = List.filled_by(rng.between(3, 4), _ => new_graph(edit rng))
    at = rng.between(1, graphs_wanted.size - 2)
    (previous, t) = (graphs_wanted[at - 1], graphs_wanted.size)
    kept = rng.between(1, previous.size)
    top = "{t - 1}\n{graphs_wanted[..at - 1].flatten().join("")}{previous[0][..2]}"
    edges = previous[1..kept].join("")
    var sheet =
      opened(graphs, "|{top}{kept - 1}\n{edges}{graphs_wanted[at + 1..].flatten().join("")}")
    type_keys(edit sheet, "X{t}")
    sheet.place_caret(top.size)
    type_keys(edit sheet, "X{previous.size - 1}{"D".repeat(kept - 1)}E")
    for line in previous[kept..] + graphs_wanted[at] { type_keys(edit sheet, "\n{line.trim()}") }
    expect text_of(sheet) == "{t}\n{graphs_wanted.flatten().join("")}"
  }
}

test "a line that's typed in front of another is counted as itself" {
  expect valid_after(lists, "1\n|2 5 6\n", "3 7 8 9\n") == "2\n3 7 8 9\n2 5 6\n"
  expect valid_after(grid, "3 2\n|##\n..\n#.\n", "#.\n") == "4 2\n#.\n##\n..\n#.\n"
  expect valid_after(matrix, "2 2\n|1 2\n3 4\n", "5 6\n") == "3 2\n5 6\n1 2\n3 4\n"
}

test "a count that's retyped in such a line is the user's, even if it's wrong" {
  var sheet = opened(lists, "1\n|2 5 6\n")
  type_keys(edit sheet, "3 7 8 9")
  sheet.place_caret(2)
  type_keys(edit sheet, each("X4", "4X"))
  sheet.place_caret(9)
  type_keys(edit sheet, "\n")
  expect with_caret(sheet) == "2\n4 7 8 9\n|2 5 6\n"
}

test "a value that's typed in front of others, with no Enter, still moves its count" {
  expect valid_after(list, "1\n|5\n", "7 ") == "2\n7 5\n"
}

test "a case can be typed in front of another once its count is raised" {
  var sheet = opened(graphs, "|2\n4 1\n2 4\n3 2\n1 1\n1 1\n")
  type_keys(edit sheet, "X3")
  sheet.place_caret(sheet.buffer.row_start(3))
  type_keys(edit sheet, "5 1\n4 5\n")
  expect with_caret(sheet) == "3\n4 1\n2 4\n5 1\n4 5\n|3 2\n1 1\n1 1\n"
}

test "erasing a row and its line break leaves the width as it was" {
  expect valid_after(grid, "3 2\n##\n..\n#.|\n", "BBB") == "2 2\n##\n..\n"
  expect valid_after(grid, "3 2\n|##\n..\n#.\n", "XXX") == "2 2\n..\n#.\n"
  expect valid_after(matrix, "2 2\n1 2\n3 4|\n", "BBBB") == "1 2\n1 2\n"
  expect valid_after(grid, "2 2\n##|\n..\n", "\n#.BBB") == "2 2\n##\n..\n"
}

test "a width that's typed ahead stays when a row is erased, even if the row has it on the way" {
  width = each("5", "1")
  expect typed(grid, "3 2|\n##\n..\n#.\n", "B{width}DDDEBBB") == "2 {width}\n##\n..|\n"
  expect typed(grid, "3 2|\n##\n..\n#.\n", "B3DEXXX") == "2 3\n##|\n#.\n"
}

test "a grid can be widened or narrowed row by row" {
  expect valid_after(grid, "2 2\n##|\n..\n", "#DE.") == "2 3\n###\n...\n"
  expect valid_after(grid, "2 2\n##|\n..\n", "BDEB") == "2 1\n#\n.\n"
}

test "a row is erased whole even if it lacks a line break, or has that put back on the way" {
  expect valid_after(grid, "2 2\n##\n..|", "BB") == "1 2\n##\n"
  expect valid_after(grid, "2 2\n##\n..|\n", "BBB\nB") == "1 2\n##\n"
  expect valid_after(grid, "4 2\n##\n..\n|#.\n.#\n", each("BBBXXX", "XXXBBB")) == "2 2\n##\n.#\n"
}

test "a line that shares its count with another is a row too, but one that's alone isn't" {
  expect typed("{list}\nb[n]: 1..9", "2\n5 6\n7 8|\n", "BBBB") == "2\n5 6|\n"
  expect typed(list, "2\n5 6|\n", "BBBB") == "0|\n"
}

type Key = u8 where it < 16

// The keys keep to few digits, so that counts and values often coincide.
test "no keys make a test valid unless its text is, and undo brings it all back" (keys: List<Key>) {
  (described, start) = each(
    (cases, "2\n2 0\n1 2|\n1 0\n"),
    (weighted, "2\n5 5|\n1 2\n1\n7\n"),
    (weighted, "|"),
    (
      "n: 0..3, s: word [12] n\nrepeat n \{\nk: 0..3, a[k]: 0..3\nrepeat k + 1 \{\nw: word [1] k\n}\n}",
      "1 2|\n0\n\n",
    ),
  )

  var sheet = opened(described, start)
  for key in keys {
    type_keys(edit sheet, "0112 \n\nBBXKCUDER"[key..key + 1])
    expect sheet.reading().is_valid()
      == checker.check(sheet.layout.format.value, sheet.buffer.bytes()).is_valid()
    expect sheet.reading().lines.size == sheet.buffer.line_count()
  }

  type_keys(edit sheet, "U".repeat(keys.size))
  expect sheet.buffer.bytes() == start.replace("|", "").bytes
}

test "adding and removing edges anywhere changes only their own case's count" (
  steps: List<(Bool, u8, u8)>,
) {
  var model: List<List<Text>> = [[], ["1 1"], []], sheet = opened(cases, "|3\n1 0\n2 0\n1 1\n1 0\n")
  for (is_added, which, place) in steps {
    case = Int(which) % model.size
    header = 1 + model[..case].sum(edges => edges.size + 1)
    if is_added {
      at = Int(place) % (model[case].size + 1)
      sheet.place_caret(sheet.buffer.row_end(header + at))
      type_keys(edit sheet, "\n{place} 1")
      model[case].insert(at, "{place} 1")
    } else if not model[case].is_empty() {
      at = Int(place) % model[case].size
      sheet.place_caret(sheet.buffer.row_start(header + 1 + at))
      type_keys(edit sheet, "K")
      _ = model[case].remove(at)
    }

    wanted = model.map(edges => "{edges.size + 1} 0\n" + edges.map(edge => "{edge}\n").join(""))
    expect text_of(sheet) == "3\n" + wanted.join("")
  }
}

fn cleaned(described: Str, marked: Str) -> Text {
  var sheet = opened(described, marked)
  sheet.clean()
  with_caret(sheet)
}

test "cleaning mends the spacing and the end of a test, and keeps a blank line that's a list" {
  expect cleaned(list, "\u{feff}2 \r\n 5\t6|\r\n\r\n \n") == "2\n5 6|\n"
  expect cleaned(list, "|0\n\n\n") == "|0\n\n"
  expect cleaned(list, "|1\n007\n\n8") == "|1\n007\n\n8\n"
}

test "cleaning ends a last line that has only a gap, since it may be an empty list" {
  expect cleaned(list, each("|0\n ", "|0\r\n\r")) == "|0\n\n"
  expect cleaned(list, "|1\n5\n ") == "|1\n5\n"
}

test "cleaning keeps an empty list that comes after a misspelled count" {
  expect cleaned("t: 1..9\nrepeat t \{\n{list}\n}", "|01\n0\n\n") == "|01\n0\n\n"
}

test "cleaning restores a test whose spacing was spoiled, with its empty lists and words" (
  seed: u64,
) {
  items = samples.new_description(seed)
  described = samples.described(items)
  var rng = random.new(seed)
  for _ in 0..5 {
    text = samples.new_test(items, edit rng)
    if not opened(described, "|{text}").reading().has_only_breaches() { continue }
    spoiled = text
      .replace(" ", samples.pick(edit rng, [" ", "\t", "  "]))
      .replace("\n", samples.pick(edit rng, ["\n", "\r\n", " \n "]))
    ending = samples.pick(edit rng, ["", "\n", " \n\n\t"])
    expect cleaned(described, "|{spoiled}{ending}") == "|{text}"
  }
}

test "cleaning takes nothing from a test whose only fault is a misspelled value" (seed: u64) {
  var items = samples.new_description(seed), rng = random.new(seed)

  // Few tests end in a blank line by chance.
  items.push(:line([
    samples.Field { name: "last", count: :number(0), low: :number(1), high: none },
  ]))
  described = samples.described(items)
  text = samples.new_test(items, edit rng)
  for value in (model.read(items, text) else return).values.filter(
    value => value.number is not none
  ) {
    misspelled = "|{text[..value.start]}?{text[value.start + 1..]}"
    expect cleaned(described, misspelled) == misspelled
  }
}
