import random
import ./model
import ./queries { add_remove_all, choose, set_ask_pop }
import ./samples
import ./typing {
  cases, list, messages, opened, pasted, text_of, type_keys, typed, weighted, with_caret,
}

// Counts that follow an edit.

test "a list's count follows its values, and the caret stays with its text" {
  expect typed(list, "9\n1 2 3 4 5 6 7 8 9|\n", " 10") == "10\n1 2 3 4 5 6 7 8 9 10|\n"
  expect typed(list, "1\n5|\n", "B") == "0\n|\n"
  expect typed(list, "2\n5| 6\n", "B7") == "2\n7| 6\n"
  expect typed("k: 0..9, a[k]: 1..9", "0|\n", " 4 5") == "2 4 5|\n"
}

test "a word's length follows its letters" {
  expect typed("n: 1..9\ns: word [a-z] n", "1\na|\n", "bc") == "3\nabc|\n"
  expect typed("n: 1..9\ns: word [a-z] n", "1\na|\n", "Bb") == "1\nb|\n"
}

test "a line that's removed lowers its count" {
  expect typed(cases, "2\n3 0\n1 2\n2 |3\n1 0\n", "K") == "2\n2 0\n1 2\n|1 0\n"
  expect typed(cases, "2\n3 0\n1 2\n2 3|\n1 0\n", "BBBB") == "2\n2 0\n1 2|\n1 0\n"

  // Without its new count, this would happen to line up as three other cases.
  expect typed(cases, "3\n2 0\n|1 2\n2 0\n1 1\n1 0\n", "K") == "3\n1 0\n|2 0\n1 1\n1 0\n"
}

test "the first line of a case stands for the whole case" {
  expect typed(cases, "2\n|2 0\n1 2\n1 5\n", "K") == "1\n|1 5\n"
  expect typed(cases, "2\n|2 0\n1 2\n1 5\n", "C") == "3\n2 0\n1 2\n|2 0\n1 2\n1 5\n"
}

test "one key can change two counts, even if the first loses a digit" {
  rest = "1 0\n".repeat(8)
  expect typed(cases, "10\n1 0\n2 0|\n1 2\n{rest}", "BBBB") == "9\n2 0|\n1 2\n{rest}"
}

test "a count of two things changes once, and the other is marked until it catches up" {
  var sheet = opened(weighted, "2\n5 5|\n1 2\n1\n7\n")
  type_keys(edit sheet, " 5")
  expect messages(sheet) == ["item should appear n - 1 = 2 times, not 1"]
  type_keys(edit sheet, "DE\n1 3")
  expect with_caret(sheet) == "3\n5 5 5\n1 2\n1 3|\n1\n7\n" and sheet.reading().is_valid()
}

test "adding and removing edges anywhere changes only their own case's count" (
  steps: List<(Bool, u8, u8)>,
) {
  var model: List<List<Text>> = [[], ["1 1"], []], sheet = opened(cases, "|3\n1 0\n2 0\n1 1\n1 0\n")
  for (is_added, which, place) in steps {
    case = Int(which) % model.size
    header = 1 + model[..case].sum(edges => edges.size + 1)
    if is_added {
      at = Int(place) % (model[case].size + 1)
      sheet.place_caret(sheet.buffer.row_end(header + at))
      type_keys(edit sheet, "\n{place} 1")
      model[case].insert(at, "{place} 1")
    } else if not model[case].is_empty() {
      at = Int(place) % model[case].size
      sheet.place_caret(sheet.buffer.row_start(header + 1 + at))
      type_keys(edit sheet, "K")
      _ = model[case].remove(at)
    }

    wanted = model.map(edges => "{edges.size + 1} 0\n" + edges.map(edge => "{edge}\n").join(""))
    expect text_of(sheet) == "3\n" + wanted.join("")
  }
}

// Counts that stay as they are.

test "a count that's typed first waits for its values" {
  expect typed(cases, "|", "2\n3 0\n1 2\n1 3\n1 0\n") == "2\n3 0\n1 2\n1 3\n1 0\n|"
  expect typed(list, "|1\n5\n", "X3DE 6 7") == "3\n5 6 7|\n"
  expect typed(cases, "2\n|2 0\n1 2\n1 0\n", "X3DE\n1 3") == "2\n3 0\n1 2\n1 3|\n1 0\n"
}

test "splitting a list's line or editing a count changes no count" {
  expect typed(list, "2\n5| 6\n", "\n") == "2\n5\n| 6\n"
  expect typed(list, "2\n|5 6\n", "\n") == "2\n\n|5 6\n"
  expect typed("k: 0..9, a[k]: 1..9", "|1 1\n", "X") == "| 1\n"
}

test "a count that's more than a value and a constant doesn't follow" {
  count = each("n*2", "2*n", "n + n", "3 - n", "2/n", "2^n", "max(n, 2)")
  expect typed("n: 1..9\na[{count}]: 1..9", "1\n5 6|\n", " 7") == "1\n5 6 7|\n"
}

// Counts in and around queries.

test "a query of any kind moves its count, and undo leads back" {
  var sheet = opened(set_ask_pop, "3 3\n1 2 9\n? 1 3\n|pop\n")
  type_keys(edit sheet, "C")
  expect with_caret(sheet) == "3 4\n1 2 9\n? 1 3\npop\n|pop\n"
  sheet.move(:rows(-3))
  type_keys(edit sheet, "K")
  expect with_caret(sheet) == "3 3\n|? 1 3\npop\npop\n"
  type_keys(edit sheet, "E\n1 1 0")
  expect with_caret(sheet) == "3 4\n? 1 3\n1 1 0|\npop\npop\n" and sheet.reading().is_valid()
  type_keys(edit sheet, "U".repeat(8))
  expect with_caret(sheet) == "3 3\n1 2 9\n? 1 3\n|pop\n"
}

test "a list's count follows inside a kind, but not when the tag changes" {
  expect typed(add_remove_all, "1\nall 1 5|\n", " 7") == "1\nall 2 5 7|\n"
  var sheet = opened(add_remove_all, "1\n|+ 2\n")
  type_keys(edit sheet, "Xall")
  expect with_caret(sheet) == "1\nall| 2\n" and not sheet.reading().is_valid()
  type_keys(edit sheet, "E 5 7")
  expect with_caret(sheet) == "1\nall 2 5 7|\n" and sheet.reading().is_valid()
}

test "changing a tag moves no count, even while a value stands in for the tag" {
  tagged = "n: 0..9\n" + choose([("1", "a[n]: 1..9"), ("2", "x: 1..9, y: 1..9")])
  expect typed(tagged, "2\n|1 1 5\n", "X2") == "2\n2| 1 5\n"
  expect typed(tagged, "1\n2| 1 5\n", "B1") == "1\n1| 1 5\n"
  expect pasted(tagged, "0\n1|\n", " 5") == "1\n1 5|\n"
  words = "n: 1..9\n" + choose([("a", "s: word [ab] n, t: word [ab] 1..9"), ("b", "")])
  expect typed(words, "1\n|a a bb\n", "Xb") == "1\nb| a bb\n"
}

// Undo.

test "one undo takes back an edit and its count" {
  expect typed(list, "9\n1 2 3 4 5 6 7 8 9 |\n", "1U") == "9\n1 2 3 4 5 6 7 8 9 |\n"
  expect typed(list, "9\n1 2 3 4 5 6 7 8 9 |\n", "1UR") == "10\n1 2 3 4 5 6 7 8 9 1|\n"
}

type Key = u8 where it < 16

// The keys keep to few digits, so that counts and values often coincide.
test "no keys make a test valid unless its text is, and undo brings it all back" (keys: List<Key>) {
  (described, start) = each(
    (cases, "2\n2 0\n1 2|\n1 0\n"),
    (weighted, "2\n5 5|\n1 2\n1\n7\n"),
    (weighted, "|"),
    (
      "n: 0..3, s: word [12] n\nrepeat n \{\nk: 0..3, a[k]: 0..3\nrepeat k + 1 \{\nw: word [1] k\n}\n}",
      "1 2|\n0\n\n",
    ),
  )

  var sheet = opened(described, start)
  for key in keys {
    type_keys(edit sheet, "0112 \n\nBBXKCUDER"[key..key + 1])
    expect sheet.reading().is_valid()
      == checker.check(sheet.layout.format.value, sheet.buffer.bytes()).is_valid()
    expect sheet.reading().lines.size == sheet.buffer.line_count()
  }

  type_keys(edit sheet, "U".repeat(keys.size))
  expect sheet.buffer.bytes() == start.replace("|", "").bytes
}

// Cleaning.

fn cleaned(described: Str, marked: Str) -> Text {
  var sheet = opened(described, marked)
  sheet.clean()
  with_caret(sheet)
}

test "cleaning mends the spacing and the end of a test, and keeps a blank line that's a list" {
  expect cleaned(list, "\u{feff}2 \r\n 5\t6|\r\n\r\n \n") == "2\n5 6|\n"
  expect cleaned(list, "|0\n\n\n") == "|0\n\n"
  expect cleaned(list, "|1\n007\n\n8") == "|1\n007\n\n8\n"
}

test "cleaning ends a last line that has only a gap, since it may be an empty list" {
  expect cleaned(list, each("|0\n ", "|0\r\n\r")) == "|0\n\n"
  expect cleaned(list, "|1\n5\n ") == "|1\n5\n"
}

test "cleaning keeps an empty list that comes after a misspelled count" {
  expect cleaned("t: 1..9\nrepeat t \{\n{list}\n}", "|01\n0\n\n") == "|01\n0\n\n"
}

test "cleaning restores a test whose spacing was spoiled, with its empty lists and words" (
  seed: u64,
) {
  items = samples.new_description(seed)
  described = samples.described(items)
  var rng = random.new(seed)
  for _ in 0..5 {
    text = samples.new_test(items, edit rng)
    if not opened(described, "|{text}").reading().has_only_breaches() { continue }
    spoiled = text
      .replace(" ", samples.pick(edit rng, [" ", "\t", "  "]))
      .replace("\n", samples.pick(edit rng, ["\n", "\r\n", " \n "]))
    ending = samples.pick(edit rng, ["", "\n", " \n\n\t"])
    expect cleaned(described, "|{spoiled}{ending}") == "|{text}"
  }
}

test "cleaning takes nothing from a test whose only fault is a misspelled value" (seed: u64) {
  var items = samples.new_description(seed), rng = random.new(seed)

  // Few tests end in a blank line by chance.
  items.push(:line([
    samples.Field { name: "last", count: :number(0), low: :number(1), high: none },
  ]))
  described = samples.described(items)
  text = samples.new_test(items, edit rng)
  for value in (model.read(items, text) else return).values.filter(
    value => value.number is not none
  ) {
    misspelled = "|{text[..value.start]}?{text[value.start + 1..]}"
    expect cleaned(described, misspelled) == misspelled
  }
}
