import ./checker
import ./description
import ./model
import ./queries { add_remove_all, choose, set_ask_pop }
import ./samples

const cases = """
  repeat 2 as case \{
    n "cities": 1..10^5, s: word [a-z] n
    a[n] "heights": 0..n*n
    repeat n - 1 as road \{
      u: 1..n, v: u + 1..n
    }
  }
  """

// | is the caret.
fn named(marked: Str, described: Str = cases) -> Text {
  caret = marked.find('|') else panic("there's no caret")
  read = description.parse(described)
  found =
    value_at(read, checker.check(read, marked.replace("|", "")), marked[..caret].count("\n"), caret)
  naming = found else return "nothing"
  kind = if naming.kind.is_empty() { "" } else { " ({naming.kind})" }
  "{naming.name}{kind}; {naming.meaning}; {naming.allowed}; {naming.place}"
}

test "a value is named from either end of it" {
  expect named(each("|12 ab\n", "1|2 ab\n", "12| ab\n")) == "n; cities; 1..10^5; case 1"
  expect named("2 |ab\n") == "s; ; [a-z], length n = 2; case 1"
}

test "a range is worked out from the caret's own case" {
  expect named("1 a\n0|\n3 abc\n1 2 3\n1 2\n2 3\n") == "a[1]; heights; 0..n*n = 0..1; case 1"
  expect named("1 a\n0\n3 abc\n1 2 |3\n1 2\n2 3\n") == "a[3]; heights; 0..n*n = 0..9; case 2"
  expect named("1 a\n0\n3 abc\n1 2 3\n1 2|\n2 3\n") == "v; ; u + 1..n = 2..3; case 2, road 1"
}

test "the value that's about to be typed is named" {
  expect named("2 |\n").starts_with("s;") and named("2|\n").starts_with("n;")
  expect named("2 ab\n5 |\n").starts_with("a[2];") and named("2 ab\n|\n").starts_with("a[1];")
  expect named("x ab\n|5\n") == "a[1]; heights; 0..n*n; case 1"
}

test "what has no place has no name" {
  expect named(each("2 ab |c\n", "1 a\n0\n1 a\n0\n|7\n", "1 a\n|")) == "nothing"
}

test "the margin names each line, and numbers each pass once" {
  read = description.parse(cases)
  checked = checker.check(read, "2 ab\n1 2\n1 2\n")
  expect [0, 1, 2, 3].map(row => line_note(read, checked, row))
    == ["n s · case 1", "a[n]", "u v · road 1", ""]
}

test "a value is named with its kind's words, or else its tag" {
  expect named("3 3\n1 2 9\n? 1 3|\npop\n", set_ask_pop) == "r (ask); ; l..n = 1..3; query 2"
  expect named("3 1\n1 |\n", set_ask_pop) == "i (set); ; 1..n = 1..3; query 1"
  expect named("2\n+ |4\n- 5\n", add_remove_all) == "x (op +); ; 1..9; item 1"
  expect named("2\n+ 4\n- |5\n", add_remove_all) == "x (op -); ; 1..5; item 2"
  expect named("2\n* 4\nall 2 3 |4\n", add_remove_all) == "b[2] (op all); ; 1..9; item 2"
}

test "the allowed tags are given on a tag, and where one is missing" {
  expect named("3 1\n{each("|? 1 3", "?| 1 3", "| ? 1 3")}\n", set_ask_pop)
    == "op (ask); ; 1, ? or pop; query 1"
  expect named("3 1\n{each("|", " |", "7| 1 3")}\n", set_ask_pop) == "op; ; 1, ? or pop; query 1"
  expect named(each("3 1\n|", "3 2\npop\n|"), set_ask_pop) == "op; ; 1, ? or pop; "
  expect named("|", choose([("a", "")])) == "op; ; a; "
}

test "no other kind lends a name to what a line's own kind has no place for" {
  expect named("3 2\n1 2 9\n{each("7 |2 9\n", "pop |2\n", "pop\n|")}", set_ask_pop) == "nothing"
}

test "the margin has the names of each line's own kind" {
  read = description.parse(set_ask_pop)
  checked = checker.check(read, "3 4\n1 2 9\n7 1 3\n? 1 3\npop\n")
  expect [0, 1, 2, 3, 4].map(row => line_note(read, checked, row))
    == ["n q", "op i x · query 1", "op · query 2", "op l r · query 3", "op · query 4"]
}

test "each value gets the name, kind and upper bound that the model gives it" (seed: u64) {
  items = samples.new_description(seed)
  described = description.parse(samples.described(items))
  fields = samples.lines_in(items).flat_map(line => line)
  for text in model.trial_texts(items, seed).first_items(10) {
    read = model.read(items, text) else continue
    checked = checker.check(described, text)
    for at, value in read.values {
      tag = read.tags.first_where(one => one.line == value.line)
      field = (tag?.kind.fields else fields).first_where(one => one.name == value.name)
        else panic("it was read as a field")
      kind = tag.map(one => one.kind.meaning else "{one.choice} {one.kind.tag}") else ""
      earlier = read.values[..at]
      place = 1 + earlier.count(
        other => other.name == value.name and not text[other.start..value.start].has('\n')
      )
      high = field.high else field.low
      for caret in value.start..=value.end {
        naming = value_at(described, checked, text[..caret].count("\n"), caret)
          else panic("it has no name")
        expect naming.span == Span { start: value.start, end: value.end } and naming.kind == kind
        expect naming.name == if field.count is none { field.name } else { "{field.name}[{place}]" }
        if not read.has_bad_value and not high.values_used(earlier, 0).is_empty() {
          bound = high.answer(earlier) else panic("the values are good")
          expect naming.allowed.ends_with("{if field.high is none { " = " } else { ".." }}{bound}")
        }
      }
    }
  }
}
