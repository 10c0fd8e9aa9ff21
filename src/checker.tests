import ./description
import ./queries { choose, set_ask_pop }

const cases = """
  t: 1..3
  repeat t as case \{
    n: 1..5
    a[n]: -10^30..10^30
    repeat n - 1 as road \{
      u: 1..n, v: 1..n
    }
  }
  """

// Returns each problem as "line: marked text: message".
fn problems(described: Str, text: Str, roles: [Role] = []) -> List<Text> {
  check(description.parse(described), text, roles).problems.map(problem => {
    line = text[..problem.span.start].count("\n") + 1
    "{line}: {excerpt(text, problem.span)}: {problem.message}"
  })
}

test "a test that fits has no problems" {
  expect problems(cases, "2\n1\n-7\n3\n1 2 3\n1 2\n3 1\n").is_empty()
  expect problems("n: 0..1\na[n]: 1\ns: word [a] 0..1", "0\n\n\n").is_empty()
}

test "a range is exact far past a machine word" {
  limit = "1" + "0".repeat(30)
  expect problems(cases, "1\n2\n{limit} -{limit}\n1 2\n").is_empty()
  expect problems(cases, "1\n1\n{limit[..30]}1\n")
    == ["3: {limit[..24]}…: a should be at most 10^30, not {limit[..24]}…"]
  expect problems("x: 0..9", "18446744073709551617\n").size == 1
}

test "a bound uses the value from its own case" {
  expect problems(cases, "2\n3\n1 1 1\n1 3\n1 2\n2\n1 1\n0 3\n")
    == ["8: 0: u should be at least 1, not 0", "8: 3: v should be at most n = 2, not 3"]
}

test "too few and too many values are marked" {
  expect problems(cases, "1\n2\n7\n1\n")
    == ["3: : a should have n = 2 values, not 1", "4: : v is missing"]
  expect problems(cases, "1\n2\n7 8 9\n1 2 3 4\n")
    == ["3: 9: a should have n = 2 values, not 3", "4: 3 4: this line should have only u v"]
}

test "too few and too many lines are reported once" {
  expect problems(cases, "1\n") == ["2: : case should appear t = 1 time, not 0"]
  expect problems(cases, "") == ["1: : the line with t is missing"]
  expect problems(cases, "2\n3\n1 1 1\n1 2\n") == ["5: : road should appear n - 1 = 2 times, not 1"]
  expect problems(cases, "1\n1\n1\n\n") == ["4: \n: the test should end here, but has 1 line more"]
}

test "a count that's misspelled, negative or huge is never valid" {
  expect problems(cases, "01\n1\n1\n") == ["1: 01: t should be a plain whole number, not 01"]
  expect problems("n: -1..10^30\nrepeat n \{\nx: 1\n}", each("-1\n", "{"9".repeat(25)}\n1\n")).size
    == 1
}

test "spacing is checked without hiding the values" {
  expect problems("a: 1, b: 1", "1\t2") == [
    "1: \t: a tab isn't allowed",
    "1: 2: b should be 1, not 2",
    "1: : the last line has no line break",
  ]
}

test "a word's letters and length are checked" {
  expect problems("m: 1..9\ns: word [.#] m", "3\n.x\n")
    == ["2: .x: the length of s should be m = 3, not 2", "2: x: s can only have [.#]"]
  expect problems("s: word [.#] 3", "x.y\n") == ["1: x: s can only have [.#]"]
}

test "a bound that has no answer is a problem" {
  expect problems("n: 0..1, x: 0..1/n", "0 0\n") == ["1: 0: 1/n divides by zero"]
}

test "lines that have roles keep them when a count is wrong" {
  text = "2\n3\n1 1 1\n1 2\n1\n7\n"
  roles: List<Role> = [:line(0), :line(1), :line(2), :line(3), :line(1), :line(2)]
  expect problems(cases, text, roles) == ["5: : road should appear n - 1 = 2 times, not 1"]
  expect problems(cases, text).size > 1
}

test "an added line makes a pass, and a stray or a missing one doesn't move the rest" {
  expect problems(cases, "1\n1\n7\n1 1\n", [:line(0), :line(1), :line(2), :added(3)])
    == ["5: : road should appear n - 1 = 0 times, not 1"]
  expect problems(cases, "1\n1\nx\n7\n", [:line(0), :line(1), :stray, :line(2)])
    == ["3: x: no line belongs here"]
  expect problems(cases, "1\n2\n1 2\n", [:line(0), :line(1), :line(3)])
    == ["3: : the line with a[n] is missing"]
}

test "a mistyped exponent is marked without working out its power for every line" {
  powers = "n: 1..10^5, k: 1..18\nrepeat n \{\nx: 0..10^k\n}"
  expect problems(powers, "2000 2000000\n" + "5\n".repeat(2000))
    == ["1: 2000000: k should be at most 18, not 2000000"]
}

// Any try at this power would be refused, and add a problem. So none is made, however it's used.
test "no power is worked out from a value that isn't known to be in its range" {
  power = each("2^k", "10^(k - 1)", "2^2^k", "1 + (2^max(1, k))^2", "min(9, 2^-k)")
  use = each(
    "x: 0..P",
    "x: -P..9",
    "x: P",
    "x: word [5] 1..P",
    "x[P]: 5",
    "repeat P \{\nx: 5\n}",
    "x: 5\npromise x < P",
    "x: 5\npromise 2^sum(k) > x",
    "x: 5\npromise connected x x on 5..P",
  ).replace("P", power)
  (last, k) = each(("3", "1000000000"), ("3", "-1000000000"), ("?", "1000000000"))
  found = problems("last: 1..3, k: 1..last\n{use}", "{last} {k}\n5\n")
  expect found is [only] and only.starts_with("1: {if last == "?" { last } else { k }}: ")
}

test "a line is judged by the kind that its tag selects" {
  expect problems(set_ask_pop, each("3 3\n1 2 9\n? 1 3\npop\n", "3 1\n1 1 9\n")).is_empty()
  (line, problem) = each(
    ("? 3 1", "1: r should be at least l = 3, not 1"),
    ("? 1 9", "9: r should be at most n = 3, not 9"),
    ("1 2", ": x is missing"),
    ("1 2 9 9", "9: this line should have only op i x"),
    ("pop 1", "1: this line should have only op"),
    ("pop ", " : a line can't end with a space"),
    (" pop", " : a line can't begin with a space"),
    ("POP", "POP: op should be 1, ? or pop, not POP"),
    ("po", "po: op should be 1, ? or pop, not po"),
    ("01 2 9", "01: op should be 1, ? or pop, not 01"),
    ("", ": op is missing, and should be 1, ? or pop"),
  )
  expect problems(set_ask_pop, "3 1\n{line}\n") == ["2: {problem}"]
}

test "an unknown tag is one problem, and later lines are checked as usual" {
  expect problems(set_ask_pop, "3 3\n7 99 99\npop\n1 4 0\n")
    == ["2: 7: op should be 1, ? or pop, not 7", "4: 4: i should be at most n = 3, not 4"]
}

test "a shared name has its own kind's range, and its own line's value in a formula" {
  described = "repeat 2 \{\n{choose([("a", "x: 5..9"), ("b", "x: 1..2, y: 0..x")])}\n}"
  expect problems(described, "a 9\nb 2 2\n").is_empty()
  expect problems(described, "a 9\nb 2 3\n") == ["2: 3: y should be at most x = 2, not 3"]
  expect problems(described, "b 5 0\na 2\n")
    == ["1: 5: x should be at most 2, not 5", "2: 2: x should be at least 5, not 2"]
}

test "after a tag a list can be empty, but a word can't" {
  described = choose([("w", "s: word [a] 0..2"), ("l", "a[0]: 1")])
  expect problems(described, each("w aa\n", "l\n")).is_empty()
  expect problems(described, "w\n") == ["1: : s is missing"]
  expect problems(described, "w \n").size == 2
  expect problems(described, "") == ["1: : the line with op (w or l) is missing"]
}

test "values named choose and when are checked like any others" {
  expect problems("choose: 1..3\nwhen: 1..choose", "2\n2\n").is_empty()
  expect problems("choose: 1..3\nwhen: 1..choose", "2\n3\n").size == 1
}
