import ./checker
import ./description
import ./queries { add_remove_all, choose }

// Returns the text with the offenders of the first problem in <>, those it's related to in (),
// and then every message.
fn marked(described: Str, text: Str) -> Text {
  problems = checker.check(description.parse(described), text).problems
  first = problems.first() else return "valid"
  var out = ""
  for at in 0..text.size {
    others = first.related.filter(span => span != first.span)
    if first.span.end == at and at > first.span.start { out.add(">") }
    if others.any(span => span.end == at) { out.add(")") }
    if others.any(span => span.start == at) { out.add("(") }
    if first.span.start == at { out.add("<") }
    out.add(text[at..at + 1])
  }

  out + problems.map(problem => problem.message).join("\n")
}

test "a duplicate points at itself and at its first appearance" {
  list = "a[4]: 0..10^30\npromise distinct a"
  expect marked(list, "1 2 3 4\n") == "valid"
  expect marked(list, "5 7 6 7\n") == "5 (7) 6 <7>\ndistinct a: 7 has appeared before"
  expect marked(list, "0 18446744073709551616 1 18446744073709551617\n") == "valid"
}

test "rows are distinct if any of their values differ" {
  points = "repeat 3 \{\nx: 1..99, y: word [0-9] 1..2\n}\npromise distinct x y"
  expect marked(points, "1 11\n11 1\n1 1\n") == "valid"
  expect marked(points, "1 2\n2 1\n1 2\n")
    == "(1 2)\n2 1\n<1 2>\ndistinct x y: 1 2 has appeared before"
}

test "a promise inside a repeat covers one pass, and one after it covers them all" {
  expect marked("repeat 2 \{\na[2]: 1..9\npromise distinct a\n}", "1 2\n2 1\n") == "valid"
  expect marked("repeat 2 \{\na[2]: 1..9\n}\npromise distinct a", "1 2\n3 1\n")
    .starts_with("(1) 2\n3 <1>\n")
}

test "sorted allows a tie, and increasing doesn't" {
  expect marked("a[3]: 1..9\npromise sorted a", "1 2 2\n") == "valid"
  expect marked("a[3]: 1..9\npromise sorted a", "1 3 2\n") == "1 (3) <2>\nsorted a: 2 comes after 3"
  expect marked("a[3]: 1..9\npromise increasing a", "1 2 2\n").starts_with("1 (2) <2>\n")
}

test "each relation compares both ways" (a: i8, b: i8) {
  (symbol, holds) =
    each(("<", a < b), ("<=", a <= b), ("=", a == b), ("!=", a != b), (">=", a >= b), (">", a > b))
  expect (marked("a: -200..200, b: -200..200\npromise a {symbol} b", "{a} {b}\n") == "valid")
    == holds
}

test "a comparison points at the values that it uses" {
  expect marked("n: 1..9, k: 1, m: 1..9\npromise n*m <= 20", "5 1 5\n")
    == "(5) 1 <5>\nn*m <= 20: 25 <= 20 is false"
  expect marked("n: 0..9\npromise 1/n = 0", "0\n") == "<0>\n1/n = 0: it divides by zero"
}

test "a limit on a sum points at the value that passes it" {
  total = "repeat 3 \{\nn: 1..9\n}\npromise sum(n) <= 10"
  expect marked(total, "5\n4\n1\n") == "valid"
  expect marked(total, "5\n6\n1\n") == "(5)\n<6>\n(1)\nsum(n) <= 10: 12 <= 10 is false"
  expect marked(total, "5\nx\n9\n") == "5\n<x>\n9\nn should be a plain whole number, not x"
}

test "a sum that has to be negative isn't blamed on a value that lowers it" {
  total = "a[3]: -9..9\npromise sum(a) <= -5"
  expect marked(total, "-4 -4 9\n") == "(-4) (-4) <9>\nsum(a) <= -5: 1 <= -5 is false"
  expect marked(total, "-2 -2 0\n").starts_with("(-2) (-2) <0>\n")
}

fn graph_format(promise: Str) -> Text {
  "n: 1..10^30, m: 0..9\nrepeat m \{\nu: 0..10^30, v: 0..10^30\n}\npromise {promise}"
}

test "a tree's cycle is blamed on the edge that closes it" {
  tree = graph_format("tree u v on 1..n")
  expect marked(tree, each("1 0\n", "3 2\n3 1\n2 3\n")) == "valid"
  expect marked(tree, "4 4\n1 2\n2 4\n3 2\n1 3\n")
    == "4 4\n(1 2)\n2 4\n(3 2)\n<1 3>\ntree u v on 1..n: edge 1 3 closes a cycle"
  expect marked(tree, "3 2\n1 2\n2 1\n")
    == "3 2\n(1 2)\n<2 1>\ntree u v on 1..n: edge 2 1 closes a cycle"
  expect marked(tree, "3 1\n1 2\n").ends_with("vertex 3 has no edge")
  expect marked(tree, "1 1\n1 1\n").starts_with("1 1\n<1 1>\n")
}

test "a graph in pieces is blamed on a vertex or an edge that's cut off" {
  connected = graph_format("connected u v on 1..n")
  expect marked(connected, "3 3\n1 2\n2 3\n3 1\n") == "valid"
  expect marked(connected, "3 1\n1 3\n")
    == "<3> 1\n1 3\nconnected u v on 1..n: vertex 2 has no edge"
  expect marked(connected, "4 2\n1 2\n3 4\n").starts_with("4 2\n(1 2)\n<3 4>\n")
  expect marked(connected, "2 1\n0 1\n") == "(2) 1\n<0> 1\nconnected u v on 1..n: 0 isn't a vertex"
  expect marked(connected, "{"9".repeat(25)} 1\n1 2\n").ends_with("vertex 3 has no edge")
}

test "vertices that can't be worked out are a problem" {
  expect marked(graph_format("connected u v on 1..1/m"), "1 0\n")
    == "1 <0>\nconnected u v on 1..1/m: it divides by zero"
}

test "a simple graph has no loop, and no edge twice in either direction" {
  simple = graph_format("simple u v")
  expect marked(simple, "3 3\n1 2\n2 3\n3 1\n") == "valid"
  expect marked(simple, "3 1\n2 2\n") == "3 1\n<2 2>\nsimple u v: edge 2 2 is a loop"
  expect marked(simple, "3 2\n1 2\n2 1\n").starts_with("3 2\n(1 2)\n<2 1>\n")
}

test "an acyclic graph's edges have directions" {
  acyclic = graph_format("acyclic u v")
  expect marked(acyclic, "3 3\n1 2\n2 3\n1 3\n") == "valid"
  expect marked(acyclic, "3 3\n2 3\n1 2\n3 1\n").starts_with("3 3\n(2 3)\n(1 2)\n<3 1>\n")
}

test "a misspelled count doesn't make the lines after it look missing" {
  expect marked(graph_format("connected u v on 1..n"), "3 02\n1 2\n2 3\n")
    == "3 <02>\n1 2\n2 3\nm should be a plain whole number, not 02"
  expect marked(graph_format("sum(u) = n"), "3 x\n1 2\n2 3\n")
    == "3 <x>\n1 2\n2 3\nm should be a plain whole number, not x"
}

test "a misspelled value isn't blamed for another's division by zero" {
  promise = each("10/a <= b", "b >= 10/a", "connected a a on 1/a..b")
  expect marked("a: 0..9, b: 0..9\npromise {promise}", "0 x\n")
    == "0 <x>\nb should be a plain whole number, not x"
}

fn query_format(kinds: [(Str, Str)], after: Str = "") -> Text {
  "q: 0..9\nrepeat q \{\n{choose(kinds)}\n}\n{after}"
}

test "a kind's promise covers one line, and only a line of that kind" {
  lists = query_format([
    ("up", "b[2]: 1..9\npromise increasing b\npromise sum(b) < 8"),
    ("any", "c[2]: 1..9"),
  ])
  expect marked(lists, "3\nup 3 4\nany 9 8\nup 1 2\n") == "valid"
  expect marked(lists, "2\nup 3 4\nup 2 2\n")
    == "2\nup 3 4\nup (2) <2>\nincreasing b: 2 comes after 2"
}

test "a kind's promise that can blame no value is marked on its own line" {
  edge = "n: 1\n" + choose([("e", "u: 1..3, v: 1..3\npromise tree u v on 1..3")])
  expect marked(edge, "1\ne 1 2\n") == "1\n<e 1 2\ntree u v on 1..3: vertex 3 has no edge"
}

test "no promise is blamed for lacking the values of a line with no known tag" {
  promise = each("tree u v on 1..3", "connected u v on 1..3", "sum(u) >= 2")
  edges = query_format([("e", "u: 1..3, v: 1..3"), ("pop", "")], "promise {promise}")
  expect marked(edges, "2\ne 1 2\npop\n").contains("{promise}: ")
  expect marked(edges, "2\ne 1 2\nE 1 2\n") == "2\ne 1 2\n<E> 1 2\nop should be e or pop, not E"
  expect marked(edges, "2\n\ne 1 2\n") == "2\n<\ne 1 2\nop is missing, and should be e or pop"
}

test "unknown tags excuse only their own case, and many take no more room than one" {
  case = query_format(
    [("e", "u: 1..3, v: 1..3"), ("u", "u: 1..3")],
    "promise {each("tree u v on 1..3", "sum(v) > 0")}",
  )
  cases = description.parse("repeat 3 \{\n{case}\n}")
  checked = checker.check(cases, "3\nx\nu 1\nx\n1\nu 1\n9\n{"x\n".repeat(9)}")
  expect checked.problems.size == 12 and checked.breaches == 1
  expect checked.columns.map(column => column.size) == [3, 5, 1, 0]
}

test "an unknown tag doesn't hide a clash between other lines" {
  adds = query_format([("+", "x: 1..9")], "promise distinct x")
  expect marked(adds, "3\n+ 4\n* 4\n+ 4\n").ends_with("not *\ndistinct x: 4 has appeared before")
  expect not marked(adds, "3\n* 4\n+ 4\n* 4\n").contains("distinct")
}

test "a promise after a choose covers every kind that has its name" {
  expect marked(add_remove_all, each("3\n+ 4\nall 0\n- 5\n", "2\nall 2 3 4\nall 1 1\n")) == "valid"
  expect marked(add_remove_all, "3\n+ 4\nall 0\n- 6\n")
    == "3\n+ 4\nall 0\n- <6>\nx should be at most 5, not 6"
  expect marked(add_remove_all, "3\n+ 4\nall 0\n- 4\n")
    == "3\n+ (4)\nall 0\n- <4>\ndistinct x: 4 has appeared before"
  expect marked(add_remove_all, "2\nall 2 3 4\nall 2 1 2\n")
    == "2\nall (2) 3 4\nall <2> 1 2\nsum(k) <= 3: 4 <= 3 is false"
}

test "names that go together are taken only from lines that have them all" {
  kinds = [
    ("u", "u: 1..9"),
    ("v", "v: 1..9"),
    ("uv", "u: 1..3, v: 1..3"),
    ("vu", "v: 1..3, u: 1..3"),
  ]
  tree = query_format(kinds, "promise tree u v on 1..3")
  expect marked(tree, "5\nu 9\nuv 1 2\nv 9\nv 1\nvu 3 2\n") == "valid"
  expect marked(tree, "3\nuv 1 2\nu 2\nv 3\n").ends_with("vertex 3 has no edge")
  pairs = query_format(kinds, "promise distinct u v")
  expect marked(pairs, "4\nuv 1 2\nu 1\nv 2\nvu 1 2\n") == "valid"
  expect marked(pairs, "3\nv 7\nuv 1 2\nvu 2 1\n").starts_with("3\nv 7\nuv (1 2)\nvu <2 1>\n")
}
