import ./checker
import ./description
import ./queries { add_remove_all, choose, set_ask_pop }

fn unreached(described: Str, tests: [Str]) -> List<Text> {
  read = description.parse(described)
  verdicts = tests.map(text => some(checker.check(read, text).verdict()))
  stated(read).filter(one => first_to_reach(one.limit, verdicts) is none).map(one => one.text)
}

test "each end of a range is reached by a value that equals it" {
  list = "n: 1..3\na[n]: 0..10^20"
  expect unreached(list, []) == ["n = 1", "n = 3", "a = 0", "a = 10^20"]
  expect unreached(list, ["1\n0\n", "2\n1 {"9".repeat(20)}\n"]) == ["n = 3", "a = 10^20"]
  expect unreached(list, ["1\n0\n", "3\n1 1{"0".repeat(20)} 1\n"]).is_empty()
}

test "an invalid test reaches nothing" {
  expect unreached("a: 1..2, b: 1..2", each(["1 3\n"], ["1 2"], ["1 2\n\n"])).size == 4
}

test "each part of a min or a max is a limit of its own" {
  capped = "n: 3\nm: max(1, n - 1)..min(100, n*n)"
  expect unreached(capped, ["3\n9\n"]) == ["m = 1", "m = n - 1", "m = 100"]
  expect unreached(capped, ["3\n2\n"]) == ["m = 1", "m = 100", "m = n*n"]
}

test "a word's length has limits" {
  expect unreached("s: word [a] 1..3", ["aaa\n"]) == ["|s| = 1"]
}

test "an inequality is reached with nothing to spare" {
  pairs = "repeat 2 \{\nl: 0..9, r: 0..9\npromise l < r\npromise l != 7\n}\npromise sum(r) <= 12"
  expect unreached(pairs, ["0 9\n0 2\n"]) == ["l = 9", "r = 0", "l + 1 = r", "sum(r) = 12"]
  expect unreached(pairs, ["0 9\n2 3\n"]) == ["l = 9", "r = 0"]
}

fn reached(described: Str, test: Str) -> List<Text> {
  left = unreached(described, [test])
  unreached(described, []).filter(limit => not left.has(limit))
}

test "each tag is a limit, and each kind has limits of its own" {
  expect unreached(set_ask_pop, []).size == 15
  expect reached(set_ask_pop, "3 3\n1 2 9\n? 1 3\npop\n")
    == ["op = 1", "op = ?", "op = pop", "x = 9 (op 1)", "l = 1 (op ?)", "r = n (op ?)"]
}

test "a shared name reaches only the limits of its own line's kind" {
  expect unreached(add_remove_all, []).size == 14
  expect reached(add_remove_all, "1\n+ 1\n") == ["q = 1", "op = +", "x = 1 (op +)"]
  expect reached(add_remove_all, "2\n- 1\n+ 5\n") == ["op = +", "op = -", "x = 1 (op -)"]
}

test "a kind's inequality is listed with that kind" {
  both = "n: 1\n" + choose([("a", "promise n < 2"), ("b", "promise n < 2")])
  expect unreached(both, ["1\nb\n"]) == ["op = a", "n + 1 = 2 (op a)"]
}
