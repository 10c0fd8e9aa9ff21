// The only name is n.
fn parsed(text: Str) -> Formula {
  var input = scan.new(text, scan.Comments { line: "#" })
  result =
    parse(edit input, (name, _) => if name == "n" { :column(0) } else { :refused("unknown") })
  input.expect_end()
  result
}

// n is 5, and the sum of its values is 12.
fn answer(text: Str) -> Text {
  parsed(text).evaluate(variable => Number.small(if variable.is_sum { 12 } else { 5 })).decimal()
}

test "operators bind as they do in a problem statement" {
  expect answer("2*10^5") == "200000" and answer("-10^2") == "-100" and answer("2^3^2") == "512"
  expect answer("n - 1 - 1") == "3" and answer("100/n/2") == "10" and answer("1 + n*2") == "11"
  expect answer("n*(n-1)/2") == "10" and answer("-n + 1") == "-4" and answer("2*-n") == "-10"
  expect answer("min(n, 3) + max(n, 3)") == "8" and answer("sum(n) - n") == "7"
}

test "a number can be written in three ways, and has no largest size" {
  expect answer(each("200000", "200_000", "2e5")) == "200000"
  expect answer("2^64 - 1") == "18446744073709551615"
  expect answer("10^30 * n") == "5" + "0".repeat(30)
}

test "a formula keeps its text, without the comment" {
  expect parsed(" n - 1  # edges").with_answer(:small(4)) == "n - 1 = 4"
  expect parsed("min(1e5, min(n*n, n))").split_at(:smaller).map(part => part.text)
    == ["1e5", "n*n", "n"]
}

test "mistakes are refused" {
  expect parsed(
    each("", "m", "1 +", "(1", "1x", "007", "1/0", "10^10^10", "min(1)")
  ) fails scan.ParseError { .. }
  expect parsed("(".repeat(1000)) fails TooDeep {}
  expect answer("1/(n-5)") fails NoAnswer.zero_divisor
  expect answer("2^(0-n)") fails NoAnswer.bad_power
}
