fn number(text: Str) -> Number { parse(text) else panic("{text} isn't a number") }

test "only the plain spelling of a number is accepted" {
  expect parse(each("", "-", "+1", "01", "-0", "-01", "00", "1.0", "1e3", "1_0", " 1", "--1", "١"))
    is none
  expect parse("0") == :small(0) and parse("-7") == :small(-7)
}

test "numbers keep every digit, on both sides of a machine word" {
  text = each(
    "999999999999999999",
    "9223372036854775807",
    "9223372036854775808",
    "-9223372036854775808",
    "-9223372036854775809",
    "18446744073709551616",
  )
  expect number(text).decimal() == text
  expect number(text).compare(number(text).plus(:small(1))) == -1
  expect number(text).plus(:small(1)).minus(:small(1)) == number(text)
}

test "a number of twenty thousand digits differs from its neighbor" {
  limit = Number.small(10).to_the(:small(20_000)) else panic("it's small enough")
  expect number("9".repeat(20_000)).compare(limit) == -1
  expect number("1" + "0".repeat(20_000)) == limit
  expect number("1" + "0".repeat(19_999) + "1").compare(limit) == 1
}

test "arithmetic agrees with 128-bit numbers" (a: Int, b: Int) {
  expect Number.small(a).plus(:small(b)).decimal() == "{i128(a) + i128(b)}"
  expect Number.small(a).minus(:small(b)).decimal() == "{i128(a) - i128(b)}"
  expect Number.small(a).times(:small(b)).decimal() == "{i128(a) * i128(b)}"
}

test "division rounds down, and what has no answer is none" {
  expect number("-7").divided_by(:small(2)) == :small(-4)
  expect number("7").divided_by(:small(0)) is none
  expect number("2").to_the(each(number("-1"), number("1000000000000"))) is none
}

test "-1, 0 and 1 can be raised to any power" {
  (even, odd) = (number("1" + "0".repeat(30)), number("9".repeat(30)))
  expect [-1, 0, 1].map(base => Number.small(base).to_the(even))
    == [number("1"), number("0"), number("1")]
  expect [-1, 0, 1].map(base => Number.small(base).to_the(odd))
    == [number("-1"), number("0"), number("1")]
  expect number("0").to_the(:small(0)) == :small(1)
}
