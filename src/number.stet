// Whole numbers of any size. Nearly all of a test's numbers fit a machine word, and those are kept
// in one, so that a large test can be checked at every key.
import big { Integer, Nat }

// Each number has one form, so `==` compares values.
pub type Number = small(Int) | large(Large)
pub type Large = Integer where it.to_int() is none

// A power is refused above this size, which is millions of digits, since `2^n` for a
// mistyped n would use up the machine's memory.
const max_power_bits = 1 << 24

pub spec fn Number.value(self) -> Int {
  match self {
    :small(n) => n
    :large(n) => n.value()
  }
}

pub proof fn Number.equals_by_value(self, other: Number) {
  claim (self == other) == (@value() == other.value())

  if self is :large(a) and other is :large(b) { a.equals_by_value(b) }
}

fn from_integer(take n: Integer) -> Number {
  claim result.value() == n.value()

  if n.to_int() is some(word) { :small(word) } else { :large(n) }
}

fn Number.to_integer(self) -> Integer {
  claim result.value() == @value()

  match self {
    :small(n) => Integer.from_int(n)
    :large(n) => n
  }
}

// Digits with no leading zero.
spec fn is_plain_natural(digits: [u8]) -> Bool {
  digits.size > 0
    and (every digit in digits { '0' <= digit <= '9' })
    and (digits[0] != '0' or digits.size == 1)
}

// The one way that a judge accepts a number: no plus sign, no leading zero and no "-0".
pub spec fn is_plain_number(word: [u8]) -> Bool {
  if word.size > 1 and word[0] == '-' {
    is_plain_natural(word[1..]) and word[1] != '0'
  } else {
    is_plain_natural(word)
  }
}

pub spec fn written_value(word: [u8]) -> Int {
  if word.size > 1 and word[0] == '-' {
    -value_of_digits(word[1..], 10)
  } else {
    value_of_digits(word, 10)
  }
}

fn parse_natural(digits: [u8]) -> Number? {
  claim (result is not none) == is_plain_natural(digits)
  claim if result is some(n) { n.value() == value_of_digits(digits, 10) }

  if digits.size > 1 and digits[0] == '0' { return none }
  if digits.parse_digits(10) is some(n) { return :small(n) }

  text = try digits.utf8()
  from_integer((try Nat.parse_decimal(text, text.size)).to_integer())
}

pub fn parse(word: [u8]) -> Number? {
  claim (result is not none) == is_plain_number(word)
  claim if result is some(n) { n.value() == written_value(word) }

  if word.size > 1 and word[0] == '-' {
    if word[1] == '0' { return none }
    return Number.small(0).minus(try parse_natural(word[1..]))
  }

  parse_natural(word)
}

// Returns -1, 0 or 1, as this number is below, equal to or above the other.
pub fn Number.compare(self, other: Number) -> Int {
  claim result
    == if @value() < other.value() { -1 } else if @value() == other.value() { 0 } else { 1 }

  if self is :small(a) and other is :small(b) {
    return if a < b { -1 } else { Int(a > b) }
  }

  @to_integer().compare(other.to_integer())
}

pub fn Number.plus(self, other: Number) -> Number {
  claim result.value() == @value() + other.value()

  if self is :small(a) and other is :small(b) and a.checked_add(b) is some(n) { return :small(n) }
  from_integer(@to_integer().add(other.to_integer()))
}

pub fn Number.minus(self, other: Number) -> Number {
  claim result.value() == @value() - other.value()

  if self is :small(a) and other is :small(b) and a.checked_sub(b) is some(n) { return :small(n) }
  from_integer(@to_integer().sub(other.to_integer()))
}

pub fn Number.times(self, other: Number) -> Number {
  claim result.value() == @value() * other.value()

  if self is :small(a) and other is :small(b) and a.checked_mul(b) is some(n) { return :small(n) }
  from_integer(@to_integer().mul(other.to_integer()))
}

pub spec fn quotient(dividend: Int, divisor: Int) -> Int? {
  if divisor == 0 { none } else { dividend.floor_div(divisor) }
}

// Rounds down. Returns none if the divisor is zero.
pub fn Number.divided_by(self, divisor: Number) -> Number? {
  claim result?.value() == quotient(@value(), divisor.value())

  from_integer((try @to_integer().div_rem_floor(divisor.to_integer())).quotient)
}

pub spec fn power(base: Int, exponent: Int) -> Int? {
  is_too_large = base.abs() > 1 and big.bit_size(base.abs()) * exponent > max_power_bits
  if exponent < 0 or is_too_large { none } else { big.power(base, exponent) }
}

proof fn small_powers_repeat(base: Int, exponent: Int) {
  require -1 <= base <= 1, exponent > 0
  decreases exponent
  claim big.power(base, exponent) == if exponent % 2 == 1 { base } else { base * base }

  if exponent > 1 { small_powers_repeat(base, exponent - 1) }
}

// Returns none if the exponent is negative, or the result is too large to work out.
pub fn Number.to_the(self, exponent: Number) -> Number? {
  claim result?.value() == power(@value(), exponent.value())

  if exponent.compare(:small(0)) < 0 { return none }
  base = @to_integer()
  bits = base.magnitude.bit_length()

  // The powers of -1, 0 and 1 repeat, so no exponent is too large for them.
  if bits <= 1 and exponent != :small(0) {
    proof small_powers_repeat(@value(), exponent.value())
    return if exponent.to_integer().magnitude.is_odd() { self } else { @times(self) }
  }

  :small(n) = exponent else return none
  if n > max_power_bits / max(bits, 1) { return none }
  from_integer(base.pow(n))
}

pub fn Number.decimal(self) -> Text {
  claim result == signed_decimal(@value())

  @to_integer().decimal()
}

// Returns the number for a message, where there's no room for a very long one.
pub fn Number.brief(self) -> Text {
  if @to_integer().magnitude.bit_length() <= 128 { @decimal() } else { "a very long number" }
}

pub type Fit = not_a_number | below(Number) | inside(Number) | above(Number)

// Reads a word as a number and places it in a range. A bound that's none doesn't limit it.
pub fn fit(word: [u8], low: Number?, high: Number?) -> Fit {
  spec is_below = low is some(bound) and written_value(word) < bound.value()
  spec is_above = high is some(bound) and written_value(word) > bound.value()
  claim (result is :inside(_)) == (is_plain_number(word) and not is_below and not is_above)
  claim match result {
    :not_a_number => not is_plain_number(word)
    :below(n) => is_below and n.value() == written_value(word)
    :inside(n) => n.value() == written_value(word)
    :above(n) => is_above and n.value() == written_value(word)
  }

  n = parse(word) else return :not_a_number
  if low is some(bound) and n.compare(bound) < 0 { return :below(n) }
  if high is some(bound) and n.compare(bound) > 0 { return :above(n) }
  :inside(n)
}
