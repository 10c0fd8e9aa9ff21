// The arithmetic in a description, such as `n - 1` or `min(2*10^5, n*(n-1)/2)`.
import scan { Scanner }
import ./number { Number }

// `text` is the formula as the setter wrote it.
pub data Formula { text: Text, term: Term }

pub type Term =
  | constant(Number)
  | variable(Variable)
  | operation(Operator, Box<Formula>, Box<Formula>)

// The latest value of a name, or the sum of its values.
pub data Variable { column: Size, is_sum: Bool, is_in_exponent: Bool = false }

pub type Operator = plus | minus | times | divide | power | smaller | larger

pub table NoAnswer | reason: Str {
  unread_value     | "uses a value that couldn't be read"
  zero_divisor     | "divides by zero"
  bad_power        | "has an exponent that's negative or too large"
}

pub const name_letters = ascii_set_where(c => c is 'a'..='z' | 'A'..='Z' | '0'..='9' | '_')

spec fn Operator.exact(self, left: Int, right: Int) -> Int? {
  match self {
    :plus => left + right
    :minus => left - right
    :times => left * right
    :divide => number.quotient(left, right)
    :power => number.power(left, right)
    :smaller => min(left, right)
    :larger => max(left, right)
  }
}

// The latest value of each column. It's none if the column has no number so far.
pub spec data Latest { by_column: List<Int?> }

pub spec fn Latest.get(self, column: Int) -> Int? { try @by_column.get(column) }

// What a formula with no `sum` comes to, in whole numbers of any size, if it has an answer.
pub spec fn Formula.exact(self, latest: Latest) -> Int? {
  match @term {
    :constant(n) => n.value()
    :variable(variable) => latest.get(variable.column)
    :operation(operator, left, right) =>
      operator.exact(try left.exact(latest), try right.exact(latest))
  }
}

fn apply(operator: Operator, left: Number, right: Number) -> Number {
  claim if succeeds {
    operator.exact(left.value(), right.value()) == result.value()
  }

  claim if fails { operator.exact(left.value(), right.value()) is none }

  match operator {
    :plus => left.plus(right)
    :minus => left.minus(right)
    :times => left.times(right)
    :divide => left.divided_by(right) else fail NoAnswer.zero_divisor
    :power => left.to_the(right) else fail NoAnswer.bad_power
    :smaller => if left.compare(right) <= 0 { left } else { right }
    :larger => if left.compare(right) >= 0 { left } else { right }
  }
}

pub fn Formula.evaluate(self, look_up: fn(Variable) -> Number?) -> Number {
  claim every latest: Latest {
    if every variable: Variable {
      look_up(variable) returns n and n?.value() == latest.get(variable.column)
    } {
      if succeeds { @exact(latest) == result.value() } else { @exact(latest) is none }
    }
  }

  match @term {
    :constant(n) => n
    :variable(variable) => look_up(variable) else fail NoAnswer.unread_value
    :operation(operator, left, right) =>
      apply(operator, left.evaluate(look_up), right.evaluate(look_up))
  }
}

pub fn Formula.variables(self) -> List<Variable> {
  match @term {
    :constant(_) => []
    :variable(variable) => [variable]
    :operation(_, left, right) => left.variables() + right.variables()
  }
}

// Returns the column, if the formula is one value give or take a constant, as `n - 1` is.
pub fn Formula.offset_column(self) -> Size? {
  match @term {
    :variable(variable) => variable.column
    :operation(:plus | :minus, left, right) if right.term is :constant(_) => left.offset_column()
    :operation(:plus, left, right) if left.term is :constant(_) => right.offset_column()
    else => none
  }
}

// Returns the arguments of a `min` or a `max`, or else the whole formula.
pub fn Formula.split_at(self, operator: Operator) -> List<Formula> {
  if @term is :operation(found, left, right) and found == operator {
    return left.split_at(operator) + right.split_at(operator)
  }

  [self]
}

// Returns the formula with what it came to, as in "n - 1 = 4", unless it has no variable.
pub fn Formula.with_answer(self, answer: Number) -> Text {
  if @term is :constant(_) { @text } else { "{@text} = {answer.brief()}" }
}

// Reads a formula. `find_column` is given each name, and whether it's inside `sum`. It returns the
// column, or why that name can't be used.
pub fn parse(edit input: Scanner, find_column: fn(Str, Bool) -> Lookup) -> Formula {
  parse_above(edit input, 0, find_column)
}

pub type Lookup = column(Size) | refused(Text)

table binary_operator(symbol: u8) -> (Operator, Int)? {
  '+'  => (:plus, 1)
  '-'  => (:minus, 1)
  '*'  => (:times, 2)
  '/'  => (:divide, 2)
  '^'  => (:power, 3)
  else => none
}

const below_power = 2

// Reads operators for as long as they bind more tightly than `precedence`.
fn parse_above(
  edit input: Scanner,
  precedence: Int,
  find_column: fn(Str, Bool) -> Lookup,
) -> Formula {
  max_depth 200

  _ = input.skip_to_token()
  start = input.offset()
  var left = parse_operand(edit input, find_column)
  while input.skip_to_token() is some(symbol) {
    some((operator, binding)) = binary_operator(symbol) else break
    if binding <= precedence { break }
    _ = input.next()

    // Powers group to the right, and the others to the left.
    right = parse_above(edit input, min(binding, below_power), find_column)
    left = combined(input, start, operator, left, right)
  }

  left
}

fn parse_operand(edit input: Scanner, find_column: fn(Str, Bool) -> Lookup) -> Formula {
  start = input.offset()
  if input.eat("-") {
    operand = parse_above(edit input, below_power, find_column)
    return combined(input, start, :minus, constant(:small(0)), operand)
  }

  if input.eat("(") {
    inner = parse(edit input, find_column)
    input.expect_token(")")
    return Formula { text: text_since(input, start), term: inner.term }
  }

  word = input.eat_while(name_letters)
  if word.is_empty() { fail input.error("expected a number or a name") }
  if word[0].is_digit() {
    n = literal(word) else fail input.error_at(start, "{word} can't be read as a number")
    return Formula { text: word, term: :constant(n) }
  }

  if (word == "min" or word == "max") and input.eat_token("(") {
    left = parse(edit input, find_column)
    input.expect_token(",")
    right = parse(edit input, find_column)
    input.expect_token(")")
    return combined(input, start, if word == "min" { :smaller } else { :larger }, left, right)
  }

  is_sum = word == "sum" and input.eat_token("(")
  name = if is_sum { input.eat_word(name_letters) } else { word }
  if is_sum { input.expect_token(")") }
  match find_column(name, is_sum) {
    :column(column) => Formula {
      text: text_since(input, start),
      term: :variable(Variable { column, is_sum }),
    }
    :refused(reason) => fail input.error_at(start, reason)
  }
}

// Reads 200000, 200_000 or 2e5.
fn literal(word: Str) -> Number? {
  plain = word.replace("_", "")
  (mantissa, exponent) = plain.cut('e')
  scale = try Number.small(10).to_the(try number.parse(exponent else "0"))
  (try number.parse(mantissa)).times(scale)
}

fn constant(n: Number) -> Formula { Formula { text: n.brief(), term: :constant(n) } }

// An operation on constants is worked out here, once, and not for each value that it limits.
fn combined(
  input: Scanner,
  start: Size,
  operator: Operator,
  take left: Formula,
  take right: Formula,
) -> Formula {
  text = text_since(input, start)
  if left.term is :constant(a) and right.term is :constant(b) {
    answer = apply(operator, a, b) catch e { fail input.error_at(start, "{text} {e.reason}") }
    return Formula { text, term: :constant(answer) }
  }

  second = if operator is :power { right.as_exponent() } else { right }
  Formula { text, term: :operation(operator, Box.of(left), Box.of(second)) }
}

fn Formula.as_exponent(self) -> Formula {
  term: Term = match @term {
    :constant(n) => :constant(n)
    :variable(variable) => :variable(Variable { ..variable, is_in_exponent: true })
    :operation(operator, left, right) =>
      :operation(operator, Box.of(left.as_exponent()), Box.of(right.as_exponent()))
  }

  Formula { text: @text, term }
}

// Looking for the next operator may have skipped a comment, which isn't part of the formula.
pub fn text_since(input: Scanner, start: Size) -> Text { input.text_since(start).cut('#').0.trim() }
