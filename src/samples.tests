// Makes up descriptions that use all of the language, and tests for them. It has types of its own,
// and shares no code with the program.
import random { Rng }

pub type Formula = number(i128) | value(Text) | total(Text) | pair(Box<Formula>, Text, Box<Formula>)

// With no `high`, the value or the length has to be just `low`.
pub data Field {
  name: Text,
  count: Formula? = none,
  letters: Text? = none,
  low: Formula,
  high: Formula?,
}

pub type Promise =
  | distinct(List<Text>)
  | ordered(Text, is_strict: Bool)
  | comparison(Formula, Text, Formula)
  | graph(Shape, from: Text, to: Text, last_vertex: Formula)

pub type Shape = tree | connected | simple | acyclic

pub type Item =
  | line(List<Field>)
  | choice(name: Text, kinds: List<Kind>)
  | repeat(Formula, List<Item>)
  | promise(Promise)

pub data Kind { tag: Text, meaning: Text?, fields: List<Field>, promises: List<Promise> = [] }

pub fn Formula.text(self) -> Text {
  match self {
    :number(n) => "{n}"
    :value(name) => name
    :total(name) => "sum({name})"
    :pair(left, name, right) if name.size > 1 => "{name}({left.text()}, {right.text()})"
    :pair(left, symbol, right) => "({left.text()} {symbol} {right.text()})"
  }
}

pub fn Promise.text(self) -> Text {
  match self {
    :distinct(names) => "distinct {names.join(" ")}"
    :ordered(name, is_strict) => "{if is_strict { "increasing" } else { "sorted" }} {name}"
    :comparison(left, symbol, right) => "{left.text()} {symbol} {right.text()}"
    :graph(shape, from, to, last) if shape is :tree | :connected =>
      "{shape.name} {from} {to} on 1..{last.text()}"
    :graph(shape, from, to, _) => "{shape.name} {from} {to}"
  }
}

fn Field.text(self) -> Text {
  count = @count.map(formula => "[{formula.text()}]") else ""
  word = @letters.map(letters => "word [{letters}] ") else ""
  "{@name}{count}: {word}{@low.text()}{@high.map(high => "..{high.text()}") else ""}"
}

fn Kind.text(self) -> Text {
  meaning = @meaning.map(words => " \"{words}\"") else ""
  promises = described(@promises.map(promise => Item.promise(promise)))
  "when {@tag}{meaning} \{\n{described([:line(@fields)])}\n{promises}\n}\n"
}

pub fn described(items: [Item]) -> Text {
  lines = items.map(item => match item {
    :line(fields) => fields.map(field => field.text()).join(", ")
    :choice(name, kinds) => "choose {name} \{\n{kinds.map(kind => kind.text()).join("")}}"
    :repeat(count, body) => "repeat {count.text()} \{\n{described(body)}\n}"
    :promise(promise) => "promise {promise.text()}"
  })

  lines.join("\n")
}

// `number` is none for a word, or for a number that's misspelled.
pub data Value { name: Text, line: Size, start: Size, end: Size, text: Text, number: i128? }

// `values` has all that came before, and a sum covers those from `first`.
pub fn Formula.values_used(self, values: [Value], first: Size) -> List<Value> {
  match self {
    :number(_) => []
    :value(name) => copy values.filter(value => value.name == name).last_items(1)
    :total(name) => values[first..].filter(value => value.name == name)
    :pair(left, _, right) => left.values_used(values, first) + right.values_used(values, first)
  }
}

pub fn Formula.answer(self, values: [Value], first: Size = 0) -> i128? {
  if self is :number(n) { return n }
  :pair(left, symbol, right) = self else {
    var total: i128 = 0
    for value in @values_used(values, first) { total += try value.number }
    return total
  }

  (a, b) = (try left.answer(values, first), try right.answer(values, first))
  match symbol {
    "+" => a + b
    "-" => a - b
    "*" => a * b
    "/" if b == 0 => none
    "/" => if a % b != 0 and (a < 0) != (b < 0) { a / b - 1 } else { a / b }
    "^" if b < 0 => none
    "^" => {
      var power: i128 = 1
      for _ in 0..Int(b) { power *= a }
      power
    }
    "min" => min(a, b)
    else => max(a, b)
  }
}

fn pair(take left: Formula, symbol: Str, take right: Formula) -> Formula {
  :pair(Box.of(left), symbol, Box.of(right))
}

pub fn pick<T: Copy>(edit rng: Rng, choices: [T]) -> T { choices[rng.below(choices.size)] }

// `counts` has the names of the small numbers that a formula can use, and `shareable` has the
// fields of earlier kinds whose names this one can still take.
type Author {
  rng: Rng,
  field_count: Size = 0,
  counts: List<Text> = [],
  shareable: List<Field> = [],
}

pub fn new_description(seed: u64) -> List<Item> {
  var author = Author { rng: random.new(seed) }
  author.block(0)
}

fn Author.block(edit self, depth: Size) -> List<Item> {
  outer_counts = @counts.size
  var items: List<Item> = [@line_or_choice()]
  for _ in 0..@rng.between(0, 2) + 2 - depth {
    lines = lines_in(items).filter(line => not line.is_empty())
    items.push(match @rng.below(5) {
      0 | 1 if depth < 2 => :repeat(@count(), @block(depth + 1))
      2 | 3 if not lines.is_empty() => :promise(@promise(pick(edit @rng, lines)))
      else => @line_or_choice()
    })
  }

  if depth < 2 and @rng.below(4) == 0 { items.append(@graph()) }
  if depth < 2 and @rng.below(4) == 0 { items.append(@queries()) }
  @counts.truncate(outer_counts)
  items
}

pub fn lines_in(items: [Item]) -> List<List<Field>> {
  items.flat_map(item => match item {
    :line(fields) => [fields]
    :choice(_, kinds) => kinds.map(kind => kind.fields)
    :repeat(_, body) => lines_in(body)
    :promise(_) => []
  })
}

// One slip can turn some of these into others, and some look like values.
const tags: List<Text> = ["1", "2", "01", "11", "a", "-"]

fn Author.line_or_choice(edit self) -> Item {
  if @rng.below(4) > 0 { return :line(@line()) }
  var kinds = List<Kind>()
  count = @rng.between(1, 3)
  for tag in @rng.sample(tags, count) {
    @shareable = kinds.flat_map(kind => kind.fields)
    kinds.push(@kind(tag))
  }

  @shareable = []
  @field_count += 1
  :choice("op{@field_count}", kinds)
}

fn Author.kind(edit self, tag: Str) -> Kind {
  outer_counts = @counts.size
  meaning: Text? = if @rng.below(2) == 0 { "kind {tag}" } else { none }
  if @rng.below(5) == 0 { return Kind { tag, meaning, fields: [] } }
  fields = @line()
  promises = List.filled_by(pick(edit @rng, [0, 0, 0, 1, 2]), _ => @promise(fields))
  @counts.truncate(outer_counts)
  Kind { tag, meaning, fields, promises }
}

fn Author.line(edit self) -> List<Field> {
  size = @rng.between(1, 3)
  List.filled_by(size, at => @field(is_list: at == size - 1 and @rng.below(3) == 0))
}

const word_edges: List<i128> = [
  9_223_372_036_854_775_807, -9_223_372_036_854_775_809, 18_446_744_073_709_551_615,
]

fn Author.name(edit self, is_list: Bool, is_word: Bool) -> Text {
  alike = @shareable.filter(
    field => (field.count is not none) == is_list and (field.letters is not none) == is_word
  )
  if alike.is_empty() or @rng.below(4) == 0 {
    @field_count += 1
    return "f{@field_count}"
  }

  name = pick(edit @rng, alike).name
  @shareable.retain(field => field.name != name)
  name
}

fn Author.field(edit self, is_list: Bool) -> Field {
  style = @rng.below(10)
  name = @name(is_list, is_word: style < 2)
  count: Formula? = if is_list { @count() } else { none }
  match style {
    0 => Field { name, count, letters: "a1", low: @count(), high: none }
    1 => Field { name, count, letters: "a1", low: :number(@rng.below(2)), high: :number(2) }
    2 => Field { name, count, low: :number(-3), high: @formula() }
    3 => Field {
      name,
      count,
      low: @formula(),
      high: if @rng.below(3) == 0 { none } else { pair(@operand(), "+", :number(3)) },
    }
    4 => {
      low = pick(edit @rng, word_edges)
      Field { name, count, low: :number(low), high: :number(low + 2) }
    }
    else => {
      if not is_list { @counts.push(name) }
      Field { name, count, low: :number(Int(@rng.below(4) > 0)), high: :number(3) }
    }
  }
}

fn Author.operand(edit self) -> Formula {
  if @counts.is_empty() or @rng.below(4) == 0 {
    :number(@rng.below(4))
  } else {
    :value(pick(edit @rng, @counts))
  }
}

fn Author.count(edit self) -> Formula {
  if @counts.is_empty() or @rng.below(2) == 0 { return @operand() }
  (value, one) = (Formula.value(pick(edit @rng, @counts)), Formula.number(1))
  pick(edit @rng, [
    pair(value, "-", one),
    pair(one, "+", value),
    pair(:number(3), "-", value),
    pair(:number(3), "/", value),
  ])
}

fn Author.formula(edit self) -> Formula {
  if @counts.is_empty() { return @operand() }
  left: Formula = if @rng.below(4) == 0 { @formula() } else { :value(pick(edit @rng, @counts)) }
  symbol = pick(edit @rng, ["+", "-", "*", "/", "^", "min", "max"])

  // A slip can join a count to a huge number, and the answer still has to fit in 128 bits.
  if symbol == "*" or symbol == "^" { return pair(small(left), symbol, small(@count())) }
  pair(left, symbol, if symbol == "/" { :value(pick(edit @rng, @counts)) } else { @operand() })
}

fn small(formula: Formula) -> Formula { pair(pair(formula, "min", :number(9)), "max", :number(-9)) }

fn Author.last_vertex(edit self) -> Formula {
  if @counts.is_empty() {
    :number(3)
  } else {
    pair(:value(pick(edit @rng, @counts)), "+", :number(@rng.below(3)))
  }
}

// Other repeats are too short for a long cycle, or for a graph in two parts.
fn Author.graph(edit self) -> List<Item> {
  @field_count += 2
  (from, to, last) = ("u{@field_count}", "v{@field_count}", @last_vertex())
  edge: List<Field> = [
    Field { name: from, low: :number(1), high: last },
    Field { name: to, low: :number(1), high: last },
  ]
  [
    :repeat(pair(last, "-", :number(@rng.below(2))), [:line(edge)]),
    :promise(:graph(pick(edit @rng, Shape.all), from, to, last)),
  ]
}

// Other kinds seldom share the names that a promise is about. These have both, one or neither.
fn Author.queries(edit self) -> List<Item> {
  @field_count += 2
  (name, last) = ("op{@field_count}", @last_vertex())
  u = Field { name: "u{@field_count}", low: :number(1), high: last }
  v = Field { ..u, name: "v{@field_count}" }
  others: List<List<Field>> = [[v, u], [Field { ..u, low: :number(0) }], [v], []]
  var kinds: List<Kind> = [Kind { tag: "+", meaning: none, fields: [u, v] }]
  for at, fields in @rng.sample(others, 2) {
    kinds.push(Kind { tag: tags[at], meaning: none, fields })
  }

  @rng.shuffle(edit kinds)
  [:repeat(last, [:choice(name, kinds)]), :promise(@promise([u, v]))]
}

fn Author.promise(edit self, line: [Field]) -> Promise {
  singles = line.filter(field => field.count is none)
  ends = singles.filter(field => field.letters is none).map(field => field.name)
  numbers = line.filter(field => field.letters is none).map(field => field.name)
  if ends.size >= 2 and @rng.below(2) == 0 {
    return :graph(pick(edit @rng, Shape.all), ends[0], ends[ends.size - 1], @last_vertex())
  }

  match @rng.below(5) {
    0 if not numbers.is_empty() => :ordered(pick(edit @rng, numbers), @rng.below(2) == 0)
    1 | 2 if not numbers.is_empty() => {
      left: Formula = if @rng.below(3) == 0 { @formula() } else { :total(pick(edit @rng, numbers)) }
      :comparison(left, pick(edit @rng, ["<", "<=", "=", "!=", ">=", ">"]), @formula())
    }
    3 if singles.size >= 2 => :distinct(@rng.sample(singles, 2).map(field => field.name))
    else => :distinct([pick(edit @rng, line).name])
  }
}

// Returns a test whose counts and ranges are right if they can be. Its promises are left to chance.
pub fn new_test(items: [Item], edit rng: Rng) -> Text {
  var values = List<Value>()
  write_items(items, edit values, edit rng)
}

fn write_items(items: [Item], edit values: List<Value>, edit rng: Rng) -> Text {
  var text = ""
  for item in items {
    match item {
      :line(fields) => text.add(
        fields.flat_map(field => write_field(field, edit values, edit rng)).join(" ") + "\n"
      )
      :choice(_, kinds) => {
        kind = pick(edit rng, kinds)
        words = kind.fields.flat_map(field => write_field(field, edit values, edit rng))
        text.add(([kind.tag] + words).join(" ") + "\n")
      }
      :repeat(count, body) => for _ in 0..Int(count.answer(values) else 0) {
        text.add(write_items(body, edit values, edit rng))
      }
      :promise(_) => {}
    }
  }

  text
}

fn write_field(field: Field, edit values: List<Value>, edit rng: Rng) -> List<Text> {
  low = field.low.answer(values) else 0
  high = max((field.high else field.low).answer(values) else low, low)
  count = (field.count else :number(1)).answer(values) else 0
  List.filled_by(max(Int(count), 0), _ => {
    number = low + rng.below(Int(high - low) + 1)
    text = if field.letters is some(letters) {
      List.filled_by(max(Int(number), 0), _ => pick(edit rng, letters.bytes)).utf8_lossy()
    } else {
      "{number}"
    }

    values.push(Value { name: field.name, line: 0, start: 0, end: 0, text, number })
    text
  })
}

// Removes, adds or replaces a byte, or removes or repeats a line.
pub fn with_slip(text: Str, edit rng: Rng) -> Text {
  if rng.below(4) == 0 {
    var lines = text.split('\n').list()
    at = rng.below(lines.size)
    if rng.below(2) == 0 { _ = lines.remove(at) } else { lines.insert(at, lines[at]) }
    return lines.join("\n")
  }

  at = rng.below(text.size + 1)
  added =
    pick(edit rng, ["", "", "0", "1", "2", "3", "4", "-", "+", "a", "x", " ", "\n", "\r", "\t"])
  "{text[..at]}{added}{text[min(at + rng.below(2), text.size)..]}"
}
