// Reads the text that describes a format. README.md has the language.
import scan { Scanner }
import ./format {
  Alphabet, Choice, Comparison, Field, Format, Kind, LineRule, Promise, PromiseKind, Range,
  Relation, Repeat, Step, Vertices,
}
import ./formula { Formula, Lookup, name_letters }
import ./spacing { byte_order_mark }

// `at` is a byte offset in the description.
pub data Mistake { at: Size, message: Text }

const max_nesting = 200

const tag_letters = ascii_set_where(c => c is '!'..='~' and c is not '"' | '#' | '{' | '}')

// `choose` and `when` aren't among these, since a value may have either name.
const keywords: List<Text> = [
  "repeat", "as", "word", "min", "max", "sum", "promise", "distinct", "sorted", "increasing",
  "tree", "connected", "simple", "acyclic", "on",
]

// The whole description, or a part whose closing brace hasn't been read yet. A kind has the
// `first_field` of its choose. A column has the number of its first field, so the block's own
// columns begin there too.
data Block { part: Part, at: Size, first_field: Size, steps: List<Step> = [] }

type Part = whole | repeat(Repeat) | choice(Choice) | kind(Kind)

fn Part.noun(self) -> Str {
  match self {
    :whole => "description"
    :repeat(_) => "repeat"
    :choice(_) => "choose"
    :kind(_) => "kind"
  }
}

data Parser {
  fields: List<Field> = [],
  rules: List<LineRule> = [],
  promise_count: Size = 0,
  blocks: List<Block>,
  // The columns outside any repeat or kind that has ended. Each has one current value, or one list.
  in_scope: List<Size> = [],
  // The columns of each line of values, whether it's plain or in a kind.
  value_lines: List<List<Size>> = [],
  choice_names: List<Text> = [],
}

pub fn parse(bytes: [u8]) -> Format {
  text = bytes.utf8() else fail Mistake { at: 0, message: "the description isn't UTF-8" }
  body = text.trim_prefix(byte_order_mark)
  body_start = text.size - body.size
  var parser = Parser { blocks: [Block { part: :whole, at: 0, first_field: 0 }] }
  var start = body_start
  for line in body.split('\n') {
    var input = scan.new(line, scan.Comments { line: "#" })
    parser.read_line(edit input, start) catch e {
      match e {
        scan.ParseError(error) => fail Mistake { at: start + error.offset, message: error.message }
        TooDeep(_) => fail Mistake { at: start, message: "this formula is nested too deeply" }
      }
    }

    start += line.size + 1
  }

  block = parser.block()
  if block.part is not :whole {
    fail Mistake { at: block.at, message: "this {block.part.noun()} has no }" }
  }

  if parser.rules.is_empty() {
    fail Mistake { at: body_start, message: "no line is described yet" }
  }

  Format { fields: parser.fields, rules: parser.rules, steps: block.steps }
}

fn Parser.block(self) -> edit Block { @blocks[@blocks.size - 1] }

fn Parser.read_line(edit self, edit input: Scanner, start: Size) {
  if input.skip_to_token() is none { return }
  is_first_in_repeat = @block().part is :repeat(_) and @block().steps.is_empty()
  if is_first_in_repeat and not describes_line(input) {
    fail input.error("a repeat has to begin with a line of values")
  }

  if input.eat_token("}") {
    @close_block(input)
  } else if @block().part is :choice(choice) {
    kind = read_kind_heading(edit input, choice)
    @blocks.push(Block { part: :kind(kind), at: start, first_field: @block().first_field })
  } else if @block().part is :kind(kind) {
    extended = @read_in_kind(edit input, kind)
    @block().part = :kind(extended)
  } else if begins_block(input, "choose") {
    @open_choice(edit input, start)
  } else if begins_block(input, "when") {
    fail input.error("a kind has to be inside a choose")
  } else if input.eat_keyword("repeat", name_letters) {
    @open_repeat(edit input, start)
  } else if input.eat_keyword("promise", name_letters) {
    promise = @read_promise(edit input)
    @block().steps.push(:promise(promise))
  } else {
    @add_rule(:plain(@read_fields(edit input)))
  }

  input.expect_end()
}

// Returns whether a line of values or a choose begins here.
fn describes_line(take input: Scanner) -> Bool {
  word = input.eat_word(name_letters)
  not word.is_empty() and not keywords.has(word)
}

// Returns whether the keyword is next, and isn't the name of a field.
fn begins_block(take input: Scanner, keyword: Str) -> Bool {
  input.eat_keyword(keyword, name_letters) and input.skip_to_token() is not some(':' | '[' | '"')
}

fn Parser.open_repeat(edit self, edit input: Scanner, start: Size) {
  if @blocks.size > max_nesting { fail input.error("this repeat is nested too deeply") }
  count = @read_formula(edit input)
  label = if input.eat_keyword("as", name_letters) { read_name(edit input) } else { "item" }
  input.expect_token("\{")
  repeat = Repeat { count, label, first_rule: @rules.size, end_rule: @rules.size, body: [] }
  @blocks.push(Block { part: :repeat(repeat), at: start, first_field: @fields.size })
}

fn Parser.open_choice(edit self, edit input: Scanner, start: Size) {
  input.expect_token("choose")
  name = @read_declared_name(edit input)
  input.expect_token("\{")
  @choice_names.push(name)
  @blocks.push(Block { part: :choice(Choice { name }), at: start, first_field: @fields.size })
}

// Reads `when tag "meaning" {`.
fn read_kind_heading(edit input: Scanner, choice: Choice) -> Kind {
  if not input.eat_keyword("when", name_letters) {
    fail input.error("expected a kind, as in: when 1 \{")
  }

  tag = input.eat_word(tag_letters)
  if tag.is_empty() { fail input.error("expected a tag") }
  if choice.kinds.any(kind => kind.tag == tag) {
    fail input.error_at(input.offset() - tag.size, "the tag {tag} is already used")
  }

  meaning = read_meaning(edit input)
  input.expect_token("\{")
  Kind { tag, meaning }
}

// Returns the kind with one more line of its description.
fn Parser.read_in_kind(edit self, edit input: Scanner, take kind: Kind) -> Kind {
  is_values =
    describes_line(input) and not begins_block(input, "choose") and not begins_block(input, "when")
  if input.eat_keyword("promise", name_letters) {
    kind.promises.push(@read_promise(edit input))
  } else if is_values and kind.fields.is_empty() and kind.promises.is_empty() {
    kind.fields = @read_fields(edit input)
  } else {
    fail input.error("a kind can have only one line of values, and then promises")
  }

  kind
}

fn Parser.close_block(edit self, input: Scanner) {
  brace = input.offset() - 1
  Block { part, first_field, steps, .. } = @blocks.pop() else panic("the whole is a block")
  @in_scope.retain(column => column < first_field)
  match part {
    :whole => fail input.error_at(brace, "there's no repeat to end")
    :repeat(repeat) =>
      @block().steps.push(:repeat(Repeat { ..repeat, end_rule: @rules.size, body: steps }))
    :choice(choice) => {
      if choice.kinds.is_empty() { fail input.error_at(brace, "a choose has to have a kind") }
      columns = Set.of(@fields[first_field..].map(field => field.column)).keys()
      @add_rule(:choice(Choice { ..choice, columns }))
    }
    :kind(kind) => if edit @block().part is :choice(choice) { choice.kinds.push(kind) }
  }
}

fn Parser.add_rule(edit self, take rule: LineRule) {
  @block().steps.push(:line(@rules.size))
  @rules.push(rule)
}

fn Parser.read_fields(edit self, edit input: Scanner) -> List<Size> {
  var fields = List<Size>()
  loop {
    field = @read_field(edit input)
    is_list = field.count is not none
    fields.push(@fields.size)
    @in_scope.push(field.column)
    @fields.push(field)
    if not input.eat_token(",") { break }
    if is_list { fail input.error("a list has to be last on its line") }
  }

  @value_lines.push(fields.map(index => @fields[index].column))
  fields
}

// Reads `name[count] "meaning": word [letters] low..high`, of which most parts are optional.
fn Parser.read_field(self, edit input: Scanner) -> Field {
  name = @read_declared_name(edit input)
  start = input.offset() - name.size
  column = @fields.find_where(field => field.name == name) else @fields.size
  var count: Formula? = none, alphabet: Alphabet? = none
  if input.eat_token("[") {
    count = @read_formula(edit input)
    input.expect_token("]")
  }

  meaning = read_meaning(edit input)
  input.expect_token(":")
  if input.eat_keyword("word", name_letters) { alphabet = read_alphabet(edit input) }
  field = Field { name, meaning, column, count, alphabet, range: @read_range(edit input) }
  if @fields.get(column) is some(first) and sort_of(first) != sort_of(field) {
    fail input.error_at(start, "{name} is {sort_of(first)} in another kind")
  }

  field
}

fn sort_of(field: Field) -> Text {
  noun = if field.alphabet is none { "number" } else { "word" }
  if field.count is none { "a {noun}" } else { "a list of {noun}s" }
}

// A name has to be new, unless it's shared by the kinds of one choose.
fn Parser.read_declared_name(self, edit input: Scanner) -> Text {
  name = read_name(edit input)
  is_taken = @fields.any(field => field.name == name and not @is_of_other_kinds(field.column))
  if is_taken or @choice_names.has(name) {
    fail input.error_at(input.offset() - name.size, "the name {name} is already used")
  }

  name
}

// Reads the words in quotes, if there are any.
fn read_meaning(edit input: Scanner) -> Text {
  if not input.eat_token(`"`) { return "" }
  meaning = input.eat_until('"')
  input.expect_token(`"`)
  meaning
}

fn Parser.read_range(self, edit input: Scanner) -> Range {
  _ = input.skip_to_token()
  start = input.offset()
  low = @read_formula(edit input)
  if not input.eat_token("..") { return :exactly(low) }
  high = @read_formula(edit input)
  if low.term is :constant(a) and high.term is :constant(b) and a.compare(b) > 0 {
    fail input.error_at(start, "this range is empty")
  }

  :between(low, high)
}

fn read_name(edit input: Scanner) -> Text {
  name = input.eat_word(name_letters)
  start = input.offset() - name.size
  if name.is_empty() or name[0].is_digit() { fail input.error_at(start, "expected a name") }
  if keywords.has(name) { fail input.error_at(start, "{name} can't be a name") }
  name
}

// Reads letters and ranges of them, as in [a-z?]. A backslash makes the next one a plain letter.
fn read_alphabet(edit input: Scanner) -> Alphabet {
  input.expect_token("[")
  start = input.offset() - 1
  var letters = Set<u8>()
  loop {
    first = read_letter(edit input)
    is_range = not input.rest.starts_with("-]") and input.eat("-")
    last = if is_range { read_letter(edit input) } else { first }
    if last < first { fail input.error_at(start, "a range of letters is backward") }
    for letter in first..=last { _ = letters.add(letter) }
    if input.eat("]") { return Alphabet { text: input.text_since(start), letters } }
  }
}

fn read_letter(edit input: Scanner) -> u8 {
  is_escaped = input.eat(`\`)
  letter = input.peek_byte() else fail input.error("expected ]")
  if letter is not '!'..='~' or (letter == ']' and not is_escaped) {
    fail input.error("expected a visible ASCII character")
  }

  _ = input.next()
  letter
}

fn Parser.read_formula(self, edit input: Scanner) -> Formula {
  formula.parse(edit input, (name, is_sum) => {
    if is_sum { :refused("only a promise can use sum") } else { @current_number(name) }
  })
}

// Returns whether a kind is being read, and only earlier kinds of its choose have this name so far.
fn Parser.is_of_other_kinds(self, column: Size) -> Bool {
  @block().part is :kind(_) and column >= @block().first_field and not @in_scope.has(column)
}

// The fields of a column are all of one sort, so its first can answer for the others.
fn Parser.find_column(self, name: Str, needs_numbers: Bool) -> Lookup {
  if @choice_names.has(name) { return :refused("{name} is a tag, not a value") }
  column = @fields.find_where(field => field.name == name)
    else return :refused("{name} isn't the name of an earlier value")

  if @is_of_other_kinds(column) { return :refused("{name} belongs to another kind") }
  is_word = @fields[column].alphabet is not none
  if needs_numbers and is_word {
    :refused("{name} is a word, not a number")
  } else {
    :column(column)
  }
}

fn Parser.current_number(self, name: Str) -> Lookup {
  found = @find_column(name, needs_numbers: true)
  if found is :column(column) and (@fields[column].count is not none or not @in_scope.has(column)) {
    return :refused("{name} has many values here")
  }

  found
}

// Finds a column whose values a promise can cover, which is one from the promise's own block.
fn Parser.covered_column(self, name: Str, needs_numbers: Bool) -> Lookup {
  found = @find_column(name, needs_numbers)
  if found is :column(column) and column < @block().first_field {
    return :refused("{name} is outside this {@block().part.noun()}")
  }

  found
}

fn Parser.read_promise(edit self, edit input: Scanner) -> Promise {
  _ = input.skip_to_token()
  start = input.offset()
  kind = @read_promise_kind(edit input)
  promise = Promise { number: @promise_count, text: formula.text_since(input, start), kind }
  @promise_count += 1
  promise
}

fn Parser.read_promise_kind(self, edit input: Scanner) -> PromiseKind {
  if input.eat_keyword("distinct", name_letters) {
    var columns: List<Size> = [@read_column(edit input, needs_numbers: false)]
    while input.skip_to_token() is not none {
      columns.push(@read_column(edit input, needs_numbers: false))
    }

    if columns.size > 1 { @expect_one_line(input, columns) }
    return :distinct(columns)
  }

  is_strict = input.eat_keyword("increasing", name_letters)
  if is_strict or input.eat_keyword("sorted", name_letters) {
    return :ordered(@read_column(edit input, needs_numbers: true), is_strict)
  }

  for shape in ["tree", "connected", "simple", "acyclic"] {
    if input.eat_keyword(shape, name_letters) { return @read_graph(edit input, shape) }
  }

  left = @read_side(edit input)
  for relation in Relation.all {
    if input.eat_token(relation.symbol) {
      return :comparison(Comparison { left, relation, right: @read_side(edit input) })
    }
  }

  fail input.error("expected <, <=, =, !=, >= or >")
}

// Reads `u v`, and for a shape that has to know all the vertices, `on 1..n`.
fn Parser.read_graph(self, edit input: Scanner, shape: Str) -> PromiseKind {
  from = @read_column(edit input, needs_numbers: true)
  to = @read_column(edit input, needs_numbers: true)
  @expect_one_line(input, [from, to])
  if shape == "simple" { return :graph(from, to, :simple) }
  if shape == "acyclic" { return :graph(from, to, :acyclic) }

  if input.eat_keyword("on", name_letters) and @read_range(edit input) is :between(low, high) {
    vertices = Vertices { low, high }
    return :graph(from, to, if shape == "tree" { :tree(vertices) } else { :connected(vertices) })
  }

  fail input.error("expected the vertices, as in: on 1..n")
}

fn Parser.read_side(self, edit input: Scanner) -> Formula {
  formula.parse(edit input, (name, is_sum) => {
    if is_sum { @covered_column(name, needs_numbers: true) } else { @current_number(name) }
  })
}

fn Parser.read_column(self, edit input: Scanner, needs_numbers: Bool) -> Size {
  name = read_name(edit input)
  match @covered_column(name, needs_numbers) {
    :column(column) => column
    :refused(reason) => fail input.error_at(input.offset() - name.size, reason)
  }
}

fn Parser.expect_one_line(self, input: Scanner, columns: [Size]) {
  share_line = @value_lines.any(line => columns.all(column => line.has(column)))
  if not share_line or columns.any(column => @fields[column].count is not none) {
    fail input.error("these have to be single values on one line")
  }
}
