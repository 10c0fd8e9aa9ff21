// A slow validator for any made-up description, and the tests that compare the checker with it.
// It reads a byte at a time, and shares no code with the program.
import random
import ./checker
import ./description
import ./limits
import ./samples { Field, Formula, Item, Kind, Promise, Value }

// A promise at one place in a test. It covers the values from `first`, where its pass began, or
// its line if it's in a kind.
pub data Pledge { promise: Promise, values: List<Value>, first: Size }

pub type Counted = passes | values | letters

// `parts` says where each pass, value or letter is. `count` is the value that should follow them.
pub data Group { counted: Counted, parts: List<(Size, Size)>, count: Value? }

pub data Tag { line: Size, start: Size, end: Size, choice: Text, kind: Kind, allowed: List<Text> }

pub data Model {
  text: Text,
  at: Size = 0,
  line: Size = 0,
  tags: List<Tag> = [],
  values: List<Value> = [],
  pledges: List<Pledge> = [],
  groups: List<Group> = [],
  has_bad_value: Bool = false,
  // These are worded as the editor lists them.
  reached: Set<Text> = Set(),
}

// The spacing, the lines or the counts are wrong, so the values can't be told apart.
type Unreadable {}

pub fn read(items: [Item], text: Str) -> Model? {
  var model = Model { text }
  model.read_items(items) catch _ { return none }
  if model.at < text.size or text.has('\t') or text.has('\r') { none } else { model }
}

pub fn Model.is_valid(self) -> Bool {
  not @has_bad_value and @pledges.all(pledge => pledge.is_kept())
}

fn Model.read_items(edit self, items: [Item]) {
  first = @values.size
  for item in items {
    match item {
      :line(fields) => @read_line(fields)
      :choice(name, kinds) => @read_choice(name, kinds)
      :repeat(count, body) => {
        parts = List.filled_by(@count(count), _ => {
          start = @at
          @read_items(body)
          (start, @at)
        })

        @note_group(:passes, parts, count)
      }
      :promise(promise) => @note_promise(promise, first)
    }
  }
}

fn Model.read_choice(edit self, choice: Str, kinds: [Kind]) {
  (start, first) = (@at, @values.size)
  kind = kinds.first_where(one => [" ", "\n"].any(gap => @text[start..].starts_with(one.tag + gap)))
    else fail Unreadable {}

  @at += kind.tag.size
  @tags.push(Tag { line: @line, start, end: @at, choice, kind, allowed: kinds.map(one => one.tag) })
  suffix = " ({choice} {kind.tag})"
  _ = @reached.add("{choice} = {kind.tag}")
  @read_line(kind.fields, suffix)
  for promise in kind.promises { @note_promise(promise, first, suffix) }
}

// Here and below, `suffix` ends the limits of a kind, and is empty outside one.
fn Model.note_promise(edit self, promise: Promise, first: Size, suffix: Str = "") {
  @pledges.push(Pledge { promise, values: @values, first })
  :comparison(left, symbol, right) = promise else return
  (limit, difference) = tightest(left, symbol, right) else return
  a = left.answer(@values, first) else return
  if right.answer(@values, first) == a + difference { _ = @reached.add(limit + suffix) }
}

fn Model.count(self, formula: Formula) -> Int {
  count = formula.answer(@values) else fail Unreadable {}
  if count < 0 or count > @text.size { fail Unreadable {} }
  Int(count)
}

fn Model.note_group(edit self, counted: Counted, take parts: List<(Size, Size)>, formula: Formula) {
  follows = match formula {
    :value(_) | :pair(_, "+", _) => true
    :pair(left, "-", _) => not left.values_used(@values, 0).is_empty()
    else => false
  }

  count: Value? = if follows { formula.values_used(@values, 0)[0] } else { none }
  @groups.push(Group { counted, parts, count })
}

fn Model.skip(edit self, byte: u8) {
  if @text.get(@at) != byte { fail Unreadable {} }
  @at += 1
}

fn Model.read_line(edit self, fields: [Field], suffix: Str = "") {
  (first, has_tag) = (@values.size, not suffix.is_empty())
  may_be_empty =
    not has_tag and fields is [only] and only.letters is not none and only.count is none
  for field in fields {
    var parts = List<(Size, Size)>()
    for _ in 0..@count(field.count else :number(1)) {
      if has_tag or @values.size > first { @skip(' ') }
      start = @at
      while @text.get(@at) is some(byte) and byte != ' ' and byte != '\n' { @at += 1 }
      if @at == start and not may_be_empty { fail Unreadable {} }
      @note_value(field, start, suffix)
      parts.push((start, @at))
    }

    if field.count is some(count) {
      @note_group(:values, parts, count)
    } else if field.letters is not none and field.high is none {
      (start, end) = parts[0]
      if @count(field.low) != end - start { fail Unreadable {} }
      @note_group(
        :letters,
        List.filled_by(end - start, at => (Size(start + at), Size(start + at + 1))),
        field.low,
      )
    }
  }

  @skip('\n')
  @line += 1
}

fn spelled_number(text: Str) -> i128? {
  var number: i128 = 0
  for byte in text.trim_prefix("-").bytes {
    if not byte.is_digit() or text.size > 30 { return none }
    number = number * 10 + i128(byte - '0')
  }

  if text.starts_with("-") { number = -number }
  if "{number}" == text { number } else { none }
}

fn Model.note_value(edit self, field: Field, start: Size, suffix: Str) {
  text = copy @text[start..@at]
  number = if field.letters is none { spelled_number(text) } else { none }
  size: i128? = if field.letters is none { number } else { i128(text.size) }
  is_in_range = size is some(n)
    and field.low.answer(@values) is some(low)
    and (field.high else field.low).answer(@values) is some(high)
    and low <= n <= high
  has_bad_letter =
    field.letters is some(letters) and text.bytes.any(byte => not letters.bytes.has(byte))
  if has_bad_letter or not is_in_range { @has_bad_value = true }
  for (limit, bound) in limits_of(field) {
    if bound.answer(@values) == size { _ = @reached.add(limit + suffix) }
  }

  @values.push(Value { name: field.name, line: @line, start, end: @at, text, number })
}

fn parts(bound: Formula, joined_by: Str) -> List<Formula> {
  if bound is :pair(left, name, right) and name == joined_by {
    return parts(left, joined_by) + parts(right, joined_by)
  }

  [bound]
}

fn limits_of(field: Field) -> List<(Text, Formula)> {
  name = if field.letters is none { field.name } else { "|{field.name}|" }
  bounds = parts(field.low, "max") + parts(field.high else return [], "min")
  bounds.map(bound => ("{name} = {bound.text()}", bound))
}

// Returns the limit that a comparison states, and what `right - left` is there.
fn tightest(left: Formula, symbol: Str, right: Formula) -> (Text, i128)? {
  match symbol {
    "<=" | ">=" => ("{left.text()} = {right.text()}", 0)
    "<" => ("{left.text()} + 1 = {right.text()}", 1)
    ">" => ("{left.text()} = {right.text()} + 1", -1)
    else => none
  }
}

fn stated_limits(items: [Item]) -> List<Text> {
  items.flat_map(item => match item {
    :line(fields) => fields.flat_map(field => limits_of(field).map(limit => limit.0))
    :choice(name, kinds) => kinds.flat_map(kind => {
      inside = [Item.line(kind.fields)] + kind.promises.map(promise => Item.promise(promise))
      ["{name} = {kind.tag}"] + stated_limits(inside).map(limit => "{limit} ({name} {kind.tag})")
    })
    :repeat(_, body) => stated_limits(body)
    :promise(:comparison(left, symbol, right)) if tightest(left, symbol, right) is some(limit) => [
      limit.0,
    ]
    :promise(_) => []
  })
}

pub fn holds(a: i128, symbol: Str, b: i128) -> Bool {
  match symbol {
    "<" => a < b
    "<=" => a <= b
    "=" => a == b
    "!=" => a != b
    ">=" => a >= b
    else => a > b
  }
}

pub fn Pledge.column(self, name: Str) -> List<Value> {
  @values[@first..].filter(value => value.name == name)
}

// Returns these values from each line that has them.
pub fn Pledge.rows(self, names: [Text]) -> List<List<Value>> {
  columns = names.map(name => @column(name))
  if columns is [only] { return only.map(value => List.filled(1, value)) }
  columns[0]
    .map(first => columns.flat_map(column => column.filter(value => value.line == first.line)))
    .filter(row => row.size == names.size)
}

pub type Edge = (i128, i128)

pub fn edges_in(rows: [List<Value>]) -> List<Edge> {
  rows.filter_map(row => (try row[0].number, try row[1].number))
}

pub fn has_path(edges: [Edge], start: i128, goal: i128, is_directed: Bool = false) -> Bool {
  var reached: List<i128> = [start]
  for _ in edges {
    for (from, to) in edges {
      if reached.has(from) { _ = reached.push_unique(to) }
      if reached.has(to) and not is_directed { _ = reached.push_unique(from) }
    }
  }

  reached.has(goal)
}

// This is for a test whose values are all good.
pub fn Pledge.is_kept(self) -> Bool {
  match @promise {
    :distinct(names) => {
      rows = @rows(names).map(row => row.map(value => value.text))
      rows.all(row => rows.count(other => other == row) == 1)
    }
    :ordered(name, is_strict) => {
      numbers = @column(name).filter_map(value => value.number)
      numbers.is_sorted() and (not is_strict or Set.of(numbers).size == numbers.size)
    }
    :comparison(left, symbol, right) => left.answer(@values, @first) is some(a)
      and right.answer(@values, @first) is some(b)
      and holds(a, symbol, b)
    :graph(shape, from, to, last) => has_shape(
      edges_in(@rows([from, to])),
      shape,
      last.answer(@values) else panic("the values are good"),
    )
  }
}

fn has_shape(edges: [Edge], shape: samples.Shape, last: i128) -> Bool {
  is_connected = edges.all(((a, b)) => 1 <= a <= last and 1 <= b <= last)
    and every vertex in 1..=Int(last) { has_path(edges, 1, vertex) }
  match shape {
    :tree => is_connected and edges.size == max(last - 1, 0)
    :connected => is_connected
    :simple => edges.all(
      ((a, b)) => a != b and edges.count(other => other == (a, b) or other == (b, a)) == 1
    )
    :acyclic => not edges.any(((a, b)) => has_path(edges, b, a, is_directed: true))
  }
}

// Returns some tests for a description, each as it was written and after one slip and another.
pub fn trial_texts(items: [Item], seed: u64) -> List<Text> {
  var rng = random.new(seed), texts = List<Text>()
  for _ in 0..8 {
    text = samples.new_test(items, edit rng)
    texts.push(text)
    for _ in 0..2 {
      slipped = samples.with_slip(text, edit rng)
      texts.extend([slipped, samples.with_slip(slipped, edit rng)])
    }
  }

  texts
}

test "the checker and the model agree on verdicts, and on the limits that are reached" (seed: u64) {
  items = samples.new_description(seed)
  format = description.parse(samples.described(items))
  stated = limits.stated(format)
  expect stated.map(limit => limit.text).sorted() == stated_limits(items).sorted()
  for text in trial_texts(items, seed) {
    reading = checker.check(format, text)
    model = read(items, text)
    is_valid = model?.is_valid() else false
    expect reading.is_valid() == is_valid
    credited = stated.filter(one => limits.first_to_reach(one.limit, [reading.verdict()]) == 0)
    expect Set.of(credited.map(limit => limit.text))
      == if is_valid and model is some(found) { found.reached } else { Set() }
  }
}

fn kind_of(promise: Promise) -> Text {
  if promise is :comparison(_, symbol, _) { symbol } else { promise.text().cut(' ').0 }
}

// Otherwise the two could agree just by refusing everything.
test "among the samples, each kind of promise is kept by a valid test, and alone spoils another" {
  var kept = Set<Text>(), broken = Set<Text>()
  for seed in 0..200 {
    items = samples.new_description(u64(seed))
    for model in trial_texts(items, u64(seed)).filter_map(text => read(items, text)) {
      if model.has_bad_value { continue }
      match model.pledges.filter(pledge => not pledge.is_kept()) {
        [] => kept.extend(model.pledges.map(pledge => kind_of(pledge.promise)))
        [only] => _ = broken.add(kind_of(only.promise))
        else => {}
      }
    }
  }

  expect kept.size == 13 and broken == kept
}

test "among the samples, promises are kept and broken by lines of different kinds" {
  var outcomes = Set<Bool>()
  for seed in 0..200 {
    items = samples.new_description(u64(seed))
    for model in trial_texts(items, u64(seed)).filter_map(text => read(items, text)) {
      if model.has_bad_value { continue }
      for pledge in model.pledges {
        :distinct(names) = pledge.promise else continue
        tags = model.tags.filter(tag => pledge.rows(names).any(row => row[0].line == tag.line))
        if tags.any(tag => tag.kind != tags[0].kind) { _ = outcomes.add(pledge.is_kept()) }
      }
    }
  }

  expect outcomes.size == 2
}
