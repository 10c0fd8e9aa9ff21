// Walks a test and its format side by side.
import ./format { Alphabet, Field, Format, Promise, Range, Repeat, Step }
import ./formula { Formula, NoAnswer }
import ./limits { End }
import ./number { Number }
import ./promises
import ./reading { Content, Line, Pass, Problem, Reading, Span, Value, excerpt }
import ./spacing

type Walk {
  text: [u8],
  reading: Reading,
  next_line: Size = 0,
  pass: Size = 0,
  // The text has run out, or a count can't be read. That has been reported, and what follows from
  // it needn't be.
  has_stopped: Bool = false,
}

// A range, worked out for one place in the test. A bound is none if it has no answer.
data Bounds { low: Number?, high: Number? }

pub fn check(format: Format, text: [u8]) -> Reading {
  claim if result.is_valid() { spacing.is_clean(text) }

  var reading = walk(format, text)
  for (at, flaw) in spacing.flaws(text) {
    start = if flaw is :unended_line { at + 1 } else { at }
    reading.problems.push(Problem { span: Span { start, end: at + 1 }, message: flaw.message })
  }

  reading.problems.sort_by(problem => problem.span.start)
  reading
}

fn walk(format: Format, text: [u8]) -> Reading {
  reading = Reading {
    lines: split_lines(text),
    passes: [Pass { parent: 0, label: "", number: 1, first_line: 0 }],
    columns: List.filled(format.fields.size, List<Value>()),
  }

  var state = Walk { text, reading }
  state.read_steps(format, format.steps)
  state.report_extra_lines()
  take state.reading
}

fn split_lines(text: [u8]) -> List<Line> {
  var lines = List<Line>(), start = 0
  while start < text.size {
    end = start + text[start..].find_or_end('\n')
    lines.push(Line { span: Span { start, end } })
    start = end + 1
  }

  lines
}

// Any gap separates values here, so that a stray space doesn't hide what they mean.
fn split_words(text: [u8], line: Span) -> List<Span> {
  var words = List<Span>(), at = line.start
  while at < line.end {
    start = at
    while at < line.end and not spacing.is_gap(text[at]) { at += 1 }
    if at > start { words.push(Span { start, end: at }) } else { at += 1 }
  }

  words
}

fn Walk.report(edit self, span: Span, take message: Text, take related: List<Span> = []) {
  @reading.problems.push(Problem { span, message, related })
}

// Returns the place where the next line begins, or would.
fn Walk.here(self) -> Span {
  start = @reading.lines.get(@next_line)?.span.start else @text.size
  Span { start, end: start }
}

fn Walk.evaluate(edit self, formula: Formula, place: Span) -> Number? {
  @reading.evaluate(formula, @pass) catch e {
    if e is not :unread_value {
      @report(place, "{formula.text} {e.reason}", @reading.sources(formula, @pass))
    }

    return none
  }
}

fn Walk.read_steps(edit self, format: Format, steps: [Step]) {
  for step in steps {
    match step {
      :line(rule) => @read_line(format, rule)
      :repeat(repeat) => @read_repeat(format, repeat)
      :promise(promise) => @check_promise(promise)
    }
  }
}

fn Walk.check_promise(edit self, promise: Promise) {
  @reading.problems.append(promises.breaches(promise, @reading, @text, @pass))
  if promises.is_tight(promise, @reading, @pass) {
    _ = @reading.reached.add(:promise(promise.number))
  }
}

fn Walk.read_repeat(edit self, format: Format, repeat: Repeat) {
  declared = @evaluate(repeat.count, @here())
  parent = @pass
  var found = 0
  while @has_another_pass(declared, found) {
    found += 1
    @pass = @reading.passes.size
    @reading.passes.push(Pass {
      parent,
      label: repeat.label,
      number: found,
      first_line: @next_line,
    })

    @read_steps(format, repeat.body)
  }

  @pass = parent
  wanted = declared else {
    @has_stopped = true
    return
  }

  if wanted != :small(found) and not @has_stopped {
    message = "{repeat.label} should appear {repeat.count.with_answer(wanted)} times, not {found}"
    @report(@here(), message, @reading.sources(repeat.count, @pass))
    @has_stopped = @next_line == @reading.lines.size
  }
}

fn Walk.has_another_pass(self, declared: Number?, found: Size) -> Bool {
  if @has_stopped or @next_line == @reading.lines.size { return false }
  declared is some(wanted) and wanted.compare(:small(found)) > 0
}

fn Walk.report_extra_lines(edit self) {
  if @has_stopped or @next_line == @reading.lines.size { return }
  extra = (@reading.lines.size - @next_line).with_noun("line", "lines")
  span = Span { start: @here().start, end: @text.size }
  @report(span, "the test should end here, but has {extra} more")
}

fn Walk.read_line(edit self, format: Format, rule: Size) {
  if @has_stopped or @next_line == @reading.lines.size { return @miss_line(format, rule) }

  line = @reading.lines[@next_line].span
  @reading.lines[@next_line] = Line { span: line, rule, pass: @pass }
  words = split_words(@text, line)
  line_end = Span { start: line.end, end: line.end }
  fields = format.rules[rule].fields
  var used = 0
  for position, index in fields {
    field = format.fields[index]
    if field.count is some(count) {
      @read_list(field, index, count, words[used..], line_end)
      used = words.size
    } else if words.get(used) is some(word) {
      @read_value(field, index, word, @bounds(field.range, word))
      used += 1
    } else if field.alphabet is not none and fields.size == 1 {
      // An empty line is an empty word.
      @read_value(field, index, line_end, @bounds(field.range, line_end))
    } else {
      if used == position { @report(line_end, "{field.name} is missing") }
      @miss_value(index, line_end)
    }
  }

  if used < words.size {
    span = Span { start: words[used].start, end: words[words.size - 1].end }
    @report(span, "this line should have only {format.rule_text(rule)}")
  }

  @next_line += 1
}

fn Walk.miss_line(edit self, format: Format, rule: Size) {
  if not @has_stopped {
    @report(@here(), "the line with {format.rule_text(rule)} is missing")
  }

  @has_stopped = true
  for index in format.rules[rule].fields { @miss_value(index, @here()) }
}

// This keeps a formula from using the value that the field had in an earlier pass.
fn Walk.miss_value(edit self, index: Size, place: Span) {
  @reading.columns[index].push(Value { span: place, pass: @pass, content: :unread })
}

fn Walk.read_list(
  edit self,
  field: Field,
  index: Size,
  count: Formula,
  words: [Span],
  line_end: Span,
) {
  if @evaluate(count, line_end) is some(wanted) and wanted != :small(words.size) {
    start = if wanted is :small(n) and words.get(n) is some(extra) {
      extra.start
    } else {
      line_end.start
    }

    message = "{field.name} should have {count.with_answer(wanted)} values, not {words.size}"
    @report(Span { start, end: line_end.end }, message, @reading.sources(count, @pass))
  }

  bounds = @bounds(field.range, words.first() else return)
  for word in words { @read_value(field, index, word, bounds) }
}

fn Walk.bounds(edit self, range: Range, place: Span) -> Bounds {
  match range {
    :exactly(formula) => {
      only = @evaluate(formula, place)
      Bounds { low: only, high: only }
    }
    :between(low, high) => Bounds { low: @evaluate(low, place), high: @evaluate(high, place) }
  }
}

fn Walk.read_value(edit self, field: Field, index: Size, span: Span, bounds: Bounds) {
  content = if field.alphabet is some(alphabet) {
    @read_word(field, alphabet, span, bounds)
  } else {
    @read_number(field, span, bounds)
  }

  value = Value { span, pass: @pass, content }
  if field.range is :between(low, high) {
    size: Number? = if content is :word {
      Number.small(span.end - span.start)
    } else {
      value.number()
    }

    if size is some(n) and size == bounds.low { @note_reached(index, :low, low, n) }
    if size is some(n) and size == bounds.high { @note_reached(index, :high, high, n) }
  }

  @reading.columns[index].push(value)
}

fn Walk.note_reached(edit self, field: Size, end: End, bound: Formula, n: Number) {
  for part, formula in limits.parts(bound, end) {
    if @evaluate(formula, @here()) == n { _ = @reading.reached.add(:bound(field, end, part)) }
  }
}

fn Walk.read_number(edit self, field: Field, span: Span, bounds: Bounds) -> Content {
  match take number.fit(@text[span.start..span.end], bounds.low, bounds.high) {
    :inside(n) => :number(n)
    :below(n) | :above(n) => {
      wanted = bounds.text(field.range, n)
      @report(span, "{field.name} should be {wanted}, not {excerpt(@text, span)}")
      :number(n)
    }
    :not_a_number => {
      @report(span, "{field.name} should be a plain whole number, not {excerpt(@text, span)}")
      :unread
    }
  }
}

fn Walk.read_word(
  edit self,
  field: Field,
  alphabet: Alphabet,
  span: Span,
  bounds: Bounds,
) -> Content {
  word = @text[span.start..span.end]
  length = Number.small(word.size)
  if bounds.starts_above(length) or (bounds.high is some(high) and length.compare(high) > 0) {
    wanted = bounds.text(field.range, length)
    @report(span, "{field.name} should have {wanted} letters, not {word.size}")
  }

  for at, letter in word {
    if not alphabet.letters.has(letter) {
      start = span.start + at
      @report(Span { start, end: start + 1 }, "{field.name} can only have {alphabet.text}")
    }
  }

  :word
}

fn Bounds.starts_above(self, n: Number) -> Bool { @low is some(low) and n.compare(low) < 0 }

// Returns the bound that a number is outside of, as in "at most n = 5".
fn Bounds.text(self, range: Range, outside: Number) -> Text {
  is_too_small = @starts_above(outside)
  bound = (if is_too_small { @low } else { @high }) else panic("the number passed a known bound")
  match range {
    :exactly(formula) => formula.with_answer(bound)
    :between(low, _) if is_too_small => "at least {low.with_answer(bound)}"
    :between(_, high) => "at most {high.with_answer(bound)}"
  }
}
