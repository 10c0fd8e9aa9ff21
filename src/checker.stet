// Walks a test and its format side by side.
part proofs/checker

import ./format { Alphabet, Choice, Field, Format, Promise, Range, Repeat, Step }
import ./formula { Formula, Latest, NoAnswer }
import ./judge { Progress }
import ./limits { End }
import ./number { Number }
import ./promises
import ./reading {
  Content, Counted, Group, Line, Pass, Problem, Reading, Role, Span, Tag, Value, excerpt,
}
import ./spacing
import ./splitting { split_lines, split_words }

type Walk {
  text: [u8],
  roles: [Role],
  reading: Reading,
  next_line: Size = 0,
  pass: Size = 0,
  depth: Size = 0,
  // The text has run out, or a count can't be read. That has been reported, and what follows from
  // it needn't be.
  has_stopped: Bool = false,
}
  claim splitting.are_lines_of(@text, @reading.lines), @next_line <= @reading.lines.size
  claim @reading.breaches + Int(@has_stopped) <= @reading.problems.size
  // So a promise is skipped only in a test that has some other problem.
  claim @has_stopped or not @reading.is_cut_short
  // So a power is skipped only in such a test too.
  claim if @fits() {
    every column in @reading.columns { column.last()?.is_in_range else true }
  }
  claim every method {
    @text == old @text and @roles.size == old @roles.size and ((old self).fits() or not @fits())
  }

// A range, worked out for one place in the test. A bound is none if it has no answer.
data Bounds { low: Number?, high: Number? }

// With no roles, this reads the test as a judge would, by its counts alone.
pub fn check(format: Format, text: [u8], roles: [Role] = []) -> Reading {
  claim if result.is_valid() { spacing.is_clean(text) }

  // A test is valid just if its spacing, lines, tags, counts and ranges fit, and no promise is
  // broken.
  // - Whether a promise is broken is left to promises.stet.
  claim if roles.is_empty() { result.has_only_breaches() == judge.fits(format, text) }
  claim result.is_valid() == (result.has_only_breaches() and result.breaches == 0)

  var reading = walk(format, text, roles)
  for (at, flaw) in spacing.flaws(text) {
    start = if flaw is :unended_line { at + 1 } else { at }
    reading.problems.push(Problem { span: Span { start, end: at + 1 }, message: flaw.message })
  }

  reading.problems.sort_by(problem => problem.span.start)
  reading
}

fn walk(format: Format, text: [u8], roles: [Role]) -> Reading {
  claim result.breaches <= result.problems.size
  claim if roles.is_empty() {
    result.has_only_breaches() == judge.lines_fit(format, spacing.words_by_line(text))
  }

  lines = split_lines(text)
  whole = Pass { parent: 0, label: "", number: 1, first_line: 0, end_line: lines.size }
  columns = List.filled(format.fields.size, List<Value>())
  var state = Walk { text, roles, reading: Reading { lines, passes: [whole], columns } }
  prove state.latest() == Latest { by_column: format.fields.map(_ => none) }
  state.skip_strays()
  state.read_steps(format, format.steps)
  state.report_extra_lines()
  take state.reading
}

fn plural(count: Number) -> Str {
  if count == :small(1) { "" } else { "s" }
}

fn Walk.report(edit self, span: Span, take message: Text, take related: List<Span> = []) {
  @reading.problems.push(Problem { span, message, related })
}

// Returns the place where the next line begins, or would.
fn Walk.here(self) -> Span {
  start = @reading.lines.get(@next_line)?.span.start else @text.size
  Span { start, end: start }
}

// A count or a bound can't use `sum`, so it needs only the latest values.
fn Walk.answer(self, formula: Formula) -> Number {
  claim if @fits() and succeeds { formula.exact(@latest()) == result.value() }
  claim if @fits() and fails { formula.exact(@latest()) is none }

  formula.evaluate(variable => @reading.latest_number(variable))
}

fn Walk.evaluate(edit self, formula: Formula, place: Span) -> Number? {
  claim if (old self).fits() { result?.value() == formula.exact(@latest()) }
  claim @fits() == ((old self).fits() and result is not none)

  @answer(formula) catch e {
    // An unread value has a problem of its own. If it ever hadn't, the test still mustn't pass.
    if e is not :unread_value or @reading.has_only_breaches() {
      @report(place, "{formula.text} {e.reason}", @reading.sources(formula, @pass))
    }

    return none
  }
}

fn Walk.read_steps(edit self, format: Format, steps: [Step]) {
  spec start = (old self).progress()
  claim if @roles.is_empty() { @progress() == judge.after_steps(format, steps, start) }

  for done, step in steps {
    invariant if @roles.is_empty() {
      @progress() == judge.after_steps(format, steps[..done], start)
    }

    match step {
      :line(rule) => @read_line(format, rule)
      :repeat(repeat) => @read_repeat(format, repeat)
      :promise(promise) => @check_promise(promise, @reading.passes[@pass].first_line)
    }
  }
}

// The promise covers the lines from `first_line` on.
fn Walk.check_promise(edit self, promise: Promise, first_line: Size) {
  claim @progress() == (old self).progress()

  // The lines that weren't read may be the ones that keep it.
  if @reading.is_cut_short { return }

  scope = promises.Scope { pass: @pass, start: @reading.start_of(first_line) }
  breaches = promises.breaches(promise, @reading, @text, scope)
  @reading.breaches += breaches.size
  @reading.problems.append(breaches)
  if promises.is_tight(promise, @reading, @pass) {
    _ = @reading.reached.add(:promise(promise.number))
  }
}

// Returns none if there's no more to read.
fn Walk.next_role(self) -> Role? {
  if @has_stopped or @next_line == @reading.lines.size { return none }
  @roles.get(@next_line) else :open
}

fn Walk.read_repeat(edit self, format: Format, repeat: Repeat) {
  spec start = (old self).progress()
  claim if @roles.is_empty() and start is some(before) {
    @progress()
      == if repeat.count.exact(before.latest) is some(count) {
        judge.after_passes(format, repeat.body, count, before)
      } else {
        none
      }
  }

  declared = @evaluate(repeat.count, @here())
  (parent, first_line) = (@pass, @next_line)
  var found = 0
  @depth += 1
  while @has_another_pass(repeat, declared, found) {
    invariant declared is not none or not @fits()
    invariant if @roles.is_empty() and declared is some(count) {
      found <= count.value() or found == 0
    }

    invariant if @roles.is_empty() and start is some(before) and declared is not none {
      @progress() == judge.after_passes(format, repeat.body, found, before)
    }

    found += 1
    pass = @reading.passes.size
    @pass = pass
    @reading.passes.push(Pass {
      parent,
      label: repeat.label,
      number: found,
      first_line: @next_line,
      end_line: @next_line,
    })

    @read_steps(format, repeat.body)
    @reading.passes[pass].end_line = @next_line
  }

  proof if start is some(before) and declared is some(count) {
    judge.stuck_passes_fail(format, repeat.body, found, count.value(), before)
  }

  @depth -= 1
  @pass = parent
  if @has_stopped and found == 0 { return }
  @note_group(:passes(repeat.first_rule, @depth), first_line, found, repeat.count, declared)
  wanted = declared else {
    if @next_role() is not some(:line(_) | :added(_)) {
      @has_stopped = true
      @reading.is_cut_short = @next_line < @reading.lines.size
    }

    return
  }

  if wanted != :small(found) and not @has_stopped {
    message = "{repeat.label} should appear {repeat.count.with_answer(wanted)} time{plural(wanted)}, not {found}"
    @report(@here(), message, @reading.sources(repeat.count, @pass))
    if wanted.compare(:small(found)) > 0 { @note_gap(repeat.first_rule) }
  }
}

fn Walk.has_another_pass(self, repeat: Repeat, declared: Number?, found: Size) -> Bool {
  role = @next_role() else return false
  match role {
    :line(rule) => repeat.first_rule <= rule < repeat.end_rule
    :added(first_rule) if first_rule == repeat.first_rule => true
    else => declared is some(wanted) and wanted.compare(:small(found)) > 0
  }
}

fn Walk.note_group(
  edit self,
  counted: Counted,
  first_line: Size,
  found: Size,
  count: Formula,
  declared: Number?,
) {
  source = if count.offset_column() is some(column) {
    @reading.columns[column].last()?.span
  } else {
    none
  }

  @reading.groups.push(Group { counted, first_line, end_line: @next_line, found, declared, source })
}

fn Walk.note_gap(edit self, rule: Size) {
  proved require not @fits()

  @reading.gaps.push(@next_line)
  if @next_line == @reading.lines.size {
    @has_stopped = true
    @reading.awaited_rule = rule
  }
}

fn Walk.report_misfit(edit self, span: Span, take message: Text, take related: List<Span> = []) {
  @reading.misfits += 1
  @report(span, message, related)
}

fn Walk.skip_strays(edit self) {
  claim if @roles.is_empty() { identical(self, old self) }

  while @next_role() is some(:stray) {
    @reading.lines[@next_line].role = :stray
    @report_misfit(@reading.lines[@next_line].span, "no line belongs here")
    @next_line += 1
  }
}

fn Walk.report_extra_lines(edit self) {
  extra = @reading.lines.size - @next_line
  @reading.misfits += extra
  if @has_stopped or extra == 0 { return }
  span = Span { start: @here().start, end: @text.size }
  @report(span, "the test should end here, but has {extra.with_noun("line", "lines")} more")
}

fn Walk.read_line(edit self, format: Format, rule: Size) {
  claim if @roles.is_empty() and (old self).progress() is some(before) {
    @progress() == judge.after_line(format, rule, before)
  }

  role = @next_role() else return @miss_line(format, rule)
  if role is :line(other) and other != rule { return @miss_line(format, rule) }

  line = @reading.lines[@next_line].span
  @reading.lines[@next_line] = Line { span: line, role: :line(rule), pass: @pass }
  var words = split_words(@text, line)
  line_end = Span { start: line.end, end: line.end }
  match format.rules[rule] {
    :plain(fields) => {
      // An empty line is an empty word.
      if words.is_empty() and format.is_one_word(fields) { words.push(line_end) }
      @read_fields(format, rule, none, fields, words, line_end)
    }
    :choice(choice) => @read_choice(format, rule, choice, words, line_end)
  }

  @next_line += 1
  @skip_strays()
}

fn Walk.read_choice(
  edit self,
  format: Format,
  rule: Size,
  choice: Choice,
  words: [Span],
  line_end: Span,
) {
  spec written = words.map(word => word.of(old @text))
  claim if (old self).fits() {
    @outcome() == judge.after_choice(format, choice, written, (old self).latest())
  }

  tag = words.first() else return @miss_tag(choice, line_end)
  at = choice.kinds.find_where(kind => kind.tag.bytes == @text[tag.start..tag.end])
    else return @miss_tag(choice, tag)

  @reading.tags.push(Tag { line: @next_line, span: tag, kind: at })
  _ = @reading.reached.add(:tag(rule, at))
  @read_fields(format, rule, at, choice.kinds[at].fields, words[1..], line_end)
  for promise in choice.kinds[at].promises { @check_promise(promise, @next_line) }
}

fn Walk.miss_tag(edit self, choice: Choice, span: Span) {
  claim not @fits()

  message = if span.start == span.end {
    "{choice.name} is missing, and should be {choice.tags_text()}"
  } else {
    "{choice.name} should be {choice.tags_text()}, not {excerpt(@text, span)}"
  }

  @report_misfit(span, message)
  @reading.tags.push(Tag { line: @next_line, span, kind: none })

  // The line may have been meant as any kind, so no promise can tell that it lacks a value. A
  // later promise that covers an earlier such line covers this one too, so they can share an entry.
  for column in choice.columns {
    edit values = @reading.columns[column]
    if values.last() is some(last) and last.content is :unknown { _ = values.pop() }
    values.push(Value { span, pass: @pass, content: :unknown })
  }
}

// `fields` are those of the rule, or of its `kind` if it's a choice.
fn Walk.read_fields(
  edit self,
  format: Format,
  rule: Size,
  kind: Size?,
  fields: [Size],
  words: [Span],
  line_end: Span,
) {
  spec written = words.map(word => word.of(old @text))
  spec judged = judge.after_fields(format, fields, written, (old self).latest())
  claim if (old self).fits() { @outcome() == judged }

  var used = 0, has_run_out = false
  for done, field_index in fields {
    invariant used <= words.size, not (has_run_out and @fits())
    invariant if (old self).fits() {
      judged
        == if @fits() {
          judge.after_fields(format, fields[done..], written[used..], @latest())
        } else {
          none
        }
    }

    field = format.fields[field_index]
    if field.count is some(count) {
      prove written[used..] == words[used..].map(word => word.of(@text))
      @read_list(field, field_index, count, words[used..], line_end)
      used = words.size
    } else if words.get(used) is some(word) {
      @read_values(field, field_index, [word])
      @note_letters(field, field_index, word.end - word.start)
      used += 1
    } else {
      if not has_run_out { @report_misfit(line_end, "{field.name} is missing") }
      has_run_out = true
      @miss_value(field.column, line_end)
      @note_letters(field, field_index, 0)
    }
  }

  if used < words.size {
    span = Span { start: words[used].start, end: words[words.size - 1].end }
    @report_misfit(span, "this line should have only {format.rule_text(rule, kind)}")
  }
}

// A word's letters are counted only if it has to have an exact length.
fn Walk.note_letters(edit self, field: Field, field_index: Size, found: Size) {
  if field.alphabet is not none and field.range is :exactly(length) {
    declared = @answer(length) catch _ { return }
    @note_group(:items(field_index), @next_line, found, length, declared)
  }
}

fn Walk.miss_line(edit self, format: Format, rule: Size) {
  claim not @fits()

  if not @has_stopped {
    tags = if format.rules[rule] is :choice(choice) { " ({choice.tags_text()})" } else { "" }
    @report_misfit(@here(), "the line with {format.rule_text(rule)}{tags} is missing")
    @note_gap(rule)
  }

  match format.rules[rule] {
    :plain(fields) => for field_index in fields {
      @miss_value(format.fields[field_index].column, @here())
    }
    :choice(choice) => for column in choice.columns { @miss_value(column, @here()) }
  }
}

// This keeps a formula from using the value that the column had in an earlier pass.
fn Walk.miss_value(edit self, column: Size, place: Span) {
  proved require not @fits()

  @reading.columns[column].push(Value { span: place, pass: @pass, content: :unread })
}

fn Walk.read_list(
  edit self,
  field: Field,
  field_index: Size,
  count: Formula,
  words: [Span],
  line_end: Span,
) {
  claim if (old self).outcome() is some(latest) {
    @outcome()
      == if count.exact(latest) == words.size {
        judge.after_values(field, words.map(word => word.of(@text)), latest)
      } else {
        none
      }
  }

  declared = @evaluate(count, line_end)
  @note_group(:items(field_index), @next_line, words.size, count, declared)
  if declared is some(wanted) and wanted != :small(words.size) {
    start = if wanted is :small(n) and words.get(n) is some(extra) {
      extra.start
    } else {
      line_end.start
    }

    message =
      "{field.name} should have {count.with_answer(wanted)} value{plural(wanted)}, not {words.size}"
    @report_misfit(Span { start, end: line_end.end }, message, @reading.sources(count, @pass))
  }

  @read_values(field, field_index, words)
}

fn Walk.read_values(edit self, field: Field, field_index: Size, words: [Span]) {
  spec latest = (old self).latest()
  spec written = words.map(word => word.of(old @text))
  claim if (old self).fits() { @outcome() == judge.after_values(field, written, latest) }

  bounds = @bounds(field.range, words.first() else return)
  for done, word in words {
    invariant @fits()
      == ((old self).fits()
        and bounds.are_known()
        and every at in 0..done { bounds.allow(field, written[at]) })
    invariant if @fits() {
      @latest() == if done == 0 { latest } else { judge.remember(field, written[done - 1], latest) }
    }

    @read_value(field, field_index, word, bounds)
  }
}

fn Walk.bounds(edit self, range: Range, place: Span) -> Bounds {
  claim if (old self).fits() { result.exact() == judge.bounds(range, @latest()) }
  claim @fits() == ((old self).fits() and result.are_known())

  match range {
    :exactly(formula) => {
      only = @evaluate(formula, place)
      Bounds { low: only, high: only }
    }
    :between(low, high) => Bounds { low: @evaluate(low, place), high: @evaluate(high, place) }
  }
}

fn Walk.read_value(edit self, field: Field, field_index: Size, span: Span, bounds: Bounds) {
  proved require bounds.are_known() or not @fits()
  claim if (old self).fits() and bounds.are_known() {
    @fits() == bounds.allow(field, span.of(@text))
  }

  claim if @fits() {
    @latest() == judge.remember(field, span.of(@text), (old self).latest())
  }

  earlier_problems = @reading.problems.size
  content = if field.alphabet is some(alphabet) {
    @read_word(field, alphabet, span, bounds)
  } else {
    @read_number(field, span, bounds)
  }

  is_in_range = bounds.are_known() and @reading.problems.size == earlier_problems
  value = Value { span, pass: @pass, content, is_in_range }
  if field.range is :between(low, high) {
    size: Number? = if content is :word {
      Number.small(span.end - span.start)
    } else {
      value.number()
    }

    if size is some(n) and size == bounds.low { @note_reached(field_index, :low, low, n) }
    if size is some(n) and size == bounds.high { @note_reached(field_index, :high, high, n) }
  }

  @reading.columns[field.column].push(value)
}

fn Walk.note_reached(edit self, field_index: Size, end: End, bound: Formula, n: Number) {
  for part, formula in limits.parts(bound, end) {
    answer = @answer(formula) catch _ { continue }
    if answer == n { _ = @reading.reached.add(:bound(field_index, end, part)) }
  }
}

fn Walk.read_number(edit self, field: Field, span: Span, bounds: Bounds) -> Content {
  match take number.fit(@text[span.start..span.end], bounds.low, bounds.high) {
    :inside(n) => :number(n)
    :below(n) | :above(n) => {
      wanted = bounds.text(field.range, n)
      @report(span, "{field.name} should be {wanted}, not {excerpt(@text, span)}")
      :number(n)
    }
    :not_a_number => {
      @report(span, "{field.name} should be a plain whole number, not {excerpt(@text, span)}")
      :unread
    }
  }
}

fn Walk.read_word(
  edit self,
  field: Field,
  alphabet: Alphabet,
  span: Span,
  bounds: Bounds,
) -> Content {
  word = @text[span.start..span.end]
  length = Number.small(word.size)
  if bounds.starts_above(length) or (bounds.high is some(high) and length.compare(high) > 0) {
    wanted = bounds.text(field.range, length)
    @report(span, "the length of {field.name} should be {wanted}, not {word.size}")
  }

  // Only the first is reported, since a large grid in the wrong letters has millions.
  if word.find_where(letter => not alphabet.letters.has(letter)) is some(at) {
    start = span.start + at
    @report(Span { start, end: start + 1 }, "{field.name} can only have {alphabet.text}")
  }

  :word
}

fn Bounds.are_known(self) -> Bool { @low is not none and @high is not none }

fn Bounds.starts_above(self, n: Number) -> Bool { @low is some(low) and n.compare(low) < 0 }

// Returns the bound that a number is outside of, as in "at most n = 5".
fn Bounds.text(self, range: Range, outside: Number) -> Text {
  is_too_small = @starts_above(outside)
  bound = (if is_too_small { @low } else { @high }) else panic("the number passed a known bound")
  match range {
    :exactly(formula) => formula.with_answer(bound)
    :between(low, _) if is_too_small => "at least {low.with_answer(bound)}"
    :between(_, high) => "at most {high.with_answer(bound)}"
  }
}
