// What the checker found in a test: what each line and value is, and what's wrong.
import ./format { Format }
import ./formula { Formula, NoAnswer, Variable }
import ./limits { Limit, Verdict }
import ./number { Number }

// Byte offsets in the test. An empty span marks a place where something is missing.
pub data Span { start: Size, end: Size }

pub spec fn Span.is_inside(self, text: [u8]) -> Bool { @start <= @end <= text.size }

pub spec fn Span.of(self, text: [u8]) -> List<u8> {
  if @is_inside(text) { text[@start..@end] } else { [] }
}

// `span` is the offender, and `related` has the values that it conflicts with.
pub data Problem { span: Span, message: Text, related: List<Span> = [] }

// A value is `unread` if it's missing or misspelled, and then a problem says so. It's `unknown` if
// it stands for whatever values were meant by lines whose tags select no kind.
pub type Content = number(Number) | word | unread | unknown

pub data Value { span: Span, pass: Size, content: Content, is_in_range: Bool = false }

// What a line is. The editor carries these across an edit, so that one wrong count doesn't change
// the meaning of every line after it.
pub type Role =
  // It's whatever the counts in the test call for next.
  | open
  | line(rule: Size)
  // It's in a new pass of the repeat that begins with this rule.
  | added(first_rule: Size)
  // It was put where the format has no place for a line.
  | stray

// What the editor had worked out about a text's lines. A text has no outline if its counts alone
// show all that's known. Only layout.stet looks inside one.
pub data Outline { format: Frozen<Format>, lines: KnownLines }

pub type KnownLines =
  // Each line is what the counts call for, and they're trusted, though some don't fit yet.
  | by_counts
  // The counts would give the lines other roles than these.
  | by_roles(List<Role>)
  // Lines are still to come, but the counts happen to fit without them. The text is shown by its
  // counts, and these roles only tell where the missing lines go.
  | set_aside(List<Role>)

// The span leaves out the line break. The role stays `open` if the checker didn't get this far.
pub data Line { span: Span, role: Role = :open, pass: Size = 0 }

// The first word of a choice's line, or the place for it. `kind` is none if it selects none.
pub data Tag { line: Size, span: Span, kind: Size? }

// One time through a repeat. Passes are kept in the order that they begin, so those inside a pass
// come straight after it. Pass 0 is the whole file.
pub data Pass { parent: Size, label: Text, number: Size, first_line: Size, end_line: Size }

// The passes of a repeat, or the values of a list or the letters of a word. Kinds that share a
// name each have their own count, so items go by their field and not its column.
pub type Counted = passes(first_rule: Size, depth: Size) | items(field: Size)

// Some things whose number is declared. If the count is a value of the test, give or take a
// constant, then `source` is that value.
pub data Group {
  counted: Counted,
  first_line: Size,
  end_line: Size,
  found: Size,
  declared: Number?,
  source: Span?,
}

pub data Reading {
  lines: List<Line>,
  passes: List<Pass>,
  // The values of each name, in order.
  columns: List<List<Value>>,
  tags: List<Tag> = [],
  groups: List<Group> = [],
  // These are in the order of the text.
  problems: List<Problem> = [],
  // How many of them are broken promises.
  breaches: Size = 0,
  reached: Set<Limit> = Set(),
  // The lines that something is missing above.
  gaps: List<Size> = [],
  // If the text ends too soon, this is the rule of the line that should come next.
  awaited_rule: Size? = none,
  // How many lines are missing, have no place, or have a wrong tag or number of values.
  misfits: Size = 0,
  // A count couldn't be read, so nothing is known about the lines that were left.
  is_cut_short: Bool = false,
}

pub fn Reading.roles(self) -> List<Role> { @lines.map(line => line.role) }

pub fn Reading.tag_on(self, line: Size) -> Tag? {
  tag = try @tags.get(@tags.partition_point(one => one.line < line))
  if tag.line == line { tag } else { none }
}

pub fn Reading.begins_pass(self, group: Group, line: Size) -> Bool {
  group.counted is :passes(first_rule, _)
    and group.first_line <= line < group.end_line
    and @lines[line].role == :line(first_rule)
}

pub fn Group.is_in_step(self) -> Bool { @declared == :small(@found) }

// The count is waiting for more items.
pub fn Group.is_ahead(self) -> Bool {
  @declared is some(count) and count.compare(:small(@found)) > 0
}

// Returns whether every line and value has a place, and every count is right.
pub fn Reading.is_lined_up(self) -> Bool {
  @misfits == 0 and @groups.all(group => group.is_in_step())
}

// Returns whether lines are missing, and none is left over.
pub fn Reading.awaits_lines(self) -> Bool {
  not @gaps.is_empty()
    and @lines.all(line => line.role is :line(_))
    and @groups.all(group => group.counted is :items(_) or group.is_in_step() or group.is_ahead())
}

pub fn Span.joined(self, other: Span) -> Span {
  Span { start: min(@start, other.start), end: max(@end, other.end) }
}

pub fn Reading.is_valid(self) -> Bool { @problems.is_empty() }

pub fn Reading.has_only_breaches(self) -> Bool { @problems.size == @breaches }

pub fn Reading.verdict(self) -> Verdict {
  Verdict { problem_count: @problems.size, reached: @reached }
}

pub fn Value.number(self) -> Number? {
  if @content is :number(n) { n } else { none }
}

// Returns the number, if a formula may use it there. An exponent has to be in its range, or one
// mistyped value could make each line take seconds to check.
pub fn Value.number_as(self, variable: Variable) -> Number? {
  if variable.is_in_exponent and not @is_in_range { none } else { @number() }
}

// Returns the last value in a column that begins at or before an offset.
pub fn Reading.value_before(self, column: Size, offset: Size) -> read Value? {
  @columns[column].get(@columns[column].partition_point(value => value.span.start <= offset) - 1)
}

// Returns the last value that has been read for a variable, if it's a number that can be used.
pub fn Reading.latest_number(self, variable: Variable) -> Number? {
  (try (try @columns.get(variable.column)).last()).number_as(variable)
}

// Returns a column's values from a pass that's still being read.
pub fn Reading.values_in(self, column: Size, pass: Size) -> [Value] {
  @columns[column][@columns[column].partition_point(value => value.pass < pass)..]
}

// Returns the values that a variable stands for, in a pass that's still being read.
fn Reading.values_of(self, variable: Variable, pass: Size) -> [Value] {
  if variable.is_sum {
    @values_in(variable.column, pass)
  } else {
    @columns[variable.column].last_items(1)
  }
}

// Works out a formula from what has been read so far.
fn Reading.evaluate(self, formula: Formula, pass: Size) -> Number {
  formula.evaluate(variable => {
    var total = Number.small(0)
    for value in @values_of(variable, pass) { total = total.plus(try value.number_as(variable)) }
    total
  })
}

// Works out two formulas. If either uses an unread value, that's the failure, whatever else is
// wrong with them.
pub fn Reading.evaluate_both(
  self,
  first: Formula,
  second: Formula,
  pass: Size,
) -> (Number, Number) {
  (@evaluate(first, pass), @evaluate(second, pass)) catch e {
    uses_unread = (first.variables() + second.variables()).any(
      variable => @values_of(variable, pass).any(value => value.number_as(variable) is none)
    )
    fail if uses_unread { NoAnswer.unread_value } else { e }
  }
}

// Returns where the values are that `evaluate` uses.
pub fn Reading.sources(self, formula: Formula, pass: Size) -> List<Span> {
  formula.variables().flat_map(variable => @values_of(variable, pass).map(value => value.span))
}

// Returns the place where a line begins.
pub fn Reading.start_of(self, line: Size) -> Span {
  start = @lines.get(line)?.span.start else 0
  Span { start, end: start }
}

// Returns the start of a value, for a message.
pub fn excerpt(text: [u8], span: Span) -> Text {
  max_bytes = 24
  word = text[span.start..span.end]
  if word.size <= max_bytes { word.utf8_lossy() } else { "{word[..max_bytes].utf8_lossy()}…" }
}
