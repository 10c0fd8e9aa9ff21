// Says what a value or a line of a test stands for.
import ./format { Choice, Field, Format }
import ./formula { Formula }
import ./reading { Reading, Span, Value }

// For example: "a[3]", "heights", "1..n = 1..5" and "case 2". A list's values count from 1. `kind`
// is empty unless a tag has selected one.
pub data Naming {
  span: Span,
  name: Text,
  meaning: Text,
  allowed: Text,
  place: Text,
  kind: Text = "",
}

// Names the value or the tag that the caret touches. In a gap, that's the next one, even if it's
// yet to come.
pub fn value_at(format: Format, reading: Reading, row: Size, caret: Size) -> Naming? {
  line = reading.lines.get(row) else {
    :choice(choice) = format.rules[try reading.awaited_rule] else return none
    return name_tag(choice, Span { start: caret, end: caret }, "")
  }

  :line(rule) = line.role else return none
  match format.rules[rule] {
    :plain(fields) => value_among(fields, format, reading, line.pass, caret)
    :choice(choice) => value_in_choice(choice, format, reading, row, caret)
  }
}

fn name_tag(choice: Choice, span: Span, take place: Text) -> Naming {
  Naming { span, name: choice.name, meaning: "", allowed: choice.tags_text(), place }
}

fn value_in_choice(
  choice: Choice,
  format: Format,
  reading: Reading,
  row: Size,
  caret: Size,
) -> Naming? {
  tag = reading.tag_on(row) else panic("each line of a choice has a tag, or the place for one")
  pass = reading.lines[row].pass
  var naming = if caret <= tag.span.end {
    name_tag(choice, tag.span, place(reading, pass))
  } else {
    try value_among(choice.kinds[try tag.kind].fields, format, reading, pass, caret)
  }

  if tag.kind is some(at) {
    kind = choice.kinds[at]
    naming.kind = if kind.meaning.is_empty() { "{choice.name} {kind.tag}" } else { kind.meaning }
  }

  naming
}

fn value_among(
  fields: [Size],
  format: Format,
  reading: Reading,
  pass: Size,
  caret: Size,
) -> Naming? {
  for index in fields {
    field = format.fields[index]
    values = values_on_line(reading.columns[field.column], pass)
    at = values.partition_point(value => value.span.end < caret)
    if field.count is none and at == values.size { continue }

    span = values.get(at)?.span else Span { start: caret, end: caret }
    return Naming {
      span,
      name: if field.count is none { field.name } else { "{field.name}[{at + 1}]" },
      meaning: field.meaning,
      allowed: allowed(field, reading, span.start),
      place: place(reading, pass),
    }
  }

  none
}

// A pass reads each of its rules once, so a field's values in it are all on one line.
fn values_on_line(column: [Value], pass: Size) -> [Value] {
  column[
    column.partition_point(value => value.pass < pass)..column.partition_point(
      value => value.pass <= pass
    )
  ]
}

fn allowed(field: Field, reading: Reading, offset: Size) -> Text {
  worked_out = match field.range {
    :exactly(only) => answer(only, reading, offset)
    :between(low, high) => "{answer(low, reading, offset)}..{answer(high, reading, offset)}"
  }

  written = field.range.text()
  range = if worked_out == written { written } else { "{written} = {worked_out}" }
  if field.alphabet is some(alphabet) { "{alphabet.text}, length {range}" } else { range }
}

// A constant reads best as it was written, and so does a formula that has no answer here.
fn answer(formula: Formula, reading: Reading, offset: Size) -> Text {
  if formula.term is :constant(_) { return formula.text }
  n = formula.evaluate(
    variable => (try reading.value_before(variable.column, offset)).number_as(variable)
  ) catch _ {
    return formula.text
  }

  n.brief()
}

// Returns the passes around a line, outermost first, as in "case 2, road 3".
fn place(reading: Reading, innermost: Size) -> Text {
  var parts = List<Text>(), pass = innermost
  while pass != 0 {
    parts.push("{reading.passes[pass].label} {reading.passes[pass].number}")
    pass = reading.passes[pass].parent
  }

  parts.reversed().join(", ")
}

// Returns a note for the margin, as in "u v · road 3".
pub fn line_note(format: Format, reading: Reading, row: Size) -> Text {
  line = reading.lines.get(row) else return ""
  :line(rule) = line.role else return ""
  pass = reading.passes[line.pass]
  names = format.rule_text(rule, reading.tag_on(row)?.kind)
  if line.pass == 0 or pass.first_line != row {
    names
  } else {
    "{names} · {pass.label} {pass.number}"
  }
}
