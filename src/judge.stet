// What it means for a test to fit a format's lines, tags, counts and ranges. It leaves out
// promises.
//
// None of this runs. It reads a test as a judge would, and gives up at the first thing that's
// wrong. The checker, which carries on and explains, is proved to reach the same verdict.
import ./format { Choice, Field, Format, Step }
import ./formula { Latest }
import ./number
import ./spacing

// `lines` has the words of each line that's still to be read.
pub spec data Progress { lines: List<List<List<u8>>>, latest: Latest }

pub spec fn fits(format: Format, text: [u8]) -> Bool {
  spacing.is_clean(text) and lines_fit(format, spacing.words_by_line(text))
}

pub spec fn lines_fit(format: Format, lines: List<List<List<u8>>>) -> Bool {
  latest = Latest { by_column: format.fields.map(_ => none) }
  after_steps(format, format.steps, Progress { lines, latest }) is some(end)
    and end.lines.is_empty()
}

// Like the functions below, this returns none if what it reads doesn't fit.
pub spec fn after_steps(format: Format, steps: [Step], start: Progress?) -> Progress? {
  decreases (step_count(steps), 0)

  step = steps.last() else return start
  progress = try after_steps(format, steps[..steps.size - 1], start)
  match step {
    :line(rule) => after_line(format, rule, progress)
    :repeat(repeat) =>
      after_passes(format, repeat.body, try repeat.count.exact(progress.latest), progress)
    :promise(_) => progress
  }
}

pub spec fn after_passes(format: Format, body: [Step], count: Int, start: Progress) -> Progress? {
  decreases (step_count(body), max(count, 0))

  if count < 0 { return none }
  if count == 0 { return start }
  progress = try after_passes(format, body, count - 1, start)

  // Each pass begins with a line.
  if progress.lines.is_empty() { none } else { after_steps(format, body, progress) }
}

pub proof fn stuck_passes_fail(
  format: Format,
  body: [Step],
  done: Int,
  count: Int,
  start: Progress,
) {
  decreases max(count, 0)
  claim if 0 <= done < count and after_passes(format, body, count, start) is not none {
    after_passes(format, body, done, start) is some(progress) and not progress.lines.is_empty()
  }

  if 0 <= done < count { stuck_passes_fail(format, body, done, count - 1, start) }
}

// This only shows that those two come to an end.
spec fn step_count(steps: [Step]) -> Int {
  claim result >= 0

  steps.sum(step => if step is :repeat(repeat) { 1 + step_count(repeat.body) } else { 1 })
}

pub spec fn after_line(format: Format, rule: Int, progress: Progress) -> Progress? {
  words = try progress.lines.first()
  latest = match try format.rules.get(rule) {
    :plain(fields) =>
      after_fields(format, fields, with_empty_word(format, fields, words), progress.latest)
    :choice(choice) => after_choice(format, choice, words, progress.latest)
  }

  Progress { lines: progress.lines[1..], latest: try latest }
}

// The first word has to be a kind's tag, byte for byte, and the others have to fit that kind.
pub spec fn after_choice(
  format: Format,
  choice: Choice,
  words: List<List<u8>>,
  latest: Latest,
) -> Latest? {
  tag = try words.first()
  kind = try choice.kinds.first_where(one => one.tag.bytes == tag)
  after_fields(format, kind.fields, words[1..], latest)
}

// Where a line should have just one word, an empty line is an empty word.
pub spec fn with_empty_word(
  format: Format,
  fields: [Size],
  words: List<List<u8>>,
) -> List<List<u8>> {
  is_one_word = fields.size == 1
    and format.fields.get(fields[0]) is some(field)
    and field.alphabet is not none
    and field.count is none
  if is_one_word and words.is_empty() { [[]] } else { words }
}

pub spec fn after_fields(
  format: Format,
  fields: [Size],
  words: List<List<u8>>,
  latest: Latest,
) -> Latest? {
  index = fields.first() else return if words.is_empty() { latest } else { none }
  field = try format.fields.get(index)
  if field.count is some(count) {
    if count.exact(latest) != words.size { return none }
    after_fields(format, fields[1..], [], try after_values(field, words, latest))
  } else {
    word = try words.first()
    after_fields(format, fields[1..], words[1..], try after_values(field, [word], latest))
  }
}

pub spec fn after_values(field: Field, words: List<List<u8>>, latest: Latest) -> Latest? {
  (low, high) = bounds(field.range, latest)
  if any word in words { not is_allowed(field, word, low, high) } { return none }
  if words.last() is some(last) { remember(field, last, latest) } else { latest }
}

pub spec fn remember(field: Field, word: [u8], latest: Latest) -> Latest {
  if field.column >= latest.by_column.size { return latest }
  value: Int? = if field.alphabet is none { number.written_value(word) } else { none }
  Latest { by_column: latest.by_column.with_item_at(field.column, value) }
}

pub spec fn bounds(range: format.Range, latest: Latest) -> (Int?, Int?) {
  match range {
    :exactly(only) => (only.exact(latest), only.exact(latest))
    :between(low, high) => (low.exact(latest), high.exact(latest))
  }
}

// A bound that has no answer allows nothing.
pub spec fn is_allowed(field: Field, word: [u8], low: Int?, high: Int?) -> Bool {
  least = low else return false
  most = high else return false
  if field.alphabet is some(alphabet) {
    least <= word.size <= most and every letter in word { alphabet.letters.has(letter) }
  } else {
    number.is_plain_number(word) and least <= number.written_value(word) <= most
  }
}
