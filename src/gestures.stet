// Some keys make one edit between them, and the texts on the way mean nothing. The counts follow
// each key all the same, since nothing shows where it's leading. This finds such a run of keys when
// it ends, so that the counts can go back and follow the edit as a whole.
import ./buffer { Buffer, Change }
import ./format { Format }
import ./layout { Layout }
import ./reading { Reading, Span }
import ./spacing
import ./splice { Replacement, Splice }

// What the keys have done. A line break that's removed and put back does nothing.
pub type Effect = nothing | line_added(row: Size) | line_erased(row: Size)

// `steps` is how many changes came before the key that ends the run.
data Run { steps: Size, effect: Effect }

// A run of keys that counts as one edit, with the text and its layout from before the first of
// them.
pub data Gesture { steps: Size, effect: Effect, buffer: Buffer, layout: Layout }

// Returns the gesture that `change` would end, if any.
pub fn ended_by(format: Frozen<Format>, buffer: Buffer, change: Change) -> Gesture? {
  Run { steps, effect } = try run_ended_by(buffer, change)
  earlier = buffer.rewound(steps)
  layout = Layout.recall(format, earlier.bytes(), earlier.outline)
  if effect is :line_erased(row) and not is_one_of_several_rows(layout.reading.value, row) {
    return none
  }

  Gesture { steps, effect, buffer: earlier, layout }
}

// A row is a line that's a whole pass of a repeat, or whose length has the same count as another's.
fn is_one_of_several_rows(reading: Reading, row: Size) -> Bool {
  line = reading.lines[row]
  is_whole_pass = reading.passes[line.pass].end_line == row + 1
  reading.groups.any(group => match group.counted {
    :passes(_, _) => is_whole_pass and group.found > 1 and reading.begins_pass(group, row)
    :items(_) => group.first_line == row
      and group.source is not none
      and reading.groups.any(
        other => other.counted is :items(_)
          and other.first_line != row
          and other.source == group.source
      )
  })
}

// This goes by the keys alone, whatever the lines are.
fn run_ended_by(buffer: Buffer, change: Change) -> Run? {
  if change.is_only_a_move() { return none }
  if change.splice.added.is_empty() { return line_erased(buffer, change.splice) }
  if change.splice.added != "\n".bytes { return none }
  if buffer.is_at_removed_break() { return Run { steps: 1, effect: :nothing } }
  line_typed_in_front(buffer)
}

// Finds the changes that typed all that's before the caret, in front of a line that was there.
fn line_typed_in_front(buffer: Buffer) -> Run? {
  row = buffer.row_at(buffer.caret)
  if buffer.caret == buffer.row_end(row) { return none }
  var typed = Span { start: buffer.row_start(row), end: buffer.caret }
  var found: Run? = none, steps = 0
  while buffer.step(steps) is some(step) and not step.typed.removed.has('\n') {
    typed = before_change(before_recounts(typed, step.recounts) else break, step.typed) else break
    steps += 1
    if typed.start == typed.end { found = Run { steps, effect: :line_added(row) } }
  }

  found
}

// What has been erased from one place. It was `part` of the text, before the first of the changes.
data Erased {
  part: Span,
  breaks: Size = 0,
  starts_with_break: Bool = false,
  ends_with_break: Bool = false,
}

fn Erased.nothing_at(place: Size) -> Erased { Erased { part: Span { start: place, end: place } } }

// Returns what has been erased if the change before is counted too, unless that one was elsewhere.
fn Erased.including(self, earlier: Replacement) -> Erased? {
  part = try before_change(@part, earlier)

  // Typing ends the run, except for a line break that has only been erased again.
  if earlier.added_size > 0 {
    is_break = part.start == part.end and earlier.growth() == 1 and @breaks == 1
    return if is_break { Erased.nothing_at(part.start) } else { none }
  }

  removed = earlier.removed
  (is_first, is_last) = (earlier.start == @part.start, earlier.start == @part.end)
  Erased {
    part,
    breaks: @breaks + removed.count(byte => byte == '\n'),
    starts_with_break: if is_first { removed.starts_with("\n") } else { @starts_with_break },
    ends_with_break: if is_last { removed.ends_with("\n") } else { @ends_with_break },
  }
}

// Finds the changes that, with this removal, erase a line and the line break on one side of it.
fn line_erased(buffer: Buffer, removal: Splice) -> Run? {
  (start, end, text) = (removal.start, removal.end, buffer.bytes())
  row = buffer.row_at(start)
  is_at_start = start == buffer.row_start(row)
  is_at_end = end == buffer.row_end(buffer.row_at(end))

  var erased = try Erased.nothing_at(start).including(removal.replacement_in(text))
  var found: Run? = none, steps = 0
  while buffer.step(steps) is some(step) {
    erased.part = before_recounts(erased.part, step.recounts) else break
    erased = erased.including(step.typed) else break
    steps += 1
    if erased.breaks > 1 { break }

    // A text that was loaded may lack its last line break.
    is_unended = end == text.size and erased.breaks == 0 and erased.part.start < erased.part.end
    if is_at_start and (erased.ends_with_break or is_unended) {
      found = Run { steps, effect: :line_erased(row) }
    } else if is_at_end and erased.starts_with_break {
      found = Run { steps, effect: :line_erased(row + 1) }
    }
  }

  found
}

// Returns where a part of the text was before a change, if that change was inside it.
fn before_change(part: Span, made: Replacement) -> Span? {
  if made.start < part.start or made.new_end() > part.end { return none }
  Span { start: part.start, end: part.end - made.growth() }
}

// The same for the counts that followed a change, which may also be above the part.
fn before_recounts(part: Span, recounts: [Replacement]) -> Span? {
  var earlier = part
  for _, recount in reverse recounts {
    earlier = if recount.new_end() <= earlier.start {
      Span { start: earlier.start - recount.growth(), end: earlier.end - recount.growth() }
    } else {
      try before_change(earlier, recount)
    }
  }

  earlier
}

// Returns the splices that put back the counts which followed the last few changes, last first. A
// count that has been edited since is the user's, and is left alone. The splices are for `text`,
// which is the buffer's after one more key.
pub fn put_backs(buffer: Buffer, steps: Size, key: Splice, text: [u8]) -> List<Splice> {
  claim every count in result { buffer.has_recounted(count.added, steps) }

  var found = List<Splice>()
  for age in reverse 0..steps {
    step = buffer.step(age) else panic("a gesture is in the history")
    found = carried_over(found, step.typed)
    for recount in step.recounts {
      // A count that has followed several changes goes back to its first value.
      known =
        found.find_where(count => count.start == recount.start and count.end == recount.old_end())
      first_value = if known is some(at) { found.remove(at).added } else { recount.removed }
      found = carried_over(found, recount)
      found.push(Splice { start: recount.start, end: recount.new_end(), added: first_value })
    }
  }

  found = carried_over(found, key.replacement_in(buffer.bytes()))
  found.retain(count => is_another_value(count, text))
  found.sorted_by(count => -count.start)
}

// The splice replaces one whole value, and changes it.
fn is_another_value(splice: Splice, text: [u8]) -> Bool {
  splice.added != text[splice.start..splice.end] and [splice.start - 1, splice.end].all(at => {
    byte = text.get(at) else return true
    byte == '\n' or spacing.is_gap(byte)
  })
}

// Moves the splices along with their text, and drops any that the replacement overlaps.
fn carried_over(splices: [Splice], made: Replacement) -> List<Splice> {
  splices.filter_map(splice => {
    if splice.end <= made.start { return splice }
    if splice.start < made.old_end() { return none }
    Splice { ..splice, start: splice.start + made.growth(), end: splice.end + made.growth() }
  })
}
