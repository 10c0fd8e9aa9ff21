// Some keys make one edit between them, and the texts on the way mean nothing. The counts follow
// each key all the same, since nothing shows where it's leading. This finds such a run of keys when
// it ends, so that the counts can go back and follow the edit as a whole.
import ./buffer { Buffer, Change, Step }
import ./reading { Span }
import ./spacing
import ./splice { Splice }

// What the keys have done. A line break that's removed and put back does nothing.
pub type Effect = nothing | line_added(row: Size)

// `steps` is how many changes came before the key that ends it.
pub data Gesture { steps: Size, effect: Effect }

pub fn ended_by(buffer: Buffer, change: Change) -> Gesture? {
  if change.splice.added != "\n".bytes { return none }
  if buffer.is_at_removed_break() { return Gesture { steps: 1, effect: :nothing } }
  line_typed_in_front(buffer)
}

// Finds the changes that typed all that's before the caret, in front of a line that was there.
fn line_typed_in_front(buffer: Buffer) -> Gesture? {
  row = buffer.row_at(buffer.caret)
  if buffer.caret == buffer.row_end(row) { return none }
  var typed = Span { start: buffer.row_start(row), end: buffer.caret }
  var found: Gesture? = none, steps = 0
  while buffer.step(steps) is some(step) and not step.typed.added.has('\n') {
    typed = before_change(before_recounts(typed, step) else break, step.typed) else break
    steps += 1
    if typed.start == typed.end { found = Gesture { steps, effect: :line_added(row) } }
  }

  found
}

// Returns where a part of the text was before a change, if that change was inside it.
fn before_change(part: Span, undoing: Splice) -> Span? {
  if undoing.start < part.start or undoing.end > part.end { return none }
  Span { start: part.start, end: part.end + undoing.growth() }
}

// The same for the counts that followed a change, which may also be above the part.
fn before_recounts(part: Span, step: Step) -> Span? {
  var earlier = part
  for _, recount in reverse step.recounts {
    earlier = if recount.end <= earlier.start {
      Span { start: earlier.start + recount.growth(), end: earlier.end + recount.growth() }
    } else {
      try before_change(earlier, recount)
    }
  }

  earlier
}

// Returns the splices that put back the counts which followed the last few changes, last first. A
// count that has been edited since is the user's, and is left alone.
pub fn put_backs(buffer: Buffer, steps: Size) -> List<Splice> {
  var found = List<Splice>()
  for age in reverse 0..steps {
    step = buffer.step(age) else panic("a gesture is in the history")
    found = found.filter_map(count => carried_over(count, step.typed))
    for recount in step.recounts {
      // A count that has followed several changes goes back to its first value.
      first =
        found.find_where(count => count.start == recount.start and count.end == old_end(recount))
      added = if first is some(at) { found.remove(at).added } else { recount.added }
      found = found.filter_map(count => carried_over(count, recount))
      found.push(Splice { ..recount, added })
    }
  }

  found.retain(count => is_another_value(count, buffer.bytes()))
  found.sorted_by(count => -count.start)
}

// The splice replaces one whole value, and changes it.
fn is_another_value(splice: Splice, text: [u8]) -> Bool {
  splice.added != text[splice.start..splice.end] and [splice.start - 1, splice.end].all(at => {
    byte = text.get(at) else return true
    byte == '\n' or spacing.is_gap(byte)
  })
}

// `undoing` takes a change back. Returns where the bytes that it changed had ended.
fn old_end(undoing: Splice) -> Size { undoing.start + undoing.added.size }

// Returns a splice as it is after the change that `undoing` takes back, unless the two overlap.
fn carried_over(splice: Splice, undoing: Splice) -> Splice? {
  if splice.end <= undoing.start { return splice }
  if splice.start < old_end(undoing) { return none }
  Splice { ..splice, start: splice.start - undoing.growth(), end: splice.end - undoing.growth() }
}
