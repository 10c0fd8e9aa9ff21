// Some keys make one edit between them, and the texts on the way mean nothing. The counts follow
// each key all the same, since nothing shows where it's leading. This finds such a run of keys when
// it ends, so that the counts can go back and follow the edit as a whole.
import ./buffer { Buffer, Change }
import ./spacing
import ./splice { Splice }

// What the keys have done. A line break that's removed and put back does nothing.
pub type Effect = nothing

// `steps` is how many changes came before the key that ends it.
pub data Gesture { steps: Size, effect: Effect }

pub fn ended_by(buffer: Buffer, change: Change) -> Gesture? {
  is_line_break = change.splice.added == "\n".bytes
  if is_line_break and buffer.is_at_removed_break() {
    return Gesture { steps: 1, effect: :nothing }
  }

  none
}

// Returns the splices that put back the counts which followed the last few changes, last first. A
// count that has been edited since is the user's, and is left alone.
pub fn put_backs(buffer: Buffer, steps: Size) -> List<Splice> {
  var found = List<Splice>()
  for age in reverse 0..steps {
    step = buffer.step(age) else panic("a gesture is in the history")
    found = found.filter_map(count => carried_over(count, step.typed))
    for recount in step.recounts {
      // A count that has followed several changes goes back to its first value.
      first =
        found.find_where(count => count.start == recount.start and count.end == old_end(recount))
      added = if first is some(at) { found.remove(at).added } else { recount.added }
      found = found.filter_map(count => carried_over(count, recount))
      found.push(Splice { ..recount, added })
    }
  }

  found.retain(count => is_another_value(count, buffer.bytes()))
  found.sorted_by(count => -count.start)
}

// The splice replaces one whole value, and changes it.
fn is_another_value(splice: Splice, text: [u8]) -> Bool {
  splice.added != text[splice.start..splice.end] and [splice.start - 1, splice.end].all(at => {
    byte = text.get(at) else return true
    byte == '\n' or spacing.is_gap(byte)
  })
}

// `undoing` takes a change back. Returns where the bytes that it changed had ended.
fn old_end(undoing: Splice) -> Size { undoing.start + undoing.added.size }

// Returns a splice as it is after the change that `undoing` takes back, unless the two overlap.
fn carried_over(splice: Splice, undoing: Splice) -> Splice? {
  if splice.end <= undoing.start { return splice }
  if splice.start < old_end(undoing) { return none }
  Splice { ..splice, start: splice.start - undoing.growth(), end: splice.end - undoing.growth() }
}
