// A test that's being edited. It's checked after each change, and its counts follow its values.
import ./buffer { Buffer, Change, Motion, Typing }
import ./checker
import ./counts
import ./format { Format }
import ./gestures { Gesture }
import ./layout { Layout }
import ./reading { Reading, Role }
import ./spacing { byte_order_mark }
import ./splice { Splice }

pub type Sheet { pub readonly buffer: Buffer, pub readonly layout: Layout }
  // How a text was typed has no bearing on whether it's valid.
  claim @layout.reading.is_valid()
    == checker.check(@layout.format.value, @buffer.bytes()).is_valid()
  // Nor on the limits that it reaches.
  claim if @layout.reading.is_valid() {
    identical(@layout.reading.reached, checker.check(@layout.format.value, @buffer.bytes()).reached)
  }
  claim every method { identical(@layout.format, old @layout.format) }

pub fn Sheet.new(format: Frozen<Format>, take buffer: Buffer) -> Sheet {
  Sheet.laid_out(Layout.recall(format, buffer.bytes(), buffer.outline), buffer)
}

// The buffer keeps the outline, so that it outlasts an undo or a look at another file.
fn Sheet.laid_out(take layout: Layout, take buffer: Buffer) -> Sheet {
  proved require layout.has_verdict_of(buffer.bytes())

  buffer.outline = layout.outline
  Sheet { buffer, layout }
}

pub fn Sheet.reading(self) -> read Reading { @layout.reading.value }

pub fn Sheet.move(edit self, motion: Motion) { @buffer.move(motion) }

pub fn Sheet.place_caret(edit self, at: Size) { @buffer.place_caret(at) }

pub fn Sheet.undo(edit self) {
  claim @buffer.bytes() == (old self).buffer.undone()

  var buffer = @buffer
  buffer.undo()
  self = Sheet.new(@layout.format, buffer)
}

pub fn Sheet.redo(edit self) {
  var buffer = @buffer
  buffer.redo()
  self = Sheet.new(@layout.format, buffer)
}

// The spacing is clean, and each value that was seen is still on its line.
pub spec fn is_clean_copy(seen: [u8], text: [u8]) -> Bool {
  spacing.is_clean(text)
    and spacing.keeps_values(seen.strip_prefix([0xef, 0xbb, 0xbf]) else seen, text)
}

// Mends the spacing, and drops blank lines from after the end of the test. No value changes.
pub fn Sheet.clean(edit self) {
  claim is_clean_copy(old @buffer.bytes(), @buffer.bytes())

  var text = spacing.cleaned(@buffer.bytes().strip_prefix(byte_order_mark) else @buffer.bytes())
  roles: List<Role> = if @layout.is_trusted { @reading().roles() } else { [] }
  reading = checker.check(@layout.format.value, text, roles)
  for _, line in reverse reading.lines {
    invariant is_clean_copy(@buffer.bytes(), text)

    is_after_end = line.role is not :line(_) and not reading.is_cut_short
    if not is_after_end or not spacing.drop_empty_line(edit text) { break }
  }

  if text == @buffer.bytes() { return }
  var buffer = copy @buffer
  buffer.replace_text(text)
  self = Sheet.laid_out(@layout.after_cleaning(text), buffer)
}

// `edited` has what was typed, and then perhaps new values for some counts before it that were
// right. One undo takes it all back.
spec fn Sheet.allows(self, typed: Change, edited: Buffer) -> Bool {
  (typed.is_only_a_move() or edited.undone() == @buffer.bytes())
    and is_recounted(
      typed.splice.on(@buffer.bytes()),
      edited.bytes(),
      @reading(),
      typed.splice.start,
    )
}

// The two differ at most in counts that end by `limit`, and that were right in `reading`.
spec fn is_recounted(typed: [u8], edited: [u8], reading: Reading, limit: Size) -> Bool {
  any recounts: List<Splice> {
    edited == applied(recounts, typed) and every splice in recounts {
      splice.end <= limit
        and any group in reading.groups { counts.replaces_right_count(splice, group) }
    }
  }
}

// The same for a key that ends a gesture of `steps` earlier changes. First some counts get back
// values that the editor took from them in those. Any other was right in the `earlier` reading.
spec fn Sheet.allows_ending(
  self,
  typed: Change,
  steps: Size,
  earlier: Reading,
  edited: Buffer,
) -> Bool {
  edited.undone() == @buffer.bytes() and any put_backs: List<Splice>, limit: Size {
    (every count in put_backs { @buffer.has_recounted(count.added, steps) })
      and is_recounted(
        applied(put_backs, typed.splice.on(@buffer.bytes())),
        edited.bytes(),
        earlier,
        limit,
      )
  }
}

spec fn applied(splices: [Splice], text: [u8]) -> List<u8> {
  last = splices.last() else return text
  last.on(applied(splices[..splices.size - 1], text))
}

// Like the edits below, this returns the lines on which it changed a count.
pub fn Sheet.press(edit self, typing: Typing) -> List<Size> {
  spec typed = (old self).buffer.change_for(typing)
  claim (old self).allows(typed, @buffer)
    or (gestures.ended_by(old @layout.format, (old self).buffer, typed) is some(ended)
      and (old self).allows_ending(
        typed,
        ended.steps,
        Sheet.new(old @layout.format, (old self).buffer.rewound(ended.steps)).reading(),
        @buffer,
      ))

  change = @buffer.change_for(typing)
  match take gestures.ended_by(@layout.format, @buffer, change) {
    some(gesture) => @end_gesture(change, gesture)
    none => @apply(change, [])
  }
}

// Puts back the counts that followed the gesture's keys, and has them follow its effect instead.
fn Sheet.end_gesture(edit self, change: Change, take gesture: Gesture) -> List<Size> {
  proved require not change.is_only_a_move()
  proved require identical(gesture.layout.format, @layout.format)
  claim (old self).allows_ending(
    change,
    (old gesture).steps,
    (old gesture).layout.reading.value,
    @buffer,
  )
  claim if result.is_empty() { @buffer.bytes() == change.splice.on(old @buffer.bytes()) }

  var buffer = copy @buffer
  buffer.apply(change)
  put_backs = gestures.put_backs(@buffer, gesture.steps, change.splice, buffer.bytes())
  var lines = put_backs.map(count => buffer.row_at(count.start))
  for count in put_backs {
    invariant buffer.undone() == @buffer.bytes()

    buffer.amend(count)
  }

  prove buffer.bytes() == applied(put_backs, change.splice.on(@buffer.bytes()))

  // The keys amount to one change to the earlier text, so that's what the counts follow.
  var earlier = take gesture.buffer
  (ended, recounted) = match gesture.effect {
    :nothing => {
      buffer.outline = gesture.layout.outline
      (Sheet.new(@layout.format, buffer), List<Size>())
    }
    :line_added(row) => {
      earlier.place_caret(earlier.row_start(row))
      line = copy buffer.bytes()[buffer.row_start(row)..buffer.caret]
      follow(gesture.layout, earlier, earlier.change_for(:insert(line)), buffer)
    }
    :line_erased(row) => follow(gesture.layout, earlier, earlier.line_removal(row, row + 1), buffer)
  }

  self = ended
  lines.append(recounted)
  lines.sort_by(line => -line)
  lines.dedup()
  lines
}

pub fn Sheet.remove_line(edit self) -> List<Size> {
  spec lines = (old self).caret_pass() else (old self).caret_line()
  claim (old self).allows((old self).buffer.line_removal(lines.0, lines.1), @buffer)

  (first, end) = @caret_pass() else @caret_line()
  @apply(@buffer.line_removal(first, end), [])
}

pub fn Sheet.copy_line(edit self) -> List<Size> {
  spec lines = (old self).caret_pass() else (old self).caret_line()
  claim (old self).allows((old self).buffer.line_copy(lines.0, lines.1), @buffer)

  if @caret_pass() is some((first, end)) {
    return @apply(
      @buffer.line_copy(first, end),
      @reading().lines[first..end].map(line => line.role),
    )
  }

  (first, end) = @caret_line()
  @apply(@buffer.line_copy(first, end), [])
}

fn Sheet.caret_line(self) -> (Size, Size) {
  row = @buffer.row_at(@buffer.caret)
  (row, row + 1)
}

// Returns the lines of the pass that the caret's line begins, such as a whole test case.
fn Sheet.caret_pass(self) -> (Size, Size)? {
  row = @buffer.row_at(@buffer.caret)
  line = try @reading().lines.get(row)
  pass = @reading().passes[line.pass]
  if not @layout.is_trusted or line.pass == 0 or pass.first_line != row { return none }
  (row, pass.end_line)
}

// `new_roles` is for the lines that the change adds. If it's empty, their place decides.
fn Sheet.apply(edit self, change: Change, new_roles: [Role]) -> List<Size> {
  claim (old self).allows(change, @buffer)

  // No count changes without a notice.
  claim if result.is_empty() { @buffer.bytes() == change.splice.on(old @buffer.bytes()) }

  prove applied([], change.splice.on(@buffer.bytes())) == change.splice.on(@buffer.bytes())
  if change.is_only_a_move() {
    @place_caret(change.caret)
    return []
  }

  var buffer = copy @buffer
  buffer.apply(change)
  (edited, recounted) = follow(@layout, @buffer, change, buffer, new_roles)
  self = edited
  recounted
}

// Brings the counts in step with a change, and returns the lines on which one changed. `layout` is
// that of `before`, and `edited` has the same text with the change made.
fn follow(
  layout: Layout,
  before: Buffer,
  change: Change,
  take edited: Buffer,
  new_roles: [Role] = [],
) -> (Sheet, List<Size>) {
  spec typed = (old edited).bytes()
  claim is_recounted(typed, result.0.buffer.bytes(), layout.reading.value, change.splice.start)
  claim identical(result.0.layout.format, layout.format)
  claim result.0.buffer.undone() == (old edited).undone()
  claim if result.1.is_empty() { result.0.buffer.bytes() == typed }

  prove applied([], typed) == typed
  place = before.place_of(change, edited)
  readings = layout.readings_after(place, before.bytes(), edited.bytes(), new_roles)
  corrections: List<Splice> = if readings.followed() is some(followed) {
    counts.corrections(layout.reading.value, followed, edited.bytes(), place)
  } else {
    []
  }

  if corrections.is_empty() { return (Sheet.laid_out(readings.best(), edited), []) }
  lines = corrections.map(correction => edited.row_at(correction.start))
  for correction in corrections { edited.amend(correction) }

  prove edited.bytes() == applied(corrections, typed)
  recounted = layout.after_recount(edited.bytes(), readings.into_followed_roles())
  (Sheet.laid_out(recounted, edited), lines)
}
