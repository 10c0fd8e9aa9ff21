// A test that's being edited. It's checked after each change, and its counts follow its values.
import ./buffer { Buffer, Change, Motion, Typing }
import ./checker
import ./counts { Place }
import ./format { Format }
import ./gestures { Gesture }
import ./reading { Outline, Reading, Role }
import ./spacing { byte_order_mark }
import ./splice { Splice }

pub type Sheet {
  pub readonly format: Frozen<Format>,
  pub readonly buffer: Buffer,
  pub readonly reading: Frozen<Reading>,
  // The text has been empty or lined up, and its lines have been followed since. Otherwise what
  // looks like a count may not be one, so none is changed.
  knows_roles: Bool,
}
  // How a text was typed has no bearing on whether it's valid.
  claim @reading.is_valid() == checker.check(@format.value, @buffer.bytes()).is_valid()
  // Nor on the limits that it reaches.
  claim if @reading.is_valid() {
    identical(@reading.reached, checker.check(@format.value, @buffer.bytes()).reached)
  }
  claim every method { identical(@format, old @format) }

// If the text has been edited under this format before, its lines are what they were then.
pub fn Sheet.new(format: Frozen<Format>, take buffer: Buffer) -> Sheet {
  known = copy buffer.outline
  if known is some(outline) and outline.format == format and not outline.is_set_aside {
    return Sheet.with_roles(format, buffer, outline.roles, prefers_roles: true)
  }

  Sheet.by_counts(format, buffer)
}

fn Sheet.by_counts(format: Frozen<Format>, take buffer: Buffer) -> Sheet {
  reading = checker.check(format.value, buffer.bytes())
  knows_roles = reading.is_lined_up() or buffer.bytes().is_empty()
  Sheet { format, buffer, reading: Frozen.of(reading), knows_roles }
}

// A reading, and the roles that it was given.
data Guided { roles: List<Role>, reading: Reading }

fn Guided.new(format: Format, text: [u8], take roles: List<Role>) -> Guided {
  Guided { reading: checker.check(format, text, roles), roles }
}

// Both have read the same text: `plain` by its counts alone, and `guided` by the roles that its
// lines had. The roles are kept unless the counts make more sense of it. `prefers_roles` is for
// roles that were chosen for this very text, as when a count has just been changed to suit them.
fn Sheet.or_with_roles(
  take plain: Sheet,
  take guided: Guided,
  prefers_roles: Bool = false,
) -> Sheet {
  Guided { roles, reading } = take guided
  if reading.is_valid() { return plain }
  if plain.reading.is_valid() or (not prefers_roles and plain.reads_better_than(reading)) {
    if reading.awaits_lines() {
      plain.buffer.outline = Frozen.of(Outline { format: plain.format, roles, is_set_aside: true })
    }

    return plain
  }

  // Each step of the history can have an outline, so one lists the roles only if they matter.
  needed: List<Role> = if reading == plain.reading.value { [] } else { roles }
  var buffer = take plain.buffer
  buffer.outline = Frozen.of(Outline { format: plain.format, roles: needed })
  Sheet { format: plain.format, buffer, reading: Frozen.of(reading), knows_roles: true }
}

// Where lines look alike, a wrong count can line up by chance, so lining up isn't enough.
fn Sheet.reads_better_than(self, guided: Reading) -> Bool {
  @reading.misfits < guided.misfits
    or (@knows_roles and @reading.problems.size <= guided.problems.size)
}

pub fn Sheet.move(edit self, motion: Motion) { @buffer.move(motion) }

pub fn Sheet.place_caret(edit self, at: Size) { @buffer.place_caret(at) }

pub fn Sheet.undo(edit self) {
  claim @buffer.bytes() == (old self).buffer.undone()

  var buffer = @buffer
  buffer.undo()
  self = Sheet.new(@format, buffer)
}

pub fn Sheet.redo(edit self) {
  var buffer = @buffer
  buffer.redo()
  self = Sheet.new(@format, buffer)
}

// The spacing is clean, and each value that was seen is still on its line.
pub spec fn is_clean_copy(seen: [u8], text: [u8]) -> Bool {
  spacing.is_clean(text)
    and spacing.keeps_values(seen.strip_prefix([0xef, 0xbb, 0xbf]) else seen, text)
}

// Mends the spacing, and drops blank lines from after the end of the test. No value changes.
pub fn Sheet.clean(edit self) {
  claim is_clean_copy(old @buffer.bytes(), @buffer.bytes())

  var text = spacing.cleaned(@buffer.bytes().strip_prefix(byte_order_mark) else @buffer.bytes())
  roles: List<Role> = if @knows_roles { @reading.roles() } else { [] }
  reading = checker.check(@format.value, text, roles)
  for _, line in reverse reading.lines {
    invariant is_clean_copy(@buffer.bytes(), text)

    is_after_end = line.role is not :line(_) and not reading.is_cut_short
    if not is_after_end or not spacing.drop_empty_line(edit text) { break }
  }

  if text == @buffer.bytes() { return }
  var buffer = copy @buffer
  buffer.replace_text(text)
  self = if @knows_roles {
    Sheet.with_roles(@format, buffer, roles)
  } else {
    Sheet.by_counts(@format, buffer)
  }
}

// `edited` has what was typed, and then perhaps new values for some counts before it that were
// right. One undo takes it all back.
spec fn Sheet.allows(self, typed: Change, edited: Buffer) -> Bool {
  (typed.is_only_a_move() or edited.undone() == @buffer.bytes())
    and is_recounted(
      typed.splice.on(@buffer.bytes()),
      edited.bytes(),
      @reading.value,
      typed.splice.start,
    )
}

// The two differ at most in counts that end by `limit`, and that were right in `reading`.
spec fn is_recounted(typed: [u8], edited: [u8], reading: Reading, limit: Size) -> Bool {
  any recounts: List<Splice> {
    edited == applied(recounts, typed) and every splice in recounts {
      splice.end <= limit
        and any group in reading.groups { counts.replaces_right_count(splice, group) }
    }
  }
}

// The same for a key that ends a gesture of `steps` earlier changes. First some counts get back
// values that the editor took from them in those. Any other was right in the `earlier` reading.
spec fn Sheet.allows_ending(
  self,
  typed: Change,
  steps: Size,
  earlier: Reading,
  edited: Buffer,
) -> Bool {
  edited.undone() == @buffer.bytes() and any put_backs: List<Splice>, limit: Size {
    (every count in put_backs { @buffer.has_recounted(count.added, steps) })
      and is_recounted(
        applied(put_backs, typed.splice.on(@buffer.bytes())),
        edited.bytes(),
        earlier,
        limit,
      )
  }
}

spec fn applied(splices: [Splice], text: [u8]) -> List<u8> {
  last = splices.last() else return text
  last.on(applied(splices[..splices.size - 1], text))
}

// Like the edits below, this returns the lines on which it changed a count.
pub fn Sheet.press(edit self, typing: Typing) -> List<Size> {
  spec typed = (old self).buffer.change_for(typing)
  claim (old self).allows(typed, @buffer)
    or (gestures.ended_by((old self).buffer, typed) is some(ended)
      and (old self).allows_ending(
        typed,
        ended.steps,
        Sheet.new(old @format, (old self).buffer.rewound(ended.steps)).reading.value,
        @buffer,
      ))

  change = @buffer.change_for(typing)
  gesture = gestures.ended_by(@buffer, change) else return @apply(change, [])
  earlier = Sheet.new(@format, @buffer.rewound(gesture.steps))
  if gesture.effect is :line_erased(row)
      and not counts.is_one_of_several_rows(earlier.reading.value, row) {
    return @apply(change, [])
  }

  @end_gesture(change, gesture, earlier)
}

// Puts back the counts that followed the gesture's keys, and has them follow its effect instead.
fn Sheet.end_gesture(
  edit self,
  change: Change,
  gesture: Gesture,
  take earlier: Sheet,
) -> List<Size> {
  proved require not change.is_only_a_move()
  proved require identical(earlier.format, @format)
  claim (old self).allows_ending(change, gesture.steps, (old earlier).reading.value, @buffer)
  claim if result.is_empty() { @buffer.bytes() == change.splice.on(old @buffer.bytes()) }

  var buffer = copy @buffer
  buffer.apply(change)
  put_backs = gestures.put_backs(@buffer, gesture.steps, change.splice, buffer.bytes())
  var lines = put_backs.map(count => buffer.row_at(count.start))
  for count in put_backs {
    invariant buffer.undone() == @buffer.bytes()

    buffer.amend(count)
  }

  prove buffer.bytes() == applied(put_backs, change.splice.on(@buffer.bytes()))

  self = earlier
  match gesture.effect {
    :nothing => {
      buffer.outline = @buffer.outline
      self = Sheet.new(@format, buffer)
    }
    :line_added(row) => {
      @place_caret(@buffer.row_start(row))
      line = copy buffer.bytes()[buffer.row_start(row)..buffer.caret]
      lines.append(@follow(@buffer.change_for(:insert(line)), buffer, []))
    }
    :line_erased(row) => lines.append(@follow(@buffer.line_removal(row, row + 1), buffer, []))
  }

  lines.sort_by(line => -line)
  lines.dedup()
  lines
}

pub fn Sheet.remove_line(edit self) -> List<Size> {
  spec lines = (old self).caret_pass() else (old self).caret_line()
  claim (old self).allows((old self).buffer.line_removal(lines.0, lines.1), @buffer)

  (first, end) = @caret_pass() else @caret_line()
  @apply(@buffer.line_removal(first, end), [])
}

pub fn Sheet.copy_line(edit self) -> List<Size> {
  spec lines = (old self).caret_pass() else (old self).caret_line()
  claim (old self).allows((old self).buffer.line_copy(lines.0, lines.1), @buffer)

  if @caret_pass() is some((first, end)) {
    return @apply(@buffer.line_copy(first, end), @reading.lines[first..end].map(line => line.role))
  }

  (first, end) = @caret_line()
  @apply(@buffer.line_copy(first, end), [])
}

fn Sheet.caret_line(self) -> (Size, Size) {
  row = @buffer.row_at(@buffer.caret)
  (row, row + 1)
}

// Returns the lines of the pass that the caret's line begins, such as a whole test case.
fn Sheet.caret_pass(self) -> (Size, Size)? {
  row = @buffer.row_at(@buffer.caret)
  line = try @reading.lines.get(row)
  pass = @reading.passes[line.pass]
  if not @knows_roles or line.pass == 0 or pass.first_line != row { return none }
  (row, pass.end_line)
}

// `new_roles` is for the lines that the change adds. If it's empty, their place decides.
fn Sheet.apply(edit self, change: Change, new_roles: [Role]) -> List<Size> {
  claim (old self).allows(change, @buffer)

  // No count changes without a notice.
  claim if result.is_empty() { @buffer.bytes() == change.splice.on(old @buffer.bytes()) }

  prove applied([], change.splice.on(@buffer.bytes())) == change.splice.on(@buffer.bytes())
  if change.is_only_a_move() {
    @place_caret(change.caret)
    return []
  }

  var buffer = copy @buffer
  buffer.apply(change)
  @follow(change, buffer, new_roles)
}

// Takes on `buffer`, which has this text with the change made, and brings its counts in step.
fn Sheet.follow(edit self, change: Change, take buffer: Buffer, new_roles: [Role]) -> List<Size> {
  spec typed = (old buffer).bytes()
  claim is_recounted(typed, @buffer.bytes(), old @reading.value, change.splice.start)
  claim @buffer.undone() == (old buffer).undone()
  claim if result.is_empty() { @buffer.bytes() == typed }

  prove applied([], typed) == typed
  plain = Sheet.by_counts(@format, buffer)
  if new_roles.is_empty() and @reading_at_gap(change, buffer) is some(awaiting) {
    self = Sheet.or_with_roles(plain, @read_after(awaiting, change, buffer, []))
    return []
  }

  if not @knows_roles or @is_whole_paste(buffer) or @is_same_layout(plain) {
    self = plain
    return []
  }

  guided = @read_after(@reading.value, change, buffer, new_roles)
  changes_lines = buffer.line_count() != @buffer.line_count()
  line = if changes_lines { change.line } else { buffer.row_at(change.splice.start) }
  place = Place { start: change.splice.start, line, changes_lines }
  corrections = counts.corrections(@reading.value, guided.reading, buffer.bytes(), place)
  if corrections.is_empty() {
    self = Sheet.or_with_roles(plain, guided)
    return []
  }

  for correction in corrections { buffer.amend(correction) }

  prove buffer.bytes() == applied(corrections, typed)
  self = Sheet.with_roles(@format, buffer, guided.reading.roles(), prefers_roles: true)
  corrections.map(correction => plain.buffer.row_at(correction.start))
}

fn Sheet.with_roles(
  format: Frozen<Format>,
  take buffer: Buffer,
  roles: [Role],
  prefers_roles: Bool = false,
) -> Sheet {
  plain = Sheet.by_counts(format, buffer)
  if plain.knows_roles and plain.reading.roles() == roles { return plain }
  guided = Guided.new(format.value, plain.buffer.bytes(), copy roles)
  Sheet.or_with_roles(plain, guided, prefers_roles)
}

// Most keys leave every count right and every line in its role, and then one reading is enough.
fn Sheet.is_same_layout(self, plain: Sheet) -> Bool {
  plain.knows_roles and plain.reading.roles() == @reading.roles()
}

// Lines that are pasted into an empty test are no better known than those of a file just opened.
fn Sheet.is_whole_paste(self, changed: Buffer) -> Bool {
  @buffer.bytes().is_empty() and changed.line_count() > 1
}

// Returns the reading by the roles that were set aside, if the change adds a line where they lack
// one, or goes on with the line above.
fn Sheet.reading_at_gap(self, change: Change, changed: Buffer) -> Reading? {
  outline = try @buffer.outline
  added = changed.line_count() - @buffer.line_count()
  if not outline.is_set_aside or outline.format != @format or added < 0 { return none }
  reading = checker.check(@format.value, @buffer.bytes(), outline.roles)
  is_at_gap = if added > 0 {
    reading.gaps.has(change.line) or counts.awaited_between(reading, change.line) is not none
  } else {
    reading.gaps.has(Size(changed.row_at(change.splice.start) + 1))
  }

  if is_at_gap { reading } else { none }
}

// Reads the changed text, with each line in the role that it had `before`.
fn Sheet.read_after(
  self,
  before: Reading,
  change: Change,
  changed: Buffer,
  new_roles: [Role],
) -> Guided {
  roles = before.roles()
  added = changed.line_count() - @buffer.line_count()
  at = min(change.line, roles.size)
  if added <= 0 or not new_roles.is_empty() {
    kept_from = min(at + max(-added, 0), roles.size)
    return Guided.new(@format.value, changed.bytes(), roles[..at] + new_roles + roles[kept_from..])
  }

  // One new line may be blank so far, but several can show which role fits them.
  choices = counts.roles_for_new_line(before, at, @buffer.row_at(@buffer.caret))
  tries = choices.first_items(if added == 1 { 1 } else { choices.size }).map(role => {
    Guided.new(@format.value, changed.bytes(), roles[..at] + List.filled(added, role) + roles[at..])
  })

  tries.min_by(guided => guided.reading.misfits) else panic("a new line has some role")
}
