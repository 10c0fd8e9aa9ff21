// A text with a caret and an undo history. It's kept as bytes, so that opening a file never hides
// or repairs anything in it.
//
// The caret can rest after the last line break. That row isn't a line until something is typed on
// it, and then it gets a line break of its own.
import ./reading { Outline }
import ./spacing
import ./splice { Replacement, Splice }

// The large parts are frozen, because the interface copies its state for each key.
pub type Buffer {
  pub readonly text: Frozen<List<u8>>,
  pub readonly caret: Size = 0,
  // This is about the text as it stands. A change drops it, and undo and redo bring it back.
  pub outline: Frozen<Outline>? = none,
  // The start of the text, and the offset after each line break.
  row_starts: Frozen<List<Size>>,
  // The column that Up and Down aim for, while they pass through shorter lines.
  goal_column: Size? = none,
  past: List<Frozen<Step<Replacement>>> = [],
  future: List<Frozen<Step<Splice>>> = [],
}

// One step of the history: what was typed, and then the counts that followed, in the order that
// they did. The caret and the outline are those that undoing or redoing the step brings back.
pub data Step<T> { typed: T, recounts: List<T>, caret: Size, outline: Frozen<Outline>? }

pub type Motion =
  | left
  | right
  | rows(Int)
  | line_start
  | line_end
  | text_start
  | text_end
  | next_value
  | previous_value

pub type Typing = insert(List<u8>) | line_break | backspace | delete

// If the change adds or removes lines, `line` is the first of them. The others keep their meaning.
pub data Change { splice: Splice, caret: Size, line: Size }

// Where a change was: its first byte, and the line that it changed or the first that it added or
// removed. `added_lines` is negative if it removed some. The caret had been on `caret_line`.
pub data Place { start: Size, line: Size, added_lines: Int, caret_line: Size }

pub fn Buffer.new(take text: List<u8>) -> Buffer {
  Buffer { row_starts: Frozen.of(find_rows(text)), text: Frozen.of(text) }
}

fn find_rows(text: [u8]) -> List<Size> {
  var starts: List<Size> = [0]
  for at, byte in text {
    if byte == '\n' { starts.push(at + 1) }
  }

  starts
}

pub fn Buffer.bytes(self) -> [u8] { @text.value }

pub fn Buffer.row_count(self) -> Size { @row_starts.size }

pub fn Buffer.line_count(self) -> Size { @row_count() - Int(@is_past_last_line(@bytes().size)) }

fn Buffer.is_past_last_line(self, at: Size) -> Bool { at == @bytes().size and @is_row_start(at) }

fn Buffer.is_row_start(self, at: Size) -> Bool { at == 0 or @bytes()[at - 1] == '\n' }

fn Buffer.is_row_end(self, at: Size) -> Bool { at == @bytes().size or @bytes()[at] == '\n' }

pub fn Buffer.row_at(self, at: Size) -> Size {
  @row_starts.partition_point(start => start <= at) - 1
}

// A row that's past the end begins at the end of the text.
pub fn Buffer.row_start(self, row: Size) -> Size { @row_starts.get(row) else @bytes().size }

pub fn Buffer.row_end(self, row: Size) -> Size {
  if @row_starts.get(row + 1) is some(next) { next - 1 } else { @bytes().size }
}

// Each character takes one column, and so does a byte that isn't part of one.
pub fn Buffer.next_char(self, at: Size) -> Size {
  if @bytes().decode_char(at) is some((_, size)) { at + size } else { min(at + 1, @bytes().size) }
}

fn Buffer.previous_char(self, at: Size) -> Size {
  for size in 2..=min(4, at) {
    if @next_char(at - size) == at { return at - size }
  }

  max(at - 1, 0)
}

pub fn Buffer.column(self) -> Size {
  var column = 0, at = @row_start(@row_at(@caret))
  while at < @caret {
    at = @next_char(at)
    column += 1
  }

  column
}

// Returns the offset of a column, or the end of a row that's shorter.
pub fn Buffer.offset_of(self, row: Size, column: Size) -> Size {
  end = @row_end(row)
  var at = @row_start(row)
  for _ in 0..column {
    if at == end { break }
    at = @next_char(at)
  }

  at
}

pub fn Buffer.place_caret(edit self, at: Size) {
  require at <= @bytes().size

  @caret = at
  @goal_column = none
}

pub fn Buffer.move(edit self, motion: Motion) {
  row = @row_at(@caret)
  column = @goal_column else @column()
  @place_caret(match motion {
    :left => @previous_char(@caret)
    :right => @next_char(@caret)
    :rows(count) => @offset_of((row + count).clamp(0, @row_count() - 1), column)
    :line_start => @row_start(row)
    :line_end => @row_end(row)
    :text_start => 0
    :text_end => @bytes().size
    :next_value => @next_value()
    :previous_value => @previous_value()
  })

  if motion is :rows(_) { @goal_column = column }
}

fn Buffer.is_value_start(self, at: Size) -> Bool {
  not spacing.is_gap(@bytes()[at])
    and not @is_row_end(at)
    and (@is_row_start(at) or spacing.is_gap(@bytes()[at - 1]))
}

fn Buffer.next_value(self) -> Size {
  for at in @caret + 1..@bytes().size {
    if @is_value_start(at) { return at }
  }

  @caret
}

fn Buffer.previous_value(self) -> Size {
  for at in reverse 0..@caret {
    if @is_value_start(at) { return at }
  }

  @caret
}

// Returns what a key would do. It may only move the caret.
pub fn Buffer.change_for(self, typing: Typing) -> Change {
  match typing {
    :insert(bytes) => @insertion(bytes)
    :line_break if @bytes()[@caret..] == "\n".bytes and not @is_at_removed_break() =>
      @only_move(@caret + 1)
    :line_break => @insertion("\n")
    :backspace => @removal(@previous_char(@caret), @caret)
    :delete => @removal(@caret, @next_char(@caret))
  }
}

fn Buffer.only_move(self, caret: Size) -> Change {
  Change { splice: Splice { start: caret, end: caret }, caret, line: @row_at(caret) }
}

fn Buffer.insertion(self, bytes: [u8]) -> Change {
  var added = copy bytes
  is_new_line = @is_past_last_line(@caret)
  if is_new_line and not added.is_empty() and not added.ends_with("\n") { added.push('\n') }
  goes_above = is_new_line or (@is_row_start(@caret) and not @is_row_end(@caret))
  Change {
    splice: Splice { start: @caret, end: @caret, added },
    caret: @caret + bytes.size,
    line: @row_at(@caret) + Int(not goes_above),
  }
}

fn Buffer.removal(self, start: Size, end: Size) -> Change {
  // The last line keeps its line break.
  if @bytes()[start..] == "\n".bytes and not @is_row_start(start) { return @only_move(start) }

  // When two lines are joined, a blank one is what goes. If both are blank, it's the caret's.
  is_upper_removed =
    @is_row_start(start) and (@caret == start or not @is_row_end(end) or @is_past_last_line(end))
  Change {
    splice: Splice { start, end },
    caret: start,
    line: @row_at(start) + Int(not is_upper_removed),
  }
}

// Returns the change that removes the lines from `first` up to `end`.
pub fn Buffer.line_removal(self, first: Size, end: Size) -> Change {
  start = @row_start(first)
  Change { splice: Splice { start, end: @row_start(end) }, caret: start, line: first }
}

// Returns the change that puts a copy of those lines after them.
pub fn Buffer.line_copy(self, first: Size, end: Size) -> Change {
  at = @row_start(end)
  lead = if @is_row_start(at) { "" } else { "\n" }
  added = concat([lead, @bytes()[@row_start(first)..at]])
  Change { splice: Splice { start: at, end: at, added }, caret: at + lead.size, line: end }
}

// Replaces the whole text, and keeps the caret near its row and column.
pub fn Buffer.replace_text(edit self, text: [u8]) {
  claim @bytes() == text

  if text == @bytes() { return }
  (row, column) = (@row_at(@caret), @column())
  @apply(Change {
    splice: Splice { start: 0, end: @bytes().size, added: copy text },
    caret: 0,
    line: 0,
  })

  @place_caret(@offset_of(row, column))
}

pub fn Change.is_only_a_move(self) -> Bool {
  @splice.start == @splice.end and @splice.added.is_empty()
}

// `edited` is this buffer with the change made.
pub fn Buffer.place_of(self, change: Change, edited: Buffer) -> Place {
  (start, added_lines) = (change.splice.start, edited.line_count() - @line_count())
  line = if added_lines == 0 { edited.row_at(start) } else { change.line }
  Place { start, line, added_lines, caret_line: @row_at(@caret) }
}

spec fn all_undone(made: [Replacement], text: [u8]) -> List<u8> {
  last = made.last() else return text
  all_undone(made[..made.size - 1], last.undone(text))
}

spec fn all_applied(splices: [Splice], text: [u8]) -> List<u8> {
  first = splices.first() else return text
  all_applied(splices[1..], first.on(text))
}

spec fn text_before(step: Step<Replacement>, text: [u8]) -> List<u8> {
  step.typed.undone(all_undone(step.recounts, text))
}

spec fn text_after(step: Step<Splice>, text: [u8]) -> List<u8> {
  all_applied(step.recounts, step.typed.on(text))
}

// The text that one undo would bring back.
pub spec fn Buffer.undone(self) -> List<u8> {
  if @past.last() is some(step) { text_before(step.value, @text.value) } else { @text.value }
}

pub fn Buffer.apply(edit self, change: Change) {
  claim @bytes() == change.splice.on((old self).bytes())
  claim change.is_only_a_move() or @undone() == (old self).bytes()

  if change.is_only_a_move() { return @place_caret(change.caret) }
  @take_step(Step { typed: change.splice, recounts: [], caret: change.caret, outline: none })
  @future.clear()
}

// Adds a count's change to the last step, so that one undo takes both back. The caret stays with
// its text.
pub fn Buffer.amend(edit self, splice: Splice) {
  require splice.end <= @caret
  claim @bytes() == splice.on((old self).bytes()), @undone() == (old self).undone()

  var text = copy @bytes()
  recount = splice.apply(edit text)
  @past[@past.size - 1].edit_value(last => last.recounts.push(recount))
  @show(text, @caret + splice.growth(), none)
}

pub fn Buffer.undo(edit self) {
  claim @bytes() == (old self).undone()
  claim if not (old @past).is_empty() {
    @future.last() is some(step) and text_after(step.value, @bytes()) == (old self).bytes()
  }

  step = @past.pop() else return
  var text = copy @bytes()
  (typed, recounts) = take_back(step.value, edit text)
  @future.push(Frozen.of(Step { typed, recounts, caret: @caret, outline: @outline }))
  @show(text, step.caret, step.outline)
}

pub fn Buffer.redo(edit self) {
  step = @future.pop() else return
  @take_step(step.value)
}

fn Buffer.take_step(edit self, step: Step<Splice>) {
  claim @bytes() == text_after(step, (old self).bytes()), @undone() == (old self).bytes()

  var text = copy @bytes(), recounts = List<Replacement>()
  typed = step.typed.apply(edit text)
  for recount in step.recounts { recounts.push(recount.apply(edit text)) }

  @past.push(Frozen.of(Step { typed, recounts, caret: @caret, outline: @outline }))
  @show(text, step.caret, step.outline)
}

// Returns the splices that would take the step again: the one that was typed, and the recounts.
fn take_back(step: Step<Replacement>, edit text: List<u8>) -> (Splice, List<Splice>) {
  claim text == text_before(step, old text)
  claim all_applied(result.1, result.0.on(text)) == old text

  var recounts = List<Splice>()
  for recount in reverse step.recounts {
    invariant all_applied(recounts, text) == old text

    recounts.insert(0, recount.take_back(edit text))
  }

  (step.typed.take_back(edit text), recounts)
}

fn Buffer.show(edit self, take text: List<u8>, caret: Size, take outline: Frozen<Outline>?) {
  @row_starts = Frozen.of(find_rows(text))
  @text = Frozen.of(text)
  @outline = outline
  @place_caret(caret)
}

// The latest step has age 0.
pub fn Buffer.step(self, age: Size) -> read Step<Replacement>? {
  (try @past.get(@past.size - 1 - age)).value
}

// A count had this value until it followed one of the last few steps.
pub spec fn Buffer.has_recounted(self, value: [u8], steps: Size) -> Bool {
  any at, step in @past {
    at >= @past.size - steps and any recount in step.recounts { recount.removed == value }
  }
}

// The latest step removed just a line break, from where the caret is.
pub fn Buffer.is_at_removed_break(self) -> Bool {
  step = @step(0) else return false
  step.typed.removed == "\n".bytes
    and step.typed.added_size == 0
    and @caret == step.typed.start + step.recounts.sum(recount => recount.growth())
}

// Returns the text, the caret and the outline as they were some steps ago, with no history.
pub fn Buffer.rewound(self, steps: Size) -> Buffer {
  require 1 <= steps <= @past.size

  latest = @past.last_items(steps)
  var text = copy @bytes()
  for _, step in reverse latest { _ = take_back(step.value, edit text) }

  Buffer { ..Buffer.new(text), caret: latest[0].caret, outline: latest[0].outline }
}
