// Edits tests under made-up descriptions, and checks what the editor changes by itself.
import random { Rng }
import ./buffer { Typing }
import ./model { Model }
import ./reading { Reading }
import ./samples { described, pick }
import ./sheet { Sheet }
import ./typing { opened, paste, text_of, type_keys }

// Doubles a pass, a value or a letter. Returns the text as it would be if no count followed.
fn double(edit sheet: Sheet, counted: model.Counted, start: Size, end: Size) -> Text {
  text = text_of(sheet)
  added = "{if counted is :values { " " } else { "" }}{text[start..end]}"
  if counted is :passes {
    sheet.place_caret(start)
    _ = sheet.copy_line()
  } else {
    sheet.place_caret(end)
    type_keys(edit sheet, added)
  }

  "{text[..end]}{added}{text[end..]}"
}

// Removes one, and returns the text in the same way.
fn remove(edit sheet: Sheet, counted: model.Counted, start: Size, end: Size) -> Text {
  text = text_of(sheet)
  has_space_before = counted is :values and text.get(start - 1) == ' '
  from = start - Int(has_space_before)
  to = end + Int(counted is :values and not has_space_before and text[end] == ' ')
  if counted is :passes {
    sheet.place_caret(start)
    _ = sheet.remove_line()
  } else {
    sheet.place_caret(to)
    for _ in from..to { _ = sheet.press(:backspace) }
  }

  text[..from] + text[to..]
}

test "a count follows each pass, value and letter that comes or goes, and nothing else moves" (
  seed: u64,
) {
  items = samples.new_description(seed)
  var rng = random.new(seed)
  var sheet = opened(described(items), samples.new_test(items, edit rng))
  for _ in 0..10 {
    before = text_of(sheet)
    groups =
      (model.read(items, before) else return).groups.filter(group => not group.parts.is_empty())
    group = rng.choice(groups) else return
    (start, end) = pick(edit rng, group.parts)

    // Without its only letter, a word would give its place to the next value.
    is_added = rng.below(2) == 0 or (group.counted is :letters and group.parts.size == 1)
    typed = if is_added {
      double(edit sheet, group.counted, start, end)
    } else {
      remove(edit sheet, group.counted, start, end)
    }

    wanted = if group.count is some(count) and count.number is some(n) {
      "{typed[..count.start]}{if is_added { n + 1 } else { n - 1 }}{typed[count.end..]}"
    } else {
      typed
    }

    expect text_of(sheet) == wanted

    // If the count has another use, or can't follow, go back and try something else. The model may
    // be able to read such a test by chance, but with other roles than those on the screen.
    if model.read(items, wanted) is none or not sheet.reading().is_lined_up() {
      for _ in 0..if group.counted is :passes { 1 } else { (typed.size - before.size).abs() } {
        sheet.undo()
      }

      expect text_of(sheet) == before
    }
  }
}

test "a test that's typed or pasted from the top comes out just as it was written" (seed: u64) {
  items = samples.new_description(seed)
  var rng = random.new(seed), sheet = opened(described(items), "")
  text = samples.new_test(items, edit rng)
  if model.read(items, text) is none { return }
  lines = text.lines().map(line => "{line}\n")
  typed = pick(edit rng, [lines.size, rng.below(lines.size + 1)])
  type_keys(edit sheet, lines[..typed].join(""))
  paste(edit sheet, lines[typed..].join(""))
  expect text_of(sheet) == text
}

test "replacing a tag with any other changes nothing else" (seed: u64) {
  items = samples.new_description(seed)
  var rng = random.new(seed)
  text = samples.new_test(items, edit rng)
  for tag in (model.read(items, text) else return).tags {
    var sheet = opened(described(items), text)
    (caret, key) = pick(edit rng, [(tag.start, Typing.delete), (tag.end, Typing.backspace)])
    sheet.place_caret(caret)
    for _ in tag.start..tag.end { _ = sheet.press(key) }
    other = pick(edit rng, tag.allowed)
    type_keys(edit sheet, other)
    expect text_of(sheet) == "{text[..tag.start]}{other}{text[tag.end..]}"
  }
}

// `typed` is the text that a plain editor would have after the key. Only Enter, Backspace and
// Delete can end a gesture.
data Pressed { typed: Text, can_end_gesture: Bool }

// Presses any key that edits.
fn press_any(edit sheet: Sheet, edit rng: Rng) -> Pressed {
  var plain = copy sheet.buffer, can_end_gesture = false
  row = plain.row_at(plain.caret)
  if rng.below(4) > 0 {
    typed = pick(edit rng, ["0", "1", "2", "a", "-", " ", " 1", "\n1", "1 1\n", "1\n0\n"])
    key = pick(edit rng, [
      Typing.insert(copy typed.bytes),
      :insert(copy typed.bytes),
      :line_break,
      :backspace,
      :delete,
    ])
    can_end_gesture = key is :line_break | :backspace | :delete
    plain.apply(plain.change_for(key))
    _ = sheet.press(key)
  } else if rng.below(2) == 0 {
    _ = sheet.remove_line()
    plain.apply(plain.line_removal(row, row + plain.line_count() - sheet.buffer.line_count()))
  } else {
    _ = sheet.copy_line()
    plain.apply(plain.line_copy(row, row + sheet.buffer.line_count() - plain.line_count()))
  }

  Pressed { typed: plain.bytes().utf8_lossy(), can_end_gesture }
}

// Returns the place in each text of the values that differ. Nothing else may.
fn differences(typed: Str, shown: Str) -> List<(Span, Span)> {
  blanks = ascii_set(" \n")
  expect typed.bytes.filter(byte => blanks.has(byte))
    == shown.bytes.filter(byte => blanks.has(byte))
  var found = List<(Span, Span)>(), a = 0, b = 0
  while a <= typed.size {
    was = Span { start: a, end: a + typed.bytes[a..].find_in_or_end(blanks) }
    now = Span { start: b, end: b + shown.bytes[b..].find_in_or_end(blanks) }
    if typed[a..was.end] != shown[b..now.end] { found.push((was, now)) }
    (a, b) = (was.end + 1, now.end + 1)
  }

  found
}

fn number_at(text: Str, span: Span) -> Int {
  text[span.start..span.end].to_int() else panic("a count is a number")
}

// A repeat with no passes isn't listed once the checker has stopped.
fn size_now(sheet: Sheet, was: Group) -> Size {
  sheet.reading().groups
      .first_where(now => now.counted == was.counted and now.first_line == was.first_line)?.found
    else 0
}

// Several keys may add up to nothing, or to one line that's pasted or removed beside the caret.
fn is_one_edit_from(earlier: Sheet, sheet: Sheet) -> Bool {
  row = sheet.buffer.row_at(sheet.buffer.caret)
  var pasted = copy earlier
  above = max(row - 1, 0)
  pasted.place_caret(earlier.buffer.row_start(above))
  line = sheet.buffer.bytes()[sheet.buffer.row_start(above)..sheet.buffer.row_start(row)]
  _ = pasted.press(:insert(copy line))
  var texts: List<Text> = [text_of(earlier), text_of(pasted)]
  for at in [row, row + 1] {
    var removed = copy earlier, plain = copy earlier.buffer
    removed.place_caret(plain.row_start(at))
    _ = removed.remove_line()

    // Ctrl-K can't remove just the first line of a case.
    plain.apply(plain.line_removal(at, at + 1))
    texts.extend([text_of(removed), plain.bytes().utf8_lossy()])
  }

  texts.has(text_of(sheet))
}

test "whatever is pressed, the editor changes only a count that was right, and keeps it right" (
  seed: u64,
) {
  items = samples.new_description(seed)
  var rng = random.new(seed)
  var sheet =
    opened(described(items), if rng.below(8) == 0 { "" } else { samples.new_test(items, edit rng) })
  var history = List<Sheet>()
  for _ in 0..15 {
    if rng.below(2) == 0 { sheet.place_caret(rng.below(sheet.buffer.bytes().size + 1)) }
    before = copy sheet
    Pressed { typed, can_end_gesture } = press_any(edit sheet, edit rng)
    for (was, now) in differences(typed, text_of(sheet)) {
      if can_end_gesture and history.any(earlier => is_one_edit_from(earlier, sheet)) { break }
      expect text_of(before).starts_with(typed[..was.end])
      change = number_at(text_of(sheet), now) - number_at(typed, was)
      expect before.reading().groups.any(group => {
        group.source == was
          and group.is_in_step()
          and group.found + change == size_now(sheet, group)
      })

      // Where the model can read the test, it has to agree that this was a count.
      if before.reading().is_lined_up() and model.read(items, text_of(before)) is some(read) {
        expect read.groups.any(group => group.count?.start == was.start)
      }
    }

    if typed == text_of(before) { continue }
    history.push(before)
    var undone = copy sheet
    undone.undo()
    expect text_of(undone) == text_of(before)
    if rng.below(3) == 0 {
      sheet = undone
      _ = history.pop()
    } else {
      undone.redo()
      expect text_of(undone) == text_of(sheet)
    }
  }
}

// Returns a test with any number of faults, under a made-up description.
fn edited_at_random(seed: u64, edit rng: Rng) -> Sheet {
  items = samples.new_description(seed)
  var sheet = opened(described(items), samples.new_test(items, edit rng))
  for _ in 0..pick(edit rng, [0, 0, 1, 3]) {
    sheet.place_caret(rng.below(sheet.buffer.bytes().size + 1))
    _ = press_any(edit sheet, edit rng)
  }

  sheet
}

fn is_same_test(a: Sheet, b: Sheet) -> Bool {
  text_of(a) == text_of(b) and a.reading() == b.reading()
}

test "any line break that's removed and at once put back leaves the test as it was" (seed: u64) {
  var rng = random.new(seed)
  start = edited_at_random(seed, edit rng)
  for row in 0..start.buffer.row_count() - 1 {
    end = start.buffer.row_end(row)
    var sheet = copy start
    (caret, key) = pick(edit rng, [(end, Typing.delete), (end + 1, Typing.backspace)])
    sheet.place_caret(caret)
    _ = sheet.press(key)
    joined = copy sheet
    if text_of(joined) == text_of(start) { continue }  // The last line keeps its break.

    _ = sheet.press(:line_break)
    expect text_of(sheet) == text_of(start)
    expect is_same_test(sheet, start) and sheet.buffer.caret == end + 1
    sheet.undo()
    expect is_same_test(sheet, joined)
  }
}

test "an item can be added after any other once its count is raised, and no count moves" (
  seed: u64,
) {
  items = samples.new_description(seed)
  var rng = random.new(seed)
  wanted = samples.new_test(items, edit rng)
  whole = model.read(items, wanted) else return
  for group in whole.groups.filter(group => group.counted is :passes and group.parts.size > 1) {
    count = group.count else continue
    (start, end) = pick(edit rng, group.parts[1..])
    lower = "{(count.number else panic("a count is a number")) - 1}"
    without = wanted[..count.start] + lower + wanted[count.end..start] + wanted[end..]

    // If the count has another use, this isn't a test with one item fewer.
    others = whole.values.filter(value => not (start <= value.start < end))
    fewer = model.read(items, without) else continue
    if fewer.values.map(value => value.name) != others.map(value => value.name) { continue }

    var sheet = opened(described(items), without)
    sheet.place_caret(count.start)

    // The old count goes last, since a line that lacks it may fit the description another way.
    type_keys(edit sheet, count.text)
    for _ in lower.bytes { _ = sheet.press(:delete) }

    // The item follows a new line break, or is pasted before the next line. A blank one would take
    // the pasted text as its own.
    is_pasted = rng.below(2) == 0
    back = Int(end < wanted.size and (not is_pasted or wanted[end] == '\n'))
    added = wanted[start - back..end - back]
    sheet.place_caret(start - back)
    if is_pasted { paste(edit sheet, added) } else { type_keys(edit sheet, added) }

    expect text_of(sheet) == wanted
    expect is_same_test(sheet, opened(described(items), wanted))
  }
}

// Types a line, with slips that are taken back on the way.
fn type_with_slips(edit sheet: Sheet, line: Str, edit rng: Rng) {
  for byte in line.bytes {
    type_keys(edit sheet, "{Char(byte)}")
    if rng.below(6) > 0 { continue }
    slip = pick(edit rng, ["1", " 1", "a a "])
    type_keys(edit sheet, slip)
    is_undone = rng.below(2) == 0
    for _ in slip.bytes {
      if is_undone { sheet.undo() } else { _ = sheet.press(:backspace) }
    }
  }
}

test "a line that's typed in front of any other, and ended, gives what pasting it does" (
  seed: u64,
) {
  var rng = random.new(seed)
  start = edited_at_random(seed, edit rng)
  lines = text_of(start).split('\n').map(line => copy line)
  for _ in 0..6 {
    row = rng.below(lines.size)
    if lines[row].is_empty() { continue }
    line = pick(edit rng, [lines[row], pick(edit rng, lines)])
    var typed = copy start
    typed.place_caret(start.buffer.row_start(row))
    var pasted = copy typed
    paste(edit pasted, "{line}\n")
    type_with_slips(edit typed, line, edit rng)
    unended = copy typed
    _ = typed.press(:line_break)
    expect text_of(typed) == text_of(pasted)
    expect is_same_test(typed, pasted) and typed.buffer.caret == pasted.buffer.caret
    typed.undo()
    expect is_same_test(typed, unended)
  }
}

// Erases a line and the line break on one side of it, from any place, by Backspace and Delete.
fn erase(edit sheet: Sheet, row: Size, edit rng: Rng) {
  size = sheet.buffer.row_end(row) - sheet.buffer.row_start(row) + 1
  takes_break_above = row == sheet.buffer.line_count() - 1 or (row > 0 and rng.below(2) == 0)
  var after_caret = pick(edit rng, [0, size, rng.below(size + 1)])
  sheet.place_caret(sheet.buffer.row_start(row + 1) - Int(takes_break_above) - after_caret)
  loop {
    // A count before the caret may gain or lose a digit, so that part isn't counted beforehand.
    (buffer, caret) = (sheet.buffer, sheet.buffer.caret)
    has_more = if takes_break_above {
      buffer.row_at(caret) == row
    } else {
      caret > buffer.row_start(row)
    }

    if has_more and (after_caret == 0 or rng.below(2) == 0) {
      _ = sheet.press(:backspace)
    } else if after_caret > 0 {
      _ = sheet.press(:delete)
      after_caret -= 1
    } else {
      return
    }
  }
}

// Returns the lines that are each a whole pass, in a repeat that has several.
fn rows_of(reading: Reading) -> List<Size> {
  var rows = List<Size>()
  for group in reading.groups.filter(group => group.found > 1) {
    :passes(first_rule, _) = group.counted else continue
    for row in group.first_line..group.end_line {
      line = reading.lines[row]
      if line.role == :line(first_rule) and reading.passes[line.pass].end_line == row + 1 {
        rows.push(row)
      }
    }
  }

  rows
}

test "erasing any one of several rows, in any order, gives what Ctrl-K does" (seed: u64) {
  var rng = random.new(seed)
  start = edited_at_random(seed, edit rng)

  // If the last edit erased a part of the row, Ctrl-K would have had to come before that.
  if start.buffer.step(0) is some(step) and step.typed.added_size == 0 { return }
  text = text_of(start)
  lines = text.lines()
  for row in rng.sample(rows_of(start.reading()), 6) {
    // Of two blank lines, the one that goes is the caret's, whichever was meant.
    if [row - 1, row + 1].any(at => lines.get(at) == "") and lines[row] == "" { continue }
    var erased = copy start, removed = copy start
    removed.place_caret(start.buffer.row_start(row))
    _ = removed.remove_line()
    erase(edit erased, row, edit rng)
    expect text_of(erased) == text_of(removed)
    expect is_same_test(erased, removed)
  }
}
