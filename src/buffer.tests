// In these tests, | is the caret.
fn opened(marked: Str) -> Buffer {
  var buffer = Buffer.new(copy marked.replace("|", "").bytes)
  buffer.place_caret(marked.find('|') else panic("there's no caret"))
  buffer
}

fn Buffer.marked(self) -> Text {
  "{@bytes()[..@caret].utf8_lossy()}|{@bytes()[@caret..].utf8_lossy()}"
}

fn typed(marked: Str, keys: [Typing]) -> Text {
  var buffer = opened(marked)
  for key in keys { buffer.apply(buffer.change_for(key)) }
  buffer.marked()
}

fn moved(marked: Str, motions: [Motion]) -> Text {
  var buffer = opened(marked)
  for motion in motions { buffer.move(motion) }
  buffer.marked()
}

test "a text that's typed from the top has one line break at its end, with or without Enter" {
  expect typed("|", [:insert(['1']), :line_break, :insert(['2'])]) == "1\n2|\n"
  expect typed("|", [:insert(['1']), :line_break]) == "1\n|"
  expect typed("1\n|", [:line_break]) == "1\n\n|"
}

test "the last line's break stays, unless the line is blank" {
  expect typed("1\n|", [:backspace, :delete]) == "1|\n"
  expect typed("1\n\n|", [:backspace]) == "1\n|"
  expect typed("1\n|2\n", [:backspace]) == "1|2\n"
  expect typed("|", [:backspace, :delete]) == "|"
}

test "the caret moves by characters, rows and values" {
  expect moved("aé|", [:left]) == "a|é" and typed("a€|\n", [:backspace]) == "a|\n"
  expect moved("123|4\n1\n1234", [:rows(1), :rows(1)]) == "1234\n1\n123|4"
  expect moved("1|2  3\n\n4", [:next_value, :next_value, :next_value]) == "12  3\n\n|4"
  expect moved("12 3\n|4", [:previous_value, :previous_value]) == "|12 3\n4"
}

test "a copy of a line that has no line break is a line of its own" {
  var buffer = opened("1\n2|")
  buffer.apply(buffer.line_copy(1, 2))
  expect buffer.marked() == "1\n2\n|2"
}

type Action = key(Typing) | go_to(i8) | cut_line | copy_line

// Copying a line and joining it to its copy doubles it, so a long run would fill the memory.
type Actions = List<Action> where it.size <= 30

test "undo goes back through every text, and redo comes forward again" (
  start: List<u8>,
  actions: Actions,
) {
  var buffer = Buffer.new(start), texts: List<List<u8>> = [start]
  for action in actions {
    row = buffer.row_at(buffer.caret)
    change = match action {
      :key(key) => buffer.change_for(key)
      :go_to(line) => buffer.only_move(buffer.offset_of(Int(line).floor_mod(buffer.row_count()), 1))
      :cut_line => buffer.line_removal(row, row + 1)
      :copy_line => buffer.line_copy(row, row + 1)
    }

    buffer.apply(change)
    if not change.is_only_a_move() { texts.push(copy buffer.bytes()) }
  }

  for _, text in reverse texts {
    expect buffer.bytes() == text
    buffer.undo()
  }

  for text in texts {
    expect buffer.bytes() == text
    buffer.redo()
  }
}
