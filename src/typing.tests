// Opens a test in a Sheet and types into it. In a marked text, | is the caret.
import ./buffer { Buffer }
import ./description
import ./sheet { Sheet }

pub const list = "n: 0..20\na[n]: 1..99"
pub const lists = "m: 1..9\nrepeat m \{\nk: 0..20, b[k]: 0..99\n}"
pub const grid = "n: 1..9, m: 1..9\nrepeat n \{\nrow: word [#.] m\n}"
pub const matrix = "n: 1..9, m: 1..9\nrepeat n \{\na[m]: 0..99\n}"
pub const weighted = "repeat 2 \{\nn: 1..9\na[n]: 1..9\nrepeat n - 1 \{\nu: 1..n, v: 1..n\n}\n}"
pub const sample: Str = embed "sample-format.txt"

pub const cases = """
  t: 1..9
  repeat t \{
    n: 1..20, k: 0..9
    repeat n - 1 \{
      u: 1..n, v: 1..n
    }
  }
  """

pub const graphs = """
  t: 1..9
  repeat t as case \{
    n: 1..9, m: 0..9
    repeat m as edge \{
      u: 1..n, v: 1..n
    }
  }
  """

// If the text has no mark, the caret is at its start.
pub fn opened(described: Str, marked: Str) -> Sheet {
  var sheet = Sheet.new(
    Frozen.of(description.parse(described)),
    Buffer.new(copy marked.replace("|", "").bytes),
  )
  sheet.place_caret(marked.find('|') else 0)
  sheet
}

// Capitals stand for keys: Backspace, X for Delete, Kill a line, Copy it, Undo, Redo, Down and End.
pub fn type_keys(edit sheet: Sheet, keys: Str) {
  for key in keys.bytes {
    match key {
      'B' => _ = sheet.press(:backspace)
      'X' => _ = sheet.press(:delete)
      'K' => _ = sheet.remove_line()
      'C' => _ = sheet.copy_line()
      'U' => sheet.undo()
      'R' => sheet.redo()
      'D' => sheet.move(:rows(1))
      'E' => sheet.move(:line_end)
      '\n' => _ = sheet.press(:line_break)
      else => _ = sheet.press(:insert([key]))
    }
  }
}

pub fn paste(edit sheet: Sheet, text: Str) { _ = sheet.press(:insert(copy text.bytes)) }

pub fn text_of(sheet: Sheet) -> Text { sheet.buffer.bytes().utf8_lossy() }

pub fn with_caret(sheet: Sheet) -> Text {
  (text, caret) = (sheet.buffer.bytes(), sheet.buffer.caret)
  "{text[..caret].utf8_lossy()}|{text[caret..].utf8_lossy()}"
}

pub fn messages(sheet: Sheet) -> List<Text> {
  sheet.reading().problems.map(problem => problem.message)
}

pub fn typed(described: Str, marked: Str, keys: Str) -> Text {
  var sheet = opened(described, marked)
  type_keys(edit sheet, keys)
  with_caret(sheet)
}

pub fn pasted(described: Str, marked: Str, text: Str) -> Text {
  var sheet = opened(described, marked)
  paste(edit sheet, text)
  with_caret(sheet)
}

// Returns the test after the keys, which has to be valid.
pub fn valid_after(described: Str, marked: Str, keys: Str) -> Text {
  var sheet = opened(described, marked)
  type_keys(edit sheet, keys)
  expect sheet.reading().is_valid()
  text_of(sheet)
}
