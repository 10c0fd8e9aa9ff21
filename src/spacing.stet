// The spaces and line breaks of a test file, whatever its values are.

// The bytes that people leave between the values of a line. Only the first belongs there.
pub fn is_gap(byte: u8) -> Bool { byte == ' ' or byte == '\t' or byte == '\r' }

spec fn is_visible(byte: u8) -> Bool {
  byte != ' ' and byte != '\t' and byte != '\r' and byte != '\n'
}

spec fn is_clean_at(text: [u8], at: Int) -> Bool {
  if at < 0 or at >= text.size { return true }
  text[at] != '\t'
    and text[at] != '\r'
    and (text[at] == '\n' or at + 1 < text.size)
    and (text[at] != ' ' or (at > 0 and is_visible(text[at - 1]) and is_visible(text[at + 1])))
}

// There's no tab or carriage return, each space stands alone between two values, and the last
// line is ended.
pub spec fn is_clean(text: [u8]) -> Bool {
  every at in 0..text.size { is_clean_at(text, at) }
}

pub table Flaw    | message: Str {
  tab             | "a tab isn't allowed"
  carriage_return | "a carriage return isn't allowed"
  leading_space   | "a line can't begin with a space"
  trailing_space  | "a line can't end with a space"
  extra_space     | "values are separated by just one space"
  unended_line    | "the last line has no line break"
}

fn flaw_at(text: [u8], at: Size) -> Flaw? {
  require at < text.size
  claim (result is none) == is_clean_at(text, at)

  byte = text[at]
  if byte == '\n' { return none }
  if byte == '\t' { return :tab }
  if byte == '\r' { return :carriage_return }
  if at + 1 == text.size { return :unended_line }
  if byte != ' ' { return none }
  if at == 0 or text[at - 1] == '\n' { return :leading_space }
  if text[at + 1] == '\n' { return :trailing_space }
  if is_gap(text[at - 1]) or is_gap(text[at + 1]) { :extra_space } else { none }
}

// Returns the offset of each byte that's out of place, and what's wrong with it.
pub fn flaws(text: [u8]) -> List<(Size, Flaw)> {
  claim result.is_empty() == is_clean(text)

  var found = List<(Size, Flaw)>()
  for at in 0..text.size {
    if flaw_at(text, at) is some(flaw) { found.push((at, flaw)) }
  }

  found
}

// Returns the same values on the same lines, with clean spacing.
pub fn cleaned(text: [u8]) -> List<u8> {
  claim is_clean(result)
  claim result.filter(byte => is_visible(byte)) == text.filter(byte => is_visible(byte))

  var out = List<u8>(), is_after_gap = false
  for byte in text {
    if is_gap(byte) {
      is_after_gap = true
      continue
    }

    is_inside_line = out.last() is some(previous) and previous != '\n'
    if is_after_gap and is_inside_line and byte != '\n' { out.push(' ') }
    out.push(byte)
    is_after_gap = false
  }

  if text.last() is some(last) and last != '\n' { out.push('\n') }
  out
}
