// The spaces and line breaks of a test file, whatever its values are.
part proofs/spacing

pub const byte_order_mark = "\u{feff}"

// The bytes that people leave between the values of a line. Only the first belongs there.
pub fn is_gap(byte: u8) -> Bool { byte == ' ' or byte == '\t' or byte == '\r' }

spec fn is_visible(byte: u8) -> Bool {
  byte != ' ' and byte != '\t' and byte != '\r' and byte != '\n'
}

spec fn is_clean_at(text: [u8], at: Int) -> Bool {
  if at < 0 or at >= text.size { return true }
  text[at] != '\t'
    and text[at] != '\r'
    and (text[at] == '\n' or at + 1 < text.size)
    and (text[at] != ' ' or (at > 0 and is_visible(text[at - 1]) and is_visible(text[at + 1])))
}

// There's no tab or carriage return, each space stands alone between two values, and the last
// line is ended.
pub spec fn is_clean(text: [u8]) -> Bool {
  every at in 0..text.size { is_clean_at(text, at) }
}

// A line break ends a line, so none begins after the last.
pub spec fn lines(text: [u8]) -> List<List<u8>> {
  parts = text.parts('\n')
  if text.last() is some(last) and last != '\n' { parts } else { parts[..parts.size - 1] }
}

spec fn pieces(line: [u8]) -> List<List<u8>> { line.split_where(byte => is_gap(byte)) }

pub spec fn words(line: [u8]) -> List<List<u8>> { pieces(line).filter(piece => piece.size > 0) }

// What a reader sees in a text, apart from its spacing.
pub spec fn words_by_line(text: [u8]) -> List<List<List<u8>>> {
  lines(text).map(line => words(line))
}

pub table Flaw    | message: Str {
  tab             | "a tab isn't allowed"
  carriage_return | "a carriage return isn't allowed"
  leading_space   | "a line can't begin with a space"
  trailing_space  | "a line can't end with a space"
  extra_space     | "values are separated by just one space"
  unended_line    | "the last line has no line break"
}

fn flaw_at(text: [u8], at: Size) -> Flaw? {
  require at < text.size
  claim (result is none) == is_clean_at(text, at)

  byte = text[at]
  if byte == '\n' { return none }
  if byte == '\t' { return :tab }
  if byte == '\r' { return :carriage_return }
  if at + 1 == text.size { return :unended_line }
  if byte != ' ' { return none }
  if at == 0 or text[at - 1] == '\n' { return :leading_space }
  if text[at + 1] == '\n' { return :trailing_space }
  if is_gap(text[at - 1]) or is_gap(text[at + 1]) { :extra_space } else { none }
}

// Returns the offset of each byte that's out of place, and what's wrong with it.
pub fn flaws(text: [u8]) -> List<(Size, Flaw)> {
  claim result.is_empty() == is_clean(text)

  var found = List<(Size, Flaw)>()
  for at in 0..text.size {
    if flaw_at(text, at) is some(flaw) { found.push((at, flaw)) }
  }

  found
}

// Returns the same values on the same lines, with clean spacing.
pub fn cleaned(text: [u8]) -> List<u8> {
  claim is_clean(result)
  claim result.filter(byte => is_visible(byte)) == text.filter(byte => is_visible(byte))
  claim words_by_line(result) == words_by_line(text)
  claim if is_clean(text) { result == text }

  var out = List<u8>(), is_after_gap = false
  for at, byte in text {
    // What's written, followed by what's left to read, always has the text's own words.
    invariant rows(out + pending(is_after_gap) + text[at..]) == rows(text)
    invariant is_after_gap == (at > 0 and is_gap(text[at - 1]))
    invariant if not is_after_gap { out.last() == text[..at].last() }
    invariant if is_clean(text) { out + pending(is_after_gap) == text[..at] }

    proof if is_gap(byte) or byte == '\n' { gap_before_blank(out, text[at..]) }
    proof if out.is_empty() or out[out.size - 1] == '\n' { gap_at_line_start(out, text[at..]) }
    prove out + [' '] + text[at..] == out + [' '] + [byte] + text[at + 1..]
    if is_gap(byte) {
      proof rows_around_gap(out, byte, text[at + 1..])
      proof rows_around_gap(out, ' ', text[at + 1..])
      is_after_gap = true
      continue
    }

    is_inside_line = out.last() is some(previous) and previous != '\n'
    if is_after_gap and is_inside_line and byte != '\n' { out.push(' ') }
    out.push(byte)
    is_after_gap = false
  }

  proof gap_before_blank(out, [])
  proof ending_keeps_words(text, out)
  if text.last() is some(last) and last != '\n' { out.push('\n') }
  out
}

// Each value is on the line that it was on. Only blank lines at the end may have gone.
pub spec fn keeps_values(before: [u8], after: [u8]) -> Bool {
  (was, now) = (words_by_line(before), words_by_line(after))
  now.size <= was.size and every row in 0..was.size {
    if row < now.size { now[row] == was[row] } else { was[row].is_empty() }
  }
}

// Drops the last line if it's empty, and returns whether it did.
pub fn drop_empty_line(edit text: List<u8>) -> Bool {
  claim words_by_line(old text) == words_by_line(text) + if result { [[]] } else { [] }
  claim if is_clean(old text) { is_clean(text) }

  if text != "\n".bytes and not text.ends_with("\n\n") { return false }
  proof empty_line_has_no_words(text[..text.size - 1])
  text.truncate(text.size - 1)
  true
}
