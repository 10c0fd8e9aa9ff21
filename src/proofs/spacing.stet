// How a text's lines and words change as it's put together.
part of spacing

proof fn words_around_gap(left: [u8], gap: u8, right: [u8]) {
  require is_gap(gap)
  claim words(left + [gap] + right) == words(left) + words(right)

  pieces_around_gap(left, gap, right)
}

proof fn pieces_around_gap(left: [u8], gap: u8, right: [u8]) {
  require is_gap(gap)
  decreases left.size
  claim pieces(left + [gap] + right) == pieces(left) + pieces(right)

  whole = left + [gap] + right
  if left.find_where(byte => is_gap(byte)) is some(at) {
    prove whole.find_where(byte => is_gap(byte)) == at
    pieces_around_gap(left[at + 1..], gap, right)
  }
}

proof fn one_word(word: [u8]) {
  require every byte in word { not is_gap(byte) }
  claim words(word) == if word.is_empty() { [] } else { [word] }
}

// `end` is where the line's first gap is, or its end.
pub proof fn first_word(line: [u8], end: Int) {
  require 0 <= end <= line.size, line.size > 0
  require end == line.size or is_gap(line[end]), every at in 0..end { not is_gap(line[at]) }
  claim words(line) == if end == 0 { words(line[1..]) } else { [line[..end]] + words(line[end..]) }

  one_word(line[..end])
  if end < line.size {
    words_around_gap(line[..end], line[end], line[end + 1..])
    words_around_gap([], line[end], line[end + 1..])
  }
}

// The words between each two line breaks. Unlike `lines`, this keeps the row after the last one.
spec fn rows(text: [u8]) -> List<List<List<u8>>> { text.parts('\n').map(line => words(line)) }

proof fn rows_around_break(above: [u8], below: [u8]) {
  claim rows(above + ['\n'] + below) == rows(above) + rows(below)
}

// Cleaning may drop or change a gap, or add one beside another or at the end of a line.
proof fn rows_around_gap(left: [u8], gap: u8, right: [u8]) {
  require is_gap(gap)
  claim rows(left + [gap] + right) == glued(rows(left), rows(right))

  parts_glued(left, [gap] + right)
  parts_glued([gap], right)
  parts_one([gap], '\n')
  words_around_gap(left.parts('\n')[left.parts('\n').size - 1], gap, right.parts('\n')[0])
}

// Joins two lists of rows, with the last of one and the first of the other as one row.
spec fn glued<T: Exact>(above: List<List<T>>, below: List<List<T>>) -> List<List<T>> {
  if above.is_empty() or below.is_empty() { return above + below }
  above[..above.size - 1] + [above[above.size - 1] + below[0]] + below[1..]
}

proof fn parts_glued(left: [u8], right: [u8]) {
  decreases left.size
  claim (left + right).parts('\n') == glued(left.parts('\n'), right.parts('\n'))

  end = left.find_or_end('\n')
  if end < left.size {
    prove left + right == left[..end] + ['\n'] + (left[end + 1..] + right)
    parts_glued(left[end + 1..], right)
  } else {
    prove (left + right).find_or_end('\n') == left.size + right.find_or_end('\n')
  }
}

proof fn gap_at_line_start(left: [u8], right: [u8]) {
  require left.is_empty() or left[left.size - 1] == '\n'
  claim rows(left + [' '] + right) == rows(left + right)

  prove rows([]) == [[]]

  rows_around_gap([], ' ', right)
  if not left.is_empty() {
    above = left[..left.size - 1]
    rows_around_break(above, [' '] + right)
  }
}

proof fn gap_before_blank(left: [u8], right: [u8]) {
  require right.is_empty() or right[0] == '\n' or is_gap(right[0])
  claim rows(left + [' '] + right) == rows(left + right)

  prove rows([]) == [[]]

  rows_around_gap(left, ' ', right)
  if right.first() is some(next) {
    prove right == [] + [next] + right[1..]
    if next != '\n' {
      rows_around_gap([], next, right[1..])
      rows_around_gap(left, next, right[1..])
    }
  }
}

// A gap that cleaning has read, and hasn't yet written or dropped.
spec fn pending(is_after_gap: Bool) -> [u8] {
  if is_after_gap { [' '] } else { [] }
}

proof fn ending_keeps_words(text: [u8], out: [u8]) {
  require rows(out) == rows(text)
  claim if text.last() is some(last) and last != '\n' {
    words_by_line(out + ['\n']) == words_by_line(text)
  } else if out.last() == text.last() {
    words_by_line(out) == words_by_line(text)
  } else {
    true
  }
}

proof fn empty_line_has_no_words(above: [u8]) {
  require above.is_empty() or above[above.size - 1] == '\n'
  claim words_by_line(above + ['\n']) == words_by_line(above) + [[]]
}
