// Finds where a test's lines and words are.
import ./reading { Line, Span }
import ./spacing

// The lines are in the text, and have just what `spacing.lines` says that they do.
pub spec fn are_lines_of(text: [u8], found: [Line]) -> Bool {
  found.size == spacing.lines(text).size and every row in 0..found.size {
    found[row].span.is_inside(text) and found[row].span.of(text) == spacing.lines(text)[row]
  }
}

pub fn split_lines(text: [u8]) -> List<Line> {
  claim are_lines_of(text, result)

  var lines = List<Line>(), start = 0
  while start < text.size {
    spec parts = text.parts('\n')

    invariant if start <= text.size {
      parts[lines.size..] == text[start..].parts('\n') and (start == 0 or text[start - 1] == '\n')
    } else {
      lines.size == parts.size and text.last() is some(last) and last != '\n'
    }

    end = start + text[start..].find_or_end('\n')
    lines.push(Line { span: Span { start, end } })
    start = end + 1
  }

  lines
}

// Any gap separates values here, so that a stray space doesn't hide what they mean.
pub fn split_words(text: [u8], line: Span) -> List<Span> {
  require line.start <= line.end <= text.size
  claim result.map(word => word.of(text)) == spacing.words(line.of(text))

  var words = List<Span>(), at = line.start
  while at < line.end {
    invariant words.map(word => word.of(text)) + spacing.words(text[at..line.end])
      == spacing.words(line.of(text))

    start = at
    while at < line.end and not spacing.is_gap(text[at]) { at += 1 }
    proof spacing.first_word(text[start..line.end], at - start)
    if at > start { words.push(Span { start, end: at }) } else { at += 1 }
  }

  words
}
