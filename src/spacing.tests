type Piece = digit | space | tab | carriage_return | line_break

fn written(pieces: [Piece]) -> List<u8> { pieces.map(piece => "7 \t\r\n"[Int(piece)]) }

// Returns the values of each line that has any, and that line's number.
fn values_by_line(text: [u8]) -> List<(Int, List<u8>)> {
  var values = List<(Int, List<u8>)>()
  for number, line in text.split('\n').list() {
    for word in line.words() { values.push((number, copy word)) }
  }

  values
}

test "each kind of flaw is found at its byte" {
  expect flaws("1 2\n\n3\n").is_empty() and flaws("").is_empty()
  expect flaws("1\t2\r\n") == [(1, :tab), (3, :carriage_return)]
  expect flaws(" 1 \n") == [(0, :leading_space), (2, :trailing_space)]
  expect flaws("1  2") == [(1, :extra_space), (2, :extra_space), (3, :unended_line)]
}

expect cleaned(" 1 \t 2 \r\n\r\n3") == "1 2\n\n3\n"

test "cleaning never joins, splits or moves a value, and leaves clean text alone" (
  pieces: List<Piece>,
) {
  text = written(pieces)
  expect values_by_line(cleaned(text)) == values_by_line(text)
  expect (cleaned(text) == text) == flaws(text).is_empty()
}
