// Draws a buffer, with line numbers, marks on what's wrong and notes in the margin.
import extra/tui { Frame, Style }
import ./buffer { Buffer }
import ./reading { Problem, Span }

// The first row and column that are shown.
pub data Scroll { row: Size = 0, column: Size = 0 }

// `related` has the values that one problem conflicts with, and `named` is the caret's value.
pub data Marks { problems: [Problem], related: [Span] = [], named: Span? = none }

// These differ in more than color, for a terminal that has none.
const offender_style = Style { color: :red, reverse: true }
const related_style = Style { color: :yellow, underline: true }
const named_style = Style { color: :cyan, bold: true }
const muted = Style { dim: true }

// There's room for a mark, the largest line number and a space.
pub fn gutter_width(buffer: Buffer) -> Size { max("{buffer.row_count()}".size, 2) + 2 }

// Moves as little as will show the caret, in a pane of this size.
pub fn Scroll.following(self, buffer: Buffer, columns: Size, rows: Size) -> Scroll {
  // The last column is kept for the sign that a line goes on.
  width = max(columns - gutter_width(buffer) - 1, 1)
  column = buffer.column()
  Scroll {
    row: nearest_start(@row, buffer.row_at(buffer.caret), max(rows, 1)),
    column: if column < width { 0 } else { nearest_start(@column, column, width) },
  }
}

fn nearest_start(start: Size, shown: Size, size: Size) -> Size {
  max(min(start, shown), shown - size + 1)
}

pub fn draw(
  edit frame: Frame,
  buffer: Buffer,
  scroll: Scroll,
  marks: Marks,
  note: fn(Size) -> Text,
) {
  gutter = gutter_width(buffer)
  shown = Span {
    start: buffer.row_start(scroll.row),
    end: buffer.row_start(scroll.row + frame.rows),
  }

  offenders = marks.problems.filter_map(problem => if touches(problem.span, shown) {
    problem.span
  } else {
    none
  })

  related = marks.related.filter(span => touches(span, shown))

  for row in scroll.row..min(scroll.row + frame.rows, buffer.row_count()) {
    y = row - scroll.row
    line = Span { start: buffer.row_start(row), end: buffer.row_end(row) }
    if row < buffer.line_count() { frame.put(1, y, "{row + 1}".pad_start(gutter - 2), muted) }
    if offenders.any(span => touches(span, line)) {
      frame.put(0, y, "✗", Style { color: :red, bold: true })
    }

    // The last cell stands for the line break.
    width = max(frame.columns - gutter, 0)
    cells = Span {
      start: buffer.offset_of(row, scroll.column),
      end: buffer.offset_of(row, scroll.column + width),
    }

    var styles = List.filled(cells.end - cells.start + 1, Style {})
    if marks.named is some(span) { paint(edit styles, cells.start, span, named_style) }
    for span in related { paint(edit styles, cells.start, span, related_style) }
    for span in offenders {
      is_missing_here = span.start == span.end == line.end
      paint(
        edit styles,
        cells.start,
        Span { ..span, end: span.end + Int(is_missing_here) },
        offender_style,
      )
    }

    end = draw_cells(edit frame, gutter, y, buffer, cells, styles)
    if cells.end < line.end {
      frame.put(frame.columns - 1, y, "›", muted)
    } else {
      draw_note(edit frame, end, y, note(row))
    }
  }

  frame.cursor =
    (gutter + buffer.column() - scroll.column, buffer.row_at(buffer.caret) - scroll.row)
}

// `region` includes its end. An empty span counts as the byte that it's before.
fn touches(span: Span, region: Span) -> Bool {
  span.start <= region.end and max(span.end, span.start + 1) > region.start
}

// `styles` has one for each byte from the offset `first`.
fn paint(edit styles: [Style], first: Size, span: Span, style: Style) {
  for at in max(span.start, first)..min(span.end, first + styles.size) {
    styles[at - first] = style
  }
}

// Returns the column after the last cell.
fn draw_cells(
  edit frame: Frame,
  left: Size,
  y: Int,
  buffer: Buffer,
  cells: Span,
  styles: [Style],
) -> Size {
  var x = left, at = cells.start
  while at < cells.end {
    next = buffer.next_char(at)
    frame.put(x, y, glyph(buffer.bytes()[at..next]), styles[at - cells.start])
    x += 1
    at = next
  }

  frame.put(x, y, " ", styles[at - cells.start])
  x + 1
}

// Every character is shown in one cell, so that none can hide.
fn glyph(bytes: [u8]) -> Text {
  if bytes == "\t".bytes { return "→" }
  if bytes == "\r".bytes { return "␍" }
  if bytes.utf8() is some(char) and tui.display_width(char) == 1 { char } else { "?" }
}

// A note is left out if the text needs its room.
fn draw_note(edit frame: Frame, text_end: Size, y: Int, note: Str) {
  x = max(frame.columns / 2, text_end + 2)
  if x + tui.display_width(note) <= frame.columns { frame.put(x, y, note, muted) }
}
