// Returns the rows, with each offending cell in <> and each related one in ().
fn drawn(buffer: Buffer, marks: Marks, size: (Size, Size) = (24, 3)) -> List<Text> {
  var frame = Frame.new(size)
  draw(edit frame, buffer, Scroll {}.following(buffer, size.0, size.1), marks, row => if row == 0 {
    "note"
  } else {
    ""
  })

  frame.runs().map(runs => {
    marked = runs.map(run => {
      if run.style == offender_style {
        "<{run.text}>"
      } else if run.style == related_style {
        "({run.text})"
      } else {
        run.text
      }
    })

    copy marked.join("").trim_end()
  })
}

fn problem(start: Size, end: Size) -> Problem { Problem { span: Span { start, end }, message: "" } }

fn holding(text: [u8]) -> Buffer { Buffer.new(copy text) }

test "offenders and the values that they conflict with are marked" {
  marks = Marks { problems: [problem(7, 9)], related: [Span { start: 0, end: 2 }] }
  expect drawn(holding("17 2\n3 17\n"), marks) == ["  1 (17) 2    note", "✗ 2 3 <17>", ""]
}

test "what's missing is marked at the end of its line, or of the text" {
  expect drawn(holding("1\n2\n"), Marks { problems: [problem(3, 3), problem(4, 4)] })[1..]
    == ["✗ 2 2< >", "✗   < >"]
}

test "bytes that would be invisible are shown" {
  expect drawn(holding(concat(["\n1\t\r\u{feff}é\x1b", [0xff]])), Marks { problems: [] })[1]
    == "  2 1→␍?é??"
}

test "the pane scrolls to the caret, and says that a line goes on" {
  var buffer = holding("1\n2\n3\n{"0123456789".repeat(3)}\n")
  buffer.place_caret(6 + 12)
  expect drawn(buffer, Marks { problems: [] }, (10, 2)) == ["  3", "  4 89012›"]
}
