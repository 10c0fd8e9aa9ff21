// The commands that edit the open file, or move its caret.
part of app

pub type Command =
  | move(Motion)
  | click(row: Size, column: Size)
  | next_problem
  | press(Typing)
  | remove_line
  | copy_line
  | undo
  | redo

// Returns the place of the first problem after the caret, or else of the first of all.
fn App.next_problem(self) -> Size {
  caret = @open_file().buffer.caret
  @with_problems(problems => {
    problems.first_where(problem => problem.span.start > caret)?.span.start
      else problems.first()?.span.start
      else caret
  })
}

pub fn App.run(edit self, command: Command) {
  @notice = ""
  if @open is none { return @run_on_description(command) }

  problem = @next_problem()
  @change_test(sheet => {
    match command {
      :move(motion) => sheet.move(motion)
      :click(row, column) => sheet.place_caret(sheet.buffer.offset_of(row, column))
      :next_problem => sheet.place_caret(problem)
      :press(typing) => return sheet.press(typing)
      :remove_line => return sheet.remove_line()
      :copy_line => return sheet.copy_line()
      :undo => sheet.undo()
      :redo => sheet.redo()
    }

    []
  })
}

// `change` returns the lines on which it changed a count.
fn App.change_test(edit self, change: fn(edit Sheet) -> List<Size>) {
  edit open = @open else return
  edit judged = @judged else panic("a test is open only under a format")
  recounted = change(edit open.sheet)
  @tests[open.index].set_buffer(open.sheet.buffer)
  judged.verdicts[open.index] = open.sheet.reading().verdict()
  if not recounted.is_empty() {
    lines = recounted.reversed().map(line => "{line + 1}")
    @notice = "Updated the count on line {lines.join(" and ")}."
  }
}

fn App.run_on_description(edit self, command: Command) {
  proved require @open is none

  var buffer = @description.buffer
  row = buffer.row_at(buffer.caret)
  match command {
    :move(motion) => buffer.move(motion)
    :click(clicked, column) => buffer.place_caret(buffer.offset_of(clicked, column))
    :next_problem => buffer.place_caret(@next_problem())
    :press(typing) => buffer.apply(buffer.change_for(typing))
    :remove_line => buffer.apply(buffer.line_removal(row, row + 1))
    :copy_line => buffer.apply(buffer.line_copy(row, row + 1))
    :undo => buffer.undo()
    :redo => buffer.redo()
  }

  @description.set_buffer(buffer)
  @find_mistake()
}
