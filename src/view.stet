// The screen: the open file, the name of the value under the caret, and the file's problems.
import extra/term_ui as ui
import extra/tui { Run, Style }
import ./app { App }
import ./buffer { Buffer }
import ./dialogs { Dialog }
import ./differences
import ./folder
import ./keys
import ./naming { Naming }
import ./pane { Marks, Scroll }
import ./reading { Problem }
import ./saving
import ./sidebar

pub data State { app: App, scroll: Scroll = Scroll {}, dialog: Dialog? = none }

const problem_rows = 3
const min_columns_for_sidebar = 60

const good = Style { color: :green }
const bad = Style { color: :red }
const muted = Style { dim: true }

// This runs again after every key, so the app is changed only inside a handler.
pub fn show(edit state: State, path: Path) {
  // The listed functions have claims on when they ask first.
  claim never uses ui.quit except [dialogs.quit, dialogs.confirm]
  claim never uses saving.save_open except [dialogs.save, dialogs.confirm]
  claim never uses App.show_cleaned except [saving.save_open, saving.save_all]
  claim never uses App.mark_saved except [saving.save_open, saving.save_all]
  claim never uses files except [saving.save_open, saving.save_all, folder.read_again]

  named = caret_value(state.app)
  ui.with_size((columns, rows) => ui.row(height: :fill, () => {
    ui.panel(title(state.app), width: :fill, height: :fill, () => editor(edit state, named))
    if columns >= min_columns_for_sidebar { sidebar.show(state.app, rows) }
  }))

  caret_line(state.app, named)
  state.app.with_problems(problems => problem_list(state.app, problems))
  status_line(state.app)
  if is_control('s') { state.dialog = dialogs.save(edit state.app, path) }
  if is_control('a') { saving.save_all(path, edit state.app) }
  if is_control('n') { state.dialog = dialogs.new_test(edit state.app) }
  if is_control('r') { read_again(edit state.app, path, shows_summary: true) }
  if is_control('o') {
    read_again(edit state.app, path)
    state.dialog = :choose_file(sidebar.open_entry(state.app))
  }

  if is_control('t') {
    read_again(edit state.app, path)
    state.dialog = :limits
  }

  if is_control('g') or ui.is_pressed(:function(1)) { state.dialog = :help }
  if is_control('q') or is_control('c') { state.dialog = dialogs.quit(state.app) }
  if state.dialog is some(dialog) { state.dialog = dialogs.show(dialog, edit state.app, path) }
}

fn read_again(edit app: App, path: Path, shows_summary: Bool = false) {
  found = folder.read_again(path, app.tests)
  summary = if shows_summary { differences.summary(found, app) } else { "" }
  app.take_in(found)
  warning = differences.warning(found, app)
  app.notice = if warning.is_empty() { summary } else { warning }

  // When the runtime refuses a link that leaves the folder, it prints a message over the screen.
  ui.repaint()
}

fn is_control(letter: Char) -> Bool { ui.is_pressed(:char(letter), mods: :ctrl) }

fn status_line(app: App) {
  if not app.notice.is_empty() {
    return ui.label(" {app.notice}", style: Style { color: :yellow })
  }

  ui.label(
    " ^G help  ^S save  ^N new test  ^O open  ^E next problem  ^T limits  ^Q quit",
    style: muted,
  )
}

fn title(app: App) -> Text {
  file = app.open_file()
  if file.is_unsaved() { "{file.name} (not saved)" } else { file.name }
}

fn caret_value(app: App) -> Naming? {
  open = try app.open
  (sheet, caret) = (open.sheet, open.sheet.buffer.caret)
  naming.value_at(sheet.layout.format.value, sheet.reading(), sheet.buffer.row_at(caret), caret)
}

fn editor(edit state: State, named: Naming?) {
  ui.with_size((columns, rows) => {
    gutter = pane.gutter_width(state.app.open_file().buffer)
    ui.on_event(event => {
      if event is :mouse(mouse) and mouse.act is :press(:left) {
        row = state.scroll.row + max(mouse.row, 0)
        state.app.run(:click(row, state.scroll.column + max(mouse.column - gutter, 0)))
      } else {
        state.app.run(keys.command_for(event, rows) else return false)
      }

      true
    })

    state.scroll = state.scroll.following(state.app.open_file().buffer, columns, rows)
    ui.canvas((edit frame) => draw_text(edit frame, state, named))
  })
}

fn draw_text(edit frame: tui.Frame, state: State, named: Naming?) {
  buffer = state.app.open_file().buffer
  state.app.with_problems(problems => {
    related = if problems.get(nearest_problem(problems, buffer)) is some(problem) {
      problem.related[..]
    } else {
      []
    }

    pane.draw(
      edit frame,
      buffer,
      state.scroll,
      Marks { problems, related, named: named?.span },
      row => {
        open = state.app.open else return ""
        naming.line_note(open.sheet.layout.format.value, open.sheet.reading(), row)
      },
    )
  })
}

// Returns the problem that the caret is in, or else the next on or after its line, or the last.
fn nearest_problem(problems: [Problem], buffer: Buffer) -> Size {
  line_start = buffer.row_start(buffer.row_at(buffer.caret))
  problems.find_last_where(problem => problem.span.start <= buffer.caret <= problem.span.end)
    else problems.find_where(problem => problem.span.start >= line_start)
    else max(problems.size - 1, 0)
}

fn caret_line(app: App, named: Naming?) {
  value =
    named else return ui.label(if app.open is none { "" } else { " no value here" }, style: muted)
  var runs: List<Run> = [Run { text: " {value.name}", style: Style { color: :cyan, bold: true } }]
  if not value.meaning.is_empty() { runs.push(Run { text: " {value.meaning}" }) }
  if not value.kind.is_empty() { runs.push(Run { text: " ({value.kind})" }) }
  if not value.place.is_empty() { runs.push(Run { text: " in {value.place}" }) }
  runs.push(Run { text: "  {value.allowed}", style: muted })
  ui.styled_text(runs, wraps: false)
}

fn problem_list(app: App, problems: [Problem]) {
  buffer = app.open_file().buffer
  heading = if not problems.is_empty() {
    "✗ {problems.size.with_noun("problem", "problems")}"
  } else if app.open is none {
    "No mistakes"
  } else {
    "✓ Valid"
  }

  border = if problems.is_empty() { good } else { bad }
  ui.panel(heading, height: :fixed(problem_rows + 2), border_style: border, () => {
    nearest = nearest_problem(problems, buffer)
    first = max(min(nearest, problems.size - problem_rows), 0)
    for at, problem in problems[first..].first_items(problem_rows) {
      line = buffer.row_at(problem.span.start) + 1
      ui.label("line {line}: {problem.message}", style: Style { bold: first + at == nearest })
    }
  })
}
