// The list of files with each test's verdict, and the limits that no test reaches.
import extra/term_ui as ui
import extra/tui { Run, Style }
import ./app { App }

const width = 24

// Entry 0 is the description, and the tests follow it.
pub fn entry_count(app: App) -> Size { app.tests.size + 1 }

pub fn open_entry(app: App) -> Size {
  if app.open is some(open) { open.index + 1 } else { 0 }
}

pub fn entry(app: App, at: Size, is_highlighted: Bool = false) {
  file = if at == 0 { app.description } else { app.tests[at - 1] }
  mark = if at == 0 { Run { text: "  " } } else { verdict_mark(app, at - 1) }
  name = Run { text: file.name, style: Style { reverse: is_highlighted } }
  unsaved = Run { text: if file.is_unsaved() { " *" } else { "" } }
  ui.styled_text([mark, name, unsaved], wraps: false)
}

fn verdict_mark(app: App, test: Size) -> Run {
  judged = app.judged else return Run { text: "? " }
  verdict = judged.verdicts[test] else return Run { text: "? " }
  if verdict.problem_count == 0 {
    Run { text: "✓ ", style: Style { color: :green } }
  } else {
    Run { text: "✗ ", style: Style { color: :red } }
  }
}

// The files take up to half of the height, and the limits get the rest.
pub fn show(app: App, rows: Size) {
  file_rows = min(entry_count(app), max(rows / 2 - 2, 1))
  ui.column(width: :fixed(width), height: :fill, () => {
    ui.panel("Files", height: :fixed(file_rows + 2), () => files(app, file_rows))
    if app.judged is not none { unreached_limits(app) }
  })
}

// The open file is kept near the middle.
fn files(app: App, rows: Size) {
  open = open_entry(app)
  first = max(min(open - rows / 2, entry_count(app) - rows), 0)
  for at in first..min(first + rows, entry_count(app)) {
    entry(app, at, is_highlighted: at == open)
  }
}

fn unreached_limits(app: App) {
  unreached = app.coverage().filter(((_, test)) => test is none)
  ui.panel("Not reached: {unreached.size}", height: :fill, () => {
    if unreached.is_empty() {
      ui.text("Every limit is reached.", style: Style { color: :green })
    }

    for (text, _) in unreached { ui.label(text, style: Style { color: :yellow }) }
  })
}
