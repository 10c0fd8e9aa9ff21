// The questions that the editor asks. Each function returns the dialog that's open after it.
import extra/term_ui as ui
import extra/tui { Style }
import ./app { App, needs_description }
import ./folder
import ./saving { Consent }
import ./sidebar

pub type Dialog =
  | confirm(Question)
  | name_test(typed: Text, complaint: Text)
  | choose_file(selected: Size)
  | limits
  | help

pub type Question = save_invalid | overwrite | discard

const max_list_rows = 16
const help_text: Str = embed "help.txt"

pub fn save(edit app: App, path: Path) -> Dialog? {
  claim before saving.save_open(_, _, consent) { consent is :nothing }

  save_with(:nothing, edit app, path)
}

fn save_with(consent: Consent, edit app: App, path: Path) -> Dialog? {
  match saving.save_open(path, edit app, consent) {
    :saved => app.notice = "Saved {app.open_file().name}."
    :has_mistake => {
      app.run(:next_problem)
      app.notice = "Not saved: the description has a mistake."
    }
    :not_valid => return :confirm(:save_invalid)
    :changed_on_disk => return :confirm(:overwrite)
    :failed(error) => app.notice = "Not saved: {error}"
  }

  none
}

pub fn quit(app: App) -> Dialog? {
  claim before ui.quit() { app.has_no_edits() }

  if not app.edited_files().is_empty() { return :confirm(:discard) }
  ui.quit()
  none
}

pub fn new_test(edit app: App) -> Dialog? {
  if app.judged is not none { return :name_test(folder.suggested_name(app), "") }
  app.notice = needs_description
  none
}

pub fn show(dialog: Dialog, edit app: App, path: Path) -> Dialog? {
  match dialog {
    :confirm(question) => confirm(question, edit app, path)
    :name_test(typed, complaint) => name_test(typed, complaint, edit app)
    :choose_file(selected) => choose_file(selected, edit app)
    :limits => limits(app)
    :help => help()
  }
}

fn name_test(take typed: Text, take complaint: Text, edit app: App) -> Dialog? {
  var is_entered = false, is_closed = false
  ui.dialog("new", "Name of the new test", () => {
    is_entered = ui.text_input("name", edit typed)
    ui.text(complaint, style: Style { color: :red })
    is_closed = is_canceled()
  })

  if is_closed { return none }
  if not is_entered { return :name_test(typed, complaint) }
  app.add_test(folder.new_test_name(app, typed) catch e { return :name_test(typed, e.message) })
  none
}

fn choose_file(selected: Size, edit app: App) -> Dialog? {
  count = sidebar.entry_count(app)
  var chosen = selected, is_entered = false, is_closed = false
  ui.dialog("open", "Open", height: :fixed(min(count, max_list_rows) + 2), () => {
    chosen = ui.list("files", count, selected, at => sidebar.entry(app, at))
    is_entered = ui.is_pressed(:enter)
    is_closed = is_canceled()
  })

  if is_closed { return none }
  if not is_entered { return :choose_file(chosen) }
  if chosen == 0 { app.open_description() } else { app.open_test(chosen - 1) }
  none
}

fn limits(app: App) -> Dialog? {
  coverage = app.coverage()
  reached = coverage.count(((_, test)) => test is not none)
  var is_closed = false
  title = "Limits that a valid test reaches: {reached} of {coverage.size}"
  ui.dialog(
    "limits",
    title,
    width: :fixed(64),
    height: :fixed(min(coverage.size, max_list_rows) + 2),
    () => {
      ui.scroll_list("rows", coverage.size, at => ui.row(gap: 2, () => {
        (text, test) = coverage[at]
        ui.label(text, width: :fill)
        if test is some(index) {
          ui.label(app.tests[index].name, style: Style { color: :green })
        } else {
          ui.label("not reached", style: Style { color: :yellow })
        }
      }))

      is_closed = is_canceled() or ui.is_pressed(:enter)
    },
  )

  if is_closed { none } else { :limits }
}

fn help() -> Dialog? {
  var is_closed = false
  ui.dialog("help", "Help (Esc closes it)", width: :fit, () => {
    for line in help_text.lines() { ui.label(line) }
    is_closed = is_canceled() or ui.is_pressed(:enter)
  })

  if is_closed { none } else { :help }
}

fn confirm(question: Question, edit app: App, path: Path) -> Dialog? {
  claim before ui.quit() { question is :discard and last ask returned some(true) }
  claim before saving.save_open(_, _, consent) {
    last ask returned some(true) and (consent is :overwriting) == (question is :overwrite)
  }

  name = app.open_file().name
  text = match question {
    :save_invalid => "{name} isn't valid. Save it anyway?"
    :overwrite => "{name} has changed on disk since it was opened. Overwrite it?"
    :discard =>
      "Quit, and lose the changes to {app.edited_files().map(file => file.name).join(", ")}?"
  }

  if not (ask(question.name, text) else return :confirm(question)) { return none }
  match question {
    :save_invalid => save_with(:invalid_test, edit app, path)
    :overwrite => save_with(:overwriting, edit app, path)
    :discard => {
      ui.quit()
      none
    }
  }
}

// Returns none until there's an answer.
fn ask(name: Str, question: Str) -> Bool? {
  var answer: Bool? = none
  ui.dialog(name, "", gap: 1, () => {
    ui.text(question)
    if ui.is_pressed(:char('y'), help: "yes") { answer = true }
    if ui.is_pressed(:char('n'), help: "no") or is_canceled() { answer = false }
    ui.key_help()
  })

  answer
}

fn is_canceled() -> Bool {
  ui.is_pressed(:escape) or ui.is_pressed(:char('c'), mods: :ctrl)
}
