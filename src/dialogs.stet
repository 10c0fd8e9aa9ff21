// The questions that the editor asks. Each function returns the dialog that's open after it.
import extra/term_ui as ui
import ./app { App }
import ./folder

pub type Dialog = save_invalid | overwrite | discard

pub fn save(edit app: App, path: Path) -> Dialog? {
  if app.open is none and app.mistake is not none {
    app.run(:next_problem)
    app.notice = "Not saved: the description has a mistake."
    return none
  }

  app.clean_open_test()
  if app.with_problems(problems => problems.is_empty()) {
    write(edit app, path)
  } else {
    :save_invalid
  }
}

fn write(edit app: App, path: Path, overwrite: Bool = false) -> Dialog? {
  folder.save(path, edit app, overwrite) catch e {
    if e.reason is :changed { return :overwrite }
    app.notice = "Not saved: {e}"
  }

  none
}

pub fn quit(app: App) -> Dialog? {
  if not app.changed_files().is_empty() { return :discard }
  ui.quit()
  none
}

pub fn show(dialog: Dialog, edit app: App, path: Path) -> Dialog? {
  name = app.open_file().name
  question = match dialog {
    :save_invalid => "{name} isn't valid. Save it anyway?"
    :overwrite => "{name} has changed on disk since it was opened. Overwrite it?"
    :discard =>
      "Quit, and lose the changes to {app.changed_files().map(file => file.name).join(", ")}?"
  }

  if not (ask(dialog.name, question) else return dialog) { return none }
  match dialog {
    :save_invalid => write(edit app, path)
    :overwrite => write(edit app, path, overwrite: true)
    :discard => {
      ui.quit()
      none
    }
  }
}

// Returns none until there's an answer.
fn ask(name: Str, question: Str) -> Bool? {
  var answer: Bool? = none
  ui.dialog(name, "", gap: 1, () => {
    ui.text(question)
    if ui.is_pressed(:char('y'), help: "yes") { answer = true }
    if ui.is_pressed(:char('n'), help: "no") or is_canceled() { answer = false }
    ui.key_help()
  })

  answer
}

fn is_canceled() -> Bool {
  ui.is_pressed(:escape) or ui.is_pressed(:char('c'), mods: :ctrl)
}
