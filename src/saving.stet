// Saving every file that's unsaved, with no questions.
import io
import ./app { App }
import ./folder

type Outcome = saved | not_saved(reason: Text)

// The description goes first, so that the tests are judged under it.
pub fn save_all(path: Path, edit app: App) {
  var report = Report {}
  if app.description.is_unsaved() {
    outcome = save_description(path, edit app)
    report.add(app.description.name, outcome)
  }

  for at in 0..app.tests.size {
    if not app.tests[at].is_unsaved() { continue }
    outcome = save_test(path, edit app, at)
    report.add(app.tests[at].name, outcome)
  }

  app.notice = report.summary()
}

fn save_description(path: Path, edit app: App) -> Outcome {
  if app.mistake is not none { return :not_saved("has a mistake") }
  folder.write(path, app.description, app.description.buffer.bytes()) catch e { return failure(e) }
  app.mark_description_saved()
  :saved
}

// The editor gets the clean text only once it's on disk. Cleaning alone could bring back the text
// that was last saved, and the test would lose its * though the write had failed.
fn save_test(path: Path, edit app: App, index: Size) -> Outcome {
  cleaned = app.cleaned_test(index)
  if not cleaned.reading.is_valid() { return :not_saved("not valid") }
  folder.write(path, app.tests[index], cleaned.buffer.bytes()) catch e { return failure(e) }
  app.mark_test_saved(index, cleaned)
  :saved
}

fn failure(error: io.Error) -> Outcome {
  :not_saved(if error.reason is :changed { "changed on disk" } else { "{error.reason}" })
}

// `not_saved` has each file's name and reason.
type Report { saved: Size = 0, not_saved: List<Text> = [] }

fn Report.add(edit self, name: Str, outcome: Outcome) {
  match outcome {
    :saved => @saved += 1
    :not_saved(reason) => @not_saved.push("{name} ({reason})")
  }
}

fn Report.summary(self) -> Text {
  saved = "Saved {@saved.with_noun("file", "files")}."
  if not @not_saved.is_empty() { return "{saved} Not saved: {@not_saved.join(", ")}." }
  if @saved == 0 { "Nothing to save." } else { saved }
}
