// Saving every file that's unsaved, with no questions.
import io
import tasks
import ./app { App }
import ./checker
import ./file { File, needs_saving }
import ./folder
import ./sheet

type Outcome = saved | not_saved(reason: Text)

spec fn is_valid_in(app: App, text: [u8]) -> Bool {
  app.judged is some(judged) and checker.check(judged.format.value, text).is_valid()
}

// A file is just as it was, or else what it now shows has been written.
spec fn is_kept_or_written(was: File, now: File) -> Bool {
  identical(now, was) or any folder.write(_, file, text) returned _ {
    identical(file, was) and text == now.buffer.bytes() and not needs_saving(now)
  }
}

// The description goes first, so that the tests are judged under it.
pub fn save_all(path: Path, edit app: App) {
  claim never uses files except [folder.write]
  claim before folder.write(_, file, _) { needs_saving(file) }

  // A test is written only if it's valid under the description that's in force afterward.
  claim every folder.write(_, file, text) returned _ {
    identical(file, old app.description)
      or (sheet.is_clean_copy(file.buffer.bytes(), text) and is_valid_in(app, text))
  }

  claim is_kept_or_written(old app.description, app.description)
  claim app.tests.size == old app.tests.size, app.open?.index == old app.open?.index
  claim every at, was in old app.tests { is_kept_or_written(was, app.tests[at]) }

  var report = Report {}
  if app.description.is_unsaved() {
    outcome = save_description(path, edit app)
    report.add(app.description.name, outcome)
  }

  for at in 0..app.tests.size {
    // After a signal nothing more can be saved, and a check can take a second.
    if tasks.is_canceled() { break }
    if not app.tests[at].is_unsaved() { continue }
    outcome = save_test(path, edit app, at)
    report.add(app.tests[at].name, outcome)
  }

  app.notice = report.summary()
}

fn save_description(path: Path, edit app: App) -> Outcome {
  if app.mistake is not none { return :not_saved("has a mistake") }
  folder.write(path, app.description, app.description.buffer.bytes()) catch e { return failure(e) }
  app.mark_description_saved()
  :saved
}

// The editor gets the clean text only once it's on disk. Cleaning alone could bring back the text
// that was last saved, and the test would lose its * though the write had failed.
fn save_test(path: Path, edit app: App, index: Size) -> Outcome {
  proved require index < app.tests.size and needs_saving(app.tests[index])
  claim before folder.write(_, _, text) { is_valid_in(old app, text) }

  cleaned = app.cleaned_test(index)
  if not cleaned.reading().is_valid() { return :not_saved("not valid") }
  folder.write(path, app.tests[index], cleaned.buffer.bytes()) catch e { return failure(e) }
  app.mark_test_saved(index, cleaned)
  :saved
}

fn failure(error: io.Error) -> Outcome {
  :not_saved(if error.reason is :changed { "changed on disk" } else { "{error.reason}" })
}

// `not_saved` has each file's name and reason.
type Report { saved: Size = 0, not_saved: List<Text> = [] }

fn Report.add(edit self, name: Str, outcome: Outcome) {
  match outcome {
    :saved => @saved += 1
    :not_saved(reason) => @not_saved.push("{name} ({reason})")
  }
}

fn Report.summary(self) -> Text {
  saved = "Saved {@saved.with_noun("file", "files")}."
  if not @not_saved.is_empty() { return "{saved} Not saved: {@not_saved.join(", ")}." }
  if @saved == 0 { "Nothing to save." } else { saved }
}
