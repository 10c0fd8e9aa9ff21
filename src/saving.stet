// Saving the open file, at Ctrl-S, and every file that's unsaved, at Ctrl-A.
//
// Both clean a test, write it and mark it as saved. Ctrl-S shows the cleaning at once, so that its
// questions are about the text on the screen. Ctrl-A shows it only after the write, so that a file
// which it doesn't save is left just as it was.
import io
import tasks
import ./app { App }
import ./checker
import ./file { File, needs_saving }
import ./folder
import ./sheet

pub type Outcome = saved | has_mistake | not_valid | changed_on_disk | failed(io.Error)

// What the user has said yes to. Overwriting is asked about last, so it covers an invalid test too.
pub type Consent = nothing | invalid_test | overwriting

pub fn save_open(path: Path, edit app: App, consent: Consent) -> Outcome {
  spec was = (old app).open_file()
  claim never uses files except [folder.write]
  claim before folder.write(_, _, text, _) {
    if (old app).open is none {
      text == was.buffer.bytes()
    } else {
      sheet.is_clean_copy(was.buffer.bytes(), text)
    }
  }

  // Only the file that was last read or saved is replaced, unless the user has said otherwise.
  claim before folder.write(_, file, _, overwrite) {
    overwrite == (consent is :overwriting)
      and file.is_on_disk == was.is_on_disk
      and file.original.value == was.original.value
  }

  claim before App.mark_saved(_, _) { folder.write returned _ }

  // What's on the screen afterward is what was written.
  claim if result is :saved {
    any folder.write(_, _, text, _) returned _ { text == app.open_file().buffer.bytes() }
  }

  // A test is cleaned whatever comes of the save, and no other file is touched.
  claim if (old app).open is not none {
    sheet.is_clean_copy(was.buffer.bytes(), app.open_file().buffer.bytes())
  }

  claim app.differs_only_in((old app).open_id(), old app)

  id = app.open_id()
  if id is :test(index) { app.show_cleaned(index, app.cleaned_test(index)) }
  if consent is :nothing and app.with_problems(problems => not problems.is_empty()) {
    return if id is :description { :has_mistake } else { :not_valid }
  }

  file = app.file(id)
  folder.write(path, file, file.buffer.bytes(), overwrite: consent is :overwriting) catch e {
    return failure(e)
  }

  app.mark_saved(id)
  :saved
}

spec fn is_valid_in(app: App, text: [u8]) -> Bool {
  app.judged is some(judged) and checker.check(judged.format.value, text).is_valid()
}

// A file is just as it was, or else what it now shows has been written.
spec fn is_kept_or_written(was: File, now: File) -> Bool {
  identical(now, was) or any folder.write(_, file, text, _) returned _ {
    identical(file, was) and text == now.buffer.bytes() and not needs_saving(now)
  }
}

// The description goes first, so that the tests are judged under it.
pub fn save_all(path: Path, edit app: App) {
  claim never uses files except [folder.write]
  claim before folder.write(_, file, _, overwrite) { needs_saving(file) and not overwrite }

  // A test is written only if it's valid under the description that's in force afterward.
  claim every folder.write(_, file, text, _) returned _ {
    identical(file, old app.description)
      or (sheet.is_clean_copy(file.buffer.bytes(), text) and is_valid_in(app, text))
  }

  claim is_kept_or_written(old app.description, app.description)
  claim app.tests.size == old app.tests.size, app.open?.index == old app.open?.index
  claim every at, was in old app.tests { is_kept_or_written(was, app.tests[at]) }

  var report = Report {}
  if app.description.is_unsaved() {
    outcome = save_description(path, edit app)
    report.add(app.description.name, outcome)
  }

  for at in 0..app.tests.size {
    // After a signal nothing more can be saved, and a check can take a second.
    if tasks.is_canceled() { break }
    if not app.tests[at].is_unsaved() { continue }
    outcome = save_test(path, edit app, at)
    report.add(app.tests[at].name, outcome)
  }

  app.notice = report.summary()
}

fn save_description(path: Path, edit app: App) -> Outcome {
  if app.mistake is not none { return :has_mistake }
  folder.write(path, app.description, app.description.buffer.bytes()) catch e { return failure(e) }
  app.mark_saved(:description)
  :saved
}

// Cleaning alone could bring back the text that was last saved. If that were shown first, the test
// would lose its * though the write had failed.
fn save_test(path: Path, edit app: App, index: Size) -> Outcome {
  proved require index < app.tests.size and needs_saving(app.tests[index])
  claim before folder.write(_, _, text, _) { is_valid_in(old app, text) }

  cleaned = app.cleaned_test(index)
  if not cleaned.reading().is_valid() { return :not_valid }
  folder.write(path, app.tests[index], cleaned.buffer.bytes()) catch e { return failure(e) }
  app.show_cleaned(index, cleaned)
  app.mark_saved(:test(index))
  :saved
}

fn failure(take error: io.Error) -> Outcome {
  if error.reason is :changed { :changed_on_disk } else { :failed(error) }
}

// `not_saved` has each file's name and reason.
type Report { saved: Size = 0, not_saved: List<Text> = [] }

fn Report.add(edit self, name: Str, outcome: Outcome) {
  reason: Text = match outcome {
    :saved => {
      @saved += 1
      return
    }
    :has_mistake => "has a mistake"
    :not_valid => "not valid"
    :changed_on_disk => "changed on disk"
    :failed(error) => "{error.reason}"
  }

  @not_saved.push("{name} ({reason})")
}

fn Report.summary(self) -> Text {
  saved = "Saved {@saved.with_noun("file", "files")}."
  if not @not_saved.is_empty() { return "{saved} Not saved: {@not_saved.join(", ")}." }
  if @saved == 0 { "Nothing to save." } else { saved }
}
