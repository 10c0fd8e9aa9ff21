// A problem's files as they stand in the editor: its description and its tests. This module knows
// nothing about the screen or the disk.
part app/editing, app/taking_in

import ./buffer { Motion, Typing }
import ./checker
import ./description { Mistake }
import ./file { Contents, File, needs_saving, shows }
import ./format { Format }
import ./limits { StatedLimit, Verdict }
import ./listing { Listing }
import ./reading { Problem, Reading, Span }
import ./sheet { Sheet }

pub const needs_description = "Write and save the description first."

// The format that's in force, and a verdict for each test that could be read.
pub data Judged { format: Frozen<Format>, limits: List<StatedLimit>, verdicts: List<Verdict?> }

// A test's reading is many times its size, so only the open one has a Sheet.
pub data OpenTest { index: Size, sheet: Sheet }

pub type FileId = description | test(index: Size)

pub type App {
  pub readonly description: File,
  // This is about the description as it's being typed.
  pub readonly mistake: Mistake? = none,
  pub readonly tests: List<File>,
  // This comes from the saved description. It's none until there's one with no mistake.
  pub readonly judged: Judged? = none,
  // If this is none, the description is open.
  pub readonly open: OpenTest? = none,
  pub notice: Text = "",
}
  // The mark beside a test is never out of date, and nor are the limits that it reaches.
  claim if @judged is some(judged) {
    judged.verdicts.size == @tests.size and every at in 0..@tests.size {
      is_fresh(judged.verdicts[at], judged.format.value, @tests[at])
    }
  }
  claim if @judged is some(judged) { judged.limits == limits.stated(judged.format.value) }
  // The open test's problems are about that same text, under that same format.
  claim if @open is some(open) {
    open.index < @tests.size
      and @tests[open.index].is_readable()
      and open.sheet.buffer.bytes() == @tests[open.index].buffer.bytes()
      and @judged is some(judged)
      and identical(open.sheet.layout.format, judged.format)
  }
  // A file that isn't open is never changed, dropped or taken for saved, except from the disk or
  // by a save. saving.stet claims what a save does.
  claim every method except [
    show_cleaned,
    mark_saved,
    take_in,
    take_in_description,
    take_in_tests,
  ] {
    @tests.size >= old @tests.size
      and (old @open is none or identical(@description, old @description))
      and every at, was in old @tests { old @open?.index == at or identical(@tests[at], was) }
  }
  // Nor is the open one taken for saved, until it has been written.
  claim every method except [mark_saved, take_in, take_in_description, take_in_tests] {
    @description.original.value == old @description.original.value
      and every at, was in old @tests { @tests[at].original.value == was.original.value }
  }

spec fn is_fresh(kept: Verdict?, format: Format, test: File) -> Bool {
  verdict = kept else return not test.is_readable()
  checked = checker.check(format, test.buffer.bytes())
  test.is_readable()
    and (verdict.problem_count == 0) == checked.is_valid()
    and (verdict.problem_count > 0 or identical(verdict.reached, checked.reached))
}

fn verdict_of(test: File, format: Format) -> Verdict? {
  if test.is_readable() { checker.check(format, test.buffer.bytes()).verdict() } else { none }
}

pub fn App.new(take description_file: File, take tests: List<File>) -> App {
  var app = App { description: description_file, tests }
  app.find_mistake()
  if app.description.is_on_disk { app.adopt_description() }
  app.open_first_test()
  app
}

fn App.find_mistake(edit self) {
  @mistake = none
  _ = description.parse(@description.buffer.bytes()) catch found {
    @mistake = found
    return
  }
}

// Puts the description in force, unless it has a mistake.
fn App.adopt_description(edit self) {
  parsed = description.parse(@description.buffer.bytes()) catch _ { return }
  judged = Judged {
    limits: limits.stated(parsed),
    verdicts: @tests.map(test => verdict_of(test, parsed)),
    format: Frozen.of(parsed),
  }

  if edit @open is some(open) { open.sheet = Sheet.new(judged.format, open.sheet.buffer) }
  @judged = judged
}

fn App.open_first_test(edit self) {
  if @tests.find_where(test => test.is_readable()) is some(first) { @open_test(first) }
}

pub fn App.open_description(edit self) {
  @open = none
  @notice = ""
}

pub fn App.open_test(edit self, index: Size) {
  require index < @tests.size

  if @tests[index].read_error is some(reason) {
    @notice = "Can't read {@tests[index].name}: {reason}."
    return
  }

  judged = @judged else {
    @notice = needs_description
    return
  }

  @notice = if @description.is_edited {
    "Tests are checked against the saved description."
  } else {
    ""
  }

  @open = OpenTest { index, sheet: Sheet.new(judged.format, @tests[index].buffer) }
}

// Adds an empty test, and opens it.
pub fn App.add_test(edit self, name: Str) {
  edit judged = @judged else panic("a test is added only under a format")
  judged.verdicts.push(checker.check(judged.format.value, []).verdict())
  @tests.push(File.new(name, [], is_on_disk: false))
  @open_test(@tests.size - 1)
}

pub fn App.file(self, id: FileId) -> read File {
  match id {
    :description => @description
    :test(index) => @tests[index]
  }
}

pub fn App.open_id(self) -> FileId {
  if @open is some(open) { :test(open.index) } else { :description }
}

pub fn App.open_file(self) -> read File { @file(@open_id()) }

// Calls `look` with the problems of the open file, in the order of its text.
pub fn App.with_problems<T: Owned>(self, look: fn([Problem]) -> T) -> T {
  if @open is some(open) { return look(open.sheet.reading().problems) }
  found = @mistake else return look([])
  look([Problem { span: Span { start: found.at, end: found.at }, message: found.message }])
}

// Returns a test as it would be with clean spacing, and leaves it as it is.
pub fn App.cleaned_test(self, index: Size) -> Sheet {
  require index < @tests.size
  claim sheet.is_clean_copy(@tests[index].buffer.bytes(), result.buffer.bytes())
  claim @judged is some(judged) and identical(result.layout.format, judged.format)

  judged = @judged else panic("a test is edited only under a format")
  var cleaned = if @open is some(open) and open.index == index {
    copy open.sheet
  } else {
    Sheet.new(judged.format, @tests[index].buffer)
  }

  cleaned.clean()
  cleaned
}

// Gives a test the text that came from `cleaned_test`.
pub fn App.show_cleaned(edit self, index: Size, take cleaned: Sheet) {
  require index < @tests.size
  proved require @tests[index].is_readable()
  proved require @judged is some(judged) and identical(cleaned.layout.format, judged.format)
  claim @tests[index].buffer.bytes() == (old cleaned).buffer.bytes()
  claim @differs_only_in(:test(index), old self), identical(@judged?.format, old @judged?.format)

  edit judged = @judged else panic("a test is edited only under a format")
  judged.verdicts[index] = cleaned.reading().verdict()
  @tests[index].set_buffer(cleaned.buffer)
  if edit @open is some(open) and open.index == index { open.sheet = cleaned }
}

// Records that a file's text has been written. A description takes effect then.
pub fn App.mark_saved(edit self, id: FileId) {
  require if id is :test(index) { index < @tests.size }
  claim identical(@file(id).buffer, (old self).file(id).buffer), not needs_saving(@file(id))
  claim @differs_only_in(id, old self)
  claim id is :description or identical(@judged?.format, old @judged?.format)

  match id {
    :description => {
      @description.mark_saved()
      @adopt_description()
    }
    :test(index) => @tests[index].mark_saved()
  }
}

// Every other file is just as it was, and the same one is open.
pub spec fn App.differs_only_in(self, id: FileId, was: App) -> Bool {
  @tests.size == was.tests.size
    and @open?.index == was.open?.index
    and (id is :description or identical(@description, was.description))
    and every at, test in was.tests { id == :test(at) or identical(@tests[at], test) }
}

pub spec fn App.has_no_edits(self) -> Bool {
  every file in [@description] + @tests { file.buffer.text.value == file.original.value }
}

pub fn App.edited_files(self) -> List<File> {
  claim result.is_empty() == @has_no_edits()

  ([@description] + @tests).filter(file => file.is_edited)
}

spec fn reaches(checked: Reading, limit: limits.Limit) -> Bool {
  checked.problems.is_empty() and checked.reached.has(limit)
}

// Returns each stated limit, and the first test that reaches it.
pub fn App.coverage(self) -> List<(Text, Size?)> {
  // A limit is shown as reached just if a fresh check finds a valid test that reaches it.
  claim if @judged is some(judged) {
    result.size == judged.limits.size and every at, stated in judged.limits {
      result[at].0 == stated.text
        and if result[at].1 is some(test) {
          test < @tests.size
            and @tests[test].is_readable()
            and reaches(
              checker.check(judged.format.value, @tests[test].buffer.bytes()),
              stated.limit,
            )
        } else {
          every test in 0..@tests.size {
            not @tests[test].is_readable()
              or not reaches(
                checker.check(judged.format.value, @tests[test].buffer.bytes()),
                stated.limit,
              )
          }
        }
    }
  }

  judged = @judged else return []
  judged.limits.map(stated => (stated.text, limits.first_to_reach(stated.limit, judged.verdicts)))
}
