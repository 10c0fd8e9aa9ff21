// A problem's folder, which has its description and a file for each test.
import file_changes { Snapshot }
import io
import ./app { App }
import ./file { Contents, File }
import ./listing { Listing, leading_number }

const description_name = "format.txt"
const test_ending = ".in"

// A new problem begins with this, which shows most of the language.
const sample_description: [u8] = embed "sample-format.txt"

// A folder that doesn't exist yet is a new problem.
pub fn load(folder: Path) -> App {
  names = test_names(folder)
  description = if read(folder, description_name) is some(text) {
    File.new(description_name, text, is_on_disk: true)
  } else {
    File.new(description_name, copy sample_description, is_on_disk: false)
  }

  tests = names.filter_map(name => File.from_disk(name, try contents(folder, name)))
  App.new(description, listing.in_order(tests))
}

// Every file is read, since one can change and keep its size and time.
pub fn read_again(folder: Path, known: [File]) -> Listing {
  claim never uses files except [files.read]

  var found = Listing { description: contents(folder, description_name), tests: Map() }
  names = test_names(folder) catch e {
    found.error = "{e.reason}"
    known.map(test => test.name)
  }

  for name in names { found.tests[name] = contents(folder, name) else continue }
  found
}

// Hidden files are other programs' locks and the like.
fn test_names(folder: Path) -> List<Text> {
  names = io.list_names(folder) catch io.Error { reason: :missing, .. } { [] }
  names.filter(name => name.ends_with(test_ending) and not name.starts_with("."))
}

// Returns none if nothing has the name, or a folder does. A link that leads nowhere is a failure.
fn read(folder: Path, name: Str) -> List<u8>? {
  path: Path = "{folder}/{name}"
  stat = try io.stat_no_follow(path)
  if stat.kind is :folder { none } else { io.read(path) }
}

fn contents(folder: Path, name: Str) -> Contents? {
  text = read(folder, name) catch e { return :unreadable("{e.reason}") }
  :text(try text)
}

// Writes `text` as `file`. Unless it's told to `overwrite`, this fails with `changed` if the file
// on disk is no longer the one that was last read or saved.
pub fn write(folder: Path, file: File, text: [u8], overwrite: Bool = false) {
  claim before Snapshot.replace_if_unchanged(_, _, written, _) { written == text }
  claim before Snapshot.replace_if_unchanged(expected, _, _, _) {
    overwrite
      or if file.is_on_disk {
        expected.bytes == file.original.value
      } else {
        expected.bytes is none
      }
  }

  claim if succeeds { Snapshot.replace_if_unchanged returned _ }

  path: Path = "{folder}/{file.name}"
  io.make_folders(folder)
  known = if overwrite { file_changes.snapshot(path) } else { last_seen(file) }
  known.replace_if_unchanged(path, text)
}

fn last_seen(file: File) -> Snapshot {
  Snapshot { bytes: if file.is_on_disk { file.original.value } else { none } }
}

// Writes a file's edited text beside it, under a name that's free, and returns that name.
pub fn rescue(folder: Path, name: Str, text: [u8]) -> Text {
  // So it overwrites nothing.
  claim never uses files except [io.make_folders, io.save_new]
  claim if succeeds {
    any io.save_new(_, written, _) returned _ { written == text }
  }

  io.make_folders(folder)
  var attempt = 1, stem = name
  loop {
    tried = if stem.size < name.size {
      "{stem}~{attempt}.unsaved"
    } else if attempt > 1 {
      "{name}.unsaved{attempt}"
    } else {
      "{name}.unsaved"
    }

    io.save_new("{folder}/{tried}", text) catch e {
      match e.reason {
        :exists => attempt += 1
        // The name is too long. Each disk has its own limit.
        :invalid if not stem.is_empty() => stem = stem.first_bytes(stem.size - 1)
        else => fail e
      }

      continue
    }

    return tried
  }
}

// Returns the lowest number that no test's name begins with, as in "03".
pub fn suggested_name(app: App) -> Text {
  taken = Set.of(app.tests.filter_map(file => leading_number(file.name)))
  var number = 1
  while taken.has(number) { number += 1 }
  number.zero_pad(2)
}

const max_new_name_size = 100

pub table BadName | message: Str {
  odd_characters  | "Use letters, digits, dots, - and _, with a letter or a digit first."
  too_long        | "Use at most 100 characters, counting .in."
  taken           | "There's already a test with that name."
}

const name_characters =
  ascii_set_where(c => c is 'a'..='z' | 'A'..='Z' | '0'..='9' | '.' | '-' | '_')

// Returns the file name for a new test, with or without its ending typed.
pub fn new_test_name(app: App, typed: Str) -> Text {
  begins_well = typed.get(0) is some(first) and (first.is_letter() or first.is_digit())
  if not begins_well or typed.bytes.skip(0, name_characters) < typed.size {
    fail BadName.odd_characters
  }

  name = typed.trim_suffix(test_ending) + test_ending
  if name.size > max_new_name_size { fail BadName.too_long }
  if app.tests.any(file => file.name == name) { fail BadName.taken }
  name
}
