// What the editor shows of a folder that other programs fill.
import file_details
import io
import random { Rng }
import system { FakeDisk }
import ./app { App }
import ./buffer { Buffer }
import ./checker
import ./description
import ./file { File }
import ./folder
import ./problems { make_problem, on_disk, remove_file, write_file }
import ./samples { pick }
import ./screens { Screen, cancel, down, end, limits, new, open, quit, reread, save, undo, up }

with Fs, Disk, FileInfo, FileControl = FakeDisk.new()

const list = "n: 1..5\na[n]: 0..9\n"

type Obstacle =
  | dangling_link
  | link_outside
  | link_to_folder
  | link_loop
  | no_permission
  | no_lookup

fn block(name: Str, obstacle: Obstacle) {
  remove_file(name)
  path: Path = "p/{name}"
  match obstacle {
    :dangling_link => file_details.make_symlink("nowhere", path)
    :link_outside => {
      io.save("elsewhere.in", "5\n0 9 1 1 1\n")
      file_details.make_symlink("../elsewhere.in", path)
    }
    :link_to_folder => {
      io.make_folders("p/old")
      file_details.make_symlink("old", path)
    }
    :link_loop => {
      if not io.exists("p/loop") { file_details.make_symlink("loop", "p/loop") }
      file_details.make_symlink("loop", path)
    }
    :no_permission => {
      write_file(name, "5\n0 9 1 1 1\n")
      file_details.chmod(path, 0o200)
    }
    :no_lookup => {
      write_file(name, "5\n0 9 1 1 1\n")
      Fs.denied = Fs.denied + ["p/{name}"]
    }
  }
}

test "links that lead nowhere, or out of the folder, don't keep the other tests from opening" {
  make_problem(list, ["1\n1\n"])
  block("2.in", :dangling_link)
  block("3.in", :link_outside)
  var screen = Screen.start()
  expect screen.listed() == ["✓ 1.in", "? 2.in", "? 3.in"]
  expect screen.unreached() == ["n = 5", "a = 0", "a = 9"]
  expect screen.bottom_line("{open}{down}\r") == "Can't read 2.in: no such file or folder."
  expect screen.open_name() == "1.in"
  expect screen.after("{new}\x7f\x7f2\r").contains("already a test")
}

test "whichever tests can't be read, for whatever reason, the first of the rest opens" {
  make_problem(list, ["1\n1\n", "1\n1\n"])
  obstacle = each(Obstacle.all)
  (is_first_blocked, is_second_blocked, opened) =
    each((true, false, "2.in"), (false, true, "1.in"), (true, true, "format.txt"))
  if is_first_blocked { block("1.in", obstacle) }
  if is_second_blocked { block("2.in", obstacle) }
  var screen = Screen.start()
  expect screen.listed() == [
    if is_first_blocked { "? 1.in" } else { "✓ 1.in" },
    if is_second_blocked { "? 2.in" } else { "✓ 2.in" },
  ]

  expect screen.open_name() == opened and screen.unreached().has("n = 5")
  toward_blocked = if opened == "2.in" { up } else { down }
  expect screen.bottom_line("{open}{toward_blocked}\r").starts_with("Can't read ")
  expect screen.open_name() == opened
}

test "a test that can't be read isn't taken for an empty one" {
  write_file("format.txt", "repeat 0 \{\nx: 1\n}\npromise sum(x) <= 0\n")
  block("1.in", :dangling_link)
  var blocked = Screen.start()
  expect blocked.listed() == ["? 1.in"] and blocked.unreached() == ["sum(x) = 0"]
  write_file("1.in", "")
  var empty = Screen.start()
  expect empty.listed() == ["✓ 1.in"] and empty.after("").contains("Not reached: 0")
}

test "a byte order mark may begin the description, but not a test" {
  var screen = Screen.new("\u{feff}{list}", ["1\n1\n", "\u{feff}1\n1\n"])
  expect screen.listed() == ["✓ 1.in", "✗ 2.in"]
}

test "a test that's generated anew loses its old text, its mark and its limits" {
  var screen = Screen.new(list, ["1\n1\n"])
  write_file("1.in", "1\n77\n")
  expect screen.after(limits).contains("0 of 4")
  expect screen.after("\r").contains("77") and screen.listed() == ["✗ 1.in"]
  _ = screen.after("{undo}{quit}")
  expect screen.open_text() == "1\n77\n" and screen.session.has_quit()
}

test "if the open test has gone and another has come, that one opens" {
  var screen = Screen.new(list, ["1\n1\n"])
  remove_file("1.in")
  write_file("2.in", "5\n0 9 1 1 1\n")
  expect screen.bottom_line(reread) == "Read the folder again: 0 changed, 1 came, 1 went."
  expect screen.listed() == ["✓ 2.in"] and screen.open_name() == "2.in"
  expect screen.unreached() == ["n = 1"]
}

test "unsaved changes outlast a change on disk, and saving still asks" {
  var screen = Screen.new(list, ["1\n1\n"])
  _ = screen.after("{down}{end} 2")
  write_file("1.in", "1\n5\n")
  expect screen.bottom_line(reread) == "1.in changed on disk. Your unsaved text is kept."
  expect screen.open_text() == "2\n1 2\n"
  expect screen.after(save).contains("Overwrite it?")
  _ = screen.after("n")
  expect on_disk("1.in") == "1\n5\n"
}

test "a description from the disk takes effect, unless it has a mistake" {
  var screen = Screen.new(list, ["1\n1\n"])
  write_file("format.txt", "n: 1..5\na[n]: 2..9\n")
  expect screen.bottom_line(reread) == "Read the folder again: 1 changed, 0 came, 0 went."
  expect screen.listed() == ["✗ 1.in"]
  write_file("format.txt", "n: 1..\n")
  expect screen.bottom_line(reread) == "format.txt has a mistake. The old rules stay."
  expect screen.listed() == ["✗ 1.in"] and screen.after("\t").contains("a[1]  2..9")
}

test "an unchanged test keeps its caret and its history, and its count still follows" {
  var screen = Screen.new(list, ["1\n1\n"])
  _ = screen.after("{down}{end} 2{each("", save)}{reread} 3")
  expect screen.open_text() == "3\n1 2 3\n"
  _ = screen.after(undo.repeat(4))
  expect screen.open_text() == "1\n1\n"
}

test "a warning about the description and one about a test fit on the bottom line together" {
  var screen = Screen.new(list, ["1\n1\n"])
  write_file("format.txt", "n: 1..\n")
  write_file("1.in", "1\n5\n")
  expect screen.bottom_line("0{reread}")
    .starts_with("format.txt has a mistake. 1.in changed on disk. The old rules stay.")
}

test "no other key reads the folder" {
  var screen = Screen.new(list, ["1\n1\n"])
  write_file("format.txt", "n: 2..5\n")
  write_file("2.in", "")
  _ = screen.after("{down}{end} 2{undo}{undo}\x05\x07\r{new}{cancel}{save}")
  expect screen.listed() == ["✓ 1.in"]
}

test "Ctrl-R counts the files that changed, came and went, and only since the last reading" {
  make_problem(list, ["1\n1\n"])
  for name in ["2.in", "3.in", "4.in"] { write_file(name, "") }
  for name in ["5.in", "6.in"] { block(name, :dangling_link) }
  var screen = Screen.start()
  for name in ["2.in", "5.in", "7.in"] { write_file(name, "1\n1\n") }
  for name in ["3.in", "8.in"] { block(name, :no_permission) }
  remove_file("4.in")
  expect screen.bottom_line(reread) == "Read the folder again: 3 changed, 2 came, 1 went."
  expect screen.bottom_line(reread) == "Read the folder again: 0 changed, 0 came, 0 went."
}

test "a description that's mended from outside takes effect, though none was in force" {
  var screen = Screen.new("n: 1..\n", ["1\n1\n"])
  expect screen.bottom_line(reread) == "format.txt has a mistake."
  write_file("format.txt", list)
  expect screen.after(reread).contains("No mistakes") and screen.listed() == ["✓ 1.in"]
}

test "a new problem's sample is kept, and doesn't overwrite a description that has come" {
  var screen = Screen.start()
  sample = screen.open_text()
  expect screen.bottom_line(reread) == "Read the folder again: 0 changed, 0 came, 0 went."
  expect not io.exists("p")
  make_problem(list, ["1\n1\n"])
  expect screen.bottom_line(reread) == "format.txt changed on disk. Your unsaved text is kept."
  expect screen.open_text() == sample and screen.listed() == ["? 1.in"]
  expect screen.after(save).contains("Overwrite it?")
}

test "no mark outlasts a folder that's gone or can't be listed, but unsaved work does" {
  var screen = Screen.new(list, ["1\n1\n", "1\n1\n"])
  _ = screen.after("{down}{end} 2")
  io.remove_tree("p")
  file_details.make_symlink("p", "p")
  expect screen.bottom_line(reread).starts_with("Can't list the folder: ")
  expect screen.listed() == ["✓ 1.in *", "? 2.in"]
  io.remove("p")
  expect screen.bottom_line(reread).starts_with("format.txt is gone. 1.in changed on disk.")
  expect screen.listed() == ["✓ 1.in *"] and screen.open_text() == "2\n1 2\n"
}

test "nothing is saved through a link, even after a yes" {
  var screen = Screen.new(list, ["1\n1\n"])
  _ = screen.after("{down}{end} 2")
  remove_file("1.in")
  write_file("target", "1\n1\n")
  Fs.files["target"] = copy "1\n1\n".bytes
  target: Path = if each(true, false) { "target" } else { "../target" }
  file_details.make_symlink(target, "p/1.in")
  if screen.after("{reread}{save}").contains("Overwrite it?") { _ = screen.after("y") }
  expect screen.bottom_line("").starts_with("Not saved: ")
  expect Fs.files["p/target"] == "1\n1\n" and Fs.files["target"] == "1\n1\n"
}

// These are in the order of a restart. Ctrl-N suggests the ones that begin with 0.
const test_names: List<Text> = ["01.in", "1.in", "02.in", "03.in", "9.in", "10.in", "a.in"]
const test_texts: List<Text> = ["1\n1\n", "1\n0\n", "1\nx\n", "2\n9 9\n", ""]
const descriptions: List<Text> = [list, "# Same.\n{list}", "n: 1..5\na[n]: 2..9\n", "n: 1..\n"]

// The sidebar has room to list all of those tests.
const tall = (80, 28)

// `seen` has the text that the editor last read from each file, or wrote to it. `rules` is the
// description that should be in force.
data Model { seen: Map<Text, Text>, rules: Text }

fn file_named(app: App, name: Str) -> File? {
  ([app.description] + app.tests).first_where(file => file.name == name)
}

fn text_of(file: File?) -> Text? {
  found = try file
  if found.is_readable() { found.buffer.bytes().utf8_lossy() } else { none }
}

fn has_mistake(text: Str) -> Bool {
  _ = description.parse(text) catch _ { return true }
  false
}

fn Model.see(edit self, name: Str, text: Str) {
  @seen[name] = text
  if name == "format.txt" and not has_mistake(text) { @rules = text }
}

// Checks what reading the folder again did to one file, and returns whether to warn of that file.
fn Model.check_file(edit self, name: Str, was: File?, now: File?) -> Bool {
  exists = io.list_names("p").has(name)
  if text_of(was) is some(text) and @seen.get(name) != text {
    expect now == was
    return if @seen.get(name) is some(seen) { on_disk(name) != seen } else { exists }
  }

  if on_disk(name) is some(text) {
    expect text_of(now) == text and now?.is_edited == false
    expect if text_of(was) == text {
      now == was
    } else {
      now?.buffer == Buffer.new(copy text.bytes)
    }

    @see(name, text)
    return name == "format.txt" and has_mistake(text)
  }

  if name == "format.txt" {
    expect now == was
    return true
  }

  expect (now is not none) == exists and text_of(now) is none
  _ = @seen.swap_remove(name)
  false
}

fn Model.entry(self, test: File) -> Text {
  text = text_of(test) else return "? {test.name}"
  mark = if checker.check(description.parse(@rules), text).is_valid() { "✓" } else { "✗" }
  "{mark} {test.name}{if @seen.get(test.name) == text { "" } else { " *" }}"
}

fn Model.read_again(edit self, edit screen: Screen, key: Str) {
  (before, files) = (screen.state.app, Fs.files)
  changes_tried = Disk.changes_tried
  _ = screen.after(key)
  after = screen.state.app
  expect Fs.files == files and Disk.changes_tried == changes_tried
  named = after.notice.replace(",", "")
  for name in ["format.txt"] + test_names {
    warns = @check_file(name, file_named(before, name), file_named(after, name))
    expect named.words().has(name) == warns
  }

  readable = test_names.filter(name => text_of(file_named(after, name)) is not none)
  was_open = before.open_file().name
  stays_open = was_open == "format.txt" or readable.has(was_open)
  expect screen.open_name()
    == if stays_open { was_open } else { readable.first() else "format.txt" }
  if key != reread { _ = screen.after(cancel) }
  expect screen.listed() == test_names.filter_map(name => @entry(try file_named(after, name)))
}

fn Model.try_saving(edit self, edit screen: Screen, overwrites: Bool) {
  name = screen.open_name()
  theirs = on_disk(name)
  if screen.after(save).contains("isn't valid") { _ = screen.after("y") }
  if on_disk(name) != theirs { expect theirs == @seen.get(name) }
  if screen.state.dialog is not none {
    _ = screen.after(if overwrites { "y" } else { "n" })
  }

  if screen.bottom_line("") == "Saved {name}." { @see(name, screen.open_text()) }
}

// Checks what Ctrl-A did to one file that was unsaved, and returns why it wasn't saved.
fn Model.check_saved(edit self, was: File, now: File, theirs: Text?, existed: Bool) -> Text? {
  typed = was.buffer.bytes().utf8_lossy()
  is_test = was.name != "format.txt"
  clean = if is_test { with_clean_spacing(typed) } else { typed }
  refusal: Text? = if not is_test and has_mistake(typed) {
    "has a mistake)"
  } else if is_test and not checker.check(description.parse(@rules), clean).is_valid() {
    "not valid)"
  } else if existed and theirs is none {
    ""  // The system words the reason.
  } else if theirs != @seen.get(was.name) {
    "changed on disk)"
  } else {
    none
  }

  if refusal is some(reason) {
    expect now == was and on_disk(was.name) == theirs
    return "{was.name} ({reason}"
  }

  expect on_disk(was.name) == clean and text_of(now) == clean and not now.is_unsaved()
  @see(was.name, clean)
  none
}

// No test here has a place for a blank line.
fn with_clean_spacing(text: Str) -> Text {
  text.trim_end().lines().map(line => line.words().list().join(" ") + "\n").join("")
}

fn Model.save_all(edit self, edit screen: Screen) {
  (before, names) = (screen.state.app, io.list_names("p"))
  files = [before.description] + before.tests
  texts = files.map(file => on_disk(file.name))
  _ = screen.after(screens.save_all)
  after = screen.state.app
  var saved = 0, refusals = List<Text>()
  for at, now in [after.description] + after.tests {
    was = files[at]
    if not was.is_readable() or @seen.get(was.name) == text_of(was) {
      expect now == was and on_disk(was.name) == texts[at]
    } else if @check_saved(was, now, texts[at], names.has(was.name)) is some(refusal) {
      refusals.push(refusal)
    } else {
      saved += 1
    }
  }

  expect screen.open_name() == before.open_file().name and screen.state.dialog is none
  expect screen.listed() == after.tests.map(test => @entry(test))
  (count, not_saved) = after.notice.cut_text(" Not saved: ")
  expect count == match saved {
    0 if refusals.is_empty() => "Nothing to save."
    1 => "Saved 1 file."
    else => "Saved {saved} files."
  }

  named = not_saved.map(text => text.split_text(", ").map(one => "{one}")) else []
  expect named.size == refusals.size
  for at, refusal in refusals { expect named[at].starts_with(refusal) }
}

fn change_from_outside(edit rng: Rng, name: Str) {
  match rng.below(5) {
    0 => remove_file(name)
    1 => block(name, pick(edit rng, Obstacle.all))
    else =>
      write_file(name, pick(edit rng, if name == "format.txt" { descriptions } else { test_texts }))
  }
}

test "whatever happens to the folder, reading it again shows that and loses nothing" (seed: u64) {
  make_problem(list, ["1\n1\n"])
  var rng = random.new(seed), screen = Screen.start(tall)
  var model = Model { seen: Map.of_pairs([("format.txt", list), ("1.in", "1\n1\n")]), rules: list }
  for _ in 0..30 {
    // This clears the bottom line.
    _ = screen.after(end)
    match rng.below(10) {
      0 => change_from_outside(edit rng, "format.txt")
      1 => change_from_outside(edit rng, screen.open_name())
      2 => change_from_outside(edit rng, pick(edit rng, test_names))
      3 | 4 => _ = screen.after(pick(edit rng, ["0", "{down}{end} 2", undo, undo.repeat(9)]))
      5 => if test_names.has("{folder.suggested_name(screen.state.app)}.in") {
        _ = screen.after("{new}\r")
      }
      6 => model.try_saving(edit screen, overwrites: rng.below(2) == 0)
      7 => {
        model.read_again(edit screen, open)
        _ = screen.after("{open}{pick(edit rng, [up, down])}\r")
      }
      else => model.read_again(edit screen, pick(edit rng, [reread, limits]))
    }
  }
}

test "whatever was typed or has happened to the folder, Ctrl-A saves just what it may" (seed: u64) {
  make_problem(list, ["1\n1\n"])
  write_file("9.in", "1\n1 \n")
  var rng = random.new(seed), screen = Screen.start(tall)
  seen: Map<Text, Text> =
    Map.of_pairs([("format.txt", list), ("1.in", "1\n1\n"), ("9.in", "1\n1 \n")])
  var model = Model { seen, rules: list }
  for _ in 0..30 {
    match rng.below(10) {
      0 => change_from_outside(edit rng, pick(edit rng, [
        screen.open_name(),
        "format.txt",
        "02.in",
      ]))
      1 => if test_names.has("{folder.suggested_name(screen.state.app)}.in") {
        _ = screen.after("{new}\r{pick(edit rng, ["", "1\r3"])}")
      }
      2 | 3 => {
        model.read_again(edit screen, open)
        _ = screen.after("{open}{pick(edit rng, [up, down])}\r")
      }
      4..=7 => _ = screen.after(pick(edit rng, ["{end}0", "{down}{end} 2", " ", "\r", undo]))
      else => model.save_all(edit screen)
    }
  }
}
