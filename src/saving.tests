import file_details
import system { FakeDisk }
import tasks
import ./dialogs
import ./model
import ./problems { on_disk, one_list, open_problem, write_file }
import ./samples
import ./screens { Screen, down, end, new, open, quit, undo, up }

with Fs, Disk, FileInfo, FileControl = FakeDisk.new()

const ctrl_a = screens.save_all
const list = "n: 1..3\na[n]: 0..9\n"
const three_tests: [Str] = ["1\n5\n", "1\n6\n", "1\n7\n"]

// These are typed on line 2, and leave the caret at its end.
const add_1_and_space = "{down}{end} 1 "
const add_2 = "{down}{end} 2"
const add_0 = "{down}{end}0"

// A save puts a new file in place of the old one, so this changes even if the text doesn't.
fn identity(name: Str) -> Int { (io.stat("p/{name}") else panic("it's there")).inode }

fn Screen.type_in(edit self, name: Str, keys: Str) {
  place = @state.app.tests.find_where(test => test.name == name).map(at => at + 1) else 0
  _ = @after("{open}{up.repeat(9)}{down.repeat(place)}\r{keys}")
}

fn Screen.set_range(edit self, range: Str) {
  @type_in("format.txt", "{down}{end}{"\x7f".repeat(4)}{range}")
}

fn after_saving_two() -> Screen {
  var screen = Screen.new(list, three_tests)
  third = identity("3.in")
  screen.type_in("1.in", add_1_and_space)
  screen.type_in("2.in", add_2)
  expect screen.bottom_line(ctrl_a) == "Saved 2 files." and identity("3.in") == third
  screen
}

test "each changed test is cleaned and saved, and the open one stays open" {
  var screen = after_saving_two()
  expect on_disk("1.in") == "2\n5 1\n" and on_disk("2.in") == "2\n6 2\n"
  expect screen.listed() == ["✓ 1.in", "✓ 2.in", "✓ 3.in"]
  expect screen.open_name() == "2.in" and screen.state.app.open_file().buffer.caret == 5
  _ = screen.after(quit)
  expect screen.session.has_quit()
}

test "undo takes back the cleaning of a test that wasn't open" {
  var screen = after_saving_two()
  screen.type_in("1.in", "")
  expect screen.open_text() == "2\n5 1\n"
  _ = screen.after(undo)
  expect screen.open_text() == "2\n5 1 \n" and screen.listed()[0] == "✗ 1.in *"
}

test "the open test is shown as it was written, and its count still follows" {
  var screen = Screen.new(list, three_tests)
  expect screen.after("{add_1_and_space}{ctrl_a}").contains("✓ Valid")
  _ = screen.after(" 2")
  expect screen.open_text() == "3\n5 1 2\n" and on_disk("1.in") == "2\n5 1\n"
}

test "an invalid test stays as it is, and doesn't stop the others" {
  var screen = Screen.new(list, three_tests)
  screen.type_in("1.in", "{add_0} ")
  screen.type_in("2.in", add_2)
  expect screen.bottom_line(ctrl_a) == "Saved 1 file. Not saved: 1.in (not valid)."
  expect on_disk("1.in") == "1\n5\n" and screen.state.app.tests[0].buffer.bytes() == "1\n50 \n"
  expect screen.after(quit).contains("lose the changes to 1.in?")
  _ = screen.after("n")
  screen.type_in("1.in", "{screens.save}y")
  expect on_disk("1.in") == "1\n50\n"
}

test "the tests are judged under the description that's saved with them" {
  var screen = Screen.new(list, three_tests)
  second = identity("2.in")
  screen.type_in("1.in", add_0)
  screen.set_range("7..99")
  expect screen.bottom_line(ctrl_a) == "Saved 2 files." and screen.open_name() == "format.txt"
  expect screen.listed() == ["✓ 1.in", "✗ 2.in", "✓ 3.in"]
  expect on_disk("format.txt") == "n: 1..3\na[n]: 7..99\n" and on_disk("1.in") == "1\n50\n"
  expect identity("2.in") == second
}

test "the description is saved and takes effect while a test is open" {
  var screen = Screen.new(list, three_tests)
  screen.set_range("7..99")
  screen.type_in("2.in", add_2)
  expect screen.bottom_line(ctrl_a) == "Saved 1 file. Not saved: 2.in (not valid)."
  expect screen.open_name() == "2.in" and screen.after("").contains("✗ 2 problems")
}

test "if the description has a mistake, the tests are judged under the one in force" {
  var screen = Screen.new(list, three_tests)
  screen.type_in("1.in", add_0)
  screen.type_in("2.in", "{down}{end}\x7f8")
  screen.set_range("0..")
  var files = copy Fs.files
  files["p/2.in"] = copy "1\n8\n".bytes
  expect screen.bottom_line(ctrl_a)
    == "Saved 1 file. Not saved: format.txt (has a mistake), 1.in (not valid)."
  expect Fs.files == files
  expect screen.bottom_line(ctrl_a)
    == "Saved 0 files. Not saved: format.txt (has a mistake), 1.in (not valid)."
}

test "a new test becomes a file if it's valid" {
  var screen = Screen.new(list, three_tests)
  expect screen.bottom_line("{new}\r1\r9{new}\r{ctrl_a}")
    == "Saved 1 file. Not saved: 05.in (not valid)."
  expect on_disk("04.in") == "1\n9\n" and not io.exists("p/05.in")
}

test "a test with nothing unsaved isn't cleaned" {
  var screen = Screen.new(list, ["1\n5\n", "1\n6\n", "1\n7 \n"])
  expect screen.bottom_line(ctrl_a) == "Nothing to save." and screen.listed()[2] == "✗ 3.in"
  expect on_disk("3.in") == "1\n7 \n" and screen.state.app.tests[2].buffer.bytes() == "1\n7 \n"
}

test "a new problem's sample is saved, and then a test can be added" {
  var screen = Screen.start()
  expect screen.bottom_line(ctrl_a) == "Saved 1 file."
    and on_disk("format.txt") == screen.open_text()
  _ = screen.after("{new}\r")
  expect screen.open_name() == "01.in"
}

test "a test that has changed or gone on disk isn't overwritten, and Ctrl-S still asks" {
  var screen = Screen.new(list, three_tests)
  screen.type_in("2.in", add_2)
  screen.type_in("1.in", add_1_and_space)
  if each(true, false) { io.save("p/1.in", "theirs") } else { io.remove("p/1.in") }
  theirs = copy Fs.files.get("p/1.in")
  expect screen.bottom_line("{each("", screens.reread)}{ctrl_a}")
    == "Saved 1 file. Not saved: 1.in (changed on disk)."
  expect Fs.files.get("p/1.in") == theirs and screen.open_text() == "2\n5 1 \n"
  expect screen.after(screens.save).contains("Overwrite it?")
}

test "Ctrl-S shows the cleaning even if nothing is written, and Ctrl-A doesn't" {
  var screen = Screen.new(one_list, ["1\n5\n"])
  _ = screen.after("{down}{end} 7 ")
  write_file("1.in", "1\n6\n")
  _ = screen.after(ctrl_a)
  expect screen.listed() == ["✗ 1.in *"]
  _ = screen.after("{screens.save}n")
  expect screen.listed() == ["✓ 1.in *"] and on_disk("1.in") == "1\n6\n"
}

test "a new test doesn't overwrite one that has come with its name" {
  var screen = Screen.new(list, three_tests)
  _ = screen.after("{new}\r1\r9")
  io.save("p/04.in", "theirs")
  expect screen.bottom_line(ctrl_a) == "Saved 0 files. Not saved: 04.in (changed on disk)."
  expect on_disk("04.in") == "theirs"
}

test "a description that isn't written doesn't take effect" {
  var screen = Screen.new(list, three_tests)
  screen.type_in("1.in", add_0)
  screen.type_in("2.in", add_2)
  screen.set_range("7..99")
  io.save("p/format.txt", "theirs")
  expect screen.bottom_line(ctrl_a)
    == "Saved 1 file. Not saved: format.txt (changed on disk), 1.in (not valid)."
  expect on_disk("format.txt") == "theirs" and screen.panel("Files")[0] == "format.txt *"
}

test "a test whose only change is a space keeps that and its * until it's written" {
  var screen = Screen.new(list, three_tests)
  screen.type_in("1.in", "{down}{end} ")
  room = replace(edit Fs.free_bytes, 0)
  expect screen.bottom_line(ctrl_a) == "Saved 0 files. Not saved: 1.in (the disk is full)."
  expect screen.listed()[0] == "✗ 1.in *" and screen.open_text() == "1\n5 \n"
  Fs.free_bytes = room
  first = identity("1.in")
  expect screen.bottom_line(ctrl_a) == "Saved 1 file." and identity("1.in") != first
  expect screen.listed()[0] == "✓ 1.in"
}

test "nothing is saved through a link, and the next test is still saved" {
  var screen = Screen.new(list, three_tests)
  screen.type_in("1.in", add_2)
  screen.type_in("2.in", add_2)
  io.rename("p/1.in", "p/target")
  file_details.make_symlink("target", "p/1.in")
  expect screen.bottom_line(ctrl_a).starts_with("Saved 1 file. Not saved: 1.in (")
  expect on_disk("target") == "1\n5\n" and on_disk("2.in") == "2\n6 2\n"
}

test "a blank last line is dropped from a test that isn't open, unless it's an empty list" {
  var screen = Screen.new(list, three_tests)
  screen.set_range("0..9\rk: 0..1\rb[k]: 0..9")
  _ = screen.after(ctrl_a)
  screen.type_in("1.in", "{down}{down}0\r\r\r")
  screen.type_in("2.in", "{down}{down}1\r4\r\r")
  screen.type_in("3.in", "")
  expect screen.bottom_line(ctrl_a) == "Saved 2 files."
  expect on_disk("1.in") == "1\n5\n0\n\n" and on_disk("2.in") == "1\n6\n1\n4\n"
}

test "wherever the disk fails, a file loses its * only if it was written, and else is untouched" {
  var screen = Screen.new(list, three_tests)
  screen.type_in("1.in", add_1_and_space)
  screen.type_in("2.in", "{add_2} ")
  screen.set_range("0..99")
  before = screen.state.app

  // Saving three files takes 21 changes to the disk.
  failing = each(0..=21)
  if each(true, false) { Disk.power_loss_after = failing } else { Disk.failing_changes = [failing] }
  _ = screen.after(ctrl_a)
  Disk.restart(each(0..3))
  after = screen.state.app
  for (was, now, clean) in [
    (before.description, after.description, "n: 1..3\na[n]: 0..99\n"),
    (before.tests[0], after.tests[0], "2\n5 1\n"),
    (before.tests[1], after.tests[1], "2\n6 2\n"),
  ] {
    text = on_disk(now.name) else panic("it's there")
    expect after.notice.contains(now.name) == now.is_unsaved()
    if now.is_unsaved() {
      expect now == was and (text == clean or text.bytes == was.original.value)
    } else {
      expect text == clean and now.buffer.bytes() == clean.bytes
    }
  }
}

test "if two editors save everything at once, each test is saved by just one of them" {
  editors = [" 1", " 2"].map(typed => {
    var screen = Screen.new(list, three_tests)
    for name in ["1.in", "2.in"] { screen.type_in(name, "{down}{end}{typed}") }
    screen.state.app
  })

  ended = tasks.map(editors, editor => {
    var app = copy editor
    save_all("p", edit app)
    app
  })

  for at in 0..2 {
    [winner] = ended.filter(app => not app.tests[at].is_unsaved()) else panic("one saved it")
    expect on_disk(winner.tests[at].name) == winner.tests[at].buffer.bytes().utf8_lossy()
  }
}

fn with_pasted(items: [samples.Item], texts: [Text]) -> App {
  io.remove_tree("p")
  var app = open_problem(samples.described(items), [])
  for at, text in texts {
    app.add_test("{at}.in")
    app.run(:press(:insert(copy text.bytes)))
  }

  app
}

test "Ctrl-A saves what Ctrl-S would without a question, and the model finds it valid" (seed: u64) {
  items = samples.new_description(seed)
  texts = copy model.trial_texts(items, seed).first_items(10)
  var one_by_one = with_pasted(items, texts)
  for at in 0..texts.size {
    one_by_one.open_test(at)
    _ = dialogs.save(edit one_by_one, "p")
  }

  expected = copy Fs.files
  var at_once = with_pasted(items, texts)
  save_all("p", edit at_once)
  expect Fs.files == expected
  for test in at_once.tests.filter(test => not test.is_unsaved()) {
    saved = on_disk(test.name) else panic("it's there")
    expect model.read(items, saved)?.is_valid() == true
  }
}
