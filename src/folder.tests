import file_details
import system { FakeDisk }
import tasks
import ./problems { make_problem, on_disk, write_file }
import ./saving { save_open }

with Fs, Disk, FileInfo, FileControl = FakeDisk.new()

const one_number = "n: 1..99\n"

fn edited(digit: u8) -> App {
  var app = load("p")
  app.run(:press(:insert([digit])))
  app
}

test "if two editors save a test at once, one is told that it has changed" {
  make_problem(one_number, ["5\n"])
  editors = [edited('1'), edited('2')]
  outcomes = tasks.map(editors, editor => {
    var app = copy editor
    save_open("p", edit app, :nothing)
  })

  expect outcomes is [:saved, :changed_on_disk] | [:changed_on_disk, :saved]
  expect on_disk("1.in") == if outcomes[0] is :saved { "15\n" } else { "25\n" }
}

test "a power cut during a save leaves the old test or the new, and the new if it said Saved" {
  make_problem(one_number, ["5\n"])
  var app = edited('1')
  Disk.power_loss_after = each(0..12)
  _ = save_open("p", edit app, :nothing)
  Disk.restart(each(0..10))
  text = on_disk("1.in")
  expect text == "15\n" or (text == "5\n" and app.open_file().is_edited)
}

test "a new name is accepted just if it has at most 100 characters, and then it can be saved" {
  make_problem(one_number, ["5\n"])
  ending = each("", ".in")
  for letters in 1..=300 {
    var app = load("p")
    name = new_test_name(app, "a".repeat(letters) + ending) catch _ {
      expect letters > 97
      continue
    }

    app.add_test(name)
    app.run(:press(:insert(['7'])))
    expect on_disk(rescue("p", name, app.open_file().buffer.bytes())) == "7\n"
    expect save_open("p", edit app, :nothing) is :saved
    expect on_disk(name) == "7\n" and name.size <= 100
    io.remove("p/{name}")
  }
}

test "a test that already has a longer name is opened and saved" {
  make_problem(one_number, ["5\n"])
  name = "{"0".repeat(200)}.in"
  write_file(name, "5\n")
  var app = edited('1')
  expect save_open("p", edit app, :nothing) is :saved
  expect on_disk(name) == "15\n"
}

// The name has this many bytes, counting .in.
fn name_of_size(size: Size, letter: Str) -> Text {
  letters = letter.repeat((size - 3) / letter.size)
  "{letters}{"a".repeat(size - 3 - letters.size)}.in"
}

test "work is kept under a new name, however long its own is and whatever is in the way" {
  make_problem(one_number, ["5\n"])
  name = name_of_size(each(4, 246, 247, 248, 252, 255), each("a", "€"))
  for attempt in 1..=12 {
    before = io.list_names("p")
    kept = rescue("p", name, "{attempt}")
    expect on_disk(kept) == "{attempt}" and not before.has(kept)
    expect io.list_names("p") == (before + [kept]).sorted()
    expect kept.ends_with(".unsaved") or kept == "{name}.unsaved{attempt}"
    expect kept.starts_with(name.first_bytes(240))

    // Something other than a file may have the name next time.
    if attempt <= 3 { io.remove("p/{kept}") }
    if attempt == 1 { file_details.make_symlink("nowhere", "p/{kept}") }
    if attempt == 2 { file_details.make_symlink("../outside", "p/{kept}") }
    if attempt == 3 { io.make_folders("p/{kept}") }
  }
}

test "if several editors are stopped at once, the work of each is kept" {
  make_problem(one_number, ["5\n"])
  name = name_of_size(each(4, 255), "a")
  texts: List<Text> = ["1", "2", "3"]
  kept = tasks.map(texts, text => rescue("p", name, text))
  expect kept.filter_map(one => on_disk(one)) == texts
}
