import system { FakeDisk }
import ./checker
import ./problems { on_disk, one_list, write_file }
import ./queries
import ./screens { Screen, down, end, new, open, quit, save, up }

with Fs, Disk, FileInfo, FileControl = FakeDisk.new()

const tree = """
  n "cities": 1..4
  repeat n - 1 as road \{
    u: 1..n, v "where it leads": 1..n
  }
  promise tree u v on 1..n
  """

test "the value under the caret is named, and so is each line" {
  var screen = Screen.new(tree, ["2\n1 2\n"])
  expect screen.after("").contains("n cities  1..4") and screen.after("").contains("✓ Valid")
  expect screen.after("\t\t").contains("v where it leads in road 1  1..n = 1..2")
  expect screen.after("").contains("u v · road 1")
}

test "the caret goes to either end and from value to value, and F1 opens the help" {
  (ctrl_end, ctrl_home, shift_tab) = ("\x1b[1;5F", "\x1b[1;5H", "\x1b[Z")
  (ctrl_left, ctrl_right, f1) = ("\x1b[1;5D", "\x1b[1;5C", "\x1bOP")
  var screen = Screen.new(one_list, ["3\n5 6 7\n"])
  expect screen.after("{ctrl_end}{shift_tab}").contains(" a[3]  0..99")
  expect screen.after(ctrl_left).contains(" a[2]  0..99")
  expect screen.after(ctrl_home).contains(" n  1..9")
  expect screen.after(ctrl_right).contains(" a[1]  0..99")
  expect screen.after(f1).contains("KEYS")
}

test "a query is shown with its kind, and its tag with those that are allowed" {
  var screen = Screen.new(queries.set_ask_pop, ["3 3\n1 2 9\n? 1 3\npop\n"])
  expect screen.after("{down}{down}").contains("op (ask) in query 2  1, ? or pop")
  shown = screen.after(end)
  expect shown.contains("r (ask) in query 2  l..n = 1..3") and shown.contains("op l r · query 2")
  expect shown.contains("✓ 1.in") and shown.contains("x = 0 (op 1)")
  expect screen.after(screens.limits).contains("6 of 15")
}

test "a new line updates the count, and a cycle is reported at its edge" {
  var screen = Screen.new(tree, ["2\n1 2\n"])
  expect screen.after("{down}{end}\r2").contains("Updated the count on line 1.")
  shown = screen.after(" 1")
  expect shown.contains("line 3: tree u v on 1..n: edge 2 1 closes a cycle")
  expect not shown.contains("Valid") and screen.open_text() == "3\n1 2\n2 1\n"
  expect screen.after("\x7f3").contains("✓ Valid")
}

test "a paste is one edit, with plain line breaks" {
  var screen = Screen.new(tree, [""])
  expect screen.after("\x1b[200~3\r1 2\r\n2 3\x1b[201~").contains("✓ Valid")
  _ = screen.after("\x1a")
  expect screen.open_text() == ""
}

test "a click puts the caret on a value" {
  var screen = Screen.new(tree, ["2\n1 2\n"])
  line = screen.after("").lines()[2]
  column = line[..line.find_bytes("1 2") else panic("it's shown")].char_count() + 2
  expect screen.after("\x1b[<0;{column + 1};3M").contains("v where it leads")
}

test "a screen of any size can be drawn" (columns: u8, rows: u8) {
  var screen = Screen.new(tree, ["3\n1 1\n9 2 2\n\n"], (Int(columns), Int(rows)))
  _ = screen.after("{down}{end}")
}

test "the sidebar needs 60 columns" {
  columns = each(59, 60)
  var screen = Screen.new(one_list, ["1\n5\n"], (columns, 24))
  shown = screen.after("")
  expect shown.contains("Files") == (columns == 60) and shown.contains("✓ Valid")
  expect shown.contains("Not reached") == (columns == 60)
}

test "saving cleans a test, on the screen as on the disk" {
  var screen = Screen.new(tree, ["2 \r\n1\t2\r\n\r\n"])
  expect not screen.after("").contains("Valid")
  shown = screen.after(save)
  expect shown.contains("✓ Valid")
    and shown.contains("Saved 1.in.")
    and not shown.contains("not saved")
  expect on_disk("1.in") == "2\n1 2\n" and screen.open_text() == "2\n1 2\n"
}

test "an invalid test is saved only after a yes" {
  var screen = Screen.new(tree, ["1\n"])
  expect screen.after("9{save}").contains("1.in isn't valid")
  expect screen.after("7n").contains("(not saved)") and on_disk("1.in") == "1\n"
  expect not screen.after("{save}y").contains("Valid") and on_disk("1.in") == "91\n"
}

test "a test is cleaned again after a yes, which drops a mark that a space had hidden" {
  var screen = Screen.new(tree, [" \u{feff}1\n"])
  expect screen.after(save).contains("isn't valid") and screen.open_text() == "\u{feff}1\n"
  expect screen.after("y").contains("✓ Valid") and on_disk("1.in") == "1\n"
}

test "someone else's change is overwritten only after a yes" {
  var screen = Screen.new(tree, ["1\n"])
  write_file("1.in", "theirs")
  expect screen.after(save).contains("has changed on disk")
  _ = screen.after("n")
  expect on_disk("1.in") == "theirs"
  expect screen.after("{save}y").contains("Saved") and on_disk("1.in") == "1\n"
}

test "a save that fails says so, and the changes are still unsaved" {
  var screen = Screen.new(tree, ["1\n"])
  Fs.free_bytes = 0
  shown = screen.after("{end}\r1 2{save}")
  expect shown.contains("Not saved:") and shown.contains("(not saved)") and on_disk("1.in") == "1\n"
}

test "quitting asks first if there are changes" {
  var screen = Screen.new(tree, ["1\n"])
  expect screen.after("9" + each(quit, "\x03")).contains("lose the changes to 1.in?")
  _ = screen.after("n")
  expect not screen.session.has_quit()
  _ = screen.after("{quit}y")
  expect screen.session.has_quit() and on_disk("1.in") == "1\n"
}

test "a description is saved only without a mistake" {
  var screen = Screen.new(tree, [])
  expect screen.after("?{save}").contains("Not saved: the description has a mistake.")
  expect on_disk("format.txt") == tree
  expect screen.after("\x1a#\r{save}").contains("Saved format.txt.")
}

test "a description's mistake comes and goes as lines are copied, removed and brought back" {
  mistake = "line 3: the name a is already used"
  var screen = Screen.new(one_list, ["1\n5\n"])
  expect screen.after("{open}{up}\r{down}{screens.copy_line}").contains(mistake)
  expect screen.after(screens.remove_line).contains("No mistakes")
  expect screen.panel("Files")[0] == "format.txt"
  expect screen.after(screens.undo).contains(mistake)
  expect screen.after(screens.redo).contains("No mistakes")
}

test "a new test that's still empty has a *, but Ctrl-Q doesn't ask about it" {
  var screen = Screen.new(one_list, ["1\n5\n"])
  _ = screen.after("{new}\r")
  expect screen.listed() == ["✓ 1.in", "✗ 02.in *"]
  _ = screen.after(quit)
  expect screen.session.has_quit()
}

test "a new test gets the next free number, and is a file once it's saved" {
  var screen = Screen.new(tree, ["1\n"])
  expect screen.after("{new}\r").contains("✗ 02.in *") and not Fs.files.has("p/02.in")
  expect screen.after("2\r1 2{save}").contains("✓ 02.in") and on_disk("02.in") == "2\n1 2\n"
}

test "a new test can't take another's name, or leave the folder" {
  var screen = Screen.new(tree, ["1\n"])
  expect screen.after("{new}\x7f\x7f1\r").contains("already a test")
  expect screen.after("/../x\r").contains("Use letters")
  _ = screen.after("\x03")
  expect screen.state.dialog is none and screen.state.app.tests.size == 1
}

test "a new name of 98 letters is refused in its dialog, and one of 97 can be saved" {
  var screen = Screen.new(tree, ["1\n"])
  expect screen.after("{new}\x7f\x7f{"a".repeat(98)}\r").contains("at most 100 characters")
  expect screen.state.dialog is not none and screen.state.app.tests.size == 1
  _ = screen.after("\x7f\r1{save}")
  expect on_disk("{"a".repeat(97)}.in") == "1\n"
}

test "saving the description judges every test again" {
  var screen = Screen.new(tree, ["1\n", "5\n1 2\n1 3\n1 4\n1 5\n"])
  expect screen.after("").contains("✗ 2.in")
  expect screen.after("{open}{up}\r{end}0").contains("✗ 2.in")
  expect screen.after("{open}{down}\r").contains("checked against the saved description")
  expect screen.after("{open}{up}\r{save}").contains("✓ 2.in")
}

test "a limit leaves the list as soon as a valid test reaches it" {
  var screen = Screen.new(tree, ["1\n", "2\n1 2\n"])
  expect screen.after("").contains("Not reached: 3") and screen.after("").contains("n = 4")
  expect screen.after("{end}\r2 1\r3 1\r4 4").contains("Not reached: 4")
  shown = screen.after("\x7f1")
  expect shown.contains("Not reached: 1")
    and shown.contains("n = 1")
    and not shown.contains("n = 4")
  expect screen.after("\x14").lines().any(line => line.contains("v = n") and line.contains("2.in"))
}

test "the help fits a small terminal, and keys don't reach the text behind it" {
  var screen = Screen.new(tree, ["1\n"])
  expect screen.after("\x07").contains("A comment begins with #.")
  expect screen.after("").contains("Ctrl-R  read the folder again")
  expect screen.after("").contains("choose op") and screen.after("").contains("KEYS")
  _ = screen.after("5\r")
  expect screen.state.dialog is none and screen.open_text() == "1\n"
}

const help_text: Str = embed "help.txt"

test "every line of the help is shown whole on 24 rows, and Ctrl-A is among them" {
  var screen = Screen.new(tree, ["1\n"], (80, 24))
  shown = screen.after("\x07")
  expect help_text.lines().all(line => shown.contains(line)) and shown.contains("Ctrl-A  save all")
}

const any_key: List<Text> = [
  "1",
  "2",
  " ",
  "y",
  "\r",
  "\x7f",
  "\t",
  screens.copy_line,
  "\x05",
  "\x07",
  screens.remove_line,
  screens.limits,
  screens.redo,
  screens.undo,
  "\x03",
  save,
  screens.save_all,
  new,
  open,
  up,
  down,
  end,
]

type Choices = List<u8> where it.size <= 40

test "whatever keys are pressed, each verdict is that of its test as it stands" (choices: Choices) {
  var screen = Screen.new(tree, ["1\n", "3\n1 2\n"])
  for choice in choices {
    _ = screen.after(any_key[choice % any_key.size])
    app = screen.state.app
    judged = app.judged else panic("the description was valid")
    for at, file in app.tests {
      fresh = checker.check(judged.format.value, file.buffer.bytes())
      verdict = judged.verdicts[at] else panic("every test could be read")
      expect (verdict.problem_count == 0) == fresh.is_valid()
      if fresh.is_valid() { expect verdict.reached == fresh.reached }
      if file.is_on_disk and not file.is_edited {
        expect on_disk(file.name) == file.buffer.bytes().utf8_lossy()
      }
    }
  }
}
