// A Session runs the view with no terminal.
import ./app { File }

const down = "\x1b[B"
const end = "\x1b[F"

const tree = """
  n "cities": 1..4
  repeat n - 1 as road \{
    u: 1..n, v "where it leads": 1..n
  }
  promise tree u v on 1..n
  """

type Screen { state: State, session: ui.Session }

fn Screen.new(tests: [Str], size: (Int, Int) = (80, 24)) -> Screen {
  files = List.filled_by(
    tests.size,
    at => File.new("{at + 1}.in", copy tests[at].bytes, is_on_disk: true),
  )
  app = App.new(File.new("format.txt", copy tree.bytes, is_on_disk: true), files)
  var screen = Screen { state: State { app }, session: ui.Session.new(size) }
  _ = screen.after("")
  screen
}

// Types the keys, and returns what's on the screen.
fn Screen.after(edit self, keys: Str) -> Text {
  @session.send_keys(keys)
  edit state = @state
  @session.render((edit provider) => with ui.View = edit provider { show(edit state) }).text()
}

fn Screen.open_text(self) -> Text { @state.app.open_file().buffer.bytes().utf8_lossy() }

test "the value under the caret is named, and so is each line" {
  var screen = Screen.new(["2\n1 2\n"])
  expect screen.after("").contains("n cities  1..4") and screen.after("").contains("✓ Valid")
  expect screen.after("\t\t").contains("v where it leads in road 1  1..n = 1..2")
  expect screen.after("").contains("u v · road 1")
}

test "a new line updates the count, and a cycle is reported at its edge" {
  var screen = Screen.new(["2\n1 2\n"])
  expect screen.after("{down}{end}\r2").contains("Updated the count on line 1.")
  shown = screen.after(" 1")
  expect shown.contains("line 3: tree u v on 1..n: edge 2 1 closes a cycle")
  expect not shown.contains("Valid") and screen.open_text() == "3\n1 2\n2 1\n"
  expect screen.after("\x7f3").contains("✓ Valid")
}

test "a paste is one edit, with plain line breaks" {
  var screen = Screen.new([""])
  expect screen.after("\x1b[200~3\r1 2\r\n2 3\x1b[201~").contains("✓ Valid")
  _ = screen.after("\x1a")
  expect screen.open_text() == ""
}

test "a click puts the caret on a value" {
  var screen = Screen.new(["2\n1 2\n"])
  line = screen.after("").lines()[2]
  column = line[..line.find_bytes("1 2") else panic("it's shown")].char_count() + 2
  expect screen.after("\x1b[<0;{column + 1};3M").contains("v where it leads")
}

test "a screen of any size can be drawn" (columns: u8, rows: u8) {
  var screen = Screen.new(["3\n1 1\n9 2 2\n\n"], (Int(columns), Int(rows)))
  _ = screen.after("{down}{end}")
}
