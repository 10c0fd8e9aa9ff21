// Runs the view with no terminal, for tests that press keys and read the screen.
import extra/term_ui as ui
import ./folder
import ./problems
import ./view { State }

pub const up = "\x1b[A"
pub const down = "\x1b[B"
pub const end = "\x1b[F"
pub const save = "\x13"
pub const save_all = "\x01"
pub const quit = "\x11"
pub const new = "\x0e"
pub const open = "\x0f"
pub const limits = "\x14"
pub const reread = "\x12"
pub const undo = "\x1a"
pub const redo = "\x19"
pub const remove_line = "\x0b"
pub const copy_line = "\x04"
pub const cancel = "\x03"

pub data Screen { state: State, session: ui.Session }

// Starts the editor on whatever the folder has.
pub fn Screen.start(size: (Int, Int) = (80, 24)) -> Screen {
  var screen = Screen { state: State { app: folder.load("p") }, session: ui.Session.new(size) }
  _ = screen.after("")
  screen
}

// Makes a problem, and starts the editor on it.
pub fn Screen.new(described: Str, tests: [Str], size: (Int, Int) = (80, 24)) -> Screen {
  problems.make_problem(described, tests)
  Screen.start(size)
}

// Types the keys, and returns what's on the screen.
pub fn Screen.after(edit self, keys: Str) -> Text {
  @session.send_keys(keys)
  edit state = @state
  @session
    .render((edit provider) => with ui.View = edit provider { view.show(edit state, "p") })
    .text()
}

pub fn Screen.open_text(self) -> Text { @state.app.open_file().buffer.bytes().utf8_lossy() }

// Returns the rows of a panel in the sidebar.
pub fn Screen.panel(edit self, title: Str) -> List<Text> {
  shown = @after("")
  var rows = List<Text>()
  for line in (shown.cut_text("╭ {title}").1 else return []).lines()[1..] {
    row = line.strip_suffix("│") else break
    rows.push((row.split_text("│").last() else panic("a row has a left edge")).trim())
  }

  rows.filter(row => not row.is_empty())
}

pub fn Screen.listed(edit self) -> List<Text> { copy @panel("Files")[1..] }

pub fn Screen.unreached(edit self) -> List<Text> { @panel("Not reached") }

pub fn Screen.bottom_line(edit self, keys: Str) -> Text {
  (@after(keys).lines().last() else panic("there's a line")).trim()
}

pub fn Screen.open_name(self) -> Text { @state.app.open_file().name }
