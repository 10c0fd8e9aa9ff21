// Types into the built program, PROGRAM, on a terminal of its own, and checks what it draws.
// It follows "A first test" in README.md.
import exec
import io
import net
import settings
import tasks
import extra/tui

// Plays the program's output on `screen`, which is a terminal emulator, until that shows `text`.
fn wait_for(terminal: net.Conn, edit screen: tui.Pane, text: Str) {
  while not screen.frame(0).text().contains(text) {
    output = tasks.limit_waits(10s, () => terminal.next()) catch _ { none }
    _ = screen.push(output else panic("it didn't show {text}, but {screen.frame(0).text()}"))
  }
}

fn main() {
  program = settings.program("PROGRAM") else panic("PROGRAM isn't set")
  options = exec.Start {
    input: :terminal,
    output: :terminal,
    rows: 24,
    columns: 80,
    input_permit: exec.any_input(),
  }

  :started(child) = exec.start("{program} problem", options) else panic("it didn't start")
  terminal = Exec.stream(child, :input) else panic("it has no terminal")
  var screen = tui.Pane.new(80, 24, 0)
  wait_for(terminal, edit screen, "No mistakes")
  terminal.add("\x13".bytes)
  wait_for(terminal, edit screen, "Not reached: 11")
  terminal.add("\x0e\r1\r1\r0 7".bytes)
  wait_for(terminal, edit screen, "road should appear n - 1 = 1 time, not 0")
  terminal.add("\r1 2\x13".bytes)
  wait_for(terminal, edit screen, "Saved 01.in.")
  wait_for(terminal, edit screen, "Not reached: 7")
  terminal.add("\x14".bytes)
  wait_for(terminal, edit screen, "Limits that a valid test reaches: 4 of 11")
  terminal.add("\r\x11".bytes)

  // Read to the end, since it can't end while the terminal's buffer is full.
  while tasks.limit_waits(10s, () => terminal.next()) is not none {}
  if not exec.wait_for_end(child) is :exited(0) { panic("it didn't end cleanly") }
  if io.read_text("problem/01.in") != "1\n2\n0 7\n1 2\n" { panic("it saved the wrong test") }
}
