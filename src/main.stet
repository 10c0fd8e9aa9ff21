// casepad FOLDER
//
// Edits the test inputs of a contest problem, and checks them against its description.
import cli
import file_changes
import io
import screen_io { ScreenIo }
import terminal
import extra/term_ui as ui
import ./app { App }
import ./folder
import ./rescue
import ./view { State }

// Edits the tests (*.in) in FOLDER, and their description (format.txt). Ctrl-G lists the keys.
data Options { folder: cli.File }

Options is cli.Cli { folder as "FOLDER" }

// Files are only listed, read, created or replaced.
claim never uses files except [
  io.list_names,
  io.stat_no_follow,
  io.read,
  io.make_folders,
  io.save_new,
  file_changes.snapshot,
  file_changes.Snapshot.replace_if_unchanged,
]

// How long the program has to end after a signal, not counting the time to keep the edits.
const time_to_stop = 5s

fn show_until_stopped(edit state: State, path: Path) {
  claim before view.show(shown, _) { last rescue.may_show(shown.app) returned true }

  if rescue.may_show(state.app) { view.show(edit state, path) } else { ui.quit() }
}

type Run { state: State, ending: ui.Ending = :interrupted }

fn Run.on(edit self, screen: terminal.Screen, path: Path) {
  @ending = with ScreenIo = screen.io() {
    ui.run(edit @state, (edit draft, edit provider) => with ui.View = edit provider {
      show_until_stopped(edit draft, path)
    })
  }

  if @ending is :quit { rescue.discard_edits() }
}

// Takes over the terminal, runs the view until it ends, and then puts the terminal back.
fn run_on_screen(take app: App, path: Path) -> ui.Ending {
  var run = Run { state: State { app } }
  (ending, received) = terminal.full_screen(time_to_stop, screen => {
    rescue.while_editing(path, edit run, (edit current) => current.on(screen, path))
    run.ending
  })

  // If a signal stopped the program, it exits by that signal once main has returned.
  if received is some(signal) { Signals.exit_with_signal(signal) }
  ending
}

fn main() -> u8 {
  options = cli.read<Options>("casepad") catch e { return cli.report(e) }
  path = options.folder.path()
  loaded = folder.load(path) catch e { return io.report(1, "casepad: {e}") }
  ending = run_on_screen(loaded, path) catch e {
    return io.report(1, "casepad: can't use the terminal: {e}")
  }

  if ending is :quit { 0 } else { 1 }
}
