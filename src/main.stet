// casepad FOLDER
//
// Edits the test inputs of a contest problem, and checks them against its description.
import cli
import file_changes
import io
import screen_io { ScreenIo }
import terminal
import extra/term_ui as ui
import ./app { App }
import ./folder
import ./view { State }

// Edits the tests (*.in) in FOLDER, and their description (format.txt). Ctrl-G lists the keys.
data Options { folder: cli.File }

Options is cli.Cli { folder as "FOLDER" }

// Files are only listed, read, created or replaced.
claim never uses files except [
  io.list_names,
  io.stat_no_follow,
  io.read,
  io.exists,
  io.make_folders,
  io.save_new,
  file_changes.snapshot,
  file_changes.Snapshot.replace_if_unchanged,
]

// How long the program has to finish after a signal such as SIGTERM.
const time_to_stop = 5s

// Takes over the terminal, runs the view until it ends, and then puts the terminal back.
fn run_on_screen(edit state: State, path: Path) -> ui.Ending {
  (ending, received) = terminal.full_screen(time_to_stop, screen => with ScreenIo = screen.io() {
    ui.run(edit state, (edit draft, edit provider) => with ui.View = edit provider {
      view.show(edit draft, path)
    })
  })

  // If a signal stopped the program, it exits by that signal once main has returned.
  if received is some(signal) { Signals.exit_with_signal(signal) }
  ending
}

// When the editor is stopped with no chance to ask, unsaved work goes beside the files, not over
// them.
fn rescue_changes(app: App, path: Path) {
  for file in app.changed_files() {
    name = folder.rescue(path, file) catch e {
      Log.line("casepad: the changes to {file.name} are lost: {e}")
      continue
    }

    Log.line("casepad: the changes to {file.name} are in {name}")
  }
}

fn main() -> u8 {
  options = cli.read<Options>("casepad") catch e { return cli.report(e) }
  path = options.folder.path()
  var state = State { app: folder.load(path) catch e { return io.report(1, "casepad: {e}") } }
  ending = run_on_screen(edit state, path) catch e {
    rescue_changes(state.app, path)
    return io.report(1, "casepad: can't use the terminal: {e}")
  }

  if ending is :quit { return 0 }
  rescue_changes(state.app, path)
  1
}
