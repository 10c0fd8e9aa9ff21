// Keeps the text of each edited file when the editor is stopped with no chance to ask.
//
// The editor may then be minutes into a check, or stuck on its terminal. So the edits are written
// by another thread, which needs nothing from the editor but what it was last about to show.
import cores
import sockets { SignalQueue }
import tasks
import unix { SignalKind }
import ./app { App }
import ./folder

data EditedFile { name: Text, text: Frozen<List<u8>> }

type ShownEdits { files: List<EditedFile> = [], is_taken: Bool = false }

locked port Shown = ShownEdits { replace_edits, take_edits }
default Shown = ShownEdits {}

// Returns false if it's too late for these to be kept.
fn ShownEdits.replace_edits(edit self, take files: List<EditedFile>) -> Bool {
  @files = files
  not @is_taken
}

fn ShownEdits.take_edits(edit self) -> List<EditedFile> {
  @is_taken = true
  @files
}

// Call this before showing the app. If it returns false, a change that's shown now would be lost.
pub fn may_show(app: App) -> Bool {
  files = app.edited_files().map(file => EditedFile { name: file.name, text: file.buffer.text })
  Shown.replace_edits(files)
}

// The user has chosen to quit without them.
pub fn discard_edits() { _ = Shown.replace_edits([]) }

// These are all the signals that would end the program, and that it can catch.
const fatal_signals = SignalKind.all.filter(
  signal => signal.can_be_received and signal is not :winch | :chld | :cont | :tstp
)

// These would also start the screen's time limit, or end the program when they're repeated.
const stop_requests: List<SignalKind> = [:term, :int, :hup, :quit, :xcpu]

// Runs `editor`, and keeps the edits that it has shown as soon as it ends or a signal comes. Only
// then does a signal cancel it, and start the time that's left for the program to end.
pub fn while_editing<T>(path: Path, edit state: T, editor: concurrent fn(edit T)) {
  sockets.ignore_signals(stop_requests, () => sockets.receive_signals(fatal_signals, signals => {
    tasks.cancel_when_with(edit state, () => on_other_thread(signals, path), editor)
  }))
}

// Core 0 is the editor's.
fn on_other_thread(signals: SignalQueue, path: Path) {
  cores.each(2, core => if core == 1 {
    received = signals.next()
    tasks.uncanceled(forever, () => keep_edits(path))
    if received is some(signal) { Signals.exit_with_signal(signal) }
  })
}

// The edits go beside the files, not over them.
fn keep_edits(path: Path) {
  claim never uses files except [folder.rescue]

  for file in Shown.take_edits() {
    name = folder.rescue(path, file.name, file.text.value) catch e {
      Log.line("casepad: the changes to {file.name} are lost: {e}")
      continue
    }

    Log.line("casepad: the changes to {file.name} are in {name}")
  }
}
